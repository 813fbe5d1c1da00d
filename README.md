# banner

This command is for a supporters' club that has built a glowing banner from cheap light panels. You
give it your pictures and a file that says how the panels are wired. It works out how to flash the
panels with the best color that is still fast enough, and plays your pictures on a simulation of
them. It then prints a report, and writes what an eye and a fast camera would see, so you can find
dark bands before they show up in someone's photo. It doesn't drive real panels.

## How the panels make a picture
The report and the rest of this page use these words.

- Each pixel has three **lights**, which are red, green and blue. A light is either on or off.
- The panels can only light a few rows at a time, which are called a **row group**. The groups take
  turns, too quickly for an eye to notice. One turn of one group is a **flash**.
- A **frame** is all the flashes that show a picture once. The **refresh rate** is the number of
  frames in a second.
- A light's **value** is its brightness as a binary number, and the **depth** is how many bits that
  number has, up to 16. A **plane** is one of those bits, taken from every light.
- Time is counted in **ticks** of the panels' clock. The lowest plane shines for one **step**, which
  is one tick or more, and each plane above it shines twice as long as the one before.
- The **top plane** shines for so long that a fast shutter could miss the other groups altogether,
  and photograph them as **dark bands**. So the long planes are cut into shorter flashes, called
  **slices**, which are spread through the frame.
- A **chain** is a run of panels on one cable. A **load** sends one plane of one group down the
  chains, at one **word** of bits for each tick, while the flash before it shines. The output is
  then **blanked**, or turned off, the next group is selected and given time to **settle**, and the
  load is **latched** so that it can shine.

More depth makes a frame longer, so the command keeps the greatest depth that meets your rate.

## Running it
Run these two commands in the project's folder. The first builds the program as tmp/main.

    $ stet build
    $ tmp/main examples/club.wiring examples/club.ppm --out tmp/sliced --zoom 7
    banner    128x32, 8 panels, 8 row groups, 256 ticks a load
    depth     13 bits, with the top plane in 16 slices
    refresh   242.67 Hz, 82,416 ticks a frame
    light     1 tick a step, and 8,191 ticks a frame at full value
    camera    at 1/1000 s, every row of a white picture gets at least 90% of its light

The folder tmp/sliced now has two **views** of each picture. eye-0001.png is what an eye sees of the
first, and camera-0001.png is a photo of it, taken at the worst moment. If you give no pictures, the
command only prints the report.

| Option | Default | Meaning |
|-|-|-|
| `--out FOLDER` | | Where to write the views |
| `--refresh HZ` | 200 | The fewest frames a second that will do |
| `--slices N` | automatic | How many slices the top plane is cut into, a power of two |
| `--fps N` | 25 | How many pictures to show in a second |
| `--shutter N` | 1000 | The camera's speed, as in 1/1000 s |
| `--zoom N` | 1 | Draws each pixel as a lamp of this width, up to 64 |
| `--chains N` | | Tries a one-chain wiring as N chains, up to 16, and prints their lines |
| `--find X,Y` | | Says where a pixel's bits go, counting from 0,0 at the top left |

The command exits with 1 if no depth is fast enough, with 2 for bad input or options, and with 3 if
it can't write.

## What to watch for
- **A higher rate can dim the banner.** The rule that `--refresh` never dims the banner only holds
  at one depth and number of slices, and the rate can change both. The club's lights are on for 9.9%
  of the time, but for 3.6% with `--refresh 650`. The views don't show that, because their white is
  the average light of a light at full value, however dim that is. To find the figure, divide the
  ticks at full value by the ticks of a frame.
- **The report's percentage is only for white.** Other pictures can do worse. The run above reports
  90%, yet a plain gray of 100 would get four black rows. Dim colors are made of a few short
  flashes, which a fast shutter can miss, so they can also shift in a photo that has no bands. A
  higher rate helps with that, but costs depth and can cost light.
- **A show runs slow if `--fps` is above the refresh rate.** No picture is skipped, so each gets one
  frame, and the report doesn't warn you.
- **Views aren't compressed.** Each is 606 KB for the club's banner at `--zoom 7`.
- **Give each show an empty folder.** A view replaces a file of its name, but a run removes no file.
  So a short show that's written over a longer one seems to end with the old show's pictures.
- **The views can't check your wiring file.** The simulated panels are built from that file, so they
  look right even if it doesn't match your real banner.

## The wiring file
The lines `shortest`, `zigzag` and `colors` may be left out.

    panel 32x16        # each panel's pixels, across and down
    groups 4           # row groups, up to 32. Group g lights rows g, g + 4, g + 8 and so on
    clock 20000000     # ticks a second, up to 4000000000
    settle 8           # ticks that a group stays powered after another is selected
    shortest 3         # the fewest ticks that a flash may last, from 1 to 65535, or 1 if left out
    zigzag 8           # if a group has several rows in each half, the data changes row this often
    colors rbg         # the colors that a half's three data lines really drive
    chain 4  3  2  1   # a line for each row of panels, as seen from the front
    chain 5u 6u 7u 8u  # panel 1 is next to the controller, and u means upside down

For several chains, put a lowercase letter from `a` to `p` before every panel's number, as in
`chain a2 a1 b1u b2u`. Each chain is numbered from 1, next to the controller. Chains may differ in
length and run anywhere in the banner, and letters may be skipped.

Cheap panels give no light for too short a flash, so take `shortest` from their data sheet. If a
step would be shorter, it's lengthened to just that. The other planes grow by the same factor, so
that colors stay true, and the longer frame may cost depth. With `shortest 3`, the club's banner
gets these lines:

    depth     11 bits, with the top plane in 8 slices
    refresh   324.29 Hz, 61,672 ticks a frame
    light     3 ticks a step, and 6,141 ticks a frame at full value

## Pictures and views
Pictures are binary PPM files (P6) of the banner's size, and a file can hold several. Each number in
a picture, for one color of one pixel, is called a **sample**.

Exactly one byte should end a picture's header, since the samples begin straight after it.
- A header that ends in CR LF is refused, since the LF would be the first sample and shift all the
  colors. That also refuses a sound picture whose header ends in CR and whose samples begin with
  byte 10. CR LF earlier in a header is accepted.
- A header that ends in a space and LF, or in two LFs, isn't refused for that. Its last LF is read
  as a sample, which can shift the picture's colors.

Views are numbered with four digits. From 10,000 pictures on, all the numbers get as many digits as
the last needs, so that the names sort in order.

Each photo is taken at the worst moment for its own picture. A row group's **share** is the light
that the shutter catches from all its lights together, over their average for that time in this
picture. The shutter opens at the earliest tick at which some group's share is least, leaving out
groups that are wholly black. So a color that gives little of its group's light can be darker at
another moment.

## Slices and hints
To see the black bands that slicing prevents, turn it off, and look at tmp/whole/camera-0002.png:

    $ tmp/main examples/club.wiring examples/club.ppm --out tmp/whole --zoom 7 --slices 1
    banner    128x32, 8 panels, 8 row groups, 256 ticks a load
    depth     13 bits, with the top plane in 1 slice
    refresh   248.95 Hz, 80,336 ticks a frame
    light     1 tick a step, and 8,191 ticks a frame at full value
    camera    at 1/1000 s, every row of a white picture gets at least 0% of its light
    hint      --slices 16 keeps this depth, and gets 90% on camera

The report gives a hint if the camera's line says less than 10%, and more slices at the same depth
would meet your rate and get 10% or more. The hint names the number with the highest percentage, and
the fewest on a tie. It changes neither the flashes nor the views.

Each slice needs a load of its own, so fewer `--slices` can allow more depth. If no depth meets the
rate with all the `--slices` that you ask for, their number is halved until one does. The report and
the views are then those of asking for that number.

## From one chain to several
On one chain, twenty-four panels take so long to load that they get 2 bits, and black bands:

    $ tmp/main examples/terrace.wiring
    banner    512x96, 24 panels, 16 row groups, 1,536 ticks a load
    depth     2 bits, with the top plane in 2 slices
    refresh   271.09 Hz, 73,776 ticks a frame
    light     1,527 ticks a step, and 4,581 ticks a frame at full value
    camera    at 1/1000 s, every row of a white picture gets at least 0% of its light

All the chains are loaded at once, so a load only lasts as long as the longest needs. A shorter
chain first gets **filler** words, which fall off its far end. `--chains` cuts the cable into even
runs, and leaves the panels where they hang:

    $ tmp/main examples/terrace.wiring --chains 12
    banner    512x96, 24 panels, 16 row groups, 128 ticks a load
    chains    a has 2 panels, b has 2 panels, c has 2 panels, d has 2 panels, e has 2 panels, f has 2 panels, g has 2 panels, h has 2 panels, i has 2 panels, j has 2 panels, k has 2 panels, l has 2 panels
    depth     12 bits, with the top plane in 16 slices
    refresh   241.26 Hz, 82,896 ticks a frame
    light     1 tick a step, and 4,095 ticks a frame at full value
    camera    at 1/1000 s, every row of a white picture gets at least 90% of its light

    chain d2 d1 c2 c1 b2 b1 a2 a1
    chain e1u e2u f1u f2u g1u g2u h1u h2u
    chain l2 l1 k2 k1 j2 j1 i2 i1

To keep that wiring, paste those lines in place of the file's own. More chains don't always give
more depth, because a shorter load makes more slices, and each has to settle. So try a few numbers.

To trace a bad cable, add `--find 300,40`, which puts this line after the camera's:

    pixel     300,40 is on panel g1, group 7, lower half, word 84 of 128

The group, from 0, and the half are the panel's own, so an upside-down panel's upper half hangs
below. Words count from 1 in the order that they're sent, and that includes any filler.

## What is proved
These rules are proved for every wiring, picture and option, from the start of a show through every
frame and the joins between frames. The panels are taken to work as src/pins.stet and
src/lights.stet say.

- **Brightness.** A light's value is its pixel's amount of light, rounded to the depth, and each
  load holds those values' bits. In a frame, a light is lit for exactly its value times the step,
  which isn't 0.
- **No dimming at one depth and number of slices.** If even the longest flash leaves time to spare
  in a load, all are lengthened by the greatest whole factor that fits. At a given depth and number
  of slices, every `--refresh` gives the same light in the same time.
- **Shortest flash.** The output never comes on for fewer ticks than `shortest`. A step lasts just
  that long, unless the rule above makes it longer. If the flashes would be long enough without the
  line, it changes neither the depth, the slices, the step nor the frame's length.
- **No ghost rows.** No row shows another row's bits. The row group and the latch change only while
  the output is blanked, and only a finished load is latched. The output comes on only once the last
  group has lost power. Nothing is lit before the first frame.
- **No torn pictures.** The panels get whole frames, back to back, and all of a frame's light is of
  one picture. A picture appears with the first frame that begins once it's due at your `--fps`, but
  waits until the one before it has had a frame.
- **Depth.** The frames meet your `--refresh`, and those of no greater depth would, up to 16 bits. A
  rate is refused as too fast only if no depth meets it. That compares this command's own frames, as
  they're sliced, whose lengths src/budget.stet gives. Another driver could save ticks, such as the
  one that the latch has to itself.
- **Slices.** Their number follows the rule in NOTES.md, or is your `--slices`, halved as above.
  Raising `--slices` never costs depth unless you get more slices. The output never stays on for
  longer than one slice. Without `--slices`, that's less than two loads, or else just `shortest`.
- **Worst moment.** Given when each group shows each plane, how many of its lights are on in each,
  and how late the shutter may open, the search finds the earliest tick at which a group's share is
  least.
- **Hints.** Asking for a hint's slices gets the same depth, meets your rate, and gets the
  percentage that the hint gave.
- **Wiring.** In a wiring that's accepted, the panels cover the banner with no gap or overlap. Each
  color of each pixel goes to the light of that color at its place.
- **Chains.** Each panel is on one chain, and a load lasts just as long as the longest chain needs.
  The rules above hold for all the chains alike. Once all of a load has been sent, each simulated
  chain holds its own words in their places, and no filler.
- **`--chains`.** A cut gives as many chains as you asked for. Their lengths differ by one at most,
  the longer come first, and the panels keep their order and places. A number from 1 to 16 is
  refused just when there are several chains already, or too few panels.
- **`--find`.** It finds the panel at the pixel, and the group, half and word that light that pixel.
  The word is never filler. Just the pixels outside the banner are refused.
- **Picture files.** Once a file is in memory, nothing in it can crash or hang the picture reader.

## What is only tested
The proofs cover what the simulated panels are given, and how their chains take it in. They don't
cover the printed report or the views. Nor do they say that good input is accepted, or that a run
finishes without a crash. Indexes and sums that the compiler couldn't prove safe are checked as the
program runs. The rest is only tested.

- **Input.** Tests check that the wiring file, the pictures' headers and the options are read
  rightly, that a header which ends in CR LF is refused, and that all the pictures of your files are
  played in their order.
- **Amounts of light.** The sRGB curve that turns a sample into light is compared with the standard
  at every depth, for every sample of every one-byte range and of five wider ones.
- **Dark bands.** It isn't proved that slicing prevents them, and it doesn't always. They're
  measured on generated hardware, and the way that slices are spread through the frame is checked
  for every depth and length of slice.
- **Timing.** When each flash lights within its frame, and that the first does so as the frame
  begins, are compared with a timetable made from the rule in NOTES.md.
- **The simulator.** It's compared with versions that go one tick at a time. That covers which
  picture it takes each load from, that it sends one word a tick, and the adding up of light. A test
  that lays out its own panels checks where the latched words land.
- **Photos.** Working out the three things that the search for the worst moment is given, and
  opening the shutter at the tick that it finds, are checked against a photo taken at every tick. So
  is the report's percentage for white.
- **Hints.** Tests check that a hint appears whenever it should, and names the best number.
- **`shortest`.** Tests check that a line which every flash would meet anyway changes no signal to
  the panels, and so no view.
- **`--chains` and `--find`.** Tests check that both are acted on, which letters a cut gets, and
  that pasting the printed lines gives the same report and views.
- **Output.** Tests check when each view is taken, how it's developed, zoomed and named, the PNG
  files, and the text of the report and of a refusal. The eye's view is compared with the picture
  itself, on generated banners and on one of 1,024 panels, with one chain and with many.

## Speed
On one core, a minute of the club's banner at 25 pictures a second takes under a second, and a
picture of 2048x1024 takes about a tenth of one. More chains make more flashes, so they take longer
to simulate, and that minute takes about 3 s on eight. Looking for a hint tries each greater number
of slices that meets the rate, which takes half a second for the largest frame, of two million
flashes. All the pictures are held in memory, and filler takes none.

## Working on it
`stet test --scripts` runs the tests, and `stet prove` checks the proofs. NOTES.md has the rules
that must always hold, and the finer rules that this page leaves out.

Begin with `run` in src/main.stet, which lists a run's stages. Each module there opens by saying
what it's for. The longer proofs keep their lemmas in src/proofs/, and the tests that run the whole
command are in src/command/. budget.stet, pins.stet, schedule_rules.stet and the tests' plain models
restate the rules on purpose, so never merge them with the code that they check.
