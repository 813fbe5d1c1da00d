# banner

Drives a simulated supporters' banner, made of cheap light panels that light one row group at a
time. It splits each picture into bit planes, and schedules the shifting, latching and blanking.
The longest flashes are sliced and spread through the frame, and each plane is loaded while the one
before it shines, even from one frame to the next. It keeps the greatest color depth, up to 16 bits,
that meets your refresh rate, and never dims the banner to get there. It writes what an eye and a
fast shutter would see.

## Running it
Build it with `stet build`, which writes tmp/main.

    $ tmp/main examples/club.wiring examples/club.ppm --out tmp/sliced --zoom 7
    banner    128x32, 8 panels, 8 row groups, 256 ticks a load
    depth     13 bits, with the top plane in 16 slices
    refresh   242.67 Hz, 82,416 ticks a frame
    light     1 tick a step, and 8,191 ticks a frame at full value
    camera    at 1/1000 s, every row of a white picture gets at least 90% of its light

That writes eye-0001.png and camera-0001.png for the first picture, and so on. From 10,000 pictures
on, all the numbers get as many digits as the last needs, so that the names sort in order. To see
the black bands that slicing prevents, turn it off:

    $ tmp/main examples/club.wiring examples/club.ppm --out tmp/whole --zoom 7 --slices 1

If the camera's line says less than 10%, and more slices at the same depth would meet your rate and
get 10% or more, the report says so. It names the number with the highest percentage, and the fewest
on a tie. A hint changes neither the schedule nor the views. The run above gets:

    hint      --slices 16 keeps this depth, and gets 90% on camera

Each photo is taken at the worst moment for its own picture. A row group's *share* is the light that
the shutter catches from all its lights together, over their average for that time in this picture.
The shutter opens at the earliest tick at which some group's share is least, leaving out groups that
are wholly black. So a color that gives little of its group's light can be darker at another moment.
The report's percentage is that of white, and other pictures can do worse: the first run promises
90%, yet a plain gray of 100 would get four black rows.

Give each show an empty folder. A run removes no file, so a short show that's written over a longer
one would look as if it ended with the old show's pictures.

Dim colors are made of a few short flashes, which a fast shutter can miss, so they shift in a photo
even when it has no bands. A higher refresh rate helps, and costs depth.

Pictures are binary PPM files (P6) of the banner's size, and a file can hold several. With no
pictures, it only prints the report. A picture is refused if its header ends in CR LF, since the LF
would be its first sample and shift all its colors. That also refuses a sound picture whose header
ends in CR and whose samples begin with byte 10. CR LF earlier in a header is accepted. So is a header
that ends in a space and LF, or in two LFs, but that last LF is read as a sample, which can shift the
picture's colors.

| Option | Default | Meaning |
|-|-|-|
| `--out FOLDER` | | Where to write the views |
| `--refresh HZ` | 200 | The fewest frames a second that will do |
| `--slices N` | automatic | How many slices the top plane is cut into, a power of two |
| `--fps N` | 25 | How many pictures to show in a second |
| `--shutter N` | 1000 | The camera's speed, as in 1/1000 s |
| `--zoom N` | 1 | Draws each pixel as a lamp of this width, up to 64 |
| `--chains N` | | Tries a one-chain wiring as N chains, up to 16, and prints their lines |
| `--find X,Y` | | Says where a pixel's bits go, counting from 0,0 at the top left |

If no depth meets the rate with all the `--slices` that you ask for, their number is halved until one
does. The report and the views are then those of asking for that number.

It exits with 1 if no depth is fast enough, 2 for bad input or options, and 3 if it can't write.

## The wiring file
A tick is one pulse of the shift clock. `shortest`, `zigzag` and `colors` may be left out.

    panel 32x16        # each panel's pixels, across and down
    groups 4           # row groups, up to 32. Group g lights rows g, g + 4, g + 8 and so on
    clock 20000000     # ticks a second, up to 4000000000
    settle 8           # ticks that a group stays powered after another is selected
    shortest 3         # the fewest ticks that a flash may last, from 1 to 65535, or 1 if left out
    zigzag 8           # if a group has several rows in each half, the data changes row this often
    colors rbg         # the colors that a half's three data lines really drive
    chain 4  3  2  1   # a line for each row of panels, as seen from the front
    chain 5u 6u 7u 8u  # panel 1 is next to the controller, and u means upside down

For several chains, put a letter from `a` to `p` before every panel's number, as in
`chain a2 a1 b1u b2u`. Each chain is numbered from 1, next to the controller. Chains may differ in
length and run anywhere in the banner, and letters may be skipped.

Cheap panels give no light for too short a flash, so take `shortest` from their data sheet. If the
dimmest plane's flash would be shorter, it's lengthened to just that. The other planes grow by the
same factor, so that colors stay true, and the longer frame may cost depth. With `shortest 3`, the
club's banner gets:

    depth     11 bits, with the top plane in 8 slices
    refresh   324.29 Hz, 61,672 ticks a frame
    light     3 ticks a step, and 6,141 ticks a frame at full value

## From one chain to several
On one chain, twenty-four panels take so long to load that they get 2 bits, and black bands:

    $ tmp/main examples/terrace.wiring
    banner    512x96, 24 panels, 16 row groups, 1,536 ticks a load
    depth     2 bits, with the top plane in 2 slices
    refresh   271.09 Hz, 73,776 ticks a frame
    light     1,527 ticks a step, and 4,581 ticks a frame at full value
    camera    at 1/1000 s, every row of a white picture gets at least 0% of its light

Chains all shift at once, so a load only lasts as long as the longest needs. `--chains` cuts the
cable into even runs, and leaves the panels where they hang:

    $ tmp/main examples/terrace.wiring --chains 12
    banner    512x96, 24 panels, 16 row groups, 128 ticks a load
    chains    a has 2 panels, b has 2 panels, c has 2 panels, d has 2 panels, e has 2 panels, f has 2 panels, g has 2 panels, h has 2 panels, i has 2 panels, j has 2 panels, k has 2 panels, l has 2 panels
    depth     12 bits, with the top plane in 16 slices
    refresh   241.26 Hz, 82,896 ticks a frame
    light     1 tick a step, and 4,095 ticks a frame at full value
    camera    at 1/1000 s, every row of a white picture gets at least 90% of its light

    chain d2 d1 c2 c1 b2 b1 a2 a1
    chain e1u e2u f1u f2u g1u g2u h1u h2u
    chain l2 l1 k2 k1 j2 j1 i2 i1

To keep that wiring, paste those lines in place of the file's own. More chains aren't always deeper:
a shorter load makes more slices, and each has to settle. So try a few numbers.

To trace a bad cable, add `--find 300,40`, which ends that report with:

    pixel     300,40 is on panel g1, group 7, lower half, word 84 of 128

The group, from 0, and the half are the panel's own, so an upside-down panel's upper half hangs
below. Words count from 1 in the order of shifting. That includes the filler that a shorter chain
gets first, which falls off its far end.

## How sure it is
**Proved,** for every wiring, picture and option, from the start of a show through every frame and
the joins between frames. The panels are taken to work as src/pins.stet and src/lights.stet say.
A *load* shifts one plane of one row group into the panels. A *step* is the dimmest plane's flash.
- **Brightness.** A light's value is its pixel's amount of light, rounded to the depth, and each
  load holds those values' bits. In a frame, a light is lit for exactly its value times the step,
  which isn't 0. The sRGB curve that gives the amount of light is only tested.
- **No dimming.** If even the longest flash leaves time to spare in a load, all are lengthened by
  the greatest whole factor that fits. At a given depth and number of slices, every `--refresh`
  gives the same light in the same time.
- **Shortest flash.** The output never comes on for fewer ticks than `shortest`. A step lasts just
  that long, unless the rule above makes it longer. If the flashes would be long enough without the
  line, it changes neither the depth, the slices, the step nor the frame's length. That the views
  are then the same too is only tested.
- **No ghost rows.** The row group and the latch change only while the output is blanked, and only a
  finished load is latched. The output comes on only once the last group has lost power, and only
  with the selected group's own bits. Nothing is lit before the first frame.
- **No torn pictures.** The panels get whole frames, back to back, and all of a frame's light is of
  one picture. A picture appears with the first frame that begins once it's due at your `--fps`, but
  waits until the one before it has had a frame.
- **Depth.** The schedule meets your `--refresh`, and no greater depth's would, up to 16 bits. A
  rate is refused as too fast only if no depth meets it. That compares this command's own schedules,
  as they're sliced, whose lengths src/budget.stet gives. Fewer `--slices` can allow more depth, and
  another driver could save ticks, such as the one that the latch has to itself.
- **Slices.** Their number follows the rule in NOTES.md, or is your `--slices`, halved as above.
  Raising `--slices` never costs depth unless you get more slices. The output never stays on for
  longer than one slice. Without `--slices`, that's less than two loads, or else just `shortest`.
  It isn't proved that this prevents dark bands, and it doesn't always. How the slices are spread
  through the frame is only tested.
- **Worst moment.** Given when each group shows each plane, how many of its lights are on in each,
  and how late the shutter may open, the search finds the earliest tick at which a group's share is
  least. Working those three out, and opening the shutter at that tick, are only tested.
- **Hints.** Asking for a hint's slices gets the same depth, meets your rate, and gets the percentage
  that the hint gave. That a hint appears whenever it should, and names the best number, is only
  tested.
- **Wiring.** In a wiring that's accepted, the panels cover the banner with no gap or overlap. Each
  color of each pixel goes to the light of that color at its place.
- **Chains.** Each panel is on one chain, and a load lasts just as long as the longest chain needs.
  The rules above hold for all the chains alike. Once all of a load has been shifted in, each
  simulated chain holds its own words in their places, and no filler.
- **`--chains`.** A cut gives as many chains as you asked for. Their lengths differ by one at most,
  the longer come first, and the panels keep their order and places. A number from 1 to 16 is
  refused just when there are several chains already, or too few panels. The letters, and that
  pasting the printed lines gives the same report and views, are only tested.
- **`--find`.** It finds the panel at the pixel, and the group, half and word that light that pixel.
  The word is never filler. Just the pixels outside the banner are refused.
- **Picture files.** Once a file is in memory, nothing in it can crash or hang the picture reader.

The proofs cover what the simulated panels are given, and how their chains shift it in. They don't
cover the printed report or the views. Nor do they say that good input is accepted, even by the
picture reader, or that the rest of a run finishes without a crash.

The simulated panels are built from your wiring file, so the views can't tell you whether that file
matches your real banner.

**Only tested,** besides those:
- That the wiring file, the pictures' headers and the options are read rightly, that `--chains` and
  `--find` are acted on, and that all the pictures of your files are played, in their order.
- The simulator, including which picture it takes each load from and that it shifts one word a tick,
  and the adding up of light, against versions that go one tick at a time.
- When each flash lights within its frame, and that the first does so as the frame begins, against a
  timetable made from the rule in NOTES.md.
- That each photo is its picture's darkest, and the report's percentage that of white, against a
  photo taken at every tick. That a header which ends in CR LF is refused, and the views' names.
- When each view is taken, how it's developed and zoomed, the PNG files, and the text of the report
  and of a refusal. The eye's view is compared with the picture itself, on generated banners and on
  one of 1,024 panels, with one chain and with many.

The order of the sweeps is tested for every depth and length of slice, and the bands on generated
hardware. The curve is checked against the standard at every depth, for every sample of every
one-byte range and of five wider ones. A test that lays out its own panels checks where the latched
words land, and each word that `--find` names. Indexes and sums that the compiler couldn't prove
safe are checked at run time.

On one core, a minute of the example's size at 25 pictures a second takes about half a second, and
a picture of 2048x1024 about 75 ms. More chains make more flashes, so they take longer to simulate:
that minute takes about 3 s on eight. Looking for a hint makes each finer schedule that meets the
rate, which takes half a second for the largest, of two million flashes. All the pictures are held
in memory, and filler takes none.
