# banner

Drives a simulated supporters' banner, made of cheap light panels that light one row group at a
time. It splits each picture into bit planes, and schedules the shifting, latching and blanking.
The longest flashes are sliced and spread through the frame, and each plane is loaded while the one
before it shines. It keeps the greatest color depth, up to 16 bits, that meets your refresh rate,
and writes what an eye and a fast shutter would see.

## Running it
Build it with `stet build`, which writes tmp/main.

    $ tmp/main examples/club.wiring examples/club.ppm --out tmp/sliced --zoom 7
    banner    128x32, 8 panels, 8 row groups, 256 ticks a load
    depth     13 bits, with the top plane in 16 slices
    refresh   242.66 Hz, 82,417 ticks a frame
    light     1 tick a step, and 8,191 ticks a frame at full value
    camera    at 1/1000 s, every row of a white picture gets at least 90% of its light

That writes eye-0001.png and camera-0001.png for the first picture, and so on. The camera's photo
is taken at the worst moment for bands. To see the black bands that slicing prevents, turn it off:

    $ tmp/main examples/club.wiring examples/club.ppm --out tmp/whole --zoom 7 --slices 1

Dim colors are made of a few short flashes, which a fast shutter can miss, so they shift in a photo
even when it has no bands. A higher refresh rate helps, and costs depth.

Pictures are binary PPM files (P6) of the banner's size, and a file can hold several. With no
pictures, it only prints the report.

| Option | Default | Meaning |
|-|-|-|
| `--out FOLDER` | | Where to write the views |
| `--refresh HZ` | 200 | The fewest frames a second that will do |
| `--slices N` | automatic | How many slices the top plane is cut into, a power of two |
| `--fps N` | 25 | How many pictures to show in a second |
| `--shutter N` | 1000 | The camera's speed, as in 1/1000 s |
| `--zoom N` | 1 | Draws each pixel as a lamp of this width, up to 64 |

It exits with 1 if no depth is fast enough, 2 for bad input or options, and 3 if it can't write.

## The wiring file
A tick is one pulse of the shift clock. `zigzag` and `colors` may be left out.

    panel 32x16        # each panel's pixels, across and down
    groups 4           # row groups, up to 32. Group g lights rows g, g + 4, g + 8 and so on
    clock 20000000     # ticks a second, up to 4000000000
    settle 8           # ticks that a group stays powered after another is selected
    zigzag 8           # if a group has several rows in each half, the data changes row this often
    colors rbg         # the colors that a half's three data lines really drive
    chain 4  3  2  1   # a line for each row of panels, as seen from the front
    chain 5u 6u 7u 8u  # panel 1 is next to the controller, and u means upside down

## How sure it is
**Proved** of every schedule, against the description of the panels in src/pins.stet:
- In a frame, a light is lit for exactly its value times one fixed number of ticks, which isn't 0.
  Quantizing a picture and putting each value's bits into the loads are only tested.
- The row group and the latch change only while the output is blanked, and only a finished load is
  latched. The output comes on only once the last group has lost power, and only with the selected
  group's own bits.
- A frame shows only bits that it loaded itself, and ends blanked with no load under way. That the
  player keeps one picture for a whole frame, and changes it on time, is only tested.
- The schedule that's kept meets the refresh rate, and that of no greater depth does. A rate is
  refused only if no depth's schedule meets it. That the schedules waste no time is only tested.

It's also proved that no file can crash or hang the picture reader.

**Only tested:** the slices' spread and the absence of bands, the wiring file and the wiring order,
the simulator, the views and the report. The fast loops are compared with plain versions, and the
eye's view with the picture itself, on generated banners and on one of 1,024 panels. Other indexes
and sums are checked at run time.

On one core, a minute of the example's size at 25 pictures a second takes about half a second, and
a picture of 2048x1024 about 75 ms. All the pictures are held in memory.
