# Notes
README.md explains the words that are used here, such as plane, load, step and slice.

## Rules that must always hold
1. In each frame, each light is lit for a number of ticks that's exactly proportional to its
   quantized value, so equal values get equal light on every chain. At a given depth and number of
   slices, that light is the same whatever rate is asked for.
2. No ghost rows: the row group changes only while the output is blanked, and a row never shows
   another row's bits, also as the show starts and where two frames meet.
3. No torn pictures: all of a frame's light is of one picture, on every chain, from its first flash
   to its last.
4. The banner refreshes at least as fast as was asked, at the greatest color depth that can.
5. The longest flashes are sliced and spread through the frame, to avoid dark bands on camera.
6. Each pixel comes out on the light where it belongs, in its own color, however the panels are
   wired and whatever the chains' lengths. Filler never lights anything, and the word that `--find`
   names is the one that lights that pixel.
7. Pasting the lines from `--chains` in place of the old ones gives the same report and views.
8. The output never comes on for fewer ticks than `shortest`, on any chain and with any options. A
   `shortest` that every flash would meet anyway changes neither the report nor the views.
9. No moment at which the shutter may open gives any row group a smaller share than the least in
   that picture's photo.
10. Raising `--slices` never costs depth unless it makes more slices.
11. Following a hint keeps the depth and meets the rate, with the percentage that it promised.

## Other rules
### The panels
- The panels are like the common HUB75 kind. Each chain has its own six data lines, and all the
  chains share the clock, the latch, the blanking line and the row groups.
- A chain's first word after any filler ends up at the left edge of its last panel, if that's
  upright. A zigzag begins on the group's highest row.
- A panel's sides and `settle` go up to 65,535, and a banner has fewer than 2^32 lights, not
  counting filler.

### The schedule
- Unless `--slices` is given, a slice is the shortest plane that lasts as long as a load, but the
  top plane is cut into at least four. No plane is cut finer than plane 0, so a low depth may get
  fewer. A plane is measured as `shortest` lengthens it, so that line can make more slices.
- A step is the greatest whole number of ticks at which a slice, the select and the settling fit in
  a load, or `shortest` if that's more. The depth, the report, the views and the refusal of a rate
  all go by that step.
- A frame begins as its first flash lights, and lasts until the next frame's first flash lights.
  From any flash's start to the next one's is max(load, flash + 1 + settle) + 1 ticks, since the
  select and the latch each take one blanked tick, and the latch comes after the settling. A banner
  with one group also selects it and settles before each flash.
- A frame's first plane is loaded while the last flash of the frame before shines, whether or not
  the picture changes there. The show's very first load, select, settling and latch come before the
  first frame, in the dark.
- A sweep, which shows one plane or slice on every group in turn, visits the groups in bit-reversed
  order.

### The views and the report
- Samples are sRGB. A light's value is the nearest to its amount of light, with no dithering.
- Picture n, counted from 0, is due n / fps seconds after the first frame begins.
- The shutter opens for all rows at once, and its time is rounded down to whole ticks. It opens in a
  picture's first frame, early enough to close before the next picture appears. If it's too slow for
  that, it opens as the picture appears, and also catches those that follow.
- A group is black if all its lights' values are 0 at the depth that's kept. If every group is, the
  photo opens as the picture appears.
- The refresh rate and the camera's percentage are rounded down.

### Refusals
- A bad wiring, `--chains` or `--find` is refused with 2, even if the rate couldn't be met either.
  Pictures are only read once the rate is met, and all the input is checked before any view is
  written.
- A gap or a repeat in a chain's numbers is refused by the panel's name, and a bad or second
  `shortest` line by that word. A wiring in which only some panels have a letter is refused too.
- The refusal of a rate names the rate that 1 bit reaches.
- A shutter that's open for less than a tick is refused. A dark band never is, even if it's black.
