# Notes

## Open questions about the spec
- **Which panels?** The spec names none. These are like the common HUB75 kind: one chain, six data
  lines, a latch, a blanking line and up to 32 row groups.
- **Does depth come before slicing?** Slices take time that could buy depth. Each depth has one
  schedule, which is already sliced, and the depths are compared by those. So a depth that would
  only be fast enough unsliced isn't kept, unless the user asks for fewer slices. That can cost a
  lot for nothing: at 1,000 Hz the example gets 5 bits, or 9 with `--slices 1`, and its darkest band
  at 1/1000 s is 92% either way.
- **Should a schedule be as short as the panels allow?** Three choices cost ticks, so a rate that's
  only just missed can cost a bit of depth. They're kept, since changing one changes the rates.
  - The latch comes after a group has settled, though it could share the settling's last tick. So
    the example gets 12 bits at 243 Hz, and not 13.
  - A banner with one row group still selects it and waits for it to settle before each flash.
    Writing `settle 0` for it saves the wait.
  - A frame's first load is made in the dark, and not behind the last flash of the frame before.
- **Does depth come before brightness?** It does, since the spec asks only for depth. So a depth
  that only just meets the rate can be dim. The example's 3 bits get 247 ticks a step at 1,366 Hz,
  100 at 1,380 Hz and 6 at 1,389 Hz. Hiding a frame's first load would give both.
- **How dark may a band be?** The spec gives no figure. The report gives the worst for the shutter,
  and nothing is refused for it. A long chain gets black rows at 1/1000 s, as six 64x64 panels with
  32 groups and the example's clock do at 100 Hz. At 200 Hz they get 32%, and only 4 bits.
- **What if no depth is fast enough?** The command refuses, and says what rate it could reach.
- **What kind of shutter?** One that opens for all rows at once. A rolling shutter isn't simulated,
  though most phones have one.
- **Should a run remove an earlier run's views?** It removes nothing, so a short show that's written
  over a longer one looks as if it ended with the old pictures.

## Rules that must always hold
1. In each frame, each light is lit for a number of ticks that's exactly proportional to its
   quantized value.
2. No ghost rows: the row group changes only while the output is blanked, and a row never shows
   another row's bits.
3. No torn pictures: a picture changes only between frames.
4. The banner refreshes at least as fast as I asked, at the greatest color depth that can.
5. The longest flashes are sliced and spread through the frame, to avoid dark bands on camera.
6. Each pixel comes out on the light where it belongs, in its own color, however the panels are wired.

## Other rules
- Samples are sRGB. A light's value is the nearest to its amount of light, with no dithering.
- Unless `--slices` is given, a slice is the shortest plane that lasts as long as a load, but the top
  plane is cut into at least four. No plane is cut finer than plane 0, so a low depth may get fewer.
- If every flash would be shorter than a load, all are lengthened by one whole factor to fill it,
  or as far as `--refresh` allows.
- Selecting a group and latching each take one blanked tick. A sweep visits the groups in
  bit-reversed order.
- The first word of a load ends up at the left edge of the last panel, if that's upright. A zigzag
  begins on the group's highest row.
- Picture n, counted from 0, is due n / fps seconds in, and appears with the first frame that begins
  then or later. None is skipped, so if `--fps` is above the refresh rate, each gets one frame.
- The shutter's time is rounded down to whole ticks, and refused if that leaves none. It opens in a
  picture's first frame, early enough to close before the next picture appears. If it's too slow for
  that, it opens as the picture appears, and also catches those that follow.
- In both views, white is the average light of a light at full value, however dim the banner is.
- The refresh rate and the camera's percentage are rounded down.
- All the input is checked before any view is written. A view replaces a file of its name, and other
  files in the folder stay, including an earlier run's views of further pictures.
- A panel's sides and `settle` go up to 65,535, and a banner has fewer than 2^32 lights.
