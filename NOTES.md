# Notes

## Open questions about the spec
- **Which panels?** The spec names none. These are like the common HUB75 kind: one chain, six data
  lines, a latch, a blanking line and up to 32 row groups.
- **Does depth come before slicing?** Slices take time that could buy depth. Each depth has one
  schedule, which is already sliced, and the depths are compared by those. So a depth that would
  only be fast enough unsliced isn't kept, unless the user asks for fewer slices.
- **What if no depth is fast enough?** The command refuses, and says what rate it could reach.
- **What kind of shutter?** One that opens for all rows at once. A rolling shutter isn't simulated.

## Rules that must always hold
1. In each frame, each light is lit for a number of ticks that's exactly proportional to its
   quantized value.
2. No ghost rows: the row group changes only while the output is blanked, and a row never shows
   another row's bits.
3. No torn pictures: a picture changes only between frames.
4. The banner refreshes at least as fast as I asked, at the greatest color depth that can.
5. The longest flashes are sliced and spread through the frame, so a fast shutter finds no dark band.
6. Each pixel comes out on the light where it belongs, in its own color, however the panels are wired.
