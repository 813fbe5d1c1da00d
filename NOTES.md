# Notes

## Open questions about the spec
- Should a header that ends in a space and then LF, or in two LFs, be refused like one with CR LF?
  Its LF is read as the first sample too, so if the picture's last byte looks like a space, it's
  accepted with its colors shifted. But the same bytes are a sound picture that begins with a sample
  of 10, and the ticket's own cases accept one. So only CR LF is refused.

## Rules that must always hold
1. In each frame, each light is lit for a number of ticks that's exactly proportional to its
   quantized value.
2. No ghost rows: the row group changes only while the output is blanked, and a row never shows
   another row's bits, also as the show starts and where two frames meet.
3. No torn pictures: all of a frame's light is of one picture, from its first flash to its last.
4. The banner refreshes at least as fast as I asked, at the greatest color depth that can.
5. The longest flashes are sliced and spread through the frame, to avoid dark bands on camera.
6. Each pixel comes out on the light where it belongs, in its own color, however the panels are wired
   and whatever the chains' lengths. Filler never lights anything, and the word that `--find` names
   is the one that lights that pixel.
7. At a given depth and number of slices, the banner is just as bright whatever rate I ask for.
8. In every frame all the chains show the same picture, and equal values get equal light on every
   chain.
9. Pasting the lines from `--chains` in place of the old ones gives the same report and views.
10. The output never comes on for fewer ticks than `shortest`, on any chain and with any options.
11. A `shortest` that every flash would meet without it changes neither the report nor the views,
    and doesn't slow the command.
12. No moment at which the shutter may open gives any row group a smaller share than the least in
    that picture's photo.
13. Raising `--slices` never costs me depth unless I get more slices.
14. Following a hint keeps my depth and meets my rate, with the percentage that it promised.

## Other rules
- The panels are like the common HUB75 kind. Each chain has its own six data lines. All the chains
  share the clock, the latch, the blanking line and up to 32 row groups, and shift at once.
- A load lasts as long as the longest chain needs. A shorter chain first gets filler words, which
  fall off its far end. The schedule follows from that load, even where a shorter one costs a bit.
- Chains are lettered from `a` to `p`, in lower case. Either every panel has a letter or none has.
  A gap or a repeat in a chain's numbers is refused, and the refusal names the panel.
- `--chains N` cuts one chain into runs whose lengths differ by one at most, the longer first. A
  wiring of several chains is refused whatever N is, and so is an N above 16 or the panels' number.
- `--find` gives the panel's own group and half, and counts words from 1, filler included. It takes
  two plain numbers with a comma between, and refuses a pixel outside the banner.
- A bad wiring, `--chains` or `--find` is refused with 2, even if the rate couldn't be met either.
  Pictures are only read once the rate is met.
- `shortest` is from 1 to 65,535, and 1 if it's left out. Anything else, or a second such line, is a
  bad wiring, and the refusal names `shortest`.
- Samples are sRGB. A light's value is the nearest to its amount of light, with no dithering.
- Unless `--slices` is given, a slice is the shortest plane that lasts as long as a load, but the top
  plane is cut into at least four. No plane is cut finer than plane 0, so a low depth may get fewer.
  A plane is measured as `shortest` lengthens it, so that line can make more slices.
- Depths are compared by their sliced schedules, so one that would only be fast enough unsliced
  isn't kept. Slices buy light as well, and `--slices` is there for whoever prefers depth.
- A rate that no depth meets is refused, and the refusal names the rate that 1 bit reaches.
- If every flash would be shorter than a load, all are lengthened by the whole factor that fills it.
  `--refresh` chooses the depth, and never dims one. A rate that's met exactly is met.
- A step, which is plane 0's flash, lasts that many ticks or `shortest`, whichever is more. The depth,
  the report, the views and the refusal of a rate all go by the flashes as they're played.
- A frame begins as its first flash lights, and lasts until the next frame's first flash lights.
  From any flash's start to the next one's is max(load, flash + 1 + settle) + 1 ticks.
- A frame's first plane is loaded while the last flash of the frame before shines, whether or not
  the picture changes there.
- Time is counted from the beginning of the first frame. The show's very first load, select,
  settling and latch come before that, in the dark, and are part of no frame.
- Selecting a group and latching each take one blanked tick, and the latch's comes after the
  settling. A banner with one group still selects it and settles before each flash.
- A sweep visits the groups in bit-reversed order.
- A chain's first word after any filler ends up at the left edge of its last panel, if that's
  upright. A zigzag begins on the group's highest row.
- Picture n, counted from 0, is due n / fps seconds in, and appears with the first frame that begins
  then or later. None is skipped, so if `--fps` is above the refresh rate, each gets one frame.
- The shutter's time is rounded down to whole ticks, and refused if that leaves none. It opens in a
  picture's first frame, early enough to close before the next picture appears. If it's too slow for
  that, it opens as the picture appears, and also catches those that follow.
- The shutter opens for all rows at once.
- A group is black if all its lights' values are 0 at the depth that's kept. If every group is, the
  photo opens as the picture appears.
- A dark band is reported, and never refused, even if it's black.
- In both views, white is the average light of a light at full value, however dim the banner is.
- The refresh rate and the camera's percentage are rounded down.
- All the input is checked before any view is written. A view replaces a file of its name, and a run
  removes no file.
- A panel's sides and `settle` go up to 65,535, and a banner has fewer than 2^32 lights. Filler
  doesn't count toward those.
