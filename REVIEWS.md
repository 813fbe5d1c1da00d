# Reviews

## 2027-01-09, of commit 07b3432
One bug, in the camera's view. I found none in the schedule, the report, the wiring or `shortest`.

### What I tried
- 4,000 drawn runs against a separate model, with uneven chains, zigzags, `shortest`, `--slices`,
  `--chains` and its pasted lines, `--find`, shows of mixed sample ranges, and shutters slower than a
  picture. The reports, the refused rates and both views agreed. The model took each photo at the
  worst moment for white, as the program does. All 24 given cases pass too.
- The edges of `shortest` and the options, odd wiring text, the largest banner and clock, a million
  panels, and shows of 1,500 pictures.
- Pictures that are cut short, given twice, piped in or reached by a link. Folders that are links or
  hold links, a full standard output, and three runs into one folder at once.

### Bug: the photo isn't taken at the picture's worst moment, so it can hide black bands
**Input.** The club's banner, with the default options and a plain gray picture:

    python3 -c "open('tmp/gray.ppm', 'wb').write(b'P6 128 32 255\n' + bytes([100]) * 12288)"
    tmp/main examples/club.wiring tmp/gray.ppm --out tmp/gray

**Right answer.** A photo with black bands. README.md says that "the camera's photo is taken at the
worst moment for bands while its picture is up". A shutter that opens 8,696 ticks into the frame
gets no light from rows 0, 8, 23 and 31, and 101 from the rest.

**What it did.** Every sample of camera-0001.png is 101, so the photo has no band at all. Someone
who checks their picture by it would think that it's safe on camera.

It's worse with `shortest 3` added to that wiring, and a gray of 128. Every sample of the photo is
122, but a shutter that opens at tick 53,696 gets 24 black rows out of 32. Both of those other
moments were checked with the program's own simulator, and with the model.

To see it with the command alone, use `shortest 3` and a gray of 120. The photo is an even 121, yet
the slower `--shutter 900` gives four black rows, which 1/1000 s could catch just as well.

### For the owner to decide
These follow the rules as they're written, but could hurt a user.
1. **Should the report warn of bands in colors other than white?** It promises 90% for the club's
   banner, but a gray of 64 photographs wholly black, and a gray of 65 has 12 black rows. README.md
   only says that dim colors "shift".
2. **Should a black band be left where more slices would cure it at no cost in depth?** Take
   `panel 64x64`, `groups 32`, `clock 20000000`, `settle 8`, `shortest 3` and `chain 1 2 3 4`, with
   `--refresh 100`. It gets 10 bits and 0% on camera. `--slices 8` gets the same bits and 54%, at
   115.80 Hz. With no `shortest` it gets 60%. Nothing in the report suggests more slices.
3. **Should `shortest` change the slicing, if that costs a bit?** The ticket doesn't ask for it. Take
   `panel 64x32`, `groups 16`, the same clock and settling, `shortest 5` and `chain 1 2`, with
   `--refresh 400`. It gets 8 bits and 82%. Sliced as it would be without the line (`--slices 4`),
   9 bits meet the rate, with 66%. It cost depth in 23 of the 540 likely setups that I compared.
4. **Does a slow shutter have to be quick to simulate?** A minute of pictures on the terrace with
   `--chains 12` took 7 s at 1/1000 s, 23 s at 1/30 s and 2 minutes at 1/4 s. A minute on the club's
   banner took 41 s with `--shutter 1`. The spec only asks for a fast shutter.
5. **Should a picture whose header ends in CR LF be refused as such?** The format makes the LF the
   first sample. The file is usually refused, as "it isn't a binary PPM picture". But if its last
   sample is 9 to 13 or 32, it's accepted with its colors shifted, so red comes out green.

## 2027-01-09, of commit a81e82f
No new bug. The code hasn't changed since the review above, and its bug is still there.

### What I tried
- 700 drawn runs against a build from before `shortest` (b416b29), with no such line, and with one
  that's just met where the rate could be. The reports, refusals and views were the same to the
  byte, and three timed shows were as fast.
- Every depth of both examples on a few numbers of chains, comparing their light and bands. Every
  gray of the club's banner at its worst moment, in a model, at nine rates.
- Every `--zoom`, views of 600 MB, and a banner that's too wide for a PNG. Shows of 30,000 files,
  of 16-bit pictures and at `--fps 1`, and a frame of two million flashes. README.md's times for a
  minute's show hold.
- Odd spellings of options and numbers, and names of files and folders that have dashes, brackets,
  `..` or bytes that aren't UTF-8.
- A run that's killed in the middle of a view, a limit on file size, a folder or a pipe in a view's
  place, closed standard streams, and moving the folder or emptying the pictures' file during a run.
  No view was left half written. A killed run leaves a hidden file, which the next run clears.

### For the owner to decide
These follow the rules as they're written, but could hurt a user.
1. **Should `--slices` give up most of the depth for slices that it then doesn't make?** The club's
   banner gets 13 bits in 16 slices, and 90% on camera. `--slices 32` gets 5 bits, still in 16
   slices, and 92%. It exits with 0, and so does any greater number, with the same answer. The
   terrace with `--chains 12 --slices 32` falls from 12 bits to 5 in the same way. NOTES.md lets a
   low depth get fewer slices, but here 13 bits meet the rate with just as many.
2. **Should the command say when a depth costs most of the light?** README.md opens by saying that
   it "never dims the banner", but that only holds at one depth and number of slices (rule 7). The
   views show white as 255 regardless, so a user has to divide two of the report's numbers to see it.
   - The club's lights are on for 9.9% of the time (8,191 ticks of 82,416). With `--refresh 650` it's
     3.6% (1,023 of 28,784), though 9 bits would meet that rate with 5.7%. README.md recommends a
     higher rate for photos, and only says that it "costs depth".
   - The terrace falls from 6.2% on one chain to 2.2% with `--chains 4`.
   - With `settle 200` and `--chains 8 --slices 32`, the club's banner gets 0.06% (31 of 50,344),
     which is 1/70 of what `--slices 16` gives it.
3. **Should automatic slices allow for settling?** They go by the load alone, and you kept them
   because slices buy light. On short chains they cost light. Give the club's banner `settle 100`,
   and it gets 12 bits and is lit 6.9% of the time. `--chains 8` makes that 11 bits and 2.8%, with
   94% on camera. Adding `--slices 16` gets 13 bits and 8.4%, with 87%.
4. **Should it warn when a show will run slow?** The club's banner with `--refresh 30 --fps 60`
   refreshes at 35.77 Hz and skips no picture, so a minute's show lasts 100 s. The report doesn't
   mention `--fps`.
5. **Should a long show's views sort in order?** After 6 minutes 40 s at 25 pictures a second, the
   numbers get a fifth digit, so `eye-*.png` puts eye-10000.png straight after eye-1000.png.
6. **Should the views be compressed?** A minute on the club's banner, at README.md's `--zoom 7`,
   writes 1.8 GB in 3 s. README.md doesn't say to expect that.

## What became of these
The photo's bug is fixed. So are the black band that more slices would cure, CR LF, `--slices` that
aren't made, and the order of a long show's views. The owner settled the other questions above as
the program behaves.
