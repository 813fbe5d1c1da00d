// The claims add light up a tick at a time, and the search a stretch at a time. These show that the
// two agree.
part of bands

spec fn start_of(at: Int, stretches: [Stretch]) -> Int { stretches.get(at - 1)?.end else 0 }

// Whether this tick of a frame is in this stretch, or at its end.
spec fn is_within(tick: Int, at: Int, stretches: [Stretch]) -> Bool {
  0 <= at < stretches.size and start_of(at, stretches) <= tick <= stretches[at].end
}

proof fn steady_in_a_stretch(from: Int, to: Int, at: Int, stretches: [Stretch], lit: [u32]) {
  require is_frame(stretches), is_within(from, at, stretches), from <= to <= stretches[at].end
  claim given_by(to, stretches, lit)
    == given_by(from, stretches, lit) + (to - from) * lit_in(stretches[at], lit)
  decreases to - from

  if from < to { steady_in_a_stretch(from, to - 1, at, stretches, lit) }
}

proof fn a_frame_on(time: Int, stretches: [Stretch], lit: [u32]) {
  spec frame = length_of(stretches)

  require is_frame(stretches), time >= 0

  claim given_by(frame + time, stretches, lit)
    == given_by(frame, stretches, lit) + given_by(time, stretches, lit)

  if time > 0 { a_frame_on(time - 1, stretches, lit) }
}

proof fn frames_on(frames: Int, time: Int, stretches: [Stretch], lit: [u32]) {
  spec frame = length_of(stretches)

  require is_frame(stretches), frames >= 0, time >= 0

  claim given_by(frames * frame + time, stretches, lit)
    == frames * given_by(frame, stretches, lit) + given_by(time, stretches, lit)

  if frames > 0 {
    frames_on(frames - 1, time, stretches, lit)
    a_frame_on((frames - 1) * frame + time, stretches, lit)
  }
}

// While neither end of the shutter's time leaves its stretch, each tick makes the same difference.
proof fn slides_steadily(
  opens: Int,
  opens_in: Int,
  closes: Int,
  closes_in: Int,
  frames: Int,
  ticks: Int,
  length: Int,
  stretches: [Stretch],
  lit: [u32],
) {
  require is_frame(stretches), frames >= 0, opens + length == frames * length_of(stretches) + closes
  require is_within(opens, opens_in, stretches), is_within(closes, closes_in, stretches)
  require ticks >= 0,
    opens + ticks <= stretches[opens_in].end,
    closes + ticks <= stretches[closes_in].end
  claim caught_from(opens + ticks, length, stretches, lit)
    == caught_from(opens, length, stretches, lit)
      + ticks * (lit_in(stretches[closes_in], lit) - lit_in(stretches[opens_in], lit))

  // It loses light steadily where it opens, and gains steadily where it closes.
  steady_in_a_stretch(opens, opens + ticks, opens_in, stretches, lit)
  steady_in_a_stretch(closes, closes + ticks, closes_in, stretches, lit)
  frames_on(frames, closes, stretches, lit)
  frames_on(frames, closes + ticks, stretches, lit)
}

// A band that's darker than one that a group can't beat isn't beaten by it either.
proof fn also_unbeaten(
  darker: Band,
  band: Band,
  latest: Int,
  length: Int,
  stretches: [Stretch],
  lit: [u32],
) {
  require darker.values > 0, band.values > 0, values_of(lit) > 0
  require (darker.caught * band.values, darker.delay) <= (band.caught * darker.values, band.delay)
  require band.is_unbeaten_by(latest, length, stretches, lit)

  about band.is_unbeaten_by(latest, length, stretches, lit),
    darker.is_unbeaten_by(latest, length, stretches, lit)
  claim darker.is_unbeaten_by(latest, length, stretches, lit)
}
