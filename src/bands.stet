// Finds the moment at which a shutter would see the darkest band across a picture.
//
// A group's share is the light that a shutter catches from all its lights together, over their
// average for that time. The darkest band is the least share. A black group has no share.
import ./pins
import ./schedule { Schedule }
import ./slicing { Plane }

part proofs/bands

// What a shutter catches from one group. Its share is in proportion to `caught / values`.
pub data Band {
  delay: Size,   // when the shutter opens, in ticks after a frame begins
  caught: i128,  // the ticks for which the group's lights are lit, added up
  values: Int,   // the values of its lights, added up
}

// Ticks in which a group shows one plane, or is dark. They begin where the stretch before ends.
data Stretch { end: Size, plane: Plane? }

// Each group's stretches, from the start of a frame to its end.
pub type Timetable { groups: List<List<Stretch>>, frame_ticks: Int }
  claim every stretches in @groups { is_frame(stretches) and length_of(stretches) == @frame_ticks }

pub fn Timetable.new(plan: Schedule) -> Timetable {
  var groups = List.filled(plan.hardware.groups, List<Stretch>())
  var now = 0, selected = 0, shifted: Plane? = none, latched: Plane? = none

  // A frame begins as its first flash lights, so that flash's select and load aren't among its
  // signals. The lead-in has them, and each frame ends by making the same ones for the next. The
  // lead-in's one load is taken as latched, since its last signal is that latch.
  for signal in plan.lead_in {
    if signal is :select(group) { selected = group }
    if signal is :load_next(plane, _) { latched = plane }
  }

  for done, signal in plan.signals {
    invariant now == plan.signals[..done].sum(played => pins.duration(played))
    invariant every stretches in groups {
      is_in_order(stretches) and stretches.all(stretch => stretch.end <= now)
    }

    match signal {
      :load(plane, _) | :load_next(plane, _) => shifted = plane
      :latch => latched = shifted
      :select(group) => selected = group
      :unblank => groups[selected].push(Stretch { end: now, plane: none })
      :blank => groups[selected].push(Stretch { end: now, plane: latched })
      :wait(_) => {}
    }

    now += signal.ticks()
  }

  for edit stretches in groups { stretches.push(Stretch { end: now, plane: none }) }
  Timetable { groups, frame_ticks: now }
}

// The least share that a shutter can find in a white picture, rounded down.
pub fn white_percent(plan: Schedule, shutter_ticks: u32) -> Size {
  require shutter_ticks > 0

  one_light_each = List.filled(plan.hardware.groups, List.filled(plan.depth, u32(1)))
  band = Timetable.new(plan).darkest(one_light_each, shutter_ticks) else panic("white isn't black")
  Int(100 * band.caught * plan.frame_ticks / (i128(shutter_ticks) * plan.full_ticks()))
}

// Returns the earliest of a picture's darkest bands, or none if it's black. `lit_counts` has, for
// each group and plane, how many lights are on. The shutter opens in the first frame, and no more
// than `latest` ticks into it, if there's such a limit.
pub fn Timetable.darkest(
  self,
  lit_counts: [List<u32>],
  shutter_ticks: u32,
  latest: Size? = none,
) -> Band? {
  require lit_counts.size == @groups.size

  spec until = if latest is some(tick) and tick < @frame_ticks { tick } else { @frame_ticks - 1 }
  claim (result is none) == every group in 0..@groups.size { values_of(lit_counts[group]) == 0 }
  claim if result is some(found) {
    found.delay <= until and found.values > 0 and any group in 0..@groups.size {
      found.is_of(shutter_ticks, @groups[group], lit_counts[group])
    }
  }

  claim if result is some(found) {
    every group in 0..@groups.size {
      if values_of(lit_counts[group]) > 0 {
        found.is_unbeaten_by(until, shutter_ticks, @groups[group], lit_counts[group])
      }
    }
  }

  last_opening = if latest is some(tick) { min(tick, @frame_ticks - 1) } else { @frame_ticks - 1 }
  var darkest: Band? = none
  for group, stretches in @groups {
    band = darkest_of_group(stretches, lit_counts[group], shutter_ticks, last_opening)
    if band.values == 0 { continue }
    if darkest is some(other) and not band.beats(other) { continue }
    darkest = band
  }

  darkest
}

// Whether it's darker, or as dark and earlier.
fn Band.beats(self, other: Band) -> Bool {
  (@caught * other.values, @delay) < (other.caught * @values, other.delay)
}

// This slides the shutter through the frame. What it catches changes at a steady rate until it
// opens or closes in another stretch, so only those ticks need a look.
fn darkest_of_group(stretches: [Stretch], lit: [u32], shutter_ticks: u32, latest: Size) -> Band {
  proved require is_frame(stretches), latest < length_of(stretches)
  claim result.delay <= latest
    and result.is_of(shutter_ticks, stretches, lit)
    and result.values >= 0
  claim every tick in 0..=latest {
    (result.caught, result.delay) <= (caught_from(tick, shutter_ticks, stretches, lit), tick)
  }

  frame_ticks = stretches[stretches.size - 1].end
  var opens = 0, closes = shutter_ticks % frame_ticks
  var caught = shutter_ticks / frame_ticks * light_by(frame_ticks, stretches, lit)
    + light_by(closes, stretches, lit)
  var opens_in = 0, closes_in = stretches.partition_point(stretch => stretch.end <= closes)
  var least = caught, delay = 0
  spec var frames = shutter_ticks / frame_ticks
  proof frames_on(frames, closes, stretches, lit)
  while opens < latest {
    invariant 0 <= delay <= opens <= latest and closes < frame_ticks

    // The shutter closes `closes` ticks into the frame that's `frames` on.
    invariant frames >= 0 and opens + shutter_ticks == frames * frame_ticks + closes
    invariant is_within(opens, opens_in, stretches) and is_within(closes, closes_in, stretches)
    invariant caught == caught_from(opens, shutter_ticks, stretches, lit)
    invariant least == caught_from(delay, shutter_ticks, stretches, lit) and least <= caught
    invariant every tick in 0..=opens {
      found = caught_from(tick, shutter_ticks, stretches, lit)
      least < found or (least == found and delay <= tick)
    }

    (first, last) = (stretches[opens_in], stretches[closes_in])
    ticks = min(min(first.end - opens, last.end - closes), latest - opens)
    spec rate = lit_in(last, lit) - lit_in(first, lit)
    prove every tick in opens..=opens + ticks {
      caught_from(tick, shutter_ticks, stretches, lit) == caught + (tick - opens) * rate
    } by {
      slides_steadily(
        opens,
        opens_in,
        closes,
        closes_in,
        frames,
        tick - opens,
        shutter_ticks,
        stretches,
        lit,
      )
    }

    prove every tick in opens..opens + ticks {
      found = caught_from(tick, shutter_ticks, stretches, lit)
      if rate >= 0 { found >= caught } else { found > caught + ticks * rate }
    }

    caught += i128(ticks) * (last.lights_on(lit) - first.lights_on(lit))
    opens += ticks
    closes += ticks
    if caught < least { (least, delay) = (caught, opens) }
    if opens == first.end { opens_in += 1 }
    if closes == last.end { closes_in += 1 }
    if closes == frame_ticks {
      (closes, closes_in) = (0, 0)
      spec frames += 1
    }
  }

  var values = 0
  for plane, count in lit {
    invariant values == range_list(0, plane).sum(low => (lit.get(low) else 0) * (1 << low))

    values += Int(count) << plane
  }

  Band { delay, caught: least, values }
}

fn Stretch.lights_on(self, lit: [u32]) -> Int {
  if @plane is some(plane) { lit[plane] } else { 0 }
}

// The light that a group has given by this tick of a frame.
fn light_by(tick: Int, stretches: [Stretch], lit: [u32]) -> i128 {
  proved require is_frame(stretches), 0 <= tick <= length_of(stretches)
  claim result == given_by(tick, stretches, lit)

  var light = i128(0), start = 0
  for at, stretch in stretches {
    invariant start == start_of(at, stretches)
      and light == given_by(min(start, tick), stretches, lit)

    if start >= tick { break }
    proof steady_in_a_stretch(start, min(stretch.end, tick), at, stretches, lit)
    light += i128(min(stretch.end, tick) - start) * stretch.lights_on(lit)
    start = stretch.end
  }

  light
}

// The claims' terms follow. They add a group's light up one tick at a time.

spec fn length_of(stretches: [Stretch]) -> Int { stretches.last()?.end else 0 }

spec fn is_in_order(stretches: [Stretch]) -> Bool {
  every at, stretch in stretches {
    every before in 0..at { stretches[before].end <= stretch.end }
  }
}

spec fn is_frame(stretches: [Stretch]) -> Bool {
  length_of(stretches) > 0 and is_in_order(stretches)
}

spec fn lit_in(stretch: Stretch, lit: [u32]) -> Int {
  if stretch.plane is some(plane) and plane < lit.size { lit[plane] } else { 0 }
}

// How many of a group's lights are on at this tick, if its frame is repeated.
spec fn lit_at(tick: Int, stretches: [Stretch], lit: [u32]) -> Int {
  if 0 < length_of(stretches) <= tick { return lit_at(tick - length_of(stretches), stretches, lit) }
  at = stretches.find_where(stretch => tick < stretch.end) else return 0
  lit_in(stretches[at], lit)
}

spec fn given_by(time: Int, stretches: [Stretch], lit: [u32]) -> Int {
  if time <= 0 {
    0
  } else {
    given_by(time - 1, stretches, lit) + lit_at(time - 1, stretches, lit)
  }
}

spec fn caught_from(opens: Int, length: Int, stretches: [Stretch], lit: [u32]) -> Int {
  given_by(opens + length, stretches, lit) - given_by(opens, stretches, lit)
}

spec fn values_of(lit: [u32]) -> Int {
  range_list(0, lit.size).sum(plane => (lit.get(plane) else 0) * (1 << plane))
}

// Whether the band is what this group gives.
spec fn Band.is_of(self, length: Int, stretches: [Stretch], lit: [u32]) -> Bool {
  @caught == caught_from(@delay, length, stretches, lit) and @values == values_of(lit)
}

// Whether no tick up to `latest` gives this group a smaller share, and no earlier one the same.
spec fn Band.is_unbeaten_by(
  self,
  latest: Int,
  length: Int,
  stretches: [Stretch],
  lit: [u32],
) -> Bool {
  opaque

  every tick in 0..=latest {
    (@caught * values_of(lit), @delay)
      <= (caught_from(tick, length, stretches, lit) * @values, tick)
  }
}
