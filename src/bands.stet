// Finds the moment at which a shutter would see the darkest band across a picture.
//
// A group's share is the light that a shutter catches from all its lights together, over their
// average for that time. The darkest band is the least share. A black group has no share.
import ./schedule { Schedule }
import ./slicing { Plane }

// What a shutter catches from one group. Its share is in proportion to `caught / values`.
pub data Band {
  delay: Size,   // when the shutter opens, in ticks after a frame begins
  caught: i128,  // the ticks for which the group's lights are lit, added up
  values: Int,   // the values of its lights, added up
}

// Ticks in which a group shows one plane, or is dark. They begin where the stretch before ends.
data Stretch { end: Size, plane: Plane? }

// Each group's stretches, from the start of a frame to its end.
pub type Timetable { groups: List<List<Stretch>>, frame_ticks: Int }

pub fn Timetable.new(plan: Schedule) -> Timetable {
  var groups = List.filled(plan.hardware.groups, List<Stretch>())
  var now = 0, selected = 0, shifted: Plane? = none, latched: Plane? = none
  for signal in plan.lead_in {
    if signal is :select(group) { selected = group }
    if signal is :load_next(plane, _) { latched = plane }
  }

  for signal in plan.signals {
    match signal {
      :load(plane, _) | :load_next(plane, _) => shifted = plane
      :latch => latched = shifted
      :select(group) => selected = group
      :unblank => groups[selected].push(Stretch { end: now, plane: none })
      :blank => groups[selected].push(Stretch { end: now, plane: latched })
      :wait(_) => {}
    }

    now += signal.ticks()
  }

  for edit stretches in groups { stretches.push(Stretch { end: now, plane: none }) }
  Timetable { groups, frame_ticks: now }
}

// The least share that a shutter can find in a white picture, rounded down.
pub fn white_percent(plan: Schedule, shutter_ticks: u32) -> Size {
  require shutter_ticks > 0

  one_light_each = List.filled(plan.hardware.groups, List.filled(plan.depth, u32(1)))
  band = Timetable.new(plan).darkest(one_light_each, shutter_ticks) else panic("white isn't black")
  Int(100 * band.caught * plan.frame_ticks / (i128(shutter_ticks) * plan.full_ticks()))
}

// Returns the earliest of a picture's darkest bands, or none if it's black. `lit_counts` has, for
// each group and plane, how many lights are on. The shutter opens in the first frame, and no more
// than `latest` ticks into it.
pub fn Timetable.darkest(
  self,
  lit_counts: [List<u32>],
  shutter_ticks: u32,
  latest: Int = Int.max_value(),
) -> Band? {
  require lit_counts.size == @groups.size, latest >= 0

  var darkest: Band? = none
  for group, stretches in @groups {
    band =
      darkest_of_group(stretches, lit_counts[group], shutter_ticks, min(latest, @frame_ticks - 1))
    if band.values == 0 { continue }
    if darkest is some(other) and not band.beats(other) { continue }
    darkest = band
  }

  darkest
}

// Whether it's darker, or as dark and earlier.
fn Band.beats(self, other: Band) -> Bool {
  (@caught * other.values, @delay) < (other.caught * @values, other.delay)
}

// This slides the shutter through the frame. What it catches changes at a steady rate until it
// opens or closes in another stretch, so only those ticks need a look.
fn darkest_of_group(stretches: [Stretch], lit: [u32], shutter_ticks: u32, latest: Size) -> Band {
  frame_ticks = stretches[stretches.size - 1].end
  var opens = 0, closes = shutter_ticks % frame_ticks
  var caught = shutter_ticks / frame_ticks * light_by(frame_ticks, stretches, lit)
    + light_by(closes, stretches, lit)
  var opens_in = 0, closes_in = stretches.partition_point(stretch => stretch.end <= closes)
  var least = caught, delay = 0
  while opens < latest {
    (first, last) = (stretches[opens_in], stretches[closes_in])
    ticks = min(min(first.end - opens, last.end - closes), latest - opens)
    caught += i128(ticks) * (last.lights_on(lit) - first.lights_on(lit))
    opens += ticks
    closes += ticks
    if caught < least { (least, delay) = (caught, opens) }
    if opens == first.end { opens_in += 1 }
    if closes == last.end { closes_in += 1 }
    if closes == frame_ticks { (closes, closes_in) = (0, 0) }
  }

  var values = 0
  for plane, count in lit { values += Int(count) << plane }
  Band { delay, caught: least, values }
}

fn Stretch.lights_on(self, lit: [u32]) -> Int {
  if @plane is some(plane) { lit[plane] } else { 0 }
}

// The light that a group has given by this tick of a frame.
fn light_by(tick: Int, stretches: [Stretch], lit: [u32]) -> i128 {
  var light = i128(0), start = 0
  for stretch in stretches {
    if start >= tick { break }
    light += i128(min(stretch.end, tick) - start) * stretch.lights_on(lit)
    start = stretch.end
  }

  light
}
