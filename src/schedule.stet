// Chooses the color depth, and with it the schedule that every frame follows.
import ./signals { Signal, Timing }
import ./slicing { Depth, GroupCount, Plane, max_depth }

pub type Hertz = Int where 1 <= it <= 4_000_000_000, "has to be from 1 to 4000000000"

// How many slices the top plane is cut into.
pub type Slices = Int where it.is_power_of_two(), "has to be a power of two"

// What a schedule has to know about the banner.
pub data Hardware { groups: GroupCount, clock: Hertz, timing: Timing }

pub type Schedule {
  pub readonly depth: Depth,
  pub readonly slices: Int,
  pub readonly unit: u32,  // the ticks that a light is lit for each step of its value
  pub readonly signals: List<Signal>,
  pub readonly frame_ticks: Int,
}

// Returns the schedule of greatest depth that refreshes at least this often, if there is one.
pub fn deepest(hardware: Hardware, refresh: Hertz, slices: Slices?) -> Schedule? {
  for depth in reverse 1..=max_depth {
    schedule = Schedule.new(hardware, depth, slices)
    if schedule.frame_ticks <= hardware.clock / refresh { return schedule }
  }

  none
}

pub fn Schedule.new(hardware: Hardware, depth: Depth, slices: Slices?) -> Schedule {
  longest = longest_unsliced(depth, slices, hardware.timing)
  unit = stretched_unit(longest, hardware.timing)
  frame = signals.drive(slicing.flashes(depth, longest, hardware.groups, unit), hardware.timing)
  frame_ticks = frame.sum(signal => signal.ticks())
  Schedule { depth, slices: 1 << (depth - 1 - longest), unit, signals: frame, frame_ticks }
}

// The ticks in each frame that a light is lit at its greatest value.
pub fn Schedule.full_ticks(self) -> Int { ((1 << @depth) - 1) * @unit }

// Each slice needs a load, but one that lasts as long as a load hides the next. So unless the user
// says how many, slices are cut down to that length, and the top plane into at least four.
fn longest_unsliced(depth: Depth, slices: Slices?, timing: Timing) -> Plane {
  top = depth - 1
  if slices is some(count) { return max(top - count.trailing_zeros(), 0) }
  as_long_as_a_load = max(Int(timing.load) - 1, 0).bit_width()
  min(as_long_as_a_load, max(top - 2, 0))
}

// If even the longest flash would end before the next load does, the banner would wait in the
// dark. Lengthening all the flashes by one factor turns that wait into light.
fn stretched_unit(longest: Plane, timing: Timing) -> u32 {
  room = Int(timing.load) - 1 - timing.settle
  u32(max(room / (1 << longest), 1))
}
