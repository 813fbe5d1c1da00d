// Chooses the color depth, and with it the schedule that every frame follows.
import ./pins { duration, ends_at_rest, has_no_ghosts, lit_ticks }
import ./signals { Signal, Timing }
import ./slicing { Depth, GroupCount, Plane, max_depth }

pub const max_hertz = 4_000_000_000  // A second's ticks can be counted in 32 bits.

pub type Hertz = Int where 1 <= it <= max_hertz, "has to be from 1 to 4000000000"

// How many slices the top plane is cut into.
pub type Slices = Int where it.is_power_of_two(), "has to be a power of two"

// What a schedule has to know about the banner.
pub data Hardware { groups: GroupCount, clock: Hertz, timing: Timing }

pub type Schedule {
  pub readonly hardware: Hardware,
  pub readonly depth: Depth,
  pub readonly slices: Int,
  pub readonly unit: u32,  // the ticks that a light is lit for each step of its value
  pub readonly signals: List<Signal>,
  pub readonly frame_ticks: Int,
}
  claim @unit > 0
  claim every group in 0..@hardware.groups {
    every value in 0..1 << @depth {
      lit_ticks(@signals, @hardware.timing, group, value) == value * @unit
    }
  }
  claim has_no_ghosts(@signals, @hardware.timing)
  claim ends_at_rest(@signals, @hardware.timing)
  claim @frame_ticks == @signals.sum(signal => duration(signal))

// Returns the schedule of greatest depth that refreshes at least this often, if there is one.
pub fn deepest(hardware: Hardware, refresh: Hertz, slices: Slices?) -> Schedule? {
  claim if result is some(kept) { kept.hardware == hardware and is_fast_enough(kept, refresh) }
  claim every deeper in 1..=max_depth {
    if deeper > (result?.depth else 0) {
      not is_fast_enough(Schedule.new(hardware, deeper, slices), refresh)
    }
  }

  for depth in reverse 1..=max_depth {
    schedule = Schedule.new(hardware, depth, slices)
    if schedule.frame_ticks <= hardware.clock / refresh { return schedule }
  }

  none
}

// Whether this many frames fit in a second.
spec fn is_fast_enough(schedule: Schedule, refresh: Int) -> Bool {
  refresh * schedule.frame_ticks <= schedule.hardware.clock
}

pub fn Schedule.new(hardware: Hardware, depth: Depth, slices: Slices?) -> Schedule {
  claim result.hardware == hardware and result.depth == depth

  longest = longest_unsliced(depth, slices, hardware.timing)
  unit = stretched_unit(longest, hardware.timing)
  frame = signals.drive(slicing.flashes(depth, longest, hardware.groups, unit), hardware.timing)
  frame_ticks = frame.sum(signal => signal.ticks())
  Schedule {
    hardware,
    depth,
    slices: 1 << (depth - 1 - longest),
    unit,
    signals: frame,
    frame_ticks,
  }
}

// The ticks in each frame that a light is lit at its greatest value.
pub fn Schedule.full_ticks(self) -> Int { ((1 << @depth) - 1) * @unit }

// Each slice needs a load, but one that lasts as long as a load hides the next. So unless the user
// says how many, slices are cut down to that length, and the top plane into at least four.
fn longest_unsliced(depth: Depth, slices: Slices?, timing: Timing) -> Plane {
  top = depth - 1
  if slices is some(count) { return max(top - count.trailing_zeros(), 0) }
  as_long_as_a_load = max(Int(timing.load) - 1, 0).bit_width()
  min(as_long_as_a_load, max(top - 2, 0))
}

// If even the longest flash would end before the next load does, the banner would wait in the
// dark. Lengthening all the flashes by one factor turns that wait into light.
fn stretched_unit(longest: Plane, timing: Timing) -> u32 {
  room = Int(timing.load) - 1 - timing.settle
  u32(max(room / (1 << longest), 1))
}
