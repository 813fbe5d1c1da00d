// Chooses the color depth, and with it the schedule that every frame follows.
//
// `Schedule.new` builds the schedule of one depth, and `deepest` chooses the depth. The promises
// that compare two choices are in schedule_rules.stet, with the claims' terms.
import ./budget
import ./pins {
  duration, has_no_ghosts, has_no_short_flash, idle, is_at_rest, lit_ticks, longest_flash, pins_at,
}
import ./signals { Signal, Timing }
import ./slicing { Depth, GroupCount, Plane, max_depth }

part schedule_rules, proofs/schedule

pub const max_hertz = 4_000_000_000  // A second's ticks can be counted in 32 bits.

pub type Hertz = Int where 1 <= it <= max_hertz, "has to be from 1 to 4000000000"

// A number of slices for the top plane. `asked_slices` is the user's, and `slice_limit` is what's
// left of it after halving. If they're none, the number is automatic. `slices` are really made.
pub type Slices = Int where it.is_power_of_two(), "has to be a power of two"

// What a schedule has to know about the banner.
pub data Hardware { groups: GroupCount, clock: Hertz, timing: Timing }

pub type Schedule {
  pub readonly hardware: Hardware,
  pub readonly depth: Depth,
  pub readonly slices: Int,
  pub readonly step_ticks: u32,        // the ticks that a light is lit for each step of its value
  pub readonly lead_in: List<Signal>,  // played once, before a show's first frame
  pub readonly signals: List<Signal>,  // played for each frame
  pub readonly frame_ticks: Int,
}
  claim @step_ticks > 0 and @slices > 0 and @frame_ticks > 0
  claim @frame_ticks == @signals.sum(signal => duration(signal))

  // The lead-in is dark. The rest holds for each frame of a show, as those before leave the pins.
  claim has_no_ghosts(idle(), @lead_in, @hardware.timing)
  claim longest_flash(idle(), @lead_in, @hardware.timing) == 0
  claim every number: Int {
    start = pins_at(number, @lead_in, @signals, @hardware.timing)
    is_at_rest(start) and has_no_ghosts(start, @signals, @hardware.timing)
  }

  claim every number: Int {
    start = pins_at(number, @lead_in, @signals, @hardware.timing)
    every group in 0..@hardware.groups {
      every value in 0..1 << @depth {
        lit_ticks(start, @signals, @hardware.timing, group, value) == value * @step_ticks
      }
    }
  }

  // The output never comes on for less time than the panels need. It's off where two frames meet.
  claim has_no_short_flash(idle(), @lead_in, @hardware.timing)
  claim every number: Int {
    start = pins_at(number, @lead_in, @signals, @hardware.timing)
    has_no_short_flash(start, @signals, @hardware.timing)
  }

  // The top plane really is cut into this many slices, and no other flash is longer than one.
  claim every number: Int {
    start = pins_at(number, @lead_in, @signals, @hardware.timing)
    longest_flash(start, @signals, @hardware.timing) * @slices <= (1 << (@depth - 1)) * @step_ticks
  }

pub fn Schedule.new(hardware: Hardware, depth: Depth, slice_limit: Slices?) -> Schedule {
  claim result.hardware == hardware
    and result.depth == depth
    and result.is_made_to_order(slice_limit)

  // Left to itself, it makes no flash as long as two loads, unless the panels need that.
  claim if slice_limit is none and hardware.timing.load_ticks > 0 {
    every number: Int {
      start = pins_at(number, result.lead_in, result.signals, hardware.timing)
      ticks = longest_flash(start, result.signals, hardware.timing)
      ticks < 2 * hardware.timing.load_ticks or ticks <= hardware.timing.shortest
    }
  }

  timing = hardware.timing
  slice_plane = choose_slice_plane(depth, slice_limit, timing)
  step_ticks = stretched_step(slice_plane, timing)
  proof stretching_takes_no_time(hardware, depth, slice_limit)
  flashes = slicing.flashes(depth, slice_plane, hardware.groups, step_ticks)
  lead_in = signals.lead_in(flashes[0], timing)
  frame = signals.drive(flashes, timing)
  frame_ticks = frame.sum(signal => signal.ticks())

  spec ready = signals.ready_for(flashes[0])
  proof pins.frames_begin_alike(ready, lead_in, frame, timing)
  spec slice = (1 << slice_plane) * step_ticks
  prove longest_flash(ready, frame, timing) <= slice
  prove slice * (1 << (depth - 1 - slice_plane)) == (1 << (depth - 1)) * step_ticks
  prove if slice_limit is none and timing.load_ticks > 0 {
    slice < 2 * timing.load_ticks or slice == timing.shortest
  }

  Schedule {
    hardware,
    depth,
    slices: 1 << (depth - 1 - slice_plane),
    step_ticks,
    lead_in,
    signals: frame,
    frame_ticks,
  }
}

// The ticks in each frame that a light is lit at its greatest value.
pub fn Schedule.full_ticks(self) -> Int { ((1 << @depth) - 1) * @step_ticks }

// Each slice needs a load, but one that lasts as long as a load hides the next. So unless the user
// says how many, slices are cut down to that length, and the top plane into at least four.
fn choose_slice_plane(depth: Depth, slice_limit: Slices?, timing: Timing) -> Plane {
  claim result == slice_plane_for(depth, slice_limit, timing)

  top = depth - 1
  if slice_limit is some(most) { return max(top - most.trailing_zeros(), 0) }
  steps_in_a_load = Int(timing.load_ticks).ceil_div(timing.shortest)
  as_long_as_a_load = max(steps_in_a_load - 1, 0).bit_width()
  min(as_long_as_a_load, max(top - 2, 0))
}

// If even the longest flash would end before the next load does, the banner would wait in the
// dark. Lengthening all the flashes by one factor turns that wait into light. Nor may plane 0
// be too short for the panels. The other planes grow with it, or dim values would be too bright.
fn stretched_step(slice_plane: Plane, timing: Timing) -> u32 {
  room = Int(timing.load_ticks) - 1 - timing.settle
  u32(max(room / (1 << slice_plane), timing.shortest))
}

// Returns the schedule of greatest depth that refreshes at least this often, if there is one.
pub fn deepest(hardware: Hardware, refresh: Hertz, asked_slices: Slices?) -> Schedule? {
  spec halved = choose_slice_limit(hardware, refresh, asked_slices)
  claim if result is some(kept) { is_deepest(kept, hardware, refresh, halved) }
  claim if result is some(kept) { kept == Schedule.new(hardware, kept.depth, halved) }
  claim if result is none { is_too_slow_above(0, hardware, refresh, halved) }

  slice_limit = choose_slice_limit(hardware, refresh, asked_slices)
  for depth in reverse 1..=max_depth {
    if meets(hardware, refresh, depth, slice_limit) {
      return Schedule.new(hardware, depth, slice_limit)
    }
  }

  none
}

// Halves the slices that are asked for until a depth meets the rate with all of them, or only one
// is left.
pub fn choose_slice_limit(hardware: Hardware, refresh: Hertz, asked_slices: Slices?) -> Slices? {
  claim (result is none) == (asked_slices is none)
  claim if result is some(limit) and asked_slices is some(asked) {
    limit <= asked and (limit == 1 or can_make(hardware, refresh, limit)) and every more: Slices {
      if limit < more <= asked { not can_make(hardware, refresh, more) }
    }
  }

  var slice_limit = try asked_slices
  while slice_limit > 1 and not any_depth_makes(hardware, refresh, slice_limit) { slice_limit /= 2 }

  slice_limit
}

fn any_depth_makes(hardware: Hardware, refresh: Hertz, slices: Slices) -> Bool {
  claim result == can_make(hardware, refresh, slices)

  for depth in 1..=max_depth {
    if slices <= 1 << (depth - 1) and meets(hardware, refresh, depth, slices) { return true }
  }

  false
}

// Whether the schedule of this depth and these slices refreshes at least this often.
pub fn meets(hardware: Hardware, refresh: Hertz, depth: Depth, slice_limit: Slices?) -> Bool {
  claim result == (refresh * least_ticks(hardware, depth, slice_limit) <= hardware.clock)

  frame_length(hardware, depth, slice_limit) <= hardware.clock / refresh
}

// The ticks that a frame would take. One that's far too slow can have millions of flashes, so this
// doesn't make them.
fn frame_length(hardware: Hardware, depth: Depth, slice_limit: Slices?) -> Int {
  claim result == least_ticks(hardware, depth, slice_limit)

  timing = hardware.timing
  slice_plane = choose_slice_plane(depth, slice_limit, timing)
  var ticks = 0
  for plane in 0..=slice_plane {
    // Filling the loads takes no time, so it's left out. Each slice is as long as `slice_plane`.
    flash = (1 << plane) * timing.shortest
    sweeps = if plane < slice_plane { 1 } else { (1 << (depth - slice_plane)) - 1 }
    ticks += sweeps * (max(Int(timing.load_ticks), flash + 1 + timing.settle) + 1)
  }

  hardware.groups * ticks
}
