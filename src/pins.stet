// The banner's rules, stated for any list of signals. These are only for proofs, so they describe
// the panels without sharing any code with the driver or the simulator.
import ./signals { Signal, Timing }
import ./slicing { has_bit }

// Which plane of which group a register holds. Both are -1 for whatever was there before the frame.
pub spec data Bits { plane: Int, group: Int }

pub spec data Pins {
  is_blanked: Bool,
  selected: Int,  // -1 until the frame selects a group
  settling: Int,  // ticks until the group before it has lost power
  shifted: Bits,
  loading: Int,  // ticks until all of `shifted` is in
  latched: Bits,
}

// The state after a frame's first signals. It assumes only that the frame begins at rest.
pub spec fn pins_after(frame: [Signal], timing: Timing) -> Pins {
  stale = Bits { plane: -1, group: -1 }
  signal = frame.last() else return Pins {
    is_blanked: true,
    selected: -1,
    settling: 0,
    shifted: stale,
    loading: 0,
    latched: stale,
  }

  step(pins_after(frame[..frame.size - 1], timing), signal, timing)
}

spec fn step(pins: Pins, signal: Signal, timing: Timing) -> Pins {
  match signal {
    :load(plane, group) => Pins { ..pins, shifted: Bits { plane, group }, loading: timing.load }
    :latch => Pins { ..elapse(pins, 1), latched: pins.shifted }
    :select(group) => Pins { ..elapse(pins, 1), selected: group, settling: timing.settle }
    :unblank => Pins { ..pins, is_blanked: false }
    :blank => Pins { ..pins, is_blanked: true }
    :wait(ticks) => elapse(pins, ticks)
  }
}

spec fn elapse(pins: Pins, ticks: Int) -> Pins {
  Pins { ..pins, settling: max(pins.settling - ticks, 0), loading: max(pins.loading - ticks, 0) }
}

// Only one group has power, and the bits that it would show are its own, from this frame.
pub spec fn is_ready(pins: Pins) -> Bool {
  pins.settling == 0 and pins.selected >= 0 and pins.latched.group == pins.selected
}

pub spec fn would_light(pins: Pins, group: Int, value: Int) -> Bool {
  pins.selected == group and has_bit(value, pins.latched.plane)
}

spec fn is_allowed(pins: Pins, signal: Signal) -> Bool {
  match signal {
    :load(_, _) => pins.loading == 0
    :latch => pins.is_blanked and pins.loading == 0
    :select(_) => pins.is_blanked
    :unblank => is_ready(pins)
    :blank | :wait(_) => true
  }
}

// Whether each signal is allowed when it comes.
pub spec fn has_no_ghosts(frame: [Signal], timing: Timing) -> Bool {
  signal = frame.last() else return true
  earlier = frame[..frame.size - 1]
  has_no_ghosts(earlier, timing) and is_allowed(pins_after(earlier, timing), signal)
}

// Whether the next frame can begin, with this picture or another.
pub spec fn ends_at_rest(frame: [Signal], timing: Timing) -> Bool {
  pins = pins_after(frame, timing)
  pins.is_blanked and pins.loading == 0
}

// How long a light is lit, if it's in this group and has this value.
pub spec fn lit_ticks(frame: [Signal], timing: Timing, group: Int, value: Int) -> Int {
  signal = frame.last() else return 0
  earlier = frame[..frame.size - 1]
  pins = pins_after(earlier, timing)
  is_lit = not pins.is_blanked and would_light(pins, group, value)
  lit_ticks(earlier, timing, group, value) + if is_lit { duration(signal) } else { 0 }
}

// How long the output has been on without a break, when these signals end.
pub spec fn unbroken_ticks(frame: [Signal], timing: Timing) -> Int {
  signal = frame.last() else return 0
  if pins_after(frame, timing).is_blanked { return 0 }
  unbroken_ticks(frame[..frame.size - 1], timing) + duration(signal)
}

// The longest that the output stays on, and so that one group keeps the others waiting.
pub spec fn longest_flash(frame: [Signal], timing: Timing) -> Int {
  if frame.is_empty() { return 0 }
  max(longest_flash(frame[..frame.size - 1], timing), unbroken_ticks(frame, timing))
}

pub spec fn duration(signal: Signal) -> Int {
  match signal {
    :wait(ticks) => ticks
    :latch | :select(_) => 1
    :load(_, _) | :unblank | :blank => 0
  }
}
