// The banner's rules, stated for any list of signals. These are only for proofs, so they describe
// the panels without sharing any code with the driver or the simulator.
import ./signals { Signal, Timing }
import ./slicing { has_bit }

// Which plane of which group a register holds, and of which frame's picture. That's 0 for the frame
// under way, 1 for the next, and negative for anything older.
pub spec data Bits { frame: Int, plane: Int, group: Int }

pub spec data Pins {
  is_blanked: Bool,
  selected: Int,  // -1 until a group has been selected
  settling: Int,  // ticks until the group before it has lost power
  shifted: Bits,
  loading: Int,  // ticks until all of `shifted` is in
  latched: Bits,
}

// The state before a show. It assumes only that the panels are blanked and at rest.
pub spec fn idle() -> Pins {
  stale = Bits { frame: -1, plane: -1, group: -1 }
  Pins { is_blanked: true, selected: -1, settling: 0, shifted: stale, loading: 0, latched: stale }
}

// The state as frame `number` of a show begins, counted from 0. The lead-in and all the frames
// before it have been played, back to back.
pub spec fn pins_at(number: Int, lead_in: [Signal], frame: [Signal], timing: Timing) -> Pins {
  if number <= 0 { return handed_on(idle(), lead_in, timing) }
  handed_on(pins_at(number - 1, lead_in, frame, timing), frame, timing)
}

// If a frame hands on the state that the lead-in did, then every frame begins in it.
pub proof fn frames_begin_alike(start: Pins, lead_in: [Signal], frame: [Signal], timing: Timing) {
  require handed_on(idle(), lead_in, timing) == start, handed_on(start, frame, timing) == start
  claim every number: Int { pins_at(number, lead_in, frame, timing) == start }
}

// The state that these signals leave to the frame that follows them.
pub spec fn handed_on(start: Pins, signals: [Signal], timing: Timing) -> Pins {
  pins = pins_after(start, signals, timing)
  Pins {
    ..pins,
    shifted: Bits { ..pins.shifted, frame: pins.shifted.frame - 1 },
    latched: Bits { ..pins.latched, frame: pins.latched.frame - 1 },
  }
}

pub spec fn pins_after(start: Pins, signals: [Signal], timing: Timing) -> Pins {
  signal = signals.last() else return start
  after_signal(pins_after(start, signals[..signals.size - 1], timing), signal, timing)
}

spec fn after_signal(pins: Pins, signal: Signal, timing: Timing) -> Pins {
  match signal {
    :load(plane, group) => begin_load(pins, Bits { frame: 0, plane, group }, timing)
    :load_next(plane, group) => begin_load(pins, Bits { frame: 1, plane, group }, timing)
    :latch => Pins { ..elapse(pins, 1), latched: pins.shifted }
    :select(group) => Pins { ..elapse(pins, 1), selected: group, settling: timing.settle }
    :unblank => Pins { ..pins, is_blanked: false }
    :blank => Pins { ..pins, is_blanked: true }
    :wait(ticks) => elapse(pins, ticks)
  }
}

spec fn begin_load(pins: Pins, bits: Bits, timing: Timing) -> Pins {
  Pins { ..pins, shifted: bits, loading: timing.load_ticks }
}

spec fn elapse(pins: Pins, ticks: Int) -> Pins {
  Pins { ..pins, settling: max(pins.settling - ticks, 0), loading: max(pins.loading - ticks, 0) }
}

// Only one group has power, and the bits that it would show are its own, of this frame's picture.
spec fn is_ready(pins: Pins) -> Bool {
  pins.settling == 0
    and pins.selected >= 0
    and pins.latched.group == pins.selected
    and pins.latched.frame == 0
}

spec fn would_light(pins: Pins, group: Int, value: Int) -> Bool {
  pins.selected == group and has_bit(value, pins.latched.plane)
}

spec fn is_allowed(pins: Pins, signal: Signal) -> Bool {
  match signal {
    :load(_, _) | :load_next(_, _) => pins.loading == 0
    :latch => pins.is_blanked and pins.loading == 0
    :select(_) => pins.is_blanked
    :unblank => is_ready(pins)
    :blank | :wait(_) => true
  }
}

// Whether each signal is allowed when it comes.
pub spec fn has_no_ghosts(start: Pins, signals: [Signal], timing: Timing) -> Bool {
  signal = signals.last() else return true
  earlier = signals[..signals.size - 1]
  has_no_ghosts(start, earlier, timing) and is_allowed(pins_after(start, earlier, timing), signal)
}

// Whether no flash and no load is under way.
pub spec fn is_at_rest(pins: Pins) -> Bool { pins.is_blanked and pins.loading == 0 }

// How long a light is lit, if it's in this group and has this value.
pub spec fn lit_ticks(
  start: Pins,
  signals: [Signal],
  timing: Timing,
  group: Int,
  value: Int,
) -> Int {
  signal = signals.last() else return 0
  earlier = signals[..signals.size - 1]
  pins = pins_after(start, earlier, timing)
  is_lit = not pins.is_blanked and would_light(pins, group, value)
  lit_ticks(start, earlier, timing, group, value) + if is_lit { duration(signal) } else { 0 }
}

// How long the output has been on without a break, when these signals end.
spec fn unbroken_ticks(start: Pins, signals: [Signal], timing: Timing) -> Int {
  signal = signals.last() else return 0
  if pins_after(start, signals, timing).is_blanked { return 0 }
  unbroken_ticks(start, signals[..signals.size - 1], timing) + duration(signal)
}

// The longest that the output stays on, and so that one group keeps the others waiting.
pub spec fn longest_flash(start: Pins, signals: [Signal], timing: Timing) -> Int {
  if signals.is_empty() { return 0 }
  earlier = signals[..signals.size - 1]
  max(longest_flash(start, earlier, timing), unbroken_ticks(start, signals, timing))
}

// Whether the output, each time that it goes off, has been on for as long as the panels need.
pub spec fn has_no_short_flash(start: Pins, signals: [Signal], timing: Timing) -> Bool {
  signal = signals.last() else return true
  earlier = signals[..signals.size - 1]
  ends_a_flash = signal is :blank and not pins_after(start, earlier, timing).is_blanked
  has_no_short_flash(start, earlier, timing)
    and (not ends_a_flash or unbroken_ticks(start, earlier, timing) >= timing.shortest)
}

pub spec fn duration(signal: Signal) -> Int {
  match signal {
    :wait(ticks) => ticks
    :latch | :select(_) => 1
    :load(_, _) | :load_next(_, _) | :unblank | :blank => 0
  }
}
