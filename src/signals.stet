// Turns a frame's flashes into the signals that go down the cable.
//
// A tick is one pulse of the shift clock. For each flash, the driver does this:
//
//   output        | this flash shines | blanked                 |
//   shift clock   | loads the next flash's bits         |       |
//   address       | this group        | select | settle |       |
//   latch         |                                     | latch |
//
// A frame begins as its first flash lights. Its last flash hides the next frame's first load, which
// may be of another picture. Before a show's first frame, a lead-in makes that load in the dark.
import ./pins {
  Bits, Pins, duration, handed_on, has_no_ghosts, has_no_short_flash, idle, lit_ticks,
  longest_flash, pins_after,
}
import ./slicing { Flash, Group, Plane, Ticks, flash_ticks, turns }

pub type Shortest = Int where 1 <= it <= 65_535

pub data Timing {
  load_ticks: u32,         // the ticks that it takes to fill the longest chain's shift registers
  settle: u16,             // how many ticks a group stays powered after another is selected
  shortest: Shortest = 1,  // the fewest ticks that a flash may last, since less gives no light
}

pub type Signal =
  | load(Plane, Group)       // starts shifting these bits in, which goes on during later signals
  | load_next(Plane, Group)  // the same, with the bits of the next frame's picture
  | latch                    // copies the shift registers to the outputs
  | select(Group)            // changes the address lines, at the end of its tick
  | unblank
  | blank
  | wait(Ticks)

pub fn Signal.ticks(self) -> Ticks {
  match self {
    :load(_, _) | :load_next(_, _) | :unblank | :blank => 0
    :latch | :select(_) => 1
    :wait(ticks) => ticks
  }
}

// The state in which this flash can light: its bits are latched, and its group has settled.
pub spec fn ready_for(flash: Flash) -> Pins {
  bits = Bits { frame: 0, plane: flash.plane, group: flash.group }
  Pins {
    is_blanked: true,
    selected: flash.group,
    settling: 0,
    shifted: bits,
    loading: 0,
    latched: bits,
  }
}

// Returns the signals that get the panels ready for a show's first flash.
pub fn lead_in(first: Flash, timing: Timing) -> List<Signal> {
  claim has_no_ghosts(idle(), result, timing) and longest_flash(idle(), result, timing) == 0
  claim has_no_short_flash(idle(), result, timing)
  claim handed_on(idle(), result, timing) == ready_for(first)

  var signals: List<Signal> = [:load_next(first.plane, first.group)]
  change_over(edit signals, first.group, 0, timing)
  signals
}

// Returns the signals that show these flashes in order, and get ready to show the first again.
pub fn drive(flashes: [Flash], timing: Timing) -> List<Signal> {
  require not flashes.is_empty()

  spec start = ready_for(flashes[0])
  claim has_no_ghosts(start, result, timing) and handed_on(start, result, timing) == start
  claim every group: Int {
    every value: Int {
      lit_ticks(start, result, timing, group, value) == flash_ticks(flashes, group, value)
    }
  }

  claim every limit: Ticks {
    if flashes.all(flash => flash.ticks <= limit) { longest_flash(start, result, timing) <= limit }
  }

  claim if flashes.all(flash => flash.ticks >= timing.shortest) {
    has_no_short_flash(start, result, timing)
  }

  // Each flash takes its turn and no more.
  claim result.sum(signal => duration(signal)) == turns(flashes, timing)

  var signals = List<Signal>()
  for done, flash in flashes {
    invariant has_no_ghosts(start, signals, timing)
    invariant if done < flashes.size {
      pins_after(start, signals, timing) == ready_for(flashes[done])
    } else {
      handed_on(start, signals, timing) == start
    }

    invariant signals.sum(signal => duration(signal)) == turns(flashes[..done], timing)
    invariant every limit: Ticks {
      if flashes.all(flash => flash.ticks <= limit) {
        longest_flash(start, signals, timing) <= limit
      }
    }

    invariant if flashes.all(flash => flash.ticks >= timing.shortest) {
      has_no_short_flash(start, signals, timing)
    }

    invariant every group: Int {
      every value: Int {
        lit_ticks(start, signals, timing, group, value)
          == flash_ticks(flashes[..done], group, value)
      }
    }

    is_last = done == flashes.size - 1
    next = flashes[if is_last { 0 } else { done + 1 }]
    signals.push(
      if is_last { :load_next(next.plane, next.group) } else { :load(next.plane, next.group) }
    )
    signals.push(:unblank)
    signals.push(:wait(flash.ticks))
    signals.push(:blank)
    change_over(edit signals, next.group, flash.ticks, timing)
  }

  signals
}

// Selects the group, and latches once it has settled and its load is in. That began `elapsed` ticks
// ago.
fn change_over(edit signals: List<Signal>, group: Group, elapsed: Ticks, timing: Timing) {
  signals.push(:select(group))
  signals.push(:wait(max(timing.settle, timing.load_ticks - elapsed - 1)))
  signals.push(:latch)
}
