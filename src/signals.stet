// Turns a frame's flashes into the signals that go down the cable.
//
// A tick is one pulse of the shift clock. For each flash, the driver does this:
//
//   shift clock   | loads this flash's bits                   |       |
//   output        | the flash before shines | blanked                 | this flash shines
//   address       | the group before        | select | settle |       |
//   latch         |                                           | latch |
//
// A frame begins and ends blanked, with no load under way, so each frame can have its own picture.
import ./budget { turn }
import ./pins {
  duration, ends_at_rest, has_no_ghosts, is_ready, lit_ticks, longest_flash, pins_after,
  would_light,
}
import ./slicing { Flash, Group, Plane, Ticks, flash_ticks, turns }

pub data Timing {
  load: u32,    // the ticks that it takes to fill the chain's shift registers
  settle: u16,  // how many ticks a group stays powered after another is selected
}

pub type Signal =
  | load(Plane, Group)  // starts shifting these bits in, which goes on during later signals
  | latch               // copies the shift registers to the outputs
  | select(Group)       // changes the address lines, at the end of its tick
  | unblank
  | blank
  | wait(Ticks)

pub fn Signal.ticks(self) -> Ticks {
  match self {
    :load(_, _) | :unblank | :blank => 0
    :latch | :select(_) => 1
    :wait(ticks) => ticks
  }
}

// Returns the signals that show these flashes in order.
pub fn drive(flashes: [Flash], timing: Timing) -> List<Signal> {
  claim has_no_ghosts(result, timing) and ends_at_rest(result, timing)
  claim every group: Int {
    every value: Int {
      lit_ticks(result, timing, group, value) == flash_ticks(flashes, group, value)
    }
  }

  claim every limit: Ticks {
    if flashes.all(flash => flash.ticks <= limit) { longest_flash(result, timing) <= limit }
  }

  // Each flash takes its turn and no more, and the frame ends as soon as the last has shone.
  spec last = flashes.last()?.ticks else 0
  claim result.sum(signal => duration(signal))
    == turn(0, timing) + turns(flashes, timing) - turn(last, timing) + last

  var signals = List<Signal>()
  var owed: Ticks = 0  // how long the bits that are latched have to shine
  for done, flash in flashes {
    invariant has_no_ghosts(signals, timing) and ends_at_rest(signals, timing)
    invariant owed == (flashes[..done].last()?.ticks else 0)
    invariant signals.sum(signal => duration(signal)) + turn(owed, timing)
      == turn(0, timing) + turns(flashes[..done], timing)
    invariant every limit: Ticks {
      if flashes.all(flash => flash.ticks <= limit) { longest_flash(signals, timing) <= limit }
    }

    invariant if owed > 0 { is_ready(pins_after(signals, timing)) }
    invariant every group: Int {
      every value: Int {
        flash_ticks(flashes[..done], group, value)
          == lit_ticks(signals, timing, group, value)
            + if would_light(pins_after(signals, timing), group, value) { owed } else { 0 }
      }
    }

    signals.push(:load(flash.plane, flash.group))
    shine(edit signals, owed)
    signals.push(:select(flash.group))
    signals.push(:wait(max(timing.settle, timing.load - owed - 1)))
    signals.push(:latch)
    owed = flash.ticks
  }

  shine(edit signals, owed)
  signals
}

fn shine(edit signals: List<Signal>, ticks: Ticks) {
  if ticks == 0 { return }
  signals.push(:unblank)
  signals.push(:wait(ticks))
  signals.push(:blank)
}
