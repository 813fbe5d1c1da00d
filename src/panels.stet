// Simulates the chains of panels. It does whatever the signals say, as hardware would, so a
// driver's mistake shows up as light in the wrong place.
import ./pins { duration }
import ./planes { Planes }
import ./registers { Registers }
import ./signals { Signal, Timing }
import ./slicing { Group, max_groups }

// A stretch of ticks in which a group's lights are on, wherever the latched words have a 1.
pub data Glow { group: Group, start: Int, end: Int }

pub type Panels {
  pub readonly now: Int,  // in ticks
  timing: Timing,
  shifted: Registers,
  latched: List<u8>,
  is_blanked: Bool,
  selected: Group,
  powered_until: [Int; max_groups],  // when each group that isn't selected loses its power
  all_settled_at: Int,
}
  claim @shifted.sizes.all(size => size <= @timing.load_ticks)

// `chain_sizes` is how many words each chain holds.
pub fn Panels.new(timing: Timing, chain_sizes: [u32], now: Int) -> Panels {
  proved require chain_sizes.all(size => size <= timing.load_ticks)
  claim result.now == now

  Panels {
    now,
    timing,
    shifted: Registers.new(chain_sizes),
    latched: List.filled(chain_sizes.sum(), u8(0)),
    is_blanked: true,
    selected: 0,
    powered_until: [now; max_groups],
    all_settled_at: now,
  }
}

// Plays a frame or the lead-in, and passes each glow to `see`, along with the latched words. `next`
// is the picture of the frame that follows.
pub fn Panels.play(
  edit self,
  signals: [Signal],
  picture: Planes,
  next: Planes,
  see: fn(Glow, [u8]),
) {
  claim @now == old @now + signals.sum(signal => duration(signal))

  var load: [u8] = []
  var left = 0  // ticks until that load is in
  for signal in signals {
    invariant left == 0 or @shifted.is_on_course(load, left)

    ticks = signal.ticks()
    if not @is_blanked and ticks > 0 { @shine(ticks, see) }

    // A latch takes the words that were in when its tick began.
    if signal is :latch { @latched.copy_from(@shifted.words) }
    sent = min(ticks, left)
    if sent > 0 { @shifted.shift(load, left, sent) }
    left -= sent
    @now += ticks

    match signal {
      :load(plane, group) => (load, left) = (picture.load(plane, group), @timing.load_ticks)
      :load_next(plane, group) => (load, left) = (next.load(plane, group), @timing.load_ticks)
      :select(group) => @select(group)
      :unblank => @is_blanked = false
      :blank => @is_blanked = true
      :latch | :wait(_) => {}
    }
  }
}

fn Panels.shine(self, ticks: Int, see: fn(Glow, [u8])) {
  end = @now + ticks
  see(Glow { group: @selected, start: @now, end }, @latched)
  if @now >= @all_settled_at { return }

  // These are ghost rows.
  for group, until in @powered_until {
    if group != @selected and until > @now {
      see(Glow { group, start: @now, end: min(until, end) }, @latched)
    }
  }
}

fn Panels.select(edit self, group: Group) {
  @all_settled_at = @now + @timing.settle
  @powered_until[@selected] = @all_settled_at
  @selected = group
}
