// What the choice of a schedule promises a user, beyond the claims in schedule.stet, and the terms
// that all of those claims use. The terms restate the rules without calling the scheduler's code.
part of schedule

// At a given depth and number of slices, the banner is just as bright whatever rate is asked for.
pub proof fn the_rate_never_dims(
  hardware: Hardware,
  rate: Hertz,
  asked_slices: Slices?,
  other_rate: Hertz,
  other_asked_slices: Slices?,
) {
  claim if deepest(hardware, rate, asked_slices) is some(one)
      and deepest(hardware, other_rate, other_asked_slices) is some(other)
      and one.depth == other.depth
      and one.slices == other.slices {
    one.step_ticks == other.step_ticks and one.frame_ticks == other.frame_ticks
  }
}

// Asking for more slices never costs depth, unless it gets more slices.
pub proof fn depth_is_only_spent_on_slices(
  hardware: Hardware,
  refresh: Hertz,
  fewer: Slices,
  more: Slices,
) {
  claim if fewer <= more and deepest(hardware, refresh, fewer) is some(before) {
    deepest(hardware, refresh, more) is some(after)
      and (after.depth >= before.depth or after.slices > before.slices)
  }

  // Either both are halved to one number, and get one schedule, or `more` keeps a greater number.
  all_are_made(hardware, refresh, fewer)
  all_are_made(hardware, refresh, more)
}

// If the panels can show the flashes that they'd get with no `shortest`, they get those.
pub proof fn a_shortest_thats_met_changes_nothing(
  hardware: Hardware,
  refresh: Hertz,
  asked_slices: Slices?,
) {
  spec instant = Hardware { ..hardware, timing: Timing { ..hardware.timing, shortest: 1 } }
  claim if deepest(instant, refresh, asked_slices) is some(plain)
      and plain.step_ticks >= hardware.timing.shortest {
    deepest(hardware, refresh, asked_slices) is some(kept)
      and (kept.depth, kept.slices) == (plain.depth, plain.slices)
      and (kept.step_ticks, kept.frame_ticks) == (plain.step_ticks, plain.frame_ticks)
  }

  // No depth gets quicker, the one that was kept gets no slower, and the slices are halved alike.
  spec slice_limit = choose_slice_limit(instant, refresh, asked_slices)
  prove every depth in 1..=max_depth {
    least_ticks(hardware, depth, slice_limit) >= least_ticks(instant, depth, slice_limit)
  } by {
    lengthening_saves_no_time(hardware, depth, slice_limit)
  }

  if deepest(instant, refresh, asked_slices) is some(plain)
      and plain.step_ticks >= hardware.timing.shortest {
    a_shortest_thats_met_keeps_the_slice(hardware, plain.depth, slice_limit)
    stretching_takes_no_time(hardware, plain.depth, slice_limit)
    prove least_ticks(hardware, plain.depth, slice_limit)
      == least_ticks(instant, plain.depth, slice_limit)
    a_shortest_thats_met_keeps_the_halving(hardware, refresh, asked_slices)
  }
}

// The claims' terms follow.

// Whether this many of the schedule's frames fit in a second, and those of no greater depth would.
pub spec fn is_deepest(
  kept: Schedule,
  hardware: Hardware,
  refresh: Int,
  slice_limit: Slices?,
) -> Bool {
  kept.hardware == hardware
    and kept.is_made_to_order(slice_limit)
    and refresh * kept.frame_ticks <= hardware.clock
    and is_too_slow_above(kept.depth, hardware, refresh, slice_limit)
}

// Whether every greater depth would miss the rate, even with the shortest flashes allowed.
pub spec fn is_too_slow_above(
  depth: Int,
  hardware: Hardware,
  refresh: Int,
  slice_limit: Slices?,
) -> Bool {
  every deeper in 1..=max_depth {
    if deeper > depth {
      refresh * least_ticks(hardware, deeper, slice_limit) > hardware.clock
    }
  }
}

// Whether some depth meets the rate with all of these slices.
spec fn can_make(hardware: Hardware, refresh: Int, slices: Slices) -> Bool {
  any depth in 1..=max_depth {
    slices <= 1 << (depth - 1) and refresh * least_ticks(hardware, depth, slices) <= hardware.clock
  }
}

// Whether it's sliced by the rules below, fills its loads, and takes just the time that it needs.
spec fn Schedule.is_made_to_order(self, slice_limit: Slices?) -> Bool {
  @slices == 1 << (@depth - 1 - slice_plane_for(@depth, slice_limit, @hardware.timing))
    and @step_ticks == filling_step(@depth, slice_limit, @hardware.timing)
    and @frame_ticks == least_ticks(@hardware, @depth, slice_limit)
}

// The ticks that a frame of this depth needs if its flashes are as short as the panels allow.
pub spec fn least_ticks(hardware: Hardware, depth: Depth, slice_limit: Slices?) -> Int {
  timing = hardware.timing
  slice_plane = slice_plane_for(depth, slice_limit, timing)
  budget.frame_ticks(hardware.groups, depth, slice_plane, timing.shortest, timing)
}

// The plane whose length a slice has. It's the shortest that makes no more slices than the limit.
// With no limit, it's the shortest that lasts as long as a load, or makes only four slices.
spec fn slice_plane_for(depth: Depth, slice_limit: Slices?, timing: Timing) -> Int {
  claim 0 <= result < depth

  range_list(0, depth).find_where(plane => will_do(plane, depth, slice_limit, timing))
    else depth - 1
}

spec fn will_do(plane: Int, depth: Depth, slice_limit: Slices?, timing: Timing) -> Bool {
  if not (0 <= plane < depth) { return false }
  count = 1 << (depth - 1 - plane)
  lasts = (1 << plane) * timing.shortest
  if slice_limit is some(most) { count <= most } else { lasts >= timing.load_ticks or count <= 4 }
}

// The longest step at which a slice, the select and the settling still fit in a load, or else
// the least that the panels can show.
spec fn filling_step(depth: Depth, slice_limit: Slices?, timing: Timing) -> Int {
  room = Int(timing.load_ticks) - 1 - timing.settle
  max(room / (1 << slice_plane_for(depth, slice_limit, timing)), timing.shortest)
}
