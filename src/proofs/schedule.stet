// The steps that prove a schedule's claims and promises. None of them is a promise to a user.
part of schedule

// This leads to the claims of `Schedule.new`.

// Filling the loads with light doesn't slow the banner.
proof fn stretching_takes_no_time(hardware: Hardware, depth: Depth, slice_limit: Slices?) {
  spec timing = hardware.timing
  spec slice_plane = slice_plane_for(depth, slice_limit, timing)
  spec step_ticks = filling_step(depth, slice_limit, timing)
  claim budget.frame_ticks(hardware.groups, depth, slice_plane, step_ticks, timing)
    == least_ticks(hardware, depth, slice_limit)

  if step_ticks > timing.shortest {
    prove every planes in 0..slice_plane + 1 {
      budget.whole_turns(planes, step_ticks, timing)
        == budget.whole_turns(planes, timing.shortest, timing)
    }
  }
}

// These lead to `depth_is_only_spent_on_slices`.

// The depth that's kept has all the slices that are left after halving.
proof fn all_are_made(hardware: Hardware, refresh: Hertz, asked_slices: Slices) {
  claim if deepest(hardware, refresh, asked_slices) is some(kept) {
    choose_slice_limit(hardware, refresh, asked_slices) == kept.slices
  }

  if deepest(hardware, refresh, asked_slices) is some(kept)
      and choose_slice_limit(hardware, refresh, asked_slices) is some(slice_limit) {
    cut_in_full(kept.depth, slice_limit, hardware.timing)
  }
}

proof fn cut_in_full(depth: Depth, slice_limit: Slices, timing: Timing) {
  require slice_limit <= 1 << (depth - 1)
  claim 1 << (depth - 1 - slice_plane_for(depth, slice_limit, timing)) == slice_limit

  prove choose_slice_plane(depth, slice_limit, timing) == depth - 1 - slice_limit.trailing_zeros()
}

// These lead to `a_shortest_thats_met_changes_nothing`.

proof fn a_shortest_thats_met_keeps_the_halving(
  hardware: Hardware,
  refresh: Hertz,
  asked_slices: Slices?,
) {
  spec instant = Hardware { ..hardware, timing: Timing { ..hardware.timing, shortest: 1 } }
  spec slice_limit = choose_slice_limit(instant, refresh, asked_slices)
  claim if deepest(instant, refresh, asked_slices) is some(plain)
      and least_ticks(hardware, plain.depth, slice_limit)
        == least_ticks(instant, plain.depth, slice_limit) {
    choose_slice_limit(hardware, refresh, asked_slices) == slice_limit
  }

  // Those slices can still be made, and lengthening brings no others within reach.
  if deepest(instant, refresh, asked_slices) is some(plain)
      and least_ticks(hardware, plain.depth, slice_limit)
        == least_ticks(instant, plain.depth, slice_limit)
      and slice_limit is some(limit)
      and choose_slice_limit(hardware, refresh, asked_slices) is some(other) {
    prove every depth in 1..=max_depth {
      least_ticks(hardware, depth, other) >= least_ticks(instant, depth, other)
    } by {
      lengthening_saves_no_time(hardware, depth, other)
    }

    prove can_make(hardware, refresh, limit)
    prove other == limit
  }
}

proof fn a_shortest_thats_met_keeps_the_slice(
  hardware: Hardware,
  depth: Depth,
  slice_limit: Slices?,
) {
  spec instant = Timing { ..hardware.timing, shortest: 1 }

  require filling_step(depth, slice_limit, instant) >= hardware.timing.shortest

  claim slice_plane_for(depth, slice_limit, hardware.timing)
    == slice_plane_for(depth, slice_limit, instant)
}

proof fn lengthening_saves_no_time(hardware: Hardware, depth: Depth, slice_limit: Slices?) {
  spec instant = Hardware { ..hardware, timing: Timing { ..hardware.timing, shortest: 1 } }
  claim least_ticks(hardware, depth, slice_limit) >= least_ticks(instant, depth, slice_limit)

  spec finer = slice_plane_for(depth, slice_limit, hardware.timing)
  spec coarser = slice_plane_for(depth, slice_limit, instant.timing)
  budget.more_takes_longer(depth, finer, coarser, hardware.timing, instant.timing)
}

// These lead to `hints.a_hint_keeps_its_word`.

// With more slices than the kept schedule has, every greater depth is still too slow.
pub proof fn more_slices_gain_no_depth(
  kept: Schedule,
  refresh: Hertz,
  slice_limit: Slices?,
  more: Slices,
) {
  spec hardware = kept.hardware

  require is_deepest(kept, hardware, refresh, slice_limit),
    kept.slices < more <= 1 << (kept.depth - 1)

  claim is_too_slow_above(kept.depth, hardware, refresh, more)

  prove every deeper in kept.depth + 1..=max_depth {
    least_ticks(hardware, deeper, more) >= least_ticks(hardware, kept.depth + 1, slice_limit)
  } by {
    deeper_and_finer_takes_longer(hardware, kept.depth, deeper, slice_limit, more)
  }
}

// One more bit at most doubles the slices, so it takes no longer than any depth with more than now.
proof fn deeper_and_finer_takes_longer(
  hardware: Hardware,
  depth: Depth,
  deeper: Depth,
  slice_limit: Slices?,
  more: Slices,
) {
  spec timing = hardware.timing

  require depth < deeper
  require 1 << (depth - 1 - slice_plane_for(depth, slice_limit, timing)) < more <= 1 << (depth - 1)

  claim least_ticks(hardware, deeper, more) >= least_ticks(hardware, depth + 1, slice_limit)

  spec (finer, coarser) =
    (slice_plane_for(depth + 1, more, timing), slice_plane_for(depth + 1, slice_limit, timing))
  prove finer == choose_slice_plane(depth + 1, more, timing)
  prove slice_plane_for(deeper, more, timing) == choose_slice_plane(deeper, more, timing)
  prove finer <= coarser
  prove slice_plane_for(deeper, more, timing) == finer + deeper - depth - 1
  budget.more_takes_longer(depth + 1, finer, coarser, timing, timing)
  budget.deeper_takes_longer(depth + 1, finer, deeper - depth - 1, timing)
}
