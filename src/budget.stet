// How long a frame may take, worked out from the hardware alone. These are only for proofs, and
// share no code with the scheduler, so a schedule that wastes a tick breaks its claim.
import ./signals { Timing }

// The ticks from a flash's start to the next one's. The next load goes on while it shines, and
// while the next group is selected and settles.
pub spec fn turn(flash_ticks: Int, timing: Timing) -> Int {
  max(Int(timing.load_ticks), flash_ticks + 1 + timing.settle) + 1
}

// The turns of one group's lowest planes, with one flash for each.
pub spec fn whole_turns(planes: Int, step_ticks: Int, timing: Timing) -> Int {
  if planes <= 0 { return 0 }
  whole_turns(planes - 1, step_ticks, timing) + turn((1 << (planes - 1)) * step_ticks, timing)
}

// All of one group's turns, if the planes from `slice_plane` up are shown in slices of its length.
pub spec fn group_turns(depth: Int, slice_plane: Int, step_ticks: Int, timing: Timing) -> Int {
  if not (0 <= slice_plane < depth) { return 0 }
  turns = (1 << (depth - slice_plane)) - 1
  whole_turns(slice_plane, step_ticks, timing)
    + turns * turn((1 << slice_plane) * step_ticks, timing)
}

// A frame is its flashes' turns, and its last flash is no exception.
pub spec fn frame_ticks(
  groups: Int,
  depth: Int,
  slice_plane: Int,
  step_ticks: Int,
  timing: Timing,
) -> Int {
  groups * group_turns(depth, slice_plane, step_ticks, timing)
}

// Neither longer steps nor finer slices make a frame shorter.
pub proof fn more_takes_longer(depth: Int, finer: Int, coarser: Int, slow: Timing, quick: Timing) {
  require 0 <= finer <= coarser < depth <= 16
  require slow.load_ticks == quick.load_ticks
    and slow.settle == quick.settle
    and slow.shortest >= quick.shortest
  claim group_turns(depth, finer, slow.shortest, slow)
    >= group_turns(depth, coarser, quick.shortest, quick)

  if finer < coarser {
    more_takes_longer(depth, finer + 1, coarser, slow, quick)
    prove group_turns(depth, finer, slow.shortest, slow)
      >= group_turns(depth, finer + 1, slow.shortest, slow)
  }
}

// Nor does more depth, with the top plane in as many slices.
pub proof fn deeper_takes_longer(depth: Int, slice_plane: Int, extra: Int, timing: Timing) {
  require 0 <= slice_plane < depth, extra >= 0, depth + extra <= 16
  claim group_turns(depth + extra, slice_plane + extra, timing.shortest, timing)
    >= group_turns(depth, slice_plane, timing.shortest, timing)

  if extra > 0 {
    deeper_takes_longer(depth, slice_plane, extra - 1, timing)
    prove turn((1 << (slice_plane + extra)) * timing.shortest, timing)
      >= turn((1 << (slice_plane + extra - 1)) * timing.shortest, timing)
  }
}
