// Cuts the long bit planes into slices, and decides the order of a frame's flashes.
//
// Plane p is worth 2^p steps of light. A sweep shows one plane, or one slice of it, on every row
// group in turn, and a frame is a series of sweeps.
import ./budget { group_turns, turn, whole_turns }
import ./signals { Timing }

pub const max_depth = 16
pub const max_groups = 32  // The panels have five address lines.

pub type Depth = Int where 1 <= it <= max_depth
pub type Plane = Int where 0 <= it < max_depth
pub type Group = Int where 0 <= it < max_groups
pub type GroupCount = Int where 1 <= it <= max_groups
pub type Ticks = Int where 0 <= it < 1 << 48

// One row group, lit by the bits of one plane.
pub data Flash { plane: Plane, group: Group, ticks: Ticks }

// `due` is how far through the frame the sweep would ideally come, from 0 to `frame_end`.
data Sweep { plane: Plane, steps: u16, due: Int }

const frame_end = 1 << max_depth

pub spec fn has_bit(value: Int, plane: Int) -> Bool {
  plane >= 0 and (value / (1 << plane)) % 2 == 1
}

// How long these flashes light a light that's in this group and has this value.
pub spec fn flash_ticks(frame: [Flash], group: Int, value: Int) -> Int {
  frame.sum(flash => if flash.group == group and has_bit(value, flash.plane) {
    flash.ticks
  } else {
    0
  })
}

spec fn sweep_steps(frame: [Sweep], value: Int) -> Int {
  frame.sum(sweep => if has_bit(value, sweep.plane) { Int(sweep.steps) } else { 0 })
}

pub spec fn turns(frame: [Flash], timing: Timing) -> Int {
  frame.sum(flash => turn(flash.ticks, timing))
}

spec fn sweep_turns(frame: [Sweep], step_ticks: Int, timing: Timing) -> Int {
  frame.sum(sweep => turn(Int(sweep.steps) * step_ticks, timing))
}

// Returns a frame's flashes in order. The planes up to `slice_plane` are shown whole, and those
// above it are cut into slices of its length. A flash of plane 0 lasts one step.
pub fn flashes(
  depth: Depth,
  slice_plane: Plane,
  groups: GroupCount,
  step_ticks: u32,
) -> List<Flash> {
  require slice_plane < depth
  claim every flash in result { flash.plane < depth and flash.group < groups }
  claim every flash in result { step_ticks <= flash.ticks <= (1 << slice_plane) * step_ticks }
  claim every lit in 0..groups {
    every value in 0..1 << depth { flash_ticks(result, lit, value) == value * step_ticks }
  }

  claim not result.is_empty()
  claim every timing: Timing {
    turns(result, timing) == groups * group_turns(depth, slice_plane, step_ticks, timing)
  }

  order = interleaved(groups)
  series = sweeps(depth, slice_plane)
  var frame = List<Flash>()
  for done, sweep in series {
    invariant every timing: Timing {
      turns(frame, timing) == groups * sweep_turns(series[..done], step_ticks, timing)
    }

    invariant every lit in 0..groups {
      every value in 0..1 << depth {
        flash_ticks(frame, lit, value) == sweep_steps(series[..done], value) * step_ticks
      }
    }

    spec earlier = frame
    for visited, group in order {
      invariant every timing: Timing {
        turns(frame, timing)
          == turns(earlier, timing) + visited * turn(Int(sweep.steps) * step_ticks, timing)
      }

      invariant every lit in 0..groups {
        every value in 0..1 << depth {
          flash_ticks(frame, lit, value)
            == flash_ticks(earlier, lit, value)
              + if has_bit(value, sweep.plane) and order[..visited].has(lit) {
                Int(sweep.steps) * step_ticks
              } else {
                0
              }
        }
      }

      frame.push(Flash { plane: sweep.plane, group, ticks: Int(sweep.steps) * step_ticks })
    }
  }

  frame
}

fn sweeps(depth: Depth, slice_plane: Plane) -> List<Sweep> {
  require slice_plane < depth
  claim every sweep in result { sweep.plane < depth and 1 <= sweep.steps <= 1 << slice_plane }
  claim every value in 0..1 << depth { sweep_steps(result, value) == value }
  claim every step_ticks: u32 {
    every timing: Timing {
      sweep_turns(result, step_ticks, timing) == group_turns(depth, slice_plane, step_ticks, timing)
    }
  }

  var frame = List<Sweep>()

  // A short plane leaves the banner nearly dark, so these are kept apart. Plane 0 comes last.
  for plane in 0..slice_plane {
    invariant every step_ticks: u32 {
      every timing: Timing {
        sweep_turns(frame, step_ticks, timing) == whole_turns(plane, step_ticks, timing)
      }
    }

    invariant every value in 0..1 << depth { sweep_steps(frame, value) == value % (1 << plane) }

    frame.push(Sweep {
      plane,
      steps: u16(1 << plane),
      due: frame_end * (slice_plane - plane) / slice_plane,
    })
  }

  // Each slice is due in the middle of its share of the frame. So the top plane takes every second
  // turn, the one below it every fourth, and so on, like the marks on a ruler.
  for plane in slice_plane..depth {
    count = 1 << (plane - slice_plane)
    for slice in 0..count {
      invariant every step_ticks: u32 {
        every timing: Timing {
          sweep_turns(frame, step_ticks, timing)
            == whole_turns(slice_plane, step_ticks, timing)
              + (count - 1 + slice) * turn((1 << slice_plane) * step_ticks, timing)
        }
      }

      invariant every value in 0..1 << depth {
        sweep_steps(frame, value)
          == value % (1 << plane)
            + if has_bit(value, plane) { slice * (1 << slice_plane) } else { 0 }
      }

      due = frame_end * (2 * slice + 1) / (2 * count)
      frame.push(Sweep { plane, steps: u16(1 << slice_plane), due })
    }
  }

  frame.sort_by(sweep => sweep.due)
  frame
}

// Returns the groups in an order such as 0, 4, 2, 6, 1, 5, 3, 7. A shutter that catches part of a
// sweep then misses scattered lines, and not a band of neighbors.
fn interleaved(groups: GroupCount) -> List<Group> {
  claim is_permutation(result, range_list(0, groups))

  var order = List<Group>()
  for group in 0..groups { order.push(group) }
  order.sort_by(group => u8(group).reverse_bits())
  order
}
