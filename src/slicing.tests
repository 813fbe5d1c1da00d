fn planes_in_order(depth: Depth, slice_plane: Plane) -> List<Int> {
  sweeps(depth, slice_plane).map(sweep => Int(sweep.plane))
}

test "the order of the sweeps, worked by hand" {
  expect planes_in_order(1, 0) == [0]
  expect planes_in_order(3, 0) == [2, 1, 2, 0, 2, 1, 2]
  expect planes_in_order(5, 2) == [4, 3, 4, 1, 2, 4, 3, 4, 0]
}

test "a sweep visits neighboring groups far apart" {
  expect interleaved(8) == [0, 4, 2, 6, 1, 5, 3, 7]
  expect interleaved(5) == [0, 4, 2, 1, 3]
  expect interleaved(1) == [0]
}

test "each plane's flashes add up to its weight, and none is longer than a slice" {
  for depth in 1..=max_depth {
    for slice_plane in max(depth - 9, 0)..depth {
      var totals = List.filled(3 * depth, 0)
      for flash in flashes(depth, slice_plane, 3, 7) {
        expect flash.ticks <= 7 << slice_plane
        totals[3 * flash.plane + flash.group] += flash.ticks
      }

      expect totals == List.filled_by(3 * depth, at => 7 << (at / 3))
    }
  }
}

// This and the next try every input that `sweeps` can have.
test "the top plane's slices are spread evenly, even from one frame to the next" {
  for depth in 2..=max_depth {
    for slice_plane in 0..depth - 1 {
      // Between two slices come one long sweep and a fair share of the short ones.
      most_between = 1 + slice_plane.ceil_div(1 << (depth - 1 - slice_plane))
      planes = planes_in_order(depth, slice_plane)
      var between = 0
      for plane in planes + planes {
        between = if plane == depth - 1 { 0 } else { between + 1 }
        expect between <= most_between
      }
    }
  }
}

test "each plane's slices come at equal steps, and the short planes are kept apart" {
  for depth in 1..=max_depth {
    for slice_plane in 0..depth {
      count = (1 << (depth - slice_plane)) - 1
      var slices = 0, short_planes = 0
      for plane in planes_in_order(depth, slice_plane) {
        if plane >= slice_plane {
          slices += 1
          expect plane == depth - 1 - slices.trailing_zeros()
        } else {
          short_planes += 1
          expect plane == slice_plane - short_planes
          expect (slices * slice_plane - short_planes * count).abs() <= slice_plane
        }
      }

      expect (slices, short_planes) == (count, slice_plane)
    }
  }
}

test "every sweep visits the groups in bit-reversed order, however many there are" {
  all_32 = List.filled_by(32, n => [0, 1, 2, 3, 4].sum(bit => ((n >> bit) & 1) << (4 - bit)))
  for groups in 1..=max_groups {
    order = all_32.filter(group => group < groups)
    expect flashes(5, 2, groups, 1).map(flash => (Int(flash.plane), Int(flash.group)))
      == planes_in_order(5, 2).flat_map(plane => order.map(group => (plane, group)))
  }
}
