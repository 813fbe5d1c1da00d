fn planes_in_order(depth: Depth, longest: Plane) -> List<Int> {
  sweeps(depth, longest).map(sweep => Int(sweep.plane))
}

test "the order of the sweeps, worked by hand" {
  expect planes_in_order(1, 0) == [0]
  expect planes_in_order(3, 0) == [2, 1, 2, 0, 2, 1, 2]
  expect planes_in_order(5, 2) == [4, 3, 4, 1, 2, 4, 3, 4, 0]
}

test "a sweep visits neighboring groups far apart" {
  expect interleaved(8) == [0, 4, 2, 6, 1, 5, 3, 7]
  expect interleaved(5) == [0, 4, 2, 1, 3]
  expect interleaved(1) == [0]
}

test "each plane's flashes add up to its weight, and none is longer than a slice" {
  for depth in 1..=max_depth {
    for longest in max(depth - 9, 0)..depth {
      var totals = List.filled(3 * depth, 0)
      for flash in flashes(depth, longest, 3, 7) {
        expect flash.ticks <= 7 << longest
        totals[3 * flash.plane + flash.group] += flash.ticks
      }

      expect totals == List.filled_by(3 * depth, at => 7 << (at / 3))
    }
  }
}

test "the top plane's slices are spread evenly, even from one frame to the next" {
  for depth in 2..=max_depth {
    for longest in max(depth - 9, 0)..depth - 1 {
      // Between two slices come one long sweep and a fair share of the short ones.
      most_between = 1 + longest.ceil_div(1 << (depth - 1 - longest))
      planes = planes_in_order(depth, longest)
      var between = 0
      for plane in planes + planes {
        between = if plane == depth - 1 { 0 } else { between + 1 }
        expect between <= most_between
      }
    }
  }
}
