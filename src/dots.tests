fn row_at(zoom: Zoom, y: Int) -> List<u8> {
  var row = List<u8>()
  Dot.new(zoom).draw_row([1, 2, 3, 4, 5, 6, 255, 0, 0, 0, 100, 200], 2, y, edit row)
  row
}

test "a small zoom only repeats pixels" {
  expect row_at(1, 1) == [255, 0, 0, 0, 100, 200]
  expect row_at(2, 1) == [1, 2, 3, 1, 2, 3, 4, 5, 6, 4, 5, 6]
}

test "a lamp has its pixel's color in the middle, and dark corners" {
  zoom = each(5, 8, 64)
  middle = row_at(zoom, zoom + zoom / 2)
  expect middle.size == 6 * zoom
  expect middle[3 * (zoom + zoom / 2)..][..3] == [0, 100, 200]
  expect row_at(zoom, zoom)[..3] == [0, 0, 0]
}
