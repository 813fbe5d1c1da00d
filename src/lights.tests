import ./samples { Shape }

fn positions_for(text: Str) -> List<u32> {
  sample_positions(wiring.parse("clock 1\nsettle 0\n{text}"))
}

// The pixels, numbered across and then down, in the order that the red lines reach them.
fn red_pixels(text: Str) -> List<u32> {
  positions_for(text).filter(at => at % 3 == 0).map(at => at / 3)
}

test "a group lights one row in each half" {
  expect red_pixels("panel 2x4\ngroups 2\nchain 1") == [0, 1, 4, 5, 2, 3, 6, 7]
}

test "the first word ends up in the last panel" {
  expect red_pixels("panel 2x2\ngroups 1\nchain 2 1") == [0, 1, 2, 3, 4, 5, 6, 7]
  expect red_pixels("panel 2x2\ngroups 1\nchain 1 2") == [2, 3, 0, 1, 6, 7, 4, 5]
  expect red_pixels("panel 2x2\ngroups 1\nchain 1\nchain 2u") == [7, 6, 0, 1, 5, 4, 2, 3]
}

test "a zigzag folds a group's rows into one line" {
  expect red_pixels("panel 4x4\ngroups 1\nzigzag 2\nchain 1")
    == [0, 1, 4, 5, 2, 3, 6, 7, 8, 9, 12, 13, 10, 11, 14, 15]
}

test "the data lines can drive the colors in any order" {
  expect positions_for("panel 1x2\ngroups 1\ncolors brg\nchain 1") == [2, 0, 1, 5, 3, 4]
}

// This goes the other way, from a pixel to its light.
fn plain_light(banner: Wiring, x: Int, y: Int, color: Int) -> Int {
  (width, height, groups) = (banner.panel_width, banner.panel_height, banner.hardware.groups)
  panel = banner.chain.find_where(place => (place.column, place.row) == (x / width, y / height))
    else panic("the panels cover the banner")
  is_turned = banner.chain[panel].is_upside_down
  column = if is_turned { width - 1 - x % width } else { x % width }
  row = if is_turned { height - 1 - y % height } else { y % height }

  folds = height / 2 / groups
  run = (column / banner.zigzag) * folds + (row % (height / 2)) / groups
  word =
    (banner.chain.size - 1 - panel) * width * folds + run * banner.zigzag + column % banner.zigzag
  line =
    (banner.colors.find(u8(color)) else panic("each color has a line")) + 3 * (row / (height / 2))
  ((row % groups) * 6 + line) * banner.hardware.timing.load + word
}

test "each color of each pixel has its own light" (shape: Shape) {
  banner = samples.wire(shape)
  positions = sample_positions(banner)
  expect positions.size == 3 * banner.width * banner.height
  for at in 0..positions.size {
    expect positions[plain_light(banner, at / 3 % banner.width, at / 3 / banner.width, at % 3)]
      == at
  }
}
