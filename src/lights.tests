import ./banners { Shape }
import ./images { ppm_file }
import ./panels { Panels }
import ./planes
import ./ppm
import ./schedule

fn positions_for(text: Str) -> List<u32> {
  sample_positions(wiring.parse("clock 1\nsettle 0\n{text}"))
}

// The pixels, numbered across and then down, in the order that the red lines reach them.
fn red_pixels(text: Str) -> List<u32> {
  positions_for(text).filter(at => at % 3 == 0).map(at => at / 3)
}

test "a group lights one row in each half" {
  expect red_pixels("panel 2x4\ngroups 2\nchain 1") == [0, 1, 4, 5, 2, 3, 6, 7]
}

test "the first word ends up in the last panel" {
  expect red_pixels("panel 2x2\ngroups 1\nchain 2 1") == [0, 1, 2, 3, 4, 5, 6, 7]
  expect red_pixels("panel 2x2\ngroups 1\nchain 1 2") == [2, 3, 0, 1, 6, 7, 4, 5]
  expect red_pixels("panel 2x2\ngroups 1\nchain 1\nchain 2u") == [7, 6, 0, 1, 5, 4, 2, 3]
}

test "a zigzag folds a group's rows into one line" {
  expect red_pixels("panel 4x4\ngroups 1\nzigzag 2\nchain 1")
    == [0, 1, 4, 5, 2, 3, 6, 7, 8, 9, 12, 13, 10, 11, 14, 15]
}

test "the data lines can drive the colors in any order" {
  expect positions_for("panel 1x2\ngroups 1\ncolors brg\nchain 1") == [2, 0, 1, 5, 3, 4]
}

// This goes the other way, from a pixel to its light.
fn plain_light(banner: Wiring, x: Int, y: Int, color: Int) -> Int {
  (width, height, groups) = (banner.panel_width, banner.panel_height, banner.hardware.groups)
  panel = banner.panels.find_where(place => (place.column, place.row) == (x / width, y / height))
    else panic("the panels cover the banner")
  is_turned = banner.panels[panel].is_upside_down
  column = if is_turned { width - 1 - x % width } else { x % width }
  row = if is_turned { height - 1 - y % height } else { y % height }

  folds = height / 2 / groups
  run = (column / banner.zigzag) * folds + (row % (height / 2)) / groups
  word =
    (banner.panels.size - 1 - panel) * width * folds + run * banner.zigzag + column % banner.zigzag
  line =
    (banner.colors.find(u8(color)) else panic("each color has a line")) + 3 * (row / (height / 2))
  ((row % groups) * 6 + line) * banner.banner_words + word
}

test "each color of each pixel has its own light" (shape: Shape) {
  banner = banners.wire(shape)
  positions = sample_positions(banner)
  expect positions.size == 3 * banner.width * banner.height
  for at in 0..positions.size {
    expect positions[plain_light(banner, at / 3 % banner.width, at / 3 / banner.width, at % 3)]
      == at
  }
}

// The pixels of a group's upper half, as the cable reaches them, with the pixel that the same word
// lights in the lower half. This is built from the shape, and doesn't use the wiring that was read.
fn along_the_cable(shape: Shape, group: Int) -> List<[Int; 2]> {
  (width, half) = (shape.zigzag * shape.zigzags_across, shape.groups * shape.rows_in_a_group)
  hung = banners.layout(shape).panels
  var cells = List<[Int; 2]>()
  for number in 1..=hung.size {
    at = hung.find_where(panel => panel.0 == number) else panic("each panel hangs somewhere")
    corner = (at / shape.columns * 2 * half * shape.columns + at % shape.columns) * width
    var pixels =
      List.filled_by(2 * half * width, n => corner + n / width * shape.columns * width + n % width)
    if hung[at].1 { pixels.reverse() }

    // The data enters an upright panel at its bottom right.
    upper = List.filled_by(half * width, n => n).filter(n => n / width % shape.groups == group)
    for n in reverse upper.sorted_by(n => n % width / shape.zigzag) {
      cells.push([pixels[n], pixels[n + half * width]])
    }
  }

  cells
}

test "the words that are latched paint the picture on the real panels" (shape: Shape) {
  banner = banners.wire(shape)
  raster = banners.noise(banner, shape.seed)
    .last_items(3 * banner.width * banner.height)
    .map(sample => sample % 2)
  file = ppm_file(banner.width, banner.height, raster, max_sample: 1)
  bits = planes.split(ppm.parse(file)[0], sample_positions(banner), banner.hardware, 1)

  colors =
    banners.layout(shape).colors.bytes.map(letter => "rgb".find(letter) else panic("a color"))
  var painted = List.filled(raster.size, u8(0))
  var chain = Panels.new(banner.hardware.timing, banner.chain_sizes(), now: 0)
  plan = schedule.Schedule.new(banner.hardware, 1, 1)
  chain.play(plan.lead_in + plan.signals, bits, bits, (glow, words) => {
    for passed, halves in along_the_cable(shape, glow.group) {
      word = words[words.size - 1 - passed]
      for line in 0..6 {
        painted[3 * halves[line / 3] + colors[line % 3]] += (word >> line) & 1
      }
    }
  })

  expect painted == raster
}

test "the word that a route names is the one that reaches its pixel" (shape: Shape) {
  banner = banners.wire(shape)
  written = banners.layout(shape)
  panel_words = shape.zigzag * shape.zigzags_across * shape.rows_in_a_group
  load = panel_words * (written.chains.map(chain => chain.length).max() else panic("there's one"))
  for group in 0..shape.groups {
    cells = along_the_cable(shape, group)
    var passed = 0
    for chain in written.chains {
      // The last word stays next to the controller, and each earlier one goes one place farther.
      for along in 0..chain.length * panel_words {
        for half, at in cells[passed + along] {
          pixel = Pixel { x: at % banner.width, y: at / banner.width }
          route = route_to(banner, pixel) else panic("it's in the banner")
          expect banner.name_of(route.panel) == "{chain.letter}{along / panel_words + 1}"
          expect (route.pixel, route.group, route.is_lower_half) == (pixel, group, half == 1)
          expect route.word == load - along
        }
      }

      passed += chain.length * panel_words
    }
  }

  expect route_to(banner, Pixel { x: banner.width, y: 0 }) is none
  expect route_to(banner, Pixel { x: 0, y: banner.height }) is none
}
