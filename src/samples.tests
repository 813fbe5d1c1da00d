// Small banners of every kind, for the other modules' tests.
import random
import ./wiring { Wiring }

type Few = Int where 1 <= it <= 3

pub data Shape {
  zigzag: Few,
  zigzags_across: Few,
  groups: Few,
  rows_in_a_group: Few,
  columns: Few,
  rows: Few,
  settle: u8,
  seed: u8,  // decides the order of the panels and the colors, and which panels are upside down
}

// What a shape's seed decides. The panels go across and then down, each with its number in the
// chain and whether it's upside down.
pub data Layout { panels: List<(Int, Bool)>, colors: Text }

pub fn layout(shape: Shape) -> Layout {
  var rng = random.new(shape.seed)
  var numbers = List.filled_by(shape.columns * shape.rows, at => at + 1)
  var colors: List<Str> = ["r", "g", "b"]
  rng.shuffle(edit numbers)
  rng.shuffle(edit colors)
  Layout { panels: numbers.map(number => (number, rng.below(2) != 0)), colors: colors.join("") }
}

pub fn wire(shape: Shape) -> Wiring {
  drawn = layout(shape)
  var text = """
    panel {shape.zigzag * shape.zigzags_across}x{2 * shape.groups * shape.rows_in_a_group}
    groups {shape.groups}
    zigzag {shape.zigzag}
    colors {drawn.colors}
    settle {shape.settle}
    clock 1000000
    """
  for at, (number, is_upside_down) in drawn.panels {
    if at % shape.columns == 0 { text.add("\nchain") }
    text.add(if is_upside_down { " {number}u" } else { " {number}" })
  }

  wiring.parse(text)
}

// A PPM file of one picture, with random samples that include the darkest and the brightest.
pub fn noise(banner: Wiring, seed: u8) -> List<u8> {
  var rng = random.new(seed)
  raster =
    List.filled_by(3 * banner.width * banner.height, _ => u8((rng.below(320) - 32).clamp(0, 255)))
  concat(["P6 {banner.width} {banner.height} 255\n", raster])
}
