// Draws small banners of every kind, for the other modules' tests.
import random
import ./images { ppm_file }
import ./ranges { OneTo3, OneTo100 }
import ./wiring { Chain, Wiring }

pub data Shape {
  zigzag: OneTo3,
  zigzags_across: OneTo3,
  groups: OneTo3,
  rows_in_a_group: OneTo3,
  columns: OneTo3,
  rows: OneTo3,
  settle: u8,
  shortest: OneTo100?,
  cuts: List<u8>,  // where the cable is cut into chains, if anywhere
  seed: u8,  // decides the letters, the order of the panels and colors, and what's upside down
}

// What a shape's seed decides. The panels go across and then down, each with its number along
// the uncut cable and whether it's upside down.
pub data Layout { panels: List<(Int, Bool)>, colors: Text, chains: List<Chain> }

pub fn layout(shape: Shape) -> Layout {
  var rng = random.new(shape.seed)
  var numbers = List.filled_by(shape.columns * shape.rows, at => at + 1)
  var colors: List<Str> = ["r", "g", "b"]
  rng.shuffle(edit numbers)
  rng.shuffle(edit colors)
  panels = numbers.map(number => (number, rng.below(2) != 0))

  cuts = shape.cuts.first_items(3).map(cut => Int(cut) % panels.size)
  var ends = (cuts + [0, panels.size]).sorted(), letters = "abcdefghijklmnop".char_list()
  ends.dedup()
  rng.shuffle(edit letters)
  has_letters = ends.size > 2 or rng.below(2) == 0
  used = letters[..ends.size - 1].sorted()
  chains = List.filled_by(used.size, at => {
    Chain { letter: if has_letters { "{used[at]}" } else { "" }, length: ends[at + 1] - ends[at] }
  })

  Layout { panels, colors: colors.join(""), chains }
}

// The panels' names, along the uncut cable.
pub fn Layout.names(self) -> List<Text> {
  @chains.flat_map(chain => List.filled_by(chain.length, at => "{chain.letter}{at + 1}"))
}

pub fn wire(shape: Shape) -> Wiring { wiring.parse(wiring_text(shape)) }

pub fn wiring_text(shape: Shape) -> Text {
  drawn = layout(shape)
  var text = """
    panel {shape.zigzag * shape.zigzags_across}x{2 * shape.groups * shape.rows_in_a_group}
    groups {shape.groups}
    zigzag {shape.zigzag}
    colors {drawn.colors}
    settle {shape.settle}
    clock 1000000
    """
  if shape.shortest is some(ticks) { text.add("\nshortest {ticks}") }
  for at, (number, is_upside_down) in drawn.panels {
    if at % shape.columns == 0 { text.add("\nchain") }
    text.add(" {drawn.names()[number - 1]}")
    if is_upside_down { text.add("u") }
  }

  text
}

// A PPM file of one picture, with random samples that include the darkest and the brightest.
pub fn noise(banner: Wiring, seed: u8) -> List<u8> {
  var rng = random.new(seed)
  raster =
    List.filled_by(3 * banner.width * banner.height, _ => u8((rng.below(320) - 32).clamp(0, 255)))
  ppm_file(banner.width, banner.height, raster)
}
