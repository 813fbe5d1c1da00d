// Works out which color of which pixel each light shows.
//
// A load is a series of words, with a bit for each of six data lines: three for the upper half of
// a panel, and three for the lower. Lights are numbered in the order that suits a load, as
// `(group * lines + line) * wiring.banner_words + word`. That leaves out filler, and counts the
// words as if the chains were joined end to end, as src/registers.stet does.
//
// The word that's shifted first travels farthest, to the last panel's left edge. If a group has
// several rows in each half, the words go `zigzag` along the highest, then as far along the next,
// and so on, before they move right.
import ./wiring { Wiring, panels_on }

part proofs/lights

pub const lines = 6

// A pixel of the banner, counted from its top left as it's seen from the front.
pub data Pixel { x: Size, y: Size }

pub Pixel is Shown, FromText {
  misfit = "has to be X,Y, such as 5,6"

  fn text(self) -> Text { "{@x},{@y}" }

  fn read(text: Str) -> Pixel? {
    (across, some(down)) = text.cut(',') else return none
    Pixel { x: try Size.of(try across.parse_digits(10)), y: try Size.of(try down.parse_digits(10)) }
  }
}

// Where a pixel's bits go. The group and the half are the panel's own, however it hangs.
pub data Route {
  pixel: Pixel,
  panel: Size,  // a position in `wiring.panels`
  group: Size,
  is_lower_half: Bool,
  word: Int,  // from 1, in the order of shifting, with filler included
}

// The light at a pixel of a panel, on one of its half's three data lines. The panel is a position
// in `wiring.panels`, and the pixel is counted from the panel's top left as it hangs.
spec fn light_at(
  wiring: Wiring,
  panel: Int,
  is_upside_down: Bool,
  x: Int,
  y: Int,
  line: Int,
) -> Int {
  (groups, zigzag) = (wiring.hardware.groups, wiring.zigzag)
  half = wiring.panel_height / 2
  column = if is_upside_down { wiring.panel_width - 1 - x } else { x }
  row = if is_upside_down { wiring.panel_height - 1 - y } else { y }
  (in_half, data_line) = if row < half { (row, line) } else { (row - half, 3 + line) }

  zigzags_before =
    (wiring.panels.size - 1 - panel) * (wiring.panel_width / zigzag) + column / zigzag
  word = (zigzags_before * (half / groups) + in_half / groups) * zigzag + column % zigzag
  ((in_half % groups) * 6 + data_line) * wiring.banner_words + word
}

// Whether each color of each pixel is shown by the light that's there, and there are no others.
pub spec fn is_map_of(positions: [u32], wiring: Wiring) -> Bool {
  positions.size == 3 * wiring.width * wiring.height and every panel, place in wiring.panels {
    every y in 0..wiring.panel_height {
      every x in 0..wiring.panel_width {
        every line in 0..3 {
          across = place.column * wiring.panel_width + x
          down = place.row * wiring.panel_height + y
          positions.get(light_at(wiring, panel, place.is_upside_down, x, y, line)) is some(position)
            and position == 3 * (down * wiring.width + across) + wiring.colors[line]
        }
      }
    }
  }
}

// Returns each light's position among a picture's samples, which is `3 * (y * width + x) + color`.
pub fn sample_positions(wiring: Wiring) -> List<u32> {
  claim is_map_of(result, wiring)

  var positions = List<u32>()
  positions.reserve(3 * wiring.width * wiring.height)
  for group in 0..wiring.hardware.groups {
    for line in 0..lines {
      // The lights so far are whole lines, each with the right pixels.
      invariant has_lines(positions, wiring, group * lines + line)

      color = wiring.colors[line % 3]
      first_row = (line / 3) * (wiring.panel_height / 2) + group
      spec earlier = positions
      add_line(wiring, first_row, color, edit positions)
      proof one_more_line(earlier, positions, wiring, group, line)
    }
  }

  proof all_lines_make_the_map(positions, wiring)
  positions
}

// Adds the lights on one data line of one group, in the order in which their bits are shifted.
fn add_line(wiring: Wiring, first_row: Int, color: u8, edit positions: List<u32>) {
  claim positions.size == old positions.size + wiring.banner_words
  claim has_words(old positions, positions, wiring, first_row, color)

  (groups, zigzag) = (wiring.hardware.groups, wiring.zigzag)
  runs = wiring.panel_width / zigzag        // zigzags across a panel
  folds = wiring.panel_height / 2 / groups  // a group's rows in each half
  for passed in 0..wiring.panels.size {
    place = wiring.panels[wiring.panels.size - 1 - passed]
    for run in 0..runs {
      for fold in 0..folds {
        spec strokes = (passed * runs + run) * folds + fold

        for along in 0..zigzag {
          // The four counters are the digits of the word's place in the load.
          invariant positions.size == old positions.size + strokes * zigzag + along

          (column, row) = (run * zigzag + along, first_row + fold * groups)
          (x, y) = if place.is_upside_down {
            (wiring.panel_width - 1 - column, wiring.panel_height - 1 - row)
          } else {
            (column, row)
          }

          banner_row = place.row * wiring.panel_height + y
          pixel = banner_row * wiring.width + place.column * wiring.panel_width + x
          proof word_splits(wiring, first_row, passed, run, fold, along)
          positions.push(u32(3 * pixel + color))
        }
      }
    }
  }

  proof strokes_make_the_banner_words(wiring)
}

// Whether this word of a load, counted from 1, stays on the chain, and so isn't filler.
spec fn is_own_word(wiring: Wiring, chain: Int, word: Int) -> Bool {
  wiring.chains.get(chain) is some(cable)
    and word >= 1
    and 0 <= wiring.hardware.timing.load_ticks - word < cable.length * wiring.panel_words()
}

// The light that a route's word comes to rest at, on one of its half's three data lines. The last
// word of a load stays next to the controller, and each earlier one goes one place farther.
spec fn light_reached(wiring: Wiring, chain: Size, route: Route, line: Int) -> Int {
  nearest =
    wiring.banner_words - 1 - panels_on(wiring.chains.first_items(chain)) * wiring.panel_words()
  data_line = if route.is_lower_half { 3 + line } else { line }
  (route.group * 6 + data_line) * wiring.banner_words
    + nearest
    - (wiring.hardware.timing.load_ticks - route.word)
}

// Returns none if the pixel is outside the banner. Otherwise the route's word reaches the pixel's
// own lights, which are those that `is_map_of` gives its colors.
pub fn route_to(wiring: Wiring, pixel: Pixel) -> Route? {
  claim (result is none) == (pixel.x >= wiring.width or pixel.y >= wiring.height)
  claim if result is some(route) {
    place = wiring.panels[route.panel]
    (x, y) = (pixel.x % wiring.panel_width, pixel.y % wiring.panel_height)
    chain = wiring.chain_of(route.panel).0
    route.pixel == pixel
      and place.column == pixel.x / wiring.panel_width
      and place.row == pixel.y / wiring.panel_height
      and route.group < wiring.hardware.groups
      and is_own_word(wiring, chain, route.word)
      and every line in 0..3 {
        light_reached(wiring, chain, route, line)
          == light_at(wiring, route.panel, place.is_upside_down, x, y, line)
      }
  }

  if pixel.x >= wiring.width or pixel.y >= wiring.height { return none }

  (width, height) = (wiring.panel_width, wiring.panel_height)
  panel = wiring.panels.find_where(
    place => place.column == pixel.x / width and place.row == pixel.y / height
  ) else panic("the panels cover the banner")
  (column, row) = if wiring.panels[panel].is_upside_down {
    (width - 1 - pixel.x % width, height - 1 - pixel.y % height)
  } else {
    (pixel.x % width, pixel.y % height)
  }

  (groups, zigzag, half) = (wiring.hardware.groups, wiring.zigzag, height / 2)
  is_lower_half = row >= half
  in_half = if is_lower_half { row - half } else { row }
  folds = half / groups
  in_panel = (column / zigzag * folds + in_half / groups) * zigzag + column % zigzag

  // Every chain's load ends with the words of its panel 1, whatever filler it began with.
  (chain, number) = wiring.chain_of(panel)
  word = wiring.hardware.timing.load_ticks - number * wiring.panel_words() + in_panel + 1
  proof word_in_its_panel(wiring, column, in_half, panel)
  prove number * wiring.panel_words() <= wiring.chains[chain].length * wiring.panel_words()
  Route { pixel, panel, group: in_half % groups, is_lower_half, word }
}
