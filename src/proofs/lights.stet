// The loops go from a word to its pixel, and the claim from a pixel to its word. These show that
// each undoes the other.
part of lights

// How many zigzags go across a panel.
spec fn runs_of(wiring: Wiring) -> Int {
  claim result > 0 and result * wiring.zigzag == wiring.panel_width

  wiring.panel_width / wiring.zigzag
}

// How many rows a group has in each half of a panel.
spec fn folds_of(wiring: Wiring) -> Int {
  claim result > 0 and 2 * result * wiring.hardware.groups == wiring.panel_height
  claim result == wiring.panel_height / 2 / wiring.hardware.groups

  wiring.panel_height / (2 * wiring.hardware.groups)
}

proof fn strokes_make_the_banner_words(wiring: Wiring) {
  claim wiring.banner_words
    == wiring.panels.size * runs_of(wiring) * folds_of(wiring) * wiring.zigzag
}

// The banner's pixel at a column and a row of a panel, as they'd be if the panel were upright.
spec fn pixel_at(wiring: Wiring, panel: Int, column: Int, row: Int) -> Int {
  place = wiring.panels.get(panel) else return -1
  x = if place.is_upside_down { wiring.panel_width - 1 - column } else { column }
  y = if place.is_upside_down { wiring.panel_height - 1 - row } else { row }
  (place.row * wiring.panel_height + y) * wiring.width + place.column * wiring.panel_width + x
}

// A stroke is the part of a zigzag that's on one row.
spec fn pixel_of_word(wiring: Wiring, first_row: Int, word: Int) -> Int {
  opaque

  strokes = word / wiring.zigzag
  zigzags = strokes / folds_of(wiring)
  pixel_at(
    wiring,
    wiring.panels.size - 1 - zigzags / runs_of(wiring),
    (zigzags % runs_of(wiring)) * wiring.zigzag + word % wiring.zigzag,
    first_row + (strokes % folds_of(wiring)) * wiring.hardware.groups,
  )
}

proof fn word_splits(wiring: Wiring, first_row: Int, passed: Int, run: Int, fold: Int, along: Int) {
  require 0 <= passed < wiring.panels.size, 0 <= run < runs_of(wiring)
  require 0 <= fold < folds_of(wiring), 0 <= along < wiring.zigzag

  spec word = ((passed * runs_of(wiring) + run) * folds_of(wiring) + fold) * wiring.zigzag + along
  claim 0 <= word < wiring.banner_words
  claim pixel_of_word(wiring, first_row, word) == pixel_at(
    wiring,
    wiring.panels.size - 1 - passed,
    run * wiring.zigzag + along,
    first_row + fold * wiring.hardware.groups,
  )

  (runs, folds) = (runs_of(wiring), folds_of(wiring))
  index_splits(passed, run, runs)
  index_splits(passed * runs + run, fold, folds)
}

// Whether what has been added to the earlier lights is the start of a line.
spec fn has_words(
  earlier: [u32],
  positions: [u32],
  wiring: Wiring,
  first_row: Int,
  color: Int,
) -> Bool {
  earlier.is_prefix_of(positions) and every word in 0..positions.size - earlier.size {
    positions[earlier.size + word] == 3 * pixel_of_word(wiring, first_row, word) + color
  }
}

spec fn position_of_word(wiring: Wiring, group: Int, line: Int, word: Int) -> Int {
  first_row = (line / 3) * (wiring.panel_height / 2) + group
  3 * pixel_of_word(wiring, first_row, word) + (wiring.colors.get(line % 3) else 0)
}

spec fn position_of_light(wiring: Wiring, light: Int) -> Int {
  opaque

  size = max(Int(wiring.banner_words), 1)
  position_of_word(wiring, light / size / lines, light / size % lines, light % size)
}

proof fn light_splits(wiring: Wiring, group: Int, line: Int, word: Int) {
  require 0 <= group, 0 <= line < lines, 0 <= word < wiring.banner_words
  claim position_of_light(wiring, (group * lines + line) * wiring.banner_words + word)
    == position_of_word(wiring, group, line, word)
}

// Whether these are the lights of this many whole lines.
spec fn has_lines(positions: [u32], wiring: Wiring, done: Int) -> Bool {
  positions.size == done * wiring.banner_words
    and every light, position in positions { position == position_of_light(wiring, light) }
}

proof fn one_more_line(earlier: [u32], positions: [u32], wiring: Wiring, group: Int, line: Int) {
  require 0 <= group, 0 <= line < lines, has_lines(earlier, wiring, group * lines + line)
  require has_words(
    earlier,
    positions,
    wiring,
    (line / 3) * (wiring.panel_height / 2) + group,
    wiring.colors[line % 3],
  )
  require positions.size == earlier.size + wiring.banner_words
  claim has_lines(positions, wiring, group * lines + line + 1)

  prove every light in earlier.size..positions.size {
    positions[light] == position_of_light(wiring, light)
  } by {
    light_splits(wiring, group, line, light - earlier.size)
  }
}

proof fn light_has_its_pixel(wiring: Wiring, panel: Int, x: Int, y: Int, line: Int) {
  require 0 <= panel < wiring.panels.size, 0 <= line < 3
  require 0 <= x < wiring.panel_width, 0 <= y < wiring.panel_height

  spec place = wiring.panels[panel]
  spec light = light_at(wiring, panel, place.is_upside_down, x, y, line)
  spec across = place.column * wiring.panel_width + x
  spec down = place.row * wiring.panel_height + y
  claim 0 <= light < wiring.hardware.groups * lines * wiring.banner_words
  claim position_of_light(wiring, light) == 3 * (down * wiring.width + across) + wiring.colors[line]

  (groups, zigzag) = (wiring.hardware.groups, wiring.zigzag)
  half = wiring.panel_height / 2
  column = if place.is_upside_down { wiring.panel_width - 1 - x } else { x }
  row = if place.is_upside_down { wiring.panel_height - 1 - y } else { y }
  (in_half, data_line) = if row < half { (row, line) } else { (row - half, 3 + line) }
  (passed, run, fold) = (wiring.panels.size - 1 - panel, column / zigzag, in_half / groups)
  first_row = (data_line / 3) * half + in_half % groups
  word = ((passed * runs_of(wiring) + run) * folds_of(wiring) + fold) * zigzag + column % zigzag
  word_splits(wiring, first_row, passed, run, fold, column % zigzag)
  light_splits(wiring, in_half % groups, data_line, word)
  prove pixel_at(wiring, panel, column, row) == down * wiring.width + across
}

proof fn all_lines_make_the_map(positions: [u32], wiring: Wiring) {
  require has_lines(positions, wiring, wiring.hardware.groups * lines)
  claim is_map_of(positions, wiring)

  prove every panel, place in wiring.panels {
    every y in 0..wiring.panel_height {
      every x in 0..wiring.panel_width {
        every line in 0..3 {
          across = place.column * wiring.panel_width + x
          down = place.row * wiring.panel_height + y
          positions.get(light_at(wiring, panel, place.is_upside_down, x, y, line)) is some(position)
            and position == 3 * (down * wiring.width + across) + wiring.colors[line]
        }
      }
    }
  } by {
    light_has_its_pixel(wiring, panel, x, y, line)
  }
}

// A word's place among all the words is its place in its panel, after those of the farther panels.
proof fn word_in_its_panel(wiring: Wiring, column: Int, in_half: Int, panel: Int) {
  require 0 <= column < wiring.panel_width, 0 <= in_half < wiring.panel_height / 2

  spec (groups, zigzag) = (wiring.hardware.groups, wiring.zigzag)
  spec folds = wiring.panel_height / 2 / groups
  spec passed = wiring.panels.size - 1 - panel
  spec in_panel = (column / zigzag * folds + in_half / groups) * zigzag + column % zigzag
  claim 0 <= in_panel < wiring.panel_words()
  claim ((passed * (wiring.panel_width / zigzag) + column / zigzag) * folds + in_half / groups)
        * zigzag
      + column % zigzag
    == passed * wiring.panel_words() + in_panel

  prove column / zigzag < runs_of(wiring) and in_half / groups < folds_of(wiring)
}
