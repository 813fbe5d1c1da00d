// Works out which color of which pixel each light shows.
//
// A load is a series of words, with a bit for each of six data lines: three for the upper half of
// a panel, and three for the lower. Lights are numbered in the order that suits a load, as
// `(group * lines + line) * words_in_a_load + word`.
//
// The word that's shifted first travels farthest, to the last panel's left edge. If a group has
// several rows in each half, the words go `zigzag` along the highest, then as far along the next,
// and so on, before they move right.
import ./schedule { Hardware }
import ./wiring { Wiring }

pub const lines = 6

pub fn count(hardware: Hardware) -> Size { hardware.groups * lines * hardware.timing.load }

// Returns each light's position among a picture's samples, which is `3 * (y * width + x) + color`.
pub fn sample_positions(wiring: Wiring) -> List<u32> {
  groups = wiring.hardware.groups
  var positions = List<u32>()
  positions.reserve(count(wiring.hardware))
  for group in 0..groups {
    for line in 0..lines {
      color = wiring.colors[line % 3]
      first_row = (line / 3) * (wiring.panel_height / 2) + group
      each_pixel(wiring, first_row, pixel => positions.push(u32(3 * pixel + color)))
    }
  }

  positions
}

// Visits the pixels on one data line of one group, in the order in which their bits are shifted.
fn each_pixel(wiring: Wiring, first_row: Int, visit: fn(Int)) {
  groups = wiring.hardware.groups
  for place in reverse wiring.chain {
    for left in 0..wiring.panel_width by wiring.zigzag {
      for row in first_row..first_row + wiring.panel_height / 2 by groups {
        for column in left..left + wiring.zigzag {
          (x, y) = if place.is_upside_down {
            (wiring.panel_width - 1 - column, wiring.panel_height - 1 - row)
          } else {
            (column, row)
          }

          banner_row = place.row * wiring.panel_height + y
          visit(banner_row * wiring.width + place.column * wiring.panel_width + x)
        }
      }
    }
  }
}
