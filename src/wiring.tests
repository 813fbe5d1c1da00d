import ./samples { Shape }

const panels = "panel 32x16\ngroups 8\nclock 20000000\nsettle 8\n"

fn complaint(text: Str) -> Text {
  _ = parse(text) catch e { return e.message }
  "accepted"
}

test "a chain that snakes back upside down" {
  wiring = parse("# Our banner\r\n\n{panels}colors brg\nchain 2 1 # top\n  chain\t3u 4u")
  expect (wiring.width, wiring.height, wiring.zigzag) == (64, 32, 32)
  expect wiring.colors == [2, 0, 1]
  expect wiring.hardware
    == Hardware { groups: 8, clock: 20_000_000, timing: Timing { load: 128, settle: 8 } }
  expect wiring.chain.map(place => (place.column, place.row, place.is_upside_down))
    == [(1, 0, false), (0, 0, false), (0, 1, true), (1, 1, true)]
}

test "a banner is read as it was written" (shape: Shape) {
  wiring = samples.wire(shape)
  written = samples.layout(shape)
  expect wiring.panel_width == shape.zigzag * shape.zigzags_across
  expect wiring.panel_height == 2 * shape.groups * shape.rows_in_a_group
  expect wiring.width == shape.columns * wiring.panel_width
  expect (wiring.zigzag, wiring.hardware.groups) == (shape.zigzag, shape.groups)
  expect wiring.hardware.timing.settle == shape.settle
  expect wiring.colors.map(color => "rgb"[color]) == written.colors.bytes
  expect wiring.chain.size == written.panels.size
  for at, (number, is_upside_down) in written.panels {
    expect wiring.chain[number - 1]
      == Place { column: at % shape.columns, row: at / shape.columns, is_upside_down }
  }
}

test "a long chain of large panels, at each setting's limit" {
  numbers = List.filled_by(300, at => "{300 - at}u").join(" ")
  wiring = parse("panel 65535x64\ngroups 32\nclock 4000000000\nsettle 65535\nchain {numbers}")
  expect (wiring.width, wiring.height, wiring.zigzag) == (300 * 65_535, 64, 65_535)
  timing = Timing { load: 300 * 65_535, settle: 65_535 }
  expect wiring.hardware == Hardware { groups: 32, clock: 4_000_000_000, timing }
  expect wiring.chain
    == List.filled_by(300, at => Place { column: 299 - at, row: 0, is_upside_down: true })
}

test "a byte-order mark is ignored" { expect complaint("\u{feff}{panels}chain 1") == "accepted" }

test "a bad line is named" {
  expect complaint("\nsize 3")
    == "line 2: expected panel, groups, clock, settle, zigzag, colors or chain"
  expect complaint("panel {each("32", "0x16", "32x", "32x16 4", "65536x2")}")
    == "line 1: panel needs a size, such as 32x16"
}

test "a setting is checked where it's read" {
  expect complaint("groups 33") == "line 1: groups needs a number from 1 to 32"
  expect complaint("clock 0") == "line 1: clock needs a number from 1 to 4000000000"
  expect complaint("settle -1") == "line 1: settle needs a number from 0 to 65535"
  expect complaint("zigzag 99999999999999999999") == "line 1: zigzag needs a number from 1 to 65535"
  expect complaint("colors rgr") == "line 1: colors needs r, g and b, such as rbg"
  expect complaint("settle 1\nsettle 1") == "line 2: settle is given twice"
}

test "a chain has each panel once, in a rectangle" {
  ragged = "chain needs one or more panels, and as many in each line"
  expect complaint("chain") == "line 1: {ragged}"
  expect complaint("chain 1 2\nchain 3") == "line 2: {ragged}"
  expect complaint("chain 1 1u") == "line 1: panel 1 is given twice"
  expect complaint("chain 1uu").starts_with("line 1: chain needs panel numbers")
  expect complaint("{panels}chain 1 3") == "the chain has no panel 2"
  expect complaint("{panels}chain 0") == "the chain has no panel 1"
}

test "the settings have to be there, and fit each other" {
  expect complaint("") == "there's no panel line"
  expect complaint(panels) == "there's no chain line"
  expect complaint("{panels}chain 1\nzigzag 5") == "zigzag needs to divide the panel's width"
  rest = "groups 8\nclock 1\nsettle 0\nchain 1"
  expect complaint("panel 32x8\n{rest}") == "groups needs to divide half the panel's height"
  expect complaint("panel 65535x65520\n{rest}") == "the banner has 2^32 lights or more"
}

test "a damaged file is read or refused, without a panic" (at: u8, byte: u8) {
  var text = copy "{panels}zigzag 8\ncolors rbg\nchain 2 1\nchain 3u 4u\n".bytes
  text[Int(at) % text.size] = byte
  _ = complaint(text.utf8_lossy())
}
