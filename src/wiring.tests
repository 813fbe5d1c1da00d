import ./banners { Shape }

const panels = "panel 32x16\ngroups 8\nclock 20000000\nsettle 8\n"

fn complaint(text: Str) -> Text {
  _ = parse(text) catch e { return e.message }
  "accepted"
}

test "a chain that snakes back upside down" {
  wiring = parse("# Our banner\r\n\n{panels}colors brg\nchain 2 1 # top\n  chain\t3u 4u")
  expect (wiring.width, wiring.height, wiring.zigzag) == (64, 32, 32)
  expect wiring.colors == [2, 0, 1]
  expect wiring.hardware
    == Hardware { groups: 8, clock: 20_000_000, timing: Timing { load_ticks: 128, settle: 8 } }
  expect wiring.panels.map(place => (place.column, place.row, place.is_upside_down))
    == [(1, 0, false), (0, 0, false), (0, 1, true), (1, 1, true)]
}

test "a banner is read as it was written" (shape: Shape) {
  wiring = banners.wire(shape)
  written = banners.layout(shape)
  expect wiring.panel_width == shape.zigzag * shape.zigzags_across
  expect wiring.panel_height == 2 * shape.groups * shape.rows_in_a_group
  expect wiring.width == shape.columns * wiring.panel_width
  expect (wiring.zigzag, wiring.hardware.groups) == (shape.zigzag, shape.groups)
  expect wiring.hardware.timing.settle == shape.settle
  expect wiring.hardware.timing.shortest == (shape.shortest else 1)
  expect wiring.colors.map(color => "rgb"[color]) == written.colors.bytes
  expect wiring.chains == written.chains
  panel_words = wiring.panel_width * shape.rows_in_a_group
  expect wiring.chain_sizes() == written.chains.map(chain => u32(chain.length * panel_words))
  expect wiring.hardware.timing.load_ticks == wiring.chain_sizes().max()
  expect wiring.panels.size == written.panels.size
  for at, (number, is_upside_down) in written.panels {
    expect wiring.panels[number - 1]
      == Place { column: at % shape.columns, row: at / shape.columns, is_upside_down }
  }
}

test "a long chain of large panels, at each setting's limit" {
  numbers = List.filled_by(300, at => "{300 - at}u").join(" ")
  wiring = parse("panel 65535x64\ngroups 32\nclock 4000000000\nsettle 65535\nchain {numbers}")
  expect (wiring.width, wiring.height, wiring.zigzag) == (300 * 65_535, 64, 65_535)
  timing = Timing { load_ticks: 300 * 65_535, settle: 65_535 }
  expect wiring.hardware == Hardware { groups: 32, clock: 4_000_000_000, timing }
  expect wiring.panels
    == List.filled_by(300, at => Place { column: 299 - at, row: 0, is_upside_down: true })
}

test "a byte-order mark is ignored" { expect complaint("\u{feff}{panels}chain 1") == "accepted" }

test "a bad line is named" {
  expect complaint("\nsize 3")
    == "line 2: expected panel, groups, clock, settle, shortest, zigzag, colors or chain"
  expect complaint("panel {each("32", "0x16", "32x", "32x16 4", "65536x2")}")
    == "line 1: panel needs a size, such as 32x16"
}

test "a setting is checked where it's read" {
  expect complaint("groups 33") == "line 1: groups needs a number from 1 to 32"
  expect complaint("clock 0") == "line 1: clock needs a number from 1 to 4000000000"
  expect complaint("settle -1") == "line 1: settle needs a number from 0 to 65535"
  expect complaint("zigzag 99999999999999999999") == "line 1: zigzag needs a number from 1 to 65535"
  expect complaint("colors rgr") == "line 1: colors needs r, g and b, such as rbg"
  expect complaint("settle 1\nsettle 1") == "line 2: settle is given twice"
}

test "the shortest flash can be given anywhere, and is 1 if it's left out" {
  expect parse("{panels}chain 1").hardware.timing.shortest == 1
  ticks = each(1, 3, 65_535)
  var lines: List<Text> = "{panels}chain 1\nchain 2".lines().map(line => "{line}")
  lines.insert(each(0..=lines.size), "shortest {ticks} # from the data sheet")
  wiring = parse(lines.join("\n"))
  expect wiring.hardware.timing.shortest == ticks
  expect wiring.cut(2).hardware.timing.shortest == ticks
}

test "the shortest flash is one number, given once" {
  bad = each("", "0", "65536", "-1", "+3", "3 4", "2.5", "1,000", "x", "99999999999999999999")
  expect complaint("shortest {bad}") == "line 1: shortest needs a number from 1 to 65535"
  expect complaint("shortest 1\nshortest {each(1, 2)}") == "line 2: shortest is given twice"
}

test "a chain has each panel once, in a rectangle" {
  ragged = "chain needs one or more panels, and as many in each line"
  expect complaint("chain") == "line 1: {ragged}"
  expect complaint("chain 1 2\nchain 3") == "line 2: {ragged}"
  expect complaint("chain 1 1u") == "line 1: panel 1 is given twice"
  expect complaint("chain 1uu").starts_with("line 1: chain needs panel numbers")
  expect complaint("{panels}chain 1 3") == "the chain has no panel 2"
  expect complaint("{panels}chain 0") == "the chain has no panel 1"
}

test "chains come in their letters' order, and the longest sets the load" {
  wiring = parse("{panels}chain p1 d2u\nchain b1u d1")
  expect wiring.chains.map(chain => "{chain.letter}{chain.length}") == ["b1", "d2", "p1"]
  expect wiring.panels.map(place => (place.column, place.row, place.is_upside_down))
    == [(0, 1, true), (1, 1, false), (1, 0, true), (0, 0, false)]
  expect wiring.chain_sizes() == [32, 64, 32] and wiring.hardware.timing.load_ticks == 64
}

test "each lettered chain has each of its panels once" {
  expect complaint("chain a2 b2\nchain a1 b2u") == "line 2: panel b2 is given twice"
  expect complaint("{panels}chain a1 a2 b1 b3") == "the chain has no panel b2"
  expect complaint("{panels}chain a1 c{each(0, 2, Int.max_value())}") == "the chain has no panel c1"
}

test "every panel has a letter from a to p, or none has" {
  mixed = "chain needs a letter for every panel, or for none"
  expect complaint("chain {each("a1 2", "1 a2", "1 a1", "b1u 1u")}") == "line 1: {mixed}"
  expect complaint("chain a1\nchain 2") == "line 2: {mixed}"
  expect complaint("chain {each("q1", "A1", "u1u")}")
    == "line 1: chain needs letters from a to p, as in b3"
  expect complaint("chain {each("a", "u", "au", "ab1", "1a", "a-1", "é1")}")
    .starts_with("line 1: chain needs panel numbers")
}

test "filler doesn't count toward the limit on lights" {
  // 21 of these panels are just under the limit, where 16 chains of 6 would be far over it.
  settings = "panel 8192x8192\ngroups 1\nclock 1\nsettle 0\n"
  chains = "chain a1 a2 a3 a4 a5 a6 b1 c1 d1 e1 f1 g1 h1 i1 j1 k1 l1 m1 n1 o1 p1"
  expect parse(settings + chains).hardware.timing.load_ticks == 6 * 8192 * 4096
  expect complaint("{settings}{chains} p2") == "the banner has 2^32 lights or more"
}

test "the settings have to be there, and fit each other" {
  expect complaint("") == "there's no panel line"
  expect complaint(panels) == "there's no chain line"
  expect complaint("{panels}chain 1\nzigzag 5") == "zigzag needs to divide the panel's width"
  rest = "groups 8\nclock 1\nsettle 0\nchain 1"
  expect complaint("panel 32x8\n{rest}") == "groups needs to divide half the panel's height"
  expect complaint("panel 65535x65520\n{rest}") == "the banner has 2^32 lights or more"
}

test "a damaged file is read or refused, without a panic" (at: u8, byte: u8) {
  chains = each("chain 2 1\nchain 3u 4u", "chain a2 a1\nchain b1u p1u")
  var text = copy "{panels}shortest 3\nzigzag 8\ncolors rbg\n{chains}\n".bytes
  text[Int(at) % text.size] = byte
  _ = complaint(text.utf8_lossy())
}

test "a cut deals the panels out evenly, and its lines read back as the same wiring" {
  (size, count) = (each(1..=35), each(1..=16))
  numbers = List.filled_by(size, at => "{size - at}{"u".repeat(at % 2)}")
  whole = parse("{panels}chain {numbers.join(" ")}")
  if count > size {
    expect whole.cut(count) fails BadWiring { .. }
    return
  }

  var dealt = List.filled(count, 0)
  for panel in 0..size { dealt[panel % count] += 1 }
  cut = whole.cut(count)
  expect cut.chains.map(chain => Int(chain.length)) == dealt
  expect cut.chains.map(chain => chain.letter).join("") == "abcdefghijklmnop"[..count]
  expect cut.panels == whole.panels
  expect parse(panels + cut.chain_lines()) == cut
}

test "a wiring's chain lines are those that it was read from" (shape: Shape) {
  written = banners.wiring_text(shape).lines().filter(line => line.starts_with("chain")).join("\n")
  expect banners.wire(shape).chain_lines() == "{written}\n"
}
