// Reads a wiring file, which describes the panels and the order in which they're chained.
import ./schedule { Hardware, Hertz }
import ./signals { Timing }
import ./slicing { GroupCount, max_groups }

const byte_order_mark = "\u{feff}"  // Some editors begin a file with this.

type Side = Int where 1 <= it <= 65_535

// Where a panel hangs in the banner, counted in panels from the top left.
pub data Place { column: Size, row: Size, is_upside_down: Bool }

pub type Wiring {
  pub readonly width: Size,  // of the whole banner, in pixels
  pub readonly height: Size,
  pub readonly panel_width: Side,
  pub readonly panel_height: Side,
  pub readonly zigzag: Side,        // how far the data runs along a row before it moves to the next
  pub readonly colors: [u8; 3],     // what each data line of a half drives, where red is 0
  pub readonly chain: List<Place>,  // beginning at the controller
  pub readonly words: u32,          // how many the panels' shift registers hold in all
  pub readonly hardware: Hardware,
}
  // The panels cover the banner, with no gap and no overlap.
  claim @width * @height == @chain.size * @panel_width * @panel_height
  claim every place in @chain {
    (place.column + 1) * @panel_width <= @width and (place.row + 1) * @panel_height <= @height
  }
  claim @chain.all_distinct(place => (place.column, place.row))
  claim every color in 0..3 { @colors.has(u8(color)) }

  // There's a word for each pixel that a group lights in the panels' upper halves.
  claim @panel_width % @zigzag == 0 and @panel_height % (2 * @hardware.groups) == 0
  claim 2 * @hardware.groups * @words == @width * @height
  claim @hardware.timing.load == @words

pub data BadWiring { message: Text }

// What the file has said so far.
type Draft {
  panel: (Side, Side)? = none,
  groups: GroupCount? = none,
  clock: Hertz? = none,
  settle: u16? = none,
  zigzag: Side? = none,
  colors: [u8; 3] = [0, 1, 2],
  columns: Size = 0,
  rows: Size = 0,
  places: Map<Int, Place> = Map(),  // by the panel's number
}

// Whether the panels so far fill their rows, each in a place of its own.
spec fn Draft.is_sound(self) -> Bool {
  fills(@places, @columns, @rows, 0) and every color in 0..3 { @colors.has(u8(color)) }
}

// Whether there's one panel at each place in these rows, and at the first few of the next.
spec fn fills(places: Map<Int, Place>, columns: Int, rows: Int, more: Int) -> Bool {
  places.size == rows * columns + more
    and every _, place in places {
      place.column < columns and (place.row < rows or (place.row == rows and place.column < more))
    }
    and every a, first in places {
      every b, second in places {
        a == b or first.column != second.column or first.row != second.row
      }
    }
}

pub fn parse(text: Str) -> Wiring {
  var draft = Draft {}, seen = Set<Text>()
  for index, line in text.trim_prefix(byte_order_mark).lines() {
    words = line.cut('#').0.words().list()
    name = words.first() else continue
    if seen.has(name) and name != "chain" {
      fail BadWiring { message: "line {index + 1}: {name} is given twice" }
    }

    seen.add(name)
    draft.read(name, words[1..]) catch e {
      fail BadWiring { message: "line {index + 1}: {e.message}" }
    }
  }

  draft.finish()
}

fn Draft.read(edit self, name: Str, values: [Str]) {
  proved require @is_sound()
  claim if succeeds { @is_sound() }

  value = if values is [only] { only } else { "" }
  match name {
    "panel" => @panel = parse_size(value) else fail needs(name, "a size, such as 32x16")
    "groups" => @groups = number(name, value, 1, max_groups)
    "clock" => @clock = number(name, value, 1, schedule.max_hertz)
    "settle" => @settle = u16(number(name, value, 0, 65_535))
    "zigzag" => @zigzag = number(name, value, 1, 65_535)
    "colors" => @colors = parse_colors(value) else fail needs(name, "r, g and b, such as rbg")
    "chain" => @read_chain(values)
    else => fail BadWiring {
      message: "expected panel, groups, clock, settle, zigzag, colors or chain",
    }
  }
}

fn Draft.read_chain(edit self, panels: [Str]) {
  proved require @is_sound()
  claim if succeeds { @is_sound() }

  if @rows == 0 { @columns = panels.size }
  if panels.is_empty() or panels.size != @columns {
    fail needs("chain", "one or more panels, and as many in each line")
  }

  for column, word in panels {
    invariant fills(@places, @columns, @rows, column)

    panel = word.trim_suffix("u").parse_digits(10)
      else fail needs("chain", "panel numbers, such as 3, or 3u for one that's upside down")
    if @places.has(panel) { fail BadWiring { message: "panel {panel} is given twice" } }
    @places[panel] = Place { column, row: @rows, is_upside_down: word.ends_with("u") }
  }

  @rows += 1
}

fn Draft.finish(self) -> Wiring {
  proved require @is_sound()

  (panel_width, panel_height) = @panel else fail missing("panel")
  groups = @groups else fail missing("groups")
  clock = @clock else fail missing("clock")
  settle = @settle else fail missing("settle")
  if @rows == 0 { fail missing("chain") }

  zigzag = @zigzag else panel_width
  if panel_width % zigzag != 0 { fail needs("zigzag", "to divide the panel's width") }
  if panel_height % (2 * groups) != 0 { fail needs("groups", "to divide half the panel's height") }

  var chain = List<Place>()
  for panel in 1..=@places.size {
    invariant chain.size == panel - 1
    invariant every at, place in chain { @places.get(at + 1) == place }

    chain.push(@places.get(panel) else fail BadWiring { message: "the chain has no panel {panel}" })
  }

  // Lights are numbered in 32 bits, and a pixel has three.
  if chain.size > Int(u32.max_value()) / (3 * panel_width * panel_height) {
    fail BadWiring { message: "the banner has 2^32 lights or more" }
  }

  width = @columns * panel_width
  height = @rows * panel_height
  proof quotient_bound(width * height, 2 * groups, width * @rows * (panel_height / (2 * groups)))
  words = u32(width * height / (2 * groups))
  hardware = Hardware { groups, clock, timing: Timing { load: words, settle } }
  Wiring {
    width,
    height,
    panel_width,
    panel_height,
    zigzag,
    colors: @colors,
    chain,
    words,
    hardware,
  }
}

fn number(name: Str, value: Str, low: Int, high: Int) -> Int {
  if value.parse_digits(10) is some(n) and low <= n <= high { return n }
  fail needs(name, "a number from {low} to {high}")
}

fn parse_size(value: Str) -> (Side, Side)? {
  (across, some(down)) = value.cut('x') else return none
  (try Side.of(try across.parse_digits(10)), try Side.of(try down.parse_digits(10)))
}

fn parse_colors(value: Str) -> [u8; 3]? {
  claim if result is some(found) {
    every color in 0..3 { found.has(u8(color)) }
  }

  if value.bytes.sorted() != "bgr".bytes { return none }
  var colors = [u8(0); 3]
  for line, letter in value.bytes { colors[line] = u8(try "rgb".find(letter)) }
  colors
}

fn needs(name: Str, what: Str) -> BadWiring { BadWiring { message: "{name} needs {what}" } }
fn missing(name: Str) -> BadWiring { BadWiring { message: "there's no {name} line" } }
