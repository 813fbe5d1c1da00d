// Reads a wiring file, which describes the panels and the order in which they're chained.
import ./schedule { Hardware, Hertz }
import ./signals { Shortest, Timing }
import ./slicing { GroupCount, max_groups }

const byte_order_mark = "\u{feff}"  // Some editors begin a file with this.

const max_chains = 16
const letters = "abcdefghijklmnop"

type Side = Int where 1 <= it <= 65_535
pub type ChainCount = Int where 1 <= it <= max_chains, "has to be from 1 to 16"
type ChainIndex = Int where 0 <= it < max_chains  // a letter's position, or 0 if there are none

// Where a panel hangs in the banner, counted in panels from the top left.
pub data Place { column: Size, row: Size, is_upside_down: Bool }

// A cable and the number of panels on it. Its letter is empty if the wiring has no letters.
pub data Chain { letter: Text, length: Size }

pub type Wiring {
  pub readonly width: Size,  // of the whole banner, in pixels
  pub readonly height: Size,
  pub readonly panel_width: Side,
  pub readonly panel_height: Side,
  pub readonly zigzag: Side,  // how far the data runs along a row before it moves to the next
  pub readonly colors: [u8; 3],  // what each data line of a half drives, where red is 0
  pub readonly panels: List<Place>,  // a chain at a time, each beginning at the controller
  pub readonly chains: List<Chain>,  // in their letters' order
  pub readonly banner_words: u32,  // how many all the chains hold together
  pub readonly hardware: Hardware,
}
  // The panels cover the banner, with no gap and no overlap.
  claim @width * @height == @panels.size * @panel_width * @panel_height
  claim every place in @panels {
    (place.column + 1) * @panel_width <= @width and (place.row + 1) * @panel_height <= @height
  }
  claim @panels.all_distinct(place => (place.column, place.row))
  claim every color in 0..3 { @colors.has(u8(color)) }

  // There's a word for each pixel that a group lights in the panels' upper halves.
  claim @panel_width % @zigzag == 0 and @panel_height % (2 * @hardware.groups) == 0
  claim 2 * @hardware.groups * @banner_words == @width * @height
  claim @banner_words == @panels.size * @panel_words()

  // Each panel is on one chain, and a load lasts just as long as the longest chain needs.
  claim @chains.all(chain => chain.length > 0) and panels_on(@chains) == @panels.size
  claim is_longest(@hardware.timing.load_ticks, @chains, @panel_words())

// How many words a panel holds.
pub fn Wiring.panel_words(self) -> Int { @panel_width * (@panel_height / (2 * @hardware.groups)) }

pub spec fn panels_on(chains: [Chain]) -> Int { chains.sum(chain => chain.length) }

spec fn is_longest(words: Int, chains: [Chain], panel_words: Int) -> Bool {
  (every chain in chains { chain.length * panel_words <= words })
    and any chain in chains { chain.length * panel_words == words }
}

// How many words each chain holds.
pub fn Wiring.chain_sizes(self) -> List<u32> {
  claim result.size == @chains.size
  claim every at, size in result { size == @chains[at].length * @panel_words() }

  @chains.map(chain => u32(chain.length * @panel_words()))
}

// Returns the chain that has this one of `panels`, and the panel's number on it.
pub fn Wiring.chain_of(self, panel: Size) -> (Size, Int) {
  require panel < @panels.size
  claim result.0 < @chains.size and 1 <= result.1 <= @chains[result.0].length
  claim panels_on(@chains[..result.0]) + result.1 - 1 == panel

  var number = panel + 1
  for at, chain in @chains {
    if number <= chain.length { return (at, number) }
    number -= chain.length
  }

  panic("the chains have all the panels")
}

// The panel's name as a wiring file gives it, without its u.
pub fn Wiring.name_of(self, panel: Size) -> Text {
  (chain, number) = @chain_of(panel)
  "{@chains[chain].letter}{number}"
}

// Cuts a wiring's one chain into runs that differ by a panel at most, with the longer ones first.
pub fn Wiring.cut(self, count: ChainCount) -> Wiring {
  claim fails == (@chains.size > 1 or count > @panels.size)
  claim if succeeds { is_cut_evenly(result.chains, count) }

  // Only the chains and the load change, so the panels keep their order and hang as before.
  claim if succeeds {
    timing = Timing { ..@hardware.timing, load_ticks: result.hardware.timing.load_ticks }
    result == Wiring { ..self, chains: result.chains, hardware: Hardware { ..@hardware, timing } }
  }

  if @chains.size > 1 { fail needs("--chains", "a wiring of one chain") }
  if count > @panels.size {
    fail needs("--chains", "no more chains than the {@panels.size.with_noun("panel")}")
  }

  var chains = List<Chain>()
  for chain in 0..count {
    invariant panels_on(chains) == chain * (@panels.size / count) + min(chain, @panels.size % count)

    length = @panels.size / count + Int(chain < @panels.size % count)
    chains.push(Chain { letter: letters[chain..chain + 1], length })
  }

  timing = Timing { ..@hardware.timing, load_ticks: longest_chain_words(chains, @panel_words()) }
  Wiring { ..self, chains, hardware: Hardware { ..@hardware, timing } }
}

spec fn is_cut_evenly(chains: [Chain], count: Int) -> Bool {
  chains.size == count and every at, chain in chains {
    every earlier in chains[..at] { 0 <= earlier.length - chain.length <= 1 }
  }
}

// The lines of a wiring file that describe these chains.
pub fn Wiring.chain_lines(self) -> Text {
  columns = @width / @panel_width
  var hung: List<Text> = List.filled(@panels.size, "")
  for panel, place in @panels {
    hung[place.row * columns + place.column] = @name_of(panel)
      + if place.is_upside_down { "u" } else { "" }
  }

  var lines = ""
  for row in hung.chunks(columns) { lines.add("chain {row.join(" ")}\n") }
  lines
}

pub data BadWiring { message: Text }

// What the file has said so far.
type Draft {
  panel: (Side, Side)? = none,
  groups: GroupCount? = none,
  clock: Hertz? = none,
  settle: u16? = none,
  shortest: Shortest = 1,
  zigzag: Side? = none,
  colors: [u8; 3] = [0, 1, 2],
  columns: Size = 0,
  rows: Size = 0,
  is_lettered: Bool = false,
  chains: List<Map<Int, Place>> = List.filled(max_chains, Map()),  // each by its panels' numbers
}

// Whether the panels so far fill their rows, each in a place of its own.
spec fn Draft.is_sound(self) -> Bool {
  fills(@chains, @columns, @rows, 0) and every color in 0..3 { @colors.has(u8(color)) }
}

// Whether there's one panel at each place in these rows, and at the first few of the next.
spec fn fills(chains: [Map<Int, Place>], columns: Int, rows: Int, more: Int) -> Bool {
  chains.size == max_chains
    and chains.sum(places => places.size) == rows * columns + more
    and every places in chains {
      every _, place in places {
        place.column < columns and (place.row < rows or (place.row == rows and place.column < more))
      }
    }
    and every chain, places in chains {
      every other_chain, others in chains {
        every a, first in places {
          every b, second in others {
            (chain == other_chain and a == b)
              or first.column != second.column
              or first.row != second.row
          }
        }
      }
    }
}

pub fn parse(text: Str) -> Wiring {
  var draft = Draft {}, seen = Set<Text>()
  for index, line in text.trim_prefix(byte_order_mark).lines() {
    words = line.cut('#').0.words().list()
    name = words.first() else continue
    if seen.has(name) and name != "chain" {
      fail BadWiring { message: "line {index + 1}: {name} is given twice" }
    }

    seen.add(name)
    draft.read(name, words[1..]) catch e {
      fail BadWiring { message: "line {index + 1}: {e.message}" }
    }
  }

  draft.finish()
}

fn Draft.read(edit self, name: Str, values: [Str]) {
  proved require @is_sound()
  claim if succeeds { @is_sound() }

  value = if values is [only] { only } else { "" }
  match name {
    "panel" => @panel = parse_size(value) else fail needs(name, "a size, such as 32x16")
    "groups" => @groups = number(name, value, 1, max_groups)
    "clock" => @clock = number(name, value, 1, schedule.max_hertz)
    "settle" => @settle = u16(number(name, value, 0, 65_535))
    "shortest" => @shortest = number(name, value, 1, 65_535)
    "zigzag" => @zigzag = number(name, value, 1, 65_535)
    "colors" => @colors = parse_colors(value) else fail needs(name, "r, g and b, such as rbg")
    "chain" => @read_chain(values)
    else => fail BadWiring {
      message: "expected panel, groups, clock, settle, shortest, zigzag, colors or chain",
    }
  }
}

fn Draft.read_chain(edit self, panels: [Str]) {
  proved require @is_sound()
  claim if succeeds { @is_sound() }

  if @rows == 0 { @columns = panels.size }
  if panels.is_empty() or panels.size != @columns {
    fail needs("chain", "one or more panels, and as many in each line")
  }

  for column, word in panels {
    invariant fills(@chains, @columns, @rows, column)

    (letter, panel) = parse_name(word.trim_suffix("u"))
    if @rows == 0 and column == 0 { @is_lettered = letter is not none }
    if @is_lettered != (letter is not none) {
      fail needs("chain", "a letter for every panel, or for none")
    }

    chain = letter else 0
    if @chains[chain].has(panel) {
      fail BadWiring { message: "panel {@letter(chain)}{panel} is given twice" }
    }

    @chains[chain][panel] = Place { column, row: @rows, is_upside_down: word.ends_with("u") }
  }

  @rows += 1
}

fn Draft.finish(self) -> Wiring {
  proved require @is_sound()

  (panel_width, panel_height) = @panel else fail missing("panel")
  groups = @groups else fail missing("groups")
  clock = @clock else fail missing("clock")
  settle = @settle else fail missing("settle")
  if @rows == 0 { fail missing("chain") }

  zigzag = @zigzag else panel_width
  if panel_width % zigzag != 0 { fail needs("zigzag", "to divide the panel's width") }
  if panel_height % (2 * groups) != 0 { fail needs("groups", "to divide half the panel's height") }

  var panels = List<Place>(), chains = List<Chain>()
  for chain, places in @chains {
    invariant panels.size == @chains[..chain].sum(earlier => earlier.size)
    invariant chains.all(made => made.length > 0) and panels_on(chains) == panels.size
    invariant panels.all_distinct(place => (place.column, place.row))
    invariant every later in chain..max_chains { are_apart(@chains[later], panels) }

    if places.is_empty() { continue }
    add_chain(places, @letter(chain), edit panels)
    chains.push(Chain { letter: @letter(chain), length: places.size })
  }

  // Lights are numbered in 32 bits, and a pixel has three.
  if panels.size > Int(u32.max_value()) / (3 * panel_width * panel_height) {
    fail BadWiring { message: "the banner has 2^32 lights or more" }
  }

  width = @columns * panel_width
  height = @rows * panel_height
  proof quotient_bound(width * height, 2 * groups, width * @rows * (panel_height / (2 * groups)))
  banner_words = u32(width * height / (2 * groups))
  panel_words = panel_width * (panel_height / (2 * groups))
  timing = Timing {
    load_ticks: longest_chain_words(chains, panel_words),
    settle,
    shortest: @shortest,
  }

  Wiring {
    width,
    height,
    panel_width,
    panel_height,
    zigzag,
    colors: @colors,
    panels,
    chains,
    banner_words,
    hardware: Hardware { groups, clock, timing },
  }
}

// Whether none of these panels hangs where one of the others does.
spec fn are_apart(places: Map<Int, Place>, others: [Place]) -> Bool {
  every _, place in places {
    every other in others { place.column != other.column or place.row != other.row }
  }
}

// Adds a chain's panels in the order of their numbers.
fn add_chain(places: Map<Int, Place>, letter: Str, edit panels: List<Place>) {
  claim if succeeds {
    panels.size == old panels.size + places.size
      and (old panels).is_prefix_of(panels)
      and every at in old panels.size..panels.size {
        places.get(at - old panels.size + 1) == panels[at]
      }
  }

  for panel in 1..=places.size {
    panels.push(places.get(panel)
      else fail BadWiring { message: "the chain has no panel {letter}{panel}" })
  }
}

fn Draft.letter(self, chain: ChainIndex) -> Str {
  if @is_lettered { letters[chain..chain + 1] } else { "" }
}

// A load lasts a tick for each of these.
fn longest_chain_words(chains: [Chain], panel_words: Int) -> u32 {
  require panel_words >= 0
  claim is_longest(result, chains, panel_words)

  most_panels = chains.map(chain => chain.length).max() else panic("there's a chain")
  u32(most_panels * panel_words)
}

fn number(name: Str, value: Str, low: Int, high: Int) -> Int {
  if value.parse_digits(10) is some(n) and low <= n <= high { return n }
  fail needs(name, "a number from {low} to {high}")
}

// Reads a panel's name, such as 3 or b3, as its chain if it has a letter, and its number.
fn parse_name(name: Str) -> (ChainIndex?, Int) {
  if name.parse_digits(10) is some(panel) { return (none, panel) }
  if name.get(0) is some(letter)
      and letter.is_letter()
      and name[1..].parse_digits(10) is some(panel) {
    return (letters.find(letter) else fail needs("chain", "letters from a to p, as in b3"), panel)
  }

  fail needs("chain", "panel numbers, such as 3, or 3u for one that's upside down")
}

fn parse_size(value: Str) -> (Side, Side)? {
  (across, some(down)) = value.cut('x') else return none
  (try Side.of(try across.parse_digits(10)), try Side.of(try down.parse_digits(10)))
}

fn parse_colors(value: Str) -> [u8; 3]? {
  claim if result is some(found) {
    every color in 0..3 { found.has(u8(color)) }
  }

  if value.bytes.sorted() != "bgr".bytes { return none }
  var colors = [u8(0); 3]
  for line, letter in value.bytes { colors[line] = u8(try "rgb".find(letter)) }
  colors
}

fn needs(name: Str, what: Str) -> BadWiring { BadWiring { message: "{name} needs {what}" } }
fn missing(name: Str) -> BadWiring { BadWiring { message: "there's no {name} line" } }
