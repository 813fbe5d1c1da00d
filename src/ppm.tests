fn contents(file: [u8]) -> List<(Int, Int, List<u16>)> {
  parse(file).map(picture => {
    count = 3 * picture.width * picture.height
    (Int(picture.width), Int(picture.height), List.filled_by(count, at => picture.sample(at)))
  })
}

test "a header can have comments, and a sample can look like a space" {
  expect contents("P6 # café\n2\t1 #\r255\n\n #abc") == [(2, 1, [10, 32, 35, 97, 98, 99])]
  expect contents("P6 1 1 255# last\nabc") == [(1, 1, [97, 98, 99])]
}

test "samples above 255 take two bytes" {
  expect contents(concat(["P6 1 1 256\n", [1, 0, 0, 255, 0, 0]])) == [(1, 1, [256, 255, 0])]
}

test "a file can hold several pictures" {
  expect contents("P6 1 1 255\nabcP6 1 2 255\ndefghi\n")
    == [(1, 1, [97, 98, 99]), (1, 2, [100, 101, 102, 103, 104, 105])]
}

table Ending    | text: Str {
  lf            | "\n"
  cr            | "\r"
  cr_lf         | "\r\n"
  space         | " "
  comment_lf    | "# note\n"
  comment_cr    | "# note\r"
  comment_cr_lf | "# note\r\n"
}

// These are the bytes that a reader could take for something other than a sample.
table Edge | byte: u8 {
  lf       | '\n'
  cr       | '\r'
  space    | ' '
  hash     | '#'
  letter   | 'P'
}

// A picture of one pixel, with an ending after each number of its header.
data Written { inside: Ending, closing: Ending, is_wide: Bool, first: Edge, last: Edge }

test "pictures are read just as they were written, unless a header closes with CR LF" (
  first: Written,
  others: List<Written>,
) {
  var file = List<u8>(), written = List<List<u8>>(), has_cr_lf = false
  for picture in [first] + others.first_items(2) {
    (gap, closing) = (picture.inside.text, picture.closing.text)
    middle = List.filled(if picture.is_wide { 4 } else { 1 }, u8(7))
    raster = concat([[picture.first.byte], middle, [picture.last.byte]])
    max_sample = if picture.is_wide { 65_535 } else { 255 }
    file.extend(concat(["P6{gap}1{gap}1{gap}{max_sample}{closing}", raster]))
    has_cr_lf |= concat([closing, raster[..1]]).contains("\r\n")
    written.push(raster)
  }

  read = parse(file) catch problem {
    expect has_cr_lf and problem.message.contains("CR LF")
    return
  }

  expect read.map(picture => copy picture.raster) == written
  expect not has_cr_lf
}

test "each mistake is refused" {
  for file in ["", "P3 1 1 255 0 0 0", "P6 1 1 255\nabcd"] { expect parse(file) fails :not_ppm }
  for header in [
    "0 1 255",
    "1 -1 255",
    "1 1 0",
    "1 1 65536",
    "1 1 255x",
    "99999999999999999999 1 1",
  ] {
    expect parse("P6 {header}\nabc") fails :bad_header
  }

  expect parse("P6 9999999999 9999999999 255\nabc") fails :truncated
  expect parse("P6 1 1 98\nabc") fails :sample_too_large
  expect parse(concat(["P6 1 1 256\n", [0, 0, 0, 0, 1, 1]])) fails :sample_too_large
}

test "a file that's cut short anywhere is refused" {
  file = "P6 #c\n2 1 255\nabcdef"
  for size in 2..file.size { expect parse(file.bytes[..size]) fails :truncated }
}

test "a damaged file is read or refused, without a panic" (at: u8, byte: u8) {
  var file = copy "P6 #c\n2 1 200\nabcdefP6 1 1 30000\nabcdef".bytes
  file[Int(at) % file.size] = byte
  _ = contents(file) catch _ { [] }
}
