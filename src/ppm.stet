// Reads pictures in the binary PPM format (P6). A file can hold several, one after another.
must not panic

// The samples are sRGB, as red, green and blue for each pixel, across and then down.
pub type Picture {
  pub readonly width: Size,
  pub readonly height: Size,
  pub readonly max_sample: MaxSample,
  pub readonly raster: [u8],  // a byte for each sample, or two if `max_sample` needs them
}
  claim @raster.size == @width * @height * if @max_sample < 256 { 3 } else { 6 }

pub type MaxSample = Int where 1 <= it <= 65_535

pub table BadPicture | message: Str {
  not_ppm            | "it isn't a binary PPM picture (P6)"
  bad_header         | "a picture's width, height or greatest sample is wrong"
  cr_lf              | "a picture's header ends in CR LF, which would shift its colors"
  truncated          | "a picture is cut short"
  sample_too_large   | "a sample is above its picture's greatest"
}

const spaces = ascii_set(" \t\r\n\u{b}\u{c}")
const digits = ascii_set("0123456789")

// Returns one picture or more.
pub fn parse(file: [u8]) -> List<Picture> {
  claim terminates

  var pictures = List<Picture>(), at: Size = 0
  loop {
    decreases file.size - at

    pictures.push(read_picture(file, edit at))
    at = file.skip(at, spaces)
    if at == file.size { return pictures }
  }
}

fn Picture.sample_count(self) -> Size {
  if @max_sample < 256 { @raster.size } else { @raster.size / 2 }
}

// The format's own rule. A wide sample has its high byte first.
pub spec fn Picture.sample_at(self, position: Int) -> Int {
  size = if @max_sample < 256 { 1 } else { 2 }
  big_endian(@raster.slice(size * position, size * position + size) else [])
}

pub fn Picture.sample(self, position: Int) -> u16 {
  require 0 <= position < @sample_count()
  claim result == @sample_at(position)

  if @max_sample < 256 { @raster[position] } else { @raster.load_be16(2 * position) }
}

fn read_picture(file: [u8], edit at: Size) -> Picture {
  require at <= file.size
  claim if succeeds { old at < at <= file.size }

  if not file[at..].starts_with("P6") { fail BadPicture.not_ppm }
  at += 2
  width = read_number(file, edit at)
  height = read_number(file, edit at)
  max_sample = MaxSample.of(read_number(file, edit at)) else fail BadPicture.bad_header

  // Exactly one space ends the header, since the first sample may look like another. There's no
  // telling whether the LF of a CR LF was meant as a sample.
  skip_comment(file, edit at)
  if file[at..].starts_with("\r\n") { fail BadPicture.cr_lf }
  if not spaces.has(file.get(at) else fail BadPicture.truncated) { fail BadPicture.bad_header }
  at += 1

  pixel_size = if max_sample < 256 { 3 } else { 6 }
  if width > (file.size - at) / pixel_size / height { fail BadPicture.truncated }
  raster = file[at..at + width * height * pixel_size]
  at += raster.size

  picture = Picture { width, height, max_sample, raster }
  can_exceed = max_sample != 255 and max_sample != 65_535
  if can_exceed and picture.sample_count().any_below(i => picture.sample(i) > max_sample) {
    fail BadPicture.sample_too_large
  }

  picture
}

// Reads a number above 0, after any spaces and comments.
fn read_number(file: [u8], edit at: Size) -> Size {
  require at <= file.size
  claim old at <= at <= file.size

  loop {
    decreases file.size - at

    at = file.skip(at, spaces)
    if file.get(at) != '#' { break }
    skip_comment(file, edit at)
  }

  if at == file.size { fail BadPicture.truncated }
  start = at
  at = file.skip(at, digits)
  if file[start..at].parse_digits(10) is some(n) and n > 0 and Size.of(n) is some(size) {
    return size
  }

  fail BadPicture.bad_header
}

fn skip_comment(file: [u8], edit at: Size) {
  if file.get(at) != '#' { return }
  at += file[at..].find_where(byte => byte is '\r' | '\n') else file.size - at
}
