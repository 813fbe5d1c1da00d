// Writes a PNG file a row at a time, with 8-bit red, green and blue. It doesn't compress: each row
// goes in deflate's stored blocks.
import crc

pub type Side = Int where 1 <= it < 1 << 31

const signature: List<u8> = [0x89, 'P', 'N', 'G', '\r', '\n', 0x1a, '\n']
const eight_bit_rgb: List<u8> = [8, 2, 0, 0, 0]
const zlib_header: List<u8> = [0x78, 0x01]
const empty_last_block: List<u8> = [1, 0, 0, 0xff, 0xff]
const max_block_size = 65_535

// `draw_row` appends the samples of row y to the list that it's given.
pub fn write<E>(
  width: Side,
  height: Side,
  draw_row: fn(Int, edit List<u8>),
  add: fn([u8]) fails E,
) {
  add(signature)
  write_chunk("IHDR", concat([u32(width).be_bytes(), u32(height).be_bytes()]), eight_bit_rgb, add)
  write_chunk("IDAT", zlib_header, [], add)

  var row = List<u8>(), checksum = u32(1)
  for y in 0..height {
    row.clear()
    row.push(0)  // The row isn't filtered.
    draw_row(y, edit row)
    if row.size != 1 + 3 * width { panic("a row has three samples for each pixel") }
    for block in row.chunks(max_block_size) {
      size = u16(block.size)
      write_chunk("IDAT", concat([[0], size.le_bytes(), (~size).le_bytes()]), block, add)
      checksum = adler32(checksum, block)
    }
  }

  write_chunk("IDAT", empty_last_block, checksum.be_bytes(), add)
  write_chunk("IEND", [], [], add)
}

// The chunk holds `head` and then `rest`.
fn write_chunk<E>(kind: [u8], head: [u8], rest: [u8], add: fn([u8]) fails E) {
  add(u32(head.size + rest.size).be_bytes())
  add(kind)
  add(head)
  add(rest)
  add(crc.crc32(crc.crc32(crc.crc32(0, kind), head), rest).be_bytes())
}

// Extends zlib's checksum by one block. In 64 bits, its sums only need reducing at the end.
fn adler32(checksum: u32, block: [u8]) -> u32 {
  require block.size <= max_block_size

  var low = Int(checksum & 0xffff), high = Int(checksum >> 16)
  for byte in block {
    low += byte
    high += low
  }

  u32(((high % 65_521) << 16) | (low % 65_521))
}
