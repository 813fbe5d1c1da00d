// Makes the picture files that tests give to the program, and the views that they expect of it.
import ./png

// A PPM file of one picture. Join several to make a show.
pub fn ppm_file(width: Int, height: Int, raster: [u8], max_sample: Int = 255) -> List<u8> {
  concat(["P6 {width} {height} {max_sample}\n", raster])
}

// A PPM file of one picture, in which every sample is the same.
pub fn gray_ppm(width: Int, height: Int, sample: u8, max_sample: Int = 255) -> List<u8> {
  ppm_file(width, height, List.filled(3 * width * height, sample), max_sample)
}

// The PNG file that a view of these samples should be.
pub fn png_file(width: png.Side, samples: [u8]) -> List<u8> {
  var file = List<u8>()
  png.write(
    width,
    samples.size / 3 / width,
    (y, edit row) => row.extend(samples[3 * width * y..][..3 * width]),
    bytes => file.extend(bytes),
  )
  file
}

// Reads a grid of pixels such as "100 011", which is red and then cyan. Each 1 becomes `full`.
pub fn grid_samples(grid: Str, full: u8) -> List<u8> {
  grid.bytes.filter_map(digit => digit.to_digit(2)).map(bit => u8(full * bit))
}

// The samples of a view that's one pixel wide. png.write gives each row a chunk of its own.
pub fn column_samples(file: [u8], height: Int) -> List<u8> {
  (chunk_head, chunk_tail) = (8, 4)  // a chunk's length and kind, and its checksum

  // Before the rows come the signature, the chunk that describes the picture, and zlib's header.
  first_row = 8 + (chunk_head + 13 + chunk_tail) + (chunk_head + 2 + chunk_tail)

  // In a row's chunk, the pixel follows deflate's header for a stored block, and the row's filter.
  before_pixel = chunk_head + 5 + 1
  row_size = before_pixel + 3 + chunk_tail
  List.filled_by(3 * height, at => file[first_row + row_size * (at / 3) + before_pixel + at % 3])
}
