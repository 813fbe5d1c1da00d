import ./samples { Shape }

test "values count light, so half of sRGB's range is about a fifth" {
  values = quantized_values(255, 8)
  expect [values[0], values[6], values[7], values[128], values[188], values[255]]
    == [0, 0, 1, 55, 128, 255]
  expect quantized_values(1, 16) == [0, 65_535]
}

test "black is off, white is full, and a brighter sample is never dimmer" {
  depth = each(1..=16)
  values = quantized_values(each(2, 255, 1023), depth)
  expect values.first() == 0 and values.last() == u16((1 << depth) - 1) and values.is_sorted()
}

test "each bit of each light's value is on its line of its word" (shape: Shape, depth: Depth) {
  banner = samples.wire(shape)
  file = samples.noise(banner, shape.seed)
  picture = ppm.parse(file)[0]
  positions = lights.sample_positions(banner)
  planes = split(picture, positions, banner.hardware, depth)

  value_of = quantized_values(255, depth)
  size = Int(banner.hardware.timing.load)
  for light, position in positions {
    var value = 0
    for plane in 0..depth {
      word = planes.load(plane, light / size / 6)[light % size]
      value += Int((word >> (light / size % 6)) & 1) << plane
    }

    expect value == value_of[picture.raster[position]]
  }
}
