import random
import ./banners { Shape }
import ./images { ppm_file }

test "values count light, so half of sRGB's range is about a fifth" {
  values = quantized_values(255, 8)
  expect [values[0], values[6], values[7], values[128], values[188], values[255]]
    == [0, 0, 1, 55, 128, 255]
  expect quantized_values(1, 16) == [0, 65_535]
}

test "black is off, white is full, and a brighter sample is never dimmer" {
  depth = each(1..=16)
  values = quantized_values(each(2, 255, 1023), depth)
  expect values.first() == 0 and values.last() == u16((1 << depth) - 1) and values.is_sorted()
}

// Whether a sample gives at least this much light, by the sRGB standard. A power of 2.4 is compared
// as a twelfth power with a fifth, so this shares nothing with srgb.stet.
fn gives_at_least(sample: Int, max_sample: Int, light: F64) -> Bool {
  if 100_000 * sample <= 4045 * max_sample {
    return F64(100 * sample) / F64(1292 * max_sample) >= light
  }

  (F64(1000 * sample + 55 * max_sample) / F64(1055 * max_sample)).powi(12) >= light.powi(5)
}

test "each sample gets the value that's nearest to its light" {
  half = 0.500_000_001  // A tie may go either way.
  for max_sample in List.filled_by(257, at => at + 1) + [1023, 4095, 65_535] {
    for depth in 1..=16 {
      full = F64((1 << depth) - 1)
      for sample, value in quantized_values(max_sample, depth) {
        expect gives_at_least(sample, max_sample, (F64(value) - half) / full)
        expect not gives_at_least(sample, max_sample, (F64(value) + half) / full)
      }
    }
  }
}

test "each bit of each light's value is on its line of its word" (
  shape: Shape,
  depth: Depth,
  max_sample: MaxSample,
) {
  banner = banners.wire(shape)
  var rng = random.new(shape.seed)
  written = List.filled_by(3 * banner.width * banner.height, _ => {
    u16((rng.below(max_sample + 65) - 32).clamp(0, max_sample))
  })

  var raster = List<u8>()
  for sample in written {
    if max_sample < 256 { raster.push(u8(sample)) } else { raster.put_be16(sample) }
  }

  file = ppm_file(banner.width, banner.height, raster, max_sample)
  picture = ppm.parse(file)[0]
  positions = lights.sample_positions(banner)
  planes = split(picture, positions, banner.hardware, depth)

  value_of = quantized_values(max_sample, depth)
  size = Int(banner.banner_words)
  for light, position in positions {
    var value = 0
    for plane in 0..depth {
      word = planes.load(plane, light / size / 6)[light % size]
      value += Int((word >> (light / size % 6)) & 1) << plane
    }

    expect value == value_of[written[position]]
  }
}
