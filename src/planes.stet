// Quantizes a picture, and splits it into the bit planes that are shifted into the panels.
import ./lights { lines }
import ./ppm { MaxSample, Picture }
import ./schedule { Hardware }
import ./slicing { Depth, Group, Plane, has_bit }
import ./srgb

// A word is a byte, with a bit for each data line. The loads are stored by group, then by plane.
// Each has the `banner_words` of all the chains, and no filler.
pub type Planes { depth: Depth, banner_words: u32, words: List<u8> }

// A sample's amount of light, rounded to the nearest value of this depth.
spec fn quantized(sample: Int, max_sample: MaxSample, depth: Depth) -> Int {
  full = (1 << depth) - 1
  light = srgb.to_light(F64(sample) / F64(max_sample))
  (light * F64(full)).round().to_int(0, full) else 0
}

// The value that a light should have. A Schedule's lit ticks are exact for any in this range.
pub spec fn light_value(picture: Picture, positions: [u32], depth: Depth, light: Int) -> Int {
  claim 0 <= result < 1 << depth

  quantized(picture.sample_at(positions.get(light) else 0), picture.max_sample, depth)
}

// Whether each word has, for each data line, this plane's bit of the value of the light there.
spec fn is_load(
  words: [u8],
  picture: Picture,
  positions: [u32],
  depth: Depth,
  plane: Int,
  group: Int,
) -> Bool {
  every at, word in words {
    every line in 0..lines {
      value = light_value(picture, positions, depth, (group * lines + line) * words.size + at)
      has_bit(word, line) == has_bit(value, plane)
    }
  }
}

// The load at this place among the stored words.
spec fn stored(words: [u8], size: Int, place: Int) -> [u8] {
  words.slice(place * size, place * size + size) else []
}

// What `load` returns.
spec fn Planes.loaded(self, plane: Int, group: Int) -> [u8] {
  stored(@words, @banner_words, group * @depth + plane)
}

// Whether every load is whole, and has the bits of this picture.
pub spec fn Planes.holds(
  self,
  picture: Picture,
  positions: [u32],
  hardware: Hardware,
  depth: Depth,
) -> Bool {
  every group in 0..hardware.groups {
    every plane in 0..depth {
      words = @loaded(plane, group)
      hardware.groups * lines * words.size == positions.size
        and is_load(words, picture, positions, depth, plane, group)
    }
  }
}

// `positions` is the sample that each light shows, from `lights.sample_positions`.
pub fn split(picture: Picture, positions: [u32], hardware: Hardware, depth: Depth) -> Planes {
  require positions.size % (hardware.groups * lines) == 0
  claim result.holds(picture, positions, hardware, depth)

  banner_words = u32(positions.size / (hardware.groups * lines))
  group_lights = lines * Int(banner_words)
  value_of = quantized_values(picture.max_sample, depth)
  var words = List.filled(hardware.groups * depth * banner_words, u8(0))

  // One group is done at a time, so its values stay in the cache for all the planes.
  var values = List.filled(group_lights, u16(0))
  for group in 0..hardware.groups {
    for light, position in positions[group * group_lights..(group + 1) * group_lights] {
      invariant every done in 0..light {
        values[done] == light_value(picture, positions, depth, group * group_lights + done)
      }

      values[light] = value_of[picture.sample(position)]
    }

    for plane in 0..depth {
      invariant every g in 0..group {
        every p in 0..depth {
          is_load(stored(words, banner_words, g * depth + p), picture, positions, depth, p, g)
        }
      }

      invariant every p in 0..plane {
        is_load(stored(words, banner_words, group * depth + p), picture, positions, depth, p, group)
      }

      start = (group * depth + plane) * banner_words
      spec earlier = words
      gather_bits(values, plane, edit words[start..start + banner_words])
      prove every place in 0..group * depth + plane {
        stored(words, banner_words, place) == stored(earlier, banner_words, place)
      }

      prove is_load(words[start..start + banner_words], picture, positions, depth, plane, group)
    }
  }

  Planes { depth, banner_words, words }
}

pub fn Planes.load(self, plane: Plane, group: Group) -> [u8] {
  require plane < @depth
  claim result == @loaded(plane, group)

  start = (group * @depth + plane) * @banner_words
  @words[start..start + @banner_words]
}

// For each group and plane, how many lights are on.
pub fn Planes.lit_counts(self) -> List<List<u32>> {
  groups = @words.size / (@depth * @banner_words)
  List.filled_by(groups, group => List.filled_by(@depth, plane => count_bits(@load(plane, group))))
}

simd fn count_bits(words: [u8]) -> u32 {
  var count = 0
  for word in words { count += word.count_ones() }
  u32(count)
}

// Returns the nearest value for each sample. A value counts light, and a sample doesn't.
pub fn quantized_values(max_sample: MaxSample, depth: Depth) -> List<u16> {
  claim result.size == max_sample + 1
  claim every sample, value in result { value == quantized(sample, max_sample, depth) }

  full = (1 << depth) - 1
  List.filled_by(max_sample + 1, sample => {
    light = srgb.to_light(F64(sample) / F64(max_sample))
    u16((light * F64(full)).round().to_int(0, full) else panic("light is from 0 to 1"))
  })
}

// Sets each word to one bit of its six values. Those are stored a line at a time.
simd fn gather_bits(values: [u16], plane: Plane, edit words: [u8]) {
  require values.size == lines * words.size
  claim every at, word in words {
    every line in 0..lines {
      has_bit(word, line) == has_bit(values[line * words.size + at], plane)
    }
  }

  size = words.size
  bit = u16(1) << plane
  for at in 0..size {
    invariant every done in 0..at {
      every line in 0..lines {
        has_bit(words[done], line) == has_bit(values[line * size + done], plane)
      }
    }

    var word = u8(0)
    for line in 0..lines {
      invariant every other in 0..lines {
        has_bit(word, other) == (other < line and has_bit(values[other * size + at], plane))
      }

      word |= if (values[line * size + at] & bit) != 0 { u8(1) << line } else { 0 }
    }

    words[at] = word
  }
}
