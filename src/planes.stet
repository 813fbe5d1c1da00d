// Quantizes a picture, and splits it into the bit planes that are shifted into the panels.
import ./lights { lines }
import ./ppm { MaxSample, Picture }
import ./schedule { Hardware }
import ./slicing { Depth, Group, Plane }
import ./srgb

// A word is a byte, with a bit for each data line. The loads are stored by group, then by plane.
pub type Planes { depth: Depth, load_size: u32, words: List<u8> }

// `positions` is the sample that each light shows, from `lights.sample_positions`.
pub fn split(picture: Picture, positions: [u32], hardware: Hardware, depth: Depth) -> Planes {
  require positions.size == lights.count(hardware)

  load_size = hardware.timing.load
  group_lights = lines * Int(load_size)
  value_of = quantized_values(picture.max_sample, depth)
  var words = List.filled(hardware.groups * depth * load_size, u8(0))

  // One group is done at a time, so its values stay in the cache for all the planes.
  var values = List.filled(group_lights, u16(0))
  for group in 0..hardware.groups {
    for light, position in positions[group * group_lights..(group + 1) * group_lights] {
      values[light] = value_of[picture.sample(position)]
    }

    for plane in 0..depth {
      start = (group * depth + plane) * load_size
      gather_bits(values, plane, edit words[start..start + load_size])
    }
  }

  Planes { depth, load_size, words }
}

pub fn Planes.load(self, plane: Plane, group: Group) -> [u8] {
  require plane < @depth

  start = (group * @depth + plane) * @load_size
  @words[start..start + @load_size]
}

// Returns the nearest value for each sample. A value counts light, and a sample doesn't.
pub fn quantized_values(max_sample: MaxSample, depth: Depth) -> List<u16> {
  full = (1 << depth) - 1
  List.filled_by(max_sample + 1, sample => {
    light = srgb.to_light(F64(sample) / F64(max_sample))
    u16((light * F64(full)).round().to_int(0, full) else panic("light is from 0 to 1"))
  })
}

// Sets each word to one bit of its six values. Those are stored a line at a time.
simd fn gather_bits(values: [u16], plane: Plane, edit words: [u8]) {
  require values.size == lines * words.size

  size = words.size
  bit = u16(1) << plane
  for at in 0..size {
    var word = u8(0)
    for line in 0..lines {
      word |= if (values[line * size + at] & bit) != 0 { u8(1) << line } else { 0 }
    }

    words[at] = word
  }
}
