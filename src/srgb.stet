// Converts between sRGB, which pictures use, and amounts of light. Both run from 0 to 1.

pub fn to_light(sample: F64) -> F64 {
  if sample <= 0.04045 { sample / 12.92 } else { ((sample + 0.055) / 1.055).pow(2.4) }
}

pub fn from_light(light: F64) -> F64 {
  if light <= 0.0031308 { light * 12.92 } else { 1.055 * light.pow(1.0 / 2.4) - 0.055 }
}
