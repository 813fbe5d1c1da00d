// Turns an exposure into a picture.
import ./exposure { Exposure }
import ./schedule { Schedule }
import ./srgb

// Light is rounded to one of this many levels, which are far finer than a sample's.
const white = 65_535

const sample_for_light: List<u8> = List.filled_by(white + 1, light => {
  u8((255.0 * srgb.from_light(F64(light) / F64(white))).round().to_int_clamped(0, 255))
})

// Returns sRGB samples, as red, green and blue for each pixel. White is what a light at full value
// gives on average in the exposure's time. A shutter can catch more than that, which is white too.
pub fn develop(exposure: Exposure, positions: [u32], plan: Schedule) -> List<u8> {
  require positions.size == exposure.lit_ticks.size

  white_ticks = F64(plan.full_ticks()) * F64(exposure.length) / F64(plan.frame_ticks)
  light_per_tick = F64(white) / white_ticks
  var samples = List.filled(positions.size, u8(0))
  for light, ticks in exposure.lit_ticks {
    amount = (F64(ticks) * light_per_tick + 0.5).to_int_clamped(0, white)
    samples[positions[light]] = sample_for_light[amount]
  }

  samples
}
