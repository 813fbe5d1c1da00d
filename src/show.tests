import ./lights
import ./samples { Shape }
import ./slicing { Depth }
import ./wiring { Wiring }

type SliceBits = Int where 0 <= it <= 5
type Rate = Int where 20 <= it <= 2000

fn shots_of(banner: Wiring, file: [u8], plan: Schedule, fps: Hertz, views: [View]) -> List<Shot> {
  var shots = List<Shot>()
  play(ppm.parse(file), lights.sample_positions(banner), plan, fps, views, shot => shots.push(shot))
  shots
}

// How long each light should be lit in a frame of this picture.
fn fair_ticks(banner: Wiring, picture: Picture, plan: Schedule) -> List<u32> {
  value_of = planes.quantized_values(255, plan.depth)
  lights.sample_positions(banner).map(at => u32(value_of[picture.raster[at]]) * plan.unit)
}

test "each light is lit in exact proportion to its value" (
  shape: Shape,
  depth: Depth,
  slice_bits: SliceBits,
) {
  banner = samples.wire(shape)
  plan = Schedule.new(banner.hardware, depth, 1 << slice_bits)
  file = samples.noise(banner, 1) + samples.noise(banner, 2)
  shots = shots_of(banner, file, plan, 100, [eye(plan)])
  expect shots.map(shot => shot.exposure.lit_ticks)
    == ppm.parse(file).map(picture => fair_ticks(banner, picture, plan))
}

test "a picture that falls due in a frame waits for it to end" (shape: Shape, fps: Rate) {
  banner = samples.wire(shape)
  plan = Schedule.new(banner.hardware, 5, none)
  file = [1, 2, 3, 4].map(seed => samples.noise(banner, u8(seed))).join([])
  pictures = ppm.parse(file)

  // These watch each of the first 40 frames after each picture appears.
  length = u32(plan.frame_ticks)
  views = List.filled_by(40, frame => View { name: "", delay: frame * plan.frame_ticks, length })
  shots = shots_of(banner, file, plan, fps, views)
  expect shots.size == 4 * 40

  fair = pictures.map(picture => fair_ticks(banner, picture, plan))
  for shot in shots {
    expect shot.exposure.opens % plan.frame_ticks == 0
    frame = shot.exposure.opens / plan.frame_ticks
    latest_due = shot.exposure.opens * fps / banner.hardware.clock
    expect shot.exposure.lit_ticks == fair[min(min(latest_due, frame), 3)]
  }
}
