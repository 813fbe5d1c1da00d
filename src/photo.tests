import ./banners { Shape }
import ./images { ppm_file }
import ./lights
import ./ppm
import ./show
import ./slicing { Depth }
import ./wiring { Wiring }

fn seen_by_eye(banner: Wiring, file: [u8], depth: Depth) -> List<u8> {
  plan = Schedule.new(banner.hardware, depth, 4)
  [shot] = show.shots_of(banner, file, plan, 1000, [show.eye(plan)]) else panic("it's one picture")
  develop(shot.exposure, lights.sample_positions(banner), plan)
}

test "an eye sees the picture itself, however the banner is wired" (shape: Shape) {
  banner = banners.wire(shape)
  file = banners.noise(banner, shape.seed)
  expect seen_by_eye(banner, file, 12) == ppm.parse(file)[0].raster
}

test "from 12 bits on, every sample survives" {
  banner = wiring.parse("panel 43x2\ngroups 1\nclock 1000\nsettle 2\nchain 1")
  raster = List.filled_by(258, at => u8(at % 256))
  expect seen_by_eye(banner, ppm_file(43, 2, raster), each(12..=16)) == raster
}

test "with two bits, an eye sees thirds of the light" {
  banner = wiring.parse("panel 1x2\ngroups 1\nclock 1000\nsettle 2\nchain 1")
  file = ppm_file(1, 2, [0, 113, 114, 187, 188, 255])
  expect seen_by_eye(banner, file, 2) == [0, 0, 156, 156, 213, 255]
}
