import random
import ./banners { Shape }
import ./images { gray_ppm, ppm_file }
import ./lights
import ./ranges { OneTo4, OneTo5 }
import ./slicing { Depth }
import ./wiring { Wiring }

type SliceBits = Int where 0 <= it <= 5
type Fps = Int where 20 <= it <= 2000

// Plays a PPM file's pictures on the banner, and returns the shots in the order that they closed.
pub fn shots_of(
  banner: Wiring,
  file: [u8],
  plan: Schedule,
  fps: Hertz,
  views: [View],
) -> List<Shot> {
  var shots = List<Shot>()
  (positions, sizes) = (lights.sample_positions(banner), banner.chain_sizes())
  play(ppm.parse(file), positions, sizes, plan, fps, views, shot => shots.push(shot))
  shots
}

// How long each light should be lit in a frame of this picture.
fn fair_ticks(banner: Wiring, picture: Picture, plan: Schedule) -> List<u32> {
  value_of = planes.quantized_values(255, plan.depth)
  lights.sample_positions(banner).map(at => u32(value_of[picture.raster[at]]) * plan.step_ticks)
}

test "each light is lit in exact proportion to its value" (
  shape: Shape,
  depth: Depth,
  slice_bits: SliceBits,
) {
  banner = banners.wire(shape)
  plan = Schedule.new(banner.hardware, depth, 1 << slice_bits)
  file = banners.noise(banner, 1) + banners.noise(banner, 2)
  shots = shots_of(banner, file, plan, 100, [eye(plan)])
  expect shots.map(shot => shot.exposure.lit_ticks)
    == ppm.parse(file).map(picture => fair_ticks(banner, picture, plan))
}

test "every chain shows each frame's picture, and gives equal values equal light" {
  banner = wiring.parse("panel 2x4\ngroups 2\nclock 1000\nsettle 1\nchain a1 c1u c2 c3 p2 p1")
  plan = Schedule.new(banner.hardware, 8, none)

  // Each gray fills one frame. sRGB's 188 is half the light, and 128 is about a fifth.
  grays: List<u8> = [255, 0, 188, 128]
  file = grays.flat_map(gray => gray_ppm(12, 4, gray))
  expect shots_of(banner, file, plan, 1000, [eye(plan)]).map(shot => shot.exposure.lit_ticks)
    == [255, 0, 128, 55].map(value => List.filled(144, u32(value) * plan.step_ticks))
}

test "each flash lights on time with its own bits, from tick 0 and across the joins" (
  shape: Shape,
  depth: OneTo5,
  slice_bits: SliceBits,
) {
  banner = banners.wire(shape)
  timing = banner.hardware.timing
  plan = Schedule.new(banner.hardware, depth, 1 << slice_bits)
  flashes = slicing.flashes(depth, max(depth - 1 - slice_bits, 0), shape.groups, plan.step_ticks)

  // There's a view of each flash, and one of the dark that follows it.
  var views = List<View>(), now = 0
  for flash in flashes {
    expect flash.ticks >= (shape.shortest else 1)
    turn = max(Int(timing.load_ticks), flash.ticks + 1 + timing.settle) + 1
    views.push(View { name: "", opening: :after(now), length: u32(flash.ticks) })
    views.push(View {
      name: "",
      opening: :after(now + flash.ticks),
      length: u32(turn - flash.ticks),
    })

    now += turn
  }

  // Each picture gets one frame.
  file = [1, 2, 3].map(seed => banners.noise(banner, u8(seed))).join([])
  fair = ppm.parse(file).map(picture => fair_ticks(banner, picture, plan))
  shots = shots_of(banner, file, plan, banner.hardware.clock, views)
  expect plan.frame_ticks == now and shots.size == 3 * views.size

  for shot in shots {
    flash = flashes[shot.view / 2]
    :after(delay) = views[shot.view].opening else panic("each has a delay")
    expect shot.exposure.opens == shot.picture * now + delay
    expect shot.exposure.lit_ticks == List.filled_by(3 * banner.width * banner.height, light => {
      value = fair[shot.picture][light] / plan.step_ticks
      is_shining = shot.view % 2 == 0 and light / (6 * Int(banner.banner_words)) == flash.group
      if is_shining and ((value >> flash.plane) & 1) == 1 { u32(flash.ticks) } else { 0 }
    })
  }
}

test "a picture that falls due in a frame waits for it to end" (shape: Shape, fps: Fps) {
  banner = banners.wire(shape)
  plan = Schedule.new(banner.hardware, 5, none)
  file = [1, 2, 3, 4].map(seed => banners.noise(banner, u8(seed))).join([])
  pictures = ppm.parse(file)

  // These watch each of the first 40 frames after each picture appears.
  length = u32(plan.frame_ticks)
  views = List.filled_by(40, frame => View {
    name: "",
    opening: :after(frame * plan.frame_ticks),
    length,
  })

  shots = shots_of(banner, file, plan, fps, views)
  expect shots.size == 4 * 40

  fair = pictures.map(picture => fair_ticks(banner, picture, plan))
  for shot in shots {
    expect shot.exposure.opens % plan.frame_ticks == 0
    frame = shot.exposure.opens / plan.frame_ticks
    latest_due = shot.exposure.opens * fps / banner.hardware.clock
    expect shot.exposure.lit_ticks == fair[min(min(latest_due, frame), 3)]
  }
}

test "a photo has the darkest band that fits in its picture's stay" {
  // A frame is 90 ticks, so the first picture stays for one frame or two.
  banner = wiring.parse("panel 3x6\ngroups 3\nclock {each(80, 90, 91)}\nsettle 1\nchain 1")
  plan = Schedule.new(banner.hardware, 4, 2)
  expect plan.frame_ticks == 90

  stay = if banner.hardware.clock <= 90 { 90 } else { 180 }
  file = banners.noise(banner, 1) + banners.noise(banner, 2)
  first = planes.split(ppm.parse(file)[0], lights.sample_positions(banner), banner.hardware, 4)
  for length in 1..=stay {
    opens = shots_of(banner, file, plan, 1, [camera(u32(length))])[0].exposure.opens
    expect opens
      == Timetable.new(plan).darkest(first.lit_counts(), u32(length), stay - length)?.delay
  }
}

// A picture in which each group is black, one gray or noise.
fn striped(banner: Wiring, edit rng: random.Rng) -> List<u8> {
  positions = lights.sample_positions(banner)
  var raster = List.filled(positions.size, u8(0))
  for group in positions.chunks(6 * Int(banner.banner_words)) {
    (kind, gray) = (rng.below(4), rng.below(256))
    for at in group { raster[at] = u8([0, gray, gray, rng.below(256)][kind]) }
  }

  ppm_file(banner.width, banner.height, raster)
}

// The light from all of each group's lights together.
fn Shot.group_totals(self, banner: Wiring) -> List<Int> {
  @exposure.lit_ticks.chunks(6 * Int(banner.banner_words))
    .map(group => group.sum(ticks => Int(ticks)))
}

type Eighths = Int where 1 <= it <= 24

test "each photo is the first of the darkest that could be taken of its own picture" (
  groups: OneTo4,
  depth: OneTo4,
  slice_bits: OneTo4,
  settle: OneTo4,
  shortest: OneTo4,
  stay: Eighths,
  seed: u16,
) {
  timing = "settle {settle - 1}\nshortest {shortest}"
  banner = wiring.parse("panel 1x{2 * groups}\ngroups {groups}\nclock 1\n{timing}\nchain a1 b1u b2")
  frame = Schedule.new(banner.hardware, depth, 1 << (slice_bits - 1)).frame_ticks

  // A picture is due every `stay` eighths of a frame.
  hardware = schedule.Hardware { ..banner.hardware, clock: stay * frame }
  plan = Schedule.new(hardware, depth, 1 << (slice_bits - 1))
  var rng = random.new(seed)
  length = u32(1 + rng.below([frame / 4, frame, 3 * frame][rng.below(3)] + 1))
  file = striped(banner, edit rng) + striped(banner, edit rng) + striped(banner, edit rng)

  // Beside the eye and the camera, the simulator takes a view from every tick of the first frame.
  trials = List.filled_by(frame, delay => View { name: "", opening: :after(delay), length })
  views = [eye(plan), camera(length)]
  shots =
    shots_of(banner, file, plan, 8, views + trials).sorted_by(shot => (shot.picture, shot.view))
  by_picture = shots.chunks(2 + frame).list()
  for picture, taken in by_picture {
    (average, photo) = (taken[0], taken[1])
    allowed = taken[2..].filter(shot => {
      next = by_picture.get(picture + 1) else return true
      shot.exposure.closes() <= next[0].exposure.opens
    })

    // A share is what's caught over a frame's light, times a factor that all the groups have.
    var least: (Int, Int)? = none, darkest = taken[2].exposure
    for shot in allowed {
      for group, caught in shot.group_totals(banner) {
        whole = average.group_totals(banner)[group]
        if whole > 0 and (least.map(share => caught * share.1 < share.0 * whole) else true) {
          (least, darkest) = ((caught, whole), shot.exposure)
        }
      }
    }

    expect photo.exposure == darkest
  }
}

test "a picture appears with the first frame that begins at or after its time" {
  // A frame is 13 ticks. These clocks put pictures on, just before and just after a frame's start.
  (clock, fps) = (each(38, 39, 40, 77, 78, 79, 92), each(1, 3, 7))
  banner = wiring.parse("panel 1x2\ngroups 1\nclock {clock}\nsettle 0\nchain 1")
  plan = Schedule.new(banner.hardware, 3, 1)
  views = [eye(plan), View { name: "late", opening: :after(11), length: 4 }]
  file = List.filled(8, ppm_file(1, 2, "abcdef")).join([])
  shots = shots_of(banner, file, plan, fps, views)
  expect plan.frame_ticks == 13 and shots.size == 8 * 2

  var start = 0
  for picture in 0..8 {
    while start * fps < picture * clock { start += plan.frame_ticks }
    taken = shots.filter(shot => shot.picture == picture).sorted_by(shot => shot.view)
    expect taken.map(shot => (shot.exposure.opens, Int(shot.exposure.length)))
      == [(start, 13), (start + 11, 4)]
    start += plan.frame_ticks
  }
}
