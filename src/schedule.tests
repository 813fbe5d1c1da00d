import ./ranges { OneTo3, OneTo10, OneTo40 }

const club = Hardware {
  groups: 8,
  clock: 20_000_000,
  timing: Timing { load_ticks: 256, settle: 8 },
}

test "a schedule's length, worked by hand" {
  // Thirteen bits make 31 sweeps of 256 ticks, which then select, settle and latch, and 8 shorter
  // ones that wait for a load and latch.
  schedule = Schedule.new(club, 13, none)
  expect (schedule.slices, schedule.step_ticks) == (16, 1)
  expect schedule.frame_ticks == 8 * (31 * (256 + 1 + 8 + 1) + 8 * (256 + 1))
}

test "a depth is kept down to the last tick" {
  ticks = Schedule.new(club, 13, none).frame_ticks
  expect deepest(Hardware { ..club, clock: 200 * ticks }, 200, none)?.depth == 13
  expect deepest(Hardware { ..club, clock: 200 * ticks - 1 }, 200, none)?.depth == 12
}

test "a schedule's length on other hardware, worked by hand" {
  // Every flash fits in a load. There are seven sweeps of slices, and two of whole planes.
  long_chain = Hardware { groups: 3, clock: 1, timing: Timing { load_ticks: 1000, settle: 9 } }
  expect Schedule.new(long_chain, 5, none).frame_ticks == 3 * (7 + 2) * 1001

  // No load is ever waited for, since settling takes longer.
  slow_rows = Hardware { groups: 2, clock: 1, timing: Timing { load_ticks: 4, settle: 50 } }
  expect Schedule.new(slow_rows, 6, none).frame_ticks == 2 * (63 + (15 + 2) * (1 + 50 + 1))
}

test "a frame's length is known before its flashes are made" (
  groups: OneTo3,
  timing: Timing,
  depth: OneTo10,
) {
  (hardware, slice_limit) = (Hardware { groups, clock: 1, timing }, each(none, some(1), some(8)))
  expect frame_length(hardware, depth, slice_limit)
    == Schedule.new(hardware, depth, slice_limit).frame_ticks
}

test "the slowest and the fastest rates" {
  expect deepest(club, 1, none)?.depth == 16
  expect deepest(club, 8_600, none)?.depth == 1
  expect deepest(club, 9_727, none)?.depth == 1
  expect deepest(club, 9_728, none) is none
  expect deepest(club, 4_000_000_000, none) is none
}

test "short flashes are stretched to fill a load" {
  schedule = Schedule.new(club, 6, none)
  expect (schedule.slices, schedule.step_ticks) == (4, 247 / 8)
}

test "flashes are stretched in full, however little time the rate leaves" {
  // Five bits take nine sweeps of loads.
  for (spare, depth, step_ticks) in [
    (62, 5, 61),
    (60, 5, 61),
    (1, 5, 61),
    (0, 5, 61),
    (-1, 4, 123),
  ] {
    kept = deepest(Hardware { ..club, clock: 9 * 8 * 257 + spare }, 1, none)
    expect kept?.depth == depth and kept?.step_ticks == u32(step_ticks)
  }
}

fn automatic_slices(depth: Depth, load_ticks: u32) -> Int {
  Schedule.new(
    Hardware { groups: 1, clock: 1, timing: Timing { load_ticks, settle: 8 } },
    depth,
    none,
  ).slices
}

test automatic_slices {
  16, 256           => 128
  16, 257           => 64
  16, 512           => 64
  16, 513           => 32
  16, 4096          => 8
  16, 4097          => 4
  16, 1_000_000_000 => 4
  8, 1              => 128
  8, 2              => 64
  8, 3              => 32
  3, 1000           => 4
  2, 1000           => 2
  1, 1000           => 1
}

test "the user's number of slices is kept, as far as the top plane can be cut" {
  expect Schedule.new(club, 13, 1).slices == 1
  expect Schedule.new(club, 13, 64).slices == 64
  expect Schedule.new(club, 3, 1 << 62).slices == 4
}

fn club_with(shortest: Int) -> Hardware {
  Hardware { ..club, timing: Timing { ..club.timing, shortest } }
}

test "a step is lengthened to the shortest flash, and no further" {
  // Six bits fill their loads with steps of 30 ticks.
  for (shortest, step_ticks) in [(1, 30), (7, 30), (30, 30), (31, 31), (65_535, 65_535)] {
    expect Schedule.new(club_with(shortest), 6, 4).step_ticks == u32(step_ticks)
  }
}

test "a slice is the shortest plane that lasts as long as a load, once it's lengthened" {
  // A load is 256 ticks, and the top plane is 512 steps.
  for (shortest, slices) in [(1, 4), (3, 4), (4, 8), (7, 8), (8, 16), (255, 256), (256, 512)] {
    expect Schedule.new(club_with(shortest), 10, none).slices == slices
  }
}

test "the club's schedule with flashes of three ticks, worked by hand" {
  // Plane 7 is the first to outlast a load, at 384 ticks. Twelve bits make 31 sweeps of that, and 7
  // shorter ones. Thirteen would make 63, and take 212,968 ticks.
  twelve_bits = 8 * (31 * (384 + 1 + 8 + 1) + 7 * (256 + 1))
  kept = deepest(club_with(3), 20_000_000 / twelve_bits, none) else panic("one bit fits")
  expect (kept.depth, kept.slices, kept.step_ticks, kept.frame_ticks) == (12, 16, 3, twelve_bits)
  expect deepest(club_with(3), 20_000_000 / twelve_bits + 1, none)?.depth == 11
}

type ShortLoad = u32 where 1 <= it <= 300
type FrameBudget = Int where 1 <= it <= 8000

// A plain model. It returns the slices, the step and the ticks of one group's frame.
fn plain_frame(depth: Depth, slice_limit: Slices?, timing: Timing) -> (Int, Int, Int) {
  load = Int(timing.load_ticks)
  var slices = 1 << (depth - 1), steps = 1, step_ticks = Int(timing.shortest)
  while if slice_limit is some(most) {
    slices > most
  } else {
    slices > 4 and steps * step_ticks < load
  } {
    (slices, steps) = (slices / 2, steps * 2)
  }

  while steps * (step_ticks + 1) + 1 + timing.settle <= load { step_ticks += 1 }

  var ticks = 0
  for plane in 0..depth {
    flash = min(1 << plane, steps)
    ticks += (1 << plane) / flash * (max(load, flash * step_ticks + 1 + timing.settle) + 1)
  }

  (slices, step_ticks, ticks)
}

// Each depth whose frame fits in these ticks, with that frame.
fn plain_fits(slice_limit: Slices?, timing: Timing, ticks: Int) -> List<(Int, (Int, Int, Int))> {
  frames = List.filled_by(max_depth, at => (at + 1, plain_frame(at + 1, slice_limit, timing)))
  frames.filter(((_, frame)) => frame.2 <= ticks)
}

test "the schedule that's kept is a plain model's" (
  load_ticks: ShortLoad,
  settle: OneTo40,
  shortest: OneTo40,
  clock: FrameBudget,
) {
  timing = Timing { load_ticks, settle: u16(settle - 1), shortest }
  asked_slices = each(none, some(1), some(8), some(1 << 17))
  var slice_limit = asked_slices
  while slice_limit is some(count)
      and count > 1
      and not plain_fits(slice_limit, timing, clock).any(((_, frame)) => frame.0 == count) {
    slice_limit = count / 2
  }

  kept = deepest(Hardware { groups: 1, clock, timing }, 1, asked_slices)
  expect kept.map(plan => (Int(plan.depth), (plan.slices, Int(plan.step_ticks), plan.frame_ticks)))
    == plain_fits(slice_limit, timing, clock).last()
}

test "a shortest flash that's already met changes no signal" (
  groups: OneTo3,
  load_ticks: ShortLoad,
  settle: OneTo40,
  clock: FrameBudget,
) {
  (timing, asked_slices) =
    (Timing { load_ticks, settle: u16(settle - 1) }, each(none, some(1), some(8)))
  plain = deepest(Hardware { groups, clock, timing }, 1, asked_slices) else return
  for shortest in 1..=Int(plain.step_ticks) {
    cheap = Hardware { groups, clock, timing: Timing { ..timing, shortest } }
    kept = deepest(cheap, 1, asked_slices) else panic("the same depth fits")
    expect (kept.depth, kept.slices, kept.step_ticks)
      == (plain.depth, plain.slices, plain.step_ticks)
    expect kept.lead_in == plain.lead_in and kept.signals == plain.signals
  }
}
