import ./images { gray_ppm }
import ./ranges { OneTo4, OneTo6 }
import ./schedule { Hardware }
import ./show { View }
import ./signals { Shortest, Timing }
import ./slicing { Depth, GroupCount }
import ./wiring

type ShutterTicks = Int where 1 <= it <= 400

fn compare_with_every_photo(groups: Int, depth: Depth, slice_limit: Int, settle: Int, length: Int) {
  banner = wiring.parse("panel 9x{2 * groups}\ngroups {groups}\nclock 1\nsettle {settle}\nchain 1")
  white = gray_ppm(9, 2 * groups, 1, max_sample: 1)
  plan = Schedule.new(banner.hardware, depth, slice_limit)
  views = List.filled_by(plan.frame_ticks, delay => View {
    name: "",
    opening: :after(delay),
    length: u32(length),
  })

  var darkest_at = List.filled(views.size, 0)
  for shot in show.shots_of(banner, white, plan, 1, views) {
    darkest_at[shot.view] = shot.exposure.lit_ticks.min() else panic("there are lights")
  }

  least = darkest_at.min() else panic("a frame has ticks")
  expect white_percent(plan, u32(length))
    == 100 * least * plan.frame_ticks / (length * plan.full_ticks())

  timetable = Timetable.new(plan)
  lit_counts = List.filled(groups, List.filled(depth, u32(1)))
  expect timetable.darkest(lit_counts, u32(length))?.delay == darkest_at.find(least)
  for latest in 0..plan.frame_ticks {
    expect timetable.darkest(lit_counts, u32(length), latest)?.delay
      == darkest_at[..latest + 1].find_min_by(ticks => ticks)
  }
}

test "it finds the worst of the photos taken at every tick" (
  groups: OneTo6,
  depth: OneTo4,
  slice_bits: OneTo4,
  settle: OneTo4,
  length: ShutterTicks,
) {
  compare_with_every_photo(groups, depth, 1 << (slice_bits - 1), settle, length)
}

test "the darkest group needn't be the first" {
  compare_with_every_photo(2, 5, 1, 0, 21)
  compare_with_every_photo(2, 4, 1, 2, 61)
}

test "the darkest group can be the last of many" { compare_with_every_photo(8, 4, 1, 1, 83) }

const club = Hardware {
  groups: 8,
  clock: 20_000_000,
  timing: Timing { load_ticks: 256, settle: 8 },
}

test "at 1/1000 s, whole flashes leave rows black, and sliced ones don't" {
  expect white_percent(Schedule.new(club, 13, 1), 20_000) == 0
  expect white_percent(Schedule.new(club, 13, none), 20_000) >= 80
}

test "a shutter that's open for a quarter of a frame always finds every row lit" {
  plan = Schedule.new(club, each(6..=16), none)
  expect white_percent(plan, u32(plan.frame_ticks / 4)) >= 40
}

test "a shutter that's open for whole frames sees no band" {
  plan = Schedule.new(club, 11, none)
  expect white_percent(plan, u32(each(1, 3) * plan.frame_ticks)) == 100
}

type LongLoad = u32 where 1 <= it <= 100_000

// The spec gives no figure. A shutter can miss one slice of the three that it catches on average,
// or in a quarter of a frame, one of two. These floors are a little under that.
fn expect_no_dark_band(groups: GroupCount, timing: Timing, deepest: Depth) {
  load = Int(timing.load_ticks)

  // A short load makes for many slices, so this keeps them to 64.
  depth = min(deepest, (load / timing.shortest).bit_width() + 6)
  plan = Schedule.new(Hardware { groups, clock: 1, timing }, depth, none)

  // Bands don't get worse with depth: eight sweeps of the longest slices are always enough.
  slice_ticks = max(2 * load, timing.shortest)
  expect white_percent(plan, u32(8 * groups * (slice_ticks + timing.settle + 2))) >= 60
  if depth >= 3 { expect white_percent(plan, u32(plan.frame_ticks / 4)) >= 40 }
}

test "on any hardware, the automatic slices leave no dark band" (
  groups: GroupCount,
  load_ticks: LongLoad,
  settle: u16,
  deepest: Depth,
) {
  expect_no_dark_band(groups, Timing { load_ticks, settle }, deepest)
}

test "lengthened flashes leave no dark band either" (
  groups: GroupCount,
  load_ticks: LongLoad,
  settle: u16,
  shortest: Shortest,
  deepest: Depth,
) {
  expect_no_dark_band(groups, Timing { load_ticks, settle, shortest }, deepest)
}

test "at 1/1000 s, a shortest flash of 16 ticks leaves no row black" {
  // Slices of plane 8 would last for sixteen loads, and a sweep of them for over 1/1000 s.
  cheap = Hardware { ..club, timing: Timing { ..club.timing, shortest: 16 } }
  expect white_percent(Schedule.new(cheap, 11, 4), 20_000) == 0
  expect white_percent(Schedule.new(cheap, 11, none), 20_000) >= 80
}

test "slow rows can cost a photo one slice in three" {
  slow_rows = Hardware { groups: 2, clock: 1, timing: Timing { load_ticks: 7101, settle: 28_271 } }
  expect white_percent(Schedule.new(slow_rows, 16, none), 679_600) == 69
}

test "a long chain's bands, at each depth" {
  long_chain = Hardware {
    groups: 16,
    clock: 1,
    timing: Timing { load_ticks: each(u32(257), 1024), settle: 8 },
  }

  plan = Schedule.new(long_chain, each(10..=16), none)
  expect white_percent(plan, 8 * 16 * 1024) >= 70
}
