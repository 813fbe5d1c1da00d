import ./banners
import ./images { ppm_file }
import ./lights
import ./ppm
import ./ranges { ZeroTo2, ZeroTo6 }
import ./wiring

// Plays the signals on a panel that's three pixels wide, with two groups and a settling time of 4.
// Group 0's load is [1, 2, 4], and group 1's is [8, 16, 32].
fn glows(frame: [Signal]) -> List<(Int, Int, Int, List<u8>)> {
  banner = wiring.parse("panel 3x4\ngroups 2\nclock 1\nsettle 4\nchain 1")
  diagonal: List<u8> = [1, 0, 0, 0, 1, 0, 0, 0, 1]
  file = ppm_file(3, 4, diagonal + List.filled(18, u8(0)) + diagonal, max_sample: 1)
  picture = planes.split(ppm.parse(file)[0], lights.sample_positions(banner), banner.hardware, 1)

  var chain = Panels.new(banner.hardware.timing, banner.chain_sizes(), now: 0)
  var seen = List<(Int, Int, Int, List<u8>)>()
  chain.play(
    frame,
    picture,
    picture,
    (glow, words) => seen.push((glow.group, glow.start, glow.end, copy words)),
  )
  seen
}

test "the latched words shine while the next are shifted in" {
  first: List<Signal> = [:load(0, 0), :wait(3), :latch, :load(0, 1), :unblank, :wait(5), :blank]
  second: List<Signal> = [:select(1), :wait(3), :latch, :unblank, :wait(2), :blank]
  expect glows(first + second) == [(0, 4, 9, [1, 2, 4]), (1, 14, 16, [8, 16, 32])]
}

test "a latch that comes too soon shows the picture out of place" {
  expect glows([:load(0, 0), :wait(3), :load(0, 1), :wait(2), :latch, :unblank, :wait(1)])
    == [(0, 6, 7, [4, 8, 16])]
}

test "unblanking before the last group has lost power shows a ghost row" {
  expect glows([:load(0, 1), :wait(3), :latch, :select(1), :wait(1), :unblank, :wait(9)])
    == [(1, 6, 15, [8, 16, 32]), (0, 6, 9, [8, 16, 32])]
}

test "changing rows without blanking shows one row's bits on another" {
  expect glows([:load(0, 0), :wait(3), :latch, :unblank, :select(1), :wait(2)])
    == [(0, 4, 5, [1, 2, 4]), (1, 5, 7, [1, 2, 4]), (0, 5, 7, [1, 2, 4])]
}

type DrawnSignal =
  | load(ZeroTo2)
  | load_next(ZeroTo2)
  | latch
  | select(ZeroTo2)
  | unblank
  | blank
  | wait(ZeroTo6)

fn DrawnSignal.signal(self) -> Signal {
  match self {
    :load(group) => :load(0, group)
    :load_next(group) => :load_next(0, group)
    :latch => :latch
    :select(group) => :select(group)
    :unblank => :unblank
    :blank => :blank
    :wait(ticks) => :wait(ticks)
  }
}

// What goes down each chain's data lines in a load. A stored load has the last chain's words first.
fn with_filler(load: [u8], sizes: [u32], timing: Timing) -> List<List<u8>> {
  List.filled_by(sizes.size, chain => {
    List.filled(timing.load_ticks - sizes[chain], u8(0))
      + load[sizes[chain + 1..].sum()..][..sizes[chain]]
  })
}

// The tick, the group and the words of all that's lit, worked out one tick at a time.
fn plain_glows(
  frame: [Signal],
  picture: Planes,
  next: Planes,
  sizes: [u32],
  timing: Timing,
) -> List<(Int, Int, List<u8>)> {
  var shifted = sizes.map(size => List.filled(size, u8(0))), latched = shifted.join([])
  var unsent = List<List<u8>>(), power_left = [0; 3], selected = 0, is_on = false, now = 0
  var lit = List<(Int, Int, List<u8>)>()
  for signal in frame {
    if signal is :load(plane, group) {
      unsent = with_filler(picture.load(plane, group), sizes, timing)
    }

    if signal is :load_next(plane, group) {
      unsent = with_filler(next.load(plane, group), sizes, timing)
    }

    if signal is :unblank | :blank { is_on = signal is :unblank }
    for _ in 0..signal.ticks() {
      for group in 0..3 {
        if is_on and (group == selected or power_left[group] > 0) {
          lit.push((now, group, latched))
        }

        power_left[group] = max(power_left[group] - 1, 0)
      }

      if signal is :latch { latched = shifted.reversed().join([]) }
      for chain, edit words in unsent {
        if not words.is_empty() { shifted[chain] = shifted[chain][1..] + [words.remove(0)] }
      }

      now += 1
    }

    if signal is :select(group) {
      power_left[selected] = timing.settle
      selected = group
    }
  }

  lit
}

test "any signals light what they would one tick at a time" (
  drawn: List<DrawnSignal>,
  settle: ZeroTo6,
) {
  chains = each("3x6\nchain 1", "1x6\nchain a1 b1 b2 b3 c1 c2", "2x6\nchain a1 a2 d1")
  banner = wiring.parse("groups 3\nclock 1\nsettle {settle}\npanel {chains}")
  file = banners.noise(banner, 1) + banners.noise(banner, 2)
  positions = lights.sample_positions(banner)
  loads = ppm.parse(file).map(picture => planes.split(picture, positions, banner.hardware, 1))
  frame = [Signal.unblank] + drawn.map(one => one.signal())

  var chain = Panels.new(banner.hardware.timing, banner.chain_sizes(), now: 0)
  var lit = List<(Int, Int, List<u8>)>()
  chain.play(frame, loads[0], loads[1], (glow, words) => {
    for tick in glow.start..glow.end { lit.push((tick, glow.group, copy words)) }
  })

  expect lit.sorted()
    == plain_glows(frame, loads[0], loads[1], banner.chain_sizes(), banner.hardware.timing)
}
