test "a frame of two flashes, worked by hand" {
  flashes = [Flash { plane: 3, group: 0, ticks: 8 }, Flash { plane: 0, group: 1, ticks: 1 }]
  timing = Timing { load_ticks: 16, settle: 2 }
  expect lead_in(flashes[0], timing) == [:load_next(3, 0), :select(0), :wait(15), :latch]
  expect drive(flashes, timing) == [
    :load(0, 1),
    :unblank,
    :wait(8),
    :blank,
    :select(1),
    :wait(7),
    :latch,
    :load_next(3, 0),
    :unblank,
    :wait(1),
    :blank,
    :select(0),
    :wait(14),
    :latch,
  ]
}

test "a load takes no time of its own while a flash shines" (
  load_ticks: u8,
  settle: u8,
  ticks: u8,
) {
  timing = Timing { load_ticks, settle }
  flash = Flash { plane: 0, group: 0, ticks }
  one = drive([flash], timing).sum(signal => signal.ticks())
  two = drive([flash, flash], timing).sum(signal => signal.ticks())
  expect one == max(Int(load_ticks), Int(ticks) + 1 + settle) + 1 and two == 2 * one
}
