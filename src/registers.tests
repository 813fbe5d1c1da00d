import ./ranges { ZeroTo7 }

type ChainSize = u32 where 1 <= it <= 6

test "a shorter chain gets filler first, which falls off its far end" {
  // The first chain's words are 1, 2, 3 and 4, and the second's are 8 and 9.
  load: List<u8> = [8, 9, 1, 2, 3, 4]
  var registers = Registers.new([4, 2])
  registers.shift(load, left: 4, ticks: 4)
  expect registers.words == load

  registers.shift(load, left: 4, ticks: 1)
  expect registers.words == [9, 0, 2, 3, 4, 1]
  registers.shift(load, left: 3, ticks: 2)
  expect registers.words == [0, 8, 4, 1, 2, 3]
  registers.shift(load, left: 1, ticks: 1)
  expect registers.words == load
}

test "any chains shift as they would one tick at a time" (
  sizes: List<ChainSize>,
  pauses: List<ZeroTo7>,
) {
  longest = Int(sizes.max() else return)
  var registers = Registers.new(sizes.map(size => u32(size)))
  var chains = sizes.map(size => List.filled(size, u8(0)))
  var load = List<u8>(), unsent = List<List<u8>>(), left = 0
  for at, pause in pauses {
    // A pause of 0 begins another load, even if this one isn't finished.
    if left == 0 or pause == 0 {
      own = List.filled_by(sizes.size, chain => {
        List.filled_by(sizes[chain], word => u8(1 + (50 * at + 6 * chain + word) % 255))
      })

      load = own.reversed().join([])
      unsent = own.map(words => List.filled(longest - words.size, u8(0)) + words)
      left = longest
    }

    ticks = min(pause, left)
    registers.shift(load, left, ticks)
    left -= ticks
    for _ in 0..ticks {
      for chain in 0..sizes.size {
        chains[chain] = chains[chain][1..] + [unsent[chain].remove(0)]
      }
    }

    expect registers.words == chains.reversed().join([])
    expect left > 0 or registers.words == load
  }
}
