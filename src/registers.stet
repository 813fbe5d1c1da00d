// Simulates the shift registers of all the chains, which take a word each at every tick of a load.
//
// A load is stored with no filler, as if the chains were joined end to end, and the registers are
// in the same order. So the last chain's farthest word comes first, and the first chain's nearest
// comes last. A chain's own words take the load's last ticks, and it gets filler until then.

const filler: u8 = 0

pub type Registers {
  pub readonly sizes: List<u32>,  // how many words each chain holds
  pub readonly words: List<u8>,
}

pub fn Registers.new(sizes: [u32]) -> Registers {
  Registers { sizes, words: List.filled(sizes.sum(), u8(0)) }
}

// Goes on with a load for these ticks, out of those that it has `left`.
pub fn Registers.shift(edit self, load: [u8], left: Size, ticks: Size) {
  require load.size == @words.size, ticks <= left

  // A lone chain has no filler. Leaving it to the loop would slow a show by 7%.
  if @sizes.size == 1 and left <= load.size {
    shift_chain(edit @words, 0, load[load.size - left..][..ticks])
    return
  }

  var end = load.size
  for size in @sizes {
    own = load[end - min(left, size)..end - min(left - ticks, size)]
    shift_chain(edit @words[end - size..end], ticks - own.size, own)
    end -= size
  }
}

// Shifts in this much filler, and then the words.
fn shift_chain(edit chain: [u8], filler_count: Size, words: [u8]) {
  first_word = chain.size - words.size
  kept = max(first_word - filler_count, 0)
  chain.copy_items(chain.size - kept, 0, kept)
  if filler_count > 0 { chain[kept..first_word].fill(filler) }
  chain[first_word..].copy_from(words)
}
