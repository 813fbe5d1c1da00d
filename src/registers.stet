// Simulates the shift registers of all the chains, which take a word each at every tick of a load.
//
// A load is stored with no filler, as if the chains were joined end to end, and the registers are
// in the same order. So the last chain's farthest word comes first, and the first chain's nearest
// comes last. A chain's own words take the load's last ticks, and it gets filler until then.

const filler: u8 = 0

pub type Registers {
  pub readonly sizes: List<u32>,  // how many words each chain holds
  pub readonly words: List<u8>,
}
  claim @words.size == @sizes.sum()

// Whether each chain has its own words of this load so far, `left` places short of where they
// belong. That says nothing of a chain that's still getting filler.
pub spec fn Registers.is_on_course(self, load: [u8], left: Int) -> Bool {
  every chain, size in @sizes {
    is_short_by(@words, load, @sizes[chain + 1..].sum(), size, left)
  }
}

spec fn is_short_by(words: [u8], load: [u8], start: Int, size: Int, left: Int) -> Bool {
  every at in start + left..start + size { words.get(at) == load.get(at - left) }
}

pub fn Registers.new(sizes: [u32]) -> Registers {
  claim result.sizes == sizes

  Registers { sizes, words: List.filled(sizes.sum(), u8(0)) }
}

// Goes on with a load for these ticks, out of those that it has `left`.
pub fn Registers.shift(edit self, load: [u8], left: Size, ticks: Size) {
  require load.size == @words.size, ticks <= left
  proved require @is_on_course(load, left)
  claim @sizes == old @sizes and @is_on_course(load, left - ticks)

  // A finished load leaves each word in its own place, so no filler is left to light anything.
  claim if ticks == left { @words == load }

  // A lone chain has no filler. Leaving it to the loop would slow a show by 7%.
  if @sizes.size == 1 and left <= load.size {
    shift_chain(edit @words, 0, load[load.size - left..][..ticks])
    return
  }

  var end = load.size
  for chain, size in @sizes {
    invariant end == @sizes[chain..].sum() and @words.size == load.size
    invariant every at in 0..end { @words[at] == (old @words)[at] }
    invariant every done in 0..chain {
      is_short_by(@words, load, @sizes[done + 1..].sum(), @sizes[done], left - ticks)
    }

    invariant if ticks == left {
      every at in end..load.size { @words[at] == load[at] }
    }

    own = load[end - min(left, size)..end - min(left - ticks, size)]
    shift_chain(edit @words[end - size..end], ticks - own.size, own)
    end -= size
  }
}

// Shifts in this much filler, and then the words.
fn shift_chain(edit chain: [u8], filler_count: Size, words: [u8]) {
  claim every at, word in words { chain[chain.size - words.size + at] == word }
  claim every at in 0..chain.size - filler_count - words.size {
    chain[at] == (old chain)[at + filler_count + words.size]
  }

  first_word = chain.size - words.size
  kept = max(first_word - filler_count, 0)
  chain.copy_items(chain.size - kept, 0, kept)
  if filler_count > 0 { chain[kept..first_word].fill(filler) }
  chain[first_word..].copy_from(words)
}
