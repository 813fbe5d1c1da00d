// Adds up the light that falls within a stretch of time, as an eye or a camera does.
import ./lights { lines }
import ./panels { Glow }

pub type Exposure {
  pub readonly opens: Int,
  pub readonly length: u32,
  pub readonly lit_ticks: List<u32>,  // for each light
}

pub fn Exposure.new(light_count: Size, opens: Int, length: u32) -> Exposure {
  Exposure { opens, length, lit_ticks: List.filled(light_count, u32(0)) }
}

pub fn Exposure.closes(self) -> Int { @opens + @length }

pub fn Exposure.add(edit self, glow: Glow, words: [u8]) {
  overlap = min(glow.end, @closes()) - max(glow.start, @opens)
  if overlap <= 0 { return }
  for line in 0..lines {
    start = (glow.group * lines + line) * words.size
    add_line(words, u8(1) << line, u32(overlap), edit @lit_ticks[start..start + words.size])
  }
}

simd fn add_line(words: [u8], line_bit: u8, ticks: u32, edit totals: [u32]) {
  require totals.size == words.size

  for at, word in words {
    totals[at] += if (word & line_bit) != 0 { ticks } else { 0 }
  }
}
