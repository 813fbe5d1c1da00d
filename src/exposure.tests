test "it matches a count of one tick at a time" (
  glows: List<(Bool, u8, u8, [u8; 37])>,
  opens: u8,
  length: u8,
) {
  var exposure = Exposure.new(2 * 6 * 37, opens, length)
  var expected = List.filled(2 * 6 * 37, u32(0))
  for (is_second, start, end, words) in glows.first_items(8) {
    group = Int(is_second)
    exposure.add(Glow { group, start, end }, words)
    for tick in Int(start)..Int(end) {
      if not (opens <= tick < Int(opens) + length) { continue }
      for light in 0..6 * 37 {
        expected[group * 6 * 37 + light] += (words[light % 37] >> (light / 37)) & 1
      }
    }
  }

  expect exposure.lit_ticks == expected
}
