fn plain_positions(words: [u64]) -> List<u32> {
  List
    .filled_by(64 * words.size, at => u32(at))
    .filter(at => (words[at / 64] >> (at % 64)) & 1 == 1)
}

test "the set bits are listed in order" (words: List<u64>) {
  expect positions(words, at => at) == plain_positions(words)
  expect count(words) == plain_positions(words).size
}

test "the numbers at the set bits are picked" (words: List<u64>) {
  numbers = List.filled_by(64 * words.size, at => u32(0xffff_ffff - 3 * at))
  expect picked(words, numbers, number => number) == plain_positions(words).map(at => numbers[at])
}

test "flags become bits" (words: [u64; 3], size: u8) {
  kept = plain_positions(words).filter(at => at < size)
  flags = List.filled_by(size, at => kept.has(u32(at)))
  expect plain_positions(of_flags(flags)) == kept
}

// The second mask makes the first one sparse, so that both ways of visiting are tried.
test "the numbers at the set bits are visited and flagged" (first: u64, second: u64) {
  mask = each(first, first & second & second.rotate_left(7), ~first)
  numbers = List.filled_by(64, at => u32(2 * at + 1))
  expected = plain_positions([mask]).map(at => numbers[at])

  var visited = List<u32>(), flags = List.filled(128, false)
  each_picked(mask, numbers, number => visited.push(number))
  if mask != 0 { flag_picked(mask, numbers, edit flags) }
  expect visited == expected and plain_positions(of_flags(flags)) == expected
}
