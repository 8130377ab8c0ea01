fn numbers(start: Int, end: Int) -> List<u32> { List.filled_by(end - start, i => u32(start + i)) }

// The share of lanes that agree, over many hashers.
fn mean_likeness(first: [u32], second: [u32]) -> F64 {
  var rng = random.new(1), total = 0
  for _ in 0..200 {
    hasher = Hasher(edit rng)
    total += hasher.sketch(first).likeness(hasher.sketch(second))
  }

  F64(total) / F64(200 * lanes)
}

test "equal sets agree in every lane, and sort together" (set: List<u32>, seed: u8) {
  var rng = random.new(seed)
  hasher = Hasher(edit rng)
  (forward, backward) = (hasher.sketch(set), hasher.sketch(set.reversed()))
  expect forward.likeness(backward) == lanes and forward.sort_key() == backward.sort_key()
}

// Consecutive numbers are both the usual input and the hardest for a weak hash.
test "likeness estimates the share of members that are in both sets" {
  shared = each(0, 20, 50, 80, 95)
  only_first = (100 - shared) / 2
  likeness = mean_likeness(numbers(0, only_first + shared), numbers(only_first, 100))
  expect (likeness - F64(shared) / 100.0).abs() < 0.04
}
