fn signature_of(assets: [u32]) -> Signature {
  var signature = Signature.new()
  for asset in assets { signature.add(hash(asset)) }
  signature
}

fn numbers(start: Int, end: Int) -> List<u32> { List.filled_by(end - start, i => u32(start + i)) }

test "the order of the assets and their repeats don't matter" (assets: List<u32>) {
  expect signature_of(assets.reversed() + assets) == signature_of(assets)
}

test "a shot with too few assets is never wide" (start: u16) {
  expect not signature_of(numbers(start, Int(start) + least_wide_size - 1)).is_wide()
  expect signature_of(numbers(start, Int(start) + 200)).is_wide()
}

// Consecutive numbers are both the usual input and the hardest for a weak hash.
test "likeness estimates the share of assets that both shots use" {
  shared = each(0, 100, 250, 400, 475)
  only_first = (500 - shared) / 2
  var total = 0
  for start in 0..100_000 by 1_000 {
    first = signature_of(numbers(start, start + only_first + shared))
    total += first.likeness(signature_of(numbers(start + only_first, start + 500)))
  }

  expect (F64(total) / F64(100 * lanes) - F64(shared) / 500.0).abs() < 0.04
}
