test "merging is the same as sorting both" (first: List<u8>, second: List<u8>) {
  (items, more) = (first.map(n => u32(n)).sorted(), second.map(n => u32(n)).sorted())
  var merged = copy items
  merge_into(edit merged, more, number => number)
  expect merged == (items + more).sorted()
}
