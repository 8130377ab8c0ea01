fn cover_of(lists: [List<u32>], right_count: Size) -> Cover {
  var rows = Rows.new()
  for list in lists { rows.push(list) }
  Cover.of_rows(rows, right_count)
}

fn bicliques(cover: Cover) -> List<(List<u32>, List<u32>)> {
  List.filled_by(cover.count(), i => (copy cover.left.row(i), copy cover.right.row(i)))
}

// Every link of every biclique, so one that's covered twice is listed twice.
fn links(cover: Cover) -> List<(u32, u32)> {
  bicliques(cover).flat_map(((left, right)) => left.flat_map(a => right.map(b => (a, b)))).sorted()
}

// Each number's bits say which right nodes a left node is linked to.
fn cover_of_masks(masks: [u8]) -> Cover {
  nodes = List.filled_by(8, node => u32(node))
  cover_of(masks.map(mask => nodes.filter(node => (mask >> node) & 1 == 1)), 8)
}

test "twins are merged, and nothing else" {
  merged = merge_twins(cover_of([[0, 2], [0, 1, 2], [], [0, 2]], 3))
  expect bicliques(merged) == [([0, 3], [0, 2]), ([1], [0, 1, 2])]
}

test "regrouping keeps a bundle, and breaks up a biclique that saves nothing" {
  merged = merge_twins(cover_of([[4, 5], [0, 1, 2, 3], [4, 5], [0, 1, 2, 3]], 6))
  expect bicliques(merged.regrouped()) == [([1, 3], [0, 1, 2, 3]), ([0], [4, 5]), ([2], [4, 5])]
}

test "each step leaves every link in exactly one biclique" (masks: List<u8>) {
  start = cover_of_masks(masks)
  merged = merge_twins(start)
  expect links(merged) == links(start)
  expect links(merged.regrouped()) == links(start)
  expect links(merged.flipped()) == links(start).map(((a, b)) => (b, a)).sorted()
}
