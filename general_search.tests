fn cover_of(lists: [List<u32>], right_count: Size) -> Cover {
  var cover = Cover.empty(lists.size, right_count)
  for node, list in lists { cover.push([u32(node)], list) }
  cover
}

fn bicliques(cover: Cover) -> List<(List<u32>, List<u32>)> {
  List.filled_by(cover.count(), i => (copy cover.left.row(i), copy cover.right.row(i)))
}

// Every link of every biclique, so one that's covered twice is listed twice.
fn links(cover: Cover) -> List<(u32, u32)> {
  bicliques(cover).flat_map(((left, right)) => left.flat_map(a => right.map(b => (a, b)))).sorted()
}

// Each number's bits say which right nodes a left node is linked to.
fn cover_of_masks(masks: [u8]) -> Cover {
  nodes = List.filled_by(8, node => u32(node))
  cover_of(masks.map(mask => nodes.filter(node => (mask >> node) & 1 == 1)), 8)
}

test "twins are merged, and nothing else" {
  merged = merge_twins(cover_of([[0, 2], [0, 1, 2], [], [0, 2]], 3))
  expect bicliques(merged) == [([0, 3], [0, 2]), ([1], [0, 1, 2])]
}

test "regrouping keeps a bundle, and breaks up a biclique that saves nothing" {
  merged = merge_twins(cover_of([[4, 5], [0, 1, 2, 3], [4, 5], [0, 1, 2, 3]], 6))
  expect bicliques(merged.regrouped()) == [([1, 3], [0, 1, 2, 3]), ([0], [4, 5]), ([2], [4, 5])]
}

test "each step leaves every link in exactly one biclique" (masks: List<u8>) {
  start = cover_of_masks(masks)
  merged = merge_twins(start)
  expect links(merged) == links(start)
  expect links(merged.regrouped()) == links(start)
  expect links(merged.flipped()) == links(start).map(((a, b)) => (b, a)).sorted()
}

test "a merge keeps what each biclique didn't share" {
  start = cover_of([[0, 1, 2, 3, 4], [1, 2, 3, 4, 5]], 6)
  var merged = start.blank(), scratch = Scratch {}
  expect try_merge(start, 1, 0, edit merged, edit scratch)
  expect bicliques(merged) == [([0, 1], [1, 2, 3, 4]), ([1], [5]), ([0], [0])]
}

test "a merge that would only break even isn't made" {
  start = cover_of([[0, 1, 2, 3], [1, 2, 3, 4]], 5)
  var merged = start.blank(), scratch = Scratch {}
  expect not try_merge(start, 0, 1, edit merged, edit scratch)
  expect merged.count() == 0
}

// With a least likeness of 0, even bicliques that have nothing in common are tried as partners.
test "a round keeps the links and never costs space" (masks: List<u8>, seed: u8) {
  start = cover_of_masks(masks)
  var cover = copy start, rng = random.new(seed)
  for _ in 0..4 {
    size = cover.total_words()
    cover = merge_alike(cover, Hasher(edit rng), 0).flipped()
    expect cover.total_words() <= size
    expect bicliques(cover).all(((left, right)) => left.is_sorted() and right.is_sorted())
  }

  expect links(cover) == links(start)
}
