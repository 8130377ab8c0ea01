part of cover

proof fn counts_links_before(cover: Cover, end: Int) {
  spec (lefts, rights) = (cover.left_count, cover.right_count)
  claim cover.links_before(end)
    == grid_total(lefts, rights, (from, to) => cover.times_before(end, from, to))
  claim every from: Int {
    every to: Int {
      cover.times_before(end, from, to) == 0 or (from < lefts and to < rights)
    }
  }

  if end > 0 {
    counts_links_before(cover, end - 1)
    rows.entries_are_below(cover.left, lefts)
    rows.entries_are_below(cover.right, rights)
    (left, right) = (cover.left.row_or_empty(end - 1), cover.right.row_or_empty(end - 1))
    lists.biclique_total(left, right, lefts, rights)
    lists.grids_add(
      lefts,
      rights,
      (from, to) => cover.times_before(end - 1, from, to),
      (from, to) => occurrences(left, from) * occurrences(right, to),
      (from, to) => cover.times_before(end, from, to),
    )
  }
}

proof fn links_grow(cover: Cover, end: Int, later: Int) {
  require end <= later
  decreases later - end
  claim cover.links_before(end) <= cover.links_before(later)

  if later > end { links_grow(cover, end, later - 1) }
}

proof fn same_links(left: Rows, right: Rows, cover: Cover, end: Int) {
  require every index in 0..end {
    left.row_or_empty(index) == cover.left.row_or_empty(index)
      and right.row_or_empty(index) == cover.right.row_or_empty(index)
  }

  claim links_between(left, right, end) == cover.links_before(end)
}
