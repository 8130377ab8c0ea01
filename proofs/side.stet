part of side

// Packing

// The bundles and the loose links only have nodes that are within the counts.
spec fn are_within_counts(bundles: Cover, loose: [(u32, u32)]) -> Bool {
  bundles.left.are_below(bundles.left_count)
    and bundles.right.are_below(bundles.right_count)
    and every node: Int {
      every target: Int {
        times_in(loose, target, node) == 0
          or (node < bundles.left_count and target < bundles.right_count)
      }
    }
}

spec fn is_split(cover: Cover, bundles: Cover, loose: [(u32, u32)]) -> Bool {
  bundles.has_nodes_of(cover) and every from: Int {
    every to: Int {
      bundles.times(from, to) + times_in(loose, to, from) == cover.times(from, to)
    }
  }
}

proof fn splits_within_counts(whole: Cover, bundles: Cover, loose: [(u32, u32)]) {
  require is_split(whole, bundles, loose)
  claim are_within_counts(bundles, loose)

  counts_links(whole)
}

// How many times a row should have an entry, once the bundles before `end` are packed.
spec fn times_packed(loose: [(u32, u32)], bundles: Cover, end: Int, row: Int, entry: Int) -> Int {
  (own_bundle, named_bundle) = (row - bundles.left_count, entry - bundles.right_count)
  times_in(loose, entry, row)
    + (if 0 <= own_bundle < end { bundles.right.times(own_bundle, entry) } else { 0 })
    + (if 0 <= named_bundle < end { bundles.left.times(named_bundle, row) } else { 0 })
}

spec fn has_bundles_before(
  entries: [(u32, u32)],
  loose: [(u32, u32)],
  bundles: Cover,
  end: Int,
) -> Bool {
  every row: Int {
    every entry: Int {
      times_in(entries, entry, row) == times_packed(loose, bundles, end, row, entry)
    }
  }
}

spec fn is_packed(packed: Rows, loose: [(u32, u32)], bundles: Cover) -> Bool {
  are_within_counts(bundles, loose)
    and packed.count() == bundles.left_count + bundles.count()
    and every row: Int {
      every entry: Int {
        packed.times(row, entry) == times_packed(loose, bundles, bundles.count(), row, entry)
      }
    }
}

proof fn packs_within_counts(packed: Rows, loose: [(u32, u32)], bundles: Cover) {
  require is_packed(packed, loose, bundles)
  claim every row: Int {
    every entry in packed.row_or_empty(row) {
      entry < bundles.right_count + if row < bundles.left_count { bundles.count() } else { 0 }
    }
  } by {
    prove packed.times(row, entry) > 0
  }
}

spec fn Side.is_packed_from(self, loose: [(u32, u32)], bundles: Cover) -> Bool {
  @node_count == bundles.left_count
    and @target_count == bundles.right_count
    and is_packed(@rows, loose, bundles)
}

proof fn packs_bundles(
  side: Side,
  loose: [(u32, u32)],
  bundles: Cover,
  end: Int,
  node: Int,
  target: Int,
) {
  require side.is_packed_from(loose, bundles), end <= bundles.count()
  claim bundles.times_before(end, node, target)
    == if 0 <= node < side.node_count and 0 <= target < side.target_count {
      side.times_bundled(side.rows.row_or_empty(node), target, end)
    } else {
      0
    }

  if end > 0 {
    packs_bundles(side, loose, bundles, end - 1, node, target)
    if 0 <= node < side.node_count and 0 <= target < side.target_count {
      prove side.rows.times(node, side.target_count + end - 1) == bundles.left.times(end - 1, node)
      prove side.rows.times(side.node_count + end - 1, target)
        == bundles.right.times(end - 1, target)
    }
  }
}

proof fn packs_exactly(side: Side, loose: [(u32, u32)], bundles: Cover) {
  require side.is_packed_from(loose, bundles)
  claim every node: Int {
    every target: Int {
      side.times(node, target) == bundles.times(node, target) + times_in(loose, target, node)
    }
  } by {
    packs_bundles(side, loose, bundles, bundles.count(), node, target)
  }
}

proof fn packs_savings(side: Side, loose: [(u32, u32)], bundles: Cover) {
  require side.is_packed_from(loose, bundles), bundles.all_save_space()
  claim side.all_save_space()

  rows.entries_are_below(bundles.left, side.node_count)
  rows.entries_are_below(bundles.right, side.target_count)
  prove every bundle in 0..bundles.count() {
    total_below(side.node_count, node => side.times_in_bundle(node, bundle))
      == bundles.left.row_or_empty(bundle).size
  } by {
    lists.size_is_total(bundles.left.row_or_empty(bundle), side.node_count)
    prove every node in 0..side.node_count {
      side.times_in_bundle(node, bundle) == bundles.left.times(bundle, node)
    }
  }

  prove every bundle in 0..bundles.count() {
    side.bundle(bundle).size == bundles.right.row_or_empty(bundle).size
  } by {
    lists.size_is_total(bundles.right.row_or_empty(bundle), side.target_count)
    lists.size_is_total(side.bundle(bundle), side.target_count)
  }
}

proof fn counts_loose_links(loose: [(u32, u32)], lefts: Int, rights: Int) {
  require every pair in loose { pair.1 < lefts and pair.0 < rights }
  claim loose.size == grid_total(lefts, rights, (from, to) => times_in(loose, to, from))

  if loose.last() is some(last) {
    earlier = loose[..loose.size - 1]
    counts_loose_links(earlier, lefts, rights)
    lists.biclique_total([last.1], [last.0], lefts, rights)
    lists.grids_add(
      lefts,
      rights,
      (from, to) => times_in(earlier, to, from),
      (from, to) => occurrences([last.1], from) * occurrences([last.0], to),
      (from, to) => times_in(loose, to, from),
    )
  }
}

proof fn splits_link_count(cover: Cover, bundles: Cover, loose: [(u32, u32)]) {
  require is_split(cover, bundles, loose), are_within_counts(bundles, loose)
  claim cover.link_count() == loose.size + bundles.links_before(bundles.count())

  prove every pair in loose { times_in(loose, pair.0, pair.1) > 0 }

  counts_loose_links(loose, cover.left_count, cover.right_count)
  counts_links(bundles)
  lists.grids_add(
    cover.left_count,
    cover.right_count,
    (from, to) => bundles.times_before(bundles.count(), from, to),
    (from, to) => times_in(loose, to, from),
    (from, to) => cover.times(from, to),
  )
}

// Reversing

spec fn Side.times_kept(self, left_out: [Bool], row: Int, entry: Int) -> Int {
  if (left_out.get(row) else false) and entry < @target_count { 0 } else { @rows.times(row, entry) }
}

spec fn Side.keeps(self, kept: Rows, left_out: [Bool]) -> Bool {
  every row in 0..left_out.size {
    every entry: Int { kept.times(row, entry) == @times_kept(left_out, row, entry) }
  }
}

spec fn Side.loose_count(self, left_out: [Bool]) -> Int {
  is_left_out = left_out.last() else return 0
  @loose_count(left_out[..left_out.size - 1])
    + if is_left_out { @loose(left_out.size - 1).size } else { 0 }
}

proof fn counts_left_out(side: Side, left_out: [Bool], end: Int, is_left_out: fn(Int) -> Bool) {
  require 0 <= end <= left_out.size
  require every node in 0..left_out.size {
    left_out[node] == (node < side.node_count and is_left_out(node))
  }

  claim side.loose_count(left_out[..end])
    == total_below(min(end, side.node_count), node => if is_left_out(node) {
      side.loose(node).size
    } else {
      0
    })

  if end > 0 { counts_left_out(side, left_out, end - 1, is_left_out) }
}

spec fn Side.is_reversed(self, reversed: Rows, node_count: Int, left_out: [Bool]) -> Bool {
  reversed.count() == node_count + @bundle_count()
    and (every row in @node_count..left_out.size { not left_out[row] })
    and (every row: Int {
      every entry: Int {
        reversed.times(entry, row) == @times_kept(left_out, row, entry)
      }
    })
    and (node_count == @target_count or (node_count == 0 and reversed.entries.size == 0))
}

proof fn times_are_within_counts(side: Side) {
  claim every row: Int {
    every entry: Int {
      if side.rows.times(row, entry) > 0 {
        0 <= row < side.rows.count()
          and 0
            <= entry
            < side.target_count + if row < side.node_count { side.bundle_count() } else { 0 }
      }
    }
  }
}

proof fn reverses_within_counts(side: Side, reversed: Rows, node_count: Int, left_out: [Bool]) {
  require side.is_reversed(reversed, node_count, left_out)
  claim every row: Int {
    every entry in reversed.row_or_empty(row) {
      entry < side.node_count + if row < node_count { side.bundle_count() } else { 0 }
    }
  } by {
    prove reversed.times(row, entry) > 0
  }
}

proof fn reverses_bundles(
  side: Side,
  other: Side,
  left_out: [Bool],
  end: Int,
  node: Int,
  target: Int,
) {
  require side.is_reversed(other.rows, other.node_count, left_out),
    other.target_count == side.node_count
  require 0 <= node < side.node_count, 0 <= target < side.target_count
  claim side.times_bundled(side.rows.row_or_empty(node), target, end)
    == other.times_bundled(other.rows.row_or_empty(target), node, end)

  if end > 0 {
    reverses_bundles(side, other, left_out, end - 1, node, target)
    prove other.rows.times(side.target_count + end - 1, node)
      == side.rows.times(node, side.target_count + end - 1)
    prove other.rows.times(target, side.node_count + end - 1)
      == side.rows.times(side.node_count + end - 1, target)
  }
}

proof fn reverses_exactly(side: Side, other: Side, left_out: [Bool]) {
  require side.is_reversed(other.rows, other.node_count, left_out),
    other.target_count == side.node_count
  require left_out.size >= side.node_count
  claim other.has_bundles_of(side)
  claim every node in 0..side.node_count {
    every target: Int {
      other.times(target, node)
          + (if left_out[node] { occurrences(side.loose(node), target) } else { 0 })
        == side.times(node, target)
    }
  } by {
    if 0 <= target < side.target_count {
      reverses_bundles(side, other, left_out, side.bundle_count(), node, target)
    }
  }

  rows.has_no_entries(other.rows)
}

// Reading

proof fn bundles_one_more(side: Side, entries: [u32], entry: u32, target: Int, end: Int) {
  claim side.times_bundled(entries + [entry], target, end)
    == side.times_bundled(entries, target, end)
      + if 0 <= entry - side.target_count < end {
        occurrences(side.bundle(entry - side.target_count), target)
      } else {
        0
      }

  if end > 0 { bundles_one_more(side, entries, entry, target, end - 1) }
}

proof fn expands(side: Side, entries: [u32], target: Int) {
  claim occurrences(side.expanded(entries), target)
    == if 0 <= target < side.target_count {
      occurrences(entries, target) + side.times_bundled(entries, target, side.bundle_count())
    } else {
      0
    }

  if entries.last() is some(last) {
    earlier = entries[..entries.size - 1]
    expands(side, earlier, target)
    bundles_one_more(side, earlier, last, target, side.bundle_count())
    prove entries == earlier + [last]
  }
}

proof fn expands_to_itself(side: Side, entries: [u32]) {
  require every entry in entries { entry < side.target_count }
  claim side.expanded(entries) == entries
}

proof fn loose_come_first(side: Side, end: Int, is_counted: fn(Int) -> Bool) {
  require 0 <= end <= side.node_count
  claim total_below(end, node => if is_counted(node) { side.loose(node).size } else { 0 })
    <= side.rows.starts[end]

  if end > 0 { loose_come_first(side, end - 1, is_counted) }
}

proof fn weighs_less(side: Side, entries: [u32], end: Int, weights: [u32]) {
  require 0 <= end <= entries.size
  claim 0
    <= weight_of(side.expanded(entries[..end]), weights)
    <= weight_of(side.expanded(entries), weights)
}

// Looking up

proof fn finds_bundled(side: Side, entries: [u32], target: Int, end: Int) {
  claim (side.times_bundled(entries, target, end) > 0) == any entry in entries {
    side.target_count <= entry < side.target_count + end
      and side.rows.times(side.node_count + entry - side.target_count, target) > 0
  }

  if end > 0 { finds_bundled(side, entries, target, end - 1) }
}
