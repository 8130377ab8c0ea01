part of general_search

// How many times the members have this link, with the right sides of the bicliques before `end`.
spec fn times_filed(cover: Cover, members: [(u32, u32)], end: Int, from: Int, to: Int) -> Int {
  claim if members.size == 0 { result == 0 }

  if end <= 0 { return 0 }
  times_filed(cover, members, end - 1, from, to)
    + times_in(members, from, end - 1) * cover.right.times(end - 1, to)
}

proof fn files_more(
  cover: Cover,
  before: [(u32, u32)],
  after: [(u32, u32)],
  first: Int,
  more: Int,
  end: Int,
  from: Int,
  to: Int,
) {
  require first >= 0
  require every index in 0..end {
    times_in(after, from, index)
      == times_in(before, from, index) + if index == first { more } else { 0 }
  }

  claim times_filed(cover, after, end, from, to)
    == times_filed(cover, before, end, from, to)
      + if first < end { more * cover.right.times(first, to) } else { 0 }

  if end > 0 {
    files_more(cover, before, after, first, more, end - 1, from, to)
  }
}

// How many of the marked bicliques before `end` have this link.
spec fn times_marked(cover: Cover, is_marked: [Bool], end: Int, from: Int, to: Int) -> Int {
  claim if every mark in is_marked { not mark } { result == 0 }

  if end <= 0 { return 0 }
  times_marked(cover, is_marked, end - 1, from, to)
    + if is_marked.get(end - 1) else false { cover.times_in(end - 1, from, to) } else { 0 }
}

proof fn marks_two(
  cover: Cover,
  is_marked: [Bool],
  first: Int,
  second: Int,
  end: Int,
  from: Int,
  to: Int,
) {
  require first != second, is_marked.get(first) == false, is_marked.get(second) == false

  spec after = is_marked.with_item_at(first, true).with_item_at(second, true)
  claim times_marked(cover, after, end, from, to)
    == times_marked(cover, is_marked, end, from, to)
      + (if first < end { cover.times_in(first, from, to) } else { 0 })
      + (if second < end { cover.times_in(second, from, to) } else { 0 })

  if end > 0 {
    marks_two(cover, is_marked, first, second, end - 1, from, to)
  }
}

spec fn are_distinct(candidates: [Candidate]) -> Bool {
  candidates.all_distinct(candidate => candidate.index)
}

spec fn Scratch.has_dealt(self, first: [u32], second: [u32]) -> Bool {
  @in_both.size + @only_first.size == first.size
    and @in_both.size + @only_second.size == second.size
    and every node: Int {
      occurrences(first, node) == occurrences(@in_both, node) + occurrences(@only_first, node)
        and occurrences(second, node)
          == occurrences(@in_both, node) + occurrences(@only_second, node)
    }
}

spec fn links_to(left: [u32], right: [u32], from: Int, to: Int) -> Int {
  claim result >= 0

  occurrences(left, from) * occurrences(right, to)
}

proof fn filed_grow(whole: Cover, members: [(u32, u32)], end: Int, later: Int) {
  require end <= later
  decreases later - end
  claim every from: Int {
    every to: Int {
      times_filed(whole, members, end, from, to) <= times_filed(whole, members, later, from, to)
    }
  }

  if later > end { filed_grow(whole, members, end, later - 1) }
}

// The marked bicliques from `start` to `end` have no more links than all of those.
proof fn marks_some(whole: Cover, is_marked: [Bool], start: Int, end: Int, from: Int, to: Int) {
  require 0 <= start <= end
  claim times_marked(whole, is_marked, end, from, to)
      - times_marked(whole, is_marked, start, from, to)
    <= whole.times_before(end, from, to) - whole.times_before(start, from, to)

  if end > start { marks_some(whole, is_marked, start, end - 1, from, to) }
}

proof fn is_star(by_asset: Rows, center: Int, shots: [u32]) {
  require 0 <= center < min(by_asset.count(), 1 << 32), shots == by_asset.row_or_empty(center)
  claim every shot: Int {
    every asset: Int {
      links = if asset == center { by_asset.times(asset, shot) } else { 0 }
      occurrences([u32(center)], asset) * occurrences(shots, shot) == links
        and occurrences(shots, shot) * occurrences([u32(center)], asset) == links
    }
  }
}
