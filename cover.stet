// A cover splits the links into bicliques, so that each link is in exactly one. The search moves
// from one cover to a smaller one, and the bicliques that end up saving space become the bundles.

part proofs/cover

import ./lists { grid_total, occurrences }
import ./rows { Rows, times_in }
import ./shotgraph { max_count }

// Biclique i links each node of left.row(i) to each node of right.row(i), and both rows are sorted.
// One side has the shots and the other the assets, and the search swaps them as it goes.
pub type Cover {
  pub readonly left_count: Size,
  pub readonly right_count: Size,
  pub readonly left: Rows,
  pub readonly right: Rows,
}
  claim @left.count() == @right.count() and max(@left_count, @right_count) <= max_count
  claim @left.are_below(@left_count) and @right.are_below(@right_count)
  // No biclique is empty, so there are no more of them or their members than there are links.
  claim max(@left.count(), max(@left.entries.size, @right.entries.size))
    <= @links_before(@left.count())
    <= max_count

// The words that a bundle takes in each direction: one for each member, and one for its row's
// start.
fn bundle_words(left_size: Size, right_size: Size) -> Int { left_size + right_size + 1 }

// Whether a biclique is smaller as a bundle than as loose links, which take a word each.
pub fn saves_space(left_size: Size, right_size: Size) -> Bool {
  bundle_words(left_size, right_size) < left_size * right_size
}

// The words that a biclique's links take in each direction, when they're stored the smaller way.
pub fn words(left_size: Size, right_size: Size) -> Int {
  proved require left_size <= 2 * max_count, right_size <= max_count
  claim never panics
  claim 0 <= result <= left_size * right_size and result <= 3 * max_count + 1

  min(bundle_words(left_size, right_size), left_size * right_size)
}

pub fn Cover.empty(left_count: Size, right_count: Size) -> Cover {
  proved require max(left_count, right_count) <= max_count
  claim result.left_count == left_count
    and result.right_count == right_count
    and result.count() == 0

  Cover { left_count, right_count, left: Rows.new(), right: Rows.new() }
}

// A cover between the same nodes, with no bicliques yet.
pub fn Cover.blank(self) -> Cover { Cover.empty(@left_count, @right_count) }

pub fn Cover.count(self) -> Size { @left.count() }

// Returns a biclique's left and right nodes.
pub inline fn Cover.biclique(self, index: Size) -> ([u32], [u32]) {
  proved require index < @count()
  claim never panics
  claim result.0 == @left.row_or_empty(index) and result.1 == @right.row_or_empty(index)
  claim result.0.size <= max_count and result.1.size <= max_count

  (@left.row(index), @right.row(index))
}

// The words that all the links would take in each direction, if they were packed now.
pub fn Cover.total_words(self) -> Int {
  claim never panics
  claim 0 <= result <= max_count

  var total = 0
  for index in 0..@count() {
    invariant 0 <= total <= @links_before(index)

    proof links_grow(self, index + 1, @count())
    total += words(@left.row(index).size, @right.row(index).size)
  }

  total
}

// Adds a biclique, unless it has no links.
pub fn Cover.push(edit self, left: [u32], right: [u32]) {
  proved require @can_push(left, right)
  claim never panics
  claim @has_nodes_of(old self)
  claim every from: Int {
    every to: Int {
      @times(from, to)
        == (old self).times(from, to) + occurrences(left, from) * occurrences(right, to)
    }
  }

  claim if (old self).all_save_space() and is_worth_a_bundle(left.size, right.size) {
    @all_save_space()
  }

  if left.is_empty() or right.is_empty() { return }
  @left.push(left)
  @right.push(right)
  proof same_links(@left, @right, old self, (old self).count())
}

fn Cover.push_rows(edit self, links: Rows, whole: ProofOnly<Cover>) {
  proved require @has_nodes_of(whole), links.count() <= max_count
  proved require every from: Int {
    every to: Int {
      @times(from, to) + links.times(from, to) <= whole.times(from, to)
    }
  }

  claim never panics
  claim @has_nodes_of(old self)
  claim every from: Int {
    every to: Int {
      @times(from, to) == (old self).times(from, to) + links.times(from, to)
    }
  }

  for node in 0..links.count() {
    invariant @has_nodes_of(old self)
    invariant every from: Int {
      every to: Int {
        @times(from, to)
          == (old self).times(from, to) + if from < node { links.times(from, to) } else { 0 }
      }
    }

    proof has_room_in(self, [u32(node)], links.row(node), whole)
    @push([u32(node)], links.row(node))
  }
}

pub fn Cover.flipped(take self) -> Cover {
  claim result.left_count == @right_count and result.right_count == @left_count
  claim every from: Int {
    every to: Int { result.times(to, from) == @times(from, to) }
  }

  Cover { left_count, right_count, left, right } = take self
  flipped = Cover { left_count: right_count, right_count: left_count, left: right, right: left }

  flipped
}

// Returns the bicliques that save space, and the links of the others as (right, left) pairs.
pub fn Cover.bundles_and_loose_links(self) -> (Cover, List<(u32, u32)>) {
  claim never panics
  claim result.0.all_save_space() and result.0.has_nodes_of(self) and result.1.size <= max_count
  claim every from: Int {
    every to: Int {
      result.0.times(from, to) + times_in(result.1, to, from) == @times(from, to)
    }
  }

  var bundles = @blank(), loose = List<(u32, u32)>()
  for index in 0..@count() {
    invariant loose.size <= @links_before(index)
    invariant every from: Int {
      every to: Int {
        bundles.times(from, to) + times_in(loose, to, from) == @times_before(index, from, to)
      }
    }

    (left, right) = @biclique(index)
    if saves_space(left.size, right.size) {
      proof {
        times_grow(self, index + 1, @count())
        has_room_in(bundles, left, right, self)
      }

      bundles.push(left, right)
    } else {
      push_links(edit loose, left, right)
    }
  }

  (bundles, loose)
}

// Pushes a (right, left) pair for each of a biclique's links.
inline fn push_links(edit pairs: List<(u32, u32)>, left: [u32], right: [u32]) {
  claim pairs.size == old pairs.size + left.size * right.size
  claim every from: Int {
    every to: Int {
      times_in(pairs, to, from)
        == times_in(old pairs, to, from) + occurrences(left, from) * occurrences(right, to)
    }
  }

  for at, node in left {
    // The new pairs are the links of the left nodes so far.
    invariant every from: Int {
      every to: Int {
        times_in(pairs, to, from)
          == times_in(old pairs, to, from) + occurrences(left[..at], from) * occurrences(right, to)
      }
    }

    rows.push_pairs(edit pairs, right, node)
  }
}

// Keeps the bicliques that save space, and gathers the other links into one for each left node.
pub fn Cover.regrouped(self) -> Cover {
  claim never panics
  claim result.has_links_of(self)

  var (cover, loose) = @bundles_and_loose_links()
  proof {
    counts_links(self)
    rows.pairs_are_below(loose, @right_count, @left_count)
  }

  by_right = Rows.grouped(loose, @right_count)
  cover.push_rows(by_right.transposed(@left_count), proof_only(self))
  cover
}

// How many of the bicliques have this link.
pub spec fn Cover.times(self, from: Int, to: Int) -> Int {
  @times_before(@left.starts.size - 1, from, to)
}

pub spec fn Cover.times_before(self, end: Int, from: Int, to: Int) -> Int {
  claim result >= 0

  if end <= 0 {
    0
  } else {
    @times_before(end - 1, from, to) + @times_in(end - 1, from, to)
  }
}

pub spec fn Cover.times_in(self, index: Int, from: Int, to: Int) -> Int {
  claim result >= 0

  @left.times(index, from) * @right.times(index, to)
}

pub spec fn Cover.has_nodes_of(self, other: Cover) -> Bool {
  @left_count == other.left_count and @right_count == other.right_count
}

pub spec fn Cover.has_links_of(self, other: Cover) -> Bool {
  @has_nodes_of(other) and every from: Int {
    every to: Int { @times(from, to) == other.times(from, to) }
  }
}

pub spec fn Cover.all_save_space(self) -> Bool {
  every index in 0..@left.starts.size - 1 {
    is_worth_a_bundle(@left.row_or_empty(index).size, @right.row_or_empty(index).size)
  }
}

// It has more links than it has members and a row's start. This doesn't call saves_space, so that a
// slip there is caught.
pub spec fn is_worth_a_bundle(left_size: Int, right_size: Int) -> Bool {
  left_size * right_size > left_size + right_size + 1
}

pub spec fn Cover.is_within_counts(self) -> Bool {
  every from: Int {
    every to: Int {
      @times(from, to) == 0 or (from < @left_count and to < @right_count)
    }
  }
}

pub spec fn Cover.link_count(self) -> Int {
  grid_total(@left_count, @right_count, (from, to) => @times(from, to))
}

// The links of the bicliques before `end`.
pub spec fn Cover.links_before(self, end: Int) -> Int { links_between(@left, @right, end) }

spec fn links_between(left: Rows, right: Rows, end: Int) -> Int {
  if end <= 0 { return 0 }
  links_between(left, right, end - 1)
    + left.row_or_empty(end - 1).size * right.row_or_empty(end - 1).size
}

pub spec fn Cover.can_push(self, left: [u32], right: [u32]) -> Bool {
  left.size == 0
    or right.size == 0
    or (@links_before(@count()) + left.size * right.size <= max_count
      and (every node in left { node < @left_count })
      and every node in right { node < @right_count })
}

// A cover's links are within its counts, and its bicliques' sizes add up to them.
pub proof fn counts_links(cover: Cover) {
  claim cover.is_within_counts() and cover.link_count() == cover.links_before(cover.count())

  counts_links_before(cover, cover.count())
}

// There's room for a biclique if, with it, the cover still has only links that some whole has.
pub proof fn has_room(part: Cover, left: [u32], right: [u32], whole: fn(Int, Int) -> Int) {
  require grid_total(part.left_count, part.right_count, whole) <= max_count
  require every from: Int {
    every to: Int {
      part.times(from, to) + occurrences(left, from) * occurrences(right, to)
        <= if from < part.left_count and to < part.right_count { whole(from, to) } else { 0 }
    }
  }

  claim part.can_push(left, right)

  if left.size > 0 and right.size > 0 {
    prove every node in left { node < part.left_count } by {
      prove occurrences(left, node) * occurrences(right, right[0]) > 0
    }

    prove every node in right { node < part.right_count } by {
      prove occurrences(left, left[0]) * occurrences(right, node) > 0
    }

    counts_links(part)
    lists.biclique_total(left, right, part.left_count, part.right_count)
    lists.grids_add(
      part.left_count,
      part.right_count,
      (from, to) => part.times(from, to),
      (from, to) => occurrences(left, from) * occurrences(right, to),
      (from, to) => part.times(from, to) + occurrences(left, from) * occurrences(right, to),
    )
    lists.grid_is_at_most(
      part.left_count,
      part.right_count,
      (from, to) => part.times(from, to) + occurrences(left, from) * occurrences(right, to),
      whole,
    )
  }
}

pub proof fn has_room_in(part: Cover, left: [u32], right: [u32], whole: Cover) {
  require part.has_nodes_of(whole)
  require every from: Int {
    every to: Int {
      part.times(from, to) + occurrences(left, from) * occurrences(right, to)
        <= whole.times(from, to)
    }
  }

  claim part.can_push(left, right)

  counts_links(whole)
  has_room(part, left, right, (from, to) => whole.times(from, to))
}

pub proof fn times_grow(cover: Cover, end: Int, later: Int) {
  require end <= later
  decreases later - end
  claim every from: Int {
    every to: Int {
      cover.times_before(end, from, to) <= cover.times_before(later, from, to)
    }
  }

  if later > end { times_grow(cover, end, later - 1) }
}
