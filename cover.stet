// A cover splits the links into bicliques, so that each link is in exactly one. The search moves
// from one cover to a smaller one, and the bicliques that end up saving space become the bundles.

import ./rows { Rows }

// Biclique i links each node of left.row(i) to each node of right.row(i), and both rows are sorted.
// One side has the shots and the other the assets, and the search swaps them as it goes.
pub type Cover {
  pub readonly left_count: Size,
  pub readonly right_count: Size,
  pub readonly left: Rows,
  pub readonly right: Rows,
}

// The words that a bundle takes in each direction: one for each member, and one for its row's
// start.
fn bundle_words(left_size: Size, right_size: Size) -> Int { left_size + right_size + 1 }

// Whether a biclique is smaller as a bundle than as loose links, which take a word each.
pub fn saves_space(left_size: Size, right_size: Size) -> Bool {
  bundle_words(left_size, right_size) < left_size * right_size
}

// The words that a biclique's links take in each direction, when they're stored the smaller way.
pub fn words(left_size: Size, right_size: Size) -> Int {
  min(bundle_words(left_size, right_size), left_size * right_size)
}

pub fn Cover.empty(left_count: Size, right_count: Size) -> Cover {
  Cover { left_count, right_count, left: Rows.new(), right: Rows.new() }
}

// A cover between the same nodes, with no bicliques yet.
pub fn Cover.blank(self) -> Cover { Cover.empty(@left_count, @right_count) }

pub fn Cover.count(self) -> Size { @left.count() }

// The words that all the links would take in each direction, if they were packed now.
pub fn Cover.total_words(self) -> Int {
  var total = 0
  for index in 0..@count() {
    total += words(@left.row(index).size, @right.row(index).size)
  }

  total
}

// Adds a biclique, unless it has no links.
pub fn Cover.push(edit self, left: [u32], right: [u32]) {
  if left.is_empty() or right.is_empty() { return }
  @left.push(left)
  @right.push(right)
}

fn Cover.push_rows(edit self, rows: Rows) {
  for node in 0..rows.count() { @push([u32(node)], rows.row(node)) }
}

pub fn Cover.flipped(take self) -> Cover {
  Cover { left_count, right_count, left, right } = take self
  Cover { left_count: right_count, right_count: left_count, left: right, right: left }
}

// Returns the bicliques that save space, and the links of the others as (right, left) pairs.
pub fn Cover.bundles_and_loose_links(self) -> (Cover, List<(u32, u32)>) {
  claim result.0.all_save_space()

  var bundles = @blank(), loose = List<(u32, u32)>()
  for index in 0..@count() {
    invariant bundles.all_save_space()

    left = @left.row(index)
    right = @right.row(index)
    if saves_space(left.size, right.size) {
      bundles.push(left, right)
    } else {
      for from in left {
        for to in right { loose.push((to, from)) }
      }
    }
  }

  (bundles, loose)
}

// Keeps the bicliques that save space, and gathers the other links into one for each left node.
pub fn Cover.regrouped(self) -> Cover {
  var (cover, loose) = @bundles_and_loose_links()
  by_right = Rows.grouped(loose, @right_count)
  cover.push_rows(by_right.transposed(@left_count))
  cover
}

// Each biclique has more links than it has members and a row's start. This doesn't call
// saves_space, so that a slip there is caught.
spec fn Cover.all_save_space(self) -> Bool {
  @left.count() == @right.count()
    and @left.has_no_spare_entries()
    and @right.has_no_spare_entries()
    and every index in 0..@left.count() {
      @left.row_size(index) * @right.row_size(index)
        > @left.row_size(index) + @right.row_size(index) + 1
    }
}
