// One direction of the links that aren't in blocks: from shots to their assets, or from assets to
// their shots.

import sorted/numbers

import ./cover { Cover }
import ./rows { Rows }

// There's a row for each node, and then a row for each bundle. An entry below target_count is a
// target, and the entry target_count + b stands for all the targets in bundle b's row, which has
// only targets. Rows are sorted, so a node's loose links come before its bundles.
//
// Here shots 0 to 2 share assets 0 to 2, and shot 1 also uses asset 3. Entry 4 is the bundle.
//
//   by shot     0: [4]   1: [3, 4]   2: [4]            bundle: [0, 1, 2]
//   by asset    0: [3]   1: [3]      2: [3]   3: [1]   bundle: [0, 1, 2]
//
// Each direction's rows are the other's, transposed, less the loose links that `reversed` leaves
// out.
pub type Side { pub readonly node_count: Size, pub readonly target_count: Size, rows: Rows }
  claim @rows.are_sorted()

// Packs a cover's links, from its left to its right.
pub fn pack(cover: Cover) -> Side {
  var (bundles, entries) = cover.bundles_and_loose_links()
  for bundle in 0..bundles.count() {
    for node in bundles.left.row(bundle) { entries.push((u32(cover.right_count + bundle), node)) }
    for target in bundles.right.row(bundle) {
      entries.push((target, u32(cover.left_count + bundle)))
    }
  }

  // Transposing sorts the rows that it makes.
  rows = Rows.grouped(entries, cover.right_count + bundles.count())
    .transposed(cover.left_count + bundles.count())
  Side { node_count: cover.left_count, target_count: cover.right_count, rows }
}

// A side with no bundles, from a row of different targets for each node.
pub fn Side.of_loose_links(take rows: Rows, target_count: Size) -> Side {
  rows.sort_each()
  Side { node_count: rows.count(), target_count, rows }
}

// Returns the other direction, without the loose links of the nodes that are left out. If that
// leaves no links, it has no nodes either, so that it takes no memory.
pub fn Side.reversed(self, is_left_out: fn(Int) -> Bool) -> Side {
  var kept = Rows.with_room(@rows.count(), @rows.entries.size)
  for node in 0..@rows.count() {
    skipped = if node < @node_count and is_left_out(node) { @loose_targets(node).size } else { 0 }
    kept.push(@rows.row(node)[skipped..])
  }

  node_count = if kept.entries.is_empty() { 0 } else { @target_count }
  Side {
    node_count,
    target_count: @node_count,
    rows: kept.transposed(node_count + @bundle_count()),
  }
}

pub inline fn Side.has_links(self, node: Size) -> Bool {
  node < @node_count and not @rows.row(node).is_empty()
}

pub inline fn Side.has_bundles(self, node: Size) -> Bool {
  @rows.row(node).last() is some(entry) and entry >= @target_count
}

pub fn Side.loose_targets(self, node: Size) -> [u32] {
  claim result == @loose(node) and result.is_prefix_of(@rows.row_or_empty(node))

  row = @rows.row(node)
  size = if @has_bundles(node) {
    row.partition_point(entry => entry < @target_count)
  } else {
    row.size
  }

  prove row == row[..size] + row[size..]
  prove row[..size].filter(entry => entry < @target_count) == row[..size]
  prove row[size..].filter(entry => entry < @target_count).size == 0
  row[..size]
}

pub fn Side.bundle_count(self) -> Size { @rows.count() - @node_count }

pub fn Side.byte_size(self) -> Int { @rows.byte_size() }

pub inline fn Side.bundle_targets(self, bundle: Int) -> [u32] { @rows.row(@node_count + bundle) }

pub inline fn Side.each_target<E>(self, node: Size, visit: fn(u32) fails E) fails E {
  for entry in @rows.row(node) {
    if entry < @target_count {
      visit(entry)
    } else {
      for target in @bundle_targets(entry - @target_count) { visit(target) }
    }
  }
}

pub fn Side.sorted_targets(self, node: Size) -> List<u32> {
  claim is_permutation(result, @targets(node)) and result.is_sorted()

  var targets = List<u32>()
  row = @rows.row(node)
  for at, entry in row {
    invariant targets == @expanded(row[..at])

    if entry < @target_count {
      targets.push(entry)
    } else {
      targets.extend(@bundle_targets(entry - @target_count))
    }
  }

  numbers.sort_u32s(edit targets)
  targets
}

// Returns, for each node, the total weight of its targets. A bundle is added up once, and from then
// on it's one more target, with that total as its weight.
pub fn Side.totals(self, target_weights: [u32]) -> List<Int> {
  require target_weights.size == @target_count
  claim result.size == @node_count
  claim every node, total in result { total == weight_of(@targets(node), target_weights) }

  var weights = target_weights.map(weight => Int(weight))
  for bundle in 0..@bundle_count() {
    invariant weights.size == @target_count + bundle and @weighs_entries(weights, target_weights)

    weights.push(total_weight(@bundle_targets(bundle), target_weights))
  }

  var totals = List<Int>()
  for node in 0..@node_count {
    row = @rows.row(node)
    var total = 0
    for at, entry in row {
      invariant total == weight_of(@expanded(row[..at]), target_weights)

      total += weights[entry]
    }

    totals.push(total)
  }

  totals
}

fn total_weight(targets: [u32], weights: [u32]) -> Int {
  claim result == weight_of(targets, weights)

  var total = 0
  for target in targets { total += weights[target] }
  total
}

// Returns, for each target, whether any of the nodes is linked to it. A bundle is read just once,
// however many of the nodes are in it.
pub fn Side.reached(self, nodes: [Size]) -> List<Bool> {
  claim result.size == @target_count
  claim every target in 0..@target_count { result[target] == @reaches(nodes, target) }

  var is_reached = List.filled(@target_count, false)
  var is_read = List.filled(@bundle_count(), false)
  for node in nodes {
    @mark_entries(@rows.row(node), edit is_read, edit is_reached)
  }

  is_reached
}

fn Side.mark_entries(self, entries: [u32], edit is_read: [Bool], edit is_reached: [Bool]) {
  proved require @has_marked(is_read, is_reached)
  claim @has_marked(is_read, is_reached)
  claim has_added(old is_reached, is_reached, @expanded(entries))

  for entry in entries {
    if entry < @target_count {
      is_reached[entry] = true
    } else if not is_read[entry - @target_count] {
      mark(@bundle_targets(entry - @target_count), edit is_reached)
      is_read[entry - @target_count] = true
    }
  }
}

fn mark(targets: [u32], edit is_reached: [Bool]) {
  claim has_added(old is_reached, is_reached, targets)

  for target in targets { is_reached[target] = true }
}

// What the rows mean: a node's targets, with each of its bundles written out in full.
pub spec fn Side.targets(self, node: Int) -> [u32] { @expanded(@rows.row_or_empty(node)) }

pub spec fn Side.loose(self, node: Int) -> [u32] {
  @rows.row_or_empty(node).filter(entry => entry < @target_count)
}

spec fn Side.expanded(self, entries: [u32]) -> [u32] { entries.flat_map(entry => @meaning(entry)) }

spec fn Side.meaning(self, entry: u32) -> [u32] {
  if entry < @target_count {
    [entry]
  } else {
    @rows.row_or_empty(@node_count + entry - @target_count)
  }
}

pub spec fn weight_of(targets: [u32], weights: [u32]) -> Int {
  targets.sum(target => Int(weights.get(target) else 0))
}

spec fn Side.weighs_entries(self, weights: [Int], target_weights: [u32]) -> Bool {
  every entry: u32 {
    if entry < weights.size { weights[entry] == weight_of(@meaning(entry), target_weights) }
  }
}

pub spec fn Side.reaches(self, nodes: [Size], target: Int) -> Bool {
  any node in nodes { includes(@targets(node), target) }
}

pub spec fn includes(targets: [u32], target: Int) -> Bool {
  any each in targets { each == target }
}

// The marks are those from before, and these targets.
spec fn has_added(before: [Bool], after: [Bool], targets: [u32]) -> Bool {
  after.size == before.size and every target in 0..after.size {
    after[target] == (before[target] or includes(targets, target))
  }
}

// A bundle that has been read has nothing more to add.
spec fn Side.has_marked(self, is_read: [Bool], is_reached: [Bool]) -> Bool {
  every bundle in 0..is_read.size {
    every target in @rows.row_or_empty(@node_count + bundle) {
      if is_read[bundle] and target < is_reached.size { is_reached[target] }
    }
  }
}
