// One direction of the compressed graph: from shots to their assets, or from assets to their shots.

import sorted/numbers

import ./cover { Cover }
import ./rows { Rows }

// There's a row for each node, and then a row for each bundle. An entry below target_count is a
// target, and the entry target_count + b stands for all the targets in bundle b's row, which has
// only targets. Rows are sorted, so a node's loose links come before its bundles.
//
// Here shots 0 to 2 share assets 0 to 2, and shot 1 also uses asset 3. Entry 4 is the bundle.
//
//   by shot     0: [4]   1: [3, 4]   2: [4]            bundle: [0, 1, 2]
//   by asset    0: [3]   1: [3]      2: [3]   3: [1]   bundle: [0, 1, 2]
//
// Each direction's rows are just the other's, transposed.
pub type Side { pub readonly node_count: Size, target_count: Size, rows: Rows }

// Packs a cover's links, from its left to its right and then from its right to its left.
pub fn pack(cover: Cover) -> (Side, Side) {
  var (bundles, entries) = cover.bundles_and_loose_links()
  for bundle in 0..bundles.count() {
    for node in bundles.left.row(bundle) { entries.push((node, u32(cover.right_count + bundle))) }
    for target in bundles.right.row(bundle) {
      entries.push((u32(cover.left_count + bundle), target))
    }
  }

  // Each transpose sorts the rows that it makes.
  row_count = cover.left_count + bundles.count()
  column_count = cover.right_count + bundles.count()
  backward =
    Rows.grouped(entries, row_count, entry => entry.0, entry => entry.1).transposed(column_count)
  forward = backward.transposed(row_count)

  (
    Side { node_count: cover.left_count, target_count: cover.right_count, rows: forward },
    Side { node_count: cover.right_count, target_count: cover.left_count, rows: backward },
  )
}

pub fn Side.bundle_count(self) -> Size { @rows.count() - @node_count }

pub fn Side.byte_size(self) -> Int { @rows.byte_size() }

pub inline fn Side.bundle_targets(self, bundle: Int) -> [u32] { @rows.row(@node_count + bundle) }

// Calls visit with a node's targets, a run at a time: first the loose ones, and then each bundle's.
pub inline fn Side.each_run<E>(self, node: Size, visit: fn([u32]) fails E) fails E {
  row = @rows.row(node)
  loose_count = row.partition_point(entry => entry < @target_count)
  visit(row[..loose_count])
  for entry in row[loose_count..] { visit(@bundle_targets(entry - @target_count)) }
}

pub fn Side.sorted_targets(self, node: Size) -> List<u32> {
  var targets = List<u32>()
  @each_run(node, run => targets.extend(run))
  numbers.sort_u32s(edit targets)
  targets
}

// Returns, for each node, the total weight of its targets. A bundle is added up once, and from then
// on it's one more target, with that total as its weight.
pub fn Side.totals(self, target_weights: [u32]) -> List<Int> {
  require target_weights.size == @target_count

  var weights = target_weights.map(weight => Int(weight))
  for bundle in 0..@bundle_count() {
    weights.push(@bundle_targets(bundle).sum(target => weights[target]))
  }

  List.filled_by(@node_count, node => @rows.row(node).sum(entry => weights[entry]))
}

// Returns, for each target, whether any of the nodes is linked to it. A bundle is read just once,
// however many of the nodes are in it.
pub fn Side.reached(self, nodes: [Size]) -> List<Bool> {
  var is_reached = List.filled(@target_count + @bundle_count(), false)
  for node in nodes {
    for entry in @rows.row(node) {
      if entry >= @target_count and not is_reached[entry] {
        for target in @bundle_targets(entry - @target_count) { is_reached[target] = true }
      }

      is_reached[entry] = true
    }
  }

  is_reached.truncate(@target_count)
  is_reached
}
