// One direction of the links that aren't in blocks: from shots to their assets, or from assets to
// their shots.

part proofs/side

import sorted/numbers

import ./cover { Cover, counts_links, is_worth_a_bundle }
import ./lists { call_visit, grid_total, is_ascending, occurrences, total_below }
import ./rows { Rows, times_in }

// There's a row for each node, and then a row for each bundle. An entry below target_count is a
// target, and the entry target_count + b stands for all the targets in bundle b's row, which has
// only targets. Rows are sorted, so a node's loose links come before its bundles.
//
// Here shots 0 to 2 share assets 0 to 2, and shot 1 also uses asset 3. Entry 4 is the bundle.
//
//   by shot     0: [4]   1: [3, 4]   2: [4]            bundle: [0, 1, 2]
//   by asset    0: [3]   1: [3]      2: [3]   3: [1]   bundle: [0, 1, 2]
//
// Each direction's rows are the other's, transposed, less the loose links that `reversed` leaves
// out.
pub type Side { pub readonly node_count: Size, pub readonly target_count: Size, rows: Rows }
  claim @rows.are_sorted() and @node_count <= @rows.count()
  claim every row: Int {
    every entry in @rows.row_or_empty(row) {
      entry < @target_count + if row < @node_count { @rows.count() - @node_count } else { 0 }
    }
  }

// Packs a cover's links, from its left to its right.
pub fn pack(cover: Cover) -> Side {
  claim never panics
  claim result.node_count == cover.left_count and result.target_count == cover.right_count
  claim every node: Int {
    every target: Int { result.times(node, target) == cover.times(node, target) }
  }

  claim result.all_save_space() and result.words() <= cover.link_count()

  var (bundles, entries) = cover.bundles_and_loose_links()
  spec loose = entries
  proof {
    counts_links(cover)
    splits_within_counts(cover, bundles, loose)
    splits_link_count(cover, bundles, loose)
  }

  for bundle in 0..bundles.count() {
    invariant has_bundles_before(entries, loose, bundles, bundle)
    invariant entries.size + bundle <= loose.size + bundles.links_before(bundle)

    rows.push_pairs(edit entries, bundles.right.row(bundle), u32(cover.left_count + bundle))
    push_members(edit entries, u32(cover.right_count + bundle), bundles.left.row(bundle))
  }

  // Transposing sorts the rows that it makes.
  proof rows.pairs_are_below(
    entries,
    cover.right_count + bundles.count(),
    cover.left_count + bundles.count(),
  )
  packed = Rows.grouped(entries, cover.right_count + bundles.count())
    .transposed(cover.left_count + bundles.count())
  prove is_packed(packed, loose, bundles)
  proof packs_within_counts(packed, loose, bundles)
  side = Side { node_count: cover.left_count, target_count: cover.right_count, rows: packed }
  proof {
    packs_exactly(side, loose, bundles)
    packs_savings(side, loose, bundles)
  }

  side
}

inline fn push_members(edit entries: List<(u32, u32)>, entry: u32, nodes: [u32]) {
  claim entries.size == old entries.size + nodes.size
  claim every first: Int {
    every node: Int {
      times_in(entries, first, node)
        == times_in(old entries, first, node)
          + if first == entry { occurrences(nodes, node) } else { 0 }
    }
  }

  for node in nodes { entries.push((entry, node)) }
}

// A side with no bundles, from a row of different targets for each node.
pub fn Side.of_loose_links(take links: Rows, target_count: Size) -> Side {
  proved require links.are_below(target_count)
  claim result.node_count == links.count() and result.target_count == target_count
  claim result.bundle_count() == 0 and result.words() == links.entries.size
  claim every node: Int {
    every target: Int { result.times(node, target) == links.times(node, target) }
  }

  links.sort_each()
  proof rows.entries_are_below(links, target_count)
  Side { node_count: links.count(), target_count, rows: links }
}

// Returns the other direction, without the loose links of the nodes that are left out. If that
// leaves no links, it has no nodes either, so that it takes no memory.
pub fn Side.reversed(self, is_left_out: pure fn(Int) -> Bool) -> Side {
  proved require max(@target_count + @bundle_count(), @rows.count()) <= 1 << 32
  claim never panics
  claim result.target_count == @node_count and result.has_bundles_of(self)
  claim result.node_count == 0 or result.node_count == @target_count
  claim every node in 0..@node_count {
    every target: Int {
      result.times(target, node)
          + (if is_left_out(node) { occurrences(@loose(node), target) } else { 0 })
        == @times(node, target)
    }
  }

  claim result.words()
      + total_below(@node_count, node => if is_left_out(node) { @loose(node).size } else { 0 })
    == @words()

  var kept = Rows.with_room(@rows.count(), @rows.entries.size)
  spec var left_out = List<Bool>()
  for node in 0..@rows.count() {
    invariant kept.count() == node == left_out.size and @keeps(kept, left_out)
    invariant every done in 0..node { left_out[done] == (done < @node_count and is_left_out(done)) }
    invariant kept.entries.size + @loose_count(left_out) == @rows.starts[node]

    is_skipped = node < @node_count and is_left_out(node)
    skipped = if is_skipped { @loose_targets(node).size } else { 0 }
    prove @rows.row_or_empty(node)
      == (if is_skipped { @loose(node) } else { [] }) + @rows.row_or_empty(node)[skipped..]

    // What's kept of the row is all of it, less any loose targets that are left out.
    prove every entry: Int {
      occurrences(@rows.row_or_empty(node)[skipped..], entry)
        == @times_kept(left_out + [is_skipped], node, entry)
    }

    kept.push(@rows.row(node)[skipped..])
    spec left_out = left_out + [is_skipped]
    proof unfold @loose_count(left_out)
  }

  node_count = if kept.entries.is_empty() { 0 } else { @target_count }
  prove kept.are_below(node_count + @bundle_count()) by {
    rows.has_no_entries(kept)
    times_are_within_counts(self)
  }

  transposed = kept.transposed(node_count + @bundle_count())
  prove @is_reversed(transposed, node_count, left_out) by { rows.has_no_entries(kept) }
  proof reverses_within_counts(self, transposed, node_count, left_out)
  side = Side { node_count, target_count: @node_count, rows: transposed }
  proof {
    reverses_exactly(self, side, left_out)
    counts_left_out(self, left_out, left_out.size, is_left_out)
  }

  side
}

pub inline fn Side.has_links(self, node: Size) -> Bool {
  claim if not result {
    every target: Int { @times(node, target) == 0 }
  }

  node < @node_count and not @rows.row(node).is_empty()
}

inline fn Side.has_bundles(self, node: Size) -> Bool {
  @rows.row(node).last() is some(entry) and entry >= @target_count
}

// Where a node's row ends its loose links and begins its bundles.
inline fn Side.bundles_start(self, row: [u32]) -> Size {
  row.partition_point(entry => entry < @target_count)
}

pub fn Side.loose_targets(self, node: Size) -> [u32] {
  claim result == @loose(node) and result.is_prefix_of(@rows.row_or_empty(node))

  row = @rows.row(node)
  size = if @has_bundles(node) { @bundles_start(row) } else { row.size }
  prove row == row[..size] + row[size..]
  prove row[..size].filter(entry => entry < @target_count) == row[..size]
  prove row[size..].filter(entry => entry < @target_count).size == 0
  row[..size]
}

// A node's targets in ascending order, if it has no bundles. They then needn't be copied.
pub inline fn Side.plain_targets(self, node: Size) -> [u32]? {
  proved require node < @node_count
  claim if result is some(targets) {
    is_ascending(targets)
      and every target: Int { occurrences(targets, target) == @times(node, target) }
  }

  if @has_bundles(node) { return none }
  proof expands_to_itself(self, @rows.row_or_empty(node))
  proof lists_targets(self, node)
  @rows.row(node)
}

// A node's loose links, and one for each of its bundles.
pub inline fn Side.entry_count(self, node: Size) -> Size {
  if node < @node_count { @rows.row(node).size } else { 0 }
}

// Counts a node's links without reading its bundles' targets, and stops once it's past the limit.
pub fn Side.count_past(self, node: Size, limit: Size) -> Int {
  claim never panics
  claim 0 <= result <= limit + (1 << 32)

  bundles = @bundles_of(node)
  var count = @entry_count(node) - bundles.size
  for entry in bundles {
    if count > limit { break }
    count += @bundle_targets(entry - @target_count).size
  }

  count
}

// The entries that stand for a node's bundles.
pub fn Side.bundles_of(self, node: Size) -> [u32] {
  claim never panics
  claim result.size <= @entry_count(node)
  claim every entry in result {
    @target_count <= entry < @target_count + @bundle_count() and @rows.row_or_empty(node).has(entry)
  }

  claim every entry in @rows.row_or_empty(node) {
    node >= @node_count or entry < @target_count or result.has(entry)
  }

  if node >= @node_count { return [] }
  row = @rows.row(node)
  row[@bundles_start(row)..]
}

// Looks for the target among the node's loose links, and then in each of its bundles.
pub fn Side.has(self, node: Size, target: Size) -> Bool {
  proved require target < @target_count
  claim never panics
  claim result == (@times(node, target) > 0)

  if node >= @node_count { return false }
  proof finds_bundled(self, @rows.row_or_empty(node), target, @bundle_count())
  @rows.has(node, target)
    or @bundles_of(node).any(entry => @rows.has(@node_count + entry - @target_count, target))
}

pub fn Side.bundle_count(self) -> Size { @rows.count() - @node_count }

pub fn Side.byte_size(self) -> Int { @rows.byte_size() }

pub inline fn Side.bundle_targets(self, bundle: Int) -> [u32] { @rows.row(@node_count + bundle) }

pub inline fn Side.each_target<E>(self, node: Size, visit: fn(u32) fails E) fails E {
  proved require node < @node_count
  claim if succeeds {
    every target: u32 { call_visit(target).calls.size == @times(node, target) }
  } except [visit]

  row = @rows.row(node)
  proof lists_targets(self, node)
  for at, entry in row {
    invariant every target: u32 {
      call_visit(target).calls.size == occurrences(@expanded(row[..at]), target)
    }

    if entry < @target_count {
      call_visit(entry, visit)
    } else {
      targets = @bundle_targets(entry - @target_count)
      for done, next in targets {
        invariant every target: u32 {
          call_visit(target).calls.size
            == occurrences(@expanded(row[..at]), target) + occurrences(targets[..done], target)
        }

        call_visit(next, visit)
      }
    }
  }
}

pub fn Side.sorted_targets(self, node: Size) -> List<u32> {
  proved require node < @node_count
  claim never panics
  claim is_ascending(result)
    and every target: Int { occurrences(result, target) == @times(node, target) }

  var targets = List<u32>()
  row = @rows.row(node)
  for at, entry in row {
    invariant targets == @expanded(row[..at])

    if entry < @target_count {
      targets.push(entry)
    } else {
      targets.extend(@bundle_targets(entry - @target_count))
    }
  }

  numbers.sort_u32s(edit targets)
  proof { lists_targets(self, node) }

  targets
}

// Returns, for each node, the total weight of its targets. A bundle is added up once, and from then
// on it's one more target, with that total as its weight.
pub fn Side.totals(self, target_weights: [u32]) -> List<Int> {
  require target_weights.size == @target_count
  proved require @words() <= 1 << 31
  proved require every node in 0..@node_count {
    weight_of(@targets(node), target_weights) < 1 << 63
  }

  claim never panics
  claim result.size == @node_count
  claim every node, total in result { total == weight_of(@targets(node), target_weights) }

  var weights = target_weights.map(weight => Int(weight))
  for bundle in 0..@bundle_count() {
    invariant weights.size == @target_count + bundle and @weighs_entries(weights, target_weights)

    weights.push(total_weight(@bundle_targets(bundle), target_weights))
  }

  var totals = List<Int>()
  for node in 0..@node_count {
    row = @rows.row(node)
    var total = 0
    for at, entry in row {
      invariant total == weight_of(@expanded(row[..at]), target_weights)

      proof weighs_less(self, row, at + 1, target_weights)
      total += weights[entry]
    }

    totals.push(total)
  }

  totals
}

fn total_weight(targets: [u32], weights: [u32]) -> Int {
  proved require targets.size <= 1 << 31, every target in targets { target < weights.size }
  claim never panics
  claim result == weight_of(targets, weights)

  var total = 0
  for target in targets { total += weights[target] }

  total
}

// Returns, for each target, whether any of the nodes is linked to it. A bundle is read just once,
// however many of the nodes are in it.
pub fn Side.flag_targets(self, nodes: [Size]) -> List<Bool> {
  proved require every node in nodes { node < @node_count }
  claim never panics
  claim result.size == @target_count
  claim every target in 0..@target_count {
    result[target] == any node in nodes { @times(node, target) > 0 }
  } by {
    prove every node in nodes {
      is_listed(@targets(node), target) == (@times(node, target) > 0)
    } by {
      lists_targets(self, node)
    }
  }

  var is_linked = List.filled(@target_count, false)
  var is_read = List.filled(@bundle_count(), false)
  for at, node in nodes {
    invariant every target in 0..@target_count {
      is_linked[target] == @links_to_any(nodes[..at], target)
    }

    @mark_entries(@rows.row(node), edit is_read, edit is_linked)
  }

  is_linked
}

fn Side.mark_entries(self, entries: [u32], edit is_read: [Bool], edit is_linked: [Bool]) {
  proved require @has_marked(is_read, is_linked),
    is_linked.size == @target_count,
    is_read.size == @bundle_count()
  proved require every entry in entries { entry < @target_count + @bundle_count() }
  claim never panics
  claim is_read.size == old is_read.size
  claim @has_marked(is_read, is_linked)
  claim has_added(old is_linked, is_linked, @expanded(entries))

  for entry in entries {
    if entry < @target_count {
      is_linked[entry] = true
    } else if not is_read[entry - @target_count] {
      mark(@bundle_targets(entry - @target_count), edit is_linked)
      is_read[entry - @target_count] = true
    }
  }
}

fn mark(targets: [u32], edit is_linked: [Bool]) {
  proved require every target in targets { target < is_linked.size }
  claim never panics
  claim has_added(old is_linked, is_linked, targets)

  for target in targets { is_linked[target] = true }
}

// What the rows mean: a node's targets, with each of its bundles written out in full.
pub spec fn Side.targets(self, node: Int) -> [u32] { @expanded(@rows.row_or_empty(node)) }

// How many times the side has this link, loose or in bundles.
pub spec fn Side.times(self, node: Int, target: Int) -> Int {
  claim result >= 0

  if not (0 <= node < @node_count and 0 <= target < @target_count) { return 0 }
  @rows.times(node, target) + @times_bundled(@rows.row_or_empty(node), target, @bundle_count())
}

// How many times these entries reach the target through the bundles before `end`.
pub spec fn Side.times_bundled(self, entries: [u32], target: Int, end: Int) -> Int {
  claim result >= 0 and (entries.size > 0 or result == 0)

  if end <= 0 { return 0 }
  @times_bundled(entries, target, end - 1)
    + occurrences(entries, @target_count + end - 1) * occurrences(@bundle(end - 1), target)
}

// How many times the bundles before `end` have this link.
pub spec fn Side.times_before(self, end: Int, node: Int, target: Int) -> Int {
  claim if end == @bundle_count() { result <= @times(node, target) }

  if not (0 <= node < @node_count and 0 <= target < @target_count) { return 0 }
  @times_bundled(@rows.row_or_empty(node), target, end)
}

pub spec fn Side.bundle(self, number: Int) -> [u32] { @rows.row_or_empty(@node_count + number) }

// How many times a node's row has this bundle.
pub spec fn Side.times_in_bundle(self, node: Int, bundle: Int) -> Int {
  if node < @node_count { @rows.times(node, @target_count + bundle) } else { 0 }
}

pub spec fn Side.all_save_space(self) -> Bool {
  every bundle in 0..@bundle_count() {
    is_worth_a_bundle(
      total_below(@node_count, node => @times_in_bundle(node, bundle)),
      @bundle(bundle).size,
    )
  }
}

// Each bundle's row has the nodes that are in that bundle in the other direction.
pub spec fn Side.has_bundles_of(self, other: Side) -> Bool {
  @bundle_count() == other.bundle_count() and every bundle in 0..@bundle_count() {
    every node: Int {
      occurrences(@bundle(bundle), node) == other.times_in_bundle(node, bundle)
    }
  }
}

// The words in the rows, and one for the start of each bundle's.
pub spec fn Side.words(self) -> Int { @rows.entries.size + @bundle_count() }

pub spec fn Side.loose(self, node: Int) -> [u32] {
  @rows.row_or_empty(node).filter(entry => entry < @target_count)
}

spec fn Side.expanded(self, entries: [u32]) -> [u32] { entries.flat_map(entry => @meaning(entry)) }

spec fn Side.meaning(self, entry: u32) -> [u32] {
  if entry < @target_count {
    [entry]
  } else {
    @rows.row_or_empty(@node_count + entry - @target_count)
  }
}

pub spec fn weight_of(targets: [u32], weights: [u32]) -> Int {
  targets.sum(target => Int(weights.get(target) else 0))
}

spec fn Side.weighs_entries(self, weights: [Int], target_weights: [u32]) -> Bool {
  every entry: u32 {
    if entry < weights.size { weights[entry] == weight_of(@meaning(entry), target_weights) }
  }
}

pub spec fn Side.links_to_any(self, nodes: [Size], target: Int) -> Bool {
  any node in nodes { is_listed(@targets(node), target) }
}

pub spec fn is_listed(targets: [u32], target: Int) -> Bool {
  any each in targets { each == target }
}

// The marks are those from before, and these targets.
spec fn has_added(before: [Bool], after: [Bool], targets: [u32]) -> Bool {
  after.size == before.size and every target in 0..after.size {
    after[target] == (before[target] or is_listed(targets, target))
  }
}

// A bundle that has been read has nothing more to add.
spec fn Side.has_marked(self, is_read: [Bool], is_linked: [Bool]) -> Bool {
  every bundle in 0..is_read.size {
    every target in @rows.row_or_empty(@node_count + bundle) {
      if is_read[bundle] and target < is_linked.size { is_linked[target] }
    }
  }
}

pub proof fn lists_targets(side: Side, node: Int) {
  claim if 0 <= node < side.node_count {
    every target: Int {
      occurrences(side.targets(node), target) == side.times(node, target)
    }
  }

  if 0 <= node < side.node_count {
    prove every target: Int {
      occurrences(side.targets(node), target) == side.times(node, target)
    } by {
      expands(side, side.rows.row_or_empty(node), target)
    }
  }
}

pub proof fn reads_bundle(side: Side, other: Side, bundle: Int) {
  require other.has_bundles_of(side), side.all_save_space(), 0 <= bundle < side.bundle_count()

  spec (nodes, targets) = (other.bundle(bundle), side.bundle(bundle))
  claim is_ascending(nodes)
    and is_ascending(targets)
    and is_worth_a_bundle(nodes.size, targets.size)
  claim every node: Int {
    every target: Int {
      side.times_before(bundle + 1, node, target)
        == side.times_before(bundle, node, target)
          + occurrences(nodes, node) * occurrences(targets, target)
    }
  }

  prove every node in nodes { occurrences(nodes, node) > 0 and node < side.node_count }
  lists.size_is_total(nodes, side.node_count)
  lists.totals_agree(
    side.node_count,
    node => occurrences(nodes, node),
    node => side.times_in_bundle(node, bundle),
  )
}

pub proof fn has_loose(side: Side, node: Int) {
  require 0 <= node < side.node_count
  claim every target: Int {
    occurrences(side.loose(node), target) <= side.times(node, target)
  }
}

pub proof fn has_few_loose(side: Side, end: Int, is_counted: fn(Int) -> Bool) {
  require 0 <= end <= side.node_count
  claim total_below(end, node => if is_counted(node) { side.loose(node).size } else { 0 })
    <= side.words()

  loose_come_first(side, end, is_counted)
}
