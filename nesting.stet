// Which assets contain which. Only the pairs are kept, and never what follows from them.

part proofs/nesting

import ./lists { grid_total, occurrences }
import ./order { as_assets }
import ./reach { BreadthFirst, are_fewest_steps, has_real_steps, joins, leads, reaches }
import ./rows { Rows }
import ./shotgraph { Asset, Pair, are_in_order, is_paired, max_count }

// Each asset's row has what it directly contains, or what directly contains it. With no pairs,
// there are no rows.
pub type Nesting { pub readonly contents: Rows, pub readonly containers: Rows }
  claim every outer: Int {
    every inner: Int {
      @containers.times(inner, outer) == @contents.times(outer, inner)
    }
  }

  claim are_tidy(@contents, @containers)

pub fn Nesting.flat() -> Nesting {
  claim result.is_flat() and result.contents.count() == 0

  Nesting { contents: Rows.new(), containers: Rows.new() }
}

pub fn Nesting.new(pairs: [Pair], asset_count: Size) -> Nesting {
  proved require max(pairs.size, asset_count) <= max_count
  proved require every pair in pairs { max(Int(pair.container), Int(pair.content)) < asset_count }
  claim never panics
  claim result.contents.count() <= asset_count and result.contents.are_below(asset_count)
  claim every outer: Int {
    every inner: Int {
      result.contents.times(outer, inner) == Int(is_paired(pairs, outer, inner))
    }
  }

  claim result.byte_size() <= 8 * (asset_count + pair_count(pairs, asset_count) + 1)

  if pairs.is_empty() { return Nesting.flat() }

  numbers = pairs.map(pair => (u32(pair.container), u32(pair.content)))
  proof as_numbers(pairs)
  var given = Rows.grouped(numbers, asset_count)
  given.sort_each()
  given.dedup()
  proof counts_pairs(given, pairs, asset_count)

  // `given` still has room for the repeats, so it isn't the one that's kept.
  containers = given.transposed(asset_count)
  Nesting { contents: containers.transposed(asset_count), containers }
}

pub inline fn Nesting.is_flat(self) -> Bool { @contents.entries.is_empty() }

pub fn Nesting.byte_size(self) -> Int { @contents.byte_size() + @containers.byte_size() }

// Returns the assets that directly contain this one, once each and in ascending order.
pub fn Nesting.containers_of(self, asset: Asset) -> List<Asset> {
  claim never panics
  claim result.is_sorted() and every outer: Asset {
    result.count_of(outer) == Int(@contents.times(Int(outer), Int(asset)) > 0)
  }

  proof {
    unfold are_tidy(@contents, @containers)
    as_assets(@containers.row_or_empty(Int(asset)))
  }

  @containers.row_if_any(Int(asset)).map(outer => Asset(outer))
}

// Returns each pair once, in order of container and then of content.
pub fn Nesting.pairs(self) -> List<Pair> {
  claim never panics
  claim terminates
  claim result.size <= max_count and are_in_order(result)
  claim every pair in result {
    max(Int(pair.container), Int(pair.content)) < @contents.count()
  }

  claim every outer: Int {
    every inner: Int {
      is_paired(result, outer, inner) == (@contents.times(outer, inner) > 0)
    }
  }

  var pairs = List<Pair>()
  pairs.reserve_exact(@contents.entries.size)
  for container in 0..@contents.count() {
    invariant pairs.size == @contents.starts[container] and has_rows_before(self, pairs, container)

    spec before = pairs
    pairs.append(@contents.row(container)
      .map(inner => Pair { container: Asset(container), content: Asset(inner) }))
    proof lists_row(self, before, pairs, container)
  }

  prove every pair in pairs { is_paired(pairs, Int(pair.container), Int(pair.content)) }
  pairs
}

// Returns all the pairs, with the new asset wherever the old one is contained. A container that has
// both then has a pair twice.
pub fn Nesting.pairs_replacing(self, old_asset: Asset, new_asset: Asset) -> List<Pair> {
  claim never panics
  claim terminates
  claim result.size <= max_count
  claim every pair in result {
    Int(pair.container) < @contents.count()
      and (pair.content == new_asset or Int(pair.content) < @contents.count())
  }

  claim every outer: Int {
    every inner: Int {
      is_paired(result, outer, inner)
        == would_have(@contents.row_or_empty(outer), inner, old_asset, new_asset)
    }
  }

  @pairs()
    .map(pair => if pair.content == old_asset { Pair { ..pair, content: new_asset } } else { pair })
}

// Going up gets this much work for each that going down does, since it's usually the smaller
// search.
const up_share = 4

// Searches down from the starts, taking turns with a search up from the goal. If this one ends
// first, it returns steps for `chain`. Otherwise `up` is done.
pub fn Nesting.race_down(
  self,
  starts: [Asset],
  goal: Asset,
  edit up: BreadthFirst,
) -> Map<Asset, Size>? {
  proved require up.is_of(@containers, [goal])
  claim never panics
  claim terminates
  claim up.is_of(@containers, [goal])
  claim if result is some(steps) { @is_guide(steps, starts, goal) } else { up.is_done() }

  // `lead` is how far going up is ahead of its share.
  var down = BreadthFirst(starts), lead = 0
  while not down.is_done() {
    // Neither search gets more than a row ahead of its share.
    invariant lead.abs() <= up_share << 32
    decreases (1 << 33) - up.next - down.next

    if up.is_done() { return none }
    (up_work, down_work) = (up.next_work(@containers), up_share * down.next_work(@contents))
    if lead + up_work <= down_work {
      up.step(@containers, proof_only([goal]))
      lead += up_work
    } else {
      down.step(@contents, proof_only(starts))
      lead -= down_work
    }
  }

  @steps_left(down.steps, proof_only(starts), goal)
}

// Takes all that the starts lead down to, each with its depth. Returns those that are in a shortest
// chain to the goal, each with its steps from there.
fn Nesting.steps_left(
  self,
  depths: Map<Asset, Size>,
  starts: ProofOnly<[Asset]>,
  goal: Asset,
) -> Map<Asset, Size> {
  proved require are_fewest_steps(depths, @contents, starts), reach.is_nearest_first(depths)
  claim never panics
  claim terminates
  claim @is_guide(result, starts, goal)

  var steps = Map<Asset, Size>()
  steps[goal] = 0
  length = depths.get(goal) else {
    proof guides_nowhere(self, depths, steps, starts, goal)
    return steps
  }

  for at in reverse 0..depths.size {
    invariant has_gone_back(self, depths, steps, goal, at)

    (outer, depth) = (depths.key_at(at), depths.value_at(at))
    spec before = steps
    if depth < length and @has_content_at(outer, steps, length - depth - 1) {
      steps[outer] = length - depth
    }

    proof goes_back(self, depths, before, steps, goal, at)
  }

  proof guides_from_starts(self, depths, steps, starts, goal)
  steps
}

fn Nesting.has_content_at(self, outer: Asset, steps: Map<Asset, Size>, count: Size) -> Bool {
  claim never panics
  claim result == leads_to_count(self, steps, outer, count)

  @contents.row_if_any(Int(outer)).any(inner => steps.get(Asset(inner)) == count)
}

// Returns the shortest chain from one of the starts down to the goal, or an empty one if there's
// none. Of equally short chains, it's the one with the lower asset where they first differ.
// `steps` says how far from the goal each asset is that could be in it.
pub fn Nesting.chain(self, starts: [Asset], goal: Asset, steps: Map<Asset, Size>) -> List<Asset> {
  proved require @is_guide(steps, starts, goal)
  claim never panics
  claim terminates
  claim result.is_empty() == not reaches(@contents, starts, Int(goal))
  claim result.is_empty() or @is_chain(result, starts, goal)
  claim every other: List<Asset> {
    if @is_chain(other, starts, goal) { comes_first(result, other) }
  }

  proof reads_guide(self, steps, starts, goal)
  var last = nearest(starts, steps) else return []
  var chain: List<Asset> = [last]

  // An asset may have far more contents than `steps` has assets, so it's those that are tried.
  found = farthest_first(steps, steps[last])
  for at, (asset, count) in found {
    invariant is_descent(self, steps, starts, chain) and chain[chain.size - 1] == last
    invariant every done in 0..at { not comes_next(self, steps, last, found[done].0) }

    if count + 1 == steps[last] and @containers.has(Int(asset), Int(last)) {
      proof is_nearest(self, steps, found, steps[chain[0]], last, at)
      chain.push(asset)
      last = asset
    }
  }

  proof ends_at_goal(self, steps, found, steps[chain[0]], last, goal)
  prove every other: List<Asset> {
    if @is_chain(other, starts, goal) { comes_first(chain, other) }
  } by {
    descends_first(self, steps, starts, goal, chain, other)
  }

  chain
}

// Returns the assets that are nearer than the limit, with their steps. Of those that are equally
// far, the lower come first.
fn farthest_first(steps: Map<Asset, Size>, limit: Size) -> List<(Asset, Size)> {
  claim never panics
  claim terminates
  claim are_farthest_first(result, steps, limit)

  var found = List<(Asset, Size)>()
  for asset, count in steps {
    if count < limit { found.push((asset, count)) }
  }

  found.sort_by(((asset, count)) => (-count, asset))
  found
}

// Of the assets that the search found, returns the one with the fewest steps, and then the lowest.
fn nearest(assets: [Asset], steps: Map<Asset, Size>) -> Asset? {
  claim never panics
  claim (result is none) == every asset in assets { not steps.has(asset) }
  claim if result is some(found) {
    assets.has(found)
      and steps.has(found)
      and every asset in assets { is_nearer(steps, found, asset) }
  }

  assets.filter(asset => steps.has(asset)).min_by(asset => (steps[asset], asset))
}

pub spec fn Nesting.is_chain(self, chain: [Asset], starts: [Asset], goal: Asset) -> Bool {
  chain.size > 0 and starts.has(chain[0]) and joins(@contents, chain, Int(chain[0]), Int(goal))
}

// The chain is shorter than the other, or as short and no higher where they first differ.
pub spec fn comes_first(chain: [Asset], other: [Asset]) -> Bool {
  chain.size < other.size
    or (chain.size == other.size and every at in 0..chain.size {
      if chain[..at] == other[..at] { chain[at] <= other[at] }
    })
}

// How many different pairs there are.
pub spec fn pair_count(pairs: [Pair], asset_count: Int) -> Int {
  grid_total(asset_count, asset_count, (outer, inner) => Int(is_paired(pairs, outer, inner)))
}

// Whether the row would have this asset, with the new one in place of the old.
pub spec fn would_have(row: [u32], asset: Int, old_asset: Asset, new_asset: Asset) -> Bool {
  (asset != Int(old_asset) and occurrences(row, asset) > 0)
    or (asset == Int(new_asset) and occurrences(row, Int(old_asset)) > 0)
}

// Each pair is held once and in order, between assets that have rows, and there aren't too many.
spec fn are_tidy(contents: Rows, containers: Rows) -> Bool {
  opaque

  max(contents.count(), contents.entries.size) <= max_count
    and contents.are_below(contents.count())
    and contents.are_sorted()
    and containers.are_sorted()
    and every outer: Int {
      every inner: Int { contents.times(outer, inner) <= 1 }
    }
}
