// Compresses which shots use which assets into shared bundles, and totals the cost of a change
// directly on the compressed graph.
//
// This file has the types and the calls, and their claims are the package's promises. The longer
// methods are in graph/, and the longer lemmas in proofs/.

pub module

part graph/chains, graph/changes, graph/compressing
part proofs/chains, proofs/changes, proofs/compressing, proofs/shotgraph

import ./bits
import ./block { Block }
import ./blocks { Blocks }
import ./carve { Carving, are_kept, blocks_of }
import ./layout { cost_of, times_in_blocks }
import ./lists { call_visit, is_ascending, grid_total, occurrences }
import ./nesting { Nesting, pair_count }
import ./order { as_assets, as_shots, is_in_order }
import ./ranking
import ./reach { BreadthFirst, are_fewest_steps, has_real_steps, joins, leads, reaches }
import ./rows { Rows }
import ./runs
import ./general_search
import ./side { Side }
import ./spread

// Shots and assets are each numbered from 0.
pub type Shot = distinct u32
pub type Asset = distinct u32

// Says that a shot uses an asset.
pub data Link { shot: Shot, asset: Asset }

// Says that one asset contains another.
pub data Pair { container: Asset, content: Asset }

// A group of shots that all use one group of assets. Both lists are in ascending order.
pub data Bundle { shots: List<Shot>, assets: List<Asset> }

// The most shots that a film can have, and likewise the most assets and the most links. It keeps
// every number in the packed lists within 32 bits, and every total of frames within an Int.
pub const max_count = (1 << 31) - 1

pub type Problem = unknown_shot(Shot) | unknown_asset(Asset) | too_large

Problem is Shown {
  fn text(self) -> Text {
    match self {
      :unknown_shot(shot) => "the film has no shot {shot}"
      :unknown_asset(asset) => "the film has no asset {asset}"
      :too_large => "a film can't have more than {max_count} shots, assets or links"
    }
  }
}

// Why a nesting or a replacement was refused. These aren't cases of Problem, since callers match on
// all of those.
pub type NestingProblem =
  | too_many_pairs
  | unknown_asset(Asset)
  // Each asset is listed once, from the lowest. Each contains the next, and the last the first.
  | contains_itself(List<Asset>)

NestingProblem is Shown {
  fn text(self) -> Text {
    match self {
      :too_many_pairs => "a nesting can't have more than {max_count} pairs"
      :unknown_asset(asset) => Problem.unknown_asset(asset).text()
      :contains_itself(assets) => "an asset contains itself, by the loop {assets}"
    }
  }
}

// A film's compressed links, which never change, and its nesting, which can be swapped or edited.
// In each direction, a link is either in the blocks or in the side.
pub type Graph {
  frames: List<u32>,
  pub readonly link_count: Size,
  blocks: Blocks,
  by_shot: Side,
  by_asset: Side,
  nesting: Nesting,
  asset_costs: List<Int>,
}
  // Each link is held exactly once for its shot, and exactly once for its asset.
  claim every shot: Int {
    every asset: Int {
      @times_by_shot(shot, asset) == @times_by_asset(shot, asset) <= 1
    }
  }

  claim @link_count == links_held(@blocks.layout.all, @by_shot) and lists_own_links(@blocks)
  claim @asset_costs.size == @asset_count()
    and are_costs(@asset_costs, @frames, @blocks.layout.all, @by_shot, @nesting.contents)
  claim @nesting.contents.count() <= @asset_count() and has_no_loop(@nesting.contents)
  claim @has_matching_parts() and are_within_film(@blocks.layout.all, @by_shot)
  // The links take no more bytes than they would in plain lists.
  claim @blocks.bytes() + @by_shot.byte_size() + @by_asset.byte_size()
    <= 4 * (2 * @link_count + @shot_count() + @asset_count() + 2)
  claim @by_shot.bundle_count() == 0 or beats_loose_links(@blocks, @by_shot, @by_asset)

// Makes the graph of a film in which shot i is frames[i] long. The links may come in any order, and
// one that's repeated counts once.
pub fn compress(frames: [u32], asset_count: Size, links: [Link]) -> Graph fails Problem {
  spec is_small_enough = max(frames.size, max(asset_count, links.size)) <= max_count
  spec knows_all = links.all(link => Int(link.shot) < frames.size and Int(link.asset) < asset_count)

  claim never panics
  claim terminates
  claim succeeds == (is_small_enough and knows_all)
  claim if not is_small_enough { fails :too_large }
  claim if is_small_enough and fails problem {
    is_about_first_bad_link(problem, links, frames.size, asset_count)
  }

  claim if succeeds {
    result.frames == frames
      and result.shot_count() == frames.size
      and result.asset_count() == asset_count
  }

  // No link is lost, and none is made up.
  claim if succeeds {
    every shot: Int {
      every asset: Int {
        result.has_link(shot, asset) == is_linked(links, shot, asset)
      }
    }
  }

  // Until it's given a nesting, a shot needs just what it's linked to.
  claim if succeeds {
    every shot: Int {
      every asset: Int { result.needs(shot, asset) == result.has_link(shot, asset) }
    }
  }

  claim if succeeds {
    result.link_count
      == grid_total(frames.size, asset_count, (shot, asset) => Int(is_linked(links, shot, asset)))
  }

  if max(frames.size, max(asset_count, links.size)) > max_count { fail :too_large }
  (carvings, rest) = carve_links(frames.size, asset_count, links)
  graph = pack_graph(frames, asset_count, carvings, rest, proof_only(links))
  proof graph.nesting.leads_nowhere()
  graph
}

// Says which assets contain which, in place of any earlier nesting. The pairs may come in any
// order, and one that's repeated counts once. If they're refused, the graph stays as it was.
pub fn Graph.set_nesting(edit self, pairs: [Pair]) fails NestingProblem {
  claim never panics
  claim terminates
  claim if fails { identical(self, old self) }

  // No link is added or lost, and the bundles, counts and sizes stay as they are.
  claim identical(self, Graph { ..old self, nesting: @nesting, asset_costs: @asset_costs })

  // It's only refused for a real fault, and for the first kind that it has.
  claim if fails problem {
    match problem {
      :too_many_pairs => pairs.size > max_count
      :unknown_asset(asset) =>
        pairs.size <= max_count and is_first_unknown(asset, pairs, @asset_count())
      :contains_itself(assets) => are_allowed(pairs, @asset_count())
        and is_loop(pairs, assets)
        and assets.all_distinct(asset => asset)
        and every asset in assets { assets[0] <= asset }
    }
  }

  claim if succeeds {
    are_allowed(pairs, @asset_count()) and every assets: List<Asset> { not is_loop(pairs, assets) }
  }

  claim if succeeds {
    every outer: Int {
      every inner: Int { @contains(outer, inner) == is_paired(pairs, outer, inner) }
    }
  }

  claim if succeeds {
    @nesting_byte_size() <= 16 * (@asset_count() + pair_count(pairs, @asset_count())) + 16
  }

  check_pairs(pairs, @asset_count())
  nesting = Nesting.new(pairs, @asset_count())
  ranked = ranking.rank(nesting.contents, @asset_count()) catch found {
    fail :contains_itself(found.assets)
  }

  // Ranks fall from each asset to its contents, so there's no loop.
  prove every assets: List<Asset> { not is_loop(pairs, assets) } by {
    ranking.rules_out_loop(ranked, nesting.contents, @asset_count(), assets)
  }

  costs = spread.costs(self, @frames, nesting.contents, ranked)
  proof costs_by_need(self, costs, nesting.contents)
  (@nesting, @asset_costs) = (nesting, costs)
}

fn check_pairs(pairs: [Pair], asset_count: Size) fails NestingProblem {
  claim succeeds == are_allowed(pairs, asset_count)
  claim if pairs.size > max_count { fails :too_many_pairs }
  claim if pairs.size <= max_count and fails problem {
    problem is :unknown_asset(asset) and is_first_unknown(asset, pairs, asset_count)
  }

  if pairs.size > max_count { fail :too_many_pairs }
  for pair in pairs {
    if Int(pair.container) >= asset_count { fail :unknown_asset(pair.container) }
    if Int(pair.content) >= asset_count { fail :unknown_asset(pair.content) }
  }
}

// Puts the new asset in place of the old one, in every asset that directly contains that. Returns
// those containers, once each and in ascending order. The old asset keeps its own contents and its
// links. If an asset is unknown, or one would then contain itself, the graph stays as it was.
pub fn Graph.replace_content(edit self, old_asset: Asset, new_asset: Asset) -> List<Asset>
    fails NestingProblem {
  claim never panics
  claim terminates
  claim if fails or result.is_empty() { identical(self, old self) }
  claim identical(self, Graph { ..old self, nesting: @nesting, asset_costs: @asset_costs })

  // It's only refused for an unknown asset, or for a loop that it would really make.
  claim if Int(old_asset) >= @asset_count() {
    fails :unknown_asset(old_asset)
  } else if Int(new_asset) >= @asset_count() {
    fails :unknown_asset(new_asset)
  } else if fails problem {
    problem is :contains_itself(assets)
      and @would_loop(assets, old_asset, new_asset)
      and assets.all_distinct(asset => asset)
      and every asset in assets { assets[0] <= asset }
  }

  claim if succeeds {
    every outer: Int {
      every inner: Int {
        @contains(outer, inner) == (old self).would_contain(outer, inner, old_asset, new_asset)
      }
    }
  }

  claim every assets: List<Asset> {
    if succeeds { not (old self).would_loop(assets, old_asset, new_asset) }
  } by {
    if succeeds { makes_no_loop(old self, self, old_asset, new_asset, assets) }
  }

  claim if succeeds {
    result.is_sorted() and every outer: Asset {
      result.count_of(outer)
        == Int(old_asset != new_asset and (old self).contains(Int(outer), Int(old_asset)))
    }
  }

  if Int(old_asset) >= @asset_count() { fail :unknown_asset(old_asset) }
  if Int(new_asset) >= @asset_count() { fail :unknown_asset(new_asset) }
  if old_asset == new_asset { return [] }

  containers = @nesting.containers_of(old_asset)
  if not containers.is_empty() { @set_nesting(@nesting.pairs_replacing(old_asset, new_asset)) }
  containers
}

// Returns the direct pairs that the graph now goes by, with every replacement in them. Each comes
// once, in ascending order of container and then of content.
pub fn Graph.pairs(self) -> List<Pair> {
  claim never panics
  claim terminates
  claim are_in_order(result) and are_allowed(result, @asset_count())
  claim every outer: Int {
    every inner: Int { is_paired(result, outer, inner) == @contains(outer, inner) }
  }

  @nesting.pairs()
}

pub fn Graph.shot_count(self) -> Size { @by_shot.node_count }

pub fn Graph.asset_count(self) -> Size { @by_shot.target_count }

pub fn Graph.bundle_count(self) -> Size {
  claim never panics

  prove every each in @blocks.layout.all { each.bundle_count <= 1 << 12 }
  @blocks.layout.bundle_count + @by_shot.bundle_count()
}

// The bytes that the links take in both directions, with all the masks and tables that lead to
// them. That's all of a graph but its frames, its costs, its nesting and its own record.
pub fn Graph.byte_size(self) -> Int {
  claim never panics
  claim terminates
  claim result <= @plain_byte_size()

  @blocks.byte_size() + @by_shot.byte_size() + @by_asset.byte_size()
}

// The bytes that packed adjacency lists would take in both directions, with no bundles.
pub fn Graph.plain_byte_size(self) -> Int {
  claim never panics
  claim terminates

  // In each direction, there's a word for each link, each row's start and the last row's end.
  claim result == 4 * (2 * @link_count + @shot_count() + @asset_count() + 2)

  rows.byte_size(@shot_count(), @link_count) + rows.byte_size(@asset_count(), @link_count)
}

// The bytes that the nesting takes in both directions.
pub fn Graph.nesting_byte_size(self) -> Int {
  claim never panics
  claim terminates

  @nesting.byte_size()
}

// Returns a copy of each bundle, to show what the shots share.
pub fn Graph.bundles(self) -> List<Bundle> {
  claim never panics
  claim terminates
  claim result.size == @bundle_count() and are_sound(result)

  // A bundle has only real links, and no link is in two.
  claim every shot: Shot {
    every asset: Asset {
      times_in_bundles(result, shot, asset) <= Int(@has_link(Int(shot), Int(asset)))
    }
  }

  var bundles = @blocks.layout.bundles(spare: @by_shot.bundle_count())
  spec first = bundles
  for number in 0..@by_shot.bundle_count() {
    invariant bundles.size == first.size + number and are_sound(bundles)
    invariant every shot: Shot {
      every asset: Asset {
        times_in_bundles(bundles, shot, asset)
          == times_in_bundles(first, shot, asset)
            + @by_shot.times_before(number, Int(shot), Int(asset))
      }
    }

    bundle = Bundle {
      shots: @by_asset.bundle_targets(number).map(shot => Shot(shot)),
      assets: @by_shot.bundle_targets(number).map(asset => Asset(asset)),
    }

    proof copies_bundle(@by_shot, @by_asset, number, bundle)
    bundles.push(bundle)
  }

  bundles
}

// Returns a shot's assets, in ascending order.
pub fn Graph.assets_of(self, shot: Shot) -> List<Asset> fails Problem {
  claim never panics
  claim terminates
  claim if Int(shot) >= @shot_count() { fails :unknown_shot(shot) } else { succeeds }
  claim if succeeds {
    result.is_sorted() and every asset: Asset {
      result.count_of(asset) == Int(@has_link(Int(shot), Int(asset)))
    }
  }

  node = @shot_index(shot)
  (number, slot) = @blocks.layout.place_of(node) else {
    targets = @by_shot.sorted_targets(node)
    proof as_assets(targets)
    return targets.map(asset => Asset(asset))
  }

  others = @by_shot.plain_targets(node) else @by_shot.sorted_targets(node)[..]
  own_block = @blocks.layout.all[number]
  proof {
    block.lists_targets(own_block, slot)
    as_assets(own_block.targets(slot))
    as_assets(others)
  }

  var assets = own_block.assets_of(slot, others.size, asset => Asset(asset))
  order.merge_into(edit assets, others, asset => Asset(asset))
  assets
}

// Returns the shots that use an asset, in ascending order.
pub fn Graph.shots_of(self, asset: Asset) -> List<Shot> fails Problem {
  claim never panics
  claim terminates
  claim if Int(asset) >= @asset_count() { fails :unknown_asset(asset) } else { succeeds }
  claim if succeeds {
    result.is_sorted() and every shot: Shot {
      result.count_of(shot) == Int(@has_link(Int(shot), Int(asset)))
    }
  }

  node = @asset_index(asset)
  var shots = @blocks.shots_of(node)
  if @by_asset.has_links(node) {
    others = @by_asset.sorted_targets(node)
    proof as_shots(others)
    order.merge_into(edit shots, others, shot => Shot(shot))
  }

  shots
}

// Visits each of a shot's assets once, in no particular order, and allocates nothing. It stops at
// the first visit that fails.
pub fn Graph.each_asset<E>(self, shot: Shot, visit: fn(Asset) fails E) fails Problem | E {
  claim if Int(shot) >= @shot_count() { fails Problem.unknown_shot(shot) }
  claim if succeeds {
    every asset: u32 {
      call_visit(asset).calls.size == Int(@has_link(Int(shot), asset))
    }
  } except [visit]

  node = @shot_index(shot)
  if @blocks.layout.place_of(node) is some((number, slot)) {
    proof block.lists_targets(@blocks.layout.all[number], slot)
    @blocks.layout.all[number].each_asset(slot, asset => visit(Asset(asset)))
  }

  @by_shot.each_target(node, asset => visit(Asset(asset)))
}

// Visits each shot that uses an asset, as each_asset does for a shot.
pub fn Graph.each_shot<E>(self, asset: Asset, visit: fn(Shot) fails E) fails Problem | E {
  claim if Int(asset) >= @asset_count() { fails Problem.unknown_asset(asset) }
  claim if succeeds {
    every shot: u32 {
      call_visit(shot).calls.size == Int(@has_link(shot, Int(asset)))
    }
  } except [visit]

  node = @asset_index(asset)
  @blocks.each_shot(node, shot => visit(Shot(shot)))
  if @by_asset.has_links(node) { @by_asset.each_target(node, shot => visit(Shot(shot))) }
}

// Returns a shot's own assets and all that they contain at any depth, in ascending order.
pub fn Graph.needed_by(self, shot: Shot) -> List<Asset> fails Problem {
  claim never panics
  claim terminates
  claim if Int(shot) >= @shot_count() { fails :unknown_shot(shot) } else { succeeds }
  claim if succeeds {
    result.is_sorted()
      and every asset: Asset { result.count_of(asset) == Int(@needs(Int(shot), Int(asset))) }
  }

  linked = @assets_of(shot)
  proof needs_through(self, Int(shot), linked)
  reach.reached(@nesting.contents, linked).sorted()
}

// Returns the changed assets and all that contain any of them at any depth, once each and in
// ascending order. These must be published again, whether or not a shot needs them.
pub fn Graph.affected_by(self, changed: [Asset]) -> List<Asset> fails Problem {
  claim never panics
  claim terminates
  claim fails == changed.any(asset => Int(asset) >= @asset_count())
  claim if fails problem { @lacks_one_of(changed, problem) }
  claim if succeeds {
    result.is_sorted() and every outer: Asset {
      result.count_of(outer) == Int(any asset in changed { @includes(Int(outer), Int(asset)) })
    }
  }

  @check_assets(changed)
  proof @nesting.leads_both_ways()
  reach.reached(@nesting.containers, changed).sorted()
}

// Returns a chain from an asset that's linked to the shot down to this one, each containing the
// next. It's the shortest, and of those, the one with the lower asset where they first differ. It's
// empty if the shot doesn't need the asset. Its time goes by the smaller of all that the shot needs
// and all that contains the asset.
pub fn Graph.why_needed(self, shot: Shot, asset: Asset) -> List<Asset> fails Problem {
  claim never panics
  claim terminates
  claim if Int(shot) >= @shot_count() {
    fails :unknown_shot(shot)
  } else if Int(asset) >= @asset_count() {
    fails :unknown_asset(asset)
  } else {
    succeeds
  }

  claim if succeeds {
    if @needs(Int(shot), Int(asset)) { @is_chain(result, shot, asset) } else { result.is_empty() }
  }

  claim if succeeds {
    every other: List<Asset> {
      if @is_chain(other, shot, asset) { comes_first(result, other) }
    }
  }

  _ = @shot_index(shot)
  _ = @asset_index(asset)
  @shortest_chain(shot, asset)
}

// Returns every asset's cost, which is the frames to redo if it alone changes. Item i is asset i's.
// Don't add these up, since assets share shots. That's what combined_cost is for.
pub fn Graph.costs(self) -> List<Int> {
  claim never panics
  claim terminates
  claim result.size == @asset_count()
  claim every asset, cost in result { cost == @frames_where(shot => @needs(shot, asset)) } by {
    costs_frames(
      self,
      shot => Int(is_needed(@blocks.layout.all, @by_shot, @nesting.contents, shot, asset)),
      shot => @needs(shot, asset),
    )
  }

  copy @asset_costs
}

// Returns the frames to redo if all of these assets change. A shot counts once, however many of
// them it needs, and however many routes reach it.
pub fn Graph.combined_cost(self, changed: [Asset]) -> Int fails Problem {
  claim never panics
  claim terminates
  claim fails == changed.any(asset => Int(asset) >= @asset_count())
  claim if fails problem { @lacks_one_of(changed, problem) }
  claim if succeeds { result == @frames_where(shot => @touches(changed, shot)) }

  @check_assets(changed)
  @frames_of(@shots_touched(changed))
}

// Returns the shots that need any of these assets, once each and in ascending order.
pub fn Graph.shots_to_redo(self, changed: [Asset]) -> List<Shot> fails Problem {
  claim never panics
  claim terminates
  claim fails == changed.any(asset => Int(asset) >= @asset_count())
  claim if fails problem { @lacks_one_of(changed, problem) }
  claim if succeeds {
    result.is_sorted()
      and every shot: Shot { result.count_of(shot) == Int(@touches(changed, Int(shot))) }
  }

  @check_assets(changed)
  @list_of(@shots_touched(changed))
}

fn Graph.check_assets(self, changed: [Asset]) fails Problem {
  if changed.first_where(asset => Int(asset) >= @asset_count()) is some(asset) {
    fail :unknown_asset(asset)
  }
}

fn Graph.shot_index(self, shot: Shot) -> Size fails Problem {
  if Int(shot) >= @shot_count() { fail :unknown_shot(shot) }
  Int(shot)
}

fn Graph.asset_index(self, asset: Asset) -> Size fails Problem {
  if Int(asset) >= @asset_count() { fail :unknown_asset(asset) }
  Int(asset)
}

// Whether the links say that the shot uses the asset.
pub spec fn is_linked(links: [Link], shot: Int, asset: Int) -> Bool {
  any link in links { Int(link.shot) == shot and Int(link.asset) == asset }
}

// Whether the pairs say that one asset directly contains the other.
pub spec fn is_paired(pairs: [Pair], outer: Int, inner: Int) -> Bool {
  any pair in pairs { Int(pair.container) == outer and Int(pair.content) == inner }
}

// They ascend by container and then by content, with no repeats.
pub spec fn are_in_order(pairs: [Pair]) -> Bool {
  every later in 0..pairs.size {
    every at in 0..later {
      pairs[at].container < pairs[later].container
        or (pairs[at].container == pairs[later].container
          and pairs[at].content < pairs[later].content)
    }
  }
}

// Each asset is paired with the next, and the last with the first.
pub spec fn is_loop(pairs: [Pair], assets: [Asset]) -> Bool {
  assets.size > 0
    and (every at in 1..assets.size { is_paired(pairs, Int(assets[at - 1]), Int(assets[at])) })
    and is_paired(pairs, Int(assets[assets.size - 1]), Int(assets[0]))
}

// There aren't too many pairs, and they only name the film's assets.
pub spec fn are_allowed(pairs: [Pair], asset_count: Int) -> Bool {
  pairs.size <= max_count and are_known(pairs, asset_count)
}

pub spec fn are_known(pairs: [Pair], asset_count: Int) -> Bool {
  every pair in pairs {
    Int(pair.container) < asset_count and Int(pair.content) < asset_count
  }
}

// It's the first asset in the pairs that isn't in the film, taking a pair's container first.
pub spec fn is_first_unknown(asset: Asset, pairs: [Pair], asset_count: Int) -> Bool {
  Int(asset) >= asset_count and any at, pair in pairs {
    are_known(pairs[..at], asset_count)
      and asset == if Int(pair.container) >= asset_count { pair.container } else { pair.content }
  }
}

// The problem names the shot or the asset that makes a link bad, and no earlier link is bad.
pub spec fn is_about_first_bad_link(
  problem: Problem,
  links: [Link],
  shot_count: Int,
  asset_count: Int,
) -> Bool {
  any at, link in links {
    runs.are_known(links[..at], shot_count, asset_count) and match problem {
      :unknown_shot(shot) => shot == link.shot and Int(shot) >= shot_count
      :unknown_asset(asset) => asset == link.asset and Int(asset) >= asset_count
      :too_large => false
    }
  }
}

// The problem names a changed asset that isn't in the film.
pub spec fn Graph.lacks_one_of(self, changed: [Asset], problem: Problem) -> Bool {
  problem is :unknown_asset(asset) and changed.has(asset) and Int(asset) >= @asset_count()
}

// Whether the graph says that the shot uses the asset.
pub spec fn Graph.has_link(self, shot: Int, asset: Int) -> Bool { @times_by_shot(shot, asset) > 0 }

// Whether the graph says that one asset directly contains the other.
pub spec fn Graph.contains(self, outer: Int, inner: Int) -> Bool {
  @nesting.contents.times(outer, inner) > 0
}

// Whether it would, with the new asset in place of the old one.
pub spec fn Graph.would_contain(
  self,
  outer: Int,
  inner: Int,
  old_asset: Asset,
  new_asset: Asset,
) -> Bool {
  if inner == Int(new_asset) {
    @contains(outer, inner) or @contains(outer, Int(old_asset))
  } else {
    @contains(outer, inner) and inner != Int(old_asset)
  }
}

// With the new asset in place of the old one, each would contain the next, and the last the first.
pub spec fn Graph.would_loop(self, assets: [Asset], old_asset: Asset, new_asset: Asset) -> Bool {
  assets.size > 0
    and (every at in 1..assets.size {
      @would_contain(Int(assets[at - 1]), Int(assets[at]), old_asset, new_asset)
    })
    and @would_contain(Int(assets[assets.size - 1]), Int(assets[0]), old_asset, new_asset)
}

// Whether one asset is the other, or contains it at any depth.
pub spec fn Graph.includes(self, outer: Int, inner: Int) -> Bool {
  leads(@nesting.contents, outer, inner)
}

// Whether the shot is linked to the asset, or to one that contains it at any depth.
pub spec fn Graph.needs(self, shot: Int, asset: Int) -> Bool {
  any own: Int { @has_link(shot, own) and @includes(own, asset) }
}

// It starts at an asset that's linked to the shot and ends at this one, each containing the next.
pub spec fn Graph.is_chain(self, chain: [Asset], shot: Shot, asset: Asset) -> Bool {
  chain.size > 0
    and @has_link(Int(shot), Int(chain[0]))
    and chain[chain.size - 1] == asset
    and every at in 1..chain.size { @contains(Int(chain[at - 1]), Int(chain[at])) }
}

// The chain is shorter than the other, or as short and no higher where they first differ.
spec fn comes_first(chain: [Asset], other: [Asset]) -> Bool {
  chain.size < other.size
    or (chain.size == other.size and every at in 0..chain.size {
      if chain[..at] == other[..at] { chain[at] <= other[at] }
    })
}

// Whether the shot would need the asset, if these were the nesting's contents.
internal spec fn Graph.would_need(self, contents: Rows, shot: Int, asset: Int) -> Bool {
  any own: Int { @has_link(shot, own) and leads(contents, own, asset) }
}

// Whether the shot needs any of the changed assets.
pub spec fn Graph.touches(self, changed: [Asset], shot: Int) -> Bool {
  any asset in changed { @needs(shot, Int(asset)) }
}

// The total frames of the shots that pass the test.
pub spec fn Graph.frames_where(self, is_counted: fn(Int) -> Bool) -> Int {
  range_list(0, @frames.size).sum(shot => if is_counted(shot) { @frames[shot] } else { 0 })
}

// How many times a link is held for its shot, and for its asset.
spec fn Graph.times_by_shot(self, shot: Int, asset: Int) -> Int {
  times_in_blocks(@blocks.layout.all, shot, asset) + @by_shot.times(shot, asset)
}

spec fn Graph.times_by_asset(self, shot: Int, asset: Int) -> Int {
  @blocks.times(shot, asset) + @by_asset.times(asset, shot)
}

spec fn Graph.has_matching_parts(self) -> Bool {
  @frames.size == @by_shot.node_count == @by_asset.target_count
    and max(@frames.size, @by_shot.target_count) <= max_count
    and (@by_asset.node_count == 0 or @by_asset.node_count == @by_shot.target_count)
    and @blocks.is_for(@frames, @by_shot.target_count)
    and @by_asset.has_bundles_of(@by_shot)
    and @by_shot.all_save_space()
}

spec fn are_within_film(all: [Block], by_shot: Side) -> Bool {
  opaque

  every shot: Int {
    every asset: Int {
      if times_in_blocks(all, shot, asset) + by_shot.times(shot, asset) > 0 {
        0 <= shot < by_shot.node_count and 0 <= asset < by_shot.target_count
      }
    }
  }
}

// The blocks list each of their own links for its asset.
spec fn lists_own_links(blocks: Blocks) -> Bool {
  opaque

  every shot: Int {
    every asset: Int {
      times_in_blocks(blocks.layout.all, shot, asset) <= blocks.times(shot, asset)
    }
  }
}

spec fn links_held(all: [Block], by_shot: Side) -> Int {
  opaque

  grid_total(
    by_shot.node_count,
    by_shot.target_count,
    (shot, asset) => times_in_blocks(all, shot, asset) + by_shot.times(shot, asset),
  )
}

// The links that no block has take fewer bytes than they would with no bundles. Each would then be
// a word in each direction, and the assets would only need rows for a shot that's in no block.
spec fn beats_loose_links(blocks: Blocks, by_shot: Side, by_asset: Side) -> Bool {
  opaque

  (shots, assets) = (by_shot.node_count, by_shot.target_count)
  link_count = grid_total(shots, assets, (shot, asset) => by_shot.times(shot, asset))
  asset_rows = if needs_asset_rows(blocks, by_shot) { assets } else { 0 }
  by_shot.byte_size() + by_asset.byte_size() + 4 * blocks.loose_count(by_shot)
    < 4 * (2 * link_count + shots + asset_rows + 2)
}

spec fn needs_asset_rows(blocks: Blocks, by_shot: Side) -> Bool {
  opaque

  any shot in 0..by_shot.node_count {
    not blocks.layout.has_shot(shot)
      and any asset in 0..by_shot.target_count { by_shot.times(shot, asset) > 0 }
  }
}

spec fn are_costs(
  costs: [Int],
  frames: [u32],
  all: [Block],
  by_shot: Side,
  contents: Rows,
) -> Bool {
  opaque

  every asset, cost in costs {
    cost == cost_of(frames, shot => Int(is_needed(all, by_shot, contents, shot, asset)))
  }
}

spec fn has_no_loop(contents: Rows) -> Bool {
  opaque

  every assets: List<Asset> { not ranking.is_loop(contents, assets) }
}

// Graph.would_need, for a graph that's still in parts.
spec fn is_needed(all: [Block], by_shot: Side, contents: Rows, shot: Int, asset: Int) -> Bool {
  any own: Int {
    times_in_blocks(all, shot, own) + by_shot.times(shot, own) > 0 and leads(contents, own, asset)
  }
}

// Each bundle's lists are in order, and it has more links than it takes numbers to list.
pub spec fn are_sound(bundles: [Bundle]) -> Bool {
  every bundle in bundles {
    (shots, assets) = (bundle.shots, bundle.assets)
    is_in_order(shots)
      and is_in_order(assets)
      and shots.size * assets.size > shots.size + assets.size + 1
  }
}

// How many times the bundles imply this link.
pub spec fn times_in_bundles(bundles: [Bundle], shot: Shot, asset: Asset) -> Int {
  bundles.sum(bundle => bundle.shots.count_of(shot) * bundle.assets.count_of(asset))
}
