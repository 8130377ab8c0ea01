// Compresses which shots use which assets into shared bundles, and totals the cost of a change
// directly on the compressed graph.
//
// This file has the types and the calls, and their claims are the package's promises. The terms
// that those use are in graph/terms.stet. The rest of graph/ has the longer methods, and proofs/
// the longer lemmas. DESIGN.md says what each of the other modules is for.

pub module

part graph/chains, graph/changes, graph/compressing, graph/invariants, graph/terms
part proofs/chains, proofs/changes, proofs/compressing, proofs/shotgraph

import ./bits
import ./block { Block }
import ./blocks { Blocks }
import ./carve { Carving, are_kept, blocks_of }
import ./general_search
import ./layout { cost_of, times_in_blocks }
import ./lists { call_visit, is_ascending, grid_total, occurrences }
import ./nesting { Nesting, pair_count }
import ./order { as_assets, as_shots, is_in_order }
import ./ranking
import ./reach { BreadthFirst, are_fewest_steps, has_real_steps, joins, leads, reaches }
import ./rows { Rows }
import ./runs
import ./side { Side }
import ./spread

// Shots and assets are each numbered from 0.
pub type Shot = distinct u32
pub type Asset = distinct u32

// Says that a shot uses an asset.
pub data Link { shot: Shot, asset: Asset }

// Says that one asset contains another.
pub data Pair { container: Asset, content: Asset }

// A group of shots that all use one group of assets. Both lists are in ascending order.
pub data Bundle { shots: List<Shot>, assets: List<Asset> }

// The most shots that a film can have, and likewise the most assets and the most links. It keeps
// every number in the packed lists within 32 bits, and every total of frames within an Int.
pub const max_count = (1 << 31) - 1

pub type Problem = unknown_shot(Shot) | unknown_asset(Asset) | too_large

Problem is Shown {
  fn text(self) -> Text {
    match self {
      :unknown_shot(shot) => "the film has no shot {shot}"
      :unknown_asset(asset) => "the film has no asset {asset}"
      :too_large => "a film can't have more than {max_count} shots, assets or links"
    }
  }
}

// Why a nesting or a replacement was refused. These aren't cases of Problem, since callers match on
// all of those.
pub type NestingProblem =
  | too_many_pairs
  | unknown_asset(Asset)
  // Each asset is listed once, from the lowest. Each contains the next, and the last the first.
  | contains_itself(List<Asset>)

NestingProblem is Shown {
  fn text(self) -> Text {
    match self {
      :too_many_pairs => "a nesting can't have more than {max_count} pairs"
      :unknown_asset(asset) => Problem.unknown_asset(asset).text()
      :contains_itself(assets) => "an asset contains itself, by the loop {assets}"
    }
  }
}

// A film's compressed links, which never change, and its nesting, which can be swapped or edited.
// In each direction, a link is either in the blocks, as masks, or in the side, as lists.
pub type Graph {
  frames: List<u32>,
  pub readonly link_count: Size,
  blocks: Blocks,
  by_shot: Side,
  by_asset: Side,
  nesting: Nesting,
  asset_costs: List<Int>,
}
  // Each link is held exactly once for its shot, and exactly once for its asset.
  claim every shot: Int {
    every asset: Int {
      @times_by_shot(shot, asset) == @times_by_asset(shot, asset) <= 1
    }
  }

  // The count is of the links that are really held, and those are all within the film.
  claim @link_count == links_held(@blocks.layout.all, @by_shot)
  claim are_within_film(@blocks.layout.all, @by_shot)

  // A link that's in a block is listed for its asset by the blocks, and not by the side.
  claim lists_own_links(@blocks)

  // The frames, the blocks and the two sides are all of one film, and the sides share their
  // bundles.
  claim @has_matching_parts()

  // The nesting has rows only for the film's assets, and no asset contains itself.
  claim @nesting.contents.count() <= @asset_count()
  claim has_no_loop(@nesting.contents)

  // Every asset has a stored cost, which is right for the present nesting.
  claim @asset_costs.size == @asset_count()
  claim are_costs(@asset_costs, @frames, @blocks.layout.all, @by_shot, @nesting.contents)

  // The links take no more bytes than they would in plain lists.
  claim @blocks.bytes() + @by_shot.byte_size() + @by_asset.byte_size()
    <= 4 * (2 * @link_count + @shot_count() + @asset_count() + 2)

  // If the sides have any bundles, those together save more than they add.
  claim @by_shot.bundle_count() == 0 or beats_loose_links(@blocks, @by_shot, @by_asset)

// Making a graph

// Makes the graph of a film in which shot i is frames[i] long. The links may come in any order, and
// one that's repeated counts once.
pub fn compress(frames: [u32], asset_count: Size, links: [Link]) -> Graph fails Problem {
  spec is_small_enough = max(frames.size, max(asset_count, links.size)) <= max_count
  spec knows_all = links.all(link => Int(link.shot) < frames.size and Int(link.asset) < asset_count)

  claim never panics
  claim terminates
  claim succeeds == (is_small_enough and knows_all)
  claim if not is_small_enough { fails :too_large }
  claim if is_small_enough and fails problem {
    is_about_first_bad_link(problem, links, frames.size, asset_count)
  }

  claim if succeeds {
    result.frames == frames
      and result.shot_count() == frames.size
      and result.asset_count() == asset_count
  }

  // No link is lost, and none is made up.
  claim if succeeds {
    every shot: Int {
      every asset: Int {
        result.has_link(shot, asset) == is_linked(links, shot, asset)
      }
    }
  }

  // Until it's given a nesting, a shot needs just what it's linked to.
  claim if succeeds {
    every shot: Int {
      every asset: Int { result.needs(shot, asset) == result.has_link(shot, asset) }
    }
  }

  claim if succeeds {
    result.link_count
      == grid_total(frames.size, asset_count, (shot, asset) => Int(is_linked(links, shot, asset)))
  }

  if max(frames.size, max(asset_count, links.size)) > max_count { fail :too_large }
  (carvings, rest) = carve_links(frames.size, asset_count, links)
  graph = pack_graph(frames, asset_count, carvings, rest, proof_only(links))
  proof graph.nesting.leads_nowhere()
  graph
}

// What a change costs

// Returns every asset's cost, which is the frames to redo if it alone changes. Item i is asset i's.
// Don't add these up, since assets share shots. That's what combined_cost is for.
pub fn Graph.costs(self) -> List<Int> {
  claim never panics
  claim terminates
  claim result.size == @asset_count()
  claim every asset, cost in result { cost == @frames_where(shot => @needs(shot, asset)) } by {
    costs_frames(
      self,
      shot => Int(is_needed(@blocks.layout.all, @by_shot, @nesting.contents, shot, asset)),
      shot => @needs(shot, asset),
    )
  }

  copy @asset_costs
}

// Returns the frames to redo if all of these assets change. A shot counts once, however many of
// them it needs, and however many routes reach it.
pub fn Graph.combined_cost(self, changed: [Asset]) -> Int fails Problem {
  claim never panics
  claim terminates
  claim fails == changed.any(asset => Int(asset) >= @asset_count())
  claim if fails problem { @lacks_one_of(changed, problem) }
  claim if succeeds { result == @frames_where(shot => @touches(changed, shot)) }

  @check_assets(changed)
  @frames_of(@shots_touched(changed))
}

// Returns the shots that need any of these assets, once each and in ascending order.
pub fn Graph.shots_to_redo(self, changed: [Asset]) -> List<Shot> fails Problem {
  claim never panics
  claim terminates
  claim fails == changed.any(asset => Int(asset) >= @asset_count())
  claim if fails problem { @lacks_one_of(changed, problem) }
  claim if succeeds {
    result.is_sorted()
      and every shot: Shot { result.count_of(shot) == Int(@touches(changed, Int(shot))) }
  }

  @check_assets(changed)
  @list_of(@shots_touched(changed))
}

// Listing links

// Returns a shot's assets, in ascending order.
pub fn Graph.assets_of(self, shot: Shot) -> List<Asset> fails Problem {
  claim never panics
  claim terminates
  claim if Int(shot) >= @shot_count() { fails :unknown_shot(shot) } else { succeeds }
  claim if succeeds {
    result.is_sorted() and every asset: Asset {
      result.count_of(asset) == Int(@has_link(Int(shot), Int(asset)))
    }
  }

  node = @shot_index(shot)
  (number, slot) = @blocks.layout.place_of(node) else {
    targets = @by_shot.sorted_targets(node)
    proof as_assets(targets)
    return targets.map(asset => Asset(asset))
  }

  others = @by_shot.plain_targets(node) else @by_shot.sorted_targets(node)[..]
  own_block = @blocks.layout.all[number]
  proof {
    block.lists_targets(own_block, slot)
    as_assets(own_block.targets(slot))
    as_assets(others)
  }

  var assets = own_block.assets_of(slot, others.size, asset => Asset(asset))
  order.merge_into(edit assets, others, asset => Asset(asset))
  assets
}

// Returns the shots that use an asset, in ascending order.
pub fn Graph.shots_of(self, asset: Asset) -> List<Shot> fails Problem {
  claim never panics
  claim terminates
  claim if Int(asset) >= @asset_count() { fails :unknown_asset(asset) } else { succeeds }
  claim if succeeds {
    result.is_sorted() and every shot: Shot {
      result.count_of(shot) == Int(@has_link(Int(shot), Int(asset)))
    }
  }

  node = @asset_index(asset)
  var shots = @blocks.shots_of(node)
  if @by_asset.has_links(node) {
    others = @by_asset.sorted_targets(node)
    proof as_shots(others)
    order.merge_into(edit shots, others, shot => Shot(shot))
  }

  shots
}

// Visits each of a shot's assets once, in no particular order, and allocates nothing. It stops at
// the first visit that fails.
pub fn Graph.each_asset<E>(self, shot: Shot, visit: fn(Asset) fails E) fails Problem | E {
  claim if Int(shot) >= @shot_count() { fails Problem.unknown_shot(shot) }
  claim if succeeds {
    every asset: u32 {
      call_visit(asset).calls.size == Int(@has_link(Int(shot), asset))
    }
  } except [visit]

  node = @shot_index(shot)
  if @blocks.layout.place_of(node) is some((number, slot)) {
    proof block.lists_targets(@blocks.layout.all[number], slot)
    @blocks.layout.all[number].each_asset(slot, asset => visit(Asset(asset)))
  }

  @by_shot.each_target(node, asset => visit(Asset(asset)))
}

// Visits each shot that uses an asset, as each_asset does for a shot.
pub fn Graph.each_shot<E>(self, asset: Asset, visit: fn(Shot) fails E) fails Problem | E {
  claim if Int(asset) >= @asset_count() { fails Problem.unknown_asset(asset) }
  claim if succeeds {
    every shot: u32 {
      call_visit(shot).calls.size == Int(@has_link(shot, Int(asset)))
    }
  } except [visit]

  node = @asset_index(asset)
  @blocks.each_shot(node, shot => visit(Shot(shot)))
  if @by_asset.has_links(node) { @by_asset.each_target(node, shot => visit(Shot(shot))) }
}

// Editing the nesting

// Says which assets contain which, in place of any earlier nesting. The pairs may come in any
// order, and one that's repeated counts once. If they're refused, the graph stays as it was.
pub fn Graph.set_nesting(edit self, pairs: [Pair]) fails NestingProblem {
  claim never panics
  claim terminates
  claim if fails { identical(self, old self) }

  // No link is added or lost, and the bundles, counts and sizes stay as they are.
  claim identical(self, Graph { ..old self, nesting: @nesting, asset_costs: @asset_costs })

  // It's only refused for a real fault, and for the first kind that it has.
  claim if fails problem {
    match problem {
      :too_many_pairs => pairs.size > max_count
      :unknown_asset(asset) =>
        pairs.size <= max_count and is_first_unknown(asset, pairs, @asset_count())
      :contains_itself(assets) => are_allowed(pairs, @asset_count())
        and is_loop(pairs, assets)
        and assets.all_distinct(asset => asset)
        and every asset in assets { assets[0] <= asset }
    }
  }

  claim if succeeds {
    are_allowed(pairs, @asset_count()) and every assets: List<Asset> { not is_loop(pairs, assets) }
  }

  claim if succeeds {
    every outer: Int {
      every inner: Int { @contains(outer, inner) == is_paired(pairs, outer, inner) }
    }
  }

  claim if succeeds {
    @nesting_byte_size() <= 16 * (@asset_count() + pair_count(pairs, @asset_count())) + 16
  }

  check_pairs(pairs, @asset_count())
  nesting = Nesting.new(pairs, @asset_count())
  ranked = ranking.rank(nesting.contents, @asset_count()) catch found {
    fail :contains_itself(found.assets)
  }

  // Ranks fall from each asset to its contents, so there's no loop.
  prove every assets: List<Asset> { not is_loop(pairs, assets) } by {
    ranking.rules_out_loop(ranked, nesting.contents, @asset_count(), assets)
  }

  costs = spread.costs(self, @frames, nesting.contents, ranked)
  proof costs_by_need(self, costs, nesting.contents)
  (@nesting, @asset_costs) = (nesting, costs)
}

// Puts the new asset in place of the old one, in every asset that directly contains that. Returns
// those containers, once each and in ascending order. The old asset keeps its own contents and its
// links. If an asset is unknown, or one would then contain itself, the graph stays as it was.
pub fn Graph.replace_content(edit self, old_asset: Asset, new_asset: Asset) -> List<Asset>
    fails NestingProblem {
  claim never panics
  claim terminates
  claim if fails or result.is_empty() { identical(self, old self) }
  claim identical(self, Graph { ..old self, nesting: @nesting, asset_costs: @asset_costs })

  // It's only refused for an unknown asset, or for a loop that it would really make.
  claim if Int(old_asset) >= @asset_count() {
    fails :unknown_asset(old_asset)
  } else if Int(new_asset) >= @asset_count() {
    fails :unknown_asset(new_asset)
  } else if fails problem {
    problem is :contains_itself(assets)
      and @would_loop(assets, old_asset, new_asset)
      and assets.all_distinct(asset => asset)
      and every asset in assets { assets[0] <= asset }
  }

  claim if succeeds {
    every outer: Int {
      every inner: Int {
        @contains(outer, inner) == (old self).would_contain(outer, inner, old_asset, new_asset)
      }
    }
  }

  claim every assets: List<Asset> {
    if succeeds { not (old self).would_loop(assets, old_asset, new_asset) }
  } by {
    if succeeds { makes_no_loop(old self, self, old_asset, new_asset, assets) }
  }

  claim if succeeds {
    result.is_sorted() and every outer: Asset {
      result.count_of(outer)
        == Int(old_asset != new_asset and (old self).contains(Int(outer), Int(old_asset)))
    }
  }

  if Int(old_asset) >= @asset_count() { fail :unknown_asset(old_asset) }
  if Int(new_asset) >= @asset_count() { fail :unknown_asset(new_asset) }
  if old_asset == new_asset { return [] }

  containers = @nesting.containers_of(old_asset)
  if not containers.is_empty() { @set_nesting(@nesting.pairs_replacing(old_asset, new_asset)) }
  containers
}

// Asking about the nesting

// Returns the direct pairs that the graph now goes by, with every replacement in them. Each comes
// once, in ascending order of container and then of content.
pub fn Graph.pairs(self) -> List<Pair> {
  claim never panics
  claim terminates
  claim are_in_order(result) and are_allowed(result, @asset_count())
  claim every outer: Int {
    every inner: Int { is_paired(result, outer, inner) == @contains(outer, inner) }
  }

  @nesting.pairs()
}

// Returns a shot's own assets and all that they contain at any depth, in ascending order.
pub fn Graph.needed_by(self, shot: Shot) -> List<Asset> fails Problem {
  claim never panics
  claim terminates
  claim if Int(shot) >= @shot_count() { fails :unknown_shot(shot) } else { succeeds }
  claim if succeeds {
    result.is_sorted()
      and every asset: Asset { result.count_of(asset) == Int(@needs(Int(shot), Int(asset))) }
  }

  linked = @assets_of(shot)
  proof needs_through(self, Int(shot), linked)
  reach.reached(@nesting.contents, linked).sorted()
}

// Returns the changed assets and all that contain any of them at any depth, once each and in
// ascending order. These must be published again, whether or not a shot needs them.
pub fn Graph.affected_by(self, changed: [Asset]) -> List<Asset> fails Problem {
  claim never panics
  claim terminates
  claim fails == changed.any(asset => Int(asset) >= @asset_count())
  claim if fails problem { @lacks_one_of(changed, problem) }
  claim if succeeds {
    result.is_sorted() and every outer: Asset {
      result.count_of(outer) == Int(any asset in changed { @includes(Int(outer), Int(asset)) })
    }
  }

  @check_assets(changed)
  proof @nesting.leads_both_ways()
  reach.reached(@nesting.containers, changed).sorted()
}

// Returns a chain from an asset that's linked to the shot down to this one, each containing the
// next. It's the shortest, and of those, the one with the lower asset where they first differ. It's
// empty if the shot doesn't need the asset. Its time goes by the smaller of all that the shot needs
// and all that contains the asset.
pub fn Graph.why_needed(self, shot: Shot, asset: Asset) -> List<Asset> fails Problem {
  claim never panics
  claim terminates
  claim if Int(shot) >= @shot_count() {
    fails :unknown_shot(shot)
  } else if Int(asset) >= @asset_count() {
    fails :unknown_asset(asset)
  } else {
    succeeds
  }

  claim if succeeds {
    if @needs(Int(shot), Int(asset)) { @is_chain(result, shot, asset) } else { result.is_empty() }
  }

  claim if succeeds {
    every other: List<Asset> {
      if @is_chain(other, shot, asset) { comes_first(result, other) }
    }
  }

  _ = @shot_index(shot)
  _ = @asset_index(asset)
  @shortest_chain(shot, asset)
}

// Counts, sizes and bundles

pub fn Graph.shot_count(self) -> Size { @by_shot.node_count }

pub fn Graph.asset_count(self) -> Size { @by_shot.target_count }

pub fn Graph.bundle_count(self) -> Size {
  claim never panics

  prove every each in @blocks.layout.all { each.bundle_count <= 1 << 12 }
  @blocks.layout.bundle_count + @by_shot.bundle_count()
}

// The bytes that the links take in both directions, with all the masks and tables that lead to
// them. That's all of a graph but its frames, its costs, its nesting and its own record.
pub fn Graph.byte_size(self) -> Int {
  claim never panics
  claim terminates
  claim result <= @plain_byte_size()

  @blocks.byte_size() + @by_shot.byte_size() + @by_asset.byte_size()
}

// The bytes that packed adjacency lists would take in both directions, with no bundles.
pub fn Graph.plain_byte_size(self) -> Int {
  claim never panics
  claim terminates

  // In each direction, there's a word for each link, each row's start and the last row's end.
  claim result == 4 * (2 * @link_count + @shot_count() + @asset_count() + 2)

  rows.byte_size(@shot_count(), @link_count) + rows.byte_size(@asset_count(), @link_count)
}

// The bytes that the nesting takes in both directions.
pub fn Graph.nesting_byte_size(self) -> Int {
  claim never panics
  claim terminates

  @nesting.byte_size()
}

// Returns a copy of each bundle, to show what the shots share.
pub fn Graph.bundles(self) -> List<Bundle> {
  claim never panics
  claim terminates
  claim result.size == @bundle_count() and are_sound(result)

  // A bundle has only real links, and no link is in two.
  claim every shot: Shot {
    every asset: Asset {
      times_in_bundles(result, shot, asset) <= Int(@has_link(Int(shot), Int(asset)))
    }
  }

  var bundles = @blocks.layout.bundles(spare: @by_shot.bundle_count())
  spec first = bundles
  for number in 0..@by_shot.bundle_count() {
    invariant bundles.size == first.size + number and are_sound(bundles)
    invariant every shot: Shot {
      every asset: Asset {
        times_in_bundles(bundles, shot, asset)
          == times_in_bundles(first, shot, asset)
            + @by_shot.times_before(number, Int(shot), Int(asset))
      }
    }

    bundle = Bundle {
      shots: @by_asset.bundle_targets(number).map(shot => Shot(shot)),
      assets: @by_shot.bundle_targets(number).map(asset => Asset(asset)),
    }

    proof copies_bundle(@by_shot, @by_asset, number, bundle)
    bundles.push(bundle)
  }

  bundles
}

// Refusing what isn't in the film

fn Graph.shot_index(self, shot: Shot) -> Size fails Problem {
  if Int(shot) >= @shot_count() { fail :unknown_shot(shot) }
  Int(shot)
}

fn Graph.asset_index(self, asset: Asset) -> Size fails Problem {
  if Int(asset) >= @asset_count() { fail :unknown_asset(asset) }
  Int(asset)
}

fn Graph.check_assets(self, changed: [Asset]) fails Problem {
  if changed.first_where(asset => Int(asset) >= @asset_count()) is some(asset) {
    fail :unknown_asset(asset)
  }
}

fn check_pairs(pairs: [Pair], asset_count: Size) fails NestingProblem {
  claim succeeds == are_allowed(pairs, asset_count)
  claim if pairs.size > max_count { fails :too_many_pairs }
  claim if pairs.size <= max_count and fails problem {
    problem is :unknown_asset(asset) and is_first_unknown(asset, pairs, asset_count)
  }

  if pairs.size > max_count { fail :too_many_pairs }
  for pair in pairs {
    if Int(pair.container) >= asset_count { fail :unknown_asset(pair.container) }
    if Int(pair.content) >= asset_count { fail :unknown_asset(pair.content) }
  }
}
