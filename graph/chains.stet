// Finds the chain that `why_needed` gives, which leads from one of a shot's own assets down to the
// asset that's asked about, the goal.
//
// A search up from the goal can find it, and so can a search down from the shot. Either may be huge
// while the other is tiny, as when every prop contains the goal, or the shot has a vast set. So the
// chain comes from whichever ends first:
//
// 1. Going up gets a head start. Going down can't begin until the shot's assets are listed, and
//    that alone may be more work than the whole search up.
// 2. If that doesn't end it, the shot's assets are listed, and the two searches take turns.
// 3. The one that ended gives a guide, which says how many steps from the goal each asset is that
//    could be in the chain. A search up is a guide already, but has yet to learn which of its
//    assets are the shot's own. A search down knows those, but has counted its steps from the wrong
//    end.
// 4. The chain follows the guide down from the nearest of the shot's own assets. It's built from
//    the top, since a tie goes to the lower asset where the chains first differ.

part of shotgraph

// What it returns is claimed on `why_needed`.
inline fn Graph.shortest_chain(self, shot: Shot, goal: Asset) -> List<Asset> fails Problem {
  proved require Int(shot) < @shot_count()

  var up = BreadthFirst([goal])
  if not @ends_in_head_start(edit up, Int(shot), proof_only([goal])) {
    linked = @assets_of(shot)
    if race_down(@nesting, linked, goal, edit up) is some(guide) {
      proof needs_through(self, Int(shot), linked)
      return follow_guide(@nesting, linked, goal, guide)
    }
  }

  // Going up has ended. The shot's assets that it didn't find aren't in the guide, so it does no
  // harm to list those too.
  found = up.steps.keys()
  starts = if @is_quicker_to_list(Int(shot), found) {
    @assets_of(shot)
  } else {
    @linked_among(Int(shot), found)
  }

  proof {
    guides_from_goal(@nesting, up.steps, starts, goal)
    chains_through(self, shot, starts, goal)
  }

  follow_guide(@nesting, starts, goal, up.steps)
}

// 1. The head start

// Goes up for about as much work as listing the shot's assets would take, and returns whether that
// ended the search.
inline fn Graph.ends_in_head_start(
  self,
  edit up: BreadthFirst,
  shot: Size,
  goal: ProofOnly<[Asset]>,
) -> Bool {
  proved require up.is_of(@nesting.containers, goal)
  claim never panics
  claim up.is_of(@nesting.containers, goal) and result == up.is_done()

  // Even measuring that work reads each of the shot's bundles, and there may be thousands. So it
  // waits until going up has done as much, by the size of the shot's row, which is known at once.
  work_to_measure = @by_shot.entry_count(shot)
  if up.ends_within(@nesting.containers, goal, work_to_measure) { return true }

  up.ends_within(@nesting.containers, goal, @work_to_list(shot, max_count))
}

// How many assets are read to list the shot's, or else some number past the limit. A shot in a
// block reads all of the block's.
fn Graph.work_to_list(self, shot: Size, limit: u32) -> Size {
  claim never panics

  in_side = @by_shot.count_past(shot, limit)
  (number, _) = @blocks.layout.place_of(shot) else return in_side
  in_side + @blocks.layout.all[number].assets.size
}

// 2. The race

// Going up gets this much work for each that going down does, since it's usually the smaller
// search.
const up_share = 4

// Searches down from the starts, taking turns with the search up from the goal. If going down ends
// first, this returns its guide. Otherwise `up` is done.
fn race_down(
  nesting: Nesting,
  starts: [Asset],
  goal: Asset,
  edit up: BreadthFirst,
) -> Map<Asset, Size>? {
  proved require up.is_of(nesting.containers, [goal])
  claim never panics
  claim terminates
  claim up.is_of(nesting.containers, [goal])
  claim if result is some(steps) { is_guide(nesting, steps, starts, goal) } else { up.is_done() }

  // `lead` is how far going up is ahead of its share.
  var down = BreadthFirst(starts), lead = 0
  while not down.is_done() {
    // Neither search gets more than a row ahead of its share.
    invariant lead.abs() <= up_share << 32
    decreases (1 << 33) - up.next - down.next

    if up.is_done() { return none }
    (up_work, down_work) =
      (up.next_work(nesting.containers), up_share * down.next_work(nesting.contents))
    if lead + up_work <= down_work {
      up.step(nesting.containers, proof_only([goal]))
      lead += up_work
    } else {
      down.step(nesting.contents, proof_only(starts))
      lead -= down_work
    }
  }

  guide_from_depths(nesting, down.steps, proof_only(starts), goal)
}

// 3. If going down ended first, its guide

// Takes all that the starts lead down to, each with its depth, and goes back through them from the
// deepest. Returns those that are in a shortest chain to the goal, each with its steps from there.
fn guide_from_depths(
  nesting: Nesting,
  depths: Map<Asset, Size>,
  starts: ProofOnly<[Asset]>,
  goal: Asset,
) -> Map<Asset, Size> {
  proved require are_fewest_steps(depths, nesting.contents, starts), reach.is_nearest_first(depths)
  claim never panics
  claim terminates
  claim is_guide(nesting, result, starts, goal)

  var steps = Map<Asset, Size>()
  steps[goal] = 0
  length = depths.get(goal) else {
    proof guides_nowhere(nesting, depths, steps, starts, goal)
    return steps
  }

  for at in reverse 0..depths.size {
    invariant has_gone_back(nesting, depths, steps, goal, at)

    (outer, depth) = (depths.key_at(at), depths.value_at(at))
    spec before = steps
    if depth < length and has_content_at(nesting, outer, steps, length - depth - 1) {
      steps[outer] = length - depth
    }

    proof goes_back(nesting, depths, before, steps, goal, at)
  }

  proof guides_from_starts(nesting, depths, steps, starts, goal)
  steps
}

fn has_content_at(nesting: Nesting, outer: Asset, steps: Map<Asset, Size>, count: Size) -> Bool {
  claim never panics
  claim result == leads_to_count(nesting, steps, outer, count)

  nesting.contents.row_if_any(Int(outer)).any(inner => steps.get(Asset(inner)) == count)
}

// 3. If going up ended first, the shot's own assets

// Whether listing the shot's assets reads less than looking up its link to each of these.
fn Graph.is_quicker_to_list(self, shot: Size, assets: [Asset]) -> Bool {
  claim never panics

  bundle_count = @by_shot.bundles_of(shot).size
  var work = 0
  for asset in assets {
    work += 1 + min(bundle_count, @by_asset.bundles_of(Int(asset)).size)
    if work > max_count { return true }
  }

  @work_to_list(shot, u32(work)) <= work
}

// Returns just those of the assets that the shot is linked to.
fn Graph.linked_among(self, shot: Size, assets: [Asset]) -> List<Asset> {
  proved require shot < @shot_count()
  claim never panics
  claim every asset: Asset {
    result.has(asset) == (assets.has(asset) and @has_link(shot, Int(asset)))
  }

  var linked = List<Asset>()
  for next in assets {
    if @finds_link(shot, Int(next)) { linked.push(next) }
  }

  linked
}

// Looks up one link, without listing the shot's assets or the asset's shots. Outside the blocks, it
// reads the shot's bundles or the asset's, whichever are fewer.
fn Graph.finds_link(self, shot: Size, asset: Size) -> Bool {
  proved require shot < @shot_count()
  claim never panics
  claim result == @has_link(shot, asset)

  proof is_held_somewhere(self, shot, asset)
  if asset >= @asset_count() { return false }
  if @blocks.has(shot, asset) { return true }
  if @by_shot.bundles_of(shot).size < @by_asset.bundles_of(asset).size {
    @by_shot.has(shot, asset)
  } else {
    @by_asset.has(asset, shot)
  }
}

// 4. The chain

// Returns the shortest chain from one of the starts down to the goal, or an empty one if there's
// none. Of equally short chains, it's the one with the lower asset where they first differ.
// `steps` is the guide.
fn follow_guide(
  nesting: Nesting,
  starts: [Asset],
  goal: Asset,
  steps: Map<Asset, Size>,
) -> List<Asset> {
  proved require is_guide(nesting, steps, starts, goal)
  claim never panics
  claim terminates
  claim result.is_empty() == not reaches(nesting.contents, starts, Int(goal))
  claim result.is_empty() or is_chain_from(nesting, result, starts, goal)
  claim every other: List<Asset> {
    if is_chain_from(nesting, other, starts, goal) { comes_first(result, other) }
  }

  proof reads_guide(nesting, steps, starts, goal)
  var last = nearest(starts, steps) else return []
  var chain: List<Asset> = [last]

  // An asset may have far more contents than `steps` has assets, so it's those that are tried.
  found = farthest_first(steps, steps[last])
  for at, (asset, count) in found {
    invariant is_descent(nesting, steps, starts, chain) and chain[chain.size - 1] == last
    invariant every done in 0..at { not comes_next(nesting, steps, last, found[done].0) }

    if count + 1 == steps[last] and nesting.containers.has(Int(asset), Int(last)) {
      proof is_nearest(nesting, steps, found, steps[chain[0]], last, at)
      chain.push(asset)
      last = asset
    }
  }

  proof ends_at_goal(nesting, steps, found, steps[chain[0]], last, goal)
  prove every other: List<Asset> {
    if is_chain_from(nesting, other, starts, goal) { comes_first(chain, other) }
  } by {
    descends_first(nesting, steps, starts, goal, chain, other)
  }

  chain
}

// Returns the assets that are nearer than the limit, with their steps. Of those that are equally
// far, the lower come first.
fn farthest_first(steps: Map<Asset, Size>, limit: Size) -> List<(Asset, Size)> {
  claim never panics
  claim terminates
  claim are_farthest_first(result, steps, limit)

  var found = List<(Asset, Size)>()
  for asset, count in steps {
    if count < limit { found.push((asset, count)) }
  }

  found.sort_by(((asset, count)) => (-count, asset))
  found
}

// Of the assets that the search found, returns the one with the fewest steps, and then the lowest.
fn nearest(assets: [Asset], steps: Map<Asset, Size>) -> Asset? {
  claim never panics
  claim (result is none) == every asset in assets { not steps.has(asset) }
  claim if result is some(found) {
    assets.has(found)
      and steps.has(found)
      and every asset in assets { is_nearer(steps, found, asset) }
  }

  assets.filter(asset => steps.has(asset)).min_by(asset => (steps[asset], asset))
}

// The chain is shorter than the other, or as short and no higher where they first differ.
spec fn comes_first(chain: [Asset], other: [Asset]) -> Bool {
  chain.size < other.size
    or (chain.size == other.size and every at in 0..chain.size {
      if chain[..at] == other[..at] { chain[at] <= other[at] }
    })
}
