part of shotgraph

// A link that the blocks don't list is in both of the sides.
proof fn is_held_somewhere(graph: Graph, shot: Size, asset: Size) {
  spec is_in_blocks = graph.blocks.times(shot, asset) > 0

  claim graph.has_link(shot, asset) == (is_in_blocks or graph.by_shot.times(shot, asset) > 0)
  claim graph.has_link(shot, asset) == (is_in_blocks or graph.by_asset.times(asset, shot) > 0)
  claim if graph.has_link(shot, asset) { asset < graph.asset_count() }

  prove every each in graph.blocks.layout.all { each.times(shot, asset) >= 0 }
  prove times_in_blocks(graph.blocks.layout.all, shot, asset) >= 0
}

// A chain can only start at one of the shot's own assets that includes the goal.
proof fn chains_through(graph: Graph, shot: Shot, starts: [Asset], goal: Asset) {
  require every start in starts { graph.has_link(Int(shot), Int(start)) }
  require every own: Asset {
    if graph.has_link(Int(shot), Int(own)) and graph.includes(Int(own), Int(goal)) {
      starts.has(own)
    }
  }

  claim graph.needs(Int(shot), Int(goal))
    == reach.reaches(graph.nesting.contents, starts, Int(goal))
  claim every chain: List<Asset> {
    graph.is_chain(chain, shot, goal) == is_chain_from(graph.nesting, chain, starts, goal)
  } by {
    if graph.is_chain(chain, shot, goal) { graph.follows_chain(chain, shot, goal) }
  }
}

spec fn is_chain_from(nesting: Nesting, chain: [Asset], starts: [Asset], goal: Asset) -> Bool {
  chain.size > 0
    and starts.has(chain[0])
    and joins(nesting.contents, chain, Int(chain[0]), Int(goal))
}

// The counts are real and no pair offers a shortcut. An asset may be left out if no shortest chain
// has it.
spec fn is_guide(nesting: Nesting, steps: Map<Asset, Size>, starts: [Asset], goal: Asset) -> Bool {
  opaque

  has_real_steps(steps, nesting.containers, [goal])
    and has_no_shortcut(nesting, steps)
    and reaches(nesting.contents, starts, Int(goal)) == (any start in starts { steps.has(start) })
    and every other: List<Asset> {
      if is_chain_from(nesting, other, starts, goal) { covers_or_beats(steps, starts, other) }
    }
}

spec fn has_no_shortcut(nesting: Nesting, steps: Map<Asset, Size>) -> Bool {
  every outer: Asset {
    every inner: Asset {
      if steps.has(outer)
          and steps.has(inner)
          and nesting.contents.times(Int(outer), Int(inner)) > 0 {
        steps[outer] <= steps[inner] + 1
      }
    }
  }
}

spec fn covers_or_beats(steps: Map<Asset, Size>, starts: [Asset], chain: [Asset]) -> Bool {
  (every asset in chain { steps.has(asset) })
    or any start in starts { steps.has(start) and steps[start] + 1 < chain.size }
}

proof fn reads_guide(nesting: Nesting, steps: Map<Asset, Size>, starts: [Asset], goal: Asset) {
  require is_guide(nesting, steps, starts, goal)
  claim has_real_steps(steps, nesting.containers, [goal]) and has_no_shortcut(nesting, steps)
  claim reaches(nesting.contents, starts, Int(goal)) == any start in starts { steps.has(start) }
  claim every other: List<Asset> {
    if is_chain_from(nesting, other, starts, goal) {
      any start in starts { steps.has(start) }
    }
  }
}

// A whole search up from the goal is a guide, for any starts.
proof fn guides_from_goal(nesting: Nesting, steps: Map<Asset, Size>, starts: [Asset], goal: Asset) {
  require are_fewest_steps(steps, nesting.containers, [goal])
  claim is_guide(nesting, steps, starts, goal)
  claim every outer: Asset {
    steps.has(outer) == leads(nesting.contents, Int(outer), Int(goal))
  }

  reach.finds_all(steps, nesting.containers, [goal])
  nesting.leads_both_ways()
  prove every other: List<Asset> {
    every at in 0..other.size {
      if is_chain_from(nesting, other, starts, goal) { steps.has(other[at]) }
    }
  } by {
    reach.follows(nesting.contents, other[at..], Int(other[at]), Int(goal))
  }
}

spec fn leads_to_count(
  nesting: Nesting,
  steps: Map<Asset, Size>,
  outer: Asset,
  count: Int,
) -> Bool {
  any inner: Asset {
    nesting.contents.times(Int(outer), Int(inner)) > 0
      and steps.has(inner)
      and steps[inner] == count
  }
}

// Each asset in `steps` is in a shortest chain to the goal. Of the assets from `start` on in
// `depths`, it has all that lead to one of those a level deeper.
spec fn has_gone_back(
  nesting: Nesting,
  depths: Map<Asset, Size>,
  steps: Map<Asset, Size>,
  goal: Asset,
  start: Int,
) -> Bool {
  depths.has(goal)
    and steps.get(goal) == 0
    and (every asset: Asset {
      if steps.has(asset) {
        depths.has(asset)
          and depths[asset] + steps[asset] == depths[goal]
          and (asset == goal or leads_to_count(nesting, steps, asset, steps[asset] - 1))
      }
    })
    and every at, entry in depths.entry_list() {
      if at >= start and leads_to_count(nesting, steps, entry.key, depths[goal] - entry.value - 1) {
        steps.has(entry.key)
      }
    }
}

proof fn goes_back(
  nesting: Nesting,
  depths: Map<Asset, Size>,
  before: Map<Asset, Size>,
  after: Map<Asset, Size>,
  goal: Asset,
  at: Int,
) {
  require 0 <= at < depths.size, reach.is_nearest_first(depths)
  require has_gone_back(nesting, depths, before, goal, at + 1)

  spec entry = depths.entry_list()[at]
  spec count = depths[goal] - entry.value

  require every asset: Asset {
    if asset == entry.key and leads_to_count(nesting, before, asset, count - 1) {
      after.has(asset) and after[asset] == count
    } else {
      after.get(asset) == before.get(asset)
    }
  }

  claim has_gone_back(nesting, depths, after, goal, at)

  prove depths.get(entry.key) == entry.value
  prove every asset: Asset {
    if before.has(asset) { after.get(asset) == before.get(asset) }
  }
}

proof fn guides_nowhere(
  nesting: Nesting,
  depths: Map<Asset, Size>,
  steps: Map<Asset, Size>,
  starts: [Asset],
  goal: Asset,
) {
  require are_fewest_steps(depths, nesting.contents, starts), not depths.has(goal)
  require steps.get(goal) == 0, every asset, _ in steps { asset == goal }
  claim is_guide(nesting, steps, starts, goal)

  reach.finds_all(depths, nesting.contents, starts)
}

// An asset in a shortest chain leads back to a start.
proof fn has_start(
  nesting: Nesting,
  depths: Map<Asset, Size>,
  steps: Map<Asset, Size>,
  starts: [Asset],
  goal: Asset,
  asset: Asset,
  depth: Int,
) {
  require has_real_steps(depths, nesting.contents, starts),
    has_gone_back(nesting, depths, steps, goal, 0)
  require steps.has(asset), depths.has(asset), depths[asset] == depth
  claim any start in starts { steps.has(start) and steps[start] == depths[goal] }
  decreases depth

  prove every outer, less in depths {
    if less + 1 == depth and nesting.contents.times(Int(outer), Int(asset)) > 0 {
      any start in starts { steps.has(start) and steps[start] == depths[goal] }
    }
  } by {
    has_start(nesting, depths, steps, starts, goal, outer, less)
  }
}

// All of a shortest chain is found on the way back.
proof fn has_rest(
  nesting: Nesting,
  depths: Map<Asset, Size>,
  steps: Map<Asset, Size>,
  starts: [Asset],
  goal: Asset,
  chain: [Asset],
  at: Int,
) {
  require are_fewest_steps(depths, nesting.contents, starts),
    has_gone_back(nesting, depths, steps, goal, 0)
  require is_chain_from(nesting, chain, starts, goal),
    chain.size <= depths[goal] + 1,
    0 <= at < chain.size
  claim steps.has(chain[at]) and depths[chain[at]] == at
  decreases chain.size - at

  reach.counts_path(depths, nesting.contents, starts, chain, at)
  if at + 1 < chain.size {
    has_rest(nesting, depths, steps, starts, goal, chain, at + 1)
  }
}

// Going back from the goal through a whole search down leaves a guide.
proof fn guides_from_starts(
  nesting: Nesting,
  depths: Map<Asset, Size>,
  steps: Map<Asset, Size>,
  starts: [Asset],
  goal: Asset,
) {
  require are_fewest_steps(depths, nesting.contents, starts),
    has_gone_back(nesting, depths, steps, goal, 0)
  claim is_guide(nesting, steps, starts, goal)

  reach.finds_all(depths, nesting.contents, starts)
  has_start(nesting, depths, steps, starts, goal, goal, depths[goal])
  prove has_real_steps(steps, nesting.containers, [goal])
  prove has_no_shortcut(nesting, steps)
  prove every other: List<Asset> {
    every at in 0..other.size {
      if is_chain_from(nesting, other, starts, goal) and other.size <= depths[goal] + 1 {
        steps.has(other[at])
      }
    }
  } by {
    has_rest(nesting, depths, steps, starts, goal, other, at)
  }
}

spec fn are_farthest_first(found: [(Asset, Size)], steps: Map<Asset, Size>, limit: Int) -> Bool {
  (every item in found { steps.get(item.0) == item.1 })
    and (every asset, count in steps { count >= limit or found.has((asset, count)) })
    and every later in 0..found.size {
      every at in 0..later {
        found[at].1 > found[later].1
          or (found[at].1 == found[later].1 and found[at].0 <= found[later].0)
      }
    }
}

// The outer asset contains the inner one, which is a step nearer the goal.
spec fn comes_next(nesting: Nesting, steps: Map<Asset, Size>, outer: Asset, inner: Asset) -> Bool {
  steps.has(outer)
    and steps.has(inner)
    and steps[inner] + 1 == steps[outer]
    and nesting.contents.times(Int(outer), Int(inner)) > 0
}

spec fn is_nearer(steps: Map<Asset, Size>, asset: Asset, other: Asset) -> Bool {
  not steps.has(other)
    or (steps.has(asset)
      and (steps[asset] < steps[other] or (steps[asset] == steps[other] and asset <= other)))
}

// Each asset is the nearest of those that could come there, and is a step nearer than the last.
spec fn is_descent(
  nesting: Nesting,
  steps: Map<Asset, Size>,
  starts: [Asset],
  chain: [Asset],
) -> Bool {
  reach.is_path(nesting.contents, chain)
    and starts.has(chain[0])
    and (every start in starts { is_nearer(steps, chain[0], start) })
    and steps.has(chain[0])
    and (every at, asset in chain { steps.has(asset) and steps[asset] + at == steps[chain[0]] })
    and every at in 1..chain.size {
      every other: Asset {
        if nesting.contents.times(Int(chain[at - 1]), Int(other)) > 0 {
          is_nearer(steps, chain[at], other)
        }
      }
    }
}

// The first asset that could come next is the nearest of the outer one's contents.
proof fn is_nearest(
  nesting: Nesting,
  steps: Map<Asset, Size>,
  found: [(Asset, Size)],
  limit: Int,
  outer: Asset,
  at: Int,
) {
  require has_no_shortcut(nesting, steps),
    are_farthest_first(found, steps, limit),
    0 <= at < found.size
  require comes_next(nesting, steps, outer, found[at].0), steps[outer] <= limit
  require every done in 0..at { not comes_next(nesting, steps, outer, found[done].0) }
  claim every other: Asset {
    if nesting.contents.times(Int(outer), Int(other)) > 0 { is_nearer(steps, found[at].0, other) }
  }
}

// Something can come next after any asset but the goal.
proof fn ends_at_goal(
  nesting: Nesting,
  steps: Map<Asset, Size>,
  found: [(Asset, Size)],
  limit: Int,
  last: Asset,
  goal: Asset,
) {
  require has_real_steps(steps, nesting.containers, [goal]), are_farthest_first(found, steps, limit)
  require steps.has(last), steps[last] <= limit
  require every at in 0..found.size { not comes_next(nesting, steps, last, found[at].0) }
  claim last == goal
}

// No asset in a chain is more steps from the goal than the rest of that chain takes.
proof fn counts_rest(
  nesting: Nesting,
  steps: Map<Asset, Size>,
  goal: Asset,
  chain: [Asset],
  at: Int,
) {
  require has_no_shortcut(nesting, steps), steps.get(goal) == 0, 0 <= at < chain.size
  require joins(nesting.contents, chain, Int(chain[0]), Int(goal))
  require every asset in chain { steps.has(asset) }
  claim steps[chain[at]] < chain.size - at
  decreases chain.size - at

  if at + 1 < chain.size { counts_rest(nesting, steps, goal, chain, at + 1) }
}

proof fn descends_first(
  nesting: Nesting,
  steps: Map<Asset, Size>,
  starts: [Asset],
  goal: Asset,
  chain: [Asset],
  other: [Asset],
) {
  require is_guide(nesting, steps, starts, goal)
  require is_descent(nesting, steps, starts, chain), chain[chain.size - 1] == goal
  require is_chain_from(nesting, other, starts, goal)
  claim comes_first(chain, other)

  prove covers_or_beats(steps, starts, other)

  if every asset in other { steps.has(asset) } {
    prove every at in 0..other.size { steps[other[at]] < other.size - at } by {
      counts_rest(nesting, steps, goal, other, at)
    }
  }
}
