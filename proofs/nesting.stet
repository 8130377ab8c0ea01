part of nesting

proof fn as_numbers(pairs: [Pair]) {
  spec numbers = pairs.map(pair => (u32(pair.container), u32(pair.content)))

  claim every outer: Int {
    every inner: Int {
      (rows.times_in(numbers, outer, inner) > 0) == is_paired(pairs, outer, inner)
    }
  }
}

proof fn counts_pairs(given: Rows, pairs: [Pair], asset_count: Int) {
  require given.count() == asset_count, given.are_below(asset_count)
  require every outer: Int {
    every inner: Int {
      given.times(outer, inner) == Int(is_paired(pairs, outer, inner))
    }
  }

  claim given.entries.size == pair_count(pairs, asset_count)

  rows.counts_entries(given, asset_count)
  lists.grids_agree(
    asset_count,
    asset_count,
    (outer, inner) => given.times(outer, inner),
    (outer, inner) => Int(is_paired(pairs, outer, inner)),
  )
}

// Going up from an asset finds just those that lead down to it.
pub proof fn Nesting.leads_both_ways(self) {
  claim every outer: Int {
    every inner: Int {
      leads(@containers, inner, outer) == leads(@contents, outer, inner)
    }
  }

  prove every outer: Int {
    every inner: Int {
      leads(@containers, inner, outer) == leads(@contents, outer, inner)
    }
  } by {
    if leads(@contents, outer, inner) { reach.leads_back(@contents, @containers, outer, inner) }
  }
}

pub proof fn Nesting.leads_nowhere(self) {
  require @is_flat()
  claim every outer: Int {
    every inner: Int { leads(@contents, outer, inner) == (outer == inner) }
  }
}

proof fn finds_containers(nesting: Nesting, steps: Map<Asset, Size>, starts: [Asset], goal: Asset) {
  require are_fewest_steps(steps, nesting.containers, [goal])
  claim reaches(nesting.contents, starts, Int(goal)) == any start in starts { steps.has(start) }
  claim every other: List<Asset> {
    if nesting.is_chain(other, starts, goal) { steps.has(other[0]) }
  }

  reach.finds_all(steps, nesting.containers, [goal])
  nesting.leads_both_ways()
}

spec fn is_nearer(steps: Map<Asset, Size>, asset: Asset, other: Asset) -> Bool {
  not steps.has(other)
    or (steps.has(asset)
      and (steps[asset] < steps[other] or (steps[asset] == steps[other] and asset <= other)))
}

// Each asset is the nearest of those that could come there, and is a step nearer than the last.
spec fn is_descent(
  nesting: Nesting,
  steps: Map<Asset, Size>,
  starts: [Asset],
  chain: [Asset],
) -> Bool {
  reach.is_path(nesting.contents, chain)
    and starts.has(chain[0])
    and (every start in starts { is_nearer(steps, chain[0], start) })
    and steps.has(chain[0])
    and (every at, asset in chain { steps.has(asset) and steps[asset] + at == steps[chain[0]] })
    and every at in 1..chain.size {
      every other: Asset {
        if nesting.contents.times(Int(chain[at - 1]), Int(other)) > 0 {
          is_nearer(steps, chain[at], other)
        }
      }
    }
}

proof fn has_nearer(
  nesting: Nesting,
  steps: Map<Asset, Size>,
  goal: Asset,
  asset: Asset,
  inside: [Asset],
) {
  require are_fewest_steps(steps, nesting.containers, [goal]), steps.has(asset), asset != goal
  require inside == nesting.contents.row_or_empty(Int(asset)).map(inner => Asset(inner))
  claim every inner: Asset {
    inside.has(inner) == (nesting.contents.times(Int(asset), Int(inner)) > 0)
  }

  claim any inner in inside { steps.has(inner) and steps[inner] + 1 == steps[asset] }
  claim every inner in inside { not steps.has(inner) or steps[inner] + 1 >= steps[asset] }

  prove every inner: Asset {
    inside.has(inner) == (nesting.contents.times(Int(asset), Int(inner)) > 0)
  }

  prove every inner: Asset {
    inside.has(inner) == (nesting.containers.times(Int(inner), Int(asset)) > 0)
  }
}

// No asset in a chain is more steps from the goal than the rest of that chain takes.
proof fn counts_rest(
  nesting: Nesting,
  steps: Map<Asset, Size>,
  goal: Asset,
  chain: [Asset],
  at: Int,
) {
  require are_fewest_steps(steps, nesting.containers, [goal]), 0 <= at < chain.size
  require joins(nesting.contents, chain, Int(chain[0]), Int(goal))
  claim steps.has(chain[at]) and steps[chain[at]] < chain.size - at
  decreases chain.size - at

  if at + 1 < chain.size { counts_rest(nesting, steps, goal, chain, at + 1) }
}

proof fn descends_first(
  nesting: Nesting,
  steps: Map<Asset, Size>,
  starts: [Asset],
  goal: Asset,
  chain: [Asset],
  other: [Asset],
) {
  require are_fewest_steps(steps, nesting.containers, [goal])
  require is_descent(nesting, steps, starts, chain), chain[chain.size - 1] == goal
  require nesting.is_chain(other, starts, goal)
  claim comes_first(chain, other)

  prove every at in 0..other.size {
    steps.has(other[at]) and steps[other[at]] < other.size - at
  } by {
    counts_rest(nesting, steps, goal, other, at)
  }
}
