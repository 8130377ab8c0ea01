// Makes a film's graph. Each of these modules does one step:
//
//   runs            finds each shot's links, checks them, and takes the shot's signature
//   bands           sorts shots with alike signatures into bands of up to 64
//   carve           makes a block of each band and the assets that nearly all its shots use
//   split           divides a block's links into bundles
//   padding         leaves loose those that don't pay for their room in the shots' masks
//   general_search  finds bundles in the links that are left, whatever their shape
//
// The blocks' bundles are kept as masks (block, layout, blocks), and the others as lists (side).

part of shotgraph

// Checks the links, and returns the blocks that they make and each shot's other assets.
fn carve_links(shot_count: Size, asset_count: Size, links: [Link]) -> (List<Carving>, Rows)
    fails Problem {
  proved require max(shot_count, max(asset_count, links.size)) <= max_count
  claim never panics
  claim fails == links.any(link => Int(link.shot) >= shot_count or Int(link.asset) >= asset_count)
  claim if fails problem {
    is_about_first_bad_link(problem, links, shot_count, asset_count)
  }

  claim if succeeds {
    are_carved_from(result.0, result.1, links, shot_count, asset_count)
  }

  if runs.find(links, shot_count, asset_count) is some(found) {
    return carve.carve(found, asset_count)
  }

  // Either a link is bad, or they aren't given shot by shot.
  check_links(shot_count, asset_count, links)
  sorted = runs.by_shot(links, shot_count)
  prove every link in sorted { links.has(link) }
  prove every link in links { sorted.has(link) }
  prove every shot: Int {
    every asset: Int {
      is_linked(sorted, shot, asset) == is_linked(links, shot, asset)
    }
  }

  carve.carve(
    runs.find(sorted, shot_count, asset_count) else panic("just checked and sorted"),
    asset_count,
  )
}

fn check_links(shot_count: Size, asset_count: Size, links: [Link]) fails Problem {
  for link in links {
    if Int(link.shot) >= shot_count { fail :unknown_shot(link.shot) }
    if Int(link.asset) >= asset_count { fail :unknown_asset(link.asset) }
  }
}

// Bundles the links that no block has, lists all the links by asset too, and totals the costs.
fn pack_graph(
  frames: [u32],
  asset_count: Size,
  take carvings: List<Carving>,
  take rest: Rows,
  links: ProofOnly<[Link]>,
) -> Graph {
  proved require max(frames.size, max(asset_count, links.size)) <= max_count
  proved require runs.are_known(links, frames.size, asset_count)
  proved require are_carved_from(carvings, rest, links, frames.size, asset_count)
  claim never panics
  claim result.frames == frames and result.asset_count() == asset_count and result.nesting.is_flat()
  claim every shot: Int {
    every asset: Int {
      result.has_link(shot, asset) == is_linked(links, shot, asset)
    }
  }

  claim result.link_count
    == grid_total(frames.size, asset_count, (shot, asset) => Int(is_linked(links, shot, asset)))

  // The blocks' rows list their own shots' loose links. If there are no other shots to list, the
  // side only needs a row for each asset once it has a bundle.
  overhead = if layout.has_strays(carvings, rest) { 0 } else { 4 * asset_count }
  spec unbundled = rest
  (by_shot, rest_count) = general_search.bundle(rest, asset_count, overhead)
  proof {
    counts_links(carvings, by_shot)
    holds_all_links(blocks_of(carvings), by_shot, links)
    carve.is_at_most_links(
      links,
      frames.size,
      asset_count,
      (shot, asset) => Int(is_linked(links, shot, asset)),
    )
  }

  link_count = rest_count + carvings.sum(carving => carving.link_count)
  var (blocks, asset_costs) = Blocks.with_costs(carvings, frames, by_shot)
  by_asset = by_shot.reversed(shot => blocks.layout.has_shot(shot))
  prove by_asset.words() + blocks.loose_count(by_shot) == by_shot.words()
  proof {
    agrees_both_ways(blocks, by_shot, by_asset)
    if by_shot.bundle_count() > 0 {
      pays_for_table(blocks, by_shot, by_asset, unbundled, overhead)
    }
  }

  add_costs(edit asset_costs, blocks, by_asset, frames)
  nesting = Nesting.flat()
  proof {
    nesting.leads_nowhere()
    costs_when_flat(asset_costs, frames, blocks, by_shot, by_asset, nesting)
  }

  Graph { frames: copy frames, link_count, blocks, by_shot, by_asset, nesting, asset_costs }
}

// Adds the cost of the side's links to that of the blocks'.
fn add_costs(edit costs: [Int], blocks: Blocks, by_asset: Side, frames: [u32]) {
  proved require by_asset.target_count == frames.size, by_asset.node_count <= costs.size
  proved require every asset, cost in costs {
    cost == cost_of(frames, shot => blocks.times(shot, asset))
  }

  proved require frames.size <= max_count, by_asset.words() <= max_count
  proved require every shot: Int {
    every asset: Int { blocks.times(shot, asset) + by_asset.times(asset, shot) <= 1 }
  }

  claim never panics
  claim costs.size == old costs.size and are_link_costs(costs, frames, blocks, by_asset)

  prove every asset in 0..costs.size { adds_up(blocks, by_asset, frames, asset) } by {
    adds_costs(blocks, by_asset, frames, asset)
  }

  totals = by_asset.totals(frames)
  for next, total in totals { costs[next] += total }
}

// Each link is either in one block or in its shot's row of `rest`, and they have no others.
spec fn are_carved_from(
  carvings: [Carving],
  rest: Rows,
  links: [Link],
  shot_count: Int,
  asset_count: Int,
) -> Bool {
  are_kept(carvings, shot_count, asset_count)
    and rest.count() == shot_count
    and rest.entries.size <= links.size
    and rest.are_below(asset_count)
    and every shot: Int {
      every asset: Int {
        times_in_blocks(blocks_of(carvings), shot, asset) + Int(rest.times(shot, asset) > 0)
          == Int(is_linked(links, shot, asset))
      }
    }
}
