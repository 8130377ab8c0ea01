part of shotgraph

proof fn counts_links(carvings: [Carving], rest: Side) {
  spec (shots, assets, all) = (rest.node_count, rest.target_count, blocks_of(carvings))

  require are_kept(carvings, shots, assets)

  claim links_held(all, rest)
    == carvings.sum(carving => carving.link_count)
      + grid_total(shots, assets, (shot, asset) => rest.times(shot, asset))

  layout.counts_links(carvings, shots, assets)
  lists.grids_add(
    shots,
    assets,
    (shot, asset) => times_in_blocks(all, shot, asset),
    (shot, asset) => rest.times(shot, asset),
    (shot, asset) => times_in_blocks(all, shot, asset) + rest.times(shot, asset),
  )
}

proof fn holds_all_links(all: [Block], by_shot: Side, links: [Link]) {
  spec (shots, assets) = (by_shot.node_count, by_shot.target_count)

  require every shot: Int {
    every asset: Int {
      times_in_blocks(all, shot, asset) + by_shot.times(shot, asset)
        == Int(is_linked(links, shot, asset))
    }
  }

  claim links_held(all, by_shot)
    == grid_total(shots, assets, (shot, asset) => Int(is_linked(links, shot, asset)))
  claim if runs.are_known(links, shots, assets) { are_within_film(all, by_shot) }

  unfold links_held(all, by_shot)
}

// The loose links that by_asset leaves out are just those that the blocks' rows add.
proof fn agrees_both_ways(blocks: Blocks, by_shot: Side, by_asset: Side) {
  require blocks.lists_links(by_shot),
    by_asset.target_count == by_shot.node_count,
    blocks.layout.places.size <= by_shot.node_count
  require every shot in 0..by_shot.node_count {
    every asset: Int {
      by_asset.times(asset, shot)
          + (if blocks.layout.has_shot(shot) { occurrences(by_shot.loose(shot), asset) } else { 0 })
        == by_shot.times(shot, asset)
    }
  }

  claim every shot: Int {
    every asset: Int {
      times_in_blocks(blocks.layout.all, shot, asset) + by_shot.times(shot, asset)
        == blocks.times(shot, asset) + by_asset.times(asset, shot)
    }
  }

  claim lists_own_links(blocks)
}

// The side's bundles saved more than the overhead, which is all that they add to the tables.
proof fn pays_for_table(blocks: Blocks, by_shot: Side, by_asset: Side, rest: Rows, overhead: Int) {
  spec (shots, assets) = (by_shot.node_count, by_shot.target_count)
  spec link_count = grid_total(shots, assets, (shot, asset) => by_shot.times(shot, asset))

  require by_asset.words() + blocks.loose_count(by_shot) == by_shot.words(),
    by_asset.node_count <= assets
  require 8 * (link_count - by_shot.words()) > overhead
  require every shot: Int {
    every asset: Int {
      by_shot.times(shot, asset) == Int(rest.times(shot, asset) > 0)
    }
  }

  require overhead == 4 * assets
    or (overhead == 0 and any shot in 0..shots {
      rest.row_or_empty(shot).size > 0 and not layout.is_in_a_block(blocks.layout.all, shot)
    })

  claim beats_loose_links(blocks, by_shot, by_asset)

  prove every shot in 0..shots {
    if rest.row_or_empty(shot).size > 0 and not layout.is_in_a_block(blocks.layout.all, shot) {
      needs_asset_rows(blocks, by_shot)
    }
  } by {
    stray_needs_rows(blocks, by_shot, rest.row_or_empty(shot), shot)
  }
}

// A stray shot has no place in the layout, and has a link in the side.
proof fn stray_needs_rows(blocks: Blocks, by_shot: Side, assets: [u32], shot: Int) {
  require assets.size > 0, not layout.is_in_a_block(blocks.layout.all, shot)
  require every asset: Int {
    by_shot.times(shot, asset) == Int(occurrences(assets, asset) > 0)
  }

  claim needs_asset_rows(blocks, by_shot)

  prove not blocks.layout.has_shot(shot)
  prove occurrences(assets, assets[0]) > 0
  prove by_shot.times(shot, assets[0]) > 0

  unfold needs_asset_rows(blocks, by_shot)
}

spec fn are_link_costs(costs: [Int], frames: [u32], blocks: Blocks, by_asset: Side) -> Bool {
  opaque

  every asset, cost in costs {
    cost == cost_of(frames, shot => blocks.times(shot, asset) + by_asset.times(asset, shot))
  }
}

// An asset's cost in the blocks and its cost in the side make its whole cost, which fits in an Int.
spec fn adds_up(blocks: Blocks, by_asset: Side, frames: [u32], asset: Int) -> Bool {
  in_blocks = cost_of(frames, shot => blocks.times(shot, asset))
  in_side = if asset < by_asset.node_count {
    side.weight_of(by_asset.targets(asset), frames)
  } else {
    0
  }

  whole = cost_of(frames, shot => blocks.times(shot, asset) + by_asset.times(asset, shot))
  in_blocks >= 0 and in_side >= 0 and in_blocks + in_side == whole < 1 << 63
}

proof fn weighs_side(by_asset: Side, frames: [u32], asset: Int) {
  require by_asset.target_count == frames.size, asset >= 0
  claim cost_of(frames, shot => by_asset.times(asset, shot))
    == if asset < by_asset.node_count { side.weight_of(by_asset.targets(asset), frames) } else { 0 }

  if asset < by_asset.node_count {
    shots = by_asset.targets(asset)
    side.lists_targets(by_asset, asset)
    lists.sum_is_total(shots, frames.size, shot => Int(frames.get(shot) else 0))
  }
}

proof fn adds_costs(blocks: Blocks, by_asset: Side, frames: [u32], asset: Int) {
  require by_asset.target_count == frames.size <= max_count, asset >= 0
  require every shot: Int { blocks.times(shot, asset) + by_asset.times(asset, shot) <= 1 }
  claim adds_up(blocks, by_asset, frames, asset)

  weighs_side(by_asset, frames, asset)
  layout.cost_is_small(frames, shot => blocks.times(shot, asset))
}

proof fn costs_when_flat(
  costs: [Int],
  frames: [u32],
  blocks: Blocks,
  by_shot: Side,
  by_asset: Side,
  nesting: Nesting,
) {
  spec all = blocks.layout.all

  require nesting.is_flat(),
    max(costs.size, frames.size) <= max_count,
    are_link_costs(costs, frames, blocks, by_asset)
  require every shot: Int {
    every asset: Int {
      times_in_blocks(all, shot, asset) + by_shot.times(shot, asset)
        == blocks.times(shot, asset) + by_asset.times(asset, shot)
        <= 1
    }
  }

  claim are_costs(costs, frames, all, by_shot, nesting.contents)

  nesting.leads_nowhere()
  unfold are_link_costs(costs, frames, blocks, by_asset)
  prove every asset, cost in costs {
    cost == cost_of(frames, shot => Int(is_needed(all, by_shot, nesting.contents, shot, asset)))
  } by {
    layout.costs_agree(
      frames,
      shot => blocks.times(shot, asset) + by_asset.times(asset, shot),
      shot => Int(is_needed(all, by_shot, nesting.contents, shot, asset)),
    )
  }
}
