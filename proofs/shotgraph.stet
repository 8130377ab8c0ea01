part of shotgraph

proof fn counts_links(carvings: [Carving], rest: Side) {
  spec (shots, assets, all) = (rest.node_count, rest.target_count, blocks_of(carvings))

  require are_kept(carvings, shots, assets)

  claim links_held(all, rest)
    == carvings.sum(carving => carving.link_count)
      + grid_total(shots, assets, (shot, asset) => rest.times(shot, asset))

  layout.counts_links(carvings, shots, assets)
  lists.grids_add(
    shots,
    assets,
    (shot, asset) => times_in_blocks(all, shot, asset),
    (shot, asset) => rest.times(shot, asset),
    (shot, asset) => times_in_blocks(all, shot, asset) + rest.times(shot, asset),
  )
}

// The loose links that by_asset leaves out are just those that the blocks' rows add.
proof fn agrees_both_ways(blocks: Blocks, by_shot: Side, by_asset: Side) {
  require blocks.lists_links(by_shot),
    by_asset.target_count == by_shot.node_count,
    blocks.layout.places.size <= by_shot.node_count
  require every shot in 0..by_shot.node_count {
    every asset: Int {
      by_asset.times(asset, shot)
          + (if blocks.layout.has_shot(shot) { occurrences(by_shot.loose(shot), asset) } else { 0 })
        == by_shot.times(shot, asset)
    }
  }

  claim every shot: Int {
    every asset: Int {
      times_in_blocks(blocks.layout.all, shot, asset) + by_shot.times(shot, asset)
        == blocks.times(shot, asset) + by_asset.times(asset, shot)
    }
  }

  claim lists_own_links(blocks)
}

// The side's bundles saved more than the overhead, which is all that they add to the tables.
proof fn pays_for_table(blocks: Blocks, by_shot: Side, by_asset: Side, rest: Rows, overhead: Int) {
  spec (shots, assets) = (by_shot.node_count, by_shot.target_count)
  spec link_count = grid_total(shots, assets, (shot, asset) => by_shot.times(shot, asset))

  require by_asset.words() + blocks.loose_count(by_shot) == by_shot.words(),
    by_asset.node_count <= assets
  require 8 * (link_count - by_shot.words()) > overhead
  require every shot: Int {
    every asset: Int {
      by_shot.times(shot, asset) == Int(rest.times(shot, asset) > 0)
    }
  }

  require overhead == 4 * assets
    or (overhead == 0 and any shot in 0..shots {
      rest.row_or_empty(shot).size > 0 and not layout.is_in_a_block(blocks.layout.all, shot)
    })

  claim beats_loose_links(blocks, by_shot, by_asset)

  prove every shot in 0..shots {
    if rest.row_or_empty(shot).size > 0 and not layout.is_in_a_block(blocks.layout.all, shot) {
      needs_asset_rows(blocks, by_shot)
    }
  } by {
    stray_needs_rows(blocks, by_shot, rest.row_or_empty(shot), shot)
  }
}

// A stray shot has no place in the layout, and has a link in the side.
proof fn stray_needs_rows(blocks: Blocks, by_shot: Side, assets: [u32], shot: Int) {
  require assets.size > 0, not layout.is_in_a_block(blocks.layout.all, shot)
  require every asset: Int {
    by_shot.times(shot, asset) == Int(occurrences(assets, asset) > 0)
  }

  claim needs_asset_rows(blocks, by_shot)

  prove not blocks.layout.has_shot(shot)
  prove occurrences(assets, assets[0]) > 0
  prove by_shot.times(shot, assets[0]) > 0

  unfold needs_asset_rows(blocks, by_shot)
}

proof fn weighs_side(by_asset: Side, frames: [u32], asset: Int) {
  require by_asset.target_count == frames.size, asset >= 0
  claim cost_of(frames, shot => by_asset.times(asset, shot))
    == if asset < by_asset.node_count { side.weight_of(by_asset.targets(asset), frames) } else { 0 }

  if asset < by_asset.node_count {
    shots = by_asset.targets(asset)
    side.lists_targets(by_asset, asset)
    lists.sum_is_total(shots, frames.size, shot => Int(frames.get(shot) else 0))
  }
}

proof fn costs_frames(graph: Graph, times: fn(Int) -> Int, is_counted: fn(Int) -> Bool) {
  require every shot in 0..graph.frames.size { times(shot) == Int(is_counted(shot)) }
  claim cost_of(graph.frames, times) == graph.frames_where(is_counted)
}

proof fn copies_bundle(by_shot: Side, by_asset: Side, number: Int, bundle: Bundle) {
  require by_asset.has_bundles_of(by_shot),
    by_shot.all_save_space(),
    0 <= number < by_shot.bundle_count()
  require bundle.shots == by_asset.bundle(number).map(shot => Shot(shot))
  require bundle.assets == by_shot.bundle(number).map(asset => Asset(asset))
  claim are_sound([bundle])
  claim every shot: Shot {
    every asset: Asset {
      by_shot.times_before(number + 1, Int(shot), Int(asset))
        == by_shot.times_before(number, Int(shot), Int(asset))
          + times_in_bundles([bundle], shot, asset)
    }
  }

  side.reads_bundle(by_shot, by_asset, number)
  as_shots(by_asset.bundle(number))
  as_assets(by_shot.bundle(number))
}

proof fn holds_all_links(all: [Block], by_shot: Side, links: [Link]) {
  spec (shots, assets) = (by_shot.node_count, by_shot.target_count)

  require every shot: Int {
    every asset: Int {
      times_in_blocks(all, shot, asset) + by_shot.times(shot, asset)
        == Int(is_linked(links, shot, asset))
    }
  }

  claim links_held(all, by_shot)
    == grid_total(shots, assets, (shot, asset) => Int(is_linked(links, shot, asset)))
  claim if runs.are_known(links, shots, assets) { are_within_film(all, by_shot) }

  unfold links_held(all, by_shot)
}

// An asset's cost in the blocks and its cost in the side make its whole cost, which fits in an Int.
spec fn adds_up(blocks: Blocks, by_asset: Side, frames: [u32], asset: Int) -> Bool {
  in_blocks = cost_of(frames, shot => blocks.times(shot, asset))
  in_side = if asset < by_asset.node_count {
    side.weight_of(by_asset.targets(asset), frames)
  } else {
    0
  }

  whole = cost_of(frames, shot => blocks.times(shot, asset) + by_asset.times(asset, shot))
  in_blocks >= 0 and in_side >= 0 and in_blocks + in_side == whole < 1 << 63
}

proof fn adds_costs(blocks: Blocks, by_asset: Side, frames: [u32], asset: Int) {
  require by_asset.target_count == frames.size <= max_count, asset >= 0
  require every shot: Int { blocks.times(shot, asset) + by_asset.times(asset, shot) <= 1 }
  claim adds_up(blocks, by_asset, frames, asset)

  weighs_side(by_asset, frames, asset)
  layout.cost_is_small(frames, shot => blocks.times(shot, asset))
}

internal proof fn Graph.counts_within_film(self, is_counted: fn(Int) -> Bool) {
  claim @frames_where(is_counted) <= @frames.sum()
  claim every shot in 0..@frames.size {
    if is_counted(shot) { @frames[shot] <= @frames_where(is_counted) }
  }
}

internal proof fn Graph.links_known(self) {
  claim every shot: Int {
    every asset: Int {
      if @has_link(shot, asset) { 0 <= shot < @shot_count() and 0 <= asset < @asset_count() }
    }
  }
}

proof fn costs_when_flat(
  costs: [Int],
  frames: [u32],
  blocks: Blocks,
  by_shot: Side,
  by_asset: Side,
  nesting: Nesting,
) {
  spec all = blocks.layout.all

  require nesting.is_flat(),
    max(costs.size, frames.size) <= max_count,
    are_link_costs(costs, frames, blocks, by_asset)
  require every shot: Int {
    every asset: Int {
      times_in_blocks(all, shot, asset) + by_shot.times(shot, asset)
        == blocks.times(shot, asset) + by_asset.times(asset, shot)
        <= 1
    }
  }

  claim are_costs(costs, frames, all, by_shot, nesting.contents)

  nesting.leads_nowhere()
  unfold are_link_costs(costs, frames, blocks, by_asset)
  prove every asset, cost in costs {
    cost == cost_of(frames, shot => Int(is_needed(all, by_shot, nesting.contents, shot, asset)))
  } by {
    layout.costs_agree(
      frames,
      shot => blocks.times(shot, asset) + by_asset.times(asset, shot),
      shot => Int(is_needed(all, by_shot, nesting.contents, shot, asset)),
    )
  }
}

proof fn costs_by_need(graph: Graph, costs: [Int], contents: Rows) {
  spec (frames, all) = (graph.frames, graph.blocks.layout.all)

  require every asset, cost in costs {
    cost == cost_of(frames, shot => Int(graph.would_need(contents, shot, asset)))
  }

  claim are_costs(costs, frames, all, graph.by_shot, contents)

  prove every asset, cost in costs {
    cost == cost_of(frames, shot => Int(is_needed(all, graph.by_shot, contents, shot, asset)))
  } by {
    layout.costs_agree(
      frames,
      shot => Int(graph.would_need(contents, shot, asset)),
      shot => Int(is_needed(all, graph.by_shot, contents, shot, asset)),
    )
  }
}

// A shot needs just what its own assets lead to.
proof fn needs_through(graph: Graph, shot: Int, linked: [Asset]) {
  require 0 <= shot < graph.shot_count()
  require every asset: Asset {
    linked.count_of(asset) == Int(graph.has_link(shot, Int(asset)))
  }

  claim every asset: Asset { linked.has(asset) == graph.has_link(shot, Int(asset)) }
  claim every asset: Int {
    graph.needs(shot, asset) == reach.reaches(graph.nesting.contents, linked, asset)
  }

  graph.links_known()
}

internal proof fn Graph.follows_chain(self, chain: [Asset], shot: Shot, asset: Asset) {
  require @is_chain(chain, shot, asset)
  claim @includes(Int(chain[0]), Int(asset)) and @needs(Int(shot), Int(asset))

  reach.follows(@nesting.contents, chain, Int(chain[0]), Int(asset))
}

// A loop that the replacement made would be one in the graph after it, and no graph has any.
proof fn makes_no_loop(
  before: Graph,
  after: Graph,
  old_asset: Asset,
  new_asset: Asset,
  assets: List<Asset>,
) {
  require every outer: Int {
    every inner: Int {
      after.contains(outer, inner) == before.would_contain(outer, inner, old_asset, new_asset)
    }
  }

  claim not before.would_loop(assets, old_asset, new_asset)

  prove not ranking.is_loop(after.nesting.contents, assets)
}

// A shot that needs none of the edited containers needs just what it did before.
internal proof fn Graph.keeps_needs(self, before: Graph, edited: [Asset], shot: Int, asset: Int) {
  require every own: Int { @has_link(shot, own) == before.has_link(shot, own) }
  require every outer: Asset {
    every inner: Int {
      edited.has(outer) or @contains(Int(outer), inner) == before.contains(Int(outer), inner)
    }
  }

  claim @touches(edited, shot) or @needs(shot, asset) == before.needs(shot, asset)

  if not @touches(edited, shot) {
    needs_contents(self, shot)
    needs_contents(before, shot)
    prove every own: Int {
      if @has_link(shot, own) and (@includes(own, asset) or before.includes(own, asset)) {
        @needs(shot, asset) and before.needs(shot, asset)
      }
    } by {
      rows = if @includes(own, asset) { @nesting.contents } else { before.nesting.contents }
      reach.passes_on(rows, each => @needs(shot, each) and before.needs(shot, each), own, asset)
    }
  }
}

// A graph's own pairs have no loop.
internal proof fn Graph.has_no_loop_in(self, pairs: [Pair]) {
  require every outer: Int {
    every inner: Int { is_paired(pairs, outer, inner) == @contains(outer, inner) }
  }

  claim every assets: List<Asset> { not is_loop(pairs, assets) } by {
    unfold has_no_loop(@nesting.contents)
  }
}

// With the same links and no fewer pairs, each shot still needs all that it did.
internal proof fn Graph.needs_no_less(self, before: Graph) {
  require every shot: Int {
    every own: Int { @has_link(shot, own) == before.has_link(shot, own) }
  }

  require every outer: Int {
    every inner: Int { @contains(outer, inner) or not before.contains(outer, inner) }
  }

  claim every shot: Int {
    every asset: Int { @needs(shot, asset) or not before.needs(shot, asset) }
  }

  prove every own: Int {
    every asset: Int {
      if before.includes(own, asset) { @includes(own, asset) }
    }
  } by {
    reach.leads_in_more(before.nesting.contents, @nesting.contents, own, asset)
  }
}

proof fn needs_contents(graph: Graph, shot: Int) {
  claim every own: Int {
    if graph.has_link(shot, own) { graph.needs(shot, own) }
  }

  claim every outer: Asset {
    every inner: Asset {
      if graph.needs(shot, Int(outer)) and graph.contains(Int(outer), Int(inner)) {
        graph.needs(shot, Int(inner))
      }
    }
  }

  prove every own: Int {
    every outer: Asset {
      every inner: Asset {
        if graph.includes(own, Int(outer)) and graph.contains(Int(outer), Int(inner)) {
          graph.includes(own, Int(inner))
        }
      }
    }
  } by {
    reach.leads_on(graph.nesting.contents, own, outer, inner)
  }
}
