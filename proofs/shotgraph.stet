part of shotgraph

proof fn costs_frames(graph: Graph, times: fn(Int) -> Int, is_counted: fn(Int) -> Bool) {
  require every shot in 0..graph.frames.size { times(shot) == Int(is_counted(shot)) }
  claim cost_of(graph.frames, times) == graph.frames_where(is_counted)
}

proof fn copies_bundle(by_shot: Side, by_asset: Side, number: Int, bundle: Bundle) {
  require by_asset.has_bundles_of(by_shot),
    by_shot.all_save_space(),
    0 <= number < by_shot.bundle_count()
  require bundle.shots == by_asset.bundle(number).map(shot => Shot(shot))
  require bundle.assets == by_shot.bundle(number).map(asset => Asset(asset))
  claim are_sound([bundle])
  claim every shot: Shot {
    every asset: Asset {
      by_shot.times_before(number + 1, Int(shot), Int(asset))
        == by_shot.times_before(number, Int(shot), Int(asset))
          + times_in_bundles([bundle], shot, asset)
    }
  }

  side.reads_bundle(by_shot, by_asset, number)
  as_shots(by_asset.bundle(number))
  as_assets(by_shot.bundle(number))
}

internal proof fn Graph.counts_within_film(self, is_counted: fn(Int) -> Bool) {
  claim @frames_where(is_counted) <= @frames.sum()
  claim every shot in 0..@frames.size {
    if is_counted(shot) { @frames[shot] <= @frames_where(is_counted) }
  }
}

internal proof fn Graph.links_known(self) {
  claim every shot: Int {
    every asset: Int {
      if @has_link(shot, asset) { 0 <= shot < @shot_count() and 0 <= asset < @asset_count() }
    }
  }
}

proof fn costs_by_need(graph: Graph, costs: [Int], contents: Rows) {
  spec (frames, all) = (graph.frames, graph.blocks.layout.all)

  require every asset, cost in costs {
    cost == cost_of(frames, shot => Int(graph.would_need(contents, shot, asset)))
  }

  claim are_costs(costs, frames, all, graph.by_shot, contents)

  prove every asset, cost in costs {
    cost == cost_of(frames, shot => Int(is_needed(all, graph.by_shot, contents, shot, asset)))
  } by {
    layout.costs_agree(
      frames,
      shot => Int(graph.would_need(contents, shot, asset)),
      shot => Int(is_needed(all, graph.by_shot, contents, shot, asset)),
    )
  }
}

// A shot needs just what its own assets lead to.
proof fn needs_through(graph: Graph, shot: Int, linked: [Asset]) {
  require 0 <= shot < graph.shot_count()
  require every asset: Asset {
    linked.count_of(asset) == Int(graph.has_link(shot, Int(asset)))
  }

  claim every asset: Asset { linked.has(asset) == graph.has_link(shot, Int(asset)) }
  claim every asset: Int {
    graph.needs(shot, asset) == reach.reaches(graph.nesting.contents, linked, asset)
  }

  graph.links_known()
}

internal proof fn Graph.follows_chain(self, chain: [Asset], shot: Shot, asset: Asset) {
  require @is_chain(chain, shot, asset)
  claim @includes(Int(chain[0]), Int(asset)) and @needs(Int(shot), Int(asset))

  reach.follows(@nesting.contents, chain, Int(chain[0]), Int(asset))
}

// A loop that the replacement made would be one in the graph after it, and no graph has any.
proof fn makes_no_loop(
  before: Graph,
  after: Graph,
  old_asset: Asset,
  new_asset: Asset,
  assets: List<Asset>,
) {
  require every outer: Int {
    every inner: Int {
      after.contains(outer, inner) == before.would_contain(outer, inner, old_asset, new_asset)
    }
  }

  claim not before.would_loop(assets, old_asset, new_asset)

  prove not ranking.is_loop(after.nesting.contents, assets)
}

// A shot that needs none of the edited containers needs just what it did before.
internal proof fn Graph.keeps_needs(self, before: Graph, edited: [Asset], shot: Int, asset: Int) {
  require every own: Int { @has_link(shot, own) == before.has_link(shot, own) }
  require every outer: Asset {
    every inner: Int {
      edited.has(outer) or @contains(Int(outer), inner) == before.contains(Int(outer), inner)
    }
  }

  claim @touches(edited, shot) or @needs(shot, asset) == before.needs(shot, asset)

  if not @touches(edited, shot) {
    needs_contents(self, shot)
    needs_contents(before, shot)
    prove every own: Int {
      if @has_link(shot, own) and (@includes(own, asset) or before.includes(own, asset)) {
        @needs(shot, asset) and before.needs(shot, asset)
      }
    } by {
      rows = if @includes(own, asset) { @nesting.contents } else { before.nesting.contents }
      reach.passes_on(rows, each => @needs(shot, each) and before.needs(shot, each), own, asset)
    }
  }
}

// A graph's own pairs have no loop.
internal proof fn Graph.has_no_loop_in(self, pairs: [Pair]) {
  require every outer: Int {
    every inner: Int { is_paired(pairs, outer, inner) == @contains(outer, inner) }
  }

  claim every assets: List<Asset> { not is_loop(pairs, assets) } by {
    unfold has_no_loop(@nesting.contents)
  }
}

// With the same links and no fewer pairs, each shot still needs all that it did.
internal proof fn Graph.needs_no_less(self, before: Graph) {
  require every shot: Int {
    every own: Int { @has_link(shot, own) == before.has_link(shot, own) }
  }

  require every outer: Int {
    every inner: Int { @contains(outer, inner) or not before.contains(outer, inner) }
  }

  claim every shot: Int {
    every asset: Int { @needs(shot, asset) or not before.needs(shot, asset) }
  }

  prove every own: Int {
    every asset: Int {
      if before.includes(own, asset) { @includes(own, asset) }
    }
  } by {
    reach.leads_in_more(before.nesting.contents, @nesting.contents, own, asset)
  }
}

proof fn needs_contents(graph: Graph, shot: Int) {
  claim every own: Int {
    if graph.has_link(shot, own) { graph.needs(shot, own) }
  }

  claim every outer: Asset {
    every inner: Asset {
      if graph.needs(shot, Int(outer)) and graph.contains(Int(outer), Int(inner)) {
        graph.needs(shot, Int(inner))
      }
    }
  }

  prove every own: Int {
    every outer: Asset {
      every inner: Asset {
        if graph.includes(own, Int(outer)) and graph.contains(Int(outer), Int(inner)) {
          graph.includes(own, Int(inner))
        }
      }
    }
  } by {
    reach.leads_on(graph.nesting.contents, own, outer, inner)
  }
}
