part of shotgraph

proof fn touches_when_flat(graph: Graph, changed: [Asset]) {
  require graph.nesting.is_flat()
  claim every shot: Int {
    graph.touches(changed, shot) == graph.is_linked_to_any(changed, shot)
  }

  graph.nesting.leads_nowhere()
}

// A shot needs a changed asset just if it's linked to an affected one.
proof fn touches_through(graph: Graph, changed: [Asset], affected: [Asset]) {
  spec containers = graph.nesting.containers

  require every asset in changed { Int(asset) < graph.asset_count() }
  require every asset: Asset {
    affected.count_of(asset) == Int(reach.reaches(containers, changed, Int(asset)))
  }

  claim every asset in affected { Int(asset) < graph.asset_count() }
  claim every shot: Int {
    graph.touches(changed, shot) == graph.is_linked_to_any(affected, shot)
  }

  graph.nesting.leads_both_ways()
  prove every asset: Asset {
    affected.has(asset) == reach.reaches(containers, changed, Int(asset))
  }

  prove every start in changed {
    every asset: Int {
      if leads(containers, Int(start), asset) { asset < graph.asset_count() }
    }
  } by {
    reach.passes_on(containers, each => each < graph.asset_count(), Int(start), asset)
  }

  prove every shot: Int {
    every own: Int {
      every asset in changed {
        if graph.has_link(shot, own) and graph.includes(own, Int(asset)) {
          graph.is_linked_to_any(affected, shot)
        }
      }
    }
  }
}

proof fn is_linked_either_way(graph: Graph, assets: [Asset]) {
  claim every shot: Int {
    graph.is_linked_to_any(assets, shot)
      == (graph.blocks.links_to_any(assets, shot)
        or any asset in assets { graph.by_asset.times(Int(asset), shot) > 0 })
  }

  prove every shot: Int {
    every asset: Int {
      graph.has_link(shot, asset)
        == (graph.blocks.times(shot, asset) > 0 or graph.by_asset.times(asset, shot) > 0)
    }
  }
}

// A list that has each of the counted shots once adds up to their frames.
proof fn costs_listed(graph: Graph, shots: [Shot], is_counted: fn(Int) -> Bool) {
  require every shot: Shot { shots.count_of(shot) == Int(is_counted(Int(shot))) }
  require every shot: Int { not is_counted(shot) or shot < graph.shot_count() }

  claim every shot in shots { Int(shot) < graph.frames.size }
  claim shots.sum(shot => Int(graph.frames[Int(shot)])) == graph.frames_where(is_counted) < 1 << 63

  numbers = shots.map(shot => u32(shot))
  lists.sum_is_total(numbers, graph.frames.size, shot => Int(graph.frames.get(shot) else 0))
  costs_frames(graph, shot => occurrences(numbers, shot), is_counted)
}
