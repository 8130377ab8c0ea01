// The private terms that Graph's own claims are written in, which are about how it's stored.

part of shotgraph

// Its links

// How many times a link is held for its shot, and for its asset.
spec fn Graph.times_by_shot(self, shot: Int, asset: Int) -> Int {
  times_in_blocks(@blocks.layout.all, shot, asset) + @by_shot.times(shot, asset)
}

spec fn Graph.times_by_asset(self, shot: Int, asset: Int) -> Int {
  @blocks.times(shot, asset) + @by_asset.times(asset, shot)
}

// The blocks list each of their own links for its asset.
spec fn lists_own_links(blocks: Blocks) -> Bool {
  opaque

  every shot: Int {
    every asset: Int {
      times_in_blocks(blocks.layout.all, shot, asset) <= blocks.times(shot, asset)
    }
  }
}

// How many links the blocks and the side have between them.
spec fn links_held(all: [Block], by_shot: Side) -> Int {
  opaque

  grid_total(
    by_shot.node_count,
    by_shot.target_count,
    (shot, asset) => times_in_blocks(all, shot, asset) + by_shot.times(shot, asset),
  )
}

spec fn are_within_film(all: [Block], by_shot: Side) -> Bool {
  opaque

  every shot: Int {
    every asset: Int {
      if times_in_blocks(all, shot, asset) + by_shot.times(shot, asset) > 0 {
        0 <= shot < by_shot.node_count and 0 <= asset < by_shot.target_count
      }
    }
  }
}

// The parts agree on the counts and the frames. The sides have the same bundles, which all save
// space.
spec fn Graph.has_matching_parts(self) -> Bool {
  @frames.size == @by_shot.node_count == @by_asset.target_count
    and max(@frames.size, @by_shot.target_count) <= max_count
    and (@by_asset.node_count == 0 or @by_asset.node_count == @by_shot.target_count)
    and @blocks.is_for(@frames, @by_shot.target_count)
    and @by_asset.has_bundles_of(@by_shot)
    and @by_shot.all_save_space()
}

// Its bytes

// The links that no block has take fewer bytes than they would with no bundles. Each would then be
// a word in each direction, and the assets would only need rows for a shot that's in no block.
spec fn beats_loose_links(blocks: Blocks, by_shot: Side, by_asset: Side) -> Bool {
  opaque

  (shots, assets) = (by_shot.node_count, by_shot.target_count)
  link_count = grid_total(shots, assets, (shot, asset) => by_shot.times(shot, asset))
  asset_rows = if needs_asset_rows(blocks, by_shot) { assets } else { 0 }
  by_shot.byte_size() + by_asset.byte_size() + 4 * blocks.loose_count(by_shot)
    < 4 * (2 * link_count + shots + asset_rows + 2)
}

spec fn needs_asset_rows(blocks: Blocks, by_shot: Side) -> Bool {
  opaque

  any shot in 0..by_shot.node_count {
    not blocks.layout.has_shot(shot)
      and any asset in 0..by_shot.target_count { by_shot.times(shot, asset) > 0 }
  }
}

// Its nesting and its costs

spec fn has_no_loop(contents: Rows) -> Bool {
  opaque

  every assets: List<Asset> { not ranking.is_loop(contents, assets) }
}

spec fn are_costs(
  costs: [Int],
  frames: [u32],
  all: [Block],
  by_shot: Side,
  contents: Rows,
) -> Bool {
  opaque

  every asset, cost in costs {
    cost == cost_of(frames, shot => Int(is_needed(all, by_shot, contents, shot, asset)))
  }
}

// Whether the shot would need the asset, if these were the nesting's contents.
internal spec fn Graph.would_need(self, contents: Rows, shot: Int, asset: Int) -> Bool {
  any own: Int { @has_link(shot, own) and leads(contents, own, asset) }
}

// Graph.would_need, for a graph that's still in parts.
spec fn is_needed(all: [Block], by_shot: Side, contents: Rows, shot: Int, asset: Int) -> Bool {
  any own: Int {
    times_in_blocks(all, shot, own) + by_shot.times(shot, own) > 0 and leads(contents, own, asset)
  }
}
