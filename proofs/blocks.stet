part of blocks

// Each asset with each piece that its row lists, for the blocks before `end`.
spec fn all_entries(all: [Block], end: Int, rest: Side) -> [(u32, u32)] {
  if not 0 < end <= all.size { return [] }
  (last, first) = (all[end - 1], first_piece(all, end - 1))
  all_entries(all, end - 1, rest)
    + member_entries(last, last.split.members, first)
    + loose_entries(last.shot_list(), rest, first)
}

spec fn member_entries(block: Block, members: [Member], first: Int) -> [(u32, u32)] {
  members.map(member => (block.asset_in(member.column), as_u32(first + member.piece)))
}

spec fn loose_entries(shots: [u32], rest: Side, first: Int) -> [(u32, u32)] {
  last = shots.last() else return []
  loose_entries(shots[..shots.size - 1], rest, first)
    + rest.loose(last).map(asset => (asset, as_u32(first + shots.size - 1)))
}

// These come next in its plan.
spec fn Collector.has_next(self, entries: [(u32, u32)]) -> Bool {
  (@collected() + entries).is_prefix_of(@planned())
}

spec fn Collector.has_collected(self, before: Self, entries: [(u32, u32)]) -> Bool {
  identical(@collected(), before.collected() + entries) and @carries_on(before)
}

proof fn has_own_pieces(shots: [u32], rest: Side, first: Int) {
  require first >= 0
  claim every entry in loose_entries(shots, rest, first) {
    entry.1 < first + shots.size and entry.0 < rest.target_count
  }

  if shots.size > 0 { has_own_pieces(shots[..shots.size - 1], rest, first) }
}

proof fn has_known_pieces(laid_out: Layout, end: Int, rest: Side) {
  require 0 <= end <= laid_out.all.size
  claim every entry in all_entries(laid_out.all, end, rest) {
    entry.1 < first_piece(laid_out.all, end)
  }

  if end > 0 {
    has_known_pieces(laid_out, end - 1, rest)
    has_own_pieces(laid_out.all[end - 1].shot_list(), rest, first_piece(laid_out.all, end - 1))
  }
}

// Order

// No piece is in a later block than one that comes after it.
spec fn are_by_block(laid_out: Layout, pieces: [u32]) -> Bool {
  every later in 0..pieces.size {
    every at in 0..later {
      block_of_piece(laid_out, pieces[at]) <= block_of_piece(laid_out, pieces[later])
    }
  }
}

spec fn block_of_piece(laid_out: Layout, piece: Int) -> Int {
  laid_out.piece_blocks.get(piece) else 0
}

spec fn go_by_block(laid_out: Layout, by_asset: Rows) -> Bool {
  opaque

  every asset: Int { are_by_block(laid_out, by_asset.row_or_empty(asset)) }
}

proof fn has_loose_pieces(shots: [u32], rest: Side, first: Int) {
  require 0 <= first, first + shots.size < 1 << 31
  claim every entry in loose_entries(shots, rest, first) { first <= entry.1 < first + shots.size }

  if shots.size > 0 { has_loose_pieces(shots[..shots.size - 1], rest, first) }
}

proof fn lists_by_block(laid_out: Layout, end: Int, rest: Side, asset: Int) {
  require 0 <= end <= laid_out.all.size

  spec pieces = in_row(all_entries(laid_out.all, end, rest), asset)
  claim are_by_block(laid_out, pieces)
  claim every piece in pieces { block_of_piece(laid_out, piece) < end }

  if end > 0 {
    (last, first) = (laid_out.all[end - 1], first_piece(laid_out.all, end - 1))
    added =
      member_entries(last, last.split.members, first) + loose_entries(last.shot_list(), rest, first)
    lists_by_block(laid_out, end - 1, rest, asset)
    comes_next(laid_out, end - 1, rest)
    has_loose_pieces(last.shot_list(), rest, first)
    prove every entry in added { first <= entry.1 < first + last.split.shot_masks.size }

    prove every piece in in_row(added, asset) { block_of_piece(laid_out, piece) == end - 1 }
    prove pieces == in_row(all_entries(laid_out.all, end - 1, rest), asset) + in_row(added, asset)
  }
}

proof fn files_by_block(laid_out: Layout, by_asset: Rows, rest: Side) {
  require every asset: Int {
    by_asset.row_or_empty(asset)
      == in_row(all_entries(laid_out.all, laid_out.all.size, rest), asset)
  }

  claim go_by_block(laid_out, by_asset)

  prove every asset: Int { are_by_block(laid_out, by_asset.row_or_empty(asset)) } by {
    lists_by_block(laid_out, laid_out.all.size, rest, asset)
  }
}

// Links

// How many of the entries link the shot to the asset.
spec fn times_in_entries(laid_out: Layout, entries: [(u32, u32)], shot: Int, asset: Int) -> Int {
  entries.count(entry => entry.0 == asset and laid_out.piece_has(entry.1, shot))
}

proof fn finds_piece(laid_out: Layout, number: Int, piece: Int, shot: Int) {
  require 0 <= number < laid_out.all.size, 0 <= piece < laid_out.all[number].split.shot_masks.size

  spec block = laid_out.all[number]
  claim laid_out.piece_has(as_u32(first_piece(laid_out.all, number) + piece), shot)
    == has_bit(block.split.mask_of(piece), index_of(block.shot_list(), shot))
}

proof fn lists_members(laid_out: Layout, number: Int, members: [Member], shot: Int, asset: Int) {
  require 0 <= number < laid_out.all.size

  spec block = laid_out.all[number]

  require every member in members {
    member.column < block.column_count and member.piece < block.split.shot_masks.size
  }

  claim times_in_entries(
    laid_out,
    member_entries(block, members, first_piece(laid_out.all, number)),
    shot,
    asset,
  )
    == members.count(
      member => member.column == index_of(block.asset_list(), asset)
        and has_bit(block.split.mask_of(member.piece), index_of(block.shot_list(), shot))
    )

  if members.last() is some(last) {
    (earlier, first) = (members[..members.size - 1], first_piece(laid_out.all, number))
    lists_members(laid_out, number, earlier, shot, asset)
    finds_piece(laid_out, number, last.piece, shot)
    lists.finds_each(block.asset_list())
    prove (block.asset_in(last.column) == asset)
      == (last.column == index_of(block.asset_list(), asset))
    prove member_entries(block, members, first)
      == member_entries(block, earlier, first) + member_entries(block, [last], first)
  }
}

proof fn lists_one_piece(laid_out: Layout, assets: [u32], piece: u32, shot: Int, asset: Int) {
  claim times_in_entries(laid_out, assets.map(each => (each, piece)), shot, asset)
    == if laid_out.piece_has(piece, shot) { occurrences(assets, asset) } else { 0 }
}

proof fn lists_loose_links(
  laid_out: Layout,
  number: Int,
  end: Int,
  rest: Side,
  shot: Int,
  asset: Int,
) {
  require 0 <= number < laid_out.all.size, 0 <= end <= laid_out.all[number].shot_list().size

  spec (shots, first) = (laid_out.all[number].shot_list(), first_piece(laid_out.all, number))
  claim times_in_entries(laid_out, loose_entries(shots[..end], rest, first), shot, asset)
    == if 0 <= index_of(shots, shot) < end { occurrences(rest.loose(shot), asset) } else { 0 }

  if end > 0 {
    lists_loose_links(laid_out, number, end - 1, rest, shot, asset)
    finds_piece(laid_out, number, end - 1, shot)
    lists_one_piece(laid_out, rest.loose(shots[end - 1]), as_u32(first + end - 1), shot, asset)
    unfold loose_entries(shots[..end], rest, first)
  }
}

proof fn lists_entries(laid_out: Layout, end: Int, rest: Side, shot: Int, asset: Int) {
  require 0 <= end <= laid_out.all.size
  claim times_in_entries(laid_out, all_entries(laid_out.all, end, rest), shot, asset)
    == times_in_blocks(laid_out.all[..end], shot, asset)
      + if (laid_out.places.get(shot) else layout.nowhere) / 64 < end {
        occurrences(rest.loose(shot), asset)
      } else {
        0
      }

  if end > 0 {
    lists_entries(laid_out, end - 1, rest, shot, asset)

    // Both sides grow by the last block's links, and its shots' loose ones.
    lists_block(laid_out, end - 1, rest, shot, asset)
    adds_block(laid_out.all, end - 1, shot, asset)
  }
}

proof fn adds_block(all: [Block], number: Int, shot: Int, asset: Int) {
  require 0 <= number < all.size
  claim times_in_blocks(all[..number + 1], shot, asset)
    == times_in_blocks(all[..number], shot, asset) + all[number].times(shot, asset)

  // A sum over a joined list is the sum of its parts.
  prove identical(all[..number + 1], all[..number] + [all[number]])
}

proof fn lists_block(laid_out: Layout, number: Int, rest: Side, shot: Int, asset: Int) {
  require 0 <= number < laid_out.all.size

  spec block = laid_out.all[number]
  spec is_here = (laid_out.places.get(shot) else layout.nowhere) / 64 == number

  claim times_in_entries(laid_out, all_entries(laid_out.all, number + 1, rest), shot, asset)
    == times_in_entries(laid_out, all_entries(laid_out.all, number, rest), shot, asset)
      + block.times(shot, asset)
      + if is_here { occurrences(rest.loose(shot), asset) } else { 0 }

  first = first_piece(laid_out.all, number)

  // The entries for its members give the block's own links.
  prove times_in_entries(laid_out, member_entries(block, block.split.members, first), shot, asset)
      == block.times(shot, asset) by {
    lists_members(laid_out, number, block.split.members, shot, asset)
  }

  // The others give the shot's loose links, if it's in this block.
  prove times_in_entries(laid_out, loose_entries(block.shot_list(), rest, first), shot, asset)
      == if is_here { occurrences(rest.loose(shot), asset) } else { 0 } by {
    lists_loose_links(laid_out, number, block.shot_list().size, rest, shot, asset)

    // The block has the shot just if the shot's place names it.
    layout.finds_block(laid_out.places, laid_out.all, shot)
  }

  // Those are all that it adds.
  adds_entries(laid_out.all, number, rest)
  counts_joined(
    laid_out,
    all_entries(laid_out.all, number + 1, rest),
    all_entries(laid_out.all, number, rest),
    member_entries(block, block.split.members, first),
    loose_entries(block.shot_list(), rest, first),
    shot,
    asset,
  )
}

proof fn adds_entries(all: [Block], number: Int, rest: Side) {
  require 0 <= number < all.size

  spec (block, first) = (all[number], first_piece(all, number))
  claim all_entries(all, number + 1, rest)
    == all_entries(all, number, rest)
      + member_entries(block, block.split.members, first)
      + loose_entries(block.shot_list(), rest, first)
}

proof fn counts_joined(
  laid_out: Layout,
  whole: [(u32, u32)],
  first: [(u32, u32)],
  second: [(u32, u32)],
  third: [(u32, u32)],
  shot: Int,
  asset: Int,
) {
  require whole == first + second + third
  claim times_in_entries(laid_out, whole, shot, asset)
    == times_in_entries(laid_out, first, shot, asset)
      + times_in_entries(laid_out, second, shot, asset)
      + times_in_entries(laid_out, third, shot, asset)
}

proof fn counts_row(laid_out: Layout, entries: [(u32, u32)], shot: Int, asset: Int) {
  claim in_row(entries, asset).count(piece => laid_out.piece_has(piece, shot))
    == times_in_entries(laid_out, entries, shot, asset)
}

proof fn lists_all_links(blocks: Blocks, rest: Side) {
  spec entries = all_entries(blocks.layout.all, blocks.layout.all.size, rest)

  require every asset: Int {
    blocks.by_asset.row_or_empty(asset) == in_row(entries, asset)
  }

  claim every shot: Int {
    every asset: Int {
      blocks.times(shot, asset)
        == times_in_blocks(blocks.layout.all, shot, asset)
          + if blocks.layout.has_shot(shot) { occurrences(rest.loose(shot), asset) } else { 0 }
    }
  } by {
    counts_row(blocks.layout, entries, shot, asset)
    lists_entries(blocks.layout, blocks.layout.all.size, rest, shot, asset)
    layout.finds_block(blocks.layout.places, blocks.layout.all, shot)
  }
}

// Costs

spec fn cost_in(entries: [(u32, u32)], weights: [Int], asset: Int) -> Int {
  entries.sum(entry => if entry.0 == asset { weights.get(entry.1) else 0 } else { 0 })
}

spec fn can_total(plan: [(u32, u32)], weights: [Int], asset_count: Int) -> Bool {
  (every weight in weights { weight >= 0 })
    and (every entry in plan { entry.0 < asset_count and entry.1 < weights.size })
    and every asset: Int { cost_in(plan, weights, asset) < 1 << 63 }
}

spec fn weight_of(laid_out: Layout, frames: [u32], pieces: [u32]) -> Int {
  pieces.sum(piece => laid_out.weight(frames, piece))
}

proof fn weighs_row(
  laid_out: Layout,
  frames: [u32],
  weights: [Int],
  entries: [(u32, u32)],
  asset: Int,
) {
  require every piece, weight in weights { weight == laid_out.weight(frames, piece) }

  require every entry in entries { entry.1 < weights.size }
  claim cost_in(entries, weights, asset) == weight_of(laid_out, frames, in_row(entries, asset))

  if entries.last() is some(last) {
    earlier = entries[..entries.size - 1]
    weighs_row(laid_out, frames, weights, earlier, asset)
  }
}

proof fn costs_pieces(laid_out: Layout, frames: [u32], pieces: [u32]) {
  claim weight_of(laid_out, frames, pieces)
    == cost_of(frames, shot => pieces.count(piece => laid_out.piece_has(piece, shot)))

  if pieces.last() is some(last) {
    earlier = pieces[..pieces.size - 1]
    costs_pieces(laid_out, frames, earlier)
    unfold laid_out.weight(frames, last)
    layout.costs_add(
      frames,
      shot => earlier.count(piece => laid_out.piece_has(piece, shot)),
      shot => Int(laid_out.piece_has(last, shot)),
      shot => pieces.count(piece => laid_out.piece_has(piece, shot)),
    )
  }
}

proof fn costs_row(blocks: Blocks, frames: [u32], asset: Int) {
  spec row = blocks.by_asset.row_or_empty(asset)
  claim weight_of(blocks.layout, frames, row) == cost_of(frames, shot => blocks.times(shot, asset))

  costs_pieces(blocks.layout, frames, row)
}

proof fn links_to_more(blocks: Blocks, assets: [Asset], at: Int) {
  require 0 <= at < assets.size
  claim every shot: Int {
    blocks.links_to_any(assets[..at + 1], shot)
      == (blocks.links_to_any(assets[..at], shot) or blocks.times(shot, Int(assets[at])) > 0)
  }
}

// Sizes

// The loose links of the shots in the blocks before `end`.
spec fn loose_before(laid_out: Layout, end: Int, rest: Side) -> Int {
  total_below(laid_out.places.size, shot => if laid_out.block_of(shot) < end {
    rest.loose(shot).size
  } else {
    0
  })
}

proof fn counts_loose_entries(shots: [u32], rest: Side, first: Int) {
  claim loose_entries(shots, rest, first).size == shots.sum(shot => rest.loose(shot).size)
}

proof fn counts_one_block(laid_out: Layout, number: Int, shots: [u32], rest: Side) {
  require 0 <= number < laid_out.all.size, shots == laid_out.all[number].shot_list()
  claim loose_before(laid_out, number + 1, rest)
    == loose_before(laid_out, number, rest) + shots.sum(shot => rest.loose(shot).size)

  lists.sum_is_total(shots, laid_out.places.size, shot => rest.loose(shot).size)
  prove every shot in 0..laid_out.places.size {
    occurrences(shots, shot) == Int(laid_out.block_of(shot) == number)
  } by {
    layout.finds_block(laid_out.places, laid_out.all, shot)
  }

  lists.totals_add(
    laid_out.places.size,
    shot => if laid_out.block_of(shot) < number { rest.loose(shot).size } else { 0 },
    shot => occurrences(shots, shot) * rest.loose(shot).size,
    shot => if laid_out.block_of(shot) < number + 1 { rest.loose(shot).size } else { 0 },
  )
}

// What the blocks before `end` take is what they don't save, and a word for each loose link.
proof fn counts_bytes(carvings: [Carving], laid_out: Layout, end: Int, rest: Side) {
  require identical(laid_out.all, blocks_of(carvings)), 0 <= end <= carvings.size

  spec (all, done) = (laid_out.all, carvings[..end])
  claim layout.block_bytes(all[..end])
      + 4 * 64 * end
      + 12 * first_piece(all, end)
      + 4 * all_entries(all, end, rest).size
    == 8 * done.sum(carving => carving.link_count)
      - all_bytes_saved(done)
      + 4 * loose_before(laid_out, end, rest)

  if end > 0 {
    counts_bytes(carvings, laid_out, end - 1, rest)
    counts_one_block(laid_out, end - 1, all[end - 1].shot_list(), rest)
    counts_loose_entries(all[end - 1].shot_list(), rest, first_piece(all, end - 1))
    prove identical(all[end - 1], carvings[end - 1].block)
  }
}

proof fn saves_bytes(carvings: [Carving], blocks: Blocks, rest: Side) {
  spec all = blocks.layout.all

  require identical(all, blocks_of(carvings)), blocks.layout.places.size == rest.node_count
  require all_bytes_saved(carvings) > 4 * (rest.node_count + rest.target_count + 1)
  require blocks.by_asset.count() == rest.target_count,
    blocks.by_asset.entries.size == all_entries(all, all.size, rest).size

  claim blocks.bytes()
    <= 8 * carvings.sum(carving => carving.link_count) + 4 * blocks.loose_count(rest)

  counts_bytes(carvings, blocks.layout, all.size, rest)
  lists.totals_agree(
    rest.node_count,
    shot => if blocks.layout.block_of(shot) < all.size { rest.loose(shot).size } else { 0 },
    shot => if blocks.layout.has_shot(shot) { rest.loose(shot).size } else { 0 },
  )
}

// Why nothing overflows

proof fn entries_grow(all: [Block], end: Int, later: Int, rest: Side) {
  require 0 <= end <= later <= all.size
  claim all_entries(all, end, rest).is_prefix_of(all_entries(all, later, rest))

  if later > end { entries_grow(all, end, later - 1, rest) }
}

proof fn comes_next(laid_out: Layout, number: Int, rest: Side) {
  require 0 <= number < laid_out.all.size

  spec (all, first) = (laid_out.all, first_piece(laid_out.all, number))
  spec members =
    all_entries(all, number, rest) + member_entries(all[number], all[number].split.members, first)
  claim first + all[number].split.shot_masks.size < 1 << 31
  claim members + loose_entries(all[number].shot_list(), rest, first)
    == all_entries(all, number + 1, rest)
  claim all_entries(all, number + 1, rest).is_prefix_of(all_entries(all, all.size, rest))
  claim members.is_prefix_of(all_entries(all, all.size, rest))

  entries_grow(all, number + 1, all.size, rest)
}

proof fn loose_come_next(shots: [u32], slot: Int, rest: Side, first: Int) {
  require 0 <= slot < shots.size
  decreases shots.size - slot
  claim loose_entries(shots[..slot + 1], rest, first)
    == loose_entries(shots[..slot], rest, first)
      + rest.loose(shots[slot]).map(asset => (asset, as_u32(first + slot)))
  claim loose_entries(shots[..slot + 1], rest, first)
    .is_prefix_of(loose_entries(shots, rest, first))

  if slot + 1 < shots.size { loose_come_next(shots, slot + 1, rest, first) }
}

proof fn has_known_assets(all: [Block], end: Int, shot_count: Int, rest: Side) {
  require 0 <= end <= all.size,
    every block in all { block.is_within(shot_count, rest.target_count) }
  claim every entry in all_entries(all, end, rest) { entry.0 < rest.target_count }

  if end > 0 {
    last = all[end - 1]
    has_known_assets(all, end - 1, shot_count, rest)
    has_own_pieces(last.shot_list(), rest, first_piece(all, end - 1))
    prove every member in last.split.members {
      last.asset_in(member.column) == last.asset_list()[member.column]
    }
  }
}

proof fn can_gather_all(carvings: [Carving], laid_out: Layout, rest: Side) {
  spec all = laid_out.all

  require identical(all, blocks_of(carvings)), laid_out.places.size == rest.node_count
  require are_kept(carvings, rest.node_count, rest.target_count),
    rest.target_count <= shotgraph.max_count
  require carvings.sum(carving => carving.link_count) + rest.words() <= shotgraph.max_count

  claim can_gather(all_entries(all, all.size, rest), rest.target_count)

  has_known_assets(all, all.size, rest.node_count, rest)
  counts_bytes(carvings, laid_out, all.size, rest)
  side.has_few_loose(rest, rest.node_count, shot => laid_out.block_of(shot) < all.size)
}

proof fn can_total_all(laid_out: Layout, frames: [u32], rest: Side) {
  spec entries = all_entries(laid_out.all, laid_out.all.size, rest)

  require frames.size == rest.node_count <= shotgraph.max_count
  require every shot: Int {
    every asset: Int {
      times_in_blocks(laid_out.all, shot, asset) + rest.times(shot, asset) <= 1
    }
  }

  claim every asset: Int {
    weight_of(laid_out, frames, in_row(entries, asset)) < 1 << 63
  } by {
    row = in_row(entries, asset)
    prove every shot in 0..frames.size {
      row.count(piece => laid_out.piece_has(piece, shot)) <= 1
    } by {
      counts_row(laid_out, entries, shot, asset)
      lists_entries(laid_out, laid_out.all.size, rest, shot, asset)
      side.has_loose(rest, shot)
    }

    costs_pieces(laid_out, frames, row)
    layout.cost_is_small(frames, shot => row.count(piece => laid_out.piece_has(piece, shot)))
  }
}
