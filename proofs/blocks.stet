part of blocks

spec fn piece_count(carvings: [Carving]) -> Int {
  carvings.sum(carving => carving.pieces.shot_masks.size)
}

// Each asset with each of the pieces that its row lists.
spec fn all_entries(carvings: [Carving], rest: Side) -> [(u32, u32)] {
  last = carvings.last() else return []
  earlier = carvings[..carvings.size - 1]
  all_entries(earlier, rest)
    + member_entries(last, last.pieces.members, piece_count(earlier))
    + loose_entries(last.block.shot_list(), rest, piece_count(earlier))
}

spec fn member_entries(carving: Carving, members: [Member], first_piece: Int) -> [(u32, u32)] {
  members.map(member => (carving.block.asset_in(member.column), as_u32(first_piece + member.piece)))
}

spec fn loose_entries(shots: [u32], rest: Side, first_piece: Int) -> [(u32, u32)] {
  last = shots.last() else return []
  loose_entries(shots[..shots.size - 1], rest, first_piece)
    + rest.loose(last).map(asset => (asset, as_u32(first_piece + shots.size - 1)))
}
