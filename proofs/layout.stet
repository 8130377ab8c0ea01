part of layout

proof fn is_in_one_block(all: [Block], only: Int, shot: Int, asset: Int) {
  require only >= 0,
    every number, block in all { number == only or index_of(block.shot_list(), shot) == -1 }
  claim times_in_blocks(all, shot, asset)
    == if only < all.size { all[only].times(shot, asset) } else { 0 }

  if all.size > 0 { is_in_one_block(all[..all.size - 1], only, shot, asset) }
}

proof fn keeps_first_pieces(all: [Block], block: Block, end: Int) {
  require 0 <= end <= all.size
  claim first_piece(all + [block], end) == first_piece(all, end)
}

proof fn adds_pieces(blocks: [u32], masks: [u64], all: [Block], block: Block, new_blocks: [u32]) {
  require are_pieces(blocks, masks, all), blocks.is_prefix_of(new_blocks)
  require new_blocks.size == blocks.size + block.split.shot_masks.size
  require every piece in blocks.size..new_blocks.size { new_blocks[piece] == all.size }
  claim are_pieces(new_blocks, masks + block.split.shot_masks, all + [block])

  prove every end in 0..=all.size { first_piece(all + [block], end) == first_piece(all, end) } by {
    keeps_first_pieces(all, block, end)
  }
}

spec fn length_at(lengths: [u32], mask: u64, slot: Int) -> Int {
  if has_bit(mask, slot) { Int(lengths.get(slot) else 0) } else { 0 }
}

proof fn weighs_mask(layout: Layout, number: Int, mask: u64, frames: [u32]) {
  require layout.has_frames(frames), layout.fits(number, mask)

  spec lengths = layout.frames.get(number) else [u32(0); 64]
  claim total_below(64, slot => length_at(lengths, mask, slot))
    == cost_of(frames, shot => Int(layout.covers(number, mask, shot)))

  shots = layout.all[number].shot_list()
  lists.total_by_index(shots, frames.size, slot => length_at(lengths, mask, slot))
  lists.total_stops(shots.size, 64, slot => length_at(lengths, mask, slot))
  lists.totals_agree(
    frames.size,
    shot => length_at(lengths, mask, index_of(shots, shot)),
    shot => Int(layout.covers(number, mask, shot)) * Int(frames.get(shot) else 0),
  )
}

proof fn counts_pieces(carvings: [Carving], end: Int) {
  require 0 <= end <= carvings.size
  claim first_piece(blocks_of(carvings), end)
    == carvings[..end].sum(carving => carving.pieces.shot_masks.size)

  if end > 0 { counts_pieces(carvings, end - 1) }
}
