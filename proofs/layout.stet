part of layout

proof fn is_in_one_block(all: [Block], only: Int, shot: Int, asset: Int) {
  require only >= 0,
    every number, block in all { number == only or index_of(block.shot_list(), shot) == -1 }
  claim times_in_blocks(all, shot, asset)
    == if only < all.size { all[only].times(shot, asset) } else { 0 }

  if all.size > 0 { is_in_one_block(all[..all.size - 1], only, shot, asset) }
}

proof fn adds_pieces(blocks: [u32], masks: [u64], all: [Block], block: Block, new_blocks: [u32]) {
  require are_pieces(blocks, masks, all), blocks.is_prefix_of(new_blocks)
  require new_blocks.size == blocks.size + block.split.shot_masks.size
  require every piece in blocks.size..new_blocks.size { new_blocks[piece] == all.size }
  claim are_pieces(new_blocks, masks + block.split.shot_masks, all + [block])
}

spec fn length_at(lengths: [u32], mask: u64, slot: Int) -> Int {
  if has_bit(mask, slot) { Int(lengths.get(slot) else 0) } else { 0 }
}

proof fn weighs_mask(layout: Layout, number: Int, mask: u64, frames: [u32]) {
  require layout.has_frames(frames), layout.fits(number, mask)

  spec lengths = layout.frames.get(number) else [u32(0); 64]
  claim total_below(64, slot => length_at(lengths, mask, slot))
    == cost_of(frames, shot => Int(layout.covers(number, mask, shot)))

  shots = layout.all[number].shot_list()
  lists.total_by_index(shots, frames.size, slot => length_at(lengths, mask, slot))
  lists.totals_agree(
    frames.size,
    shot => length_at(lengths, mask, index_of(shots, shot)),
    shot => Int(layout.covers(number, mask, shot)) * Int(frames.get(shot) else 0),
  )
}

proof fn counts_pieces(carvings: [Carving], end: Int) {
  require 0 <= end <= carvings.size
  claim first_piece(blocks_of(carvings), end)
    == carvings[..end].sum(carving => carving.pieces.shot_masks.size)

  if end > 0 { counts_pieces(carvings, end - 1) }
}

// Portions

// The mask has just the shots of these pieces, which are all in this block.
spec fn Layout.is_union(self, number: Int, mask: u64, pieces: [u32]) -> Bool {
  @fits(number, mask) and every shot: Int {
    @covers(number, mask, shot) == (@times_in_pieces(pieces, shot) > 0)
  }
}

proof fn joins_masks(first: u64, second: u64) {
  claim every k: Int {
    has_bit(first | second, k) == (has_bit(first, k) or has_bit(second, k))
  }

  claim second == 0 or first | second != 0
}

proof fn joins_piece(layout: Layout, number: Int, mask: u64, pieces: [u32], piece: u32) {
  require layout.is_union(number, mask, pieces), layout.piece_blocks.get(piece) == number
  claim mask | layout.piece_masks[piece] != 0
    and layout.is_union(number, mask | layout.piece_masks[piece], pieces + [piece])

  joins_masks(mask, layout.piece_masks[piece])
}

spec fn Layout.times_in_portions(self, portions: [Portion], shot: Int) -> Int {
  portions.count(portion => @covers(portion.block, portion.mask, shot))
}

spec fn Layout.picked(self, portions: [Portion]) -> [u32] {
  last = portions.last() else return []
  @picked(portions[..portions.size - 1])
    + if last.block < @all.size { picks(last.mask, @all[last.block].slots) } else { [] }
}

proof fn picks_portions(layout: Layout, portions: [Portion]) {
  require layout.has_portions(portions)
  claim every shot: Int {
    occurrences(layout.picked(portions), shot) == layout.times_in_portions(portions, shot)
  }

  claim every shot: Int {
    shot < layout.places.size or layout.times_in_portions(portions, shot) == 0
  }

  if portions.last() is some(last) {
    picks_portions(layout, portions[..portions.size - 1])
    picks_shots(layout, last.block, last.mask)
  }
}

proof fn picks_between(layout: Layout, number: Int, mask: u64) {
  require layout.fits(number, mask), mask != 0

  spec (slots, first, last) =
    (layout.all[number].slots, mask.trailing_zeros(), mask.bit_width() - 1)
  claim 0 <= first <= last < 64 and slots[first] <= slots[last] and is_ascending(picks(mask, slots))
  claim every shot in picks(mask, slots) { slots[first] <= shot <= slots[last] }

  bits.finds_ends(mask)
  lists.kept_ascends(slots, k => has_bit(mask, k))
}

proof fn covers_slots(layout: Layout, number: Int, mask: u64) {
  require layout.fits(number, mask)

  spec slots = layout.all[number].slots
  claim every k in 0..64 {
    if has_bit(mask, k) {
      slots[k] < layout.places.size and layout.covers(number, mask, slots[k])
    }
  }

  claim every shot: Int {
    if layout.covers(number, mask, shot) {
      any k in 0..64 { has_bit(mask, k) and slots[k] == shot }
    }
  }
}

// Selections

proof fn selects_piece(layout: Layout, selection: [u64], piece: u32) {
  require layout.is_selection(selection), piece < layout.piece_masks.size

  spec number = layout.piece_blocks[piece]
  spec after = selection.with_item_at(number, selection[number] | layout.piece_masks[piece])
  claim number < selection.size and layout.is_selection(after)
  claim every shot: Int {
    layout.selects(after, shot)
      == (layout.selects(selection, shot) or layout.piece_has(piece, shot))
  }
}

// 1 if the shot is selected in one of the blocks before `end`.
spec fn Layout.times_selected(self, selection: [u64], end: Int, shot: Int) -> Int {
  Int(@block_of(shot) < end and @selects(selection, shot))
}

proof fn skips_blocks(layout: Layout, selection: [u64], from: Int, to: Int) {
  require 0 <= from <= to <= selection.size, every number in from..to { selection[number] == 0 }
  claim every shot: Int {
    layout.times_selected(selection, to, shot) == layout.times_selected(selection, from, shot)
  }

  claim every shot: Int {
    layout.times_selected(selection, to + 1, shot)
      == layout.times_selected(selection, from, shot)
        + Int(layout.covers(to, selection.get(to) else 0, shot))
  }
}

spec fn Layout.cost_before(self, selection: [u64], end: Int, frames: [u32]) -> Int {
  opaque

  cost_of(frames, shot => @times_selected(selection, end, shot))
}

proof fn costs_nothing(layout: Layout, selection: [u64], frames: [u32]) {
  claim layout.cost_before(selection, 0, frames) == 0
}

proof fn costs_all(layout: Layout, selection: [u64], frames: [u32]) {
  require layout.is_selection(selection)
  claim layout.cost_before(selection, selection.size, frames)
    == cost_of(frames, shot => Int(layout.selects(selection, shot)))

  unfold layout.cost_before(selection, selection.size, frames)
}

proof fn costs_next(layout: Layout, selection: [u64], from: Int, to: Int, frames: [u32]) {
  require 0 <= from <= to <= selection.size, every number in from..to { selection[number] == 0 }

  spec mask = selection.get(to) else 0
  claim layout.cost_before(selection, to, frames) == layout.cost_before(selection, from, frames)
  claim layout.cost_before(selection, to + 1, frames)
    == layout.cost_before(selection, from, frames)
      + cost_of(frames, shot => Int(layout.covers(to, mask, shot)))
  claim 0 <= layout.cost_before(selection, to + 1, frames) <= frames.size * 0xffff_ffff

  unfold layout.cost_before(selection, from, frames)
  unfold layout.cost_before(selection, to, frames)
  unfold layout.cost_before(selection, to + 1, frames)
  skips_blocks(layout, selection, from, to)
  costs_agree(
    frames,
    shot => layout.times_selected(selection, to, shot),
    shot => layout.times_selected(selection, from, shot),
  )
  costs_add(
    frames,
    shot => layout.times_selected(selection, from, shot),
    shot => Int(layout.covers(to, mask, shot)),
    shot => layout.times_selected(selection, to + 1, shot),
  )
  cost_is_small(frames, shot => layout.times_selected(selection, to + 1, shot))
}

// Bundles

// How many of a block's pieces before `end` have this link.
spec fn times_before(block: Block, end: Int, shot: Int, asset: Int) -> Int {
  claim 0 <= result <= block.times(shot, asset)

  (slot, column) = (index_of(block.shot_list(), shot), index_of(block.asset_list(), asset))
  block.split.members.count(
    member => member.piece < end
      and member.column == column
      and has_bit(block.split.mask_of(member.piece), slot)
  )
}

proof fn copies_bundle(own: Block, piece: Int, bundle: Bundle) {
  spec mask = own.split.mask_of(piece)

  require own.shot_list().size <= piece < own.split.shot_masks.size
  require bundle.shots == picks(mask, own.slots).map(shot => Shot(shot))
  require bundle.assets == own.assets_in(piece).map(asset => Asset(asset))

  claim are_sound([bundle])
  claim every shot: Shot {
    every asset: Asset {
      times_before(own, piece, Int(shot), Int(asset)) + times_in_bundles([bundle], shot, asset)
        <= times_before(own, piece + 1, Int(shot), Int(asset))
    }
  }

  block.lists_piece(own, piece)
  bits.counts_ones(mask, own.slots)
  picks_slots(own, mask)
  as_shots(picks(mask, own.slots))
  as_assets(own.assets_in(piece))
  prove every shot: Int {
    every asset: Int {
      times_before(own, piece + 1, shot, asset)
        == times_before(own, piece, shot, asset)
          + if has_bit(mask, index_of(own.shot_list(), shot)) {
            own.split.times_in(piece, index_of(own.asset_list(), asset))
          } else {
            0
          }
    }
  }
}

proof fn picks_slots(block: Block, mask: u64) {
  require is_within(mask, block.shot_list().size)
  claim is_ascending(picks(mask, block.slots))
  claim every shot: Int {
    occurrences(picks(mask, block.slots), shot)
      == Int(has_bit(mask, index_of(block.shot_list(), shot)))
  } by {
    lists.kept_once(block.slots, k => has_bit(mask, k), shot, index_of(block.shot_list(), shot))
  }

  lists.kept_ascends(block.slots, k => has_bit(mask, k))
}
