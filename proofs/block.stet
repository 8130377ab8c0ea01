part of block

spec fn has_cell(masks: [u64], row: Int, column: Int, width: Int) -> Bool {
  is_set(masks, 64 * (row * width) + column)
}

proof fn has_own_cell(row: Int, column: Int, row_count: Int, width: Int) {
  require 0 <= row < row_count, 0 <= column < 64 * width
  claim 0 <= row * width and row * width + width <= row_count * width
  claim every other in 0..row_count {
    other == row or other * width + width <= row * width or row * width + width <= other * width
  }
}

spec fn has_bundle_masks(masks: [u64], split: Split, shot_count: Int, bundle_count: Int) -> Bool {
  width = (bundle_count + 63) / 64
  masks.size == shot_count * width and every slot in 0..shot_count {
    every bundle in 0..64 * width {
      has_cell(masks, slot, bundle, width) == has_bit(split.mask_of(shot_count + bundle), slot)
    }
  }
}

spec fn has_asset_masks(masks: [u64], split: Split, shot_count: Int, width: Int) -> Bool {
  bundle_count = split.shot_masks.size - shot_count
  masks.size == bundle_count * width + stride and every bundle in 0..bundle_count {
    every column in 0..64 * width {
      has_cell(masks, bundle, column, width) == (split.times_in(shot_count + bundle, column) > 0)
    }
  }
}

// Word k has the bits of the 64 columns that word first + k of a whole mask would.
spec fn Block.has_columns(self, words: [u64], first: Int, has_column: fn(Int) -> Bool) -> Bool {
  every k in 0..min(words.size, @assets.size / 64 - first) {
    every bit in 0..64 { has_bit(words[k], bit) == has_column(64 * (first + k) + bit) }
  }
}

spec fn Block.is_in_bundle(self, slot: Int, bundle: Int) -> Bool {
  has_bit(@split.mask_of(@loose.count() + bundle), slot)
}

// One of the bundles before `end` has the link.
spec fn Block.is_bundled(self, slot: Int, column: Int, end: Int) -> Bool {
  opaque

  claim end > 0 or not result

  any bundle in 0..end {
    @is_in_bundle(slot, bundle) and @split.times_in(@loose.count() + bundle, column) > 0
  }
}

proof fn skips_bundles(block: Block, slot: Int, from: Int, to: Int) {
  require 0 <= from <= to, every bundle in from..to { not block.is_in_bundle(slot, bundle) }
  claim every column: Int {
    block.is_bundled(slot, column, to) == block.is_bundled(slot, column, from)
  }
}

proof fn adds_bundle(block: Block, slot: Int, from: Int, bundle: Int) {
  require 0 <= from <= bundle,
    block.is_in_bundle(slot, bundle),
    every other in from..bundle { not block.is_in_bundle(slot, other) }
  claim every column: Int {
    block.is_bundled(slot, column, bundle + 1)
      == (block.is_bundled(slot, column, from)
        or block.split.times_in(block.loose.count() + bundle, column) > 0)
  }
}

proof fn reads_bundles(block: Block, slot: Int, index: Int) {
  spec width = (block.bundle_count + 63) / 64

  require 0 <= slot < block.loose.count(), 0 <= index < width

  claim every bundle in 64 * index..64 * index + 64 {
    has_bit(block.bundle_masks.get(slot * width + index) else 0, bundle - 64 * index)
      == block.is_in_bundle(slot, bundle)
  } by {
    prove has_cell(block.bundle_masks, slot, bundle, width) == block.is_in_bundle(slot, bundle)
  }

  claim every bit in 0..64 {
    if has_bit(block.bundle_masks.get(slot * width + index) else 0, bit) {
      64 * index + bit < block.bundle_count
    }
  }
}

proof fn reads_stride(block: Block, bundle: Int, first: Int) {
  spec width = block.assets.size / 64
  spec start = bundle * width + first

  require 0 <= bundle < block.bundle_count, 0 <= first < width

  claim 0 <= bundle * width and start + stride <= block.asset_masks.size
  claim block.has_columns(
    block.asset_masks[start..start + stride],
    first,
    column => block.split.times_in(block.loose.count() + bundle, column) > 0,
  )
}

// A link is either loose or in a bundle.
proof fn joins_pieces(block: Block, slot: Int, end: Int) {
  require 0 <= slot < block.loose.count(), end >= block.bundle_count
  claim every column: Int {
    (block.split.times(slot, column) > 0)
      == (block.is_bundled(slot, column, end) or block.loose.times(slot, column) > 0)
  } by {
    unfold block.is_bundled(slot, column, end)
    if block.split.members.first_where(
      member => member.column == column and has_bit(block.split.mask_of(member.piece), slot)
    ) is some(member) {
      prove block.split.times_in(member.piece, column) > 0
      prove member.piece == slot
        or (member.piece >= block.loose.count()
          and block.is_in_bundle(slot, member.piece - block.loose.count()))
    }
  }
}

spec fn Block.targets_before(self, slot: Int, word: Int) -> [u32] {
  kept(@assets.slice(0, 64 * word) else [], column => @split.times(slot, column) > 0)
}

proof fn reads_word(block: Block, slot: Int, index: Int, word: u64) {
  require 0 <= index < block.assets.size / 64
  require every bit in 0..64 {
    has_bit(word, bit) == (block.split.times(slot, 64 * index + bit) > 0)
  }

  claim block.targets_before(slot, index + 1)
    == block.targets_before(slot, index)
      + lists.picks(word, block.assets[64 * index..64 * index + 64])

  kept_joins(block.assets, 64 * index, 64, column => block.split.times(slot, column) > 0, word)
}

proof fn reads_bundle(block: Block, bundle: Int, words: [u64]) {
  spec width = block.assets.size / 64

  require 0 <= bundle < block.bundle_count,
    block.asset_masks.slice(bundle * width, bundle * width + width) == words

  claim kept(block.assets, at => is_set(words, at)) == block.assets_in(block.loose.count() + bundle)

  lists.kept_agrees(
    block.assets,
    at => is_set(words, at),
    column => block.split.times_in(block.loose.count() + bundle, column) > 0,
  )
}

proof fn counts_piece(block: Block, piece: Int, end: Int) {
  require 0 <= piece < block.split.shot_masks.size, 0 <= end <= block.assets.size
  claim kept(block.assets[..end], column => block.split.times_in(piece, column) > 0).size
    == block.split.members.count(member => member.piece == piece and member.column < end)

  if end > 0 {
    counts_piece(block, piece, end - 1)

    // Both sides grow by 1 if the piece has the last column, since it then has it just once.
    has_column_once(block, piece, end - 1)
    counts_column(block.split.members, piece, end - 1)

    // That column is the only one more that can be kept.
    keeps_one_more(block.assets, end - 1, column => block.split.times_in(piece, column) > 0)
  }
}

proof fn has_column_once(block: Block, piece: Int, column: Int) {
  require 0 <= piece < block.split.shot_masks.size
  claim block.split.times_in(piece, column) <= 1

  mask = block.split.shot_masks[piece]

  // Otherwise the piece's first shot would have that link twice.
  bits.finds_ends(mask)
  prove block.split.times_in(piece, column) <= block.split.times(mask.trailing_zeros(), column)
}

proof fn counts_column(members: [Member], piece: Int, column: Int) {
  claim members.count(member => member.piece == piece and member.column < column + 1)
    == members.count(member => member.piece == piece and member.column < column)
      + members.count(member => member.piece == piece and member.column == column)
}

proof fn keeps_one_more(items: [u32], at: Int, is_kept: fn(Int) -> Bool) {
  require 0 <= at < items.size
  claim kept(items[..at + 1], is_kept).size == kept(items[..at], is_kept).size + Int(is_kept(at))

  unfold kept(items[..at + 1], is_kept)
}

// Each member has a link that no other has.
pub proof fn has_few_members(split: Split, shot_count: Int, column_count: Int) {
  require split.is_of(shot_count, column_count), is_exact(split), column_count >= 0
  claim split.members.size <= 64 * column_count

  has_few_before(split, shot_count, column_count, 64 * column_count)
}

// The number of a member's first link, counting 64 to a column.
spec fn first_link(split: Split, member: Member) -> Int {
  opaque

  64 * member.column + min(split.mask_of(member.piece).trailing_zeros(), 63)
}

proof fn has_few_before(split: Split, shot_count: Int, column_count: Int, end: Int) {
  require split.is_of(shot_count, column_count), is_exact(split), end >= 0
  claim split.members.count(member => first_link(split, member) < end) <= end

  if end > 0 {
    has_few_before(split, shot_count, column_count, end - 1)

    prove split.members.count(member => first_link(split, member) == end - 1)
      <= split.times((end - 1) % 64, (end - 1) / 64)
    prove split.members.count(member => first_link(split, member) < end)
      == split.members.count(member => first_link(split, member) < end - 1)
        + split.members.count(member => first_link(split, member) == end - 1)
  }
}
