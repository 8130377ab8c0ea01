// A block is a band of shots and the assets that nearly all of them use. Its bundles are stored as
// masks, with a bit for each of those shots and assets.

part proofs/block

import ./bits { is_set }
import ./lists {
  call_visit, grid_total, has_no_repeats, index_of, is_ascending, kept, kept_joins, occurrences,
}
import ./rows { Rows, times_in }
import ./split { Member, Split, max_columns }

pub type Slot = Int where 0 <= it < 64

// A shot's slot is its place in `slots`, and an asset's column is its place in `assets`. Both are
// ascending, and are padded with the largest u32 to 64 numbers for each word of a mask.
//
// Each slot has a mask of its bundles in `bundle_masks`, and a row of its loose columns in `loose`.
// Each bundle has a mask of its columns in `asset_masks`. blocks.stet has the other direction.
pub type Block {
  pub readonly slots: [u32; 64],
  pub readonly assets: List<u32>,
  pub readonly bundle_count: Size,
  bundle_masks: List<u64>,
  asset_masks: List<u64>,
  loose: Rows,
  // What the masks stand for, and how many of the assets aren't padding.
  pub readonly split: ProofOnly<Split>,
  pub readonly column_count: ProofOnly<Size>,
}
  claim @split.is_of(@loose.count(), @column_count) and is_exact(@split)
  claim @bundle_count == @split.shot_masks.size - @loose.count()
  claim @column_count <= max_columns and @assets.size == 64 * ((@column_count + 63) / 64)
  claim is_ascending(@slots) and has_no_repeats(@slots[..@loose.count()])
  claim is_ascending(@assets) and has_no_repeats(@assets[..@column_count])
  claim has_bundle_masks(@bundle_masks, @split, @loose.count(), @bundle_count)
  claim has_asset_masks(@asset_masks, @split, @loose.count(), @assets.size / 64)
  claim every slot in 0..@loose.count() {
    every column: Int { @loose.times(slot, column) == @split.times_in(slot, column) }
  }

// A shot's mask of columns is put together this many words at a time, so that it stays in
// registers.
const stride = 8

pub fn Block.new(shots: [u32], assets: [u32], split: Split) -> Block {
  proved require is_ascending(shots),
    has_no_repeats(shots),
    is_ascending(assets),
    has_no_repeats(assets)
  proved require assets.size <= max_columns, split.is_of(shots.size, assets.size), is_exact(split)
  claim never panics
  claim result.shot_list() == shots
    and result.asset_list() == assets
    and identical(result.split, split)

  proof has_few_members(split, shots.size, assets.size)
  width = assets.size.ceil_div(64)
  (asset_masks, loose) = place_members(split, shots.size, width)
  var slots = [u32.max_value(); 64], padded = List.filled(64 * width, u32.max_value())
  slots[..shots.size].copy_from(shots)
  padded[..assets.size].copy_from(assets)
  Block {
    slots,
    assets: padded,
    bundle_count: split.shot_masks.size - shots.size,
    bundle_masks: find_bundle_masks(split, shots.size),
    asset_masks,
    loose: Rows.grouped(loose, shots.size),
    split: proof_only(split),
    column_count: proof_only(assets.size),
  }
}

// Returns each bundle's mask of columns, and the loose links as (slot, column) pairs.
inline fn place_members(
  split: Split,
  shot_count: Size,
  width: Size,
) -> (List<u64>, List<(u32, u32)>) {
  proved require width <= 1024, split.is_of(shot_count, 64 * width)
  claim has_asset_masks(result.0, split, shot_count, width)
  claim every slot in 0..shot_count {
    every column: Int {
      times_in(result.1, slot, column) == split.times_in(slot, column)
    }
  }

  claim result.1.size <= split.members.size and every pair in result.1 { pair.0 < shot_count }

  // A stride may run past the end of the last row.
  var asset_masks = List.filled((split.shot_masks.size - shot_count) * width + stride, u64(0))
  var loose = List<(u32, u32)>()
  for at, member in split.members {
    spec so_far = Split { ..split, members: split.members[..at] }

    invariant has_asset_masks(asset_masks, so_far, shot_count, width)
    invariant every slot in 0..shot_count {
      every column: Int {
        times_in(loose, slot, column) == so_far.times_in(slot, column)
      }
    }

    if member.piece < shot_count {
      loose.push((member.piece, member.column))
    } else {
      proof has_own_cell(
        member.piece - shot_count,
        member.column,
        split.shot_masks.size - shot_count,
        width,
      )
      bits.set(edit asset_masks, cell(member.piece - shot_count, member.column, width))
    }
  }

  (asset_masks, loose)
}

// Returns each slot's mask of bundles.
inline fn find_bundle_masks(split: Split, shot_count: Size) -> List<u64> {
  proved require split.is_of(shot_count, max_columns)
  claim has_bundle_masks(result, split, shot_count, split.shot_masks.size - shot_count)

  shot_masks = split.shot_masks[shot_count..]
  width = shot_masks.size.ceil_div(64)
  var masks = List.filled(shot_count * width, u64(0))
  for next, mask in shot_masks {
    for member in bits.set_in(mask) {
      invariant every slot in 0..64 { has_bit(mask, slot) or not has_bit(_rest.left, slot) }
      invariant every slot in 0..shot_count {
        every bundle in 0..64 * width {
          has_cell(masks, slot, bundle, width)
            == (has_bit(split.mask_of(shot_count + bundle), slot)
              and (bundle < next or (bundle == next and not has_bit(_rest.left, slot))))
        }
      }

      proof has_own_cell(member, next, shot_count, width)
      bits.set(edit masks, cell(member, next, width))
    }
  }

  masks
}

// The bit for a row and a column, in masks whose rows are `width` words each.
inline fn cell(row: Size, column: Size, width: Size) -> Size { 64 * (row * width) + column }

// What a Block takes apart from its lists' items: its slots, its count and five lists' headers.
const record_bytes = 64 * 4 + 8 + 5 * 24

pub fn Block.byte_size(self) -> Int {
  record_bytes
    + 4 * @assets.size
    + 8 * (@bundle_masks.size + @asset_masks.size)
    + @loose.byte_size()
}

pub fn Block.shots(self) -> [u32] {
  claim result == @shot_list() and 1 <= result.size <= 64

  @slots[..@loose.count()]
}

// Takes a number for each shot in the film, and returns the one for each slot.
pub fn Block.by_slot(self, by_shot: [u32]) -> [u32; 64] {
  proved require every shot in @shot_list() { shot < by_shot.size }
  claim never panics
  claim every slot, shot in @shot_list() { by_shot.get(shot) == result[slot] }

  var numbers = [u32(0); 64]
  for slot, shot in @shots() { numbers[slot] = by_shot[shot] }
  numbers
}

// The words in a mask of columns.
inline fn Block.width(self) -> Size { @assets.size / 64 }

pub fn Block.bundle_assets<T: Plain>(self, bundle: Size, item_of: pure fn(u32) -> T) -> List<T> {
  require bundle < @bundle_count
  claim never panics
  claim identical(result, @assets_in(@shot_list().size + bundle).map(item_of))

  words = @asset_masks.chunk(bundle, @width())
  proof reads_bundle(self, bundle, words)
  bits.picked(words, @assets, item_of)
}

// Returns a shot's assets in ascending order, in a list that has room for `spare` more.
pub simd fn Block.assets_of<T: Plain>(
  self,
  slot: Slot,
  spare: Size,
  item_of: pure fn(u32) -> T,
) -> List<T> {
  proved require slot < @shot_list().size
  claim identical(result, @targets(slot).map(item_of))

  var assets = List<T>()
  assets.reserve_exact(@assets.size + spare)
  width = @width()
  for step in 0..width.ceil_div(stride) {
    invariant identical(assets, @targets_before(slot, min(stride * step, width)).map(item_of))

    first = stride * step
    words = @words_from(slot, first)
    for k in 0..min(stride, width - first) {
      invariant identical(assets, @targets_before(slot, first + k).map(item_of))

      proof reads_word(self, slot, first + k, words[k])
      bits.push_picked(words[k], @assets.chunk(first + k, 64), edit assets, item_of)
    }
  }

  assets
}

pub simd fn Block.each_asset<E>(self, slot: Slot, visit: fn(u32) fails E) fails E {
  proved require slot < @shot_list().size
  claim if succeeds {
    every asset: u32 {
      call_visit(asset).calls.size == occurrences(@targets(slot), asset)
    }
  } except [visit]

  width = @width()
  for step in 0..width.ceil_div(stride) {
    invariant every asset: u32 {
      call_visit(asset).calls.size
        == occurrences(@targets_before(slot, min(stride * step, width)), asset)
    }

    first = stride * step
    words = @words_from(slot, first)
    for k in 0..min(stride, width - first) {
      invariant every asset: u32 {
        call_visit(asset).calls.size == occurrences(@targets_before(slot, first + k), asset)
      }

      proof reads_word(self, slot, first + k, words[k])
      bits.each_picked(words[k], @assets.chunk(first + k, 64), visit)
    }
  }
}

// Returns a stride of a shot's mask of columns. Any words that are beyond its end mean nothing.
inline fn Block.words_from(self, slot: Slot, first: Size) -> [u64; stride] {
  proved require slot < @shot_list().size, first < @assets.size / 64
  claim never panics
  claim @has_columns(result, first, column => @split.times(slot, column) > 0)

  (width, bundle_width) = (@width(), @bundle_count.ceil_div(64))
  var words = [u64(0); stride]
  for index, mask in @bundle_masks.chunk(slot, bundle_width) {
    // The words have the columns of the shot's bundles so far.
    invariant @has_columns(words, first, column => @is_bundled(slot, column, 64 * index))

    proof reads_bundles(self, slot, index)
    spec var done = 0
    for bit in bits.set_in(mask) {
      invariant 0 <= done <= 64
        and every k in 0..64 { has_bit(_rest.left, k) == (has_bit(mask, k) and k >= done) }
      invariant @has_columns(words, first, column => @is_bundled(slot, column, 64 * index + done))

      bundle = 64 * index + bit
      proof reads_stride(self, bundle, first)
      row = @asset_masks[bundle * width + first..][..stride]
      for k in 0..stride { words[k] |= row[k] }
      proof adds_bundle(self, slot, 64 * index + done, bundle)
      spec done = bit + 1
    }

    proof skips_bundles(self, slot, 64 * index + done, 64 * index + 64)
  }

  loose = @loose.row(slot)
  for at, next in loose {
    invariant @has_columns(
      words,
      first,
      column => @is_bundled(slot, column, 64 * bundle_width)
        or occurrences(loose[..at], column) > 0,
    )

    if 0 <= Int(next) / 64 - first < stride { words[next / 64 - first] |= u64(1) << (next % 64) }
  }

  proof joins_pieces(self, slot, 64 * bundle_width)
  words
}

// How many times the block has this link.
pub spec fn Block.times(self, shot: Int, asset: Int) -> Int {
  @split.times(index_of(@shot_list(), shot), index_of(@asset_list(), asset))
}

pub spec fn Block.link_count(self) -> Int {
  grid_total(@column_count, @shot_list().size, (column, slot) => @split.times(slot, column))
}

// The assets that a slot is linked to, and those that a piece has.
pub spec fn Block.targets(self, slot: Int) -> [u32] {
  kept(@assets, column => @split.times(slot, column) > 0)
}

pub spec fn Block.assets_in(self, piece: Int) -> [u32] {
  kept(@assets, column => @split.times_in(piece, column) > 0)
}

pub spec fn Block.asset_list(self) -> [u32] { @assets[..@column_count] }

pub spec fn Block.is_within(self, shot_count: Int, asset_count: Int) -> Bool {
  (every shot in @shot_list() { shot < shot_count })
    and every asset in @asset_list() { asset < asset_count }
}

// No link is in two pieces.
pub spec fn is_exact(split: Split) -> Bool {
  every slot: Int {
    every column: Int { split.times(slot, column) <= 1 }
  }
}

pub proof fn lists_targets(block: Block, slot: Int) {
  require 0 <= slot < block.shot_list().size
  claim is_ascending(block.targets(slot))
  claim every asset: Int {
    occurrences(block.targets(slot), asset) == block.times(block.shot_list()[slot], asset)
  } by {
    lists.finds_each(block.shot_list())
    lists.finds_each(block.asset_list())
    lists.kept_once(
      block.assets,
      column => block.split.times(slot, column) > 0,
      asset,
      index_of(block.asset_list(), asset),
    )
  }

  lists.kept_ascends(block.assets, column => block.split.times(slot, column) > 0)
}

pub proof fn has_only_its_own(block: Block) {
  claim every slot: Int {
    every column: Int {
      block.split.times(slot, column) == 0
        or (0 <= slot < block.shot_list().size and 0 <= column < block.column_count)
    }
  }
}

pub proof fn counts_links(block: Block, shot_count: Int, asset_count: Int) {
  require block.is_within(shot_count, asset_count)
  claim block.link_count()
    == grid_total(shot_count, asset_count, (shot, asset) => block.times(shot, asset))

  has_only_its_own(block)
  lists.grid_by_index(
    block.shot_list(),
    block.asset_list(),
    shot_count,
    asset_count,
    (slot, column) => block.split.times(slot, column),
  )
  lists.grid_flips(
    block.column_count,
    block.shot_list().size,
    (column, slot) => block.split.times(slot, column),
  )
  lists.grids_agree(
    shot_count,
    asset_count,
    (shot, asset) => block.split.times(
      index_of(block.shot_list(), shot),
      index_of(block.asset_list(), asset),
    ),
    (shot, asset) => block.times(shot, asset),
  )
}

pub spec fn Block.shot_list(self) -> [u32] { @slots[..@loose.count()] }

pub spec fn Block.asset_in(self, column: Int) -> u32 { @assets.get(column) else 0 }

// A piece has each of its assets once, so it has as many as it has members.
pub proof fn lists_piece(block: Block, piece: Int) {
  require 0 <= piece < block.split.shot_masks.size
  claim is_ascending(block.assets_in(piece))
    and block.assets_in(piece).size == block.split.members.count(member => member.piece == piece)
  claim every asset: Int {
    occurrences(block.assets_in(piece), asset)
      == Int(block.split.times_in(piece, index_of(block.asset_list(), asset)) > 0)
  } by {
    lists.finds_each(block.asset_list())
    lists.kept_once(
      block.assets,
      column => block.split.times_in(piece, column) > 0,
      asset,
      index_of(block.asset_list(), asset),
    )
  }

  lists.kept_ascends(block.assets, column => block.split.times_in(piece, column) > 0)
  counts_piece(block, piece, block.assets.size)
}
