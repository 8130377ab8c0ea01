// A block is a band of shots and the assets that nearly all of them use. Its bundles are stored as
// masks, with a bit for each of those shots and assets.

import ./bits
import ./rows { Rows }
import ./split { Split }

pub type Slot = Int where 0 <= it < 64

// A shot's slot is its place in `slots`, and an asset's column is its place in `assets`. Both are
// ascending, and are padded with the largest u32 to 64 numbers for each word of a mask.
//
// Each slot has a mask of its bundles in `bundle_masks`, and a row of its loose columns in `loose`.
// Each bundle has a mask of its columns in `asset_masks`. blocks.stet has the other direction.
pub type Block {
  pub readonly slots: [u32; 64],
  pub readonly assets: List<u32>,
  pub readonly bundle_count: Size,
  bundle_masks: List<u64>,
  asset_masks: List<u64>,
  loose: Rows,
}

// A shot's mask of columns is put together this many words at a time, so that it stays in
// registers.
const stride = 8

pub fn Block.new(shots: [u32], assets: [u32], split: Split) -> Block {
  require shots.is_sorted(), assets.is_sorted()

  shot_masks = split.shot_masks[shots.size..]
  width = assets.size.ceil_div(64)

  // A stride may run past the end of the last row.
  var asset_masks = List.filled(shot_masks.size * width + stride, u64(0))
  var loose = List<(u32, u32)>()
  for member in split.members {
    (column, piece) = (Int(member.column), Int(member.piece))
    if piece < shots.size {
      loose.push((u32(piece), u32(column)))
    } else {
      asset_masks[(piece - shots.size) * width + column / 64] |= u64(1) << (column % 64)
    }
  }

  bundle_width = shot_masks.size.ceil_div(64)
  var bundle_masks = List.filled(shots.size * bundle_width, u64(0))
  for bundle, mask in shot_masks {
    for slot in bits.set_in(mask) {
      bits.set(edit bundle_masks, 64 * slot * bundle_width + bundle)
    }
  }

  var slots = [u32.max_value(); 64], padded = List.filled(64 * width, u32.max_value())
  slots[..shots.size].copy_from(shots)
  padded[..assets.size].copy_from(assets)
  Block {
    slots,
    assets: padded,
    bundle_count: shot_masks.size,
    bundle_masks,
    asset_masks,
    loose: Rows.grouped(loose, shots.size),
  }
}

// What a Block takes apart from its lists' items: its slots, its count and five lists' headers.
const record_bytes = 64 * 4 + 8 + 5 * 24

pub fn Block.byte_size(self) -> Int {
  record_bytes
    + 4 * @assets.size
    + 8 * (@bundle_masks.size + @asset_masks.size)
    + @loose.byte_size()
}

pub fn Block.shots(self) -> [u32] { @slots[..@loose.count()] }

// Takes a number for each shot in the film, and returns the one for each slot.
pub fn Block.by_slot(self, by_shot: [u32]) -> [u32; 64] {
  var numbers = [u32(0); 64]
  for slot, shot in @shots() { numbers[slot] = by_shot[shot] }
  numbers
}

// The words in a mask of columns.
inline fn Block.width(self) -> Size { @assets.size / 64 }

pub fn Block.bundle_assets<T: Plain>(self, bundle: Int, item_of: pure fn(u32) -> T) -> List<T> {
  bits.picked(@asset_masks.chunk(bundle, @width()), @assets, item_of)
}

// Returns a shot's assets in ascending order, in a list that has room for `spare` more.
pub simd fn Block.assets_of<T: Plain>(
  self,
  slot: Slot,
  spare: Size,
  item_of: pure fn(u32) -> T,
) -> List<T> {
  var assets = List<T>()
  assets.reserve_exact(@assets.size + spare)
  @each_word(slot, (word, numbers) => bits.push_picked(word, numbers, edit assets, item_of))
  assets
}

pub simd fn Block.each_asset<E>(self, slot: Slot, visit: fn(u32) fails E) fails E {
  @each_word(slot, (word, numbers) => bits.each_picked(word, numbers, visit))
}

// Visits each word of a shot's mask of columns, with the 64 assets that its bits stand for.
inline fn Block.each_word<E>(self, slot: Slot, visit: fn(u64, [u32]) fails E) fails E {
  width = @width()
  for first in 0..width by stride {
    var words = [u64(0); stride]
    for index, mask in @bundle_masks.chunk(slot, @bundle_count.ceil_div(64)) {
      for bit in bits.set_in(mask) {
        row = @asset_masks[(64 * index + bit) * width + first..][..stride]
        for k in 0..stride { words[k] |= row[k] }
      }
    }

    for column in @loose.row(slot) {
      if 0 <= Int(column) / 64 - first < stride {
        words[column / 64 - first] |= u64(1) << (column % 64)
      }
    }

    for k in 0..min(stride, width - first) { visit(words[k], @assets.chunk(first + k, 64)) }
  }
}

// What the masks mean: a shot's assets, with each of its bundles written out in full.
pub spec fn Block.targets(self, slot: Int) -> [u32] {
  width = @assets.size / 64
  first = slot * ((@bundle_count + 63) / 64)
  bundled = range_list(0, @bundle_count)
    .filter(bundle => has_bit(@bundle_masks.get(first + bundle / 64) else 0, bundle % 64))
    .flat_map(bundle => {
      bits.chosen(@asset_masks.slice(bundle * width, (bundle + 1) * width) else [], @assets)
    })

  bundled + @loose.row_or_empty(slot).map(column => @assets.get(column) else 0)
}

pub spec fn Block.shot_list(self) -> [u32] { @slots[..min(@loose.count(), 64)] }

pub spec fn Block.asset_in(self, column: Int) -> u32 { @assets.get(column) else 0 }
