// A block is a band of shots and the assets that nearly all of them use. Its bundles are stored as
// masks, with a bit for each of those shots and assets.

import ./bits
import ./cover { Cover }
import ./rows { Rows }
import ./split { Split }

// A shot's slot is its place in `shots`, and an asset's column is its place in `assets`. Both lists
// are ascending, and are padded with zeros to 64 numbers for each word of a mask.
//
// Bundle b links the slots in shot_masks[b] to the columns in row b of asset_masks. The other links
// are loose, and `loose` has a row of columns for each slot.
pub type Block {
  shots: List<u32>,
  assets: List<u32>,
  shot_masks: List<u64>,
  asset_masks: List<u64>,
  loose: Rows,
}

pub fn Block.new(shots: [u32], assets: [u32], split: Split) -> Block {
  shot_masks = split.shot_masks[shots.size..]
  width = assets.size.ceil_div(64)
  var asset_masks = List.filled(shot_masks.size * width, u64(0)), loose = List<(u32, u32)>()
  for member in split.members {
    (column, piece) = (Int(member.column), Int(member.piece))
    if piece < shots.size {
      loose.push((u32(piece), u32(column)))
    } else {
      asset_masks[(piece - shots.size) * width + column / 64] |= u64(1) << (column % 64)
    }
  }

  Block {
    shots: padded(shots, 64),
    assets: padded(assets, 64 * width),
    shot_masks,
    asset_masks,
    loose: Rows.grouped(loose, shots.size, link => link.0, link => link.1),
  }
}

fn padded(numbers: [u32], size: Size) -> List<u32> {
  var list = List.filled(size, u32(0))
  list[..numbers.size].copy_from(numbers)
  list
}

pub fn Block.shots(self) -> [u32] { @shots[..@loose.count()] }

pub fn Block.bundle_count(self) -> Size { @shot_masks.size }

// The words in a mask of columns.
inline fn Block.width(self) -> Size { @assets.size / 64 }

pub fn Block.bundle_shots<T: Plain>(self, bundle: Int, item_of: fn(u32) -> T) -> List<T> {
  bits.picked(@shot_masks.chunk(bundle, 1), @shots, item_of)
}

pub fn Block.bundle_assets<T: Plain>(self, bundle: Int, item_of: fn(u32) -> T) -> List<T> {
  bits.picked(@asset_masks.chunk(bundle, @width()), @assets, item_of)
}

pub fn Block.add_to(self, edit cover: Cover) {
  for bundle in 0..@bundle_count() {
    cover.push(@bundle_shots(bundle, shot => shot), @bundle_assets(bundle, asset => asset))
  }

  for slot, shot in @shots() {
    cover.push([shot], @loose.row(slot).map(column => @assets[column]))
  }
}
