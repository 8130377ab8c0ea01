// Each of a block's shots has a bit for each of its bundles, in whole words. So the first bundle,
// the 65th and the 129th each add a word to every shot, which those after them share.

import ./split { Split }

// Whichever of the bundles were left loose, one or several, the block would take more bytes.
pub spec fn all_pay(pieces: Split, shot_count: Int, column_count: Int) -> Bool {
  opaque

  every loose: List<Int> {
    if bundles_in(pieces, shot_count).any(bundle => loose.has(bundle)) {
      bytes_with(pieces, shot_count, column_count, loose)
        > bytes_with(pieces, shot_count, column_count, [])
    }
  }
}

// The bytes that the bundles' links take if some are left loose, with the shots' masks of the rest.
spec fn bytes_with(pieces: Split, shot_count: Int, column_count: Int, loose: [Int]) -> Int {
  bundles = bundles_in(pieces, shot_count)
  kept = bundles.count(bundle => not loose.has(bundle))
  8 * shot_count * ((kept + 63) / 64) + bundles.sum(bundle => if loose.has(bundle) {
    loose_bytes(pieces, bundle)
  } else {
    bundled_bytes(pieces, bundle, column_count)
  })
}

spec fn bundles_in(pieces: Split, shot_count: Int) -> [Int] {
  range_list(shot_count, pieces.shot_masks.size)
}

spec fn size_of(pieces: Split, piece: Int) -> Int {
  pieces.members.count(member => member.piece == piece)
}

// A word in each direction for each link.
spec fn loose_bytes(pieces: Split, bundle: Int) -> Int {
  8 * pieces.mask_of(bundle).count_ones() * size_of(pieces, bundle)
}

// A mask of columns, a mask of shots, its block's number and an entry in each asset's row.
spec fn bundled_bytes(pieces: Split, bundle: Int, column_count: Int) -> Int {
  8 * ((column_count + 63) / 64) + 8 + 4 + 4 * size_of(pieces, bundle)
}
