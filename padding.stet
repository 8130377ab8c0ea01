// Each of a block's shots has a bit for each of its bundles, in whole words. So the first bundle,
// the 65th and the 129th each add a word to every shot, which those after them share.

import ./bits
import ./split { Member, Split, max_columns }

// Leaves loose the bundles that don't pay for their word. They're those that save least, which
// needn't be the last.
pub fn drop_unpaid(edit pieces: Split, shot_count: Size, column_count: Size) {
  loop {
    unpaid = find_unpaid(pieces, shot_count, column_count)
    if unpaid.is_empty() { return }
    pieces = without(pieces, unpaid)
  }
}

// Returns the fewest bundles that together save no more than the words that they add, if any do.
fn find_unpaid(pieces: Split, shot_count: Size, column_count: Size) -> List<Int> {
  var sizes = List.filled(pieces.shot_masks.size, 0)
  for member in pieces.members { sizes[member.piece] += 1 }
  savings = List.filled_by(sizes.size, piece => {
    saving(pieces.shot_masks[piece].count_ones(), sizes[piece], column_count)
  })

  var bundles = List.filled_by(sizes.size - shot_count, number => shot_count + number), saved = 0
  bundles.sort_by_int(bundle => savings[bundle])
  for at, bundle in bundles {
    saved += savings[bundle]
    words = bundles.size.ceil_div(64) - (bundles.size - at - 1).ceil_div(64)
    if saved <= 8 * shot_count * words { return copy bundles[..at + 1] }
  }

  []
}

// The bytes that a bundle saves, before its bits in the shots' masks. It takes a mask of columns, a
// mask of shots, its block's number and an entry in each asset's row, against a word in each
// direction for each link.
pub inline fn saving(shots: Size, assets: Size, column_count: Size) -> Int {
  8 * shots * assets - (8 * column_count.ceil_div(64) + 8 + 4 + 4 * assets)
}

// The same links, with these bundles' left loose.
fn without(pieces: Split, loose: [Int]) -> Split {
  var shot_masks = List<u64>(), numbers = List<u16?>()
  for piece, shots in pieces.shot_masks {
    if loose.has(piece) {
      numbers.push(none)
    } else {
      numbers.push(u16(shot_masks.size))
      shot_masks.push(shots)
    }
  }

  var members = List<Member>()
  for member in pieces.members {
    if numbers[member.piece] is some(piece) {
      members.push(Member { ..member, piece })
    } else {
      shots = pieces.shot_masks[member.piece]
      for shot in bits.set_in(shots) { members.push(Member { ..member, piece: u16(shot) }) }
    }
  }

  members.shrink_to_fit()
  Split { shot_masks, members }
}

// Whichever of the bundles were left loose, one or several, the block would take more bytes.
pub spec fn all_pay(pieces: Split, shot_count: Int, column_count: Int) -> Bool {
  opaque

  every loose: List<Int> {
    if bundles_in(pieces, shot_count).any(bundle => loose.has(bundle)) {
      bytes_with(pieces, shot_count, column_count, loose)
        > bytes_with(pieces, shot_count, column_count, [])
    }
  }
}

// The bytes that the bundles' links take if some are left loose, with the shots' masks of the rest.
spec fn bytes_with(pieces: Split, shot_count: Int, column_count: Int, loose: [Int]) -> Int {
  bundles = bundles_in(pieces, shot_count)
  kept = bundles.count(bundle => not loose.has(bundle))
  8 * shot_count * ((kept + 63) / 64) + bundles.sum(bundle => if loose.has(bundle) {
    loose_bytes(pieces, bundle)
  } else {
    bundled_bytes(pieces, bundle, column_count)
  })
}

spec fn bundles_in(pieces: Split, shot_count: Int) -> [Int] {
  range_list(shot_count, pieces.shot_masks.size)
}

spec fn size_of(pieces: Split, piece: Int) -> Int {
  pieces.members.count(member => member.piece == piece)
}

// A word in each direction for each link.
spec fn loose_bytes(pieces: Split, bundle: Int) -> Int {
  8 * pieces.mask_of(bundle).count_ones() * size_of(pieces, bundle)
}

// A mask of columns, a mask of shots, its block's number and an entry in each asset's row.
spec fn bundled_bytes(pieces: Split, bundle: Int, column_count: Int) -> Int {
  8 * ((column_count + 63) / 64) + 8 + 4 + 4 * size_of(pieces, bundle)
}
