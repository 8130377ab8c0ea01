// Each of a block's shots has a bit for each of its bundles, in whole words. So the first bundle,
// the 65th and the 129th each add a word to every shot, which those after them share.

part proofs/padding

import ./bits
import ./block { is_exact }
import ./split { Member, Split, has_singles, is_within, max_columns }

// Leaves loose the bundles that don't pay for their word. They're those that save least, which
// needn't be the last.
pub fn drop_unpaid(edit pieces: Split, shot_count: Size, column_count: Size) {
  proved require column_count <= max_columns,
    pieces.is_of(shot_count, column_count),
    is_exact(pieces)
  claim never panics
  claim pieces.is_of(shot_count, column_count) and has_links_of(pieces, old pieces)
  claim all_pay(pieces, shot_count, column_count)

  loop {
    decreases pieces.shot_masks.size

    unpaid = find_unpaid(pieces, shot_count, column_count)
    if unpaid.is_empty() { return }
    pieces = without(pieces, unpaid, proof_only(shot_count), proof_only(column_count))
  }
}

// Returns the fewest bundles that together save no more than the words that they add, if any do.
fn find_unpaid(pieces: Split, shot_count: Size, column_count: Size) -> List<Int> {
  proved require column_count <= max_columns,
    pieces.is_of(shot_count, column_count),
    is_exact(pieces)
  claim never panics
  claim every bundle in result { shot_count <= bundle < pieces.shot_masks.size }
  claim result.size > 0 or all_pay(pieces, shot_count, column_count)

  savings = savings_of(pieces, proof_only(shot_count), column_count)
  var bundles = List.filled_by(savings.size - shot_count, number => shot_count + number), saved = 0
  prove bundles == bundles_in(pieces, shot_count)
  bundles.sort_by_int(bundle => savings[bundle])
  for at, bundle in bundles {
    invariant saved == bundles[..at].sum(each => saved_by(pieces, each, column_count))
    invariant 0 <= saved <= at * (1 << 32)
    invariant every count in 1..=at { least_pay(pieces, shot_count, column_count, bundles, count) }

    saved += savings[bundle]
    words = bundles.size.ceil_div(64) - (bundles.size - at - 1).ceil_div(64)
    if saved <= 8 * shot_count * words { return copy bundles[..at + 1] }
  }

  proof all_pay_if_least_do(pieces, shot_count, column_count, bundles)
  []
}

// Returns the `saving` of each piece.
inline fn savings_of(pieces: Split, shot_count: ProofOnly<Size>, column_count: Size) -> List<Int> {
  proved require column_count <= max_columns,
    pieces.is_of(shot_count, column_count),
    is_exact(pieces)
  claim never panics
  claim result.size == pieces.shot_masks.size
  claim every piece, saved in result {
    saved == saved_by(pieces, piece, column_count) and saved <= 1 << 32
  }

  proof block.has_few_members(pieces, shot_count, column_count)
  var sizes = List.filled(pieces.shot_masks.size, 0)
  for at, member in pieces.members {
    invariant every piece, size in sizes {
      size == pieces.members[..at].count(each => each.piece == piece)
    }

    sizes[member.piece] += 1
  }

  List.filled_by(sizes.size, piece => {
    saving(pieces.shot_masks[piece].count_ones(), sizes[piece], column_count)
  })
}

// The bytes that a bundle saves, before its bits in the shots' masks. It takes a mask of columns, a
// mask of shots, its block's number and an entry in each asset's row, against a word in each
// direction for each link.
pub inline fn saving(shots: Size, assets: Size, column_count: Size) -> Int {
  8 * shots * assets - (8 * column_count.ceil_div(64) + 8 + 4 + 4 * assets)
}

// The same links, with these bundles' left loose.
fn without(
  pieces: Split,
  loose: [Int],
  shot_count: ProofOnly<Size>,
  column_count: ProofOnly<Size>,
) -> Split {
  proved require pieces.is_of(shot_count, column_count)
  proved require every bundle in loose { shot_count <= bundle < pieces.shot_masks.size }
  claim never panics
  claim result.is_of(shot_count, column_count) and has_links_of(result, pieces)
  claim loose.size == 0 or result.shot_masks.size < pieces.shot_masks.size

  var shot_masks = List<u64>(), numbers = List<u16?>()
  for at, shots in pieces.shot_masks {
    invariant renumbers(pieces.shot_masks[..at], numbers, shot_masks, shot_count)
    invariant every bundle in loose { bundle >= at or shot_masks.size < at }

    if loose.has(at) {
      numbers.push(none)
    } else {
      numbers.push(u16(shot_masks.size))
      shot_masks.push(shots)
    }
  }

  prove has_singles(shot_masks, shot_count)
  var rest = Split { shot_masks, members: [] }
  spec masks = rest.shot_masks
  for at, member in pieces.members {
    invariant rest.shot_masks == masks
    invariant every each in rest.members { each.column < column_count and each.piece < masks.size }
    invariant has_links_of(rest, Split { ..pieces, members: pieces.members[..at] })
    invariant keeps_members(pieces.members[..at], numbers, rest.members)

    if numbers[member.piece] is some(piece) {
      rest.members.push(Member { ..member, piece })
    } else {
      push_loose(edit rest, pieces.shot_masks[member.piece], member.column, shot_count)
    }
  }

  rest.members.shrink_to_fit()
  rest
}

// Puts a column in the piece of each of these single shots.
inline fn push_loose(edit pieces: Split, shots: u64, column: u16, shot_count: ProofOnly<Size>) {
  proved require has_singles(pieces.shot_masks, shot_count), is_within(shots, shot_count)
  claim pieces.shot_masks == old pieces.shot_masks
  claim adds_links(old pieces, pieces, column, shots, 64)

  spec var done = 0
  for shot in bits.set_in(shots) {
    invariant every k in 0..64 { has_bit(_rest.left, k) == (has_bit(shots, k) and k >= done) }
    invariant adds_links(old pieces, pieces, column, shots, done)

    pieces.members.push(Member { column, piece: u16(shot) })
    spec done = shot + 1
  }
}

// Whichever of the bundles were left loose, one or several, the block would take more bytes.
pub spec fn all_pay(pieces: Split, shot_count: Int, column_count: Int) -> Bool {
  opaque

  every loose: List<Int> {
    if bundles_in(pieces, shot_count).any(bundle => loose.has(bundle)) {
      bytes_with(pieces, shot_count, column_count, loose)
        > bytes_with(pieces, shot_count, column_count, [])
    }
  }
}

// The bytes that the bundles' links take if some are left loose, with the shots' masks of the rest.
spec fn bytes_with(pieces: Split, shot_count: Int, column_count: Int, loose: [Int]) -> Int {
  opaque

  bundles = bundles_in(pieces, shot_count)
  kept = bundles.count(bundle => not loose.has(bundle))
  8 * shot_count * ((kept + 63) / 64)
    + bundles.sum(bundle => link_bytes(pieces, bundle, column_count, loose))
}

spec fn link_bytes(pieces: Split, bundle: Int, column_count: Int, loose: [Int]) -> Int {
  if loose.has(bundle) {
    loose_bytes(pieces, bundle)
  } else {
    bundled_bytes(pieces, bundle, column_count)
  }
}

spec fn bundles_in(pieces: Split, shot_count: Int) -> [Int] {
  range_list(shot_count, pieces.shot_masks.size)
}

spec fn size_of(pieces: Split, piece: Int) -> Int {
  pieces.members.count(member => member.piece == piece)
}

// A word in each direction for each link.
spec fn loose_bytes(pieces: Split, bundle: Int) -> Int {
  8 * pieces.mask_of(bundle).count_ones() * size_of(pieces, bundle)
}

// A mask of columns, a mask of shots, its block's number and an entry in each asset's row.
spec fn bundled_bytes(pieces: Split, bundle: Int, column_count: Int) -> Int {
  8 * ((column_count + 63) / 64) + 8 + 4 + 4 * size_of(pieces, bundle)
}

pub spec fn has_links_of(pieces: Split, other: Split) -> Bool {
  every slot: Int {
    every column: Int { pieces.times(slot, column) == other.times(slot, column) }
  }
}
