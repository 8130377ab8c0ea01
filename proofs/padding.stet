part of padding

// Why it's enough to try the bundles that save least

spec fn saved_by(pieces: Split, bundle: Int, column_count: Int) -> Int {
  opaque

  loose_bytes(pieces, bundle) - bundled_bytes(pieces, bundle, column_count)
}

// What the shots' masks would shrink by, with `count` fewer bundles.
spec fn freed_bytes(shot_count: Int, bundle_count: Int, count: Int) -> Int {
  opaque

  8 * shot_count * ((bundle_count + 63) / 64 - (bundle_count - count + 63) / 64)
}

// The first few of the bundles save more than the words that the others wouldn't need.
spec fn least_pay(
  pieces: Split,
  shot_count: Int,
  column_count: Int,
  ranked: [Int],
  count: Int,
) -> Bool {
  0 <= count <= ranked.size
    and ranked[..count].sum(each => saved_by(pieces, each, column_count))
      > freed_bytes(shot_count, ranked.size, count)
}

spec fn is_ranked(ranked: [Int], saved: fn(Int) -> Int) -> Bool {
  every later in 0..ranked.size {
    every at in 0..=later { saved(ranked[at]) <= saved(ranked[later]) }
  }
}

// Any few save at least as much as the first few.
proof fn first_save_least(ranked: [Int], saved: fn(Int) -> Int, loose: [Int]) {
  require is_ranked(ranked, saved)
  claim ranked.sum(each => if loose.has(each) { saved(each) } else { 0 })
    >= ranked[..ranked.count(each => loose.has(each))].sum(each => saved(each))

  if ranked.last() is some(last) {
    earlier = ranked[..ranked.size - 1]
    first_save_least(earlier, saved, loose)
  }
}

proof fn all_pay_if_least_do(pieces: Split, shot_count: Int, column_count: Int, ranked: [Int]) {
  require is_permutation(ranked, bundles_in(pieces, shot_count))
  require is_ranked(ranked, each => saved_by(pieces, each, column_count))
  require every count in 1..=ranked.size {
    least_pay(pieces, shot_count, column_count, ranked, count)
  }

  claim all_pay(pieces, shot_count, column_count)

  prove every loose: List<Int> {
    if bundles_in(pieces, shot_count).any(bundle => loose.has(bundle)) {
      bytes_with(pieces, shot_count, column_count, loose)
        > bytes_with(pieces, shot_count, column_count, [])
    }
  } by {
    // As many of the least would free the same words, and save no more than these.
    prove least_pay(pieces, shot_count, column_count, ranked, ranked.count(each => loose.has(each)))
    first_save_least(ranked, each => saved_by(pieces, each, column_count), loose)
    grows_by(pieces, shot_count, column_count, ranked, loose)
  }
}

// Leaving bundles loose gives up what each saves, and gets back the words that they needed.
proof fn grows_by(pieces: Split, shot_count: Int, column_count: Int, ranked: [Int], loose: [Int]) {
  require is_permutation(ranked, bundles_in(pieces, shot_count))
  claim bytes_with(pieces, shot_count, column_count, loose)
      - bytes_with(pieces, shot_count, column_count, [])
    == ranked.sum(each => if loose.has(each) { saved_by(pieces, each, column_count) } else { 0 })
      - freed_bytes(shot_count, ranked.size, ranked.count(each => loose.has(each)))

  bundles = bundles_in(pieces, shot_count)
  permutation_sum(ranked, bundles, each => if loose.has(each) {
    saved_by(pieces, each, column_count)
  } else {
    0
  })

  prove bundles.count(each => not loose.has(each))
    == ranked.size - ranked.count(each => loose.has(each))
  adds_savings(pieces, bundles, column_count, loose)
  prove bundles.count(each => not List<Int>().has(each)) == ranked.size
}

proof fn adds_savings(pieces: Split, bundles: [Int], column_count: Int, loose: [Int]) {
  claim bundles.sum(each => link_bytes(pieces, each, column_count, loose))
    == bundles.sum(each => link_bytes(pieces, each, column_count, []))
      + bundles.sum(each => if loose.has(each) { saved_by(pieces, each, column_count) } else { 0 })
}

// Leaving bundles loose

// `numbers` has the place among `kept` of each mask that's there. The single shots keep theirs.
spec fn renumbers(masks: [u64], numbers: [u16?], kept: [u64], shot_count: Int) -> Bool {
  numbers.size == masks.size
    and min(shot_count, masks.size) <= kept.size <= masks.size
    and (every shot in 0..min(shot_count, masks.size) { kept[shot] == masks[shot] })
    and (every piece, number in numbers {
      if number is some(place) { place < kept.size and kept[place] == masks[piece] }
    })
    and every place in shot_count..kept.size {
      any piece in shot_count..numbers.size { numbers[piece] is some(number) and number == place }
    }
}

// Each piece that's kept still has its members.
spec fn keeps_members(before: [Member], numbers: [u16?], after: [Member]) -> Bool {
  every piece, number in numbers {
    if number is some(place) {
      after.count(member => member.piece == place) >= before.count(member => member.piece == piece)
    }
  }
}

// It has new members that link a column to those of the shots that are before `end`.
spec fn adds_links(before: Split, after: Split, column: Int, shots: u64, end: Int) -> Bool {
  (every member in after.members {
    before.members.has(member) or (member.column == column and member.piece < after.shot_masks.size)
  })
    and (every piece: Int { size_of(after, piece) >= size_of(before, piece) })
    and every slot: Int {
      every other: Int {
        after.times(slot, other)
          == before.times(slot, other)
            + Int(other == column and slot < end and has_bit(shots, slot))
      }
    }
}
