import random

// What a block takes for these pieces, with the layout's and the assets' entries for them.
fn stored_bytes(pieces: Split, shot_count: Size, column_count: Size) -> Int {
  shots = List.filled_by(shot_count, shot => u32(shot))
  assets = List.filled_by(column_count, asset => u32(asset))
  Block(shots, assets, pieces).byte_size() + 12 * pieces.shot_masks.size + 4 * pieces.members.size
}

// The same links, with these bundles' left loose.
fn without(pieces: Split, bundles: [Int]) -> Split {
  var shot_masks = List<u64>(), members = List<Member>()
  for piece, shots in pieces.shot_masks {
    if not bundles.has(piece) { shot_masks.push(shots) }
  }

  for member in pieces.members {
    if bundles.has(member.piece) {
      shots = pieces.shot_masks[member.piece]
      for shot in bits.set_in(shots) { members.push(Member { ..member, piece: u16(shot) }) }
    } else {
      earlier = bundles.count(bundle => bundle < member.piece)
      members.push(Member { ..member, piece: member.piece - u16(earlier) })
    }
  }

  Split { shot_masks, members }
}

// What a block takes with one of its bundles left loose, then two, and so on to all of them. Those
// that are least missed go first.
fn looser_sizes(pieces: Split, shot_count: Size, column_count: Size) -> List<Int> {
  var alone = List<(Int, Int)>()
  for bundle in shot_count..pieces.shot_masks.size {
    alone.push((stored_bytes(without(pieces, [bundle]), shot_count, column_count), bundle))
  }

  bundles = alone.sorted().map(((_, bundle)) => bundle)
  List.filled_by(bundles.size, last => {
    stored_bytes(without(pieces, bundles[..last + 1]), shot_count, column_count)
  })
}

// Splits the columns, and checks that leaving any of the bundles loose would take more bytes.
fn checked(columns: [u64], shot_count: Size) -> Split {
  pieces = split.split(columns, shot_count)
  bytes = stored_bytes(pieces, shot_count, columns.size)
  for size in looser_sizes(pieces, shot_count, columns.size) { expect bytes < size }
  pieces
}

test "a block is smaller with its bundles than without any one or several of them" {
  set_time_limit(120s)
  (shot_count, column_count) = (each(8, 21, 64), each(128, 700))
  var rng = random.new(1)
  columns = List.filled_by(column_count, _ => {
    var shots = u64(0)
    for shot in 0..shot_count { shots |= u64(Int(not rng.chance(0.05))) << shot }
    shots
  })

  expect checked(columns, shot_count).shot_masks.size > shot_count
}

// Every way to have five to seven shots of one whole group.
fn patterns_of(shot_count: Size) -> List<u64> {
  var patterns = List<u64>()
  for group in 0..shot_count / 8 {
    for byte in u64(0)..255 {
      if byte.count_ones() >= 5 { patterns.push(byte << (8 * group)) }
    }
  }

  patterns
}

type Shots = u8 where 8 <= it <= 64
type Words = u8 where it <= 2
type Few = u8 where it <= 5

// Each pattern has enough columns to be a bundle.
test "so is one whose bundles fill some words, with a few left over" (
  shot_count: Shots,
  words: Words,
  left_over: Few,
  seed: u8,
) {
  set_time_limit(120s)
  var rng = random.new(seed), columns = List<u64>()
  patterns = patterns_of(shot_count)
  for shots in rng.sample(patterns, min(64 * Int(words) + left_over, patterns.size)) {
    columns.grow_by(rng.between(4 + words, 8), shots)
  }

  _ = checked(columns, shot_count)
}

// A word takes 8 bytes a shot, and `saved` is what the bundles that need it save between them.
test "the bundles of a last word are made exactly when they save more than it takes" {
  set_time_limit(120s)
  (count, assets, saved) = each((1, 5, 160), (2, 5, 320), (65, 5, 120), (66, 5, 240), (129, 8, 140))
  shot_count = saved.ceil_div(8) - each(1, 0)
  columns = patterns_of(shot_count)[..count].flat_map(shots => List.filled(assets, shots))
  made = checked(columns, shot_count).shot_masks.size - shot_count
  expect made == if saved > 8 * shot_count { count } else { count - count % 64 }
}
