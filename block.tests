import random

// What a block takes for these pieces, with the layout's and the assets' entries for them.
fn stored_bytes(pieces: Split, shot_count: Size, column_count: Size) -> Int {
  shots = List.filled_by(shot_count, shot => u32(shot))
  assets = List.filled_by(column_count, asset => u32(asset))
  Block(shots, assets, pieces).byte_size() + 12 * pieces.shot_masks.size + 4 * pieces.members.size
}

// The same links, with one bundle's left loose.
fn without(pieces: Split, bundle: Int) -> Split {
  var shot_masks = copy pieces.shot_masks, members = List<Member>()
  shots = shot_masks.remove(bundle)
  for member in pieces.members {
    if member.piece == bundle {
      for shot in bits.set_in(shots) { members.push(Member { ..member, piece: u16(shot) }) }
    } else {
      members.push(Member { ..member, piece: member.piece - u16(Int(member.piece > bundle)) })
    }
  }

  Split { shot_masks, members }
}

// A shot's mask of bundles grows by a word for each 64, and all of those share its cost. See the
// question in NOTES.md.
test "a block is smaller with each of its bundles than without, but for that padding" {
  set_time_limit(120s)
  (shot_count, column_count) = (each(8, 21, 64), each(128, 700))
  var rng = random.new(1)
  columns = List.filled_by(column_count, _ => {
    var shots = u64(0)
    for shot in 0..shot_count { shots |= u64(Int(not rng.chance(0.05))) << shot }
    shots
  })

  pieces = split.split(columns, shot_count)
  bundle_count = pieces.shot_masks.size - shot_count
  expect bundle_count > 0

  padding = if bundle_count % 64 == 1 { 8 * shot_count } else { 0 }
  bytes = stored_bytes(pieces, shot_count, column_count) - padding
  for bundle in shot_count..pieces.shot_masks.size {
    expect bytes < stored_bytes(without(pieces, bundle), shot_count, column_count)
  }
}
