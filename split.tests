import random

// Checks that each column's pieces add up to it with no shot twice, and that each bundle saves
// space.
fn checked(columns: [u64], shot_count: Size) -> Split {
  result = split(columns, shot_count)
  var rebuilt = List.filled(columns.size, u64(0)), sizes = List.filled(result.shot_masks.size, 0)
  for member in result.members {
    expect rebuilt[member.column] & result.shot_masks[member.piece] == 0
    rebuilt[member.column] |= result.shot_masks[member.piece]
    sizes[member.piece] += 1
  }

  expect rebuilt == columns
  for piece, shots in result.shot_masks {
    if piece < shot_count {
      expect shots == u64(1) << piece
    } else {
      expect shots.count_ones() * sizes[piece] > shots.count_ones() + sizes[piece] + 1
    }
  }

  result
}

fn random_columns(count: Size, shot_count: Size, dropout: F64, seed: Int) -> List<u64> {
  var rng = random.new(seed)
  List.filled_by(count, _ => {
    var shots = u64(0)
    for shot in 0..shot_count { shots |= u64(Int(not rng.chance(dropout))) << shot }
    shots
  })
}

test "the split that the module's comment draws" {
  result = checked(List.filled(20, u64(0xff_ef_ff)), 24)
  expect result.shot_masks[24..] == [0xff_00_ff, 0x00_ef_00]
}

test "a full table is one bundle" {
  shot_count = each(2, 8, 9, 57, 64)
  all_shots = u64.max_value() >> (64 - shot_count)
  expect checked(List.filled(100, all_shots), shot_count).shot_masks[shot_count..] == [all_shots]
}

test "a pattern that only one column has stays loose" {
  result = checked([0b1011_0111_1111_1111], 16)
  expect result.shot_masks.size == 16 and result.members.size == 14
}

test "any table is split exactly" (size: u8, shots: u8, dropout: u8, seed: u8) {
  shot_count = 1 + shots % 64
  _ = checked(random_columns(size, shot_count, (F64(dropout) / 255.0).powi(3), seed), shot_count)
}

test "a table with 2% left out takes a tenth of the words" {
  result = checked(random_columns(500, 57, 0.02, 1), 57)
  words = result.members.size + result.shot_masks[57..].sum(shots => shots.count_ones() + 1)
  expect 10 * words < 500 * 57
}

test "the widest table is split exactly" { _ = checked(List.filled(max_columns, u64(0x7f_ff)), 16) }
