// Splits a nearly full table of links into pieces, so that each link is in exactly one.
//
// The table has up to 64 shots, and a column for each asset, which is a mask of the shots that use
// it. The shots are taken in groups of eight. A column starts as one pattern for all the groups
// that it fills, and one for each group that it has only a part of:
//
//   11111111 11101111 11111111   is   11111111 00000000 11111111  and  00000000 11101111 00000000
//
// There are few such patterns, so many columns have each, and they make a biclique. A pattern that
// too few have is cut in half and counted again, down to single shots if need be.

import ./bits
import ./cover { saves_space }

// Columns are numbered in 16 bits, and so are their counts.
pub const max_columns = 0xffff

// Piece i has the shots of shot_masks[i]. The first pieces are the single shots in order, whose
// links stay loose, and the rest are bundles. Each member puts a column in a piece.
pub data Split { shot_masks: List<u64>, members: List<Member> }

pub data Member { column: u16, piece: u16 }

// 256 * g + b is the shots of group g that are in the byte b, and whole_groups + b is all the shots
// of the groups that are in b. So the halves of a pattern have lower numbers than it has.
type Pattern = Int where 0 <= it < pattern_count

const whole_groups = 8 * 256
const pattern_count = 9 * 256

// In place of a pattern's piece.
const halved: u16 = 0xffff

pub fn split(columns: [u64], shot_count: Size) -> Split {
  require columns.size <= max_columns, 1 <= shot_count <= 64

  // Until the last loop, a member has a pattern in place of its piece.
  all_shots = u64.max_value() >> (64 - shot_count)
  var members = first_patterns(columns, all_shots), users = [u16(0); pattern_count]
  for member in members { users[member.piece] += 1 }

  var shot_masks = List.filled_by(shot_count, shot => u64(1) << shot)
  var pieces = [halved; pattern_count]
  for pattern in reverse 0..pattern_count {
    if users[pattern] == 0 { continue }

    shots = shots_in(pattern) & all_shots
    if shots.count_ones() == 1 {
      pieces[pattern] = u16(shots.trailing_zeros())
    } else if is_worth_a_bundle(pattern, shots.count_ones(), users[pattern], columns.size) {
      pieces[pattern] = u16(shot_masks.size)
      shot_masks.push(shots)
    } else {
      (first, second) = halves(pattern, all_shots)
      users[first] += users[pattern]
      users[second] += users[pattern]
    }
  }

  var at = 0
  while at < members.size {
    var pattern = Pattern(members[at].piece)
    while pieces[pattern] == halved {
      (first, second) = halves(pattern, all_shots)
      members.push(Member { column: members[at].column, piece: u16(second) })
      pattern = first
    }

    members[at].piece = pieces[pattern]
    at += 1
  }

  // Every block's members are alive together, until the graph is made.
  members.shrink_to_fit()
  Split { shot_masks, members }
}

// Deals with one group at a time, so that the columns can be tested side by side.
simd fn first_patterns(columns: [u64], all_shots: u64) -> List<Member> {
  var members = List<Member>(), wholes = List.filled(columns.size, u8(0))
  var partial = List.filled(columns.size.round_up(64), false)
  for group in 0..all_shots.count_ones().ceil_div(8) {
    whole = u8.wrap(all_shots >> (8 * group))
    for column in 0..columns.size {
      byte = u8.wrap(columns[column] >> (8 * group))
      wholes[column] |= if byte == whole { u8(1) << group } else { 0 }
      partial[column] = (byte != whole) & (byte != 0)
    }

    for column in bits.positions(bits.of_flags(partial), column => column) {
      members.push(Member {
        column: u16(column),
        piece: u16(256 * group + byte_at(columns[column], group)),
      })
    }
  }

  for column, groups in wholes {
    if groups != 0 {
      members.push(Member { column: u16(column), piece: u16(of_groups(groups, all_shots)) })
    }
  }

  members
}

inline fn byte_at(shots: u64, group: Int) -> Int { Int(u8.wrap(shots >> (8 * group))) }

// A single whole group goes by its own pattern, so that no two patterns have the same shots.
inline fn of_groups(groups: Int, all_shots: u64) -> Pattern {
  if groups.count_ones() != 1 { return whole_groups + groups }
  group = groups.trailing_zeros()
  256 * group + byte_at(all_shots, group)
}

fn shots_in(pattern: Pattern) -> u64 {
  if pattern < whole_groups { return u64(pattern % 256) << (8 * (pattern / 256)) }

  var shots = u64(0)
  for group in 0..8 { shots |= (u64((pattern >> group) & 1) * 0xff) << (8 * group) }
  shots
}

// Cuts between the byte's nibbles if it has bits in both, or else between pairs, or else bits. Few
// patterns can come of that, so those from different columns often meet.
inline fn halves(pattern: Pattern, all_shots: u64) -> (Pattern, Pattern) {
  byte = pattern % 256
  cut = if straddles(byte, 0x0f) { 0x0f } else if straddles(byte, 0x33) { 0x33 } else { 0x55 }
  low = byte & cut
  if pattern < whole_groups { return (pattern - low, pattern - byte + low) }
  (of_groups(byte - low, all_shots), of_groups(low, all_shots))
}

inline fn straddles(byte: Int, mask: Int) -> Bool { (byte & mask != 0) & (byte & ~mask != 0) }

// Cutting a pattern of whole groups only costs its columns an entry or two each, since its halves
// are nearly always bundles anyway. Cutting any other usually leaves loose links.
fn is_worth_a_bundle(pattern: Pattern, shots: Size, assets: Size, column_count: Size) -> Bool {
  saves_space(shots, assets)
    and saves_bytes(shots, assets, column_count)
    and (pattern < whole_groups or 2 * assets > shots + 1)
}

// A bundle has to be smaller as it's really stored, too. That's a mask of columns, a mask of shots,
// a bit in each shot's mask, its block's number and an entry in each asset's row, against a word in
// each direction for each link.
fn saves_bytes(shots: Size, assets: Size, column_count: Size) -> Bool {
  8 * column_count.ceil_div(64) + 8 + 8 + 4 + 4 * assets < 8 * shots * assets
}
