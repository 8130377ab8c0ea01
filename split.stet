// Splits a nearly full table of links into pieces, so that each link is in exactly one.
//
// The table has up to 64 shots, and a column for each asset, which is a mask of the shots that use
// it. The shots are taken in groups of eight. A column starts as one pattern for all the groups
// that it fills, and one for each group that it has only a part of:
//
//   11111111 11101111 11111111   is   11111111 00000000 11111111  and  00000000 11101111 00000000
//
// There are few such patterns, so many columns have each, and they make a biclique. A pattern that
// too few have is cut in half and counted again, down to single shots if need be.

part proofs/split

import ./bits
import ./cover { is_worth_a_bundle, saves_space }
import ./lists { occurrences }
import ./padding { all_pay }

// Columns are numbered in 16 bits, and so are their counts.
pub const max_columns = 0xffff

// Piece i has the shots of shot_masks[i]. The first pieces are the single shots in order, whose
// links stay loose, and the rest are bundles. Each member puts a column in a piece.
pub data Split { shot_masks: List<u64>, members: List<Member> }

pub data Member { column: u16, piece: u16 }

// 256 * g + b is the shots of group g that are in the byte b, and whole_groups + b is all the shots
// of the groups that are in b. So the halves of a pattern have lower numbers than it has.
type Pattern = Int where 0 <= it < pattern_count

type ShotCount = Int where 0 <= it <= 64
type Group = Int where 0 <= it < 8

const whole_groups = 8 * 256
const pattern_count = 9 * 256

// In place of a pattern's piece.
const halved: u16 = 0xffff

pub fn split(columns: [u64], shot_count: Size) -> Split {
  require columns.size <= max_columns, 1 <= shot_count <= 64
  proved require every column in columns { is_within(column, shot_count) }
  claim never panics
  claim result.is_of(shot_count, columns.size) and all_pay(result, shot_count, columns.size)

  // Each link is in exactly one piece.
  claim every slot: Int {
    every column: Int {
      result.times(slot, column) == Int(has_bit(columns.get(column) else 0, slot))
    }
  }

  // Until the plan is followed, a member has a pattern in place of its piece.
  all_shots = u64.max_value() >> (64 - shot_count)
  proof has_all_shots(shot_count, all_shots)
  members = first_patterns(columns, all_shots)
  prove are_few(members, all_shots) by { counts_by_column(members, columns, all_shots) }
  plan = Plan(members, all_shots, columns.size)
  spec start = members
  var pieces = plan.split(members)
  proof ends_splitting(plan, start, pieces, columns.size)
  padding.drop_unpaid(edit pieces, shot_count, columns.size)
  pieces
}

// What becomes of each pattern, which `users` columns have. It's either a piece, or is halved.
type Plan {
  all_shots: u64,
  shot_masks: List<u64>,
  users: [u16; pattern_count],
  pieces: [u16; pattern_count] = [halved; pattern_count],
}

inline fn Plan.new(members: [Member], all_shots: u64, column_count: Size) -> Plan {
  proved require has_first_shots(all_shots), are_few(members, all_shots)
  proved require every member in members { is_valid(member.piece, all_shots) }
  claim never panics
  claim result.all_shots == all_shots and result.is_made_from(members, 0)

  var users = [u16(0); pattern_count]
  for at, member in members {
    invariant every pattern in 0..pattern_count {
      users[pattern] == members[..at].count(each => each.piece == pattern)
    }

    proof has_few_of(members, all_shots, at)
    users[member.piece] += 1
  }

  shot_masks = List.filled_by(all_shots.count_ones(), shot => u64(1) << shot)
  var plan = Plan { all_shots, shot_masks, users }
  proof starts_plan(plan, members)
  for pattern in reverse 0..pattern_count {
    invariant plan.all_shots == all_shots and plan.is_made_from(members, pattern)

    plan.decide(pattern, column_count, proof_only(members))
  }

  plan
}

inline fn Plan.decide(
  edit self,
  pattern: Pattern,
  column_count: Size,
  members: ProofOnly<List<Member>>,
) {
  proved require @is_made_from(members, pattern + 1), are_few(members, @all_shots)
  claim never panics
  claim @all_shots == old @all_shots and @is_made_from(members, pattern)

  users = @users[pattern]
  if users == 0 {
    proof counts_next(old self, self, members, pattern)
    return
  }

  shots = shots_in(pattern) & @all_shots
  proof has_shots_of(pattern, @all_shots, shots)
  if shots.count_ones() == 1 {
    @pieces[pattern] = u16(shots.trailing_zeros())
  } else if should_bundle(pattern, shots.count_ones(), users, column_count) {
    @pieces[pattern] = u16(@shot_masks.size)
    @shot_masks.push(shots)
  } else {
    (first, second) = halves(pattern, @all_shots)
    proof has_few_halves(self, members, pattern)
    @users[first] += users
    @users[second] += users
  }

  proof counts_next(old self, self, members, pattern)
  prove @has_pieces(pattern)
  prove @has_bundles(pattern) by { keeps_bundles(old self, self, pattern) }
}

// Gives each member its piece, and adds a member for each half that's cut off.
inline fn Plan.split(self, take members: List<Member>) -> Split {
  proved require @is_made_from(members, 0), @is_splitting(members, [], members)
  claim never panics
  claim result.shot_masks == @shot_masks and @is_splitting(members, result.members, [])

  spec start = members
  var at: Size = 0
  while at < members.size {
    invariant @is_splitting(start, members[..at], members[at..]) and at <= members.size
    decreases @work_left(members[at..])

    Member { column, piece } = members[at]
    spec (done, work) = (members[..at], @work_left(members[at..]))
    prove members[at..] == [members[at]] + members[at + 1..]
    var pattern = Pattern(piece)
    while @pieces[pattern] == halved {
      invariant at < members.size and members[..at] == done
      invariant @is_splitting(
        start,
        done,
        [Member { column, piece: u16(pattern) }] + members[at + 1..],
      )
      invariant @leaf_count(pattern) + @work_left(members[at + 1..]) == work
      decreases pattern

      proof halves_member(
        self,
        start,
        done,
        Member { column, piece: u16(pattern) },
        members[at + 1..],
      )
      (first, second) = halves(pattern, @all_shots)
      spec waiting = members[at + 1..]
      members.push(Member { column, piece: u16(second) })
      prove members[at + 1..] == waiting + [Member { column, piece: u16(second) }]
      pattern = first
    }

    proof places_member(
      self,
      start,
      done,
      Member { column, piece: u16(pattern) },
      members[at + 1..],
    )
    spec waiting = members[at + 1..]
    members[at] = Member { column, piece: @pieces[pattern] }
    at += 1
    prove members[..at] == done + [Member { column, piece: @pieces[pattern] }]
      and members[at..] == waiting
  }

  // Every block's members are alive together, until the graph is made.
  members.shrink_to_fit()
  Split { shot_masks: @shot_masks, members }
}

// Deals with one group at a time, so that the columns can be tested side by side.
simd fn first_patterns(columns: [u64], all_shots: u64) -> List<Member> {
  require columns.size <= max_columns
  proved require has_first_shots(all_shots),
    every column in columns { is_within(column, all_shots.count_ones()) }
  claim never panics
  claim are_valid(result, columns.size, all_shots)
  claim every slot: Int {
    every column: Int {
      times_with(result, all_shots, slot, column) == Int(has_bit(columns.get(column) else 0, slot))
    }
  }

  var members = List<Member>(), wholes = List.filled(columns.size, u8(0))
  var partial = List.filled(columns.size.round_up(64), false)
  group_count = all_shots.count_ones().ceil_div(8)
  for group in 0..group_count {
    invariant every at in columns.size..partial.size { not partial[at] }
    invariant every slot: Int {
      every column: Int {
        times_with(members, all_shots, slot, column)
          == Int(slot < 8 * group and is_partial(columns, all_shots, slot, column))
      }
    }

    sort_group(columns, all_shots, group, edit wholes, edit partial)
    push_partial(edit members, columns, all_shots, group, partial)
  }

  for at, groups in wholes {
    invariant every slot: Int {
      every column: Int {
        times_with(members, all_shots, slot, column) == Int(
          is_partial(columns, all_shots, slot, column)
            or (column < at and has_bit(columns.get(column) else 0, slot))
        )
      }
    }

    proof joins_wholes(groups, columns[at], all_shots, group_count)
    if groups != 0 {
      members.push(Member { column: u16(at), piece: u16(of_groups(groups, all_shots)) })
    }
  }

  members
}

// Notes which columns have all of a group, and which have only a part.
inline fn sort_group(
  columns: [u64],
  all_shots: u64,
  group: Group,
  edit wholes: [u8],
  edit partial: [Bool],
) {
  proved require wholes.size == columns.size <= partial.size
  proved require every at in 0..columns.size {
    has_wholes(wholes[at], columns[at], all_shots, group)
  }

  claim wholes.size == old wholes.size and partial.size == old partial.size
  claim every at in 0..columns.size { has_wholes(wholes[at], columns[at], all_shots, group + 1) }
  claim every at in 0..partial.size {
    partial[at]
      == if at < columns.size { has_part(columns[at], all_shots, group) } else { (old partial)[at] }
  }

  whole = byte_at(all_shots, group)
  for column in 0..columns.size {
    byte = byte_at(columns[column], group)
    wholes[column] |= if byte == whole { u8(1) << group } else { 0 }
    partial[column] = (byte != whole) & (byte != 0)
  }
}

inline fn push_partial(
  edit members: List<Member>,
  columns: [u64],
  all_shots: u64,
  group: Group,
  partial: [Bool],
) {
  proved require columns.size <= max_columns, columns.size <= partial.size <= 1 << 17
  proved require has_first_shots(all_shots),
    every column in columns { is_within(column, all_shots.count_ones()) }
  proved require every at in 0..partial.size {
    partial[at] == (at < columns.size and has_part(columns[at], all_shots, group))
  }

  proved require are_valid(members, columns.size, all_shots)
  claim are_valid(members, columns.size, all_shots)
  claim every slot: Int {
    every column: Int {
      times_with(members, all_shots, slot, column)
        == times_with(old members, all_shots, slot, column)
          + Int(slot / 8 == group and is_partial(columns, all_shots, slot, column))
    }
  }

  chosen = bits.flagged(partial, column => column)
  prove chosen == bits.flagged_positions(partial)
  proof bits.lists_flagged(partial)
  prove every column in chosen { occurrences(chosen, column) > 0 }
  for at, next in chosen {
    invariant every slot: Int {
      every column: Int {
        times_with(members, all_shots, slot, column)
          == times_with(old members, all_shots, slot, column)
            + if slot / 8 == group and is_partial(columns, all_shots, slot, column) {
              occurrences(chosen[..at], column)
            } else {
              0
            }
      }
    }

    proof takes_part(columns[next], all_shots, group)
    members.push(Member {
      column: u16(next),
      piece: u16(256 * group + Int(byte_at(columns[next], group))),
    })
  }
}

inline fn byte_at(shots: u64, group: Group) -> u8 { u8.wrap(shots >> (8 * group)) }

// A single whole group goes by its own pattern, so that no two patterns have the same shots.
inline fn of_groups(groups: u8, all_shots: u64) -> Pattern {
  claim every slot in 0..64 {
    has_shot(result, all_shots, slot) == (has_bit(all_shots, slot) and has_bit(groups, slot / 8))
  }

  claim if groups != 0 and are_groups(groups, all_shots) { is_valid(result, all_shots) }
  claim result <= whole_groups + groups

  if groups.count_ones() != 1 { return whole_groups + groups }
  group = groups.trailing_zeros()
  proof has_bytes(all_shots)
  256 * group + Int(byte_at(all_shots, group))
}

fn shots_in(pattern: Pattern) -> u64 {
  claim every slot in 0..64 {
    has_bit(result, slot) == has_shot(pattern, u64.max_value(), slot)
  }

  byte = byte_of(pattern)
  if pattern < whole_groups { return u64(byte) << (8 * (pattern / 256)) }

  var shots = u64(0)
  for group in 0..8 { shots |= (u64((byte >> group) & 1) * 0xff) << (8 * group) }
  shots
}

inline fn byte_of(pattern: Pattern) -> u8 { u8(pattern % 256) }

// Cuts between the byte's nibbles if it has bits in both, or else between pairs, or else bits. Few
// patterns can come of that, so those from different columns often meet.
inline fn halves(pattern: Pattern, all_shots: u64) -> (Pattern, Pattern) {
  claim never panics
  claim if can_halve(pattern, all_shots) { are_halves(result.0, result.1, pattern, all_shots) }

  byte = byte_of(pattern)
  (high, low) = cut(byte)
  if pattern < whole_groups { return (pattern - byte + high, pattern - byte + low) }
  (of_groups(high, all_shots), of_groups(low, all_shots))
}

inline fn cut(byte: u8) -> (u8, u8) {
  claim result.0 & result.1 == 0 and result.0 | result.1 == byte and result.0 + result.1 == byte
  claim every k in 0..8 {
    Int(has_bit(result.0, k)) + Int(has_bit(result.1, k)) == Int(has_bit(byte, k))
  }

  claim if byte.count_ones() >= 2 { result.0 != 0 and result.1 != 0 }

  mask: u8 = if straddles(byte, 0x0f) { 0x0f } else if straddles(byte, 0x33) { 0x33 } else { 0x55 }
  (byte & ~mask, byte & mask)
}

inline fn straddles(byte: u8, mask: u8) -> Bool { (byte & mask != 0) & (byte & ~mask != 0) }

// Cutting a pattern of whole groups only costs its columns an entry or two each, since its halves
// are nearly always bundles anyway. Cutting any other usually leaves loose links.
fn should_bundle(pattern: Pattern, shots: ShotCount, assets: u16, column_count: Size) -> Bool {
  saves_space(shots, assets)
    and saves_bytes(shots, assets, column_count)
    and (pattern < whole_groups or 2 * Int(assets) > shots + 1)
}

// A bundle has to be smaller as it's really stored, too, with a bit in each of up to 64 shots'
// masks. The rest of those bits' words is charged once all the bundles are known.
fn saves_bytes(shots: ShotCount, assets: u16, column_count: Size) -> Bool {
  padding.saving(shots, assets, column_count) > 8
}

// The mask has no bit beyond these shots.
pub spec fn is_within(mask: u64, shot_count: Int) -> Bool {
  every slot in 0..64 { slot < shot_count or not has_bit(mask, slot) }
}

// How many of the pieces link a shot to a column.
pub spec fn Split.times(self, slot: Int, column: Int) -> Int {
  @members.count(member => member.column == column and has_bit(@mask_of(member.piece), slot))
}

pub spec fn Split.mask_of(self, piece: Int) -> u64 { @shot_masks.get(piece) else 0 }

// It splits a table of this size, and each of its bundles saves space.
pub spec fn Split.is_of(self, shot_count: Int, column_count: Int) -> Bool {
  has_singles(@shot_masks, shot_count)
    and @shot_masks.size <= shot_count + pattern_count
    and (every member in @members {
      member.column < column_count and member.piece < @shot_masks.size
    })
    and every bundle in shot_count..@shot_masks.size {
      is_worth_a_bundle(
        @mask_of(bundle).count_ones(),
        @members.count(member => member.piece == bundle),
      )
    }
}

// The first masks are the single shots, and each mask has some of the shots and no others.
pub spec fn has_singles(shot_masks: [u64], shot_count: Int) -> Bool {
  1 <= shot_count <= min(64, shot_masks.size)
    and (every mask in shot_masks { mask != 0 and is_within(mask, shot_count) })
    and every shot in 0..shot_count {
      every slot in 0..64 { has_bit(shot_masks[shot], slot) == (slot == shot) }
    }
}

// How many times a piece has a column.
pub spec fn Split.times_in(self, piece: Int, column: Int) -> Int {
  @members.count(member => member.piece == piece and member.column == column)
}
