part of split

// Patterns

// The mask has the first few shots, and at least one.
spec fn has_first_shots(all_shots: u64) -> Bool {
  all_shots != 0
    and every slot in 0..64 { has_bit(all_shots, slot) == (slot < all_shots.count_ones()) }
}

proof fn has_all_shots(shot_count: Int, all_shots: u64) {
  require 1 <= shot_count <= 64, all_shots == u64.max_value() >> (64 - shot_count)
  claim has_first_shots(all_shots) and all_shots.count_ones() == shot_count
}

spec fn has_shot(pattern: Int, all_shots: u64, slot: Int) -> Bool {
  0 <= pattern < pattern_count
    and has_bit(all_shots, slot)
    and if pattern < whole_groups {
      slot / 8 == pattern / 256 and has_bit(byte_of(pattern), slot % 8)
    } else {
      has_bit(byte_of(pattern), slot / 8)
    }
}

spec fn are_groups(groups: u8, all_shots: u64) -> Bool {
  every group in 0..8 {
    if has_bit(groups, group) { byte_at(all_shots, group) != 0 }
  }
}

// It's some shots of one group, or else several whole groups.
spec fn is_valid(pattern: Int, all_shots: u64) -> Bool {
  0 <= pattern < pattern_count
    and if pattern < whole_groups {
      byte_of(pattern) != 0 and byte_of(pattern) & ~byte_at(all_shots, pattern / 256) == 0
    } else {
      byte_of(pattern).count_ones() >= 2 and are_groups(byte_of(pattern), all_shots)
    }
}

spec fn can_halve(pattern: Int, all_shots: u64) -> Bool {
  is_valid(pattern, all_shots) and byte_of(pattern).count_ones() >= 2
}

spec fn are_halves(first: Int, second: Int, pattern: Int, all_shots: u64) -> Bool {
  first < pattern
    and second < pattern
    and first != second
    and is_valid(first, all_shots)
    and is_valid(second, all_shots)
    and every slot: Int {
      Int(has_shot(first, all_shots, slot)) + Int(has_shot(second, all_shots, slot))
        == Int(has_shot(pattern, all_shots, slot))
    }
}

proof fn has_bytes(mask: u64) {
  claim every slot in 0..64 {
    has_bit(mask, slot) == has_bit(byte_at(mask, slot / 8), slot % 8)
  }
}

// One of a valid pattern's shots.
spec fn first_shot(pattern: Pattern, all_shots: u64) -> Int {
  claim if is_valid(pattern, all_shots) { has_shot(pattern, all_shots, result) } by {
    has_bytes(all_shots)
  }

  first = min(byte_of(pattern).trailing_zeros(), 7)
  if pattern < whole_groups {
    8 * (pattern / 256) + first
  } else {
    8 * first + byte_at(all_shots, first).trailing_zeros()
  }
}

spec fn is_mask_of(shots: u64, pattern: Int, all_shots: u64) -> Bool {
  every slot: Int { has_bit(shots, slot) == has_shot(pattern, all_shots, slot) }
}

proof fn has_shots_of(pattern: Pattern, all_shots: u64, shots: u64) {
  require is_valid(pattern, all_shots), shots == shots_in(pattern) & all_shots
  claim is_mask_of(shots, pattern, all_shots) and shots != 0
  claim shots.count_ones() == 1 or can_halve(pattern, all_shots)
  claim if shots.count_ones() == 1 {
    every slot: Int { has_bit(shots, slot) == (slot == shots.trailing_zeros()) }
  }

  prove is_mask_of(shots, pattern, all_shots)
  prove has_bit(shots, first_shot(pattern, all_shots))

  if not can_halve(pattern, all_shots) {
    prove every slot in 0..64 {
      has_bit(shots, slot) == (slot == first_shot(pattern, all_shots))
    }

    has_one_bit(shots, first_shot(pattern, all_shots))
  }
}

proof fn has_one_bit(mask: u64, only: Int) {
  require 0 <= only < 64, every slot in 0..64 { has_bit(mask, slot) == (slot == only) }
  claim mask.count_ones() == 1
}

// The first patterns

spec fn are_valid(members: [Member], column_count: Int, all_shots: u64) -> Bool {
  every member in members {
    member.column < column_count and is_valid(member.piece, all_shots)
  }
}

// How many of the members' patterns link a shot to a column.
spec fn times_with(members: [Member], all_shots: u64, slot: Int, column: Int) -> Int {
  members.count(member => member.column == column and has_shot(member.piece, all_shots, slot))
}

spec fn has_part(column: u64, all_shots: u64, group: Group) -> Bool {
  byte_at(column, group) != byte_at(all_shots, group) and byte_at(column, group) != 0
}

// The column has the shot, but not all of its group.
spec fn is_partial(columns: [u64], all_shots: u64, slot: Int, column: Int) -> Bool {
  columns.get(column) is some(shots)
    and has_bit(shots, slot)
    and has_part(shots, all_shots, slot / 8)
}

spec fn has_wholes(groups: u8, column: u64, all_shots: u64, end: Int) -> Bool {
  every group in 0..8 {
    has_bit(groups, group) == (group < end and byte_at(column, group) == byte_at(all_shots, group))
  }
}

proof fn takes_part(column: u64, all_shots: u64, group: Group) {
  require has_first_shots(all_shots),
    is_within(column, all_shots.count_ones()),
    has_part(column, all_shots, group)

  spec pattern = 256 * group + byte_at(column, group)
  claim is_valid(pattern, all_shots)
  claim every slot: Int {
    has_shot(pattern, all_shots, slot) == (slot / 8 == group and has_bit(column, slot))
  }

  has_bytes(column)
  prove every slot in 0..64 { has_bit(all_shots, slot) or not has_bit(column, slot) }
  prove column & ~all_shots == 0
  prove byte_of(pattern) == byte_at(column, group) and pattern / 256 == group
}

proof fn joins_wholes(groups: u8, column: u64, all_shots: u64, end: Int) {
  require has_first_shots(all_shots), is_within(column, all_shots.count_ones())
  require end == (all_shots.count_ones() + 7) / 8, has_wholes(groups, column, all_shots, end)
  claim are_groups(groups, all_shots)
  claim every slot in 0..64 {
    (has_bit(all_shots, slot) and has_bit(groups, slot / 8))
      == (has_bit(column, slot) and not has_part(column, all_shots, slot / 8))
  }

  prove every group in 0..end { has_bit(all_shots, 8 * group) }
}

// Why a pattern's users fit in 16 bits: they all have one shot, which a column has at most once.

spec fn are_few(members: [Member], all_shots: u64) -> Bool {
  every slot: Int {
    members.count(member => has_shot(member.piece, all_shots, slot)) <= max_columns
  }
}

proof fn counts_columns_before(members: [Member], all_shots: u64, slot: Int, end: Int) {
  require end >= 0, every column: Int { times_with(members, all_shots, slot, column) <= 1 }
  claim members.count(member => member.column < end and has_shot(member.piece, all_shots, slot))
    <= end

  if end > 0 {
    counts_columns_before(members, all_shots, slot, end - 1)
    prove times_with(members, all_shots, slot, min(end - 1, 1 << 16)) <= 1
  }
}

proof fn counts_by_column(members: [Member], columns: [u64], all_shots: u64) {
  require are_valid(members, columns.size, all_shots), columns.size <= max_columns
  require every slot: Int {
    every column: Int { times_with(members, all_shots, slot, column) <= 1 }
  }

  claim every slot: Int {
    members.count(member => has_shot(member.piece, all_shots, slot)) <= max_columns
  } by {
    counts_columns_before(members, all_shots, slot, columns.size)
  }
}

proof fn has_few_of(members: [Member], all_shots: u64, at: Int) {
  require are_few(members, all_shots),
    0 <= at < members.size,
    is_valid(members[at].piece, all_shots)
  claim members[..at].count(each => each.piece == members[at].piece) < max_columns

  slot = first_shot(members[at].piece, all_shots)
  prove members.count(each => each.piece == members[at].piece)
    <= members.count(each => has_shot(each.piece, all_shots, slot))
}

// The plan

// The pattern is halved, once those from `end` up are decided.
spec fn Plan.cuts(self, end: Int, pattern: Int) -> Bool {
  pattern >= end and can_halve(pattern, @all_shots) and @pieces[pattern] == halved
}

// How many times `leaf` is among the patterns that this one is then cut into.
spec fn Plan.leaves(self, end: Int, pattern: Int, leaf: Int) -> Int {
  decreases max(pattern, 0)
  claim result >= 0

  if not @cuts(end, pattern) { return Int(pattern == leaf) }
  (first, second) = halves(pattern, @all_shots)
  @leaves(end, first, leaf) + @leaves(end, second, leaf)
}

spec fn Plan.all_leaves(self, end: Int, members: [Member], leaf: Int) -> Int {
  members.sum(member => @leaves(end, member.piece, leaf))
}

spec fn Plan.has_counts(self, members: [Member], end: Int) -> Bool {
  (every member in members { member.piece < pattern_count and @users[member.piece] > 0 })
    and every leaf in 0..pattern_count {
      @cuts(end, leaf) or @users[leaf] == @all_leaves(end, members, leaf)
    }
}

// A decided pattern that has users is a piece with its shots, or else its halves have users.
spec fn Plan.has_piece(self, end: Int, pattern: Pattern) -> Bool {
  if @users[pattern] > 0 and not is_valid(pattern, @all_shots) { return false }
  if pattern < end or @users[pattern] == 0 { return @pieces[pattern] == halved }
  if @pieces[pattern] != halved {
    return @shot_masks.get(@pieces[pattern]) is some(shots)
      and is_mask_of(shots, pattern, @all_shots)
  }

  (first, second) = halves(pattern, @all_shots)
  can_halve(pattern, @all_shots) and @users[first] > 0 and @users[second] > 0
}

spec fn Plan.has_pieces(self, end: Int) -> Bool {
  has_first_shots(@all_shots)
    and has_singles(@shot_masks, @all_shots.count_ones())
    and @shot_masks.size <= @all_shots.count_ones() + pattern_count - end
    and every pattern in 0..pattern_count { @has_piece(end, pattern) }
}

spec fn Plan.has_bundle(self, end: Int, bundle: Int) -> Bool {
  any pattern in max(end, 0)..pattern_count {
    @pieces[pattern] == bundle
      and is_worth_a_bundle((@shot_masks.get(bundle) else 0).count_ones(), @users[pattern])
  }
}

spec fn Plan.has_bundles(self, end: Int) -> Bool {
  every bundle in @all_shots.count_ones()..@shot_masks.size { @has_bundle(end, bundle) }
}

spec fn Plan.is_made_from(self, members: [Member], end: Int) -> Bool {
  @has_counts(members, end) and @has_pieces(end) and @has_bundles(end)
}

proof fn starts_plan(plan: Plan, members: [Member]) {
  require has_first_shots(plan.all_shots), plan.shot_masks.size == plan.all_shots.count_ones()
  require every shot, mask in plan.shot_masks { mask == u64(1) << shot }
  require every member in members { is_valid(member.piece, plan.all_shots) }
  require every pattern in 0..pattern_count {
    plan.pieces[pattern] == halved
      and plan.users[pattern] == members.count(each => each.piece == pattern)
  }

  claim plan.is_made_from(members, pattern_count)

  prove plan.has_counts(members, pattern_count)
  prove has_singles(plan.shot_masks, plan.all_shots.count_ones())
}

// How many of a pattern's halves are `leaf`.
spec fn times_as_half(pattern: Pattern, all_shots: u64, leaf: Int) -> Int {
  (first, second) = halves(pattern, all_shots)
  Int(first == leaf) + Int(second == leaf)
}

spec fn Plan.follows(self, before: Plan, next: Pattern) -> Bool {
  @all_shots == before.all_shots
    and every other in 0..pattern_count { other == next or @pieces[other] == before.pieces[other] }
}

proof fn cuts_one_more(before: Plan, after: Plan, next: Pattern, pattern: Int, leaf: Int) {
  require after.follows(before, next), leaf != next or not after.cuts(next, next)
  decreases max(pattern, 0)
  claim after.leaves(next, pattern, leaf)
    == before.leaves(next + 1, pattern, leaf)
      + if after.cuts(next, next) and times_as_half(next, after.all_shots, leaf) > 0 {
        before.leaves(next + 1, pattern, next)
      } else {
        0
      }

  if after.cuts(next, pattern) {
    (first, second) = halves(pattern, after.all_shots)
    cuts_one_more(before, after, next, first, leaf)
    cuts_one_more(before, after, next, second, leaf)
  }
}

proof fn cuts_all_one_more(before: Plan, after: Plan, next: Pattern, members: [Member], leaf: Int) {
  require after.follows(before, next), leaf != next or not after.cuts(next, next)
  claim after.all_leaves(next, members, leaf)
    == before.all_leaves(next + 1, members, leaf)
      + if after.cuts(next, next) and times_as_half(next, after.all_shots, leaf) > 0 {
        before.all_leaves(next + 1, members, next)
      } else {
        0
      }

  if members.last() is some(last) {
    cuts_all_one_more(before, after, next, members[..members.size - 1], leaf)
    cuts_one_more(before, after, next, last.piece, leaf)
  }
}

proof fn counts_next(before: Plan, after: Plan, members: [Member], next: Pattern) {
  require before.has_counts(members, next + 1), after.follows(before, next)
  require every leaf in 0..pattern_count {
    after.users[leaf]
      == before.users[leaf]
        + if after.cuts(next, next) and times_as_half(next, after.all_shots, leaf) > 0 {
          before.users[next]
        } else {
          0
        }
  }

  claim after.has_counts(members, next)

  prove every leaf in 0..pattern_count {
    after.cuts(next, leaf) or after.users[leaf] == after.all_leaves(next, members, leaf)
  } by {
    cuts_all_one_more(before, after, next, members, leaf)
  }
}

// Two different leaves that share a shot can't both come from one pattern.
proof fn leaves_share_shot(
  plan: Plan,
  end: Int,
  pattern: Int,
  first_leaf: Int,
  second_leaf: Int,
  slot: Int,
) {
  require first_leaf != second_leaf,
    has_shot(first_leaf, plan.all_shots, slot),
    has_shot(second_leaf, plan.all_shots, slot)
  decreases max(pattern, 0)
  claim plan.leaves(end, pattern, first_leaf) + plan.leaves(end, pattern, second_leaf)
    <= Int(has_shot(pattern, plan.all_shots, slot))

  if plan.cuts(end, pattern) {
    (first, second) = halves(pattern, plan.all_shots)
    leaves_share_shot(plan, end, first, first_leaf, second_leaf, slot)
    leaves_share_shot(plan, end, second, first_leaf, second_leaf, slot)
  }
}

proof fn has_few_with_half(plan: Plan, members: [Member], pattern: Pattern, half: Pattern) {
  require plan.has_counts(members, pattern + 1), are_few(members, plan.all_shots), half < pattern
  require is_valid(half, plan.all_shots),
    has_shot(pattern, plan.all_shots, first_shot(half, plan.all_shots))
  claim plan.users[half] + plan.users[pattern] <= max_columns

  slot = first_shot(half, plan.all_shots)
  prove every member in members {
    plan.leaves(pattern + 1, member.piece, half) + plan.leaves(pattern + 1, member.piece, pattern)
      <= Int(has_shot(member.piece, plan.all_shots, slot))
  } by {
    leaves_share_shot(plan, pattern + 1, member.piece, half, pattern, slot)
  }

  prove plan.all_leaves(pattern + 1, members, half) + plan.all_leaves(pattern + 1, members, pattern)
    <= members.count(member => has_shot(member.piece, plan.all_shots, slot))
}

proof fn has_few_halves(plan: Plan, members: [Member], pattern: Pattern) {
  require plan.has_counts(members, pattern + 1),
    are_few(members, plan.all_shots),
    can_halve(pattern, plan.all_shots)

  spec (first, second) = (halves(pattern, plan.all_shots).0, halves(pattern, plan.all_shots).1)
  claim max(plan.users[first], plan.users[second]) + plan.users[pattern] <= max_columns

  has_few_with_half(plan, members, pattern, first)
  has_few_with_half(plan, members, pattern, second)
}

proof fn keeps_bundles(before: Plan, after: Plan, next: Pattern) {
  require before.has_bundles(next + 1), after.follows(before, next)
  require every later in next..pattern_count { after.users[later] == before.users[later] }
  require before.shot_masks.is_prefix_of(after.shot_masks)
  require every bundle in before.shot_masks.size..after.shot_masks.size {
    after.pieces[next] == bundle
      and is_worth_a_bundle((after.shot_masks.get(bundle) else 0).count_ones(), after.users[next])
  }

  claim after.has_bundles(next)
}

// Following the plan

// `done` have their pieces, and `waiting` have patterns. Together they stand for what `start` did.
spec fn Plan.is_splitting(self, start: [Member], done: [Member], waiting: [Member]) -> Bool {
  (every member in done { member.piece < @shot_masks.size })
    and (every member in waiting { member.piece < pattern_count and @users[member.piece] > 0 })
    and (every slot: Int {
      every column: Int {
        times_in_pieces(@shot_masks, done, slot, column)
            + times_with(waiting, @all_shots, slot, column)
          == times_with(start, @all_shots, slot, column)
      }
    })
    and every leaf in 0..pattern_count {
      @pieces[leaf] == halved
        or done.count(member => member.piece == @pieces[leaf]) + @all_leaves(0, waiting, leaf)
          >= @users[leaf]
    }
}

spec fn times_in_pieces(shot_masks: [u64], members: [Member], slot: Int, column: Int) -> Int {
  members.count(
    member => member.column == column and has_bit(shot_masks.get(member.piece) else 0, slot)
  )
}

// How many pieces a pattern ends up as.
spec fn Plan.leaf_count(self, pattern: Int) -> Int {
  decreases max(pattern, 0)
  claim result >= 1

  if not @cuts(0, pattern) { return 1 }
  (first, second) = halves(pattern, @all_shots)
  @leaf_count(first) + @leaf_count(second)
}

spec fn Plan.work_left(self, waiting: [Member]) -> Int {
  claim result >= 0

  waiting.sum(member => @leaf_count(member.piece))
}

proof fn halves_member(
  plan: Plan,
  start: [Member],
  done: [Member],
  member: Member,
  waiting: [Member],
) {
  require plan.has_pieces(0), plan.is_splitting(start, done, [member] + waiting)
  require member.piece < pattern_count, plan.pieces[member.piece] == halved

  spec (first, second) =
    (halves(member.piece, plan.all_shots).0, halves(member.piece, plan.all_shots).1)
  claim first < member.piece
    and plan.leaf_count(member.piece) == plan.leaf_count(first) + plan.leaf_count(second)
  claim plan.is_splitting(
    start,
    done,
    [Member { ..member, piece: u16(first) }] + waiting + [Member { ..member, piece: u16(second) }],
  )

  prove plan.cuts(0, member.piece)
  (left, right) = (Member { ..member, piece: u16(first) }, Member { ..member, piece: u16(second) })
  prove are_halves(first, second, member.piece, plan.all_shots)
  prove every slot: Int {
    every column: Int {
      times_with([left] + waiting + [right], plan.all_shots, slot, column)
        == times_with([member] + waiting, plan.all_shots, slot, column)
    }
  }

  prove every leaf: Int {
    plan.all_leaves(0, [left] + waiting + [right], leaf)
      == plan.all_leaves(0, [member] + waiting, leaf)
  } by {
    unfold plan.leaves(0, member.piece, leaf)
  }
}

proof fn places_member(
  plan: Plan,
  start: [Member],
  done: [Member],
  member: Member,
  waiting: [Member],
) {
  require plan.has_pieces(0), plan.is_splitting(start, done, [member] + waiting)
  require member.piece < pattern_count, plan.pieces[member.piece] != halved
  claim plan.is_splitting(
    start,
    done + [Member { ..member, piece: plan.pieces[member.piece] }],
    waiting,
  )

  prove ([member] + waiting)[0] == member and plan.has_piece(0, member.piece)

  placed = Member { ..member, piece: plan.pieces[member.piece] }

  // Its piece's mask has just its pattern's shots, so its links move from waiting to done.
  prove every slot: Int {
    every column: Int {
      times_in_pieces(plan.shot_masks, [placed], slot, column)
        == times_with([member], plan.all_shots, slot, column)
    }
  }
}

proof fn ends_splitting(plan: Plan, start: [Member], pieces: Split, column_count: Int) {
  require plan.is_made_from(start, 0),
    pieces.shot_masks == plan.shot_masks,
    plan.is_splitting(start, pieces.members, [])
  require are_valid(start, column_count, plan.all_shots)
  claim pieces.is_of(plan.all_shots.count_ones(), column_count)
  claim every slot: Int {
    every column: Int {
      pieces.times(slot, column) == times_with(start, plan.all_shots, slot, column)
    }
  }

  prove every member in pieces.members { member.column < column_count } by {
    mask = plan.shot_masks[member.piece]
    bits.finds_ends(mask)
    prove times_in_pieces(plan.shot_masks, pieces.members, mask.trailing_zeros(), member.column) > 0
    prove times_with(start, plan.all_shots, mask.trailing_zeros(), member.column) > 0
  }

  prove every bundle in plan.all_shots.count_ones()..plan.shot_masks.size {
    is_worth_a_bundle(
      pieces.mask_of(bundle).count_ones(),
      pieces.members.count(member => member.piece == bundle),
    )
  } by {
    prove plan.has_bundle(0, bundle)
  }
}
