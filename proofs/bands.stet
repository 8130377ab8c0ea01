part of bands

spec fn are_bands(bands: Rows) -> Bool {
  bands.are_sorted()
    and every band in 0..bands.count() { 1 <= bands.row_or_empty(band).size <= max_shots }
}

// The members' shots rise, and are all before `end`.
spec fn are_in_order(members: [(u32, u32)], end: Int) -> Bool {
  every later in 0..members.size {
    members[later].1 < end and every at in 0..later { members[at].1 < members[later].1 }
  }
}

proof fn has_one_member(members: [(u32, u32)], shot_count: Int, shot: Int) {
  require are_in_order(members, shot_count)
  claim members.count(member => member.1 == shot) <= Int(shot < shot_count)

  if members.last() is some(last) { has_one_member(members[..members.size - 1], last.1, shot) }
}

proof fn groups_first(members: [(u32, u32)], families: Rows, end: Int, shot: Int) {
  require 0 <= end <= families.count(),
    every family in 0..end {
      families.times(family, shot) == times_in(members, family, shot)
    }

  claim occurrences(families.entries[..families.starts[end]], shot)
    == members.count(member => member.0 < end and member.1 == shot)

  if end > 0 { groups_first(members, families, end - 1, shot) }
}

proof fn groups_shots(members: [(u32, u32)], families: Rows, shot_count: Int) {
  require are_in_order(members, shot_count)
  require every family: Int {
    families.row_or_empty(family) == gather.in_row(members, family)
  }

  require every family: Int {
    every shot: Int {
      families.times(family, shot) == times_in(members, family, shot)
    }
  }

  claim every family: Int { is_ascending(families.row_or_empty(family)) }

  claim every shot: Int {
    occurrences(families.entries, shot) <= Int(shot < shot_count)
  } by {
    groups_first(members, families, families.count(), shot)
    has_one_member(members, shot_count, shot)
  }
}

spec fn are_members(members: [(u32, u32)], families: Families, runs: Runs) -> Bool {
  every member in members { member.0 < families.sizes.size and runs.is_wide(member.1) }
}
