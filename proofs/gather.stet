part of gather

proof fn start_of_next<T: Exact>(pairs: [(u32, T)], row: Int) {
  claim start_of(pairs, row + 1) == start_of(pairs, row) + in_row(pairs, row).size
}

proof fn prefix_has_fewer<T: Exact>(added: [(u32, T)], plan: [(u32, T)], row: Int) {
  require added.is_prefix_of(plan)
  claim in_row(added, row).size <= in_row(plan, row).size
}

// Writing an item at its row's end disturbs no other row.
proof fn fills_one<T: Exact>(
  plan: [(u32, T)],
  added: [(u32, T)],
  row: u32,
  item: T,
  end: Int,
  other: Int,
  other_end: Int,
  items: [T],
) {
  require (added + [(row, item)]).is_prefix_of(plan), end < items.size
  require is_filled(plan, added, row, end, items)
  require is_filled(plan, added, other, other_end, items)
  claim is_filled(
    plan,
    added + [(row, item)],
    other,
    other_end + Int(other == row),
    items.with_item_at(end, item),
  )

  prefix_has_fewer(added + [(row, item)], plan, row)
  start_of_next(plan, row)
}

proof fn has_room<T: Exact>(
  plan: [(u32, T)],
  added: [(u32, T)],
  row: u32,
  item: T,
  end: Int,
  items: [T],
) {
  require (added + [(row, item)]).is_prefix_of(plan), is_filled(plan, added, row, end, items)
  claim end < plan.size

  prefix_has_fewer(added + [(row, item)], plan, row)
  start_of_next(plan, row)
}
