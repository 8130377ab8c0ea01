// A counting sort, which files items under their rows. It's given the same items twice: first to
// count them, and then to put them in their places.

pub type Gatherer<T: Plain> {
  pub readonly row_count: Size,
  pub readonly is_filling: Bool = false,
  // Each row is counted two places on. Filling it forward from one place on then leaves its end
  // there.
  ends: List<u32>,
  items: List<T> = [],
  // The rows and items of the first pass once it's over, and of this pass so far.
  pub readonly counted: ProofOnly<List<(u32, T)>> = proof_only([]),
  pub readonly added: ProofOnly<List<(u32, T)>> = proof_only([]),
}
  claim @ends.size == @row_count + 2 and @ends[0] == 0
  claim if not @is_filling {
    @ends[1] == 0
      and (every pair in @added { pair.0 < @row_count })
      and every row in 0..@row_count { @ends[row + 2] == in_row(@added, row).size }
  }

  claim if @is_filling {
    @items.size == @counted.size and every pair in @counted { pair.0 < @row_count }
  }

  claim if @is_filling and @added.is_prefix_of(@counted) {
    every row in 0..@row_count { is_filled(@counted, @added, row, @ends[row + 1], @items) }
  }

pub fn Gatherer.new(row_count: Size) -> Gatherer<T> {
  claim result.row_count == row_count and not result.is_filling and result.added.size == 0

  Gatherer { row_count, ends: List.filled(row_count + 2, u32(0)) }
}

pub inline fn Gatherer.add(edit self, row: u32, item: T) {
  claim identical(@added, old @added + [(row, item)]) and @continues(old self)

  if @is_filling {
    spec (items, ends) = (@items, @ends)
    end = @ends[Int(row) + 1]
    @items[end] = item
    @ends[Int(row) + 1] = end + 1
    proof if (@added + [(row, item)]).is_prefix_of(@counted) {
      prove @added.is_prefix_of(@counted) and row < @row_count
      prove every other in 0..@row_count {
        is_filled(@counted, @added + [(row, item)], other, @ends[other + 1], @items)
      } by {
        fills_one(@counted, @added, row, item, end, other, ends[other + 1], items)
      }
    }
  } else {
    @ends[Int(row) + 2] += 1
  }

  @added = proof_only(@added + [(row, item)])
}

// Ends the first pass. Every blank is overwritten in the second.
pub fn Gatherer.start_filling(edit self, blank: T) {
  proved require not @is_filling
  claim @is_filling and @row_count == old @row_count
  claim identical(@counted, old @added) and @added.size == 0

  spec sizes = @ends
  proof starts_at_ends(@added, @row_count)
  var total = u32(0)
  for row in 0..@row_count {
    invariant @ends.size == sizes.size and total == start_of(@added, row) and @ends[0] == 0
    invariant every done in 0..=row { @ends[done + 1] == start_of(@added, done) }
    invariant every left in row..@row_count { @ends[left + 2] == in_row(@added, left).size }

    proof start_of_next(@added, row)
    total += @ends[row + 2]
    @ends[row + 2] = total
  }

  @items = List.filled(total, blank)
  (@is_filling, @counted, @added) = (true, @added, proof_only([]))
  prove every row in 0..@row_count { is_filled(@counted, @added, row, @ends[row + 1], @items) }
}

// Returns where each row starts and the last one ends, and the items. A row keeps their order.
pub fn Gatherer.finish(take self) -> (List<u32>, List<T>) {
  proved require @is_filling and identical(@added, @counted)
  claim result.0.size == @row_count + 1 and result.1.size == @added.size
  claim are_starts(result.0, result.1.size)
  claim every pair in @added { pair.0 < @row_count }
  claim every row in 0..@row_count {
    identical(result.1[result.0[row]..result.0[row + 1]], in_row(@added, row))
  }

  spec (pairs, row_count) = (@added, @row_count)
  proof starts_at_ends(pairs, row_count)
  prove every row in 0..@row_count { @ends[row + 1] == start_of(pairs, row + 1) } by {
    prove is_filled(pairs, pairs, row, @ends[row + 1], @items)
    start_of_next(pairs, row)
  }

  prove every row in 0..=@row_count { @ends[row] == start_of(pairs, row) } by {
    if row > 0 { prove @ends[(row - 1) + 1] == start_of(pairs, (row - 1) + 1) }
  }

  prove every later in 0..=@row_count {
    every row in 0..=later { start_of(pairs, row) <= start_of(pairs, later) }
  } by {
    starts_ascend(pairs, row, later)
  }

  prove every row in 0..@row_count {
    identical(@items[@ends[row]..@ends[row + 1]], in_row(pairs, row))
  } by {
    prove is_filled(pairs, pairs, row, @ends[row + 1], @items)
  }

  var Gatherer { ends, items, .. } = take self
  ends.pop()
  (ends, items)
}

// It's the same pass of the same sort.
pub spec fn Gatherer.continues(self, before: Gatherer<T>) -> Bool {
  @row_count == before.row_count
    and @is_filling == before.is_filling
    and identical(@counted, before.counted)
}

pub spec fn in_row<T: Exact>(pairs: [(u32, T)], row: Int) -> [T] {
  pairs.filter(pair => pair.0 == row).map(pair => pair.1)
}

// They rise from 0 to the size.
pub spec fn are_starts(starts: [u32], size: Int) -> Bool {
  starts.size >= 1
    and starts[0] == 0
    and starts[starts.size - 1] == size
    and every later in 0..starts.size {
      every row in 0..=later { starts[row] <= starts[later] }
    }
}

spec fn start_of<T: Exact>(pairs: [(u32, T)], row: Int) -> Int { pairs.count(pair => pair.0 < row) }

// From its start to `end`, the row has the items that have been added to it.
spec fn is_filled<T: Exact>(
  counted: [(u32, T)],
  added: [(u32, T)],
  row: Int,
  end: Int,
  items: [T],
) -> Bool {
  0 <= start_of(counted, row) <= end <= items.size
    and identical(items[start_of(counted, row)..end], in_row(added, row))
}

proof fn starts_at_ends<T: Exact>(pairs: [(u32, T)], row_count: Int) {
  require every pair in pairs { pair.0 < row_count }
  claim start_of(pairs, 0) == 0 and start_of(pairs, row_count) == pairs.size
}

proof fn start_of_next<T: Exact>(pairs: [(u32, T)], row: Int) {
  claim start_of(pairs, row + 1) == start_of(pairs, row) + in_row(pairs, row).size
}

proof fn starts_ascend<T: Exact>(pairs: [(u32, T)], row: Int, later: Int) {
  require row <= later
  claim start_of(pairs, row) <= start_of(pairs, later)
}

proof fn prefix_has_fewer<T: Exact>(added: [(u32, T)], counted: [(u32, T)], row: Int) {
  require added.is_prefix_of(counted)
  claim in_row(added, row).size <= in_row(counted, row).size

  prove identical(counted, added + counted[added.size..])
}

// Writing an item at its row's end disturbs no other row.
proof fn fills_one<T: Exact>(
  counted: [(u32, T)],
  added: [(u32, T)],
  row: u32,
  item: T,
  end: Int,
  other: Int,
  other_end: Int,
  items: [T],
) {
  require (added + [(row, item)]).is_prefix_of(counted), end < items.size
  require is_filled(counted, added, row, end, items)
  require is_filled(counted, added, other, other_end, items)
  claim is_filled(
    counted,
    added + [(row, item)],
    other,
    other_end + Int(other == row),
    items.with_item_at(end, item),
  )

  prefix_has_fewer(added + [(row, item)], counted, row)
  prefix_has_fewer(added + [(row, item)], counted, other)
  start_of_next(counted, row)
  start_of_next(counted, other)
  if other < row { starts_ascend(counted, other + 1, row) }
  if other > row { starts_ascend(counted, row + 1, other) }
}
