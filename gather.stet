// A counting sort, which files items under their rows. It's given the same items twice: first to
// count them, and then to put them in their places.

part proofs/gather

pub type Gatherer<T: Plain> {
  pub readonly row_count: Size,
  pub readonly is_filling: Bool = false,
  // Each row is counted two places on. Filling it forward from one place on then leaves its end
  // there.
  ends: List<u32>,
  items: List<T> = [],
  // The rows and items that each pass has to add, and those that this one has so far.
  pub readonly plan: ProofOnly<List<(u32, T)>>,
  pub readonly added: ProofOnly<List<(u32, T)>> = proof_only([]),
}
  claim @ends.size == @row_count + 2 and @ends[0] == 0
  claim can_gather(@plan, @row_count) and @added.is_prefix_of(@plan)
  claim if @is_filling {
    @items.size == @plan.size
      and every row in 0..@row_count { is_filled(@plan, @added, row, @ends[row + 1], @items) }
  } else {
    @ends[1] == 0 and every row in 0..@row_count { @ends[row + 2] == in_row(@added, row).size }
  }

pub fn Gatherer.new(row_count: Size, plan: ProofOnly<List<(u32, T)>>) -> Gatherer<T> {
  proved require can_gather(plan, row_count)
  claim never panics
  claim result.row_count == row_count and identical(result.plan, plan)
  claim not result.is_filling and result.added.size == 0

  Gatherer { row_count, ends: List.filled(row_count + 2, u32(0)), plan }
}

pub inline fn Gatherer.add(edit self, row: u32, item: T) {
  proved require @expects([(row, item)])
  claim never panics
  claim identical(@added, old @added + [(row, item)]) and @continues(old self)

  if @is_filling {
    spec (items, ends) = (@items, @ends)
    end = @ends[Int(row) + 1]
    proof has_room(@plan, @added, row, item, end, items)
    @items[end] = item
    @ends[Int(row) + 1] = end + 1
    prove every other in 0..@row_count {
      is_filled(@plan, @added + [(row, item)], other, @ends[other + 1], @items)
    } by {
      fills_one(@plan, @added, row, item, end, other, ends[other + 1], items)
    }
  } else {
    @ends[Int(row) + 2] += 1
  }

  @added = proof_only(@added + [(row, item)])
}

// Ends the first pass. Every blank is overwritten in the second.
pub fn Gatherer.start_filling(edit self, blank: T) {
  proved require not @is_filling and identical(@added, @plan)
  claim never panics
  claim @is_filling and @row_count == old @row_count
  claim identical(@plan, old @plan) and @added.size == 0

  var total = u32(0)
  for row in 0..@row_count {
    invariant @ends.size == @row_count + 2 and total == start_of(@plan, row) and @ends[0] == 0

    // The later rows still have their counts.
    invariant every left in row..@row_count { @ends[left + 2] == in_row(@plan, left).size }

    proof start_of_next(@plan, row)
    total += @ends[row + 2]
    @ends[row + 2] = total
  }

  @items = List.filled(total, blank)
  (@is_filling, @added) = (true, proof_only([]))
}

// Returns where each row starts and the last one ends, and the items. A row keeps their order.
pub fn Gatherer.finish(take self) -> (List<u32>, List<T>) {
  proved require @is_filling and identical(@added, @plan)
  claim result.0.size == @row_count + 1 and result.1.size == @added.size
  claim are_starts(result.0, result.1.size)
  claim every row in 0..@row_count {
    identical(result.1[result.0[row]..result.0[row + 1]], in_row(@added, row))
  }

  spec (pairs, row_count) = (@added, @row_count)
  prove every row in 0..@row_count { @ends[row + 1] == start_of(pairs, row + 1) } by {
    start_of_next(pairs, row)
  }

  var Gatherer { ends, items, .. } = take self
  ends.pop()
  (ends, items)
}

pub spec fn can_gather<T: Exact>(plan: [(u32, T)], row_count: Int) -> Bool {
  row_count <= 1 << 32 and plan.size < 1 << 32 and every pair in plan { pair.0 < row_count }
}

// These come next in the plan.
pub spec fn Gatherer.expects(self, pairs: [(u32, T)]) -> Bool {
  (@added + pairs).is_prefix_of(@plan)
}

// It's the same pass of the same sort.
pub spec fn Gatherer.continues(self, before: Gatherer<T>) -> Bool {
  @row_count == before.row_count
    and @is_filling == before.is_filling
    and identical(@plan, before.plan)
}

pub spec fn in_row<T: Exact>(pairs: [(u32, T)], row: Int) -> [T] {
  pairs.filter(pair => pair.0 == row).map(pair => pair.1)
}

// They rise from 0 to the size.
pub spec fn are_starts(starts: [u32], size: Int) -> Bool {
  starts.size >= 1
    and starts[0] == 0
    and starts[starts.size - 1] == size
    and every later in 0..starts.size {
      every row in 0..=later { starts[row] <= starts[later] }
    }
}

spec fn start_of<T: Exact>(pairs: [(u32, T)], row: Int) -> Int { pairs.count(pair => pair.0 < row) }

// From its start to `end`, the row has the items that have been added to it.
spec fn is_filled<T: Exact>(
  plan: [(u32, T)],
  added: [(u32, T)],
  row: Int,
  end: Int,
  items: [T],
) -> Bool {
  0 <= start_of(plan, row) <= end <= items.size
    and identical(items[start_of(plan, row)..end], in_row(added, row))
}
