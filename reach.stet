// Follows a nesting up or down from some assets. Each asset is visited once, however many routes
// lead to it, and those that none leads to cost nothing.

part proofs/reach

import ./rows { Rows }
import ./shotgraph { Asset }

// A breadth-first search, which can be taken a row at a time. `steps` has the assets that it has
// found, each with the fewest steps that it takes. The map keeps its entries in order, so it's also
// the queue.
pub type BreadthFirst { pub readonly steps: Map<Asset, Size>, pub readonly next: Size = 0 }
  // Nearer assets come first, so the first count that an asset gets is its least.
  claim @next <= @steps.size and is_queue(@steps, @next)

pub fn BreadthFirst.new(starts: [Asset]) -> BreadthFirst {
  claim never panics
  claim terminates
  claim every rows: Rows { result.is_of(rows, starts) }

  var steps = Map<Asset, Size>()
  for at, start in starts {
    invariant every asset: Asset { steps.has(asset) == starts[..at].has(asset) }
    invariant every _, count in steps { count == 0 }

    steps[start] = 0
  }

  BreadthFirst { steps }
}

pub inline fn BreadthFirst.is_done(self) -> Bool { @next == @steps.size }

// What the next step will read, which is one asset and its row.
pub inline fn BreadthFirst.next_work(self, rows: Rows) -> Size {
  proved require not @is_done()
  claim never panics
  claim 1 <= result <= 1 << 32

  1 + rows.row_if_any(Int(@steps.key_at(@next))).size
}

pub inline fn BreadthFirst.step(edit self, rows: Rows, starts: ProofOnly<[Asset]>) {
  proved require not @is_done(), @is_of(rows, starts)
  claim never panics
  claim terminates
  claim @is_of(rows, starts) and @next == old @next + 1 <= 1 << 32

  (from, count) = (@steps.key_at(@next), @steps.value_at(@next))
  spec before = @steps
  add_new(edit @steps, rows.row_if_any(Int(from)), count + 1)
  proof searches_next(before, @steps, rows, starts, @next)
  @next += 1
}

// Goes on for as long as it can within this much work. Returns whether it's done.
pub fn BreadthFirst.ends_within(
  edit self,
  rows: Rows,
  starts: ProofOnly<[Asset]>,
  work: Size,
) -> Bool {
  proved require @is_of(rows, starts)
  claim never panics
  claim terminates
  claim @is_of(rows, starts) and result == @is_done()

  var left = work
  while not @is_done() and @next_work(rows) <= left {
    decreases left

    left -= @next_work(rows)
    @step(rows, starts)
  }

  @is_done()
}

inline fn add_new(edit steps: Map<Asset, Size>, assets: [u32], count: Size) {
  claim never panics
  claim has_added(old steps, steps, assets, count)

  for asset in assets {
    if not steps.has(Asset(asset)) { steps[Asset(asset)] = count }
  }
}

// Returns the starts and all that their rows lead to, in no particular order.
pub fn reached(rows: Rows, starts: [Asset]) -> List<Asset> {
  claim never panics
  claim terminates
  claim every asset: Asset {
    result.count_of(asset) == Int(reaches(rows, starts, Int(asset)))
  }

  var search = BreadthFirst(starts)
  while not search.is_done() {
    invariant search.is_of(rows, starts)
    decreases (1 << 32) - search.next

    search.step(rows, proof_only(starts))
  }

  proof finds_all(search.steps, rows, starts)
  search.steps.keys()
}

// So far, it's a search of these rows from these starts.
pub spec fn BreadthFirst.is_of(self, rows: Rows, starts: [Asset]) -> Bool {
  has_searched(@steps, rows, starts, @next)
}

// Each asset after the first is in the row of the one before it.
pub spec fn is_path(rows: Rows, path: [Asset]) -> Bool {
  path.size > 0 and every at in 1..path.size { rows.times(Int(path[at - 1]), Int(path[at])) > 0 }
}

pub spec data Path { assets: List<Asset> }

// Whether the two are the same asset, or a path of any length goes from one to the other.
pub spec fn leads(rows: Rows, from: Int, to: Int) -> Bool {
  opaque

  from == to or any path: Path { joins(rows, path.assets, from, to) }
}

pub spec fn joins(rows: Rows, path: [Asset], from: Int, to: Int) -> Bool {
  is_path(rows, path) and Int(path[0]) == from and Int(path[path.size - 1]) == to
}

pub spec fn reaches(rows: Rows, starts: [Asset], asset: Int) -> Bool {
  any start in starts { leads(rows, Int(start), asset) }
}

pub spec fn is_nearest_first(steps: Map<Asset, Size>) -> Bool {
  entries = steps.entry_list()
  every at in 0..entries.size {
    every later in at..entries.size { entries[at].value <= entries[later].value }
  }
}

// Each count is 0 for a start, or else one more than that of an asset that leads straight to it.
// And no row offers a shortcut.
pub spec fn are_fewest_steps(steps: Map<Asset, Size>, rows: Rows, starts: [Asset]) -> Bool {
  has_real_steps(steps, rows, starts)
    and every from, count in steps { has_row(steps, rows, from, count) }
}

pub spec fn has_real_steps(steps: Map<Asset, Size>, rows: Rows, starts: [Asset]) -> Bool {
  (every start in starts { steps.get(start) == 0 }) and every to, count in steps {
    if count == 0 {
      starts.has(to)
    } else {
      any from, fewer in steps { fewer + 1 == count and rows.times(Int(from), Int(to)) > 0 }
    }
  }
}

spec fn has_row(steps: Map<Asset, Size>, rows: Rows, from: Asset, count: Int) -> Bool {
  every to: Asset {
    if rows.times(Int(from), Int(to)) > 0 { steps.has(to) and steps[to] <= count + 1 }
  }
}
