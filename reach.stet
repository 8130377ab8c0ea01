// Follows a nesting up or down from some assets. Each asset is visited once, however many routes
// lead to it, and those that none leads to cost nothing.

part proofs/reach

import ./rows { Rows }
import ./shotgraph { Asset }

// Returns the starts and all that their rows lead to, each with the fewest steps that it takes.
pub fn steps_from(rows: Rows, starts: [Asset]) -> Map<Asset, Size> {
  claim never panics
  claim terminates
  claim are_fewest_steps(result, rows, starts)

  var steps = Map<Asset, Size>()
  for at, start in starts {
    invariant every asset: Asset { steps.has(asset) == starts[..at].has(asset) }
    invariant every _, count in steps { count == 0 }

    steps[start] = 0
  }

  // The map keeps its entries in order, so it's also the queue.
  var next = 0
  while next < steps.size {
    invariant 0 <= next <= steps.size and has_searched(steps, rows, starts, next)

    // Nearer assets come first, so the first count that an asset gets is its least.
    invariant is_queue(steps, next)
    decreases (1 << 32) - next

    (from, count) = (steps.key_at(next), steps.value_at(next))
    spec before = steps
    row = rows.row_if_any(Int(from))
    add_new(edit steps, row, count + 1)
    proof searches_next(before, steps, rows, starts, next)
    next += 1
  }

  steps
}

inline fn add_new(edit steps: Map<Asset, Size>, assets: [u32], count: Size) {
  claim never panics
  claim has_added(old steps, steps, assets, count)

  for asset in assets {
    if not steps.has(Asset(asset)) { steps[Asset(asset)] = count }
  }
}

// Returns just those assets, in no particular order.
pub fn reached(rows: Rows, starts: [Asset]) -> List<Asset> {
  claim never panics
  claim terminates
  claim every asset: Asset {
    result.count_of(asset) == Int(reaches(rows, starts, Int(asset)))
  }

  steps = steps_from(rows, starts)
  proof finds_all(steps, rows, starts)
  steps.keys()
}

// Each asset after the first is in the row of the one before it.
pub spec fn is_path(rows: Rows, path: [Asset]) -> Bool {
  path.size > 0 and every at in 1..path.size { rows.times(Int(path[at - 1]), Int(path[at])) > 0 }
}

pub spec data Path { assets: List<Asset> }

// Whether the two are the same asset, or a path of any length goes from one to the other.
pub spec fn leads(rows: Rows, from: Int, to: Int) -> Bool {
  opaque

  from == to or any path: Path { joins(rows, path.assets, from, to) }
}

pub spec fn joins(rows: Rows, path: [Asset], from: Int, to: Int) -> Bool {
  is_path(rows, path) and Int(path[0]) == from and Int(path[path.size - 1]) == to
}

pub spec fn reaches(rows: Rows, starts: [Asset], asset: Int) -> Bool {
  any start in starts { leads(rows, Int(start), asset) }
}

// Each count is 0 for a start, or else one more than that of an asset that leads straight to it.
// And no row offers a shortcut.
pub spec fn are_fewest_steps(steps: Map<Asset, Size>, rows: Rows, starts: [Asset]) -> Bool {
  has_real_steps(steps, rows, starts)
    and every from, count in steps { has_row(steps, rows, from, count) }
}

pub spec fn has_real_steps(steps: Map<Asset, Size>, rows: Rows, starts: [Asset]) -> Bool {
  (every start in starts { steps.get(start) == 0 }) and every to, count in steps {
    if count == 0 {
      starts.has(to)
    } else {
      any from, fewer in steps { fewer + 1 == count and rows.times(Int(from), Int(to)) > 0 }
    }
  }
}

spec fn has_row(steps: Map<Asset, Size>, rows: Rows, from: Asset, count: Int) -> Bool {
  every to: Asset {
    if rows.times(Int(from), Int(to)) > 0 { steps.has(to) and steps[to] <= count + 1 }
  }
}
