// Follows a nesting up or down from some assets. Each asset is visited once, however many routes
// lead to it, and those that none leads to cost nothing.

import ./rows { Rows }
import ./shotgraph { Asset }

// Returns the starts and all that their rows lead to, each with the fewest steps that it takes.
pub fn steps_from(rows: Rows, starts: [Asset]) -> Map<Asset, Size> {
  var steps = Map<Asset, Size>()
  for start in starts { steps[start] = 0 }

  // The map keeps its entries in order, so it's also the queue.
  var next = 0
  while next < steps.size {
    (from, count) = (steps.key_at(next), steps.value_at(next))
    for to in rows.row_if_any(Int(from)) {
      if not steps.has(Asset(to)) { steps[Asset(to)] = count + 1 }
    }

    next += 1
  }

  steps
}

// Returns just those assets, once each and in ascending order.
pub fn sorted_from(rows: Rows, starts: [Asset]) -> List<Asset> {
  var assets = steps_from(rows, starts).keys()
  assets.sort()
  assets
}
