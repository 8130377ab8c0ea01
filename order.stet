// Puts shots or assets in ascending order, where they come from several places.

part proofs/order

import masks

import ./lists { is_ascending, occurrences }
import ./shotgraph { Asset, Shot }

const lanes = 16

// Adds ascending numbers to an ascending list. It works from the end, so each item moves only once.
pub simd fn merge_into<T: Plain + Ordered>(
  edit items: List<T>,
  more: [u32],
  item_of: pure fn(u32) -> T,
) {
  spec added = more.map(item_of)

  claim if is_in_order(old items) and is_in_order(added) {
    is_in_order(items) and is_permutation(items, old items + added)
  }

  var left = items.size
  for number in more { items.push(item_of(number)) }
  for index, number in reverse more {
    invariant if is_in_order(old items) and is_in_order(added) {
      is_merged_from(items, old items, added, left, index)
    }

    item = item_of(number)
    spec (before, end) = (items, left)
    if left > 0 and items[left - 1] > item {
      left = move_greater(edit items, left, item, index + 1)
    }

    items[left + index] = item
    proof if is_in_order(old items) and is_in_order(added) {
      prove items[left + index..] == [item] + before[left..end] + before[end + index + 1..]
    }
  }

  proof if is_in_order(old items) and is_in_order(added) { finishes(items, old items, added, left) }
}

// Moves those of items[..end] that are greater than `limit` up by `distance`. Returns how many
// stay.
inline fn move_greater<T: Plain + Ordered>(
  edit items: [T],
  end: Size,
  limit: T,
  distance: Size,
) -> Size {
  proved require end + distance <= items.size
  claim result <= end and items.size == old items.size
  claim if is_in_order((old items)[..end]) {
    has_moved(items, old items, result, end, limit, distance)
      and (result == 0 or items[result - 1] <= limit)
  }

  var left = end
  while left >= lanes {
    invariant left <= end and items.size == old items.size
    invariant if is_in_order((old items)[..end]) {
      has_moved(items, old items, left, end, limit, distance)
    }

    decreases left

    var row = [limit; lanes]
    row.copy_from(items[left - lanes..left])
    edit to = items[left - lanes + distance..left + distance]
    if row[0] > limit {
      to.copy_from(row)
      left -= lanes
      continue
    }

    spec before = to
    for k in 0..lanes {
      to[k] = if row[k] > limit { row[k] } else { to[k] }
    }

    prove every k in 0..lanes {
      to[k] == if row[k] > limit { row[k] } else { before[k] }
    }

    greater = masks.bitmask_x16(k => row[k] > limit)
    proof if is_in_order((old items)[..end]) {
      prove every k in 1..lanes { row[k - 1] <= row[k] }
      counts_top_bits(greater)
    }

    return left - greater.count_ones()
  }

  while left > 0 and items[left - 1] > limit {
    items[left - 1 + distance] = items[left - 1]
    left -= 1
  }

  left
}

// Returns each of the shots once, in ascending order.
pub fn sorted_once(take shots: List<Shot>) -> List<Shot> {
  claim never panics
  claim result.is_sorted()
    and every shot: Shot { result.count_of(shot) == Int((old shots).has(shot)) }

  shots.sort()
  spec sorted = shots
  shots.dedup()
  prove every shot: Shot { shots.count_of(shot) == Int(sorted.has(shot)) } by {
    dedups(sorted, shot)
  }

  shots
}

pub spec fn is_in_order<T: Exact + Ordered>(items: [T]) -> Bool {
  every later in 0..items.size {
    every at in 0..later { items[at] <= items[later] }
  }
}

pub proof fn as_shots(numbers: [u32]) {
  claim if is_ascending(numbers) { is_in_order(numbers.map(shot => Shot(shot))) }
  claim every shot: Shot {
    numbers.map(each => Shot(each)).count_of(shot) == occurrences(numbers, Int(shot))
  }
}

pub proof fn as_assets(numbers: [u32]) {
  claim if is_ascending(numbers) { is_in_order(numbers.map(asset => Asset(asset))) }
  claim every asset: Asset {
    numbers.map(each => Asset(each)).count_of(asset) == occurrences(numbers, Int(asset))
  }
}
