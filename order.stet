// Puts shots or assets in ascending order, where they come from several places.

import masks

const lanes = 16

// Adds ascending numbers to an ascending list. It works from the end, so each item moves only once.
pub simd fn merge_into<T: Plain + Ordered>(
  edit items: List<T>,
  more: [u32],
  item_of: fn(u32) -> T,
) {
  var left = items.size
  for number in more { items.push(item_of(number)) }
  for index, number in reverse more {
    item = item_of(number)
    if left > 0 and items[left - 1] > item {
      left = move_greater(edit items, left, item, index + 1)
    }

    items[left + index] = item
  }
}

// Moves those of items[..end] that are greater than `limit` up by `distance`. Returns how many
// stay.
inline fn move_greater<T: Plain + Ordered>(
  edit items: [T],
  end: Size,
  limit: T,
  distance: Size,
) -> Size {
  var left = end
  while left >= lanes {
    var row = [limit; lanes]
    row.copy_from(items[left - lanes..left])
    edit to = items[left - lanes + distance..left + distance]
    if row[0] > limit {
      to.copy_from(row)
      left -= lanes
      continue
    }

    for k in 0..lanes {
      to[k] = if row[k] > limit { row[k] } else { to[k] }
    }

    return left - masks.bitmask_x16(k => row[k] > limit).count_ones()
  }

  while left > 0 and items[left - 1] > limit {
    items[left - 1 + distance] = items[left - 1]
    left -= 1
  }

  left
}
