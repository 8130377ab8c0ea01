// Puts shots or assets in ascending order, where they come from several places.

// Adds ascending numbers to an ascending list. It works from the end, so each item moves only once.
pub fn merge_into<T: Plain + Ordered>(edit items: List<T>, more: [u32], item_of: fn(u32) -> T) {
  var left = items.size
  items.grow_by(more.size, item_of(0))
  for index, number in reverse more {
    item = item_of(number)
    if left > 0 and items[left - 1] > item {
      staying = items[..left].partition_point(other => other < item)
      items.copy_items(staying, staying + index + 1, left - staying)
      left = staying
    }

    items[left + index] = item
  }
}
