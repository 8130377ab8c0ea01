part of order

// The items of before[left..end] are all above the limit, and are now `distance` further on.
spec fn has_moved<T: Exact + Ordered>(
  items: [T],
  before: [T],
  left: Int,
  end: Int,
  limit: T,
  distance: Int,
) -> Bool {
  (every at in 0..items.size {
    left <= at < end + distance or items.get(at) == before.get(at)
  })
    and (every at in left + distance..end + distance { items.get(at) == before.get(at - distance) })
    and every at in left..end { before.get(at) is some(item) and item > limit }
}

proof fn counts_top_bits(mask: u16) {
  require every k in 1..16 {
    if has_bit(mask, k - 1) { has_bit(mask, k) }
  }

  claim every k in 0..16 { has_bit(mask, k) == (k >= 16 - mask.count_ones()) }
}

// first[left..] and second[index..] are merged at the end, and nothing that's left is above them.
spec fn is_merged_from<T: Exact + Ordered>(
  items: [T],
  first: [T],
  second: [T],
  left: Int,
  index: Int,
) -> Bool {
  0 <= left <= first.size
    and 0 <= index <= second.size
    and items.size == first.size + second.size
    and items[..left] == first[..left]
    and is_in_order(items[left + index..])
    and is_permutation(items[left + index..], first[left..] + second[index..])
    and every at in left + index..items.size {
      (left == 0 or first[left - 1] <= items[at]) and (index == 0 or second[index - 1] <= items[at])
    }
}

proof fn finishes<T: Exact + Ordered>(items: [T], first: [T], second: [T], left: Int) {
  require is_in_order(first), is_merged_from(items, first, second, left, 0)
  claim is_in_order(items) and is_permutation(items, first + second)
}

proof fn dedups(shots: [Shot], shot: Shot) {
  require is_in_order(shots)
  claim shots.deduped().count_of(shot) == Int(shots.has(shot))

  if shots.size > 0 { dedups(shots[..shots.size - 1], shot) }
}
