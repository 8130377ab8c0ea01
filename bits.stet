// Turns masks into lists, eight bits at a time and with no branch on what the bits are. Bit i of a
// list of words is bit i % 64 of word i / 64. Each `item_of` only changes a number's type.

import masks

// Eight items are always written, so a list needs this much room beyond the ones that count.
pub const slack = 8

// For each byte, the positions of its set bits, and then zeros.
const positions_in: List<[u32; 8]> = List.filled_by(256, byte => {
  var positions = [u32(0); 8]
  for at, bit in List.filled_by(8, bit => bit).filter(bit => (byte >> bit) & 1 == 1) {
    positions[at] = u32(bit)
  }

  positions
})

pub inline fn count(words: [u64]) -> Size {
  var total = 0
  for word in words { total += word.count_ones() }
  total
}

pub inline fn each_position<E>(mask: u64, visit: fn(Int) fails E) fails E {
  var left = mask
  while left != 0 {
    visit(masks.first_set_bit(left))
    left = masks.clear_first_set_bit(left)
  }
}

// Pushes those of the 64 numbers whose bits are set.
pub inline fn push_picked<T: Plain>(
  mask: u64,
  numbers: [u32],
  edit items: List<T>,
  item_of: fn(u32) -> T,
) {
  require numbers.size == 64

  for group in 0..8 {
    byte = u8.wrap(mask >> (8 * group))
    positions = positions_in[byte]
    var row = [u32(0); 8], chosen = [item_of(0); 8]
    for k in 0..8 { row[k] = numbers[8 * group + k] }
    for k in 0..8 { chosen[k] = item_of(row[Int(positions[k] & 7)]) }

    size = items.size
    items.extend(chosen)
    items.truncate(size + byte.count_ones())
  }
}

// Sets the flags of those of the 64 numbers whose bits are set.
pub inline fn flag_picked(mask: u64, numbers: [u32], edit flags: [Bool]) {
  require numbers.size == 64, mask != 0

  first = numbers[mask.trailing_zeros()]
  flags[first] = true
  if mask.is_power_of_two() { return }

  // Setting the first one again is quicker than skipping a number.
  var chosen = [u32(0); 64]
  for k in 0..64 {
    chosen[k] = if (mask >> k) & 1 == 1 { numbers[k] } else { first }
  }

  for k in 0..64 { flags[chosen[k]] = true }
}

// Visits those of the 64 numbers whose bits are set.
pub inline fn each_picked<E>(mask: u64, numbers: [u32], visit: fn(u32) fails E) fails E {
  require numbers.size == 64

  if mask.count_ones() < 16 { return each_position(mask, k => visit(numbers[k])) }

  // With its fixed count, this loop becomes a few vector instructions if the visit is simple.
  for k in 0..64 {
    if (mask >> k) & 1 == 1 { visit(numbers[k]) }
  }
}

// Returns the numbers whose bits are set. There have to be 64 numbers for each word.
pub simd fn picked<T: Plain>(words: [u64], numbers: [u32], item_of: fn(u32) -> T) -> List<T> {
  var items = List<T>()
  items.reserve_exact(count(words) + slack)
  for index, word in words {
    push_picked(word, numbers.chunk(index, 64), edit items, item_of)
  }

  items
}

// Returns the positions of the set bits, in ascending order.
pub simd fn positions<T: Plain>(words: [u64], item_of: fn(u32) -> T) -> List<T> {
  var items = List.filled(count(words) + slack, item_of(0)), size = 0
  for index, word in words {
    if word == 0 { continue }
    for group in 0..8 {
      byte = u8.wrap(word >> (8 * group))
      first = u32(64 * index + 8 * group)
      positions = positions_in[byte]
      edit to = items[size..size + 8]
      for k in 0..8 { to[k] = item_of(first | positions[k]) }
      size += byte.count_ones()
    }
  }

  items.truncate(size)
  items
}

// Returns words whose bits are these flags.
pub simd fn of_flags(flags: [Bool]) -> List<u64> {
  var words = List.filled(flags.size.ceil_div(64), u64(0))
  for index in 0..flags.size / 64 {
    chunk = flags.chunk(index, 64)
    words[index] = masks.bitmask_x64(k => chunk[k])
  }

  for at in flags.size / 64 * 64..flags.size { words[at / 64] |= u64(Int(flags[at])) << (at % 64) }
  words
}

// What `picked` means.
pub spec fn chosen(words: [u64], numbers: [u32]) -> [u32] {
  range_list(0, numbers.size)
    .filter(at => has_bit(words.get(at / 64) else 0, at % 64))
    .map(at => numbers.get(at) else 0)
}
