// Turns masks into lists, eight bits at a time and with no branch on what the bits are. Bit i of a
// list of words is bit i % 64 of word i / 64. Each `item_of` only changes a number's type.

part proofs/bits

import masks

import ./lists { as_u32, call_visit, kept, kept_joins, occurrences, picks }

// Eight items are always written, so a list needs this much room beyond the ones that count.
pub const slack = 8

// For each byte, the positions of its set bits, and then zeros.
const positions_in: List<[u32; 8]> = List.filled_by(256, byte => {
  var positions = [u32(0); 8]
  for at, bit in List.filled_by(8, bit => bit).filter(bit => (byte >> bit) & 1 == 1) {
    positions[at] = u32(bit)
  }

  positions
})

pub inline fn count(words: [u64]) -> Size {
  claim result == words.sum(word => word.count_ones()) and result <= 64 * words.size

  var total = 0
  for at, word in words {
    invariant 0 <= total <= 64 * at and total == words[..at].sum(each => each.count_ones())

    total += word.count_ones()
  }

  total
}

// Goes through the positions of a mask's set bits, in ascending order.
pub type SetBits { pub readonly left: u64 }

pub inline fn set_in(mask: u64) -> SetBits { SetBits { left: mask } }

pub SetBits is Iterator {
  inline fn next(edit self) -> masks.Lane64? {
    claim (result is none) == (old @left == 0) and (result is not none or @left == 0)
    claim if result is some(first) {
      has_bit(old @left, first)
        and @left < old @left
        and (every k in 0..first { not has_bit(old @left, k) })
        and every k in 0..64 { has_bit(@left, k) == (has_bit(old @left, k) and k != first) }
    }

    if @left == 0 { return none }
    first = masks.first_set_bit(@left)
    @left = masks.clear_first_set_bit(@left)
    first
  }
}

// Pushes those of the 64 numbers whose bits are set.
pub inline fn push_picked<T: Plain>(
  mask: u64,
  numbers: [u32],
  edit items: List<T>,
  item_of: pure fn(u32) -> T,
) {
  require numbers.size == 64
  claim identical(items, old items + picks(mask, numbers).map(item_of))

  for group in 0..8 {
    invariant identical(items, old items + picks(mask, numbers[..8 * group]).map(item_of))

    byte = u8.wrap(mask >> (8 * group))
    positions = positions_in[byte]
    var row = [u32(0); 8], chosen = [item_of(0); 8]
    for k in 0..8 { row[k] = numbers[8 * group + k] }
    for k in 0..8 { chosen[k] = item_of(row[Int(positions[k] & 7)]) }

    spec eight = numbers[8 * group..8 * group + 8]
    proof {
      table_picks(byte, eight)
      kept_joins(numbers, 8 * group, 8, k => has_bit(mask, k), byte)
    }

    size = items.size
    items.extend(chosen)
    items.truncate(size + byte.count_ones())
  }
}

// Sets the flags of those of the 64 numbers whose bits are set.
pub inline fn flag_picked(mask: u64, numbers: [u32], edit flags: [Bool]) {
  require numbers.size == 64, mask != 0
  proved require every k in 0..64 {
    if has_bit(mask, k) { numbers[k] < flags.size }
  }

  claim never panics
  claim flags.size == old flags.size
  claim every number in 0..flags.size {
    flags[number]
      == ((old flags)[number] or any k in 0..64 { has_bit(mask, k) and numbers[k] == number })
  }

  first = numbers[mask.trailing_zeros()]
  flags[first] = true
  if mask.is_power_of_two() { return }

  // Setting the first one again is quicker than skipping a number.
  var chosen = [u32(0); 64]
  for k in 0..64 {
    chosen[k] = if (mask >> k) & 1 == 1 { numbers[k] } else { first }
  }

  for k in 0..64 {
    invariant every number in 0..flags.size {
      flags[number]
        == ((old flags)[number]
          or number == first
          or any done in 0..k { has_bit(mask, done) and numbers[done] == number })
    }

    flags[chosen[k]] = true
  }
}

// Visits those of the 64 numbers whose bits are set.
pub inline fn each_picked<E>(mask: u64, numbers: [u32], visit: fn(u32) fails E) fails E {
  require numbers.size == 64
  claim if succeeds {
    every number: u32 {
      call_visit(number).calls.size == occurrences(picks(mask, numbers), number)
    }
  } except [visit]

  if mask.count_ones() < 16 {
    spec var done = 0
    for k in set_in(mask) {
      invariant 0 <= done <= 64 and every bit in 0..64 {
        has_bit(_rest.left, bit) == (has_bit(mask, bit) and bit >= done)
      }

      invariant every number: u32 {
        call_visit(number).calls.size == occurrences(picks(mask, numbers[..done]), number)
      }

      proof skips(mask, numbers, done, k)
      call_visit(numbers[k], visit)
      spec done = k + 1
    }

    proof skips(mask, numbers, done, 64)
    return
  }

  // With its fixed count, this loop becomes a few vector instructions if the visit is simple.
  for k in 0..64 {
    invariant every number: u32 {
      call_visit(number).calls.size == occurrences(picks(mask, numbers[..k]), number)
    }

    proof skips(mask, numbers, k, k)
    if (mask >> k) & 1 == 1 { call_visit(numbers[k], visit) }
  }
}

// Returns the numbers whose bits are set. There have to be 64 numbers for each word.
pub simd fn picked<T: Plain>(words: [u64], numbers: [u32], item_of: pure fn(u32) -> T) -> List<T> {
  require numbers.size == 64 * words.size
  claim identical(result, kept(numbers, at => is_set(words, at)).map(item_of))

  var items = List<T>()
  items.reserve_exact(count(words) + slack)
  for index, word in words {
    invariant identical(items, kept(numbers[..64 * index], at => is_set(words, at)).map(item_of))

    proof kept_joins(numbers, 64 * index, 64, at => is_set(words, at), word)
    push_picked(word, numbers.chunk(index, 64), edit items, item_of)
  }

  items
}

// Returns the positions of the set bits, in ascending order.
pub simd fn positions<T: Plain>(words: [u64], item_of: pure fn(u32) -> T) -> List<T> {
  require words.size <= 1 << 26
  claim identical(result, set_positions(words, 64 * words.size).map(item_of))

  var items = List.filled(count(words) + slack, item_of(0)), size: Size = 0
  proof counts_positions(words, words.size)
  for index, word in words {
    invariant identical(items[..size], set_positions(words, 64 * index).map(item_of))

    proof joins_positions(words, 64 * index, 64, word)
    if word == 0 { continue }
    for group in 0..8 {
      invariant identical(items[..size], set_positions(words, 64 * index + 8 * group).map(item_of))

      byte = u8.wrap(word >> (8 * group))
      first = u32(64 * index + 8 * group)
      positions = positions_in[byte]
      spec (eight, before) = (numbers_in(first, first + 8), items[..size])
      proof {
        table_picks(byte, eight)
        joins_positions(words, first, 8, byte)
        positions_grow(words, first + 8, 64 * words.size)
      }

      edit to = items[size..size + 8]
      for k in 0..8 { to[k] = item_of(first + positions[k]) }
      prove identical(items[size..size + byte.count_ones()], picks(byte, eight).map(item_of))
      size += byte.count_ones()
    }
  }

  items.truncate(size)
  items
}

// Returns the positions of the flags that are set, in ascending order.
pub inline fn flagged<T: Plain>(flags: [Bool], item_of: pure fn(u32) -> T) -> List<T> {
  require flags.size <= 1 << 32
  claim identical(result, flagged_positions(flags).map(item_of))

  words = of_flags(flags)
  proof has_flags(words, flags, 64 * words.size)
  positions(words, item_of)
}

// Returns words whose bits are these flags.
pub simd fn of_flags(flags: [Bool]) -> List<u64> {
  claim result.size == (flags.size + 63) / 64
  claim every at: Int { is_set(result, at) == (flags.get(at) else false) }

  var words = List.filled(flags.size.ceil_div(64), u64(0))
  for index in 0..flags.size / 64 {
    invariant every at: Int {
      is_set(words, at) == (at < 64 * index and (flags.get(at) else false))
    }

    chunk = flags.chunk(index, 64)
    words[index] = masks.bitmask_x64(k => chunk[k])
  }

  for next in flags.size / 64 * 64..flags.size {
    invariant every at: Int {
      is_set(words, at) == (at < next and (flags.get(at) else false))
    }

    proof set_bit_if(words[next / 64], next % 64, flags[next])
    words[next / 64] |= u64(Int(flags[next])) << (next % 64)
  }

  words
}

pub inline fn set(edit words: [u64], position: Size) {
  claim words.size == old words.size
  claim every at: Int {
    is_set(words, at) == (is_set(old words, at) or at == position)
  }

  words[position / 64] |= u64(1) << (position % 64)
}

pub spec fn is_set(words: [u64], at: Int) -> Bool {
  at >= 0 and has_bit(words.get(at / 64) else 0, at % 64)
}

// The positions of the set bits before `end`.
pub spec fn set_positions(words: [u64], end: Int) -> [u32] {
  kept(numbers_in(0, end), at => is_set(words, at))
}

spec fn numbers_in(from: Int, to: Int) -> [u32] {
  range_list(from, to).map(number => as_u32(number))
}

pub spec fn flagged_positions(flags: [Bool]) -> [u32] {
  kept(numbers_in(0, flags.size), at => flags.get(at) else false)
}

pub proof fn lists_flagged(flags: [Bool]) {
  require flags.size <= 1 << 32
  claim lists.is_ascending(flagged_positions(flags))
  claim every at: Int {
    occurrences(flagged_positions(flags), at) == Int(flags.get(at) else false)
  } by {
    lists.kept_once(numbers_in(0, flags.size), k => flags.get(k) else false, at, at)
  }

  lists.kept_ascends(numbers_in(0, flags.size), at => flags.get(at) else false)
}

// A mask that isn't 0 has a first and a last bit.
pub proof fn finds_ends(mask: u64) {
  claim mask == 0 or (has_bit(mask, mask.trailing_zeros()) and has_bit(mask, mask.bit_width() - 1))
  claim every k in 0..64 {
    if has_bit(mask, k) { mask.trailing_zeros() <= k < mask.bit_width() }
  }

  claim if mask.is_power_of_two() {
    every k in 0..64 { has_bit(mask, k) == (k == mask.trailing_zeros()) }
  }
}

pub proof fn counts_ones(mask: u64, numbers: [u32]) {
  require numbers.size == 64
  claim picks(mask, numbers).size == mask.count_ones()

  counts_low_ones(mask, numbers)
}

pub proof fn counts_bits(mask: u64, end: Int) {
  require 0 <= end <= 64, every k in end..64 { not has_bit(mask, k) }
  claim lists.total_below(end, k => Int(has_bit(mask, k))) == mask.count_ones()

  counts_low_bits(mask, end)
  prove low_bits(mask, end) == mask
}
