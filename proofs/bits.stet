part of bits

spec fn low_bits(mask: u64, end: Int) -> u64 {
  if end >= 64 { mask } else if end <= 0 { 0 } else { mask & ((u64(1) << end) - 1) }
}

proof fn counts_one_more(mask: u64, k: Int) {
  require 0 <= k < 64
  claim low_bits(mask, k + 1).count_ones() == low_bits(mask, k).count_ones() + Int(has_bit(mask, k))
}

proof fn counts_low_ones(mask: u64, numbers: [u32]) {
  require numbers.size <= 64
  claim picks(mask, numbers).size == low_bits(mask, numbers.size).count_ones()

  if numbers.size > 0 {
    counts_low_ones(mask, numbers[..numbers.size - 1])
    counts_one_more(mask, numbers.size - 1)
  }
}

// The table has each set bit's position, after as many others as there are set bits below it. The
// build tries every case.
const is_table_right = has_right_positions(positions_in)

fn has_right_positions(table: [[u32; 8]]) -> Bool {
  claim if result {
    every byte: u8 {
      every k in 0..8 { has_position(table, byte, k) }
    }
  }

  for byte in 0..256 {
    for k in 0..8 {
      if not has_position(table, u8(byte), k) { return false }
    }
  }

  true
}

fn has_position(table: [[u32; 8]], byte: u8, k: Int) -> Bool {
  require 0 <= k < 8

  positions = table.get(byte) else return false
  (u64(byte) >> k) & 1 == 0
    or positions.get((u64(byte) & ((u64(1) << k) - 1)).count_ones()) == u32(k)
}

proof fn table_has_bit(byte: u8, k: Int) {
  require 0 <= k < 8
  claim positions_in[byte][k] < 8 and positions_in[byte][k] & 7 == positions_in[byte][k]
  claim if has_bit(byte, k) {
    positions_in[byte].get(low_bits(byte, k).count_ones()) == u32(k)
  }

  prove is_table_right
  prove has_position(positions_in, byte, k)
}

proof fn table_picks_first(byte: u8, numbers: [u32], end: Int) {
  require numbers.size == 8, 0 <= end <= 8
  claim picks(byte, numbers[..end]).size <= end
  claim every at, number in picks(byte, numbers[..end]) {
    numbers.get(positions_in[byte][at]) == number
  }

  if end > 0 {
    table_picks_first(byte, numbers, end - 1)
    counts_low_ones(byte, numbers[..end - 1])
    table_has_bit(byte, end - 1)
  }
}

proof fn table_picks(byte: u8, numbers: [u32]) {
  require numbers.size == 8
  claim picks(byte, numbers).size == byte.count_ones() <= 8
  claim every k in 0..8 {
    positions_in[byte][k] < 8 and positions_in[byte][k] & 7 == positions_in[byte][k]
  }

  claim every at, number in picks(byte, numbers) { numbers.get(positions_in[byte][at]) == number }

  table_picks_first(byte, numbers, 8)
}

// Nothing is picked from one set bit to the next.
proof fn skips(mask: u64, numbers: [u32], from: Int, to: Int) {
  require 0 <= from <= to <= numbers.size, every k in from..to { not has_bit(mask, k) }
  claim picks(mask, numbers[..to]) == picks(mask, numbers[..from])
  claim if to < numbers.size {
    picks(mask, numbers[..to + 1])
      == picks(mask, numbers[..to]) + if has_bit(mask, to) { [numbers[to]] } else { [] }
  }

  if to > from { skips(mask, numbers, from, to - 1) }
}

proof fn joins_positions(words: [u64], at: Int, size: Int, mask: u64) {
  require 0 <= at, 0 <= size, every k in 0..size { has_bit(mask, k) == is_set(words, at + k) }
  claim set_positions(words, at + size)
    == set_positions(words, at) + picks(mask, numbers_in(at, at + size))
  claim if mask == 0 { set_positions(words, at + size) == set_positions(words, at) }

  numbers = numbers_in(0, at + size)
  kept_joins(numbers, at, size, k => is_set(words, k), mask)
  prove numbers[..at] == numbers_in(0, at) and numbers[at..] == numbers_in(at, at + size)
  if mask == 0 { skips(mask, numbers[at..], 0, size) }
}

proof fn positions_grow(words: [u64], from: Int, to: Int) {
  require 0 <= from <= to
  claim set_positions(words, from).size <= set_positions(words, to).size

  if to > from { positions_grow(words, from, to - 1) }
}

proof fn counts_positions(words: [u64], end: Int) {
  require 0 <= end <= words.size
  claim set_positions(words, 64 * end).size == words[..end].sum(word => word.count_ones())

  if end > 0 {
    counts_positions(words, end - 1)
    joins_positions(words, 64 * (end - 1), 64, words[end - 1])
    counts_ones(words[end - 1], numbers_in(64 * (end - 1), 64 * end))
  }
}

proof fn has_flags(words: [u64], flags: [Bool], end: Int) {
  require 0 <= end <= 1 << 32,
    every at in 0..end { is_set(words, at) == (flags.get(at) else false) }
  claim set_positions(words, end)
    == kept(numbers_in(0, min(end, flags.size)), at => flags.get(at) else false)

  if end > 0 { has_flags(words, flags, end - 1) }
}

proof fn counts_low_bits(mask: u64, end: Int) {
  require 0 <= end <= 64
  claim lists.total_below(end, k => Int(has_bit(mask, k))) == low_bits(mask, end).count_ones()

  if end > 0 {
    counts_low_bits(mask, end - 1)
    counts_one_more(mask, end - 1)
  }
}
