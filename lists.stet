// The words that claims use for lists of shots or assets, and some facts about them.

import ./gather

pub spec fn occurrences(numbers: [u32], number: Int) -> Int {
  numbers.count(each => each == number)
}

// No number is greater than a later one.
pub spec fn is_ascending(numbers: [u32]) -> Bool {
  every later in 0..numbers.size {
    every at in 0..later { numbers[at] <= numbers[later] }
  }
}

pub spec fn is_sorted_from(sorted: [u32], numbers: [u32]) -> Bool {
  is_ascending(sorted)
    and every number: Int { occurrences(sorted, number) == occurrences(numbers, number) }
}

pub proof fn sorts(sorted: [u32], numbers: [u32]) {
  require is_permutation(sorted, numbers),
    every at in 1..sorted.size { sorted[at - 1] <= sorted[at] }
  claim is_sorted_from(sorted, numbers)
}

// The total of f(0) to f(end - 1).
pub spec fn total_below(end: Int, f: fn(Int) -> Int) -> Int { range_list(0, end).sum(f) }

pub spec fn grid_total(rows: Int, columns: Int, cell: fn(Int, Int) -> Int) -> Int {
  total_below(rows, row => total_below(columns, column => cell(row, column)))
}

pub proof fn sum_is_total(numbers: [u32], end: Int, f: fn(Int) -> Int) {
  require every number in numbers { number < end }
  claim numbers.sum(number => f(number))
    == total_below(end, number => occurrences(numbers, number) * f(number))

  if numbers.last() is some(last) {
    earlier = numbers[..numbers.size - 1]
    sum_is_total(earlier, end, f)
    sum_differs_at(
      range_list(0, end),
      last,
      number => occurrences(numbers, number) * f(number),
      number => occurrences(earlier, number) * f(number),
    )
  }
}

pub proof fn size_is_total(numbers: [u32], end: Int) {
  require every number in numbers { number < end }
  claim numbers.size == total_below(end, number => occurrences(numbers, number))

  sum_is_total(numbers, end, _ => 1)
}

pub proof fn grid_flips(rows: Int, columns: Int, cell: fn(Int, Int) -> Int) {
  claim grid_total(rows, columns, cell)
    == grid_total(columns, rows, (column, row) => cell(row, column))

  sum_by_rows_or_columns(
    range_list(0, rows),
    range_list(0, columns),
    cell,
    row => total_below(columns, column => cell(row, column)),
    column => total_below(rows, row => cell(row, column)),
  )
}

// Two grids' totals add up, if their cells do.
pub proof fn grids_add(
  rows: Int,
  columns: Int,
  first: fn(Int, Int) -> Int,
  second: fn(Int, Int) -> Int,
  both: fn(Int, Int) -> Int,
) {
  require every row in 0..rows {
    every column in 0..columns {
      both(row, column) == first(row, column) + second(row, column)
    }
  }

  claim grid_total(rows, columns, both)
    == grid_total(rows, columns, first) + grid_total(rows, columns, second)

  if rows > 0 { grids_add(rows - 1, columns, first, second, both) }
}

pub proof fn grids_agree(
  rows: Int,
  columns: Int,
  first: fn(Int, Int) -> Int,
  second: fn(Int, Int) -> Int,
) {
  require every row in 0..rows {
    every column in 0..columns { first(row, column) == second(row, column) }
  }

  claim grid_total(rows, columns, first) == grid_total(rows, columns, second)

  if rows > 0 { grids_agree(rows - 1, columns, first, second) }
}

// A biclique has a link for each of its left nodes with each of its right ones.
pub proof fn biclique_total(left: [u32], right: [u32], rows: Int, columns: Int) {
  require (every node in left { node < rows }) and every node in right { node < columns }
  claim grid_total(rows, columns, (from, to) => occurrences(left, from) * occurrences(right, to))
    == left.size * right.size

  size_is_total(right, columns)

  sum_is_total(left, rows, _ => right.size)
}

pub spec fn as_u32(number: Int) -> u32 {
  if 0 <= number <= 0xffff_ffff { u32(number) } else { 0 }
}

// Every visit of a shot or an asset goes through this, so that claims can count them.
pub inline fn call_visit<E>(number: u32, visit: fn(u32) fails E) fails E { visit(number) }

// The numbers whose positions pass the test.
pub spec fn kept(numbers: [u32], is_kept: fn(Int) -> Bool) -> [u32] {
  last = numbers.last() else return []
  kept(numbers[..numbers.size - 1], is_kept) + if is_kept(numbers.size - 1) { [last] } else { [] }
}

// The numbers whose bits are set.
pub spec fn picks(mask: u64, numbers: [u32]) -> [u32] { kept(numbers, k => has_bit(mask, k)) }

pub proof fn kept_joins(numbers: [u32], at: Int, size: Int, is_kept: fn(Int) -> Bool, mask: u64) {
  require 0 <= at, 0 <= size, at + size <= numbers.size
  require every k in 0..size { has_bit(mask, k) == is_kept(at + k) }
  claim kept(numbers[..at + size], is_kept)
    == kept(numbers[..at], is_kept) + picks(mask, numbers[at..at + size])

  if size > 0 { kept_joins(numbers, at, size - 1, is_kept, mask) }
}

pub proof fn kept_ascends(numbers: [u32], is_kept: fn(Int) -> Bool) {
  claim every number in kept(numbers, is_kept) {
    any at in 0..numbers.size { is_kept(at) and numbers[at] == number }
  }

  claim if is_ascending(numbers) { is_ascending(kept(numbers, is_kept)) }

  if numbers.size > 0 { kept_ascends(numbers[..numbers.size - 1], is_kept) }
}

// A number that can only be kept from one position is kept at most once.
pub proof fn kept_once(numbers: [u32], is_kept: fn(Int) -> Bool, number: Int, only: Int) {
  require every at in 0..numbers.size {
    if is_kept(at) and numbers[at] == number { at == only }
  }

  claim occurrences(kept(numbers, is_kept), number)
    == Int(0 <= only < numbers.size and is_kept(only) and numbers[only] == number)

  if numbers.size > 0 {
    kept_once(numbers[..numbers.size - 1], is_kept, number, only)
  }
}

pub spec fn has_no_repeats(numbers: [u32]) -> Bool {
  every number: Int { occurrences(numbers, number) <= 1 }
}

// Where the number first is, or else -1.
pub spec fn index_of(numbers: [u32], number: Int) -> Int {
  claim if occurrences(numbers, number) > 0 {
    0 <= result < numbers.size and numbers[result] == number
  } else {
    result == -1
  }

  numbers.find_where(each => each == number) else -1
}

pub proof fn finds_each(numbers: [u32]) {
  require has_no_repeats(numbers)
  claim every at, number in numbers { index_of(numbers, number) == at }
}

// A total over a list's positions is also one over the numbers that might be in it.
pub proof fn total_by_index(numbers: [u32], end: Int, f: fn(Int) -> Int) {
  require has_no_repeats(numbers), f(-1) == 0, every number in numbers { number < end }
  claim total_below(end, number => f(index_of(numbers, number))) == total_below(numbers.size, f)

  finds_each(numbers)
  sum_is_total(numbers, end, number => f(index_of(numbers, number)))
  prove every number in 0..end {
    occurrences(numbers, number) * f(index_of(numbers, number)) == f(index_of(numbers, number))
  }
}

pub proof fn kept_agrees(numbers: [u32], first: fn(Int) -> Bool, second: fn(Int) -> Bool) {
  require every at in 0..numbers.size { first(at) == second(at) }
  claim kept(numbers, first) == kept(numbers, second)

  if numbers.size > 0 { kept_agrees(numbers[..numbers.size - 1], first, second) }
}

pub proof fn grid_by_index(
  left: [u32],
  right: [u32],
  rows: Int,
  columns: Int,
  cell: fn(Int, Int) -> Int,
) {
  require has_no_repeats(left), every number in left { number < rows }
  require has_no_repeats(right), every number in right { number < columns }
  require every at in -1..max(left.size, right.size) { cell(-1, at) == 0 and cell(at, -1) == 0 }
  claim grid_total(
    rows,
    columns,
    (row, column) => cell(index_of(left, row), index_of(right, column)),
  ) == grid_total(left.size, right.size, cell)

  prove every row in 0..rows {
    total_below(columns, column => cell(index_of(left, row), index_of(right, column)))
      == total_below(right.size, at => cell(index_of(left, row), at))
  } by {
    total_by_index(right, columns, at => cell(index_of(left, row), at))
  }

  total_by_index(left, rows, row => total_below(right.size, at => cell(row, at)))
  totals_agree(
    rows,
    row => total_below(columns, column => cell(index_of(left, row), index_of(right, column))),
    row => total_below(right.size, at => cell(index_of(left, row), at)),
  )
}

pub proof fn totals_agree(end: Int, first: fn(Int) -> Int, second: fn(Int) -> Int) {
  require every at in 0..end { first(at) == second(at) }
  claim total_below(end, first) == total_below(end, second)
}

pub proof fn row_ascends(pairs: [(u32, u32)], row: Int) {
  require is_ascending(pairs.map(pair => pair.1))
  claim is_ascending(gather.in_row(pairs, row))
}

// Cutting `size` things at each part * size / count makes parts that differ by at most one.
pub proof fn divides_evenly(size: Int, count: Int, part: Int) {
  require 0 <= part < count <= size

  spec (from, to) = (part * size / count, (part + 1) * size / count)
  claim 0 <= from < to <= size and count * size / count == size
  claim if size <= 64 * count { to - from <= 64 }
}

pub proof fn total_stops(last: Int, end: Int, f: fn(Int) -> Int) {
  require 0 <= last <= end, every at in last..end { f(at) == 0 }
  claim total_below(end, f) == total_below(last, f)

  if end > last { total_stops(last, end - 1, f) }
}

pub proof fn totals_add(
  end: Int,
  first: fn(Int) -> Int,
  second: fn(Int) -> Int,
  both: fn(Int) -> Int,
) {
  require every at in 0..end { both(at) == first(at) + second(at) }
  claim total_below(end, both) == total_below(end, first) + total_below(end, second)
}

pub proof fn grid_is_at_most(
  rows: Int,
  columns: Int,
  less: fn(Int, Int) -> Int,
  more: fn(Int, Int) -> Int,
) {
  require every row in 0..rows {
    every column in 0..columns { less(row, column) <= more(row, column) }
  }

  claim grid_total(rows, columns, less) <= grid_total(rows, columns, more)

  if rows > 0 { grid_is_at_most(rows - 1, columns, less, more) }
}
