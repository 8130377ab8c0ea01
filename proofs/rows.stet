part of rows

// What `transposed` files for the rows before `end`.
spec fn Rows.transposed_pairs(self, end: Int) -> [(u32, u32)] {
  if end <= 0 { return [] }
  @transposed_pairs(end - 1) + @row_or_empty(end - 1).map(column => (column, u32.wrap(end - 1)))
}

proof fn counts_in_rows(pairs: [(u32, u32)]) {
  claim every row: Int {
    every entry: Int {
      occurrences(in_row(pairs, row), entry) == times_in(pairs, row, entry)
    }
  }
}

proof fn transposes(rows: Rows, end: Int) {
  require 0 <= end <= rows.count(), end <= 1 << 32

  spec pairs = rows.transposed_pairs(end)
  claim pairs.size == rows.starts[end]
  claim every pair in pairs { pair.1 < end }
  claim is_ascending(pairs.map(pair => pair.1))
  claim every row: Int {
    every column: Int {
      times_in(pairs, column, row) == if row < end { rows.times(row, column) } else { 0 }
    }
  }

  if end > 0 { transposes(rows, end - 1) }
}

proof fn starts_count_entries(rows: Rows, limit: Int, end: Int) {
  require 0 <= end <= rows.count()
  require every row: Int {
    every entry in rows.row_or_empty(row) { entry < limit }
  }

  claim rows.starts[end] == grid_total(end, limit, (row, entry) => rows.times(row, entry))

  if end > 0 {
    starts_count_entries(rows, limit, end - 1)
    lists.size_is_total(rows.row_or_empty(end - 1), limit)
  }
}

proof fn dedups(numbers: [u32], number: Int) {
  require is_ascending(numbers)
  claim occurrences(numbers.deduped(), number) == Int(occurrences(numbers, number) > 0)

  if numbers.size > 0 { dedups(numbers[..numbers.size - 1], number) }
}

proof fn transposes_in_turn(rows: Rows, from: Int, to: Int) {
  require 0 <= from <= to
  claim rows.transposed_pairs(from).is_prefix_of(rows.transposed_pairs(to))

  if to > from { transposes_in_turn(rows, from, to - 1) }
}
