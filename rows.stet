// Packed adjacency lists: many rows of numbers, stored end to end in one list.

part proofs/rows

import ./gather { Gatherer, are_starts, can_gather, in_row }
import ./lists { grid_total, is_ascending, is_sorted_from, occurrences, sorts }

// Row i is entries[starts[i]..starts[i + 1]].
pub type Rows { pub readonly starts: List<u32>, pub readonly entries: List<u32> }
  where starts.size >= 1
  claim are_starts(@starts, @entries.size)

pub fn Rows.new() -> Rows {
  claim result.count() == 0 and result.entries.size == 0

  Rows { starts: [0], entries: [] }
}

pub fn Rows.with_room(row_count: Size, entry_count: Size) -> Rows {
  claim result.count() == 0 and result.entries.size == 0

  var rows = Rows.new()
  rows.starts.reserve_exact(row_count)
  rows.entries.reserve_exact(entry_count)
  rows
}

pub fn Rows.gathered(take gatherer: Gatherer<u32>) -> Rows {
  proved require gatherer.is_filling and identical(gatherer.added, gatherer.plan)
  claim result.count() == gatherer.row_count and result.entries.size == gatherer.added.size
  claim every row: Int { result.row_or_empty(row) == in_row(gatherer.added, row) }

  (starts, entries) = gatherer.finish()
  Rows { starts, entries }
}

// Files each pair's entry under its row. A row keeps its entries in the pairs' order.
pub fn Rows.grouped(pairs: [(u32, u32)], row_count: Size) -> Rows {
  proved require can_gather(pairs, row_count)
  claim never panics
  claim result.count() == row_count and result.entries.size == pairs.size
  claim every row: Int { result.row_or_empty(row) == in_row(pairs, row) }
  claim every row: Int {
    every entry: Int { result.times(row, entry) == times_in(pairs, row, entry) }
  }

  var gatherer = Gatherer<u32>.new(row_count, proof_only(pairs))
  add_pairs(edit gatherer, pairs)
  gatherer.start_filling(0)
  add_pairs(edit gatherer, pairs)
  Rows.gathered(gatherer)
}

// Pushes a pair that files the entry under each of these rows.
pub inline fn push_pairs(edit pairs: List<(u32, u32)>, rows: [u32], entry: u32) {
  claim pairs.size == old pairs.size + rows.size
  claim every first: Int {
    every second: Int {
      times_in(pairs, first, second)
        == times_in(old pairs, first, second)
          + if second == entry { occurrences(rows, first) } else { 0 }
    }
  }

  for row in rows { pairs.push((row, entry)) }
}

fn add_pairs(edit gatherer: Gatherer<u32>, pairs: [(u32, u32)]) {
  proved require gatherer.added.size == 0 and gatherer.plan == pairs
  claim gatherer.added == pairs and gatherer.continues(old gatherer)

  for at, (row, entry) in pairs {
    invariant gatherer.added == pairs[..at] and gatherer.continues(old gatherer)

    gatherer.add(row, entry)
  }
}

pub fn Rows.count(self) -> Size { @starts.size - 1 }

pub inline fn Rows.row(self, index: Int) -> [u32] {
  claim result == @row_or_empty(index) and 0 <= index < @count()

  @entries[@starts[index]..@starts[index + 1]]
}

// For a table that leaves out its rows when they'd all be empty.
pub inline fn Rows.row_if_any(self, index: Size) -> [u32] {
  claim result == @row_or_empty(index)

  if index < @count() { @row(index) } else { [] }
}

pub fn Rows.has(self, index: Size, entry: Int) -> Bool {
  proved require @are_sorted()
  claim never panics
  claim result == (@times(index, entry) > 0)

  row = @row_if_any(index)
  row.get(row.partition_point(each => each < entry)) is some(found) and found == entry
}

// For claims, which need a value even where `row` would panic.
pub spec fn Rows.row_or_empty(self, index: Int) -> [u32] {
  if not 0 <= index < @starts.size - 1 { return [] }
  @entries.slice(@starts[index], @starts[index + 1]) else []
}

pub fn byte_size(row_count: Size, entry_count: Size) -> Int { 4 * (row_count + 1 + entry_count) }

pub fn Rows.byte_size(self) -> Int { byte_size(@count(), @entries.size) }

pub fn Rows.push(edit self, row: [u32]) {
  claim @has_one_more(old self, row)

  @entries.extend(row)
  @starts.push(u32(@entries.size))
}

pub fn Rows.push_mapped<T>(edit self, items: [T], entry_of: pure fn(T) -> u32) {
  claim @has_one_more(old self, items.map(entry_of))

  for item in items { @entries.push(entry_of(item)) }
  @starts.push(u32(@entries.size))
}

// Returns, for each number below column_count, the rows that have it, in ascending order.
pub fn Rows.transposed(self, column_count: Size) -> Rows {
  proved require @are_below(column_count), max(@count(), column_count) <= 1 << 32
  claim never panics
  claim result.count() == column_count and result.entries.size == @entries.size
  claim result.are_sorted()
  claim every row: Int {
    every column: Int { result.times(column, row) == @times(row, column) }
  }

  spec pairs = @transposed_pairs(@count())
  proof {
    counts_in_rows(pairs)
    transposes(self, @count())
    pairs_are_below(pairs, column_count, @count())
  }

  var gatherer = Gatherer<u32>.new(column_count, proof_only(pairs))
  @add_transposed(edit gatherer)
  gatherer.start_filling(0)
  @add_transposed(edit gatherer)
  prove every column: Int { is_ascending(in_row(pairs, column)) } by {
    lists.row_ascends(pairs, column)
  }

  Rows.gathered(gatherer)
}

fn Rows.add_transposed(self, edit gatherer: Gatherer<u32>) {
  proved require gatherer.added.size == 0,
    gatherer.plan == @transposed_pairs(@count()),
    @count() <= 1 << 32
  claim gatherer.added == gatherer.plan and gatherer.continues(old gatherer)

  for index in 0..@count() {
    invariant gatherer.added == @transposed_pairs(index) and gatherer.continues(old gatherer)

    proof transposes_in_turn(self, index + 1, @count())
    add_to_rows(edit gatherer, @row(index), u32(index))
  }
}

// Files the entry under each of these rows.
inline fn add_to_rows(edit gatherer: Gatherer<u32>, rows: [u32], entry: u32) {
  spec pairs = rows.map(row => (row, entry))

  proved require gatherer.expects(pairs)
  claim gatherer.added == old gatherer.added + pairs and gatherer.continues(old gatherer)

  for at, row in rows {
    invariant gatherer.added == old gatherer.added + pairs[..at]
      and gatherer.continues(old gatherer)

    gatherer.add(row, entry)
  }
}

// Whether any number is there twice, in one row or in two.
pub fn Rows.has_repeats(self, column_count: Size) -> Bool {
  proved require @are_below(column_count)
  claim never panics
  claim if not result {
    every row: Int {
      every column: Int { @times(row, column) <= Int(column < column_count) }
    }
  }

  if @entries.size > column_count { return true }

  prove every column in @entries { column < column_count } by {
    entries_are_below(self, column_count)
    finds_entry(self, column, @count())
  }

  var is_seen = List.filled(column_count, false)
  for at, column in @entries {
    invariant every other: Int {
      occurrences(@entries[..at], other) == Int(is_seen.get(other) else false)
    }

    if replace(edit is_seen[column], true) { return true }
  }

  false
}

pub fn Rows.sort_each(edit self) {
  claim never panics
  claim @count() == (old self).count() and @entries.size == old @entries.size and @are_sorted()
  claim every row: Int {
    every entry: Int { @times(row, entry) == (old self).times(row, entry) }
  }

  for index in 0..@starts.size - 1 {
    invariant every done in 0..index {
      is_sorted_from(@row_or_empty(done), (old self).row_or_empty(done))
    }

    invariant every left in index..@starts.size - 1 {
      @row_or_empty(left) == (old self).row_or_empty(left)
    }

    sort_range(edit @entries, @starts[index], @starts[index + 1])
  }
}

inline fn sort_range(edit entries: [u32], start: Size, end: Size) {
  claim start <= end <= entries.size == old entries.size
  claim every at in 0..entries.size { start <= at < end or entries[at] == (old entries)[at] }
  claim is_sorted_from(entries[start..end], (old entries)[start..end])

  edit row = entries[start..end]
  spec unsorted = row
  if not row.is_sorted() { row.sort() }
  proof sorts(row, unsorted)
}

// Drops each entry that equals the one before it in its row.
pub fn Rows.dedup(edit self) {
  claim never panics
  claim @count() == (old self).count() and @entries.size <= old @entries.size
  claim if (old self).are_sorted() {
    every row: Int {
      every entry: Int { @times(row, entry) == Int((old self).times(row, entry) > 0) }
    }
  } by {
    prove every row: Int { @row_or_empty(row) == (old self).row_or_empty(row).deduped() }
    prove every row: Int {
      every entry: Int { @times(row, entry) == Int((old self).times(row, entry) > 0) }
    } by {
      dedups((old self).row_or_empty(row), entry)
    }
  }

  var kept: Size = 0, start: Size = 0
  for index in 0..@starts.size - 1 {
    invariant kept <= start == (old @starts)[index] and are_starts(@starts[..=index], kept)
    invariant every at in start..@entries.size { @entries[at] == (old @entries)[at] }

    // Moving a row down leaves the earlier ones as they are.
    invariant every done in 0..index {
      @row_or_empty(done) == (old self).row_or_empty(done).deduped()
    }

    end = Size(@starts[index + 1])
    kept = keep_distinct(edit @entries, start, end, kept)
    @starts[index + 1] = u32(kept)
    start = end
  }

  spec before = self
  @entries.truncate(kept)
  prove every row: Int { @row_or_empty(row) == before.row_or_empty(row) }
}

// Moves entries[start..end] down to `first`, less each that equals the one before it. Returns where
// they then end.
inline fn keep_distinct(edit entries: [u32], start: Size, end: Size, first: Size) -> Size {
  proved require first <= start <= end <= entries.size
  claim first <= result <= end and entries.size == old entries.size
  claim entries[first..result] == (old entries)[start..end].deduped()
  claim every at in 0..entries.size { first <= at < end or entries[at] == (old entries)[at] }

  var kept = first, previous = -1
  for at in start..end {
    // What's kept is what's been read, less its repeats.
    invariant entries[first..kept] == (old entries)[start..at].deduped()
    invariant previous == if kept == first { -1 } else { Int(entries[kept - 1]) }

    entry = entries[at]
    entries[kept] = entry
    kept += Int(entry != previous)
    previous = entry
  }

  kept
}

// How many times a row has this entry.
pub spec fn Rows.times(self, row: Int, entry: Int) -> Int {
  claim result >= 0

  occurrences(@row_or_empty(row), entry)
}

pub spec fn Rows.are_sorted(self) -> Bool {
  every row: Int { is_ascending(@row_or_empty(row)) }
}

// The rows are those from before, and then this one.
pub spec fn Rows.has_one_more(self, before: Rows, row: [u32]) -> Bool {
  @starts.size == before.starts.size + 1 and @entries == before.entries + row and every index: Int {
    @row_or_empty(index)
      == if index == before.starts.size - 1 { row } else { before.row_or_empty(index) }
  }
}

pub spec fn times_in(pairs: [(u32, u32)], first: Int, second: Int) -> Int {
  pairs.count(pair => pair.0 == first and pair.1 == second)
}

pub spec fn Rows.are_below(self, limit: Int) -> Bool {
  every row: Int {
    every entry: Int { @times(row, entry) == 0 or entry < limit }
  }
}

pub proof fn entries_are_below(rows: Rows, limit: Int) {
  claim rows.are_below(limit) == every row: Int {
    every entry in rows.row_or_empty(row) { entry < limit }
  }

  prove every row: Int {
    every entry in rows.row_or_empty(row) { rows.times(row, entry) > 0 }
  }
}

pub proof fn has_no_entries(rows: Rows) {
  claim if rows.entries.size == 0 {
    every row: Int {
      every entry: Int { rows.times(row, entry) == 0 }
    }
  }
}

pub proof fn counts_entries(rows: Rows, limit: Int) {
  require rows.are_below(limit)
  claim rows.entries.size == grid_total(rows.count(), limit, (row, entry) => rows.times(row, entry))

  entries_are_below(rows, limit)
  starts_count_entries(rows, limit, rows.count())
}

// Each entry of the rows before `end` is in one of them.
pub proof fn finds_entry(rows: Rows, entry: u32, end: Int) {
  require 0 <= end <= rows.count(), rows.entries[..rows.starts[end]].has(entry)
  claim any row in 0..end { rows.row_or_empty(row).has(entry) }

  if end > 0 {
    if not rows.row_or_empty(end - 1).has(entry) { finds_entry(rows, entry, end - 1) }
  }
}

pub proof fn pairs_are_below(pairs: [(u32, u32)], first_limit: Int, second_limit: Int) {
  require every first: Int {
    every second: Int {
      times_in(pairs, first, second) == 0 or (first < first_limit and second < second_limit)
    }
  }

  claim every pair in pairs { pair.0 < first_limit and pair.1 < second_limit } by {
    prove times_in(pairs, pair.0, pair.1) > 0
  }
}
