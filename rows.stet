// Packed adjacency lists: many rows of numbers, stored end to end in one list.

// Row i is entries[starts[i]..starts[i + 1]].
pub type Rows { pub readonly starts: List<u32>, pub readonly entries: List<u32> }
  where starts.size >= 1

pub fn Rows.new() -> Rows { Rows { starts: [0], entries: [] } }

pub fn Rows.with_room(row_count: Size, entry_count: Size) -> Rows {
  var rows = Rows.new()
  rows.starts.reserve_exact(row_count)
  rows.entries.reserve_exact(entry_count)
  rows
}

// Files each item's entry under its row. A row keeps its entries in the items' order.
pub fn Rows.grouped<T>(
  items: [T],
  row_count: Size,
  row_of: fn(T) -> u32,
  entry_of: fn(T) -> u32,
) -> Rows {
  var starts = List.filled(row_count + 1, u32(0))
  for item in items { starts[row_of(item)] += 1 }
  accumulate(edit starts)

  var entries = List.filled(items.size, u32(0))
  for item in reverse items {
    edit start = starts[row_of(item)]
    start -= 1
    entries[start] = entry_of(item)
  }

  Rows { starts, entries }
}

// As `grouped`, for rows and entries that aren't in a list. `each` is called twice, and has to add
// the same ones both times.
pub inline fn Rows.gathered(row_count: Size, each: fn(fn(u32, u32))) -> Rows {
  // Each row is counted two places on. Filling it forward from one place on then leaves its end
  // there.
  var starts = List.filled(row_count + 2, u32(0))
  each((row, _) => { starts[Int(row) + 2] += 1 })
  accumulate(edit starts)

  var entries = List.filled(starts[row_count + 1], u32(0))
  each((row, entry) => {
    edit end = starts[Int(row) + 1]
    entries[end] = entry
    end += 1
  })

  starts.pop()
  Rows { starts, entries }
}

pub fn Rows.count(self) -> Size { @starts.size - 1 }

pub inline fn Rows.row(self, index: Int) -> [u32] {
  claim result == @row_or_empty(index)

  @entries[@starts[index]..@starts[index + 1]]
}

// For claims, which need a value even where `row` would panic.
pub spec fn Rows.row_or_empty(self, index: Int) -> [u32] {
  if not 0 <= index < @starts.size - 1 { return [] }
  @entries.slice(@starts[index], @starts[index + 1]) else []
}

pub fn byte_size(row_count: Size, entry_count: Size) -> Int { 4 * (row_count + 1 + entry_count) }

pub fn Rows.byte_size(self) -> Int { byte_size(@count(), @entries.size) }

pub fn Rows.push(edit self, row: [u32]) {
  @entries.extend(row)
  @starts.push(u32(@entries.size))
}

pub fn Rows.push_mapped<T>(edit self, items: [T], entry_of: fn(T) -> u32) {
  for item in items { @entries.push(entry_of(item)) }
  @starts.push(u32(@entries.size))
}

// Returns, for each number below column_count, the rows that have it, in ascending order.
pub fn Rows.transposed(self, column_count: Size) -> Rows {
  var starts = List.filled(column_count + 1, u32(0))
  for column in @entries { starts[column] += 1 }
  accumulate(edit starts)

  var entries = List.filled(@entries.size, u32(0))
  for index in reverse 0..@count() {
    for column in @row(index) {
      edit start = starts[column]
      start -= 1
      entries[start] = u32(index)
    }
  }

  Rows { starts, entries }
}

// Whether any number is there twice, in one row or in two.
pub fn Rows.has_repeats(self, column_count: Size) -> Bool {
  if @entries.size > column_count { return true }

  var is_seen = List.filled(column_count, false)
  for column in @entries {
    if replace(edit is_seen[column], true) { return true }
  }

  false
}

pub fn Rows.sort_each(edit self) {
  for index in 0..@count() {
    edit row = @entries[@starts[index]..@starts[index + 1]]
    if not row.is_sorted() { row.sort() }
  }
}

// Drops each entry that equals the one before it in its row.
pub fn Rows.dedup(edit self) {
  var kept = 0, start = 0
  for index in 0..@count() {
    end = Int(@starts[index + 1])
    var previous = -1
    for at in start..end {
      entry = @entries[at]
      @entries[kept] = entry
      kept += Int(entry != previous)
      previous = entry
    }

    @starts[index + 1] = u32(kept)
    start = end
  }

  @entries.truncate(kept)
}

// Turns the rows' sizes into their ends. Filling each row backward then leaves its start there.
fn accumulate(edit sizes: [u32]) {
  var total = u32(0)
  for edit size in sizes {
    total += size
    size = total
  }
}

pub spec fn Rows.has_no_spare_entries(self) -> Bool { @starts[@starts.size - 1] == @entries.size }

pub spec fn Rows.row_size(self, index: Int) -> Int {
  Int(@starts.get(index + 1) else 0) - Int(@starts.get(index) else 0)
}
