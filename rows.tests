const side = 6

type Small = u32 where it < side

fn Rows.lists(self) -> List<List<u32>> { List.filled_by(@count(), index => copy @row(index)) }

fn packed(lists: [List<Small>]) -> Rows {
  var rows = Rows.new()
  for list in lists { rows.push(list.map(entry => u32(entry))) }
  rows
}

test "rows are stored end to end" {
  rows = packed([[3, 1], [], [2]])
  expect rows.starts == [0, 2, 2, 3] and rows.entries == [3, 1, 2]
  expect rows.row(0) == [3, 1] and rows.row(1).is_empty()
  expect byte_size(rows.count(), rows.entries.size) == 28
}

test "grouping files each entry under its row, in order" (pairs: List<(Small, u32)>) {
  rows = Rows.grouped(pairs.map(((row, entry)) => (u32(row), entry)), side)
  expected = List.filled_by(side, row => pairs.filter(pair => pair.0 == row).map(pair => pair.1))
  expect rows.lists() == expected
}

test "transposing lists the rows that have each number" (lists: List<List<Small>>) {
  var expected = List.filled(side, List<u32>())
  for row, list in lists {
    for column in list { expected[column].push(u32(row)) }
  }

  expect packed(lists).transposed(side).lists() == expected
}

test "dedup treats each row by itself" (lists: List<List<Small>>) {
  var rows = packed(lists), expected = rows.lists()
  rows.dedup()
  for edit list in expected { list.dedup() }
  expect rows.lists() == expected
  expect rows.entries.size == expected.sum(list => list.size)
}

test "a repeat is noticed in one row or in two" (lists: List<List<Small>>) {
  rows = packed(lists)
  expect rows.has_repeats(side) == (Set.of(rows.entries).size < rows.entries.size)
}

test "each row is sorted by itself" (lists: List<List<Small>>) {
  var rows = packed(lists)
  expected = rows.lists().map(list => list.sorted())
  rows.sort_each()
  expect rows.lists() == expected
}
