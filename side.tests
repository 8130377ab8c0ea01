import ./cover { Cover }

test "the layout, as the comment on Side draws it" {
  var cover = Cover.empty(3, 4)
  cover.push([1], [3])
  cover.push([0, 1, 2], [0, 1, 2])
  by_shot = pack(cover)
  by_asset = by_shot.reversed(_ => false)
  expect by_shot.rows.starts == [0, 1, 3, 4, 7] and by_shot.rows.entries == [4, 3, 4, 4, 0, 1, 2]
  expect by_asset.rows.starts == [0, 1, 2, 3, 4, 7]
  expect by_asset.rows.entries == [3, 3, 3, 1, 0, 1, 2]
  expect by_shot.reversed(shot => shot == 1).rows.entries == [3, 3, 3, 0, 1, 2]
}

test "a side with no links has no rows" {
  by_shot = Side.of_loose_links(Rows.grouped([(1, 3)], 3), 4)
  expect by_shot.reversed(_ => false).has_links(3)
  expect by_shot.reversed(shot => shot == 1).rows.count() == 0
}
