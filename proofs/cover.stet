part of cover

proof fn same_start(first: Cover, second: Cover, end: Int, from: Int, to: Int) {
  require every index in 0..end {
    first.left.row_or_empty(index) == second.left.row_or_empty(index)
      and first.right.row_or_empty(index) == second.right.row_or_empty(index)
  }

  claim first.times_before(end, from, to) == second.times_before(end, from, to)
}

proof fn flips(cover: Cover, flipped: Cover, end: Int, from: Int, to: Int) {
  require identical(cover.left, flipped.right), identical(cover.right, flipped.left)
  claim flipped.times_before(end, to, from) == cover.times_before(end, from, to)
}
