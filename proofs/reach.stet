part of reach

spec fn has_searched(steps: Map<Asset, Size>, rows: Rows, starts: [Asset], end: Int) -> Bool {
  has_real_steps(steps, rows, starts) and every at, entry in steps.entry_list() {
    if at < end { has_row(steps, rows, entry.key, entry.value) }
  }
}

// The counts rise, and none is more than one beyond any that's still waiting.
spec fn is_queue(steps: Map<Asset, Size>, next: Int) -> Bool {
  entries = steps.entry_list()
  every at in 0..entries.size {
    entries[at].value <= at and every later in at..entries.size {
      entries[at].value <= entries[later].value
        and (at < next or entries[later].value <= entries[at].value + 1)
    }
  }
}

spec fn has_added(
  before: Map<Asset, Size>,
  after: Map<Asset, Size>,
  assets: [u32],
  count: Int,
) -> Bool {
  (first, all) = (before.entry_list(), after.entry_list())
  first.size <= all.size
    and (every at in 0..first.size { all[at] == first[at] })
    and (every at in first.size..all.size {
      all[at].value == count and assets.has(u32(all[at].key))
    })
    and every asset in assets { after.has(Asset(asset)) }
}

proof fn searches_next(
  before: Map<Asset, Size>,
  after: Map<Asset, Size>,
  rows: Rows,
  starts: [Asset],
  next: Int,
) {
  require 0 <= next < before.size, has_searched(before, rows, starts, next), is_queue(before, next)

  spec entry = before.entry_list()[next]

  require has_added(before, after, rows.row_or_empty(Int(entry.key)), entry.value + 1)

  claim has_searched(after, rows, starts, next + 1)
  claim is_queue(after, next + 1)

  prove every _, count in after { count <= entry.value + 1 }
  prove has_real_steps(after, rows, starts)
}

pub proof fn follows(rows: Rows, path: [Asset], from: Int, to: Int) {
  require joins(rows, path, from, to)
  claim leads(rows, from, to)
}

pub proof fn leads_on(rows: Rows, from: Int, middle: Asset, to: Asset) {
  require leads(rows, from, Int(middle)), rows.times(Int(middle), Int(to)) > 0
  claim leads(rows, from, Int(to))

  if from == Int(middle) { follows(rows, [middle, to], from, Int(to)) }
  prove every path: Path {
    if joins(rows, path.assets, from, Int(middle)) { leads(rows, from, Int(to)) }
  } by {
    follows(rows, path.assets + [to], from, Int(to))
  }
}

// What's true of an asset, and passes to all in its row, is true of all that it leads to.
pub proof fn passes_on(rows: Rows, is_true: fn(Int) -> Bool, from: Int, to: Int) {
  require is_true(from), leads(rows, from, to)
  require every row: Asset {
    every entry: Asset {
      if is_true(Int(row)) and rows.times(Int(row), Int(entry)) > 0 { is_true(Int(entry)) }
    }
  }

  claim is_true(to)

  prove every path: Path {
    if joins(rows, path.assets, from, to) { is_true(to) }
  } by {
    passes_along(rows, is_true, path.assets, path.assets.size - 1)
  }
}

proof fn passes_along(rows: Rows, is_true: fn(Int) -> Bool, path: [Asset], at: Int) {
  require is_path(rows, path), is_true(Int(path[0])), 0 <= at < path.size
  require every row: Asset {
    every entry: Asset {
      if is_true(Int(row)) and rows.times(Int(row), Int(entry)) > 0 { is_true(Int(entry)) }
    }
  }

  claim is_true(Int(path[at]))

  if at > 0 { passes_along(rows, is_true, path, at - 1) }
}

// A path from a start is never shorter than the count says.
pub proof fn counts_path(
  steps: Map<Asset, Size>,
  rows: Rows,
  starts: [Asset],
  path: [Asset],
  at: Int,
) {
  require are_fewest_steps(steps, rows, starts), is_path(rows, path), starts.has(path[0])
  require 0 <= at < path.size
  claim steps.has(path[at]) and steps[path[at]] <= at

  if at > 0 { counts_path(steps, rows, starts, path, at - 1) }
}

proof fn is_reached(
  steps: Map<Asset, Size>,
  rows: Rows,
  starts: [Asset],
  asset: Asset,
  count: Int,
) {
  require has_real_steps(steps, rows, starts), steps.has(asset), steps[asset] == count
  claim reaches(rows, starts, Int(asset))
  decreases count

  prove every from, fewer in steps {
    if fewer + 1 == count and rows.times(Int(from), Int(asset)) > 0 {
      reaches(rows, starts, Int(asset))
    }
  } by {
    is_reached(steps, rows, starts, from, fewer)
    prove every start in starts {
      if leads(rows, Int(start), Int(from)) { leads(rows, Int(start), Int(asset)) }
    } by {
      leads_on(rows, Int(start), from, asset)
    }
  }
}

pub proof fn finds_all(steps: Map<Asset, Size>, rows: Rows, starts: [Asset]) {
  require are_fewest_steps(steps, rows, starts)
  claim every asset: Asset { steps.has(asset) == reaches(rows, starts, Int(asset)) }

  prove every asset, count in steps { reaches(rows, starts, Int(asset)) } by {
    is_reached(steps, rows, starts, asset, count)
  }

  // And no path from a start leaves what was found.
  prove every path: Path {
    if is_path(rows, path.assets) and starts.has(path.assets[0]) {
      steps.has(path.assets[path.assets.size - 1])
    }
  } by {
    counts_path(steps, rows, starts, path.assets, path.assets.size - 1)
  }
}

// Turning every row around turns every path around.
pub proof fn leads_back(rows: Rows, turned: Rows, from: Int, to: Int) {
  require every row: Int {
    every entry: Int { turned.times(entry, row) == rows.times(row, entry) }
  }

  require leads(rows, from, to)
  claim leads(turned, to, from)

  prove every path: Path {
    if joins(rows, path.assets, from, to) { leads(turned, to, from) }
  } by {
    follows(turned, path.assets.reversed(), to, from)
  }
}

// Adding to the rows keeps every path.
pub proof fn leads_in_more(rows: Rows, more: Rows, from: Int, to: Int) {
  require every row: Int {
    every entry: Int { more.times(row, entry) > 0 or rows.times(row, entry) == 0 }
  }

  require leads(rows, from, to)
  claim leads(more, from, to)
}
