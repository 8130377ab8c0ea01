part of nesting

proof fn as_numbers(pairs: [Pair]) {
  spec numbers = pairs.map(pair => (u32(pair.container), u32(pair.content)))

  claim every outer: Int {
    every inner: Int {
      (rows.times_in(numbers, outer, inner) > 0) == is_paired(pairs, outer, inner)
    }
  }
}

proof fn counts_pairs(given: Rows, pairs: [Pair], asset_count: Int) {
  require given.count() == asset_count, given.are_below(asset_count)
  require every outer: Int {
    every inner: Int {
      given.times(outer, inner) == Int(is_paired(pairs, outer, inner))
    }
  }

  claim given.entries.size == pair_count(pairs, asset_count)

  rows.counts_entries(given, asset_count)
  lists.grids_agree(
    asset_count,
    asset_count,
    (outer, inner) => given.times(outer, inner),
    (outer, inner) => Int(is_paired(pairs, outer, inner)),
  )
}

spec fn has_rows_before(nesting: Nesting, pairs: [Pair], end: Int) -> Bool {
  are_in_order(pairs) and every outer: Int {
    every inner: Int {
      is_paired(pairs, outer, inner) == (outer < end and nesting.contents.times(outer, inner) > 0)
    }
  }
}

proof fn lists_row(nesting: Nesting, before: [Pair], after: [Pair], container: Size) {
  require container < nesting.contents.count() <= max_count,
    has_rows_before(nesting, before, container)

  spec row = nesting.contents.row_or_empty(container)
  spec added = row.map(inner => Pair { container: Asset(container), content: Asset(inner) })

  require after == before + added

  claim has_rows_before(nesting, after, container + 1)

  lists.finds_each(row)
  prove are_in_order(added)
  prove every pair in before {
    is_paired(before, Int(pair.container), Int(pair.content)) and Int(pair.container) < container
  }

  prove every outer: Int {
    every inner: Int {
      is_paired(added, outer, inner) == (outer == container and occurrences(row, inner) > 0)
    }
  }
}

// Going up from an asset finds just those that lead down to it.
pub proof fn Nesting.leads_both_ways(self) {
  claim every outer: Int {
    every inner: Int {
      leads(@containers, inner, outer) == leads(@contents, outer, inner)
    }
  }

  prove every outer: Int {
    every inner: Int {
      leads(@containers, inner, outer) == leads(@contents, outer, inner)
    }
  } by {
    if leads(@contents, outer, inner) { reach.leads_back(@contents, @containers, outer, inner) }
  }
}

pub proof fn Nesting.leads_nowhere(self) {
  require @is_flat()
  claim every outer: Int {
    every inner: Int { leads(@contents, outer, inner) == (outer == inner) }
  }
}
