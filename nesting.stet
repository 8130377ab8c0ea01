// Which assets contain which. Only the pairs are kept, and never what follows from them.

part proofs/nesting

import ./lists { grid_total, occurrences }
import ./order { as_assets }
import ./reach { leads }
import ./rows { Rows }
import ./shotgraph { Asset, Pair, are_in_order, is_paired, max_count }

// Each asset's row has what it directly contains, or what directly contains it. With no pairs,
// there are no rows.
pub type Nesting { pub readonly contents: Rows, pub readonly containers: Rows }
  claim every outer: Int {
    every inner: Int {
      @containers.times(inner, outer) == @contents.times(outer, inner)
    }
  }

  claim are_tidy(@contents, @containers)

pub fn Nesting.flat() -> Nesting {
  claim result.is_flat() and result.contents.count() == 0

  Nesting { contents: Rows.new(), containers: Rows.new() }
}

pub fn Nesting.new(pairs: [Pair], asset_count: Size) -> Nesting {
  proved require max(pairs.size, asset_count) <= max_count
  proved require every pair in pairs { max(Int(pair.container), Int(pair.content)) < asset_count }
  claim never panics
  claim result.contents.count() <= asset_count and result.contents.are_below(asset_count)
  claim every outer: Int {
    every inner: Int {
      result.contents.times(outer, inner) == Int(is_paired(pairs, outer, inner))
    }
  }

  claim result.byte_size() <= 8 * (asset_count + pair_count(pairs, asset_count) + 1)

  if pairs.is_empty() { return Nesting.flat() }

  numbers = pairs.map(pair => (u32(pair.container), u32(pair.content)))
  proof as_numbers(pairs)
  var given = Rows.grouped(numbers, asset_count)
  given.sort_each()
  given.dedup()
  proof counts_pairs(given, pairs, asset_count)

  // `given` still has room for the repeats, so it isn't the one that's kept.
  containers = given.transposed(asset_count)
  Nesting { contents: containers.transposed(asset_count), containers }
}

pub inline fn Nesting.is_flat(self) -> Bool { @contents.entries.is_empty() }

pub fn Nesting.byte_size(self) -> Int { @contents.byte_size() + @containers.byte_size() }

// Returns the assets that directly contain this one, once each and in ascending order.
pub fn Nesting.containers_of(self, asset: Asset) -> List<Asset> {
  claim never panics
  claim result.is_sorted() and every outer: Asset {
    result.count_of(outer) == Int(@contents.times(Int(outer), Int(asset)) > 0)
  }

  proof {
    unfold are_tidy(@contents, @containers)
    as_assets(@containers.row_or_empty(Int(asset)))
  }

  @containers.row_if_any(Int(asset)).map(outer => Asset(outer))
}

// Returns each pair once, in order of container and then of content.
pub fn Nesting.pairs(self) -> List<Pair> {
  claim never panics
  claim terminates
  claim result.size <= max_count and are_in_order(result)
  claim every pair in result {
    max(Int(pair.container), Int(pair.content)) < @contents.count()
  }

  claim every outer: Int {
    every inner: Int {
      is_paired(result, outer, inner) == (@contents.times(outer, inner) > 0)
    }
  }

  var pairs = List<Pair>()
  pairs.reserve_exact(@contents.entries.size)
  for container in 0..@contents.count() {
    invariant pairs.size == @contents.starts[container] and has_rows_before(self, pairs, container)

    spec before = pairs
    pairs.append(@contents.row(container)
      .map(inner => Pair { container: Asset(container), content: Asset(inner) }))
    proof lists_row(self, before, pairs, container)
  }

  prove every pair in pairs { is_paired(pairs, Int(pair.container), Int(pair.content)) }
  pairs
}

// Returns all the pairs, with the new asset wherever the old one is contained. A container that has
// both then has a pair twice.
pub fn Nesting.pairs_replacing(self, old_asset: Asset, new_asset: Asset) -> List<Pair> {
  claim never panics
  claim terminates
  claim result.size <= max_count
  claim every pair in result {
    Int(pair.container) < @contents.count()
      and (pair.content == new_asset or Int(pair.content) < @contents.count())
  }

  claim every outer: Int {
    every inner: Int {
      is_paired(result, outer, inner)
        == would_have(@contents.row_or_empty(outer), inner, old_asset, new_asset)
    }
  }

  @pairs()
    .map(pair => if pair.content == old_asset { Pair { ..pair, content: new_asset } } else { pair })
}

// How many different pairs there are.
pub spec fn pair_count(pairs: [Pair], asset_count: Int) -> Int {
  grid_total(asset_count, asset_count, (outer, inner) => Int(is_paired(pairs, outer, inner)))
}

// Whether the row would have this asset, with the new one in place of the old.
pub spec fn would_have(row: [u32], asset: Int, old_asset: Asset, new_asset: Asset) -> Bool {
  (asset != Int(old_asset) and occurrences(row, asset) > 0)
    or (asset == Int(new_asset) and occurrences(row, Int(old_asset)) > 0)
}

// Each pair is held once and in order, between assets that have rows, and there aren't too many.
spec fn are_tidy(contents: Rows, containers: Rows) -> Bool {
  opaque

  max(contents.count(), contents.entries.size) <= max_count
    and contents.are_below(contents.count())
    and contents.are_sorted()
    and containers.are_sorted()
    and every outer: Int {
      every inner: Int { contents.times(outer, inner) <= 1 }
    }
}
