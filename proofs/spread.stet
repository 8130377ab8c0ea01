part of spread

spec fn Masks.has(self, rank: Int, slot: Int) -> Bool { has_bit(@by_rank.get(rank) else 0, slot) }

spec fn Masks.is_empty(self) -> Bool {
  every mask in @by_rank { mask == 0 }
}

// The masks have just the links of the batch's shots before `end`.
spec fn Masks.has_links(self, graph: Graph, ranking: Ranking, first: Int, end: Int) -> Bool {
  every rank, asset in ranking.assets {
    every slot in 0..64 {
      @has(rank, slot) == (slot < end and graph.has_link(first + slot, asset))
    }
  }
}

// Each mask has what it started with, and all that its containers from this rank up have.
spec fn Masks.has_passed(
  self,
  start: Masks,
  contents: Rows,
  ranking: Ranking,
  lowest: Int,
) -> Bool {
  every rank, asset in ranking.assets {
    every slot in 0..64 {
      @has(rank, slot)
        == (start.has(rank, slot) or any higher, outer in ranking.assets {
          higher >= lowest and contents.times(outer, asset) > 0 and @has(higher, slot)
        })
    }
  }
}

// The mask of one rank has been added to these assets'.
spec fn Masks.has_passed_on(
  self,
  before: Masks,
  ranking: Ranking,
  from: Int,
  assets: [u32],
) -> Bool {
  @by_rank.size == before.by_rank.size and every rank, asset in ranking.assets {
    every slot in 0..64 {
      @has(rank, slot) == (before.has(rank, slot) or (assets.has(asset) and before.has(from, slot)))
    }
  }
}

proof fn passes_one(
  start: Masks,
  before: Masks,
  after: Masks,
  contents: Rows,
  ranking: Ranking,
  from: Int,
) {
  require ranking.is_for(contents, before.by_rank.size), 0 <= from < before.by_rank.size
  require before.has_passed(start, contents, ranking, from + 1)
  require after.has_passed_on(before, ranking, from, contents.row_or_empty(ranking.assets[from]))
  claim after.has_passed(start, contents, ranking, from)

  prove every asset in ranking.assets {
    contents.row_or_empty(ranking.assets[from]).has(asset)
      == (contents.times(ranking.assets[from], asset) > 0)
  }

  prove every rank in from..ranking.assets.size {
    every slot in 0..64 { after.has(rank, slot) == before.has(rank, slot) }
  }
}

// Once they're passed down, an asset's mask has just the shots that need it.
proof fn finds_needs(
  graph: Graph,
  contents: Rows,
  ranking: Ranking,
  first: Int,
  linked: Masks,
  passed: Masks,
  asset: Int,
) {
  require ranking.is_for(contents, graph.asset_count()), 0 <= asset < graph.asset_count()
  require linked.has_links(graph, ranking, first, 64),
    passed.has_passed(linked, contents, ranking, 0)
  claim every slot in 0..64 {
    passed.has(ranking.ranks[asset], slot) == graph.would_need(contents, first + slot, asset)
  } by {
    if passed.has(ranking.ranks[asset], slot) {
      has_only_needs(graph, contents, ranking, first, linked, passed, ranking.ranks[asset], slot)
    }

    prove every own: Int {
      if graph.has_link(first + slot, own) and leads(contents, own, asset) {
        passed.has(ranking.ranks[asset], slot)
      }
    } by {
      passes_on(contents, ranking, linked, passed, slot, own, asset)
    }
  }
}

proof fn passes_on(
  contents: Rows,
  ranking: Ranking,
  linked: Masks,
  passed: Masks,
  slot: Int,
  from: Int,
  to: Int,
) {
  require ranking.is_for(contents, ranking.ranks.size),
    passed.has_passed(linked, contents, ranking, 0)
  require 0 <= slot < 64, 0 <= from < ranking.ranks.size, 0 <= to < ranking.ranks.size
  require linked.has(ranking.ranks[from], slot), leads(contents, from, to)
  claim passed.has(ranking.ranks[to], slot)

  reach.passes_on(contents, asset => passed.has(ranking.ranks.get(asset) else 0, slot), from, to)
}

proof fn has_only_needs(
  graph: Graph,
  contents: Rows,
  ranking: Ranking,
  first: Int,
  linked: Masks,
  passed: Masks,
  rank: Int,
  slot: Int,
) {
  require ranking.is_for(contents, graph.asset_count()), 0 <= rank < graph.asset_count()
  require linked.has_links(graph, ranking, first, 64),
    passed.has_passed(linked, contents, ranking, 0)
  require 0 <= slot < 64, passed.has(rank, slot)
  claim graph.would_need(contents, first + slot, ranking.assets[rank])
  decreases graph.asset_count() - rank

  asset = ranking.assets[rank]
  prove every higher, outer in ranking.assets {
    if contents.times(outer, asset) > 0 and passed.has(higher, slot) {
      graph.would_need(contents, first + slot, asset)
    }
  } by {
    has_only_needs(graph, contents, ranking, first, linked, passed, higher, slot)
    prove every own: Int {
      if leads(contents, own, outer) { leads(contents, own, asset) }
    } by {
      reach.leads_on(contents, own, Asset(outer), Asset(asset))
    }
  }
}

spec fn length_at(mask: u64, lengths: [u32], slot: Int) -> Int {
  if has_bit(mask, slot) { Int(lengths.get(slot) else 0) } else { 0 }
}

// The frames of the shots in a mask.
spec fn weight(mask: u64, lengths: [u32]) -> Int {
  opaque

  claim 0 <= result <= 64 * 0xffff_ffff and (mask != 0 or result == 0)

  total_below(64, slot => length_at(mask, lengths, slot))
}

spec fn is_drained(
  old_masks: [u64],
  masks: [u64],
  old_totals: [Int],
  totals: [Int],
  lengths: [u32],
  end: Int,
) -> Bool {
  old_masks.size == masks.size == old_totals.size == totals.size and every rank in 0..masks.size {
    if rank < end {
      masks[rank] == 0 and totals[rank] == old_totals[rank] + weight(old_masks[rank], lengths)
    } else {
      masks[rank] == old_masks[rank] and totals[rank] == old_totals[rank]
    }
  }
}

spec fn share(graph: Graph, frames: [u32], contents: Rows, asset: Int, shot: Int) -> Int {
  if graph.would_need(contents, shot, asset) { Int(frames.get(shot) else 0) } else { 0 }
}

// The frames of the shots before `end` that need the asset.
spec fn cost_before(graph: Graph, frames: [u32], contents: Rows, asset: Int, end: Int) -> Int {
  opaque

  claim end > 0 or result == 0

  total_below(end, shot => share(graph, frames, contents, asset, shot))
}

proof fn adds_batch(
  graph: Graph,
  frames: [u32],
  contents: Rows,
  asset: Int,
  first: Int,
  mask: u64,
  lengths: [u32],
) {
  require first >= 0, lengths.size == 64
  require every slot in 0..64 { lengths[slot] == (frames.get(first + slot) else 0) }
  require every slot in 0..64 {
    has_bit(mask, slot) == graph.would_need(contents, first + slot, asset)
  }

  claim cost_before(graph, frames, contents, asset, first + 64)
    == cost_before(graph, frames, contents, asset, first) + weight(mask, lengths)

  totals_join(
    first,
    64,
    shot => share(graph, frames, contents, asset, shot),
    slot => length_at(mask, lengths, slot),
  )
}

proof fn totals_join(first: Int, size: Int, whole: fn(Int) -> Int, rest: fn(Int) -> Int) {
  require first >= 0, size >= 0, every at in 0..size { rest(at) == whole(first + at) }
  claim total_below(first + size, whole) == total_below(first, whole) + total_below(size, rest)

  if size > 0 { totals_join(first, size - 1, whole, rest) }
}

proof fn ends_batches(graph: Graph, frames: [u32], contents: Rows, asset: Int, end: Int) {
  require end >= frames.size
  claim cost_before(graph, frames, contents, asset, end)
    == cost_of(frames, shot => Int(graph.would_need(contents, shot, asset)))

  unfold cost_before(graph, frames, contents, asset, end)
  lists.total_stops(frames.size, end, shot => share(graph, frames, contents, asset, shot))
}
