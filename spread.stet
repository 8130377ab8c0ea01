// Works out every asset's cost under a nesting. A container's cost can't just be added to its
// contents', since a shot may reach an asset by several routes. So the shots are taken in batches
// of 64, as the bits of a mask, and each asset passes its mask down to its contents, highest rank
// first.

part proofs/spread

import ./layout { cost_of }
import ./lists { total_below }
import ./ranking { Ranking }
import ./reach { leads }
import ./rows { Rows }
import ./shotgraph { Asset, Graph, Shot }

// For each rank, those of a batch's shots that are known to need its asset.
type Masks {
  by_rank: List<u64>,
  // Whether each group of 64 ranks has any. A batch often needs little of a large film.
  is_used: List<Bool>,
}
  claim @is_used.size == (@by_rank.size + 63) / 64
  claim every rank, mask in @by_rank { mask == 0 or @is_used[rank / 64] }

// Returns, for each asset, the frames of the shots that would need it with these contents.
pub fn costs(graph: Graph, frames: [u32], contents: Rows, ranking: Ranking) -> List<Int> {
  proved require frames.size == graph.shot_count(), ranking.is_for(contents, graph.asset_count())
  claim never panics
  claim result.size == graph.asset_count()
  claim every asset, cost in result {
    cost == cost_of(frames, shot => Int(graph.would_need(contents, shot, asset)))
  }

  count = ranking.assets.size
  var totals = List.filled(count, 0)
  var masks = Masks {
    by_rank: List.filled(count, u64(0)),
    is_used: List.filled(count.ceil_div(64), false),
  }

  for batch in 0..frames.size.ceil_div(64) {
    invariant every rank, total in totals {
      0 <= total <= 64 * batch * 0xffff_ffff
        and total == cost_before(graph, frames, contents, ranking.assets[rank], 64 * batch)
    }

    first = 64 * batch
    masks.add_links(graph, ranking, first)
    spec linked = masks
    masks.pass_down(contents, ranking)
    lengths = lengths_from(frames, first)
    prove every rank, mask in masks.by_rank {
      cost_before(graph, frames, contents, ranking.assets[rank], first + 64)
        == cost_before(graph, frames, contents, ranking.assets[rank], first) + weight(mask, lengths)
    } by {
      finds_needs(graph, contents, ranking, first, linked, masks, ranking.assets[rank])
      adds_batch(graph, frames, contents, ranking.assets[rank], first, mask, lengths)
    }

    masks.drain_into(edit totals, lengths)
  }

  prove every asset in 0..count {
    cost_before(graph, frames, contents, asset, 64 * frames.size.ceil_div(64))
      == cost_of(frames, shot => Int(graph.would_need(contents, shot, asset)))
  } by {
    ends_batches(graph, frames, contents, asset, 64 * frames.size.ceil_div(64))
  }

  ranking.ranks.map(rank => totals[rank])
}

// Returns the frames of a batch's shots, and 0 beyond the film's last.
fn lengths_from(frames: [u32], first: Size) -> [u32; 64] {
  claim never panics
  claim every slot in 0..64 { result[slot] == (frames.get(first + slot) else 0) }

  var lengths = [u32(0); 64]
  for slot in 0..64 { lengths[slot] = frames.get(first + slot) else 0 }
  lengths
}

inline fn Masks.add(edit self, rank: u32, mask: u64) {
  proved require rank < @by_rank.size
  claim never panics
  claim @by_rank.size == old @by_rank.size
  claim every other: Int {
    every slot in 0..64 {
      @has(other, slot) == ((old self).has(other, slot) or (other == rank and has_bit(mask, slot)))
    }
  }

  @by_rank[rank] |= mask
  @is_used[rank / 64] = true
}

// Starts a batch, by giving each of its shots to the assets that it's linked to.
fn Masks.add_links(edit self, graph: Graph, ranking: Ranking, first: Size) {
  proved require @is_empty(), @by_rank.size == graph.asset_count(), first < graph.shot_count()
  proved require ranking.has_ranks(graph.asset_count())
  claim never panics
  claim @by_rank.size == old @by_rank.size and @has_links(graph, ranking, first, 64)

  for slot in 0..min(64, graph.shot_count() - first) {
    invariant @by_rank.size == old @by_rank.size and @has_links(graph, ranking, first, slot)

    assets = graph.assets_of(Shot(first + slot)) catch _ { panic("the shot is in the film") }
    proof graph.links_known()
    spec before = self
    for at, asset in assets {
      invariant every rank, other in ranking.assets {
        every k in 0..64 {
          @has(rank, k) == (before.has(rank, k) or (k == slot and assets[..at].has(Asset(other))))
        }
      }

      @add(ranking.ranks[Int(asset)], u64(1) << slot)
    }
  }

  proof graph.links_known()
}

// An asset's mask is complete by the time that it's read, since its containers all rank higher.
fn Masks.pass_down(edit self, contents: Rows, ranking: Ranking) {
  proved require ranking.is_for(contents, @by_rank.size)
  claim never panics
  claim @by_rank.size == old @by_rank.size and @has_passed(old self, contents, ranking, 0)

  for group in reverse 0..@is_used.size {
    invariant @has_passed(old self, contents, ranking, 64 * group)

    if not @is_used[group] { continue }

    for rank in reverse 64 * group..min(64 * group + 64, @by_rank.size) {
      invariant @by_rank.size == old @by_rank.size

      // Every higher rank has passed its mask on.
      invariant @has_passed(old self, contents, ranking, rank)

      spec before = self
      @pass_on(rank, contents, ranking)
      proof passes_one(old self, before, self, contents, ranking, rank)
    }
  }
}

inline fn Masks.pass_on(edit self, rank: Size, contents: Rows, ranking: Ranking) {
  proved require ranking.is_for(contents, @by_rank.size), rank < @by_rank.size
  claim never panics
  claim @has_passed_on(old self, ranking, rank, contents.row_or_empty(ranking.assets[rank]))

  mask = @by_rank[rank]
  if mask == 0 { return }
  inside = contents.row_if_any(ranking.assets[rank])
  for at, inner in inside {
    invariant @has_passed_on(old self, ranking, rank, inside[..at])

    prove contents.times(ranking.assets[rank], inner) > 0
    @add(ranking.ranks[inner], mask)
  }
}

// Adds each mask's frames to its rank's total, and empties it for the next batch.
simd fn Masks.drain_into(edit self, edit totals: [Int], lengths: [u32; 64]) {
  proved require totals.size == @by_rank.size
  proved require every total in totals { total + 64 * 0xffff_ffff < 1 << 63 }
  claim never panics
  claim @is_empty() and @by_rank.size == totals.size == old totals.size
  claim every rank, total in totals {
    total == (old totals)[rank] + weight((old @by_rank)[rank], lengths)
  }

  // A set's contents rank side by side and mostly share a mask, so the last one's frames are kept.
  var last = u64(0), frames = 0
  for group in 0..@is_used.size {
    invariant frames == weight(last, lengths)

    if not @is_used[group] { continue }
    for rank in 64 * group..min(64 * group + 64, @by_rank.size) {
      invariant is_drained(old @by_rank, @by_rank, old totals, totals, lengths, rank)

      mask = replace(edit @by_rank[rank], 0)
      if mask == 0 { continue }
      if mask != last { (last, frames) = (mask, frames_in(mask, lengths)) }
      totals[rank] += frames
    }

    @is_used[group] = false
  }
}

inline fn frames_in(mask: u64, lengths: [u32; 64]) -> Int {
  claim never panics
  claim result == weight(mask, lengths)

  var total = 0
  for slot in 0..64 {
    total += if (mask >> slot) & 1 == 1 { Int(lengths[slot]) } else { 0 }
  }

  total
}
