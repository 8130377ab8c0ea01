// Works out every asset's cost under a nesting. A container's cost can't just be added to its
// contents', since a shot may reach an asset by several routes. So the shots are taken in batches
// of 64, as the bits of a mask, and each asset passes its mask down to its contents, highest rank
// first.

import ./ranking { Ranking }
import ./rows { Rows }
import ./shotgraph { Graph, Shot }

// For each rank, those of a batch's shots that are known to need its asset.
type Masks {
  by_rank: List<u64>,
  // Whether each group of 64 ranks has any. A batch often needs little of a large film.
  is_used: List<Bool>,
}

// Returns, for each asset, the frames of the shots that need it.
pub fn costs(graph: Graph, frames: [u32], contents: Rows, ranking: Ranking) -> List<Int> {
  count = ranking.assets.size
  var totals = List.filled(count, 0)
  var masks = Masks {
    by_rank: List.filled(count, u64(0)),
    is_used: List.filled(count.ceil_div(64), false),
  }

  for batch in 0..frames.size.ceil_div(64) {
    first = 64 * batch
    var lengths = [u32(0); 64]
    for slot in 0..min(64, frames.size - first) {
      lengths[slot] = frames[first + slot]
      assets = graph.assets_of(Shot(first + slot)) catch _ { panic("the shot is in the film") }
      for asset in assets { masks.add(ranking.ranks[Int(asset)], u64(1) << slot) }
    }

    masks.pass_down(contents, ranking)
    masks.drain_into(edit totals, lengths)
  }

  ranking.ranks.map(rank => totals[rank])
}

inline fn Masks.add(edit self, rank: u32, mask: u64) {
  @by_rank[rank] |= mask
  @is_used[rank / 64] = true
}

// An asset's mask is complete by the time that it's read, since its containers all rank higher.
fn Masks.pass_down(edit self, contents: Rows, ranking: Ranking) {
  for group in reverse 0..@is_used.size {
    if not @is_used[group] { continue }
    for rank in reverse 64 * group..min(64 * group + 64, @by_rank.size) {
      mask = @by_rank[rank]
      if mask == 0 { continue }
      for inner in contents.row_if_any(ranking.assets[rank]) { @add(ranking.ranks[inner], mask) }
    }
  }
}

// Adds each mask's frames to its rank's total, and empties it for the next batch.
simd fn Masks.drain_into(edit self, edit totals: [Int], lengths: [u32; 64]) {
  for group in 0..@is_used.size {
    if not @is_used[group] { continue }
    for rank in 64 * group..min(64 * group + 64, @by_rank.size) {
      mask = replace(edit @by_rank[rank], 0)
      if mask != 0 { totals[rank] += frames_in(mask, lengths) }
    }

    @is_used[group] = false
  }
}

inline fn frames_in(mask: u64, lengths: [u32; 64]) -> Int {
  var total = 0
  for slot in 0..64 {
    total += if (mask >> slot) & 1 == 1 { Int(lengths[slot]) } else { 0 }
  }

  total
}
