// Compresses sequences whose shots share a set, and differ only in a few whole characters.

import random
import shotgraph { Asset, Graph, Link, Shot }

data Mismatch { answer: Text }

fn main() {
  sizes = List.filled(8, 25)
  graph = compressed(2_000, 2_000, sizes, (shot, character) => shot % 8 != character)
  check_size("2,000 shots", graph, 200_000)
  costs = List.filled(2_000, 100_000) + List.filled(200, 87_500)
  if graph.link_count != 4_350_000 or graph.costs() != costs {
    fail Mismatch { answer: "the links or the costs" }
  }

  shorter = compressed(300, 2_000, sizes, (shot, character) => shot % 8 != character)
  check_size("300 shots", shorter, 60_000)
  for seed in 0..20 {
    var rng = random.new(seed)
    check_size("seed {seed}", compressed(300, 2_000, sizes, (_, _) => not rng.chance(0.15)), 60_000)
  }
}

fn check_size(name: Str, graph: Graph, limit: Int) {
  if graph.byte_size() > limit {
    fail Mismatch { answer: "{name} took {graph.byte_size()} bytes, and may take {limit}" }
  }
}

// The set's assets come first, and then each character's. `is_shown` is given a shot and a
// character.
fn compressed(
  shot_count: Size,
  set_size: Size,
  sizes: [Int],
  is_shown: fn(Int, Int) -> Bool,
) -> Graph {
  var links = List<Link>()
  for shot in 0..shot_count {
    for asset in 0..set_size { links.push(Link { shot: Shot(shot), asset: Asset(asset) }) }
    var first = set_size
    for character, size in sizes {
      if is_shown(shot, character) {
        for asset in first..first + size {
          links.push(Link { shot: Shot(shot), asset: Asset(asset) })
        }
      }

      first += size
    }
  }

  shotgraph.compress(List.filled(shot_count, u32(50)), set_size + sizes.sum(), links)
}
