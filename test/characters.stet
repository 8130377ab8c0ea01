// Compresses sequences whose shots share a set, and differ only in a few whole characters.

import random
import shotgraph { Asset, Graph, Link, Shot }

import ../support/mismatch { check }

fn main() {
  check_eight_characters()
  check_any_order()
  for seed in 0..200 { check_drawn(seed) }
}

fn check_eight_characters() {
  sizes = List.filled(8, 25)
  graph = compressed(2_000, 2_000, sizes, (shot, character) => shot % 8 != character)
  check_size("2,000 shots", graph, 200_000)
  costs = List.filled(2_000, 100_000) + List.filled(200, 87_500)
  check(graph.link_count == 4_350_000 and graph.costs() == costs, "the links or the costs")

  shorter = compressed(300, 2_000, sizes, (shot, character) => shot % 8 != character)
  check_size("300 shots", shorter, 60_000)
  for seed in 0..20 {
    var rng = random.new(seed)
    check_size("seed {seed}", compressed(300, 2_000, sizes, (_, _) => not rng.chance(0.15)), 60_000)
  }
}

// The links in reverse order, and then each given again, make the same graph.
fn check_any_order() {
  links = links_of(2_000, 2_000, List.filled(8, 25), (shot, character) => shot % 8 != character)
  frames = List.filled(2_000, u32(50))
  graph = shotgraph.compress(frames, 2_200, links)
  (count, size) = (graph.bundle_count(), graph.byte_size())
  check(count == 9 and size == 76_080, "{count} bundles in {size} bytes")

  for given in [links.reversed(), links.reversed() + copy links] {
    again = shotgraph.compress(frames, 2_200, given)
    is_same = again.bundles() == graph.bundles() and again.byte_size() == size
    check(is_same, "the bundles of {given.size} links in reverse order")
  }
}

// A sequence of any proportions has to come within a tenth of what it would take with one bundle
// for the set and one for each character.
fn check_drawn(seed: Int) {
  var rng = random.new(seed)
  (shot_count, set_size) = (rng.between(12, 600), rng.between(50, 4_000))
  sizes = List.filled_by(rng.between(1, 10), _ => rng.between(5, 120))
  chances = sizes.map(_ => 0.4 * rng.float())

  var appearances = 0
  graph = compressed(shot_count, set_size, sizes, (_, character) => {
    is_shown = not rng.chance(chances[character])
    appearances += Int(is_shown)
    is_shown
  })

  // Each shot and asset has a row. In each direction, a bundle has a word for each member, and one
  // more.
  rows = shot_count + graph.asset_count()
  bundled = 4 * (rows + 2) + 8 * (rows + appearances + sizes.size + 1)
  check_size("drawn sequence {seed}", graph, bundled * 11 / 10)
}

fn check_size(name: Str, graph: Graph, limit: Int) {
  check(graph.byte_size() <= limit, "{name} took {graph.byte_size()} bytes, and may take {limit}")
}

fn compressed(
  shot_count: Size,
  set_size: Size,
  sizes: [Int],
  is_shown: fn(Int, Int) -> Bool,
) -> Graph {
  links = links_of(shot_count, set_size, sizes, is_shown)
  shotgraph.compress(List.filled(shot_count, u32(50)), set_size + sizes.sum(), links)
}

// The set's assets come first, and then each character's. `is_shown` is given a shot and a
// character.
fn links_of(
  shot_count: Size,
  set_size: Size,
  sizes: [Int],
  is_shown: fn(Int, Int) -> Bool,
) -> List<Link> {
  var links = List<Link>()
  for shot in 0..shot_count {
    for asset in 0..set_size { links.push(Link { shot: Shot(shot), asset: Asset(asset) }) }
    var first = set_size
    for character, size in sizes {
      if is_shown(shot, character) {
        for asset in first..first + size {
          links.push(Link { shot: Shot(shot), asset: Asset(asset) })
        }
      }

      first += size
    }
  }

  links
}
