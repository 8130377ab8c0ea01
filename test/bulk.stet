// A question's time mustn't grow with a part of the film that it has no need to read. This draws a
// small film, adds bulk of each kind to it, and asks about the small part. With 30 times the bulk,
// the answers have to be the same, and take less than 5 times as long.

import random
import shotgraph { Asset, Graph, Link, Pair, Shot }

import ../support/film { Film }
import ../support/mismatch { check }

// Bulk adds to what the small film's shots need, to what contains its assets, to the shots that use
// them, or to none of those.
type Place = needed | containing | using | elsewhere

table Bulk       | place: Place {
  loose_assets   | :needed
  bundled_assets | :needed
  block_assets   | :needed
  contents       | :needed
  depth          | :needed
  containers     | :containing
  height         | :containing
  loose_shots    | :using
  bundled_shots  | :using
  block_shots    | :using
  other_shots    | :elsewhere
  other_bundles  | :elsewhere
  other_blocks   | :elsewhere
}

data Draft { rng: random.Rng, film: Film, pairs: List<Pair> = [] }

const small_shots: List<Shot> = List.filled_by(8, shot => Shot(shot))
const small_assets: List<Asset> = List.filled_by(8, asset => Asset(asset))

fn main() {
  var rng = random.new(1)
  for seed, first in Bulk.all {
    others = Bulk.all.filter(other => other != first and not may_slow_a_chain([first, other]))
    check_growth(seed, [first])
    check_growth(seed, [first] + rng.sample(others, 1))
  }

  // The small film's own links are then all in a block too.
  check_growth(0, [:block_assets, :other_blocks])
}

// README.md gives these two exceptions.
fn may_slow_a_chain(bulk: [Bulk]) -> Bool {
  (bulk.any(each => each.place is :needed) and bulk.any(each => each.place is :containing))
    or (bulk.has(:bundled_assets) and bulk.has(:bundled_shots))
}

fn all_chains(graph: Graph) -> List<List<Asset>> {
  small_shots.flat_map(shot => small_assets.map(asset => graph.why_needed(shot, asset)))
}

fn may_slow_a_change(bulk: [Bulk]) -> Bool { bulk.any(each => each.place is :containing | :using) }

fn all_changes(graph: Graph) -> List<(Int, List<Shot>)> {
  small_assets.flat_map(first => small_assets.map(second => {
    (graph.combined_cost([first, second]), graph.shots_to_redo([first, second]))
  }))
}

fn check_growth(seed: Int, bulk: [Bulk]) {
  graphs = [drawn(seed, [], 0), drawn(seed, bulk, 2_000), drawn(seed, bulk, 60_000)]
  compare(bulk, graphs, all_chains)
  if not may_slow_a_change(bulk) { compare(bulk, graphs, all_changes) }
}

// The graphs have no bulk, some, and 30 times as much.
fn compare<T: Equal + Owned, E>(bulk: [Bulk], graphs: [Graph], ask: fn(Graph) -> T fails E) {
  expected = ask(graphs[0])

  // The best of many turns leaves out whatever else the machine is doing.
  var best = [1h, 1h]
  for turn in 0..100 {
    start = Clock.monotonic()
    answers = ask(graphs[1 + turn % 2])
    best[turn % 2] = min(best[turn % 2], Clock.monotonic() - start)
    check(answers == expected, "the answers with {bulk}")
  }

  check(best[1] < best[0] * 5, "the time with {bulk} grew from {best[0]} to {best[1]}")
}

fn drawn(seed: Int, bulk: [Bulk], size: Size) -> Graph {
  film = Film { frames: List.filled(8, u32(50)), asset_count: 8, links: [] }
  var draft = Draft { rng: random.new(seed), film }
  for asset in small_assets {
    draft.link(small_shots.filter(_ => draft.rng.chance(0.2)), [asset])
    draft.nest(small_assets.filter(outer => outer < asset and draft.rng.chance(0.3)), [asset])
  }

  for kind in bulk { draft.add(kind, size) }
  var graph = draft.film.compressed()
  graph.set_nesting(draft.pairs)
  graph
}

fn Draft.add(edit self, kind: Bulk, size: Size) {
  match kind {
    :loose_assets => for shot in small_shots { @link([shot], @new_assets(size)) }
    :bundled_assets => for at in 0..size {
      @link([small_shots[at % 8]] + @new_shots(1), @new_assets(8))
    }
    :block_assets => @link_nearly_all(small_shots, @new_assets(size))
    :contents => @nest(small_assets, @new_assets(size))
    :depth => @nest(small_assets, [@new_chain(size)[0]])
    :containers => @nest(@new_assets(size), small_assets)
    :height => @nest([@new_chain(size)[size - 1]], small_assets)
    :loose_shots => for asset in small_assets { @link(@new_shots(size), [asset]) }
    :bundled_shots => for at in 0..size {
      @link(@new_shots(8), [small_assets[at % 8]] + @new_assets(1))
    }
    :block_shots => for _ in 0..size / 16 {
      @link_nearly_all(@new_shots(8), @new_assets(130) + copy small_assets)
    }
    :other_shots => for shot in @new_shots(4 * size) { @link([shot], @new_assets(1)) }
    :other_bundles => for _ in 0..size { @link(@new_shots(3), @new_assets(3)) }
    :other_blocks => for _ in 0..size / 4 { @link_nearly_all(@new_shots(8), @new_assets(138)) }
  }
}

fn Draft.new_shots(edit self, count: Size) -> List<Shot> {
  @film.frames.grow_by(count, 50)
  List.filled_by(count, at => Shot(@film.frames.size - count + at))
}

fn Draft.new_assets(edit self, count: Size) -> List<Asset> {
  @film.asset_count += count
  List.filled_by(count, at => Asset(@film.asset_count - count + at))
}

// Each contains the next.
fn Draft.new_chain(edit self, count: Size) -> List<Asset> {
  assets = @new_assets(count)
  for at in 1..count { @nest([assets[at - 1]], [assets[at]]) }
  assets
}

fn Draft.link(edit self, shots: [Shot], assets: [Asset]) {
  for shot in shots {
    for asset in assets { @film.links.push(Link { shot, asset }) }
  }
}

// The holes make it a block.
fn Draft.link_nearly_all(edit self, shots: [Shot], assets: [Asset]) {
  for shot in shots { @link([shot], assets.filter(_ => not @rng.chance(0.03))) }
}

fn Draft.nest(edit self, containers: [Asset], contents: [Asset]) {
  for container in containers {
    for content in contents { @pairs.push(Pair { container, content }) }
  }
}
