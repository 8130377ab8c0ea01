// Compresses films of a real size and of awkward shapes, and compares every answer with plain
// lists.

import bytes
import random
import shotgraph { Asset, Graph, Link, Shot }

import ../support/film { Film, links_where }
import ../support/kits
import ../support/mismatch { Mismatch, check }
import ../support/plain { Plain }
import ../support/studio { Plan }

fn main() {
  // The last number is how many times smaller the film has to get.
  check_film("a studio's feature", studio.generate(Plan {}).film, 9)
  check_film("a shuffled one", studio.generate(Plan { is_shuffled: true }).film, 9)
  check_film("long sequences", studio.generate(Plan { sequence_count: 3, mean_shots: 300 }).film, 8)
  check_film(
    "wide shots",
    studio.generate(Plan { sequence_count: 3, mean_set_size: 5_000 }).film,
    9,
  )
  check_film("10% left out", studio.generate(Plan { dropout: 0.1, is_shuffled: true }).film, 3)
  check_film("a feature with exact kits", kits.generate(10, 0.0), 22)
  check_film("a feature", kits.generate(10, 0.02), 7)
  check_film("a series", kits.generate(50, 0.02), 7)
  check_film("sparse noise", kits.noise(200_000, 200_000, 1_000_000), 1)
  check_film("dense noise", kits.noise(1_000, 1_000, 1_000_000), 1)
  check_film("one block", shaped(1_000, 1_000, (_, _) => true), 200)
  check_film("a staircase", shaped(1_000, 1_000, (shot, asset) => asset <= shot), 20)
  check_film("a band", shaped(2_000, 2_000, (shot, asset) => (shot - asset).abs() < 100), 10)
  check_film("the widest block", shaped(8, 65_535, (shot, asset) => shot != asset % 50), 3)
  check_film("one too wide", shaped(8, 65_536, (shot, asset) => shot != asset % 50), 3)
  check_film("two shots", shaped(2, 200_000, (_, _) => true), 1)
  check_film("two assets", shaped(200_000, 2, (_, _) => true), 1)
  for seed in 0..40 { check_film("untidy film {seed}", untidy(seed), 1) }
  check_small_sequence()
}

// 100,000 shots each have an asset of their own. Letting 16 of them share 200 instead once added
// 790 KB to the graph, for the tables that lead to one block.
fn check_small_sequence() {
  var rng = random.new(1), film = shaped(16, 200, (_, _) => not rng.chance(0.03))
  (film.frames, film.asset_count) = (List.filled(100_000, u32(24)), 100_200)
  own = List.filled_by(100_000, shot => Link { shot: Shot(shot), asset: Asset(200 + shot) })
  film.links.extend(own[16..])
  check_film("a small sequence", film, 1)

  before = shotgraph.compress(film.frames, film.asset_count, own)
  after = film.compressed()
  growth = memory_size(after) - memory_size(before)
  plain_growth = after.plain_byte_size() - before.plain_byte_size()
  check(growth < plain_growth, "a small sequence: {growth} more bytes")
}

fn memory_size(graph: Graph) -> Int { bytes.memory_size(graph) else panic("can't be measured") }

// A studio's film of any proportions, with stray and repeated links, and often in no order.
fn untidy(seed: Int) -> Film {
  var rng = random.new(seed)
  var film = studio.generate(Plan {
    sequence_count: rng.between(1, 6),
    mean_shots: rng.between(3, 120),
    mean_set_size: rng.between(3, 600),
    library_size: rng.between(1, 300),
    dropout: [0.005, 0.02, 0.02, 0.05, 0.1, 0.2][rng.below(6)],
    is_shuffled: rng.chance(0.5),
    seed,
  }).film

  film.frames.grow_by([0, 5_000][rng.below(2)], 1)
  film.links.append(rng.sample(film.links, rng.below(50)))
  for _ in 0..[0, 30, 3_000][rng.below(3)] {
    (shot, asset) = (rng.below(film.frames.size), rng.below(film.asset_count))
    film.links.push(Link { shot: Shot(shot), asset: Asset(asset) })
  }

  if rng.chance(0.5) { film.links.sort_by_int(link => Int(link.shot)) }
  film
}

// Unlike those of Film.where_linked, its shots have 240 different lengths.
fn shaped(shot_count: Size, asset_count: Size, is_linked: fn(Int, Int) -> Bool) -> Film {
  links = links_where(shot_count, asset_count, is_linked)
  Film { frames: List.filled_by(shot_count, shot => u32(1 + shot % 240)), asset_count, links }
}

fn check_film(film_name: Str, input: Film, least_ratio: Int) {
  graph = input.compressed()
  if wrong_answer(graph, Plain(input)) is some(answer) {
    fail Mismatch { answer: "{film_name}: {answer}" }
  }

  (size, plain_size) = (graph.byte_size(), graph.plain_byte_size())
  check(size * least_ratio <= plain_size, "{film_name}: {size} of {plain_size} bytes")
}

fn wrong_answer(graph: Graph, expected: Plain) -> Text? {
  for shot, assets in expected.by_shot {
    var visited = List<Asset>()
    graph.each_asset(Shot(shot), asset => visited.push(asset))
    if graph.assets_of(Shot(shot)) != assets or visited.sorted() != assets {
      return "the assets of shot {shot}"
    }
  }

  for asset, shots in expected.by_asset {
    var visited = List<Shot>()
    graph.each_shot(Asset(asset), shot => visited.push(shot))
    if graph.shots_of(Asset(asset)) != shots or visited.sorted() != shots {
      return "the shots of asset {asset}"
    }
  }

  if graph.costs() != expected.costs() { return "the costs" }
  if graph.link_count != expected.by_shot.sum(assets => assets.size) { return "the link count" }

  if not has_right_bundles(graph, expected) { return "the bundles" }

  // The allocator rounds a list up by at most a quarter, and the graph has a record of its own.
  reported = graph.byte_size() + 4 * graph.shot_count() + 8 * graph.asset_count()
  if not reported <= memory_size(graph) <= reported * 5 / 4 + 1_024 { return "the byte size" }

  var rng = random.new(1)
  for size in 0..50 {
    changed = List.filled_by(size, _ => Asset(rng.below(expected.by_asset.size)))
    if graph.combined_cost(changed) != expected.combined_cost(changed) {
      return "the cost of {changed}"
    }

    if graph.shots_to_redo(changed) != expected.shots_to_redo(changed) {
      return "the shots to redo for {changed}"
    }
  }

  none
}

// Each bundle has only real links that no other has, and takes fewer numbers than those links.
fn has_right_bundles(graph: Graph, expected: Plain) -> Bool {
  var bundled = List.filled(expected.by_shot.size, List<Asset>())
  for bundle in graph.bundles() {
    (shots, assets) = (bundle.shots.size, bundle.assets.size)
    saving = 8 * (shots * assets - shots - assets - 1)
    if saving <= 0 or not bundle.shots.is_sorted() or not bundle.assets.is_sorted() { return false }
    for shot in bundle.shots { bundled[Int(shot)].extend(bundle.assets) }
  }

  for shot, edit assets in bundled {
    assets.sort()
    var at = 0
    for asset in expected.by_shot[shot] { at += Int(assets.get(at) == asset) }
    if at < assets.size { return false }
  }

  true
}
