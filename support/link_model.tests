// The plain version that small films are compared with. It only ever searches the list of links.

import shotgraph { Asset, Graph, Link, Shot }
import sim

import ./film { Film }

pub fn assets_of(film: Film, shot: Shot) -> List<Asset> {
  Set.of(film.links.filter(link => link.shot == shot).map(link => link.asset)).keys().sorted()
}

pub fn shots_of(film: Film, asset: Asset) -> List<Shot> {
  Set.of(film.links.filter(link => link.asset == asset).map(link => link.shot)).keys().sorted()
}

pub fn shots_to_redo(film: Film, changed: [Asset]) -> List<Shot> {
  Set.of(film.links.filter(link => changed.has(link.asset)).map(link => link.shot)).keys().sorted()
}

pub fn cost(film: Film, changed: [Asset]) -> Int {
  shots_to_redo(film, changed).sum(shot => Int(film.frames[Int(shot)]))
}

// Compresses the film, and compares all that the graph can say with the plain version.
pub fn checked(film: Film) -> Graph {
  graph = film.compressed()
  expect graph.shot_count() == film.frames.size and graph.asset_count() == film.asset_count
  check_lists(film, graph)
  check_bundles(film, graph)
  check_size(film, graph)
  check_costs(film, graph)
  graph
}

pub fn check_lists(film: Film, graph: Graph) {
  for shot in film.shots() {
    var visited = List<Asset>()
    graph.each_asset(shot, asset => visited.push(asset))
    expected = assets_of(film, shot)
    expect graph.assets_of(shot) == expected and visited.sorted() == expected
  }

  for asset in film.assets() {
    var visited = List<Shot>()
    graph.each_shot(asset, shot => visited.push(shot))
    expected = shots_of(film, asset)
    expect graph.shots_of(asset) == expected and visited.sorted() == expected
  }
}

// Each bundle has only real links that no other bundle has, and makes the lists smaller.
fn check_bundles(film: Film, graph: Graph) {
  var loose = Set.of(film.links), saved = 0
  expect graph.link_count == loose.size

  // In each direction there's a 4-byte word for each link, each row's start and the last row's end.
  plain_size = 4 * (2 * loose.size + film.frames.size + film.asset_count + 2)
  for bundle in graph.bundles() {
    expect bundle.shots.is_sorted() and bundle.assets.is_sorted()
    for shot in bundle.shots {
      for asset in bundle.assets { expect loose.swap_remove(Link { shot, asset }) }
    }

    (shots, assets) = (bundle.shots.size, bundle.assets.size)
    saving = 8 * shots * assets - 8 * (shots + assets + 1)
    expect saving > 0
    saved += saving
  }

  expect graph.plain_byte_size() == plain_size and graph.byte_size() <= plain_size

  // A film this small has no blocks, so its bundles are lists. With no links, its assets have no
  // rows.
  if film.asset_count < 128 {
    expect graph.byte_size()
      == plain_size - if film.links.is_empty() { 4 * film.asset_count } else { saved }
  }
}

// A copy of the graph asks the heap for just what byte_size says, and for the frames and the costs.
pub fn check_size(film: Film, graph: Graph) {
  reported = graph.byte_size() + 4 * film.frames.size + 8 * film.asset_count
  unreported = bytes_to_copy(graph) - reported

  // A list is never given less than 16 bytes, and a small graph has up to seven such lists.
  expect 0 <= unreported <= 7 * 16
}

pub fn bytes_to_copy(graph: Graph) -> Int {
  var copies = List<Graph>()
  copies.reserve_exact(1)
  sim.bytes_allocated(() => copies.push(copy graph))
}

fn check_costs(film: Film, graph: Graph) {
  expect graph.costs() == film.assets().map(asset => cost(film, [asset]))
  for step in 1..=3 {
    changed = film.assets().filter(asset => Int(asset) % step == 0)
    check_change(film, graph, changed)
  }
}

pub fn check_change(film: Film, graph: Graph, changed: [Asset]) {
  expect graph.combined_cost(changed) == cost(film, changed)
  expect graph.shots_to_redo(changed) == shots_to_redo(film, changed)
}
