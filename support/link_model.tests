// The plain version that small films are compared with. It only ever searches the list of links.

import random
import shotgraph { Asset, Graph, Link, Shot }
import sim

pub data Film { frames: List<u32>, asset_count: Size, links: List<Link> }

// Makes a film from a picture, with a row for each shot and a # for each asset that it uses. Shot i
// is 10^i frames long, for up to nine shots, so a total's digits show how often each was counted.
pub fn Film.drawn(rows: [Str]) -> Film {
  Film.where_linked(rows.size, rows[0].size, (shot, asset) => rows[shot][asset] == '#')
}

pub fn Film.where_linked(
  shot_count: Size,
  asset_count: Size,
  is_linked: fn(Int, Int) -> Bool,
) -> Film {
  var links = List<Link>()
  for shot in 0..shot_count {
    for asset in 0..asset_count {
      if is_linked(shot, asset) { links.push(Link { shot: Shot(shot), asset: Asset(asset) }) }
    }
  }

  Film { frames: List.filled_by(shot_count, shot => u32(10.pow(shot % 9))), asset_count, links }
}

// Two sequences, whose shots are either in order or mixed, and one more shot that's unlike the
// rest. Of the assets, 20 are in both sequences, 130 are in each, and the last 30 are each in a few
// shots.
pub fn two_sequences(length: Size, is_mixed: Bool, seed: Int) -> Film {
  var rng = random.new(seed)
  Film.where_linked(2 * length + 1, 310, (shot, asset) => {
    if shot == 2 * length { return rng.chance(0.1) }
    if asset >= 280 {
      return rng.chance(0.05) or (asset < 284 and shot % length < 2)
    }

    sequence = if is_mixed { shot % 2 } else { shot / length }
    (asset < 20 or asset % 2 == sequence) and not rng.chance(0.03)
  })
}

pub fn Film.compressed(self) -> Graph { shotgraph.compress(@frames, @asset_count, @links) }

pub fn Film.shots(self) -> List<Shot> { List.filled_by(@frames.size, shot => Shot(shot)) }

pub fn Film.assets(self) -> List<Asset> { List.filled_by(@asset_count, asset => Asset(asset)) }

pub fn Film.assets_of(self, shot: Shot) -> List<Asset> {
  Set.of(@links.filter(link => link.shot == shot).map(link => link.asset)).keys().sorted()
}

pub fn Film.shots_of(self, asset: Asset) -> List<Shot> {
  Set.of(@links.filter(link => link.asset == asset).map(link => link.shot)).keys().sorted()
}

pub fn Film.shots_to_redo(self, changed: [Asset]) -> List<Shot> {
  Set.of(@links.filter(link => changed.has(link.asset)).map(link => link.shot)).keys().sorted()
}

pub fn Film.cost(self, changed: [Asset]) -> Int {
  @shots_to_redo(changed).sum(shot => Int(@frames[Int(shot)]))
}

// Compresses the film, and compares all that the graph can say with the plain version.
pub fn Film.checked(self) -> Graph {
  graph = @compressed()
  expect graph.shot_count() == @frames.size and graph.asset_count() == @asset_count
  @check_lists(graph)
  @check_bundles(graph)
  @check_size(graph)
  @check_costs(graph)
  graph
}

pub fn Film.check_lists(self, graph: Graph) {
  for shot in @shots() {
    var visited = List<Asset>()
    graph.each_asset(shot, asset => visited.push(asset))
    expected = @assets_of(shot)
    expect graph.assets_of(shot) == expected and visited.sorted() == expected
  }

  for asset in @assets() {
    var visited = List<Shot>()
    graph.each_shot(asset, shot => visited.push(shot))
    expected = @shots_of(asset)
    expect graph.shots_of(asset) == expected and visited.sorted() == expected
  }
}

// Each bundle has only real links that no other bundle has, and makes the lists smaller.
fn Film.check_bundles(self, graph: Graph) {
  var loose = Set.of(@links), saved = 0
  expect graph.link_count == loose.size

  // In each direction there's a 4-byte word for each link, each row's start and the last row's end.
  plain_size = 4 * (2 * loose.size + @frames.size + @asset_count + 2)
  for bundle in graph.bundles() {
    expect bundle.shots.is_sorted() and bundle.assets.is_sorted()
    for shot in bundle.shots {
      for asset in bundle.assets { expect loose.swap_remove(Link { shot, asset }) }
    }

    (shots, assets) = (bundle.shots.size, bundle.assets.size)
    saving = 8 * shots * assets - 8 * (shots + assets + 1)
    expect saving > 0
    saved += saving
  }

  expect graph.plain_byte_size() == plain_size and graph.byte_size() <= plain_size

  // A film this small has no blocks, so its bundles are lists. With no links, its assets have no
  // rows.
  if @asset_count < 128 {
    expect graph.byte_size()
      == plain_size - if @links.is_empty() { 4 * @asset_count } else { saved }
  }
}

// A copy of the graph asks the heap for just what byte_size says, and for the frames and the costs.
pub fn Film.check_size(self, graph: Graph) {
  var copies = List<Graph>()
  copies.reserve_exact(1)
  allocated = sim.bytes_allocated(() => copies.push(copy graph))
  unreported = allocated - 4 * @frames.size - 8 * @asset_count - copies[0].byte_size()

  // A list is never given less than 16 bytes, and a small graph has up to seven such lists.
  expect 0 <= unreported <= 7 * 16
}

fn Film.check_costs(self, graph: Graph) {
  expect graph.costs() == @assets().map(asset => @cost([asset]))
  for step in 1..=3 {
    changed = @assets().filter(asset => Int(asset) % step == 0)
    @check_change(graph, changed)
  }
}

pub fn Film.check_change(self, graph: Graph, changed: [Asset]) {
  expect graph.combined_cost(changed) == @cost(changed)
  expect graph.shots_to_redo(changed) == @shots_to_redo(changed)
}
