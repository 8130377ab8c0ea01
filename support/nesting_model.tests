// The plain version of a film with a nesting. It only ever searches the lists of links and pairs.

import shotgraph { Asset, Graph, Pair, Shot }

import ./film { Film }
import ./link_model

pub data Nested { film: Film, pairs: List<Pair> }

pub fn pairs_of(numbers: [(Int, Int)]) -> List<Pair> {
  numbers.map(((container, content)) => Pair {
    container: Asset(container),
    content: Asset(content),
  })
}

// A generated number of a shot or an asset, in a film that has n of them.
pub type Below<n> = u8 where it < n

// Keeps the pairs that lead to a lower level, or to a lower asset on the same one, so that they
// can't make a loop. `levels` has each asset's, in no order.
pub fn pairs_without_loops<n>(numbers: [(Below<n>, Below<n>)], levels: [u8; n]) -> List<Pair> {
  downward = numbers.filter(((outer, inner)) => (levels[outer], outer) > (levels[inner], inner))
  pairs_of(downward.map(((outer, inner)) => (Int(outer), Int(inner))))
}

// Its assets are 0 forest, 1 cabin, 2 lantern, 3 brass, 4 fox, 5 collar, 6 owl, 7 crate and 8
// label.
pub fn woods() -> Nested {
  var film = Film.drawn(["#...#....", ".#.......", "......#..", "...##....", "..#......"])
  film.frames = [96, 48, 72, 120, 0]
  Nested { film, pairs: pairs_of([(0, 1), (0, 2), (1, 2), (2, 3), (4, 5), (5, 3), (7, 3), (7, 8)]) }
}

// These assets, and all that they contain at any depth, in ascending order.
fn Nested.beneath(self, assets: [Asset]) -> List<Asset> {
  var found = Set.of(assets)
  loop {
    size = found.size
    for pair in @pairs {
      if found.has(pair.container) { found.add(pair.content) }
    }

    if found.size == size { return found.keys().sorted() }
  }
}

fn Nested.needed_by(self, shot: Shot) -> List<Asset> { @beneath(link_model.assets_of(@film, shot)) }

fn Nested.affected_by(self, changed: [Asset]) -> List<Asset> {
  @film.assets().filter(asset => @beneath([asset]).any(inner => changed.has(inner)))
}

fn Nested.shots_to_redo(self, changed: [Asset]) -> List<Shot> {
  @film.shots().filter(shot => @needed_by(shot).any(asset => changed.has(asset)))
}

fn Nested.cost(self, changed: [Asset]) -> Int {
  @shots_to_redo(changed).sum(shot => Int(@film.frames[Int(shot)]))
}

// Tries every chain of one asset, then every chain of two, and so on.
pub fn Nested.why_needed(self, shot: Shot, asset: Asset) -> List<Asset> {
  var chains = link_model.assets_of(@film, shot).map(linked => List.filled(1, linked))
  while not chains.is_empty() {
    if chains.filter(chain => chain.last() == asset).min() is some(chain) { return chain }
    chains = chains.flat_map(chain => {
      inside = Set.of(@pairs.filter(pair => chain.last() == pair.container)).keys()
      inside.map(pair => chain + [pair.content])
    })
  }

  []
}

pub fn Nested.containers_of(self, asset: Asset) -> List<Asset> {
  @film.assets().filter(container => @pairs.has(Pair { container, content: asset }))
}

// Every asset that directly contains the old one contains the new one in its place.
pub fn Nested.replaced(self, old_asset: Asset, new_asset: Asset) -> Nested {
  kept = @pairs.filter(pair => pair.content != old_asset)
  added = @containers_of(old_asset).map(container => Pair { container, content: new_asset })
  Nested { ..self, pairs: kept + added }
}

pub fn Nested.has_loop(self) -> Bool {
  @pairs.any(pair => @beneath([pair.content]).has(pair.container))
}

pub fn Nested.check_loop(self, assets: [Asset]) {
  expect assets.first() == assets.min() and Set.of(assets).size == assets.size > 0
  for at, container in assets {
    expect @pairs.has(Pair { container, content: assets[(at + 1) % assets.size] })
  }
}

// Compresses and nests the film, and compares all that the graph can say with the plain version.
pub fn Nested.checked(self) -> Graph {
  var graph = @film.compressed()
  graph.set_nesting(@pairs)
  @check(graph)
  graph
}

pub fn Nested.check(self, graph: Graph) {
  @check_links(graph)
  @check_size(graph)
  @check_pairs(graph)
  expect graph.costs() == @film.assets().map(asset => @cost([asset]))
  for shot in @film.shots() { expect graph.needed_by(shot) == @needed_by(shot) }
  for asset in @film.assets() {
    @check_change(graph, [asset])
    for shot in @film.shots() {
      expect graph.why_needed(shot, asset) == @why_needed(shot, asset)
    }
  }
}

pub fn Nested.check_change(self, graph: Graph, changed: [Asset]) {
  expect graph.affected_by(changed) == @affected_by(changed)
  expect graph.shots_to_redo(changed) == @shots_to_redo(changed)
  expect graph.combined_cost(changed) == @cost(changed)
}

fn Nested.check_links(self, graph: Graph) {
  flat = @film.compressed()
  link_model.check_lists(@film, graph)
  expect graph.bundles() == flat.bundles() and graph.bundle_count() == flat.bundle_count()
  expect graph.shot_count() == flat.shot_count() and graph.asset_count() == flat.asset_count()
  expect graph.link_count == flat.link_count
  expect graph.byte_size() == flat.byte_size() and graph.plain_byte_size() == flat.plain_byte_size()
}

// The graph lists just these pairs, and giving them back changes nothing.
fn Nested.check_pairs(self, graph: Graph) {
  expect graph.pairs() == Set.of(@pairs).keys().sorted_by(pair => (pair.container, pair.content))

  var again = copy graph
  again.set_nesting(graph.pairs())
  expect again.pairs() == graph.pairs() and again.costs() == graph.costs()
  expect again.nesting_byte_size() == graph.nesting_byte_size()
}

fn Nested.check_size(self, graph: Graph) {
  expect graph.nesting_byte_size() <= 16 * (@film.asset_count + Set.of(@pairs).size) + 16

  // A list is never given less than 16 bytes, and a nesting has four.
  added = link_model.bytes_to_copy(graph) - link_model.bytes_to_copy(@film.compressed())
  expect (added - graph.nesting_byte_size()).abs() <= 4 * 16
}
