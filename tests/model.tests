// The plain version that the package is compared with. It only ever searches the list of links.

import shotgraph { Asset, Graph, Link, Shot }

pub data Film { frames: List<u32>, asset_count: Size, links: List<Link> }

// Makes a film from a picture, with a row for each shot and a # for each asset that it uses. Shot i
// is 10^i frames long, for up to nine shots, so a total's digits show how often each was counted.
pub fn Film.drawn(rows: [Str]) -> Film {
  Film.where_linked(rows.size, rows[0].size, (shot, asset) => rows[shot][asset] == '#')
}

pub fn Film.where_linked(
  shot_count: Size,
  asset_count: Size,
  is_linked: fn(Int, Int) -> Bool,
) -> Film {
  var links = List<Link>()
  for shot in 0..shot_count {
    for asset in 0..asset_count {
      if is_linked(shot, asset) { links.push(Link { shot: Shot(shot), asset: Asset(asset) }) }
    }
  }

  Film { frames: List.filled_by(shot_count, shot => u32(10.pow(shot % 9))), asset_count, links }
}

pub fn Film.compressed(self) -> Graph { shotgraph.compress(@frames, @asset_count, @links) }

pub fn Film.shots(self) -> List<Shot> { List.filled_by(@frames.size, shot => Shot(shot)) }

pub fn Film.assets(self) -> List<Asset> { List.filled_by(@asset_count, asset => Asset(asset)) }

pub fn Film.assets_of(self, shot: Shot) -> List<Asset> {
  Set.of(@links.filter(link => link.shot == shot).map(link => link.asset)).keys().sorted()
}

pub fn Film.shots_of(self, asset: Asset) -> List<Shot> {
  Set.of(@links.filter(link => link.asset == asset).map(link => link.shot)).keys().sorted()
}

// Compresses the film, and compares all that the graph can say with the plain version.
pub fn Film.checked(self) -> Graph {
  graph = @compressed()
  expect graph.shot_count() == @frames.size and graph.asset_count == @asset_count
  expect graph.link_count == Set.of(@links).size
  for shot in @shots() { expect graph.assets_of(shot) == @assets_of(shot) }
  for asset in @assets() { expect graph.shots_of(asset) == @shots_of(asset) }
  graph
}
