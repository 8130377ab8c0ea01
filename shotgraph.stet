// Compresses which shots use which assets into shared bundles, and totals the cost of a change
// directly on the compressed graph.

pub module

import ./rows { Rows }

// Shots and assets are each numbered from 0.
pub type Shot = distinct u32
pub type Asset = distinct u32

// Says that a shot uses an asset.
pub data Link { shot: Shot, asset: Asset }

// The most shots that a film can have, and likewise the most assets and the most links. It keeps
// every number in the packed lists within 32 bits, and every total of frames within an Int.
pub const max_count = (1 << 31) - 1

pub type Problem = unknown_shot(Shot) | unknown_asset(Asset) | too_large

Problem is Shown {
  fn text(self) -> Text {
    match self {
      :unknown_shot(shot) => "the film has no shot {shot}"
      :unknown_asset(asset) => "the film has no asset {asset}"
      :too_large => "a film can't have more than {max_count} shots, assets or links"
    }
  }
}

// A film's links. It never changes once it's made.
pub type Graph {
  frames: List<u32>,
  pub readonly asset_count: Size,
  pub readonly link_count: Size,
  by_shot: Rows,
  by_asset: Rows,
}

// Makes the graph of a film in which shot i is frames[i] long. The links may come in any order, and
// one that's repeated counts once.
pub fn compress(frames: [u32], asset_count: Size, links: [Link]) -> Graph fails Problem {
  check_film(frames.size, asset_count, links)

  // Transposing sorts each row, which brings a repeated link next to its first.
  var by_asset = Rows
    .grouped(links, frames.size, link => u32(link.shot), link => u32(link.asset))
    .transposed(asset_count)
  by_asset.dedup()

  Graph {
    frames: copy frames,
    asset_count,
    link_count: by_asset.entries.size,
    by_shot: by_asset.transposed(frames.size),
    by_asset,
  }
}

fn check_film(shot_count: Size, asset_count: Size, links: [Link]) fails Problem {
  if shot_count > max_count or asset_count > max_count or links.size > max_count { fail :too_large }
  for link in links {
    if Int(link.shot) >= shot_count { fail :unknown_shot(link.shot) }
    if Int(link.asset) >= asset_count { fail :unknown_asset(link.asset) }
  }
}

pub fn Graph.shot_count(self) -> Size { @frames.size }

// The bytes that the packed lists take, in both directions.
pub fn Graph.byte_size(self) -> Int { @by_shot.byte_size() + @by_asset.byte_size() }

// Returns a shot's assets, in ascending order.
pub fn Graph.assets_of(self, shot: Shot) -> List<Asset> fails Problem {
  @by_shot.row(@shot_index(shot)).map(asset => Asset(asset))
}

// Returns the shots that use an asset, in ascending order.
pub fn Graph.shots_of(self, asset: Asset) -> List<Shot> fails Problem {
  @by_asset.row(@asset_index(asset)).map(shot => Shot(shot))
}

fn Graph.shot_index(self, shot: Shot) -> Size fails Problem {
  if Int(shot) >= @shot_count() { fail :unknown_shot(shot) }
  Int(shot)
}

fn Graph.asset_index(self, asset: Asset) -> Size fails Problem {
  if Int(asset) >= @asset_count { fail :unknown_asset(asset) }
  Int(asset)
}
