// What `compress` is given, as the tests, the scripts and the benchmarks all hold it.

import random
import shotgraph { Asset, Graph, Link, Shot }

pub data Film { frames: List<u32>, asset_count: Size, links: List<Link> }

// Returns the links that pass the test, shot by shot. `is_linked` is given a shot and an asset.
pub fn links_where(
  shot_count: Size,
  asset_count: Size,
  is_linked: fn(Int, Int) -> Bool,
) -> List<Link> {
  var links = List<Link>()
  for shot in 0..shot_count {
    for asset in 0..asset_count {
      if is_linked(shot, asset) { links.push(Link { shot: Shot(shot), asset: Asset(asset) }) }
    }
  }

  links
}

// Shot i is 10^i frames long, for up to nine shots, so a total's digits show how often each was
// counted.
pub fn Film.where_linked(
  shot_count: Size,
  asset_count: Size,
  is_linked: fn(Int, Int) -> Bool,
) -> Film {
  frames = List.filled_by(shot_count, shot => u32(10.pow(shot % 9)))
  Film { frames, asset_count, links: links_where(shot_count, asset_count, is_linked) }
}

// Makes a film from a picture, with a row for each shot and a # for each asset that it uses.
pub fn Film.drawn(rows: [Str]) -> Film {
  Film.where_linked(rows.size, rows[0].size, (shot, asset) => rows[shot][asset] == '#')
}

// Two sequences, whose shots are either in order or mixed, and one more shot that's unlike the
// rest. Of the assets, 20 are in both sequences, 130 are in each, and the last 30 are each in a few
// shots.
pub fn two_sequences(length: Size, is_mixed: Bool, seed: Int) -> Film {
  var rng = random.new(seed)
  Film.where_linked(2 * length + 1, 310, (shot, asset) => {
    if shot == 2 * length { return rng.chance(0.1) }
    if asset >= 280 {
      return rng.chance(0.05) or (asset < 284 and shot % length < 2)
    }

    sequence = if is_mixed { shot % 2 } else { shot / length }
    (asset < 20 or asset % 2 == sequence) and not rng.chance(0.03)
  })
}

pub fn Film.compressed(self) -> Graph { shotgraph.compress(@frames, @asset_count, @links) }

pub fn Film.shots(self) -> List<Shot> { List.filled_by(@frames.size, shot => Shot(shot)) }

pub fn Film.assets(self) -> List<Asset> { List.filled_by(@asset_count, asset => Asset(asset)) }
