// Adjacency lists with no bundles, as the speed to beat and the answers to match on large films.

import shotgraph { Asset, Shot }

import ./film { Film }

pub data Plain { frames: List<u32>, by_shot: List<List<Asset>>, by_asset: List<List<Shot>> }

pub fn Plain.new(film: Film) -> Plain {
  var by_shot = List.filled(film.frames.size, List<Asset>())
  for link in film.links { by_shot[Int(link.shot)].push(link.asset) }

  var by_asset = List.filled(film.asset_count, List<Shot>())
  for shot, edit assets in by_shot {
    assets.sort()
    assets.dedup()
    for asset in assets { by_asset[Int(asset)].push(Shot(shot)) }
  }

  Plain { frames: film.frames, by_shot, by_asset }
}

pub fn Plain.costs(self) -> List<Int> {
  @by_asset.map(shots => shots.sum(shot => Int(@frames[Int(shot)])))
}

pub fn Plain.combined_cost(self, changed: [Asset]) -> Int {
  var to_redo = List.filled(@frames.size, u32(0))
  for asset in changed {
    for shot in @by_asset[Int(asset)] { to_redo[Int(shot)] = @frames[Int(shot)] }
  }

  to_redo.sum(frames => Int(frames))
}

pub fn Plain.shots_to_redo(self, changed: [Asset]) -> List<Shot> {
  var shots = List<Shot>()
  for asset in changed { shots.extend(@by_asset[Int(asset)]) }
  shots.sort()
  shots.dedup()
  shots
}
