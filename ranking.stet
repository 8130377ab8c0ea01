// Ranks assets so that each is above all that it contains, or else finds a loop. The search is
// depth first, and keeps its path in a list, since a nesting may be millions of levels deep.

import ./rows { Rows }
import ./shotgraph { Asset }

// Asset `a` has the rank ranks[a], and assets[rank] is the asset that has that rank.
pub data Ranking { assets: List<u32>, ranks: List<u32> }

// Each asset is listed once, from the lowest. Each contains the next, and the last the first.
pub data Loop { assets: List<Asset> }

type Mark = unseen | on_path | ranked

// An asset on the path, and how many of its contents have been ranked.
data Visit { asset: u32, done: Size = 0 }

type Search {
  marks: List<Mark>,
  path: List<Visit> = [],
  ranked: List<u32> = [],
  // Where each asset is, in `path` or in `ranked`.
  places: List<u32>,
}

// Row `a` of `contents` is what asset `a` contains.
pub fn rank(contents: Rows, asset_count: Size) -> Ranking fails Loop {
  var search = Search {
    marks: List.filled(asset_count, Mark.unseen),
    places: List.filled(asset_count, u32(0)),
  }

  for asset in 0..asset_count {
    if search.marks[asset] is not :unseen { continue }
    search.enter(u32(asset))
    while not search.path.is_empty() { search.step(contents) }
  }

  Ranking { assets: search.ranked, ranks: search.places }
}

fn Search.step(edit self, contents: Rows) fails Loop {
  depth = @path.size - 1
  Visit { asset, done } = @path[depth]
  inner = contents.row_if_any(asset).get(done) else return @leave()
  match @marks[inner] {
    :unseen => @enter(inner)
    :on_path => fail from_lowest(@path[@places[inner]..].map(visit => Asset(visit.asset)))
    :ranked => @path[depth].done += 1
  }
}

fn Search.enter(edit self, asset: u32) {
  (@marks[asset], @places[asset]) = (:on_path, u32(@path.size))
  @path.push(Visit { asset })
}

// Ranks the last asset on the path, now that all its contents are.
fn Search.leave(edit self) {
  asset = @path.remove(@path.size - 1).asset
  (@marks[asset], @places[asset]) = (:ranked, u32(@ranked.size))
  @ranked.push(asset)
}

fn from_lowest(take assets: List<Asset>) -> Loop {
  assets.rotate_left(assets.find_min_by(asset => asset) else panic("a loop has an asset"))
  Loop { assets }
}
