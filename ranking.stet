// Ranks assets so that each is above all that it contains, or else finds a loop. The search is
// depth first, and keeps its path in a list, since a nesting may be millions of levels deep.

part proofs/ranking

import ./reach { is_path }
import ./rows { Rows }
import ./shotgraph { Asset, max_count }

// Asset `a` has the rank ranks[a], and assets[rank] is the asset that has that rank.
pub data Ranking { assets: List<u32>, ranks: List<u32> }

// Each asset is listed once, from the lowest. Each contains the next, and the last the first.
pub data Loop { assets: List<Asset> }

type Mark = unseen | on_path | ranked

// An asset on the path, and how many of its contents have been ranked.
data Visit { asset: u32, done: Size = 0 }

type Ranker {
  marks: List<Mark>,
  path: List<Visit> = [],
  ranked: List<u32> = [],
  // Where each asset is, in `path` or in `ranked`.
  places: List<u32>,
}
  claim @places.size == @marks.size <= max_count
  claim @path.size + @ranked.size + @unseen_count() == @marks.size
  claim @has_places()

// Row `a` of `contents` is what asset `a` contains.
pub fn rank(contents: Rows, asset_count: Size) -> Ranking fails Loop {
  proved require contents.are_below(asset_count), contents.count() <= asset_count <= max_count
  claim never panics
  claim terminates
  claim if succeeds { result.is_for(contents, asset_count) }
  claim if fails found { is_listed_loop(contents, found.assets) }

  var ranker = Ranker {
    marks: List.filled(asset_count, Mark.unseen),
    places: List.filled(asset_count, u32(0)),
  }

  for asset in 0..asset_count {
    invariant ranker.marks.size == asset_count and ranker.follows(contents)
    invariant ranker.path.is_empty() and every done in 0..asset { ranker.marks[done] is :ranked }

    if ranker.marks[asset] is not :unseen { continue }
    ranker.enter(u32(asset))
    while not ranker.path.is_empty() {
      invariant every done in 0..=asset { ranker.marks[done] is not :unseen }
      decreases (ranker.unseen_count(), ranker.path.size, ranker.contents_left(contents))

      ranker.step(contents)
    }
  }

  Ranking { assets: ranker.ranked, ranks: ranker.places }
}

fn Ranker.step(edit self, contents: Rows) fails Loop {
  proved require @path.size > 0, @follows(contents), contents.are_below(@marks.size)
  claim never panics
  claim if succeeds { @follows(contents) and @is_further(old self, contents) }
  claim if fails found { is_listed_loop(contents, found.assets) }

  depth = @path.size - 1
  Visit { asset, done } = @path[depth]
  inner = contents.row_if_any(asset).get(done) else return @leave()
  prove contents.times(asset, inner) > 0
  match @marks[inner] {
    :unseen => @enter(inner)
    :on_path => fail from_lowest(@path[@places[inner]..].map(visit => Asset(visit.asset)))
    :ranked => @path[depth].done += 1
  }
}

fn Ranker.enter(edit self, asset: u32) {
  proved require asset < @marks.size, @marks[asset] is :unseen

  (@marks[asset], @places[asset]) = (:on_path, u32(@path.size))
  @path.push(Visit { asset })
}

// Ranks the last asset on the path, now that all its contents are.
fn Ranker.leave(edit self) {
  proved require @path.size > 0

  asset = @path.remove(@path.size - 1).asset
  (@marks[asset], @places[asset]) = (:ranked, u32(@ranked.size))
  @ranked.push(asset)
}

fn from_lowest(take assets: List<Asset>) -> Loop {
  assets.rotate_left(assets.find_min_by(asset => asset) else panic("a loop has an asset"))
  Loop { assets }
}

pub spec fn Ranking.has_ranks(self, asset_count: Int) -> Bool {
  @assets.size == @ranks.size == asset_count
    and (every asset, rank in @ranks { rank < asset_count and @assets[rank] == asset })
    and (every rank, asset in @assets { asset < asset_count and @ranks[asset] == rank })
}

pub spec fn Ranking.is_for(self, contents: Rows, asset_count: Int) -> Bool {
  @has_ranks(asset_count) and every outer: Int {
    every inner: Int {
      if contents.times(outer, inner) > 0 {
        0 <= outer < asset_count and 0 <= inner < asset_count and @ranks[inner] < @ranks[outer]
      }
    }
  }
}

// Each asset contains the next, and the last contains the first.
pub spec fn is_loop(contents: Rows, assets: [Asset]) -> Bool {
  is_path(contents, assets) and contents.times(Int(assets[assets.size - 1]), Int(assets[0])) > 0
}

pub spec fn is_listed_loop(contents: Rows, assets: [Asset]) -> Bool {
  is_loop(contents, assets)
    and assets.all_distinct(asset => asset)
    and every asset in assets { assets[0] <= asset }
}
