part of ranking

spec fn Ranker.unseen_count(self) -> Int { @marks.count(mark => mark is :unseen) }

// The marks and the places agree with the two lists.
spec fn Ranker.has_places(self) -> Bool {
  @places.size == @marks.size
    and (every at, visit in @path {
      visit.asset < @marks.size and @marks[visit.asset] is :on_path and @places[visit.asset] == at
    })
    and (every at, asset in @ranked {
      asset < @marks.size and @marks[asset] is :ranked and @places[asset] == at
    })
    and every asset, mark in @marks {
      place = @places[asset]
      match mark {
        :unseen => true
        :on_path => place < @path.size and @path[place].asset == asset
        :ranked => place < @ranked.size and @ranked[place] == asset
      }
    }
}

// The path is a real one, and what an asset contains is ranked before it.
spec fn Ranker.follows(self, contents: Rows) -> Bool {
  (every at in 1..@path.size { contents.times(@path[at - 1].asset, @path[at].asset) > 0 })
    and (every visit in @path {
      row = contents.row_or_empty(visit.asset)
      visit.done <= row.size
        and every at in 0..visit.done { @is_ranked_below(row[at], @ranked.size) }
    })
    and every rank, asset in @ranked {
      every inner in contents.row_or_empty(asset) { @is_ranked_below(inner, rank) }
    }
}

spec fn Ranker.is_ranked_below(self, asset: Int, limit: Int) -> Bool {
  0 <= asset < @marks.size and @marks[asset] is :ranked and @places[asset] < limit
}

spec fn Ranker.contents_left(self, contents: Rows) -> Int {
  visit = @path.last() else return 0
  max(0, contents.row_or_empty(visit.asset).size - visit.done)
}

// A step sees an asset, or leaves one, or passes one that the last on the path contains.
spec fn Ranker.is_further(self, before: Ranker, contents: Rows) -> Bool {
  @marks.size == before.marks.size
    and (every asset, mark in @marks { mark is not :unseen or before.marks[asset] is :unseen })
    and (@unseen_count(), @path.size, @contents_left(contents))
      < (before.unseen_count(), before.path.size, before.contents_left(contents))
}

// Ranks only fall along a path, so none comes back to its start.
pub proof fn rules_out_loop(ranking: Ranking, contents: Rows, asset_count: Int, assets: [Asset]) {
  require ranking.is_for(contents, asset_count)
  claim not is_loop(contents, assets)

  if is_loop(contents, assets) {
    falls_along(ranking, contents, asset_count, assets, assets.size - 1)
  }
}

proof fn falls_along(ranking: Ranking, contents: Rows, asset_count: Int, path: [Asset], at: Int) {
  require ranking.is_for(contents, asset_count), is_path(contents, path), 0 <= at < path.size
  claim (ranking.ranks.get(Int(path[at])) else 0) <= (ranking.ranks.get(Int(path[0])) else 0)

  if at > 0 { falls_along(ranking, contents, asset_count, path, at - 1) }
}
