// The terms that the public calls' claims are written in. A caller's own claims can use them too,
// so their names are as fixed as the calls' are.

part of shotgraph

// What a call is given

// Whether the links say that the shot uses the asset.
pub spec fn is_linked(links: [Link], shot: Int, asset: Int) -> Bool {
  any link in links { Int(link.shot) == shot and Int(link.asset) == asset }
}

// Whether the pairs say that one asset directly contains the other.
pub spec fn is_paired(pairs: [Pair], outer: Int, inner: Int) -> Bool {
  any pair in pairs { Int(pair.container) == outer and Int(pair.content) == inner }
}

// They ascend by container and then by content, with no repeats.
pub spec fn are_in_order(pairs: [Pair]) -> Bool {
  every later in 0..pairs.size {
    every at in 0..later {
      pairs[at].container < pairs[later].container
        or (pairs[at].container == pairs[later].container
          and pairs[at].content < pairs[later].content)
    }
  }
}

// Each asset is paired with the next, and the last with the first.
pub spec fn is_loop(pairs: [Pair], assets: [Asset]) -> Bool {
  assets.size > 0
    and (every at in 1..assets.size { is_paired(pairs, Int(assets[at - 1]), Int(assets[at])) })
    and is_paired(pairs, Int(assets[assets.size - 1]), Int(assets[0]))
}

// There aren't too many pairs, and they only name the film's assets.
pub spec fn are_allowed(pairs: [Pair], asset_count: Int) -> Bool {
  pairs.size <= max_count and are_known(pairs, asset_count)
}

pub spec fn are_known(pairs: [Pair], asset_count: Int) -> Bool {
  every pair in pairs {
    Int(pair.container) < asset_count and Int(pair.content) < asset_count
  }
}

// What a refusal names

// It's the first asset in the pairs that isn't in the film, taking a pair's container first.
pub spec fn is_first_unknown(asset: Asset, pairs: [Pair], asset_count: Int) -> Bool {
  Int(asset) >= asset_count and any at, pair in pairs {
    are_known(pairs[..at], asset_count)
      and asset == if Int(pair.container) >= asset_count { pair.container } else { pair.content }
  }
}

// The problem names the shot or the asset that makes a link bad, and no earlier link is bad.
pub spec fn is_about_first_bad_link(
  problem: Problem,
  links: [Link],
  shot_count: Int,
  asset_count: Int,
) -> Bool {
  any at, link in links {
    runs.are_known(links[..at], shot_count, asset_count) and match problem {
      :unknown_shot(shot) => shot == link.shot and Int(shot) >= shot_count
      :unknown_asset(asset) => asset == link.asset and Int(asset) >= asset_count
      :too_large => false
    }
  }
}

// The problem names a changed asset that isn't in the film.
pub spec fn Graph.lacks_one_of(self, changed: [Asset], problem: Problem) -> Bool {
  problem is :unknown_asset(asset) and changed.has(asset) and Int(asset) >= @asset_count()
}

// What a graph says

// Whether the graph says that the shot uses the asset.
pub spec fn Graph.has_link(self, shot: Int, asset: Int) -> Bool { @times_by_shot(shot, asset) > 0 }

// Whether the graph says that one asset directly contains the other.
pub spec fn Graph.contains(self, outer: Int, inner: Int) -> Bool {
  @nesting.contents.times(outer, inner) > 0
}

// Whether one asset is the other, or contains it at any depth.
pub spec fn Graph.includes(self, outer: Int, inner: Int) -> Bool {
  leads(@nesting.contents, outer, inner)
}

// Whether the shot is linked to the asset, or to one that contains it at any depth.
pub spec fn Graph.needs(self, shot: Int, asset: Int) -> Bool {
  any own: Int { @has_link(shot, own) and @includes(own, asset) }
}

// Whether the shot needs any of the changed assets.
pub spec fn Graph.touches(self, changed: [Asset], shot: Int) -> Bool {
  any asset in changed { @needs(shot, Int(asset)) }
}

// The total frames of the shots that pass the test.
pub spec fn Graph.frames_where(self, is_counted: fn(Int) -> Bool) -> Int {
  range_list(0, @frames.size).sum(shot => if is_counted(shot) { @frames[shot] } else { 0 })
}

// It starts at an asset that's linked to the shot and ends at this one, each containing the next.
pub spec fn Graph.is_chain(self, chain: [Asset], shot: Shot, asset: Asset) -> Bool {
  chain.size > 0
    and @has_link(Int(shot), Int(chain[0]))
    and chain[chain.size - 1] == asset
    and every at in 1..chain.size { @contains(Int(chain[at - 1]), Int(chain[at])) }
}

// Whether it would, with the new asset in place of the old one.
pub spec fn Graph.would_contain(
  self,
  outer: Int,
  inner: Int,
  old_asset: Asset,
  new_asset: Asset,
) -> Bool {
  if inner == Int(new_asset) {
    @contains(outer, inner) or @contains(outer, Int(old_asset))
  } else {
    @contains(outer, inner) and inner != Int(old_asset)
  }
}

// With the new asset in place of the old one, each would contain the next, and the last the first.
pub spec fn Graph.would_loop(self, assets: [Asset], old_asset: Asset, new_asset: Asset) -> Bool {
  assets.size > 0
    and (every at in 1..assets.size {
      @would_contain(Int(assets[at - 1]), Int(assets[at]), old_asset, new_asset)
    })
    and @would_contain(Int(assets[assets.size - 1]), Int(assets[0]), old_asset, new_asset)
}

// Each bundle's lists are in order, and it has more links than it takes numbers to list.
pub spec fn are_sound(bundles: [Bundle]) -> Bool {
  every bundle in bundles {
    (shots, assets) = (bundle.shots, bundle.assets)
    is_in_order(shots)
      and is_in_order(assets)
      and shots.size * assets.size > shots.size + assets.size + 1
  }
}

// How many times the bundles imply this link.
pub spec fn times_in_bundles(bundles: [Bundle], shot: Shot, asset: Asset) -> Int {
  bundles.sum(bundle => bundle.shots.count_of(shot) * bundle.assets.count_of(asset))
}
