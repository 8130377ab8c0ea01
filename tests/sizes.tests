// What a graph really takes in memory, against what it says and what plain lists would take.

import random
import shotgraph { Asset, Link, Shot }

import ./model { Film }

// Each shot has an asset of its own, but the first 16 share 200 instead, and each leaves out 3%.
fn one_sequence_among(shot_count: Size) -> Film {
  var rng = random.new(1), links = List<Link>()
  for shot in 0..16 {
    for asset in 0..200 {
      if not rng.chance(0.03) { links.push(Link { shot: Shot(shot), asset: Asset(asset) }) }
    }
  }

  for shot in 16..shot_count {
    links.push(Link { shot: Shot(shot), asset: Asset(184 + shot) })
  }

  Film { frames: List.filled(shot_count, u32(24)), asset_count: 184 + shot_count, links }
}

// A block saves about 20 KB here, and the tables that lead to it take 8 bytes a shot.
test "a small sequence never makes a film larger than its plain lists" {
  set_time_limit(120s)
  film = one_sequence_among(each(16, 1_000, 2_000, 2_500, 3_000, 10_000))
  graph = film.compressed()
  film.check_size(graph)
  expect graph.bundle_count() > 0 and graph.byte_size() < graph.plain_byte_size()
}

// A sequence of 16 shots, in a film that has this many assets besides. `extra` is more links, whose
// assets are numbered from the first of those.
fn one_sequence_with(other_assets: Size, extra: [(Int, Int)]) -> Film {
  var film = one_sequence_among(16)
  for (shot, asset) in extra {
    film.links.push(Link { shot: Shot(shot), asset: Asset(film.asset_count + asset) })
  }

  film.asset_count += other_assets
  film
}

test "three props that three shots share take no more space than nine that they don't" {
  shared = one_sequence_with(2_000, List.filled_by(9, link => (link / 3, link % 3)))
  unshared = one_sequence_with(2_000, List.filled_by(9, link => (link / 3, link)))
  expect shared.compressed().byte_size() <= unshared.compressed().byte_size()
}
