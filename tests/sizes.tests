// What a graph really takes in memory, against what it says and what plain lists would take.

import random
import shotgraph { Asset, Link, Shot }

import ./model { Film }

// Each shot has an asset of its own, but the first 16 share 200 instead, and each leaves out 3%.
fn one_sequence_among(shot_count: Size) -> Film {
  var rng = random.new(1), links = List<Link>()
  for shot in 0..16 {
    for asset in 0..200 {
      if not rng.chance(0.03) { links.push(Link { shot: Shot(shot), asset: Asset(asset) }) }
    }
  }

  for shot in 16..shot_count {
    links.push(Link { shot: Shot(shot), asset: Asset(184 + shot) })
  }

  Film { frames: List.filled(shot_count, u32(24)), asset_count: 184 + shot_count, links }
}

// A block saves about 20 KB here, and the tables that lead to it take 8 bytes a shot.
test "a small sequence never makes a film larger than its plain lists" {
  set_time_limit(120s)
  film = one_sequence_among(each(16, 1_000, 2_000, 2_500, 3_000, 10_000))
  graph = film.compressed()
  film.check_size(graph)
  expect graph.bundle_count() > 0 and graph.byte_size() < graph.plain_byte_size()
}
