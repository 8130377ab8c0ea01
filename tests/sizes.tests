// What a graph really takes in memory, against what it says and what plain lists would take.

import random
import shotgraph { Asset, Link, Shot }

import ../support/film { Film, links_where }
import ../support/link_model { check_size }

// Each shot has an asset of its own, but the first 16 share 200 instead, and each leaves out 3%.
fn one_sequence_among(shot_count: Size) -> Film {
  var rng = random.new(1), links = links_where(16, 200, (_, _) => not rng.chance(0.03))
  for shot in 16..shot_count {
    links.push(Link { shot: Shot(shot), asset: Asset(184 + shot) })
  }

  Film { frames: List.filled(shot_count, u32(24)), asset_count: 184 + shot_count, links }
}

// A block saves about 20 KB here, and the tables that lead to it take 8 bytes a shot.
test "a small sequence never makes a film larger than its plain lists" {
  set_time_limit(120s)
  film = one_sequence_among(each(16, 1_000, 2_000, 2_500, 3_000, 10_000))
  graph = film.compressed()
  check_size(film, graph)
  expect graph.bundle_count() > 0 and graph.byte_size() < graph.plain_byte_size()
}

// A sequence of 16 shots, in a film that has this many assets besides. `extra` is more links, whose
// assets are numbered from the first of those.
fn one_sequence_with(other_assets: Size, extra: [(Int, Int)]) -> Film {
  var film = one_sequence_among(16)
  for (shot, asset) in extra {
    film.links.push(Link { shot: Shot(shot), asset: Asset(film.asset_count + asset) })
  }

  film.asset_count += other_assets
  film
}

test "three props that three shots share take no more space than nine that they don't" {
  shared = one_sequence_with(2_000, List.filled_by(9, link => (link / 3, link % 3)))
  unshared = one_sequence_with(2_000, List.filled_by(9, link => (link / 3, link)))
  expect shared.compressed().byte_size() <= unshared.compressed().byte_size()
}

// If 12 of the 16 shots used the props, they'd join the block.
type Sharers = u8 where 1 <= it <= 11
type Props = u8 where 1 <= it <= 20

// Adds props that some of the sequence's shots share, and returns whether they got a bundle. Loose,
// each of their links would add a word in each direction.
fn bundles_props(shots: Sharers, props: Props, unused_assets: Size, has_stray_shot: Bool) -> Bool {
  var film = one_sequence_with(props + unused_assets, [])
  if has_stray_shot {
    film.frames.push(24)
    film.links.push(Link { shot: 16, asset: 0 })
  }

  before = film.compressed()
  for shot in 0..shots {
    for prop in 0..props {
      film.links.push(Link { shot: Shot(shot), asset: Asset(200 + prop) })
    }
  }

  after = film.compressed()
  saved = before.byte_size() + 8 * Int(shots) * props - after.byte_size()
  is_bundled = after.bundle_count() > before.bundle_count()
  expect if is_bundled { saved > 0 } else { saved == 0 }
  is_bundled
}

test "a bundle beside a block always makes the graph smaller" (
  shots: Sharers,
  props: Props,
  unused_assets: u8,
  has_stray_shot: Bool,
) {
  set_time_limit(120s)
  _ = bundles_props(shots, props, unused_assets, has_stray_shot)
}

// This bundle saves 188 words in each direction, which is what a table of 376 assets takes.
test "it's made as soon as it pays for the assets' table, or if another shot needs that anyway" {
  expect bundles_props(11, 20, 155, false) and not bundles_props(11, 20, 156, false)
  expect bundles_props(3, 3, 2_000, true)
}
