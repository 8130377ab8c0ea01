// The questions that go by what a shot needs, and not just by its links.

import shotgraph { Asset, Link, Pair, Shot }

import ../support/film { Film }
import ../support/nesting_model { Below, Nested, pairs_of, pairs_without_loops, woods }

test "an asset costs the frames of the shots that need it" {
  expect woods().checked().costs() == [96, 144, 144, 264, 216, 216, 72, 0, 0]
}

test "costs are exact beyond 32 bits, and on both sides of a batch of 64 shots" {
  shot_count = each(63, 64, 65, 128, 129)
  var film = Film.where_linked(shot_count, 4, (shot, asset) => asset == shot % 2)
  film.frames.fill(0xffff_ffff)
  graph = Nested { film, pairs: pairs_of([(0, 2), (1, 2), (2, 3), (0, 3)]) }.checked()
  expect graph.costs()[3] == shot_count * 0xffff_ffff
}

test "a shot needs its own assets and all that they contain, but not what contains them" {
  graph = woods().checked()
  expect graph.needed_by(0) == [0, 1, 2, 3, 4, 5] and graph.needed_by(1) == [1, 2, 3]
  expect graph.needed_by(4) == [2, 3]
}

test "a change affects all that contain it, whether or not a shot needs them" {
  graph = woods().checked()
  expect graph.affected_by([2, 5]) == [0, 1, 2, 4, 5]
  expect graph.affected_by([3]) == [0, 1, 2, 3, 4, 5, 7]
  expect graph.affected_by([8]) == [7, 8] and graph.affected_by([8, 7, 8]) == [7, 8]
  expect graph.affected_by([]).is_empty()
}

// Shot 4 has no frames, and shot 0 needs the brass by three routes.
test "a change reaches each shot that needs it once" {
  graph = woods().checked()
  expect graph.combined_cost([2, 5]) == 264 and graph.shots_to_redo([2, 5]) == [0, 1, 3, 4]
  expect graph.combined_cost([3]) == 264 and graph.shots_to_redo([3]) == [0, 1, 3, 4]
  expect graph.combined_cost([3, 3]) == 264 and graph.shots_to_redo([3, 3]) == [0, 1, 3, 4]
  expect graph.combined_cost([8]) == 0 and graph.shots_to_redo([8]).is_empty()
  expect graph.combined_cost([]) == 0 and graph.shots_to_redo([]).is_empty()
}

test "the chain is the shortest, and is empty if the shot doesn't need the asset" {
  graph = woods().checked()
  expect graph.why_needed(0, 3) == [0, 2, 3]  // It wins the tie with 4, 5, 3.
  expect graph.why_needed(1, 3) == [1, 2, 3] and graph.why_needed(3, 3) == [3]
  expect graph.why_needed(1, 0).is_empty()
}

test "a tie is settled where the chains first differ, and not nearer their end" {
  pairs = pairs_of([(0, 2), (2, 3), (3, 5), (0, 1), (1, 4), (4, 5)])
  expect Nested { film: Film.drawn(["#....."]), pairs }.checked().why_needed(0, 5) == [0, 1, 4, 5]
}

test "60 levels are quick, though they have 2^60 routes" {
  var film =
    Film.where_linked(2, 120, (shot, asset) => if shot == 0 { asset < 2 } else { asset == 61 })
  film.frames = [100, 20]
  var graph = film.compressed()
  graph.set_nesting(pairs_of(List.filled_by(59 * 4, at => (at / 2, at / 4 * 2 + 2 + at % 2))))

  expect graph.costs() == List.filled(61, 100) + List.filled(59, 120)
  expect graph.why_needed(0, 119) == List.filled_by(59, level => Asset(2 * level)) + [Asset(119)]
  expect graph.needed_by(0) == film.assets() and graph.affected_by([118, 119]) == film.assets()
  expect graph.combined_cost([119]) == 120 and graph.shots_to_redo([119]) == [0, 1]
}

test "a film that was never given a nesting answers as one with no pairs" {
  Nested { ..woods(), pairs: [] }.check(woods().film.compressed())
}

test "a shot or an asset that isn't in the film is refused, with a nesting or without" {
  graph = if each(true, false) { woods().checked() } else { woods().film.compressed() }
  expect graph.needed_by(5) fails :unknown_shot(5)
  expect graph.why_needed(5, 0) fails :unknown_shot(5)
  expect graph.why_needed(5, 9) fails :unknown_shot(5)
  expect graph.why_needed(0, 9) fails :unknown_asset(9)
  expect graph.affected_by([0, 9, 1]) fails :unknown_asset(9)
  expect graph.combined_cost([0, 9, 1]) fails :unknown_asset(9)
  expect graph.shots_to_redo([0, 9, 1]) fails :unknown_asset(9)
}

test "the first unknown asset of a change is named, and a link's shot before its asset" {
  graph = woods().checked()
  expect graph.combined_cost([0, 11, 9]) fails :unknown_asset(11)
  expect graph.shots_to_redo([0, 11, 9]) fails :unknown_asset(11)
  expect graph.affected_by([0, 11, 9]) fails :unknown_asset(11)

  var film = woods().film
  film.links.push(Link { shot: 7, asset: 12 })
  expect film.compressed() fails :unknown_shot(7)
}

type Small = Below<8>

test "any film and nesting agree with the plain version" (
  frames: [u32; 8],
  links: List<(Small, Small)>,
  levels: [u8; 8],
  pairs: List<(Small, Small)>,
  changed: List<Small>,
) {
  film = Film {
    frames: frames.list(),
    asset_count: 8,
    links: links.map(((shot, asset)) => Link { shot: Shot(shot), asset: Asset(asset) }),
  }

  nested = Nested { film, pairs: pairs_without_loops(pairs, levels) }
  nested.check_change(nested.checked(), changed.map(asset => Asset(asset)))
}

// Of the eight assets, each is in 30 more or contains those. The search from the other side then
// ends first.
test "the chain is the same whichever side is the smaller" (
  linked: List<Small>,
  levels: [u8; 8],
  pairs: List<(Small, Small)>,
  is_crowded_above: Bool,
) {
  film = Film.where_linked(1, 38, (_, asset) => linked.any(each => each == asset))
  crowd = List.filled_by(8 * 30, at => {
    if is_crowded_above { (8 + at / 8, at % 8) } else { (at % 8, 8 + at / 8) }
  })

  nested = Nested { film, pairs: pairs_without_loops(pairs, levels) + pairs_of(crowd) }
  var graph = film.compressed()
  graph.set_nesting(nested.pairs)
  for asset in film.assets()[..8] {
    expect graph.why_needed(0, asset) == nested.why_needed(0, asset)
  }
}
