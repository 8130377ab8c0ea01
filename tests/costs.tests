import shotgraph { Asset, Link, Shot }

import ../support/film { Film }
import ../support/link_model { check_change, checked }

// Shots 0, 1 and 3 share a bundle. The shots are 1, 10, 100 and 1,000 frames long.
fn small_film() -> Film {
  Film.drawn([
    "##.#..",
    "####..",
    "....#.",
    "##.##.",
  ])
}

test "an asset costs the frames of its shots, whether they're bundled or loose" {
  graph = checked(small_film())
  expect graph.bundle_count() == 1
  expect graph.costs() == [1011, 1011, 10, 1011, 1100, 0]
}

test "costs are exact beyond 32 bits" {
  var film = Film.where_linked(5, 3, (_, _) => true)
  film.frames.fill(0xffff_ffff)
  graph = checked(film)
  expect graph.costs() == List.filled(3, 5 * 0xffff_ffff)
  expect graph.combined_cost([0, 1, 2]) == 5 * 0xffff_ffff
}

test "a shot that several changed assets touch counts once" {
  graph = small_film().compressed()
  expect graph.combined_cost([0, 1, 3]) == 1011  // Three times through one bundle.
  expect graph.combined_cost([0, 4]) == 1111     // Through a bundle and then a loose link.
  expect graph.combined_cost([4, 0]) == 1111     // The other way round.
  expect graph.combined_cost([2, 2]) == 10       // One asset, named twice.
  expect graph.shots_to_redo([4, 2, 4]) == [1, 2, 3]
}

test "a shot that's in two bundles counts once" {
  graph = checked(Film.drawn(["###...", "###...", "######", "...###", "...###"]))
  expect graph.bundle_count() == 2
  expect graph.combined_cost([0, 5]) == 11111
}

test "changing nothing, or an asset that no shot uses, costs nothing" {
  graph = small_film().compressed()
  expect graph.combined_cost([]) == 0 and graph.shots_to_redo([]).is_empty()
  expect graph.combined_cost([5]) == 0 and graph.shots_to_redo([5]).is_empty()
}

test "a shot with no frames still has to be redone" {
  var film = small_film()
  film.frames[1] = 0
  graph = checked(film)
  expect graph.combined_cost([2]) == 0 and graph.shots_to_redo([2]) == [1]
}

test "a small change to a large film is exact beyond 32 bits, and lists a shot with no frames" {
  links = List.filled_by(100_000, shot => Link { shot: Shot(shot), asset: Asset(shot) })
  var film = Film { frames: List.filled(100_000, u32(0xffff_ffff)), asset_count: 100_000, links }
  film.frames[5] = 0
  graph = film.compressed()
  expect graph.combined_cost([99_999, 5, 0, 5]) == 8_589_934_590
  expect graph.shots_to_redo([99_999, 5, 0, 5]) == [0, 5, 99_999]
  expect graph.combined_cost([5]) == 0 and graph.shots_to_redo([5]) == [5]
}

test "a change to an asset that isn't in the film is refused" {
  graph = small_film().compressed()
  expect graph.combined_cost([0, 6]) fails :unknown_asset(6)
  expect graph.shots_to_redo([0, 6]) fails :unknown_asset(6)
  expect graph.combined_cost([0, 6, 1]) fails :unknown_asset(6)
  expect graph.shots_to_redo([0, 6, 1]) fails :unknown_asset(6)
}

test "any change agrees with the plain version" (blocks: [(u8, u8); 3], picks: List<u8>) {
  film = Film.where_linked(8, 8, (shot, asset) => {
    blocks.any(((shots, assets)) => (shots >> shot) & (assets >> asset) & 1 == 1)
  })

  check_change(film, film.compressed(), picks.map(pick => Asset(pick % 8)))
}
