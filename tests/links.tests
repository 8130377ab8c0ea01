import shotgraph { Asset, Link, Shot, compress, max_count }

import ../support/film { Film }
import ../support/link_model { checked }

test "a shot lists its assets, and an asset its shots" {
  graph = checked(Film.drawn(["#.#.", "....", ".##."]))
  expect graph.assets_of(0) == [0, 2] and graph.assets_of(1).is_empty()
  expect graph.shots_of(2) == [0, 2] and graph.shots_of(3).is_empty()
}

test "a film may have no shots, no assets or no links" {
  film = Film.where_linked(each(0, 3), each(0, 3), (_, _) => false)
  expect checked(film).link_count == 0
}

test "a repeated link counts once" {
  again = Link { shot: 0, asset: 1 }
  graph = compress([24], 2, [again, Link { shot: 0, asset: 0 }, again])
  expect graph.link_count == 2 and graph.assets_of(0) == [0, 1] and graph.shots_of(1) == [0]
}

type Small = u8 where it < 5

test "links may come in any order, with repeats" (frames: [u32; 5], pairs: List<(Small, Small)>) {
  links = pairs.map(((shot, asset)) => Link { shot: Shot(shot), asset: Asset(asset) })
  _ = checked(Film { frames: frames.list(), asset_count: 5, links })
}

test "a link to a shot or an asset that isn't in the film is refused" {
  expect compress([24], 2, [Link { shot: 1, asset: 0 }]) fails :unknown_shot(1)
  expect compress([24], 2, [Link { shot: 0, asset: 2 }]) fails :unknown_asset(2)
}

test "a film with too many assets is refused before anything is allocated" {
  expect compress([], max_count + 1, []) fails :too_large
}

// The numbers just past the end are the ones that the packed lists use for the first bundle.
test "a question about a shot or an asset that isn't in the film is refused" {
  graph = checked(Film.where_linked(4, 5, (_, _) => true))
  expect graph.assets_of(4) fails :unknown_shot(4)
  expect graph.shots_of(5) fails :unknown_asset(5)
  expect graph.each_asset(4, _ => {}) fails :unknown_shot(4)
  expect graph.each_shot(5, _ => {}) fails :unknown_asset(5)
}

test "a problem says what's wrong" {
  expect "{shotgraph.Problem.unknown_shot(7)}" == "the film has no shot 7"
  expect "{shotgraph.Problem.unknown_asset(8)}" == "the film has no asset 8"
  expect "{shotgraph.Problem.too_large}"
    == "a film can't have more than 2147483647 shots, assets or links"
}
