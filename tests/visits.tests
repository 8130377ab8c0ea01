// A visit that fails ends each_asset or each_shot, whichever way the links are stored.

import shotgraph { Asset, Graph, Shot }

import ../support/film { Film, two_sequences }

data Stop { visits: Int }

// Fails a visit of the shot's assets, and then one of the asset's shots, when it's been called
// `last` times.
fn check_stops(graph: Graph, shot: Shot, asset: Asset, last: Int) {
  var visits = 0
  expect graph.each_asset(shot, _ => count_visit(edit visits, last)) fails Stop { visits: last }
  expect visits == last

  visits = 0
  expect graph.each_shot(asset, _ => count_visit(edit visits, last)) fails Stop { visits: last }
  expect visits == last
}

fn count_visit(edit visits: Int, last: Int) {
  visits += 1
  if visits == last { fail Stop { visits } }
}

test "visiting stops at the first failure, in a bundle that's a list" {
  check_stops(Film.where_linked(4, 5, (_, _) => true).compressed(), 0, 0, each(1, 3))
}

test "visiting stops at the first failure, in a block" {
  film = Film.where_linked(10, 200, (shot, asset) => asset % 50 != shot)
  check_stops(film.compressed(), 0, 10, each(1, 3))
}

test "visiting stops at the first failure, in a shot and an asset that are in several bundles" {
  check_stops(two_sequences(17, false, 1).compressed(), 0, 0, each(1, 3))
}
