// Films that are large and regular enough to have blocks, compared with the plain version.

import random
import shotgraph { Asset }

import ../support/film { two_sequences }
import ../support/link_model { check_change, checked }

test "every answer about two sequences" {
  set_time_limit(120s)
  _ = checked(two_sequences(each(9, 17), each(false, true), 1))
}

// With many shots that use nothing, a few to redo are sorted and not flagged. With very many, a
// small change's shots are gathered asset by asset.
test "changes of every size agree with the plain version" {
  set_time_limit(120s)
  var rng = random.new(1), film = two_sequences(9, each(false, true), 1)
  film.frames.grow_to(each(19, 700, 100_000), 1)
  graph = film.compressed()
  for size in 0..50 {
    // The first 280 assets are nearly all in the blocks alone.
    for limit in [280, 310] {
      check_change(film, graph, List.filled_by(size, _ => Asset(rng.below(limit))))
    }
  }
}

test "a chain starts at any kind of link, whether it's in a block, in a bundle or loose" {
  film = two_sequences(9, each(false, true), 1)
  graph = film.compressed()
  for shot in film.shots() {
    linked = Set.of(link_model.assets_of(film, shot))
    for asset in film.assets() {
      expect graph.why_needed(shot, asset) == if linked.has(asset) { [asset] } else { [] }
    }
  }
}

test "their costs are exact beyond 32 bits" {
  var film = two_sequences(9, false, 1)
  film.frames.fill(0xffff_ffff)
  graph = film.compressed()
  expect graph.costs()[0] == link_model.cost(film, [0]) and graph.costs()[0] > 1 << 35
  check_change(film, graph, [0, 1, 2])
}

test "the order of their links and repeats don't change the bundles" {
  var rng = random.new(1), film = two_sequences(12, true, each(1..=4))
  graph = film.compressed()
  film.links.append(rng.sample(film.links, 500))
  rng.shuffle(edit film.links)
  if each(false, true) { film.links.sort_by_int(link => -Int(link.shot)) }

  again = film.compressed()
  expect again.bundles() == graph.bundles() and again.link_count == graph.link_count
}

test "the first link that's beyond the film is the one that's reported" {
  var film = two_sequences(9, false, 1)
  film.links[700].asset = 310
  film.links[900].shot = 19
  expect film.compressed() fails :unknown_asset(310)
  film.links[500].shot = 20
  expect film.compressed() fails :unknown_shot(20)
}
