// A block's shots each have a bit for every bundle, in whole words. So its 65th bundle adds a word
// to each of them, and has to pay for that.

import random
import shotgraph { Asset, Bundle, Shot }

import ../support/film { Film }
import ../support/link_model { check_size, checked }

// Its first 488 assets make a block of just 64 bundles. Each of `gaps` adds an asset that's used by
// every shot except that one and the next.
fn full_block_with(gaps: [Int]) -> Film {
  var film = Film.where_linked(64, 488 + gaps.size, (shot, asset) => {
    if asset < 488 { return asset >= 448 or shot != asset / 8 }
    not gaps[asset - 488] <= shot <= gaps[asset - 488] + 1
  })

  film.frames.fill(24)
  film
}

test "a block is no larger for having one or two small bundles to spare" {
  (gaps, link_count, most_bytes) = each(
    (List<Int>(), 30_784, 15_376),
    (List.filled(2, 0), 30_908, 15_488),
    (List.filled(2, 0) + [8, 8], 31_032, 15_600),
    (List.filled(13, 0), 31_590, 16_104),
  )

  film = full_block_with(gaps)
  graph = film.compressed()
  check_size(film, graph)
  expect graph.link_count == link_count and graph.byte_size() <= most_bytes
}

test "a bundle that pays for its padding is still made" {
  (added, link_count, most_bytes) = each((14, 31_652, 16_132), (20, 32_024, 16_204))
  graph = full_block_with(List.filled(added, 0)).compressed()
  expect graph.link_count == link_count and graph.byte_size() <= most_bytes

  assets = List.filled_by(added, number => Asset(488 + number))
  expect graph.bundles().has(Bundle { shots: [2, 3, 4, 5, 6, 7], assets })
}

test "links that are left loose for their padding give the same answers" {
  set_time_limit(120s)
  graph = checked(full_block_with([0, 0]))
  expect graph.shots_of(489) == List.filled_by(62, number => Shot(2 + number))
  expect graph.assets_of(0) == List.filled_by(480, number => Asset(8 + number))
  expect graph.costs()[489] == 1_488 and graph.combined_cost([488, 489]) == 1_488
  expect graph.combined_cost([0, 489]) == 1_512 and graph.combined_cost([448, 489]) == 1_536
}

// Here 56 bundles tie for saving least.
test "the order of the links and their repeats don't change which are left loose" {
  var rng = random.new(1), film = full_block_with(List.filled(14, 0))
  bundles = film.compressed().bundles()
  film.links.append(rng.sample(film.links, 500))
  rng.shuffle(edit film.links)
  expect film.compressed().bundles() == bundles
}
