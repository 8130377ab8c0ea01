import random
import shotgraph { Bundle }

import ../support/film { Film }
import ../support/link_model { checked }

test "shots that share assets get a bundle, and keep their other links" {
  graph = checked(Film.drawn([
    "##.#.",
    "####.",
    "....#",
    "##.##",
  ]))

  expect graph.bundles() == [Bundle { shots: [0, 1, 3], assets: [0, 1, 3] }]
}

// Two by three is the tie: six words as a bundle, and six as loose links.
test "a full block is bundled exactly when that saves space" {
  (shots, assets) = (each(1..=6), each(1..=6))
  graph = checked(Film.where_linked(shots, assets, (_, _) => true))
  is_too_small = min(shots, assets) == 1 or shots + assets <= 5
  expect graph.bundle_count() == if is_too_small { 0 } else { 1 }
}

test "a film in which nothing is shared takes no more space than its plain lists" {
  graph = checked(Film.where_linked(9, 9, (shot, asset) => shot == asset))
  expect graph.bundle_count() == 0 and graph.byte_size() == graph.plain_byte_size()
}

test "separate blocks are each found whole, however their numbers are mixed" {
  graph = checked(Film.where_linked(21, 28, (shot, asset) => shot % 7 == asset % 7))
  expect graph.bundle_count() == 7
  expect graph.bundles().all(bundle => bundle.shots.size == 3 and bundle.assets.size == 4)
}

// Each of the first 12 shots lacks a different asset, so no two assets have the same shots.
test "shots that use nearly the same assets share a bundle of all of them" {
  graph = checked(Film.where_linked(40, 12, (shot, asset) => shot != asset))
  expect graph.bundles().any(bundle => bundle.shots.size == 28 and bundle.assets.size == 12)
}

test "hundreds of shots that each lack a few assets compress several times over" {
  var rng = random.new(1)
  graph = Film.where_linked(300, 100, (_, _) => not rng.chance(0.02)).compressed()
  expect graph.byte_size() * 6 < graph.plain_byte_size()
}

test "the order of the links and their repeats don't change the bundles" (seed: u8) {
  var rng = random.new(seed)
  var film = Film.where_linked(20, 20, (_, _) => rng.chance(0.9))
  bundles = film.compressed().bundles()
  film.links.append(rng.sample(film.links, 20))
  rng.shuffle(edit film.links)
  expect film.compressed().bundles() == bundles
}

test "every film of three shots and four assets" {
  for bits in 0..1 << 12 {
    _ = checked(Film.where_linked(3, 4, (shot, asset) => (bits >> (4 * shot + asset)) & 1 == 1))
  }
}

// A block is the shots and the assets whose bits are set. Each flip adds a link or takes one away.
test "overlapping blocks with holes in them" (blocks: [(u16, u16); 3], flips: List<u8>) {
  film = Film.where_linked(16, 16, (shot, asset) => {
    is_in_block = blocks.any(((shots, assets)) => (shots >> shot) & (assets >> asset) & 1 == 1)
    is_in_block != flips.has(u8(16 * shot + asset))
  })

  _ = checked(film)
}
