import random

import ./runs
import ./support/film { links_where }

// Returns each block's shots and number of links, and how many links are in no block.
fn carved(
  shot_count: Size,
  asset_count: Size,
  is_linked: fn(Int, Int) -> Bool,
) -> (List<(Int, Size)>, Size) {
  links = links_where(shot_count, asset_count, is_linked)
  found = runs.find(links, shot_count, asset_count) else panic("given shot by shot")
  (carvings, rest) = carve(found, asset_count)
  blocks = carvings.map(carving => (carving.block.shots().size, carving.link_count))
  (blocks, rest.entries.size)
}

test "a block takes what its shots share, and leaves each its own asset" {
  expect carved(10, 210, (shot, asset) => {
    if asset < 200 { asset % 50 != shot } else { asset == 200 + shot }
  }) == ([(10, 1_960)], 10)
}

test "a band with too few assets is left whole to the general search" {
  expect carved(10, 127, (shot, asset) => asset % 50 != shot).0.is_empty()
  expect carved(10, 128, (shot, asset) => asset % 50 != shot) == ([(10, 1_250)], 0)
}

test "so is a band with no holes, or with holes in only a few shots" {
  expect carved(10, 200, (_, _) => true) == ([], 2_000)
  expect carved(10, 200, (shot, asset) => shot > 1 or asset > 9) == ([], 1_980)
}

test "so is a band in which some shots share much else" {
  columns = List.filled_by(200, column => u64(0x3ff) & ~(u64(1) << (column % 50)))
  expect suits_a_block(columns, 10, 100) and not suits_a_block(columns, 10, 200)
}

test "so is a band that lacks only whole characters, of four assets or more and fewer than its shots" {
  expect carved(10, 200, (shot, asset) => asset / 4 != shot % 9) == ([], 1_960)
  expect carved(10, 200, (shot, asset) => asset / 3 != shot % 9) == ([(10, 1_970)], 0)
  expect carved(10, 200, (shot, asset) => asset / 4 != shot) == ([(10, 1_960)], 0)
}

test "a band that lacks more than 32 characters is still a block" {
  expect carved(64, 400, (shot, asset) => asset / 8 != shot % 32).0.is_empty()
  expect carved(64, 400, (shot, asset) => asset / 8 != shot % 33) == ([(64, 25_088)], 0)
}

test "sequences that share assets each get their own block" {
  var rng = random.new(1)
  (blocks, _) = carved(120, 650, (shot, asset) => {
    (asset < 50 or (asset - 50) / 200 == shot % 3) and not rng.chance(0.02)
  })

  expect blocks.map(block => block.0) == [40, 40, 40]
}
