// Where each shot is among a film's blocks.

import ./block { Block }
import ./carve { Carving, are_apart, blocks_of, times_carved }
import ./lists { grid_total, index_of, occurrences }

// In place of the place of a shot that's in no block.
pub const nowhere: u32 = 0xffff_ffff

// Returns, for each shot, 64 times its block plus its slot.
pub fn find_places(carvings: [Carving], shot_count: Size) -> List<u32> {
  proved require are_apart(carvings, shot_count)
  claim result.size == shot_count and are_places(result, blocks_of(carvings))

  var places = List.filled(shot_count, nowhere)
  for number, carving in carvings {
    invariant places.size == shot_count and are_places(places, blocks_of(carvings[..number]))
    invariant every shot, place in places {
      place == nowhere or times_carved(carvings[..number], shot) > 0
    }

    shots = carving.block.shots()
    prove carvings == carvings[..number] + [carving] + carvings[number + 1..]
    prove every shot in shots { shot < shot_count and places[shot] == nowhere } by {
      prove occurrences(shots, shot) > 0
        and times_carved(carvings[number + 1..], shot) >= 0
        and times_carved(carvings[..number], shot) >= 0
      prove times_carved(carvings, shot) >= times_carved(carvings[..number], shot) + 1
    }

    spec before = places
    proof lists.finds_each(shots)
    for slot, next in shots {
      invariant places.size == shot_count
      invariant every shot, place in places {
        place
          == if 0 <= index_of(shots, shot) < slot {
            64 * number + index_of(shots, shot)
          } else {
            before[shot]
          }
      }

      places[next] = u32(64 * number + slot)
    }

    prove blocks_of(carvings[..number + 1]) == blocks_of(carvings[..number]) + [carving.block]
  }

  places
}

// The places and the blocks' slots lead to each other.
pub spec fn are_places(places: [u32], all: [Block]) -> Bool {
  all.size < 1 << 26
    and (every number, block in all {
      every slot, shot in block.shot_list() {
        shot < places.size and places[shot] == 64 * number + slot
      }
    })
    and every shot, place in places {
      place == nowhere
        or (place / 64 < all.size
          and place % 64 < all[place / 64].shot_list().size
          and all[place / 64].shot_list()[place % 64] == shot)
    }
}

// How many times the blocks have this link.
pub spec fn times_in_blocks(all: [Block], shot: Int, asset: Int) -> Int {
  all.sum(block => block.times(shot, asset))
}

// Only the block that a shot's place names has that shot.
pub proof fn finds_block(places: [u32], all: [Block], shot: Int) {
  spec place = places.get(shot) else nowhere

  require are_places(places, all)

  claim every number, block in all {
    index_of(block.shot_list(), shot) == if number == place / 64 { place % 64 } else { -1 }
  }

  claim place == nowhere or place / 64 < all.size
  claim every asset: Int {
    times_in_blocks(all, shot, asset)
      == if place == nowhere { 0 } else { all[place / 64].times(shot, asset) }
  }

  prove every number, block in all {
    index_of(block.shot_list(), shot) == if number == place / 64 { place % 64 } else { -1 }
  } by {
    lists.finds_each(block.shot_list())
  }

  prove every asset: Int {
    times_in_blocks(all, shot, asset)
      == if place == nowhere { 0 } else { all[place / 64].times(shot, asset) }
  } by {
    is_in_one_block(all, place / 64, shot, asset)
  }
}

proof fn is_in_one_block(all: [Block], only: Int, shot: Int, asset: Int) {
  require only >= 0,
    every number, block in all { number == only or index_of(block.shot_list(), shot) == -1 }
  claim times_in_blocks(all, shot, asset)
    == if only < all.size { all[only].times(shot, asset) } else { 0 }

  if all.size > 0 { is_in_one_block(all[..all.size - 1], only, shot, asset) }
}

pub proof fn counts_links(carvings: [Carving], shot_count: Int, asset_count: Int) {
  require every carving in carvings { carving.block.is_within(shot_count, asset_count) }
  claim carvings.sum(carving => carving.link_count) == grid_total(
    shot_count,
    asset_count,
    (shot, asset) => times_in_blocks(blocks_of(carvings), shot, asset),
  )

  if carvings.last() is some(last) {
    earlier = carvings[..carvings.size - 1]
    counts_links(earlier, shot_count, asset_count)
    block.counts_links(last.block, shot_count, asset_count)
    prove blocks_of(carvings) == blocks_of(earlier) + [last.block]
    lists.grids_add(
      shot_count,
      asset_count,
      (shot, asset) => times_in_blocks(blocks_of(earlier), shot, asset),
      (shot, asset) => last.block.times(shot, asset),
      (shot, asset) => times_in_blocks(blocks_of(carvings), shot, asset),
    )
  }
}
