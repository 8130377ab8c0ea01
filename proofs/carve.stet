part of carve

// The table

// `entries` and `assets` lead to each other.
spec fn are_entries(entries: [u16], assets: [u32]) -> Bool {
  1 <= assets.size <= max_columns + 1
    and (every asset, entry in entries {
      entry == 0 or (entry < assets.size and assets[entry] == asset)
    })
    and every entry in 1..assets.size {
      assets[entry] < entries.size and entries[assets[entry]] == entry
    }
}

spec fn users_in(entries: [u16], users: [u64], asset: Int) -> u64 {
  entry = entries.get(asset) else 0
  if entry == 0 { 0 } else { users.get(entry) else 0 }
}

spec fn Table.users_of(self, asset: Int) -> u64 { users_in(@entries, @users, asset) }

// The masks are those from before, with the slot's bit set for each of the links' assets.
spec fn has_added(
  old_entries: [u16],
  old_users: [u64],
  entries: [u16],
  users: [u64],
  links: [Link],
  slot: Int,
) -> Bool {
  every asset: Int {
    every k in 0..64 {
      has_bit(users_in(entries, users, asset), k)
        == (has_bit(users_in(old_entries, old_users, asset), k)
          or (k == slot and has_asset(links, asset)))
    }
  }
}

proof fn adds_known(
  entries: [u16],
  assets: [u32],
  first_users: [u64],
  users: [u64],
  links: [Link],
  at: Int,
  slot: Slot,
) {
  spec entry = entries.get(Int(links[at].asset)) else 0

  require 0 <= at < links.size, are_entries(entries, assets), users.size == assets.size, entry != 0
  require has_added(entries, first_users, entries, users, links[..at], slot)

  claim entry < users.size
  claim has_added(
    entries,
    first_users,
    entries,
    users.with_item_at(entry, users[entry] | (u64(1) << slot)),
    links[..at + 1],
    slot,
  )
}

// The table has just the links of these shots.
spec fn Table.has_links(self, links: [Link], shots: [u32]) -> Bool {
  every asset: Int {
    every slot in 0..64 {
      has_bit(@users_of(asset), slot)
        == (slot < shots.size and is_linked(links, shots[slot], asset))
    }
  }
}

proof fn lists_entries(table: Table) {
  claim every asset: Int {
    occurrences(table.assets[1..], asset) == Int((table.entries.get(asset) else 0) > 0)
  }
}

// Each of the assets that are done has either a column or its leftover links.
spec fn Division.is_from(self, table: Table, done: [u32]) -> Bool {
  is_ascending(@assets)
    and @columns.size == @assets.size
    and @leftover.size <= 64 * done.size
    and (every at, asset in @assets { @columns[at] == table.users_of(asset) })
    and (every asset: Int { occurrences(@assets, asset) <= occurrences(done, asset) })
    and every slot: Int {
      every asset: Int {
        times_in(@leftover, slot, asset)
          == if has_bit(table.users_of(asset), slot) {
            occurrences(done, asset) - occurrences(@assets, asset)
          } else {
            0
          }
      }
    }
}

// Carvings

// Each link of its shots is either in its block or left over, it has no others, and it saves space.
spec fn Carving.is_from(self, links: [Link], asset_count: Int) -> Bool {
  @has_links(links)
    and (every asset in @block.asset_list() { asset < asset_count })
    and blocks.bytes_saved(self) > 0
}

spec fn Carving.has_links(self, links: [Link]) -> Bool {
  every shot: Int {
    every asset: Int {
      @block.times(shot, asset) + @leftover.times(index_of(@block.shot_list(), shot), asset)
        == Int(occurrences(@block.shot_list(), shot) > 0 and is_linked(links, shot, asset))
    }
  }
}

spec fn has_columns(block: Block, columns: [u64]) -> Bool {
  columns.size == block.column_count and every slot: Int {
    every column: Int {
      block.split.times(slot, column) == Int(has_bit(columns.get(column) else 0, slot))
    }
  }
}

proof fn counts_columns(block: Block, columns: [u64]) {
  require has_columns(block, columns),
    every column in columns { is_within(column, block.shot_list().size) }
  claim block.link_count() == columns.sum(word => word.count_ones())

  size = block.shot_list().size
  prove every column in 0..columns.size {
    lists.total_below(size, slot => block.split.times(slot, column)) == columns[column].count_ones()
  } by {
    bits.counts_bits(columns[column], size)
    lists.totals_agree(
      size,
      slot => block.split.times(slot, column),
      slot => Int(has_bit(columns.get(column) else 0, slot)),
    )
  }
}

spec fn are_from(carvings: [Carving], links: [Link], asset_count: Int) -> Bool {
  every carving in carvings { carving.is_from(links, asset_count) }
}

// How many of the bands before `end` have this shot.
spec fn times_banded(bands: Rows, end: Int, shot: Int) -> Int {
  claim 0 <= result <= occurrences(bands.entries, shot)

  occurrences(bands.entries[..bands.starts.get(end) else 0], shot)
}

proof fn adds_band(bands: Rows, band: Int) {
  require 0 <= band < bands.count()
  claim every shot: Int {
    times_banded(bands, band + 1, shot) == times_banded(bands, band, shot) + bands.times(band, shot)
  }
}

spec fn is_batch(
  carvings: [Carving],
  links: [Link],
  asset_count: Int,
  bands: Rows,
  start: Int,
  end: Int,
) -> Bool {
  are_from(carvings, links, asset_count) and every shot: Int {
    times_carved(carvings, shot)
      <= times_banded(bands, end, shot) - times_banded(bands, start, shot)
  }
}

proof fn has_only_links(
  carvings: [Carving],
  links: [Link],
  asset_count: Int,
  shot: Int,
  asset: Int,
) {
  require are_from(carvings, links, asset_count)
  claim 0
    <= layout.times_in_blocks(blocks_of(carvings), shot, asset)
    <= if is_linked(links, shot, asset) { times_carved(carvings, shot) } else { 0 }

  if carvings.last() is some(last) {
    earlier = carvings[..carvings.size - 1]
    has_only_links(earlier, links, asset_count, shot, asset)

    // Both sums grow by the last carving's share.
    has_own_links(last, links, shot, asset)
    adds_carving(carvings, shot, asset)
  }
}

proof fn has_own_links(carving: Carving, links: [Link], shot: Int, asset: Int) {
  require carving.has_links(links)
  claim 0
    <= carving.block.times(shot, asset)
    <= if is_linked(links, shot, asset) { occurrences(carving.block.shot_list(), shot) } else { 0 }
}

proof fn adds_carving(carvings: [Carving], shot: Int, asset: Int) {
  require carvings.size > 0

  spec (earlier, last) = (carvings[..carvings.size - 1], carvings[carvings.size - 1])
  claim times_carved(carvings, shot)
    == times_carved(earlier, shot) + occurrences(last.block.shot_list(), shot)
  claim layout.times_in_blocks(blocks_of(carvings), shot, asset)
    == layout.times_in_blocks(blocks_of(earlier), shot, asset) + last.block.times(shot, asset)

  // A sum over a joined list is the sum of its parts.
  prove identical(carvings, earlier + [last])
  prove identical(blocks_of(carvings), blocks_of(earlier) + [last.block])
}

// Each block has over 64 links, or it wouldn't save space.
proof fn has_few_blocks(carvings: [Carving], links: [Link], shot_count: Int, asset_count: Int) {
  require are_from(carvings, links, asset_count), links.size <= shotgraph.max_count
  require every shot: Int { times_carved(carvings, shot) <= Int(shot < shot_count) }
  claim carvings.sum(carving => carving.link_count) <= links.size and carvings.size < 1 << 26
  claim every carving in carvings { carving.block.is_within(shot_count, asset_count) }

  prove every carving in carvings {
    every shot in carving.block.shot_list() { shot < shot_count }
  } by {
    prove times_carved(carvings, shot) >= occurrences(carving.block.shot_list(), shot)
  }

  layout.counts_links(carvings, shot_count, asset_count)
  prove every shot in 0..shot_count {
    every asset in 0..asset_count {
      layout.times_in_blocks(blocks_of(carvings), shot, asset) <= Int(is_linked(links, shot, asset))
    }
  } by {
    has_only_links(carvings, links, asset_count, shot, asset)
  }

  is_at_most_links(
    links,
    shot_count,
    asset_count,
    (shot, asset) => layout.times_in_blocks(blocks_of(carvings), shot, asset),
  )
  prove carvings.sum(carving => carving.link_count) >= 64 * carvings.size
}

proof fn has_few_assets(links: [Link], shot: Int, end: Int, times: fn(Int) -> Int) {
  require every asset in 0..end { times(asset) <= Int(is_linked(links, shot, asset)) }
  claim lists.total_below(end, times)
    <= links.count(link => Int(link.shot) == shot and Int(link.asset) < end)

  if end > 0 {
    has_few_assets(links, shot, end - 1, times)
    prove times(end - 1)
      <= links.count(link => Int(link.shot) == shot and Int(link.asset) == end - 1)
  }
}

pub proof fn is_at_most_links(
  links: [Link],
  end: Int,
  asset_count: Int,
  times: fn(Int, Int) -> Int,
) {
  require every shot in 0..end {
    every asset in 0..asset_count { times(shot, asset) <= Int(is_linked(links, shot, asset)) }
  }

  claim lists.grid_total(end, asset_count, times) <= links.count(link => Int(link.shot) < end)

  if end > 0 {
    is_at_most_links(links, end - 1, asset_count, times)
    has_few_assets(links, end - 1, asset_count, asset => times(end - 1, asset))
    prove links.count(link => Int(link.shot) == end - 1 and Int(link.asset) < asset_count)
      <= link_count_of(links, end - 1)
  }
}

// The rest

// The row has just those of the shot's assets that no block links it to.
spec fn is_rest(row: [u32], carvings: [Carving], links: [Link], shot: Int) -> Bool {
  every asset: Int {
    layout.times_in_blocks(blocks_of(carvings), shot, asset) + Int(occurrences(row, asset) > 0)
      == Int(is_linked(links, shot, asset))
  }
}

proof fn has_assets(links: [Link]) {
  claim every asset: Int {
    (occurrences(links.map(link => u32(link.asset)), asset) > 0) == has_asset(links, asset)
  }
}

proof fn leaves_rest(
  carvings: [Carving],
  places: [u32],
  links: [Link],
  asset_count: Int,
  shot: Int,
) {
  spec place = places.get(shot) else layout.nowhere

  require are_from(carvings, links, asset_count), layout.are_places(places, blocks_of(carvings))

  claim if place == layout.nowhere {
    every asset: Int {
      layout.times_in_blocks(blocks_of(carvings), shot, asset) == 0
    }
  } else {
    place / 64 < carvings.size
      and place % 64 < carvings[place / 64].leftover.count()
      and is_rest(carvings[place / 64].leftover.row_or_empty(place % 64), carvings, links, shot)
  }

  layout.finds_block(places, blocks_of(carvings), shot)
  if place != layout.nowhere { prove carvings[place / 64].is_from(links, asset_count) }
}

spec fn links_before(links: [Link], shot: Int) -> Int { links.count(link => Int(link.shot) < shot) }

// A shot has no more left over than it has links.
proof fn leaves_few(
  carvings: [Carving],
  places: [u32],
  links: [Link],
  asset_count: Int,
  shot: Int,
) {
  spec place = places.get(shot) else layout.nowhere

  require are_from(carvings, links, asset_count), layout.are_places(places, blocks_of(carvings))

  claim links_before(links, shot + 1) == links_before(links, shot) + link_count_of(links, shot)
  claim links_before(links, shot + 1) <= links.size
  claim if place != layout.nowhere {
    place / 64 < carvings.size
      and place % 64 < carvings[place / 64].leftover.count()
      and carvings[place / 64].leftover.row_or_empty(place % 64).size <= link_count_of(links, shot)
  }

  if place != layout.nowhere {
    prove carvings[place / 64].is_from(links, asset_count)
    has_few_left(carvings[place / 64].leftover.row_or_empty(place % 64), links, shot)
  }
}

proof fn has_few_left(assets: [u32], links: [Link], shot: Int) {
  require every asset: Int {
    occurrences(assets, asset) <= Int(is_linked(links, shot, asset))
  }

  claim assets.size <= link_count_of(links, shot)

  lists.size_is_total(assets, 1 << 32)
  has_few_assets(links, shot, 1 << 32, asset => occurrences(assets, asset))
}
