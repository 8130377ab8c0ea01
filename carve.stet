// Carves a block out of each band's links, if it has enough assets that nearly all its shots use.
// That's the quick search, and in a typical film it leaves little for the general one.

part proofs/carve

import parallel
import sorted/numbers

import ./bands
import ./bits
import ./block { Block, Slot }
import ./blocks
import ./layout
import ./lists { has_no_repeats, index_of, is_ascending, occurrences }
import ./padding { all_pay }
import ./rows { Rows, times_in }
import ./runs { Runs, are_known, has_asset, link_count_of }
import ./shotgraph { Link, is_linked }
import ./split { Split, is_within, max_columns }

// A block, and what's needed of it only until the graph is made. `leftover` has a row for each of
// its shots, of the assets that the block doesn't link it to.
pub type Carving {
  pub readonly block: Block,
  pub readonly pieces: Split,
  pub readonly link_count: Size,
  leftover: Rows,
}
  claim identical(@block.split, @pieces) and @link_count == @block.link_count()
  claim @link_count <= 64 * max_columns and @leftover.count() == @block.shot_list().size
  claim all_pay(@pieces, @block.shot_list().size, @block.column_count)

pub fn Carving.into_parts(take self) -> (Block, Split) {
  claim identical(result.0, @block) and identical(result.1, @pieces)

  Carving { block, pieces, .. } = take self
  (block, pieces)
}

// Also returns a row for each shot, of the assets that no block links it to. There may be repeats.
pub fn carve(runs: Runs, asset_count: Size) -> (List<Carving>, Rows) {
  proved require are_known(runs.links, runs.shot_count(), asset_count),
    asset_count <= shotgraph.max_count
  claim never panics
  claim result.1.entries.size <= runs.links.size and result.1.are_below(asset_count)
  claim are_kept(result.0, runs.shot_count(), asset_count) and result.1.count() == runs.shot_count()
  claim every shot: Int {
    every asset: Int {
      layout.times_in_blocks(blocks_of(result.0), shot, asset)
          + Int(result.1.times(shot, asset) > 0)
        == Int(is_linked(runs.links, shot, asset))
    }
  }

  var carvings = carve_bands(runs, asset_count)

  proof has_few_blocks(carvings, runs.links, runs.shot_count(), asset_count)
  prove every carving in carvings { 0 < blocks.bytes_saved(carving) <= 8 * 64 * max_columns }

  // A few small blocks in a large film would cost more than they save.
  saved = carvings.sum(carving => blocks.bytes_saved(carving))
  prove saved == all_bytes_saved(carvings)
  if saved <= blocks.table_bytes(runs.shot_count(), asset_count) { carvings = [] }
  proof has_few_blocks(carvings, runs.links, runs.shot_count(), asset_count)
  rest = remainder(runs, carvings, proof_only(asset_count))
  (carvings, rest)
}

fn carve_bands(runs: Runs, asset_count: Size) -> List<Carving> {
  proved require are_known(runs.links, runs.shot_count(), asset_count),
    asset_count <= shotgraph.max_count
  claim never panics
  claim are_from(result, runs.links, asset_count)
  claim every shot: Int { times_carved(result, shot) <= Int(shot < runs.shot_count()) }

  shots = bands.find(runs)

  // Each batch has to clear a table of all the assets, so it needs several times as many links.
  var link_count = 0
  for at, shot in shots.entries {
    invariant 0 <= link_count <= at * shotgraph.max_count

    prove occurrences(shots.entries, shot) > 0
    link_count += runs.links_of(shot).size
  }

  batch_count = min(shots.count(), (link_count / (2 * asset_count + 1)).clamp(1, 16))
  batches = parallel.filled_by(batch_count, batch => {
    proof lists.divides_evenly(shots.count(), batch_count, batch)
    carve_batch(
      runs,
      asset_count,
      shots,
      batch * shots.count() / batch_count,
      (batch + 1) * shots.count() / batch_count,
    )
  })

  var carvings = List<Carving>()
  carvings.reserve_exact(batches.sum(batch => batch.size))
  for number, batch in take batches {
    invariant are_from(carvings, runs.links, asset_count)
    invariant every shot: Int {
      times_carved(carvings, shot) <= times_banded(
        shots,
        if number == 0 { 0 } else { number * shots.count() / batch_count },
        shot,
      )
    }

    proof lists.divides_evenly(shots.count(), batch_count, number)
    prove is_batch(
      batch,
      runs.links,
      asset_count,
      shots,
      number * shots.count() / batch_count,
      (number + 1) * shots.count() / batch_count,
    )
    carvings.append(batch)
  }

  carvings
}

// Carves the bands from `start` to `end`.
fn carve_batch(
  runs: Runs,
  asset_count: Size,
  shots: Rows,
  start: Size,
  end: Size,
) -> List<Carving> {
  proved require start <= end <= shots.count(), shots.are_sorted()
  proved require every band in 0..shots.count() { 1 <= shots.row_or_empty(band).size <= 64 }
  proved require are_known(runs.links, runs.shot_count(), asset_count)
  proved require every shot: Int {
    occurrences(shots.entries, shot) <= Int(shot < runs.shot_count())
  }

  claim never panics
  claim is_batch(result, runs.links, asset_count, shots, start, end)

  var table = Table { entries: List.filled(asset_count, u16(0)) }, carvings = List<Carving>()
  for band in start..end {
    invariant table.entries.size == asset_count
      and is_batch(carvings, runs.links, asset_count, shots, start, band)

    proof adds_band(shots, band)
    prove every shot in shots.row_or_empty(band) {
      shots.times(band, shot) > 0 and shot < runs.shot_count()
    }

    if table.carve(runs, shots.row(band)) is some(carving) { carvings.push(carving) }
  }

  carvings
}

// The assets that a band uses. Entry i is assets[i], and users[i] is a mask of the shots that use
// it. Entry 0 is a placeholder, so that an asset with no entry can have 0 in `entries`.
type Table { entries: List<u16>, assets: List<u32> = [0], users: List<u64> = [0] }
  claim are_entries(@entries, @assets) and @users.size == @assets.size

fn Table.carve(edit self, runs: Runs, shots: [u32]) -> Carving? {
  proved require is_ascending(shots), has_no_repeats(shots), 1 <= shots.size <= 64
  proved require are_known(runs.links, runs.shot_count(), @entries.size),
    every shot in shots { shot < runs.shot_count() }
  claim never panics
  claim @entries.size == old @entries.size
  claim if result is some(carving) {
    carving.block.shot_list() == shots and carving.is_from(runs.links, @entries.size)
  }

  @clear()
  for next, shot in shots {
    invariant @entries.size == old @entries.size and @has_links(runs.links, shots[..next])

    if not @add(runs.links_of(shot), next) { return none }
  }

  Division { assets, columns, leftover, shared_leftover } = @divided(shots.size)
  if not suits_a_block(columns, shots.size, shared_leftover) { return none }
  pieces = split.split(columns, shots.size)
  block = Block(shots, assets, pieces)
  proof {
    counts_columns(block, columns)
    rows.pairs_are_below(leftover, shots.size, 1 << 32)
  }

  carving = Carving {
    block,
    pieces,
    link_count: bits.count(columns),
    leftover: Rows.grouped(leftover, shots.size),
  }

  if blocks.bytes_saved(carving) > 0 { carving } else { none }
}

// The assets that nearly all of a band uses, with their columns, and its other links as (slot,
// asset) pairs. `shared_leftover` is how many of those are to assets that several of the shots use.
type Division {
  assets: List<u32> = [],
  columns: List<u64> = [],
  leftover: List<(u32, u32)> = [],
  shared_leftover: Size = 0,
}

// Divides the links to the assets that at least three quarters of the shots use from the rest.
inline fn Table.divided(self, shot_count: Size) -> Division {
  proved require shot_count <= 64
  claim never panics
  claim result.shared_leftover <= 64 * max_columns
  claim result.is_from(self, @assets[1..])
  claim result.assets.size <= max_columns
    and has_no_repeats(result.assets)
    and every asset in result.assets { asset < @entries.size }
  claim every slot: Int {
    every asset: Int {
      times_in(result.leftover, slot, asset)
        == Int(has_bit(@users_of(asset), slot) and occurrences(result.assets, asset) == 0)
    }
  }

  var used = copy @assets[1..]
  numbers.sort_u32s(edit used)
  proof {
    lists.sorts(used, @assets[1..])
    lists_entries(self)
  }

  var division = Division {}
  for at, next in used {
    invariant division.is_from(self, used[..at])
      and division.assets.size <= at
      and division.shared_leftover <= 64 * at
    invariant every asset in division.assets { at > 0 and asset <= used[at - 1] }

    prove occurrences(used, next) > 0
    users = @users[@entries[next]]
    if 4 * users.count_ones() >= 3 * shot_count {
      division.assets.push(next)
      division.columns.push(users)
      continue
    }

    if users.count_ones() > 1 { division.shared_leftover += users.count_ones() }
    push_links(edit division.leftover, users, next)
  }

  prove every asset in division.assets { occurrences(division.assets, asset) > 0 }
  division
}

inline fn push_links(edit links: List<(u32, u32)>, users: u64, asset: u32) {
  claim links.size <= old links.size + 64
  claim every slot: Int {
    every other: Int {
      times_in(links, slot, other)
        == times_in(old links, slot, other) + Int(other == asset and has_bit(users, slot))
    }
  }

  spec var done = 0
  for next in bits.set_in(users) {
    invariant 0 <= done <= 64 and links.size <= old links.size + done
    invariant every k in 0..64 { has_bit(_rest.left, k) == (has_bit(users, k) and k >= done) }
    invariant every slot: Int {
      every other: Int {
        times_in(links, slot, other)
          == times_in(old links, slot, other)
            + Int(other == asset and has_bit(users, slot) and slot < done)
      }
    }

    links.push((u32(next), asset))
    spec done = next + 1
  }
}

// A block lists its assets anew for each band, so the general search makes some films much smaller.
// These numbers leave those to it. They only decide how much is saved, and how quickly.
fn suits_a_block(columns: [u64], shot_count: Size, shared_leftover: Size) -> Bool {
  proved require columns.size <= max_columns, shot_count <= 64, shared_leftover <= 64 * max_columns
  claim never panics

  // With fewer assets, too few would share the cost of each bundle's shots.
  if columns.size < 128 { return false }

  // If some of the shots share much else, the band probably cuts across better groups.
  link_count = bits.count(columns)
  if 12 * shared_leftover > link_count { return false }

  // Without holes all over to break them up, bundles could be far longer than a band.
  var whole_shots = u64.max_value()
  for users in columns { whole_shots &= users }
  holes = shot_count * columns.size - link_count
  128 * holes >= link_count
    and 2 * whole_shots.count_ones() <= shot_count
    and not lacks_only_characters(columns, shot_count)
}

// With many more than this, a block can be smaller than a bundle for each character.
const most_characters = 32
const least_character_size = 4

// A character is left out whole, so its columns share one pattern of holes, and need just one
// bundle. Scattered holes make a pattern or more for each shot, or else have few columns to each.
fn lacks_only_characters(columns: [u64], shot_count: Size) -> Bool {
  claim never panics

  var patterns = List<u64>(), with_holes = 0
  for users in columns {
    if users.count_ones() == shot_count { continue }
    patterns.push_unique(users)
    if patterns.size > min(shot_count - 1, most_characters) { return false }
    with_holes += 1
  }

  with_holes >= least_character_size * patterns.size
}

fn Table.clear(edit self) {
  claim @entries.size == old @entries.size and every entry in @entries { entry == 0 }

  for at in 1..@assets.size {
    // Every entry that isn't 0 is one of the assets', so this clears the whole table.
    invariant every asset, entry in @entries {
      entry == if (old @entries)[asset] < at { 0 } else { (old @entries)[asset] }
    }

    @entries[@assets[at]] = 0
  }

  @assets.truncate(1)
  @users.truncate(1)
}

// Sets a shot's bit for each of its assets. Returns false if they're too many for a block.
fn Table.add(edit self, links: [Link], slot: Slot) -> Bool {
  proved require every link in links { Int(link.asset) < @entries.size }
  claim never panics
  claim @entries.size == old @entries.size
  claim if result {
    has_added(old @entries, old @users, @entries, @users, links, slot)
  }

  bit = u64(1) << slot
  var at: Size = 0
  loop {
    invariant at <= links.size
      and has_added(old @entries, old @users, @entries, @users, links[..at], slot)
    decreases links.size - at

    spec (start, before) = (at, @users)
    at += add_known(links[at..], slot, @entries, edit @users, proof_only(@assets))
    while at < links.size and @entries[Int(links[at].asset)] == 0 {
      invariant at > start or at == links.size or @entries[Int(links[at].asset)] == 0
      invariant at <= links.size
        and has_added(old @entries, old @users, @entries, @users, links[..at], slot)

      if @assets.size > max_columns { return false }
      @entries[Int(links[at].asset)] = u16(@assets.size)
      @assets.push(u32(links[at].asset))
      @users.push(bit)
      at += 1
    }

    if at == links.size { return true }
  }
}

// Goes as far as the first asset that has no entry, and returns how far that was.
inline fn add_known(
  links: [Link],
  slot: Slot,
  entries: [u16],
  edit users: [u64],
  assets: ProofOnly<List<u32>>,
) -> Size {
  proved require are_entries(entries, assets) and users.size == assets.size
  proved require every link in links { Int(link.asset) < entries.size }
  claim never panics
  claim result <= links.size and users.size == old users.size
  claim result == links.size or entries[Int(links[result].asset)] == 0
  claim has_added(entries, old users, entries, users, links[..result], slot)

  bit = u64(1) << slot
  var at: Size = 0
  while at + 8 <= links.size {
    invariant at <= links.size
      and users.size == old users.size
      and has_added(entries, old users, entries, users, links[..at], slot)

    links.prefetch(at + 512)
    for k in 0..8 {
      invariant users.size == old users.size
        and has_added(entries, old users, entries, users, links[..at + k], slot)

      entry = entries[Int(links[at + k].asset)]
      if entry == 0 { return at + k }
      proof adds_known(entries, assets, old users, users, links, at + k, slot)
      users[entry] |= bit
    }

    at += 8
  }

  while at < links.size and entries[Int(links[at].asset)] != 0 {
    users[entries[Int(links[at].asset)]] |= bit
    at += 1
  }

  at
}

fn remainder(runs: Runs, carvings: [Carving], asset_count: ProofOnly<Size>) -> Rows {
  proved require are_from(carvings, runs.links, asset_count), are_apart(carvings, runs.shot_count())
  proved require are_known(runs.links, runs.shot_count(), asset_count)
  claim never panics
  claim result.entries.size <= runs.links.size
  claim every shot: Int {
    every asset: Int { result.times(shot, asset) == 0 or asset < asset_count }
  } by {
    has_only_links(carvings, runs.links, asset_count, shot, asset)
    prove is_rest(result.row_or_empty(shot), carvings, runs.links, shot)
  }

  claim result.count() == runs.shot_count()
  claim every shot: Int {
    every asset: Int {
      layout.times_in_blocks(blocks_of(carvings), shot, asset) + Int(result.times(shot, asset) > 0)
        == Int(is_linked(runs.links, shot, asset))
    }
  }

  places = layout.find_places(carvings, runs.shot_count())
  var size: Size = 0
  for shot, place in places {
    invariant size <= links_before(runs.links, shot)

    proof leaves_few(carvings, places, runs.links, asset_count, shot)
    size += if place == layout.nowhere {
      runs.links_of(shot).size
    } else {
      leftover_at(carvings, place).size
    }
  }

  var rest = Rows.with_room(runs.shot_count(), size)
  for shot, place in places {
    invariant rest.count() == shot and rest.entries.size <= links_before(runs.links, shot)
    invariant every done in 0..shot { is_rest(rest.row_or_empty(done), carvings, runs.links, done) }

    proof {
      leaves_rest(carvings, places, runs.links, asset_count, shot)
      leaves_few(carvings, places, runs.links, asset_count, shot)
    }

    if place == layout.nowhere {
      links = runs.links_of(shot)
      proof has_assets(links)
      rest.push_mapped(links, link => u32(link.asset))
    } else {
      rest.push(leftover_at(carvings, place))
    }

    prove is_rest(rest.row_or_empty(shot), carvings, runs.links, shot)
  }

  prove every shot: Int { is_rest(rest.row_or_empty(shot), carvings, runs.links, shot) } by {
    leaves_rest(carvings, places, runs.links, asset_count, shot)
  }

  rest
}

inline fn leftover_at(carvings: [Carving], place: u32) -> [u32] {
  carvings[place / 64].leftover.row(place % 64)
}

pub spec fn blocks_of(carvings: [Carving]) -> [Block] { carvings.map(carving => carving.block) }

// How many of the carvings have this shot.
pub spec fn times_carved(carvings: [Carving], shot: Int) -> Int {
  carvings.sum(carving => occurrences(carving.block.shot_list(), shot))
}

// No shot is in two of them, and they're few enough for a place to fit in 32 bits.
pub spec fn are_apart(carvings: [Carving], shot_count: Int) -> Bool {
  carvings.size < 1 << 26
    and every shot: Int { times_carved(carvings, shot) <= Int(shot < shot_count) }
}

pub spec fn all_bytes_saved(carvings: [Carving]) -> Int {
  carvings.sum(carving => blocks.bytes_saved(carving))
}

// They can be a film's blocks, and if there are any, they pay for their tables.
pub spec fn are_kept(carvings: [Carving], shot_count: Int, asset_count: Int) -> Bool {
  are_apart(carvings, shot_count)
    and carvings.sum(carving => carving.link_count) <= shotgraph.max_count
    and (every carving in carvings {
      carving.block.is_within(shot_count, asset_count) and blocks.bytes_saved(carving) > 0
    })
    and (carvings.size == 0 or all_bytes_saved(carvings) > 4 * (shot_count + asset_count + 1))
}
