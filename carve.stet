// Carves a block out of each band's links, if it has enough assets that nearly all its shots use.
// That's the quick search, and in a typical film it leaves little for the general one.

import parallel
import sorted/numbers

import ./bands
import ./bits
import ./block { Block }
import ./blocks
import ./rows { Rows }
import ./runs { Runs }
import ./shotgraph { Link }
import ./split { Split, max_columns }

// A block, and what's needed of it only until the graph is made. `leftover` has a row for each of
// its shots, of the assets that the block doesn't link it to.
pub data Carving { block: Block, pieces: Split, link_count: Size, leftover: Rows }

// Also returns a row for each shot, of the assets that no block links it to. There may be repeats.
pub fn carve(runs: Runs, asset_count: Size) -> (List<Carving>, Rows) {
  shots = bands.find(runs)

  // Each batch has to clear a table of all the assets, so it needs several times as many links.
  link_count = shots.entries.sum(shot => runs.links_of(shot).size)
  batch_count = min(shots.count(), (link_count / (2 * asset_count + 1)).clamp(1, 16))
  batches = parallel.filled_by(batch_count, batch => {
    var table = Table { entries: List.filled(asset_count, u16(0)) }, carvings = List<Carving>()
    for band in batch * shots.count() / batch_count..(batch + 1) * shots.count() / batch_count {
      if table.carve(runs, shots.row(band)) is some(carving) { carvings.push(carving) }
    }

    carvings
  })

  var carvings = List<Carving>()
  carvings.reserve_exact(batches.sum(batch => batch.size))
  for batch in take batches { carvings.append(batch) }

  // A few small blocks in a large film would cost more than they save.
  saved = carvings.sum(carving => blocks.bytes_saved(carving))
  if saved <= blocks.table_bytes(runs.shot_count(), asset_count) { carvings = [] }
  rest = remainder(runs, carvings)
  (carvings, rest)
}

// The assets that a band uses. Entry i is assets[i], and users[i] is a mask of the shots that use
// it. Entry 0 is a placeholder, so that an asset with no entry can have 0 in `entries`.
type Table { entries: List<u16>, assets: List<u32> = [0], users: List<u64> = [0] }

fn Table.carve(edit self, runs: Runs, shots: [u32]) -> Carving? {
  @clear()
  for slot, shot in shots {
    if not @add(runs.links_of(shot), u64(1) << slot) { return none }
  }

  var used = copy @assets[1..]
  numbers.sort_u32s(edit used)

  var assets = List<u32>(), columns = List<u64>()
  var leftover = List<(u32, u32)>(), shared_leftover = 0
  for asset in used {
    users = @users[@entries[asset]]
    if 4 * users.count_ones() >= 3 * shots.size {
      assets.push(asset)
      columns.push(users)
      continue
    }

    if users.count_ones() > 1 { shared_leftover += users.count_ones() }
    for slot in bits.set_in(users) { leftover.push((u32(slot), asset)) }
  }

  if not suits_a_block(columns, shots.size, shared_leftover) { return none }
  pieces = split.split(columns, shots.size)
  carving = Carving {
    block: Block(shots, assets, pieces),
    pieces,
    link_count: bits.count(columns),
    leftover: Rows.grouped(leftover, shots.size),
  }

  if blocks.bytes_saved(carving) > 0 { carving } else { none }
}

// A block lists its assets anew for each band, so the general search makes some films much smaller.
// These numbers leave those to it. They only decide how much is saved, and how quickly.
fn suits_a_block(columns: [u64], shot_count: Size, shared_leftover: Size) -> Bool {
  // With fewer assets, too few would share the cost of each bundle's shots.
  if columns.size < 128 { return false }

  // If some of the shots share much else, the band probably cuts across better groups.
  link_count = bits.count(columns)
  if 12 * shared_leftover > link_count { return false }

  // Without holes all over to break them up, bundles could be far longer than a band.
  var whole_shots = u64.max_value()
  for users in columns { whole_shots &= users }
  holes = shot_count * columns.size - link_count
  128 * holes >= link_count and 2 * whole_shots.count_ones() <= shot_count
}

fn Table.clear(edit self) {
  for asset in @assets[1..] { @entries[asset] = 0 }
  @assets.truncate(1)
  @users.truncate(1)
}

// Sets a shot's bit for each of its assets. Returns false if they're too many for a block.
fn Table.add(edit self, links: [Link], bit: u64) -> Bool {
  var at = 0
  loop {
    at += add_known(links[at..], bit, @entries, edit @users)
    while at < links.size and @entries[Int(links[at].asset)] == 0 {
      if @assets.size > max_columns { return false }
      @entries[Int(links[at].asset)] = u16(@assets.size)
      @assets.push(u32(links[at].asset))
      @users.push(bit)
      at += 1
    }

    if at == links.size { return true }
  }
}

// Goes as far as the first asset that has no entry, and returns how far that was.
inline fn add_known(links: [Link], bit: u64, entries: [u16], edit users: [u64]) -> Size {
  var at: Size = 0
  while at + 8 <= links.size {
    links.prefetch(at + 512)
    for k in 0..8 {
      entry = entries[Int(links[at + k].asset)]
      if entry == 0 { return at + k }
      users[entry] |= bit
    }

    at += 8
  }

  while at < links.size and entries[Int(links[at].asset)] != 0 {
    users[entries[Int(links[at].asset)]] |= bit
    at += 1
  }

  at
}

fn remainder(runs: Runs, carvings: [Carving]) -> Rows {
  // For each shot, 1 more than the number of its carving, or else 0.
  var carved_in = List.filled(runs.shot_count(), u32(0)), size = runs.link_count()
  for number, carving in carvings {
    size += carving.leftover.entries.size
    for shot in carving.block.shots() {
      carved_in[shot] = u32(number + 1)
      size -= runs.links_of(shot).size
    }
  }

  // A block's shots are ascending, so they come up in the order of their slots.
  var rest = Rows.with_room(runs.shot_count(), size), next_slots = List.filled(carvings.size, 0)
  for shot, number in carved_in {
    if number == 0 {
      rest.push_mapped(runs.links_of(shot), link => u32(link.asset))
    } else {
      rest.push(carvings[number - 1].leftover.row(next_slots[number - 1]))
      next_slots[number - 1] += 1
    }
  }

  rest
}
