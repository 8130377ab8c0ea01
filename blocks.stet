// All of a film's blocks, and the packed lists that lead into them from each shot and asset.

part proofs/blocks

import masks
import parallel
import cpu/simd512
import sorted/numbers

import ./bits
import ./block { Block, Slot }
import ./carve { Carving }
import ./gather { Gatherer }
import ./lists { as_u32 }
import ./rows { Rows }
import ./shotgraph { Asset, Bundle, Shot }
import ./side { Side }
import ./split { Member }

// An asset's row lists its pieces. A piece is a mask of one block's slots, and is either a bundle
// or a single shot. Every loose link to a shot in a block is listed here, even if the block doesn't
// have that asset, so that a question about assets can usually be answered from the masks alone.
//
// In a film with no blocks, `places` and `by_asset` are empty.
pub type Blocks {
  pub readonly all: List<Block> = [],
  pub readonly bundle_count: Size = 0,
  // For each shot, 64 times its block plus its slot.
  places: List<u32> = [],
  // For each block, the frames of the shot in each slot.
  frames: List<[u32; 64]> = [],
  piece_blocks: List<u32> = [],
  piece_masks: List<u64> = [],
  by_asset: Rows = Rows.new(),
}

const nowhere: u32 = 0xffff_ffff

// Nearly all rows have at most this many pieces.
const short_row = 16

// `rest` has the links that the carvings don't, from shots to assets. Also returns the cost of each
// asset's links here.
pub fn Blocks.with_costs(
  take carvings: List<Carving>,
  frames: [u32],
  rest: Side,
) -> (Blocks, List<Int>) {
  claim result.1.size == rest.target_count

  if carvings.is_empty() { return (Blocks {}, List.filled(rest.target_count, 0)) }

  (by_asset, costs) = parallel.both_complete(
    () => pieces_by_asset(carvings, rest),
    () => total_costs(carvings, frames, rest),
  )

  var blocks = Blocks { places: List.filled(frames.size, nowhere), by_asset }
  pieces = carvings.sum(carving => carving.pieces.shot_masks.size)
  blocks.all.reserve_exact(carvings.size)
  blocks.frames.reserve_exact(carvings.size)
  blocks.piece_blocks.reserve_exact(pieces)
  blocks.piece_masks.reserve_exact(pieces)
  for carving in take carvings { blocks.push(carving, frames) }
  (blocks, costs)
}

fn pieces_by_asset(carvings: [Carving], rest: Side) -> Rows {
  var gatherer = Gatherer<u32>.new(rest.target_count)
  add_entries(edit gatherer, carvings, rest)
  gatherer.start_filling(0)
  add_entries(edit gatherer, carvings, rest)
  Rows.gathered(gatherer)
}

fn add_entries(edit gatherer: Gatherer<u32>, carvings: [Carving], rest: Side) {
  claim gatherer.added == old gatherer.added + all_entries(carvings, rest)
  claim gatherer.continues(old gatherer)

  var first_piece = u32(0)
  for at, carving in carvings {
    invariant gatherer.added == old gatherer.added + all_entries(carvings[..at], rest)
    invariant gatherer.continues(old gatherer) and first_piece == piece_count(carvings[..at])

    add_members(edit gatherer, carving, first_piece)
    add_loose_links(edit gatherer, carving.block.shots(), rest, first_piece)
    first_piece += u32(carving.pieces.shot_masks.size)
    proof unfold all_entries(carvings[..at + 1], rest)
  }
}

inline fn add_members(edit gatherer: Gatherer<u32>, carving: Carving, first_piece: u32) {
  claim gatherer.added
    == old gatherer.added + member_entries(carving, carving.pieces.members, first_piece)
  claim gatherer.continues(old gatherer)

  for at, member in carving.pieces.members {
    invariant gatherer.added
      == old gatherer.added + member_entries(carving, carving.pieces.members[..at], first_piece)
    invariant gatherer.continues(old gatherer)

    gatherer.add(carving.block.assets[member.column], first_piece + member.piece)
  }
}

inline fn add_loose_links(
  edit gatherer: Gatherer<u32>,
  shots: [u32],
  rest: Side,
  first_piece: u32,
) {
  claim gatherer.added == old gatherer.added + loose_entries(shots, rest, first_piece)
  claim gatherer.continues(old gatherer)

  for slot, shot in shots {
    invariant gatherer.added == old gatherer.added + loose_entries(shots[..slot], rest, first_piece)
    invariant gatherer.continues(old gatherer)

    (piece, assets) = (first_piece + u32(slot), rest.loose_targets(shot))
    spec before = gatherer.added
    for at, asset in assets {
      invariant gatherer.added == before + assets[..at].map(each => (each, piece))
      invariant gatherer.continues(old gatherer)

      gatherer.add(asset, piece)
    }

    proof unfold loose_entries(shots[..slot + 1], rest, first_piece)
  }
}

// One pass over the bundles, in which each is added up once.
simd fn total_costs(carvings: [Carving], frames: [u32], rest: Side) -> List<Int> {
  claim result.size == rest.target_count

  simd512.enable()
  var costs = List.filled(rest.target_count, 0)
  for carving in carvings {
    lengths = carving.block.by_slot(frames)
    weights = carving.pieces.shot_masks.map(mask => masked_sum(lengths, mask))
    each_entry(carving, rest, (asset, piece) => { costs[asset] += weights[piece] })
  }

  costs
}

// Visits each asset that's in one of a block's pieces, with the piece's number within that block.
inline fn each_entry(carving: Carving, rest: Side, visit: fn(u32, Int)) {
  for member in carving.pieces.members { visit(carving.block.assets[member.column], member.piece) }
  for slot, shot in carving.block.shots() {
    for asset in rest.loose_targets(shot) { visit(asset, slot) }
  }
}

fn Blocks.push(edit self, take carving: Carving, frames: [u32]) {
  (block, pieces) = carving.into_parts()
  for slot, shot in block.shots() { @places[shot] = u32(64 * @all.size + slot) }
  @piece_masks.extend(pieces.shot_masks)
  @piece_blocks.grow_to(@piece_masks.size, u32(@all.size))
  @bundle_count += block.bundle_count
  @frames.push(block.by_slot(frames))
  @all.push(block)
}

pub fn Blocks.byte_size(self) -> Int {
  if @all.is_empty() { return 0 }
  @all.sum(block => block.byte_size())
    + 4 * (@places.size + 64 * @frames.size + @piece_blocks.size)
    + 8 * @piece_masks.size
    + @by_asset.byte_size()
}

// How much smaller a carving's links are here than in plain lists, where each takes 8 bytes.
pub fn bytes_saved(carving: Carving) -> Int {
  Carving { block, pieces, link_count, .. } = carving
  stored = block.byte_size() + 4 * 64 + 12 * pieces.shot_masks.size + 4 * pieces.members.size
  8 * link_count - stored
}

// What it takes to have any blocks at all: a place for every shot, and a row for every asset.
pub fn table_bytes(shot_count: Size, asset_count: Size) -> Int {
  4 * shot_count + rows.byte_size(asset_count, 0)
}

pub fn Blocks.copy_bundles(self, edit bundles: List<Bundle>) {
  var piece = 0
  for block in @all {
    piece += block.shots().size
    for bundle in 0..block.bundle_count {
      bundles.push(Bundle {
        shots: bits.picked(@piece_masks.chunk(piece, 1), block.slots, shot => Shot(shot)),
        assets: block.bundle_assets(bundle, asset => Asset(asset)),
      })

      piece += 1
    }
  }
}

// Returns a shot's block and slot.
pub inline fn Blocks.place_of(self, shot: Int) -> (Int, Slot)? {
  place = try @places.get(shot)
  if place == nowhere { none } else { (Int(place) / 64, Int(place) % 64) }
}

pub fn Blocks.has_shot(self, shot: Int) -> Bool { @place_of(shot) is not none }

inline fn Blocks.pieces_of(self, asset: Size) -> [u32] {
  if asset < @by_asset.count() { @by_asset.row(asset) } else { [] }
}

// Visits the pieces as blocks and masks, and joins those in a row that are in the same block.
inline fn Blocks.each_mask<E>(self, pieces: [u32], visit: fn(Int, u64) fails E) fails E {
  var at = 0
  while at < pieces.size {
    block = @piece_blocks[pieces[at]]
    var mask = u64(0)
    while at < pieces.size and @piece_blocks[pieces[at]] == block {
      mask |= @piece_masks[pieces[at]]
      at += 1
    }

    visit(block, mask)
  }
}

pub simd fn Blocks.each_shot<E>(self, asset: Size, visit: fn(u32) fails E) fails E {
  @each_mask(@pieces_of(asset), (block, mask) => bits.each_picked(mask, @all[block].slots, visit))
}

// Returns an asset's shots, in ascending order.
pub simd fn Blocks.shots_of(self, asset: Size) -> List<Shot> {
  pieces = @pieces_of(asset)
  block = @piece_blocks[pieces.first() else return []]
  var mask = u64(0), strays = u32(0)
  for piece in pieces {
    mask |= @piece_masks[piece]
    strays |= @piece_blocks[piece] ^ block
  }

  // Most assets are in just one block, whose slots are already in order.
  if strays == 0 {
    if mask.is_power_of_two() { return [Shot(@all[block].slots[mask.trailing_zeros()])] }

    var shots = List<Shot>()
    shots.reserve_exact(64)
    bits.push_picked(mask, @all[block].slots, edit shots, shot => Shot(shot))
    return shots
  }

  @sorted_shots(visit => @each_mask(pieces, visit))
}

// Returns the shots in these slots, in ascending order.
pub simd fn Blocks.shots_in(self, slots: [u64]) -> List<Shot> {
  @sorted_shots(visit => each_nonzero(slots, visit))
}

// Sorts the shots of some blocks and masks, which `each` visits and which mustn't overlap.
inline fn Blocks.sorted_shots(self, each: fn(fn(Int, u64))) -> List<Shot> {
  var count = 0, last_shot = -1, is_in_order = true
  each((block, mask) => {
    count += mask.count_ones()
    is_in_order &= @all[block].slots[mask.trailing_zeros()] > last_shot
    last_shot = @all[block].slots[mask.bit_width() - 1]
  })

  if is_in_order {
    var shots = List<Shot>()
    shots.reserve_exact(count + bits.slack)
    each((block, mask) => bits.push_picked(mask, @all[block].slots, edit shots, shot => Shot(shot)))
    return shots
  }

  // A flag for every shot in the film is quicker than a sort, unless there are few to set.
  if 32 * count >= @places.size {
    var flags = List.filled(@places.size, false)
    each((block, mask) => bits.flag_picked(mask, @all[block].slots, edit flags))
    return bits.flagged(flags, shot => Shot(shot))
  }

  var unsorted = List<u32>()
  unsorted.reserve(count + bits.slack)
  each((block, mask) => bits.push_picked(mask, @all[block].slots, edit unsorted, shot => shot))
  numbers.sort_u32s(edit unsorted)
  unsorted.map(shot => Shot(shot))
}

// Returns, for each block, a mask of the slots whose shots use any of these assets. The list is
// padded to a multiple of 32, for each_nonzero.
pub simd fn Blocks.reached(self, assets: [Asset]) -> List<u64> {
  var slots = List.filled(@all.size.round_up(32), u64(0))
  if @all.is_empty() { return slots }

  // A loop over each row would mispredict where it ends. So the short rows are first copied end to
  // end, by copying a fixed number of entries and keeping only the row's own.
  var pieces = [u32(0); 16 * short_row]
  for batch in assets.chunks(16) {
    var size: Size = 0
    for asset in batch {
      (start, end) = (@by_asset.starts[Int(asset)], @by_asset.starts[Int(asset) + 1])
      if end - start <= short_row
          and @by_asset.entries.slice(start, start + short_row) is some(row) {
        pieces[size..size + short_row].copy_from(row)
        size += end - start
      } else {
        @reach(@by_asset.row(Int(asset)), edit slots)
      }
    }

    @reach(pieces[..size], edit slots)
  }

  slots
}

inline fn Blocks.reach(self, pieces: [u32], edit slots: [u64]) {
  for piece in pieces { slots[@piece_blocks[piece]] |= @piece_masks[piece] }
}

inline fn each_nonzero(slots: [u64], visit: fn(Int, u64)) {
  for first in 0..slots.size / 32 {
    chunk = slots.chunk(first, 32)
    found = masks.bitmask_x32(k => chunk[k] != 0)
    for k in bits.set_in(found) { visit(32 * first + k, chunk[k]) }
  }
}

// Sets the flag of each shot in these slots.
pub simd fn Blocks.mark(self, slots: [u64], edit flags: [Bool]) {
  each_nonzero(slots, (block, mask) => bits.flag_picked(mask, @all[block].slots, edit flags))
}

// The total frames of the shots in these slots.
pub simd fn Blocks.frames_of(self, slots: [u64]) -> Int {
  var total = 0
  each_nonzero(slots, (block, mask) => { total += masked_sum(@frames[block], mask) })
  total
}

inline fn masked_sum(numbers: [u32; 64], mask: u64) -> Int {
  var total = 0
  for slot in 0..64 {
    total += if (mask >> slot) & 1 == 1 { Int(numbers[slot]) } else { 0 }
  }

  total
}

// Each piece has only real shots, whose place and frames are the ones that are recorded for them.
pub spec fn Blocks.fits(self, frames: [u32]) -> Bool {
  every piece, mask in @piece_masks {
    every slot in 0..64 {
      if has_bit(mask, slot) {
        @slot_fits(@piece_blocks.get(piece) else nowhere, slot, frames)
      }
    }
  }
}

spec fn Blocks.slot_fits(self, number: Int, slot: Int, frames: [u32]) -> Bool {
  block = @all.get(number) else return false
  lengths = @frames.get(number) else return false
  shot = block.slots.get(slot) else return false
  place = @places.get(shot) else return false
  place == 64 * number + slot and lengths.get(slot) == frames.get(shot)
}

// What the blocks hold for a shot, and for an asset.
pub spec fn Blocks.assets(self, shot: Int) -> [u32] {
  place = @places.get(shot) else return []
  block = @all.get(place / 64) else return []
  block.targets(place % 64)
}

pub spec fn Blocks.shots(self, asset: Int) -> [u32] {
  @by_asset.row_or_empty(asset).flat_map(piece => @piece_shots(piece))
}

spec fn Blocks.piece_shots(self, piece: Int) -> [u32] {
  number = @piece_blocks.get(piece) else return []
  block = @all.get(number) else return []
  bits.chosen([@piece_masks.get(piece) else 0], block.slots)
}
