// A film's blocks laid end to end: where each shot is among them, and which shots each piece has.
// A piece is a mask of one block's slots, and is either a bundle or a single shot.

part proofs/layout

import masks
import cpu/simd512
import sorted/numbers

import ./bits
import ./block { Block, Slot }
import ./carve { Carving, are_apart, blocks_of, times_carved }
import ./lists { grid_total, index_of, is_ascending, occurrences, picks, total_below }
import ./order { as_assets, as_shots, is_in_order }
import ./rows { Rows }
import ./shotgraph { Asset, Bundle, Shot, are_sound, times_in_bundles }
import ./split { Split, is_within }

// In a film with no blocks, all of the lists are empty.
pub type Layout {
  pub readonly all: List<Block> = [],
  pub readonly bundle_count: Size = 0,
  // For each shot, 64 times its block plus its slot.
  pub readonly places: List<u32> = [],
  // For each block, the frames of the shot in each slot.
  pub readonly frames: List<[u32; 64]> = [],
  pub readonly piece_blocks: List<u32> = [],
  pub readonly piece_masks: List<u64> = [],
}
  claim are_places(@places, @all)
    and @places.size <= shotgraph.max_count
    and @frames.size == @all.size
  claim are_pieces(@piece_blocks, @piece_masks, @all) and @piece_masks.size < 1 << 31
  claim @bundle_count == @all.sum(block => block.bundle_count)

// Some of one block's shots.
pub data Portion { block: u32, mask: u64 }

// In place of the place of a shot that's in no block.
pub const nowhere: u32 = 0xffff_ffff

pub fn Layout.empty() -> Layout { Layout {} }

// Also returns each block's split, which isn't kept.
pub fn lay_out(take carvings: List<Carving>, frames: [u32]) -> (Layout, List<Split>) {
  proved require are_apart(carvings, frames.size), frames.size <= shotgraph.max_count
  proved require carvings.sum(carving => carving.pieces.shot_masks.size) < 1 << 31
  claim identical(result.0.all, blocks_of(carvings))
    and result.0.has_frames(frames)
    and result.0.has_splits(result.1)
  claim never panics
  claim result.0.places.size == frames.size

  places = find_places(carvings, frames.size)
  spec whole = blocks_of(carvings)
  proof counts_pieces(carvings, carvings.size)
  var all = List<Block>(), splits = List<Split>()
  all.reserve_exact(carvings.size)
  splits.reserve_exact(carvings.size)
  for at, carving in take carvings {
    invariant identical(all, whole[..at]) and identical(splits, whole[..at].map(each => each.split))

    (block, split) = carving.into_parts()
    all.push(block)
    splits.push(split)
  }

  var slot_frames = List<[u32; 64]>(), piece_blocks = List<u32>(), piece_masks = List<u64>()
  var bundle_count: Size = 0
  prove every split in splits { split.shot_masks.size <= 1 << 12 }
  piece_count = splits.sum(split => split.shot_masks.size)
  slot_frames.reserve_exact(all.size)
  piece_blocks.reserve_exact(piece_count)
  piece_masks.reserve_exact(piece_count)
  for number, block in all {
    invariant are_pieces(piece_blocks, piece_masks, all[..number])
      and are_frames(slot_frames, all[..number], frames)
    invariant bundle_count == all[..number].sum(each => each.bundle_count)
      and bundle_count <= number * (1 << 12)

    spec (old_blocks, old_masks) = (piece_blocks, piece_masks)
    piece_masks.extend(splits[number].shot_masks)
    piece_blocks.grow_to(piece_masks.size, u32(number))
    proof adds_pieces(old_blocks, old_masks, all[..number], block, piece_blocks)
    slot_frames.push(block.by_slot(frames))
    bundle_count += block.bundle_count
  }

  (Layout { all, bundle_count, places, frames: slot_frames, piece_blocks, piece_masks }, splits)
}

// Returns, for each shot, 64 times its block plus its slot.
pub fn find_places(carvings: [Carving], shot_count: Size) -> List<u32> {
  proved require are_apart(carvings, shot_count)
  claim never panics
  claim result.size == shot_count and are_places(result, blocks_of(carvings))

  var places = List.filled(shot_count, nowhere)
  for number, carving in carvings {
    invariant places.size == shot_count and are_places(places, blocks_of(carvings[..number]))
    invariant every shot, place in places {
      place == nowhere or times_carved(carvings[..number], shot) > 0
    }

    shots = carving.block.shots()
    prove carvings == carvings[..number] + [carving] + carvings[number + 1..]
    prove every shot in shots { shot < shot_count and places[shot] == nowhere } by {
      prove occurrences(shots, shot) > 0
        and times_carved(carvings[number + 1..], shot) >= 0
        and times_carved(carvings[..number], shot) >= 0
      prove times_carved(carvings, shot) >= times_carved(carvings[..number], shot) + 1
    }

    spec before = places
    for slot, next in shots {
      invariant every shot, place in places {
        place
          == if 0 <= index_of(shots, shot) < slot {
            64 * number + index_of(shots, shot)
          } else {
            before[shot]
          }
      }

      places[next] = u32(64 * number + slot)
    }
  }

  places
}

// Whether any shot that's in no block has links. `rest` has a row for each shot.
pub fn has_strays(carvings: [Carving], rest: Rows) -> Bool {
  proved require are_apart(carvings, rest.count())
  claim never panics
  claim result == any shot in 0..rest.count() {
    rest.row_or_empty(shot).size > 0 and not is_in_a_block(blocks_of(carvings), shot)
  }

  for shot, place in find_places(carvings, rest.count()) {
    if place == nowhere and not rest.row(shot).is_empty() { return true }
  }

  false
}

pub fn Layout.byte_size(self) -> Int {
  proved require @bytes() <= 1 << 62
  claim never panics
  claim result == @bytes()

  var total = 4 * (@places.size + 64 * @frames.size + @piece_blocks.size) + 8 * @piece_masks.size
  spec tables = total
  for number, block in @all {
    invariant total == tables + block_bytes(@all[..number])

    total += block.byte_size()
  }

  total
}

// Returns a shot's block and slot.
pub inline fn Layout.place_of(self, shot: Int) -> (Int, Slot)? {
  claim (result is not none) == @has_shot(shot)
  claim if result is some((number, slot)) {
    0 <= number < @all.size and @all[number].shot_list().get(slot) == shot and every asset: Int {
      times_in_blocks(@all, shot, asset) == @all[number].times(shot, asset)
    }
  } else {
    every asset: Int { times_in_blocks(@all, shot, asset) == 0 }
  }

  proof finds_block(@places, @all, shot)
  place = try @places.get(shot)
  if place == nowhere { none } else { (Int(place) / 64, Int(place) % 64) }
}

pub inline fn Layout.has_shot(self, shot: Int) -> Bool {
  (@places.get(shot) else nowhere) != nowhere
}

// Returns the frames of each piece's shots.
pub simd fn Layout.weights(self, frames: ProofOnly<List<u32>>) -> List<Int> {
  proved require @has_frames(frames)
  claim never panics
  claim result.size == @piece_masks.size
  claim every piece, weight in result {
    0 <= weight <= 1 << 38 and weight == @weight(frames, piece)
  }

  simd512.enable()
  var weights = List<Int>()
  weights.reserve_exact(@piece_masks.size)
  for next, mask in @piece_masks {
    invariant weights.size == next

    weights.push(@frames_in(@piece_blocks[next], mask, frames))
  }

  weights
}

// The total frames of the shots in a mask of one block's slots.
pub inline fn Layout.frames_in(self, number: Int, mask: u64, frames: ProofOnly<List<u32>>) -> Int {
  proved require @has_frames(frames), @fits(number, mask)
  claim never panics
  claim 0 <= result <= 1 << 38
    and result == cost_of(frames, shot => Int(@covers(number, mask, shot)))

  lengths = @frames[number]
  var total = 0
  for slot in 0..64 {
    invariant 0 <= total <= slot * (1 << 32)
      and total == total_below(slot, k => length_at(lengths, mask, k))

    total += if (mask >> slot) & 1 == 1 { Int(lengths[slot]) } else { 0 }
  }

  proof weighs_mask(self, number, mask, frames)
  total
}

// Returns the portion that the pieces from `start` make, as long as they're in the same block, and
// where those end.
pub inline fn Layout.joined(self, pieces: [u32], start: Size) -> (Portion, Size) {
  proved require start < pieces.size, @has_pieces(pieces)
  claim never panics
  claim start < result.1 <= pieces.size and @has_portions([result.0])
  claim every shot: Int {
    @covers(result.0.block, result.0.mask, shot)
      == (@times_in_pieces(pieces[start..result.1], shot) > 0)
  }

  block = @piece_blocks[pieces[start]]
  var mask = u64(0), end = start
  while end < pieces.size and @piece_blocks[pieces[end]] == block {
    // The mask has just the shots of the pieces so far.
    invariant start <= end <= pieces.size
      and (end == start or mask != 0)
      and @is_union(block, mask, pieces[start..end])

    proof joins_piece(self, block, mask, pieces[start..end], pieces[end])
    mask |= @piece_masks[pieces[end]]
    end += 1
  }

  (Portion { block, mask }, end)
}

// Returns the pieces' shots, in ascending order.
pub inline fn Layout.shots_of(self, pieces: [u32]) -> List<Shot> {
  proved require @has_pieces(pieces), every shot: Int { @times_in_pieces(pieces, shot) <= 1 }
  claim never panics
  claim is_in_order(result)
    and every shot: Shot { result.count_of(shot) == @times_in_pieces(pieces, Int(shot)) }

  block = @piece_blocks[pieces.first() else return []]
  var mask = u64(0), strays = u32(0)
  for at, piece in pieces {
    invariant (at == 0 or mask != 0) and (strays != 0 or @is_union(block, mask, pieces[..at]))

    proof if strays == 0 and @piece_blocks[piece] == block {
      joins_piece(self, block, mask, pieces[..at], piece)
    }

    mask |= @piece_masks[piece]
    strays |= @piece_blocks[piece] ^ block
  }

  // Most assets are in just one block, whose slots are already in order.
  if strays == 0 {
    proof {
      picks_shots(self, block, mask)
      as_shots(picks(mask, @all[block].slots))
      bits.finds_ends(mask)
    }

    if mask.is_power_of_two() {
      proof lists.finds_each(@all[block].shot_list())
      return [Shot(@all[block].slots[mask.trailing_zeros()])]
    }

    var shots = List<Shot>()
    shots.reserve_exact(64)
    bits.push_picked(mask, @all[block].slots, edit shots, shot => Shot(shot))
    return shots
  }

  var portions = List<Portion>(), start: Size = 0
  portions.reserve_exact(pieces.size)
  while start < pieces.size {
    invariant every shot: Int {
      @times_in_portions(portions, shot) == @times_in_pieces(pieces[..start], shot)
    }

    (portion, end) = @joined(pieces, start)
    proof splits_pieces(self, pieces, start, end)
    portions.push(portion)
    start = end
  }

  @sorted_shots(portions)
}

// Returns the portions' shots, in ascending order.
inline fn Layout.sorted_shots(self, portions: [Portion]) -> List<Shot> {
  proved require @has_portions(portions),
    every shot: Int { @times_in_portions(portions, shot) <= 1 }
  claim never panics
  claim is_in_order(result) and every shot: Shot {
    result.count_of(shot) == @times_in_portions(portions, Int(shot))
  }

  var count = 0, last_shot = -1, is_sorted = true
  for at, portion in portions {
    invariant if is_sorted {
      is_ascending(@picked(portions[..at]))
        and every shot in @picked(portions[..at]) { shot <= last_shot }
    }

    Portion { block, mask } = portion
    proof picks_between(self, block, mask)
    count += mask.count_ones()
    is_sorted &= @all[block].slots[mask.trailing_zeros()] > last_shot
    last_shot = @all[block].slots[mask.bit_width() - 1]
  }

  proof picks_portions(self, portions)
  if is_sorted {
    proof as_shots(@picked(portions))
    return @unsorted_shots(portions, count, shot => Shot(shot))
  }

  // A flag for every shot in the film is quicker than a sort, unless there are few to set.
  if count >= @places.size.ceil_div(32) {
    var flags = List.filled(@places.size, false)
    @flag(portions, edit flags)
    proof {
      bits.lists_flagged(flags)
      as_shots(bits.flagged_positions(flags))
    }

    return bits.flagged(flags, shot => Shot(shot))
  }

  var shots = @unsorted_shots(portions, count, shot => shot)
  prove shots == @picked(portions)
  numbers.sort_u32s(edit shots)
  proof { as_shots(shots) }

  shots.map(shot => Shot(shot))
}

inline fn Layout.unsorted_shots<T: Plain>(
  self,
  portions: [Portion],
  count: Size,
  item_of: pure fn(u32) -> T,
) -> List<T> {
  proved require @has_portions(portions)
  claim identical(result, @picked(portions).map(item_of))

  var shots = List<T>()
  shots.reserve_exact(count + bits.slack)
  for portion in portions {
    bits.push_picked(portion.mask, @all[portion.block].slots, edit shots, item_of)
  }

  shots
}

// Sets the flag of each of the portions' shots.
inline fn Layout.flag(self, portions: [Portion], edit flags: [Bool]) {
  proved require @has_portions(portions), flags.size >= @places.size
  claim never panics
  claim flags.size == old flags.size
  claim every shot in 0..flags.size {
    flags[shot] == ((old flags)[shot] or @times_in_portions(portions, shot) > 0)
  }

  for at, portion in portions {
    invariant every shot in 0..flags.size {
      flags[shot] == ((old flags)[shot] or @times_in_portions(portions[..at], shot) > 0)
    }

    proof covers_slots(self, portion.block, portion.mask)
    bits.flag_picked(portion.mask, @all[portion.block].slots, edit flags)
  }
}

// A *selection* has a mask of slots for each block, and is padded to a multiple of 32 masks.
pub inline fn Layout.empty_selection(self) -> List<u64> {
  claim @is_selection(result) and every shot: Int { not @selects(result, shot) }

  List.filled(@all.size.round_up(32), u64(0))
}

// Adds the pieces' shots to a selection.
pub inline fn Layout.select(self, pieces: [u32], edit selection: [u64]) {
  proved require @has_pieces(pieces), @is_selection(selection)
  claim never panics
  claim @is_selection(selection)
  claim every shot: Int {
    @selects(selection, shot)
      == (@selects(old selection, shot) or @times_in_pieces(pieces, shot) > 0)
  }

  for at, piece in pieces {
    invariant @is_selection(selection)
    invariant every shot: Int {
      @selects(selection, shot)
        == (@selects(old selection, shot) or @times_in_pieces(pieces[..at], shot) > 0)
    }

    proof selects_piece(self, selection, piece)
    selection[@piece_blocks[piece]] |= @piece_masks[piece]
  }
}

// Returns the selected shots, in ascending order.
pub simd fn Layout.shots_in(self, selection: [u64]) -> List<Shot> {
  proved require @is_selection(selection)
  claim never panics
  claim is_in_order(result)
    and every shot: Shot { result.count_of(shot) == Int(@selects(selection, Int(shot))) }

  @sorted_shots(@portions_in(selection))
}

// Sets the flag of each selected shot.
pub simd fn Layout.mark(self, selection: [u64], edit flags: [Bool]) {
  proved require @is_selection(selection), flags.size >= @places.size
  claim never panics
  claim flags.size == old flags.size
  claim every shot in 0..flags.size {
    flags[shot] == ((old flags)[shot] or @selects(selection, shot))
  }

  @flag(@portions_in(selection), edit flags)
}

inline fn Layout.portions_in(self, selection: [u64]) -> List<Portion> {
  proved require @is_selection(selection)
  claim never panics
  claim @has_portions(result) and every shot: Int {
    @times_in_portions(result, shot) == Int(@selects(selection, shot))
  }

  var portions = List<Portion>()
  portions.reserve_exact(@all.size)
  for first in 0..selection.size / 32 {
    invariant @has_portions(portions) and every shot: Int {
      @times_in_portions(portions, shot) == @times_selected(selection, 32 * first, shot)
    }

    found = nonzero_masks(selection, first)
    spec var done = 0
    for k in bits.set_in(found) {
      invariant 0 <= done <= 32 and every bit in 0..64 {
        has_bit(_rest.left, bit) == (has_bit(found, bit) and bit >= done)
      }

      invariant @has_portions(portions) and every shot: Int {
        @times_in_portions(portions, shot) == @times_selected(selection, 32 * first + done, shot)
      }

      number = 32 * first + k
      proof skips_blocks(self, selection, 32 * first + done, number)
      portions.push(Portion { block: u32(number), mask: selection[number] })
      spec done = k + 1
    }

    proof skips_blocks(self, selection, 32 * first + done, 32 * first + 32)
  }

  portions
}

// The total frames of the selected shots.
pub simd fn Layout.frames_of(self, selection: [u64], frames: ProofOnly<List<u32>>) -> Int {
  proved require @is_selection(selection), @has_frames(frames), frames.size <= shotgraph.max_count
  claim never panics
  claim result == cost_of(frames, shot => Int(@selects(selection, shot)))

  var total = 0
  proof costs_nothing(self, selection, frames)
  for first in 0..selection.size / 32 {
    invariant total == @cost_before(selection, 32 * first, frames)

    found = nonzero_masks(selection, first)
    spec var done = 0
    for k in bits.set_in(found) {
      invariant 0 <= done <= 32 and every bit in 0..64 {
        has_bit(_rest.left, bit) == (has_bit(found, bit) and bit >= done)
      }

      invariant total == @cost_before(selection, 32 * first + done, frames)

      number = 32 * first + k
      proof costs_next(self, selection, 32 * first + done, number, frames)
      total += @frames_in(number, selection[number], frames)
      spec done = k + 1
    }

    proof costs_next(self, selection, 32 * first + done, 32 * first + 32, frames)
  }

  proof costs_all(self, selection, frames)
  total
}

// Returns a bit for each of 32 masks, which is set if that one isn't 0.
inline fn nonzero_masks(selection: [u64], first: Size) -> u64 {
  proved require 32 * first + 32 <= selection.size
  claim every k in 32..64 { not has_bit(result, k) }
  claim every number in 32 * first..32 * first + 32 {
    has_bit(result, number - 32 * first) == (selection[number] != 0)
  }

  chunk = selection.chunk(first, 32)
  masks.bitmask_x32(k => chunk[k] != 0)
}

pub fn Layout.bundles(self, spare: Size) -> List<Bundle> {
  claim never panics
  claim result.size == @bundle_count and are_sound(result)
  claim every shot: Shot {
    every asset: Asset {
      times_in_bundles(result, shot, asset) <= times_in_blocks(@all, Int(shot), Int(asset))
    }
  }

  var bundles = List<Bundle>(), first: Size = 0
  bundles.reserve_exact(@bundle_count + spare)
  for number, block in @all {
    invariant first == first_piece(@all, number)
      and bundles.size == @all[..number].sum(each => each.bundle_count)
      and are_sound(bundles)
    invariant every shot: Shot {
      every asset: Asset {
        times_in_bundles(bundles, shot, asset)
          <= times_in_blocks(@all[..number], Int(shot), Int(asset))
      }
    }

    end = first + block.shots().size + block.bundle_count
    push_bundles(edit bundles, block, @piece_masks[first..end])
    first = end
  }

  bundles
}

// `shot_masks` are those of all the block's pieces.
inline fn push_bundles(edit bundles: List<Bundle>, block: Block, shot_masks: [u64]) {
  proved require shot_masks == block.split.shot_masks, are_sound(bundles)
  claim never panics
  claim bundles.size == old bundles.size + block.bundle_count and are_sound(bundles)
  claim every shot: Shot {
    every asset: Asset {
      times_in_bundles(bundles, shot, asset)
        <= times_in_bundles(old bundles, shot, asset) + block.times(Int(shot), Int(asset))
    }
  }

  first = block.shots().size
  for number in 0..block.bundle_count {
    invariant bundles.size == old bundles.size + number and are_sound(bundles)
    invariant every shot: Shot {
      every asset: Asset {
        times_in_bundles(bundles, shot, asset)
          <= times_in_bundles(old bundles, shot, asset)
            + times_before(block, first + number, Int(shot), Int(asset))
      }
    }

    mask = shot_masks[first + number]
    var shots = List<Shot>()
    shots.reserve_exact(mask.count_ones() + bits.slack)
    bits.push_picked(mask, block.slots, edit shots, shot => Shot(shot))
    bundle = Bundle { shots, assets: block.bundle_assets(number, asset => Asset(asset)) }
    proof copies_bundle(block, first + number, bundle)
    bundles.push(bundle)
  }
}

pub spec fn Layout.bytes(self) -> Int {
  block_bytes(@all) + 4 * @places.size + 4 * 64 * @all.size + 12 * @piece_masks.size
}

pub spec fn block_bytes(all: [Block]) -> Int {
  claim result >= 0

  all.sum(block => block.byte_size())
}

// The frames of the shots, with each counted this many times.
pub spec fn cost_of(frames: [u32], times: fn(Int) -> Int) -> Int {
  total_below(frames.size, shot => times(shot) * Int(frames.get(shot) else 0))
}

// The mask has only slots that this block fills.
pub spec fn Layout.fits(self, number: Int, mask: u64) -> Bool {
  0 <= number < @all.size and is_within(mask, @all[number].shot_list().size)
}

// The shot is in this block, and its bit is in the mask.
pub spec fn Layout.covers(self, number: Int, mask: u64, shot: Int) -> Bool {
  @all.get(number) is some(block) and has_bit(mask, index_of(block.shot_list(), shot))
}

pub spec fn Layout.piece_has(self, piece: Int, shot: Int) -> Bool {
  @covers(@piece_blocks.get(piece) else nowhere, @piece_masks.get(piece) else 0, shot)
}

pub spec fn Layout.has_pieces(self, pieces: [u32]) -> Bool {
  every piece in pieces { piece < @piece_masks.size }
}

pub spec fn Layout.times_in_pieces(self, pieces: [u32], shot: Int) -> Int {
  pieces.count(piece => @piece_has(piece, shot))
}

pub spec fn Layout.has_portions(self, portions: [Portion]) -> Bool {
  every portion in portions { portion.mask != 0 and @fits(portion.block, portion.mask) }
}

pub spec fn Layout.is_selection(self, selection: [u64]) -> Bool {
  selection.size % 32 == 0
    and @all.size <= selection.size
    and every number, mask in selection { mask == 0 or @fits(number, mask) }
}

pub spec fn Layout.selects(self, selection: [u64], shot: Int) -> Bool {
  @covers(@block_of(shot), selection.get(@block_of(shot)) else 0, shot)
}

pub spec fn Layout.block_of(self, shot: Int) -> Int { (@places.get(shot) else nowhere) / 64 }

pub spec fn Layout.weight(self, frames: [u32], piece: Int) -> Int {
  opaque

  cost_of(frames, shot => Int(@piece_has(piece, shot)))
}

pub spec fn Layout.has_frames(self, frames: [u32]) -> Bool { are_frames(@frames, @all, frames) }

pub spec fn Layout.has_splits(self, splits: [Split]) -> Bool {
  splits.size == @all.size
    and every number, block in @all { identical(splits[number], block.split) }
}

spec fn are_frames(by_slot: [[u32; 64]], all: [Block], frames: [u32]) -> Bool {
  by_slot.size == all.size and every number, block in all {
    every slot, shot in block.shot_list() { frames.get(shot) == by_slot[number][slot] }
  }
}

// The number of the first piece after those of the blocks before `end`.
pub spec fn first_piece(all: [Block], end: Int) -> Int {
  claim result >= 0

  if not 0 < end <= all.size {
    0
  } else {
    first_piece(all, end - 1) + all[end - 1].split.shot_masks.size
  }
}

// They're each block's pieces in turn.
pub spec fn are_pieces(blocks: [u32], masks: [u64], all: [Block]) -> Bool {
  blocks.size == masks.size == first_piece(all, all.size)
    and (every piece, mask in masks {
      mask != 0
        and blocks[piece] < all.size
        and is_within(mask, all[blocks[piece]].shot_list().size)
    })
    and every number, block in all {
      every piece, mask in block.split.shot_masks {
        blocks.get(first_piece(all, number) + piece) == number
          and masks.get(first_piece(all, number) + piece) == mask
      }
    }
}

pub spec fn is_in_a_block(all: [Block], shot: Int) -> Bool {
  any block in all {
    any each in block.shot_list() { each == shot }
  }
}

// The places and the blocks' slots lead to each other.
pub spec fn are_places(places: [u32], all: [Block]) -> Bool {
  all.size < 1 << 26
    and (every number, block in all {
      every slot, shot in block.shot_list() {
        shot < places.size and places[shot] == 64 * number + slot
      }
    })
    and every shot, place in places {
      place == nowhere
        or (place / 64 < all.size
          and place % 64 < all[place / 64].shot_list().size
          and all[place / 64].shot_list()[place % 64] == shot)
    }
}

// How many times the blocks have this link.
pub spec fn times_in_blocks(all: [Block], shot: Int, asset: Int) -> Int {
  all.sum(block => block.times(shot, asset))
}

// Only the block that a shot's place names has that shot.
pub proof fn finds_block(places: [u32], all: [Block], shot: Int) {
  spec place = places.get(shot) else nowhere

  require are_places(places, all)

  claim every number, block in all {
    index_of(block.shot_list(), shot) == if number == place / 64 { place % 64 } else { -1 }
  }

  claim place == nowhere or place / 64 < all.size
  claim every asset: Int {
    times_in_blocks(all, shot, asset)
      == if place == nowhere { 0 } else { all[place / 64].times(shot, asset) }
  }

  prove every asset: Int {
    times_in_blocks(all, shot, asset)
      == if place == nowhere { 0 } else { all[place / 64].times(shot, asset) }
  } by {
    is_in_one_block(all, place / 64, shot, asset)
  }
}

pub proof fn counts_links(carvings: [Carving], shot_count: Int, asset_count: Int) {
  require every carving in carvings { carving.block.is_within(shot_count, asset_count) }
  claim carvings.sum(carving => carving.link_count) == grid_total(
    shot_count,
    asset_count,
    (shot, asset) => times_in_blocks(blocks_of(carvings), shot, asset),
  )

  if carvings.last() is some(last) {
    earlier = carvings[..carvings.size - 1]
    counts_links(earlier, shot_count, asset_count)
    block.counts_links(last.block, shot_count, asset_count)
    prove blocks_of(carvings) == blocks_of(earlier) + [last.block]
    lists.grids_add(
      shot_count,
      asset_count,
      (shot, asset) => times_in_blocks(blocks_of(earlier), shot, asset),
      (shot, asset) => last.block.times(shot, asset),
      (shot, asset) => times_in_blocks(blocks_of(carvings), shot, asset),
    )
  }
}

pub proof fn costs_add(
  frames: [u32],
  first: fn(Int) -> Int,
  second: fn(Int) -> Int,
  both: fn(Int) -> Int,
) {
  require every shot in 0..frames.size { both(shot) == first(shot) + second(shot) }
  claim cost_of(frames, both) == cost_of(frames, first) + cost_of(frames, second)
}

pub proof fn picks_shots(layout: Layout, number: Int, mask: u64) {
  require layout.fits(number, mask)

  spec shots = picks(mask, layout.all[number].slots)
  claim is_ascending(shots) and every shot: Int {
    occurrences(shots, shot) == Int(layout.covers(number, mask, shot))
  }

  picks_slots(layout.all[number], mask)
}

pub proof fn splits_pieces(layout: Layout, pieces: [u32], start: Int, end: Int) {
  require 0 <= start <= end <= pieces.size
  claim every shot: Int {
    layout.times_in_pieces(pieces[..end], shot)
        == layout.times_in_pieces(pieces[..start], shot)
          + layout.times_in_pieces(pieces[start..end], shot)
      and layout.times_in_pieces(pieces[..end], shot) <= layout.times_in_pieces(pieces, shot)
  }
}

pub proof fn costs_agree(frames: [u32], first: fn(Int) -> Int, second: fn(Int) -> Int) {
  require every shot in 0..frames.size { first(shot) == second(shot) }
  claim cost_of(frames, first) == cost_of(frames, second)
}

pub proof fn cost_is_small(frames: [u32], times: fn(Int) -> Int) {
  require every shot in 0..frames.size { 0 <= times(shot) <= 1 }
  claim 0 <= cost_of(frames, times) <= frames.size * 0xffff_ffff

  sum_bounds(
    range_list(0, frames.size),
    shot => times(shot) * Int(frames.get(shot) else 0),
    0,
    0xffff_ffff,
  )
}
