// All of a film's blocks, and the packed lists that lead into them from each asset.

part proofs/blocks

import parallel

import ./bits
import ./block { Block }
import ./carve { Carving, all_bytes_saved, are_kept, blocks_of }
import ./gather { Gatherer, can_gather, in_row }
import ./layout { Layout, cost_of, first_piece, times_in_blocks }
import ./lists { as_u32, call_visit, index_of, occurrences, total_below }
import ./order { is_in_order }
import ./rows { Rows }
import ./shotgraph { Asset, Shot }
import ./side { Side }
import ./split { Member, Split }

// An asset's row lists its pieces, block by block. Every loose link to a shot in a block is listed
// here, even if the block doesn't have that asset, so that a question about assets can usually be
// answered from the masks alone.
//
// In a film with no blocks, `by_asset` has no rows.
pub type Blocks { pub readonly layout: Layout = Layout.empty(), by_asset: Rows = Rows.new() }
  claim every piece in @by_asset.entries { piece < @layout.piece_masks.size }
  claim go_by_block(@layout, @by_asset)

// Nearly all rows have at most this many pieces.
const short_row = 16

// `rest` has the links that the carvings don't, from shots to assets. Also returns the cost of each
// asset's links here.
pub fn Blocks.with_costs(
  take carvings: List<Carving>,
  frames: [u32],
  rest: Side,
) -> (Blocks, List<Int>) {
  proved require are_kept(carvings, frames.size, rest.target_count),
    rest.node_count == frames.size <= shotgraph.max_count
  proved require rest.target_count <= shotgraph.max_count
  proved require carvings.sum(carving => carving.link_count) + rest.words() <= shotgraph.max_count
  proved require every shot: Int {
    every asset: Int {
      times_in_blocks(blocks_of(carvings), shot, asset) + rest.times(shot, asset) <= 1
    }
  }

  claim never panics
  claim identical(result.0.layout.all, blocks_of(carvings))
    and result.0.is_for(frames, rest.target_count)
  claim result.0.lists_links(rest) and result.1.size == rest.target_count
  claim every asset, cost in result.1 {
    cost == cost_of(frames, shot => result.0.times(shot, asset))
  }

  claim result.0.bytes()
    <= 8 * carvings.sum(carving => carving.link_count) + 4 * result.0.loose_count(rest)

  if carvings.is_empty() { return (Blocks {}, List.filled(rest.target_count, 0)) }

  prove every carving in carvings { carving.pieces.shot_masks.size <= carving.link_count }
  prove carvings.sum(carving => carving.pieces.shot_masks.size)
    <= carvings.sum(carving => carving.link_count)
  (laid_out, splits) = layout.lay_out(carvings, frames)
  proof {
    can_gather_all(old carvings, laid_out, rest)
    can_total_all(laid_out, frames, rest)
  }

  shot_frames: ProofOnly<List<u32>> = proof_only(frames)

  // The costs walk the entries for themselves, so that they needn't wait for the rows.
  (by_asset, costs) = parallel.both_complete(
    () => pieces_by_asset(laid_out, splits, rest),
    () => total_costs(laid_out, splits, rest, shot_frames),
  )

  spec entries = all_entries(laid_out.all, laid_out.all.size, rest)
  prove every piece in by_asset.entries { piece < laid_out.piece_masks.size } by {
    has_known_pieces(laid_out, laid_out.all.size, rest)
    rows.finds_entry(by_asset, piece, by_asset.count())
  }

  proof files_by_block(laid_out, by_asset, rest)
  blocks = Blocks { layout: laid_out, by_asset }
  proof {
    lists_all_links(blocks, rest)
    saves_bytes(old carvings, blocks, rest)
  }

  prove every asset, cost in costs {
    cost == cost_of(frames, shot => blocks.times(shot, asset))
  } by {
    prove blocks.by_asset.row_or_empty(asset) == in_row(entries, asset)
    costs_row(blocks, frames, asset)
  }

  (blocks, costs)
}

// An entry is an asset and a piece that it's in. A Filer makes the assets' rows from the entries,
// and a Tally makes their costs.
trait Collector {
  // All that it's going to be given, and what it has been so far.
  spec planned(self) -> [(u32, u32)]
  spec collected(self) -> [(u32, u32)]

  // It's still the same job, with the same plan.
  spec carries_on(self, before: Self) -> Bool

  collect(edit self, asset: u32, piece: u32)
    proved require @has_next([(asset, piece)])
    claim @has_collected(old self, [(asset, piece)])
}

// Hands over the entries one at a time, so that no list of them is allocated. It goes block by
// block, giving each one's members and then its shots' loose links in `rest`.
fn add_entries<C: Collector>(edit collector: C, laid_out: Layout, splits: [Split], rest: Side) {
  proved require laid_out.has_splits(splits), laid_out.places.size == rest.node_count
  proved require collector.collected().size == 0,
    collector.planned() == all_entries(laid_out.all, laid_out.all.size, rest)
  claim never panics
  claim collector.collected() == collector.planned() and collector.carries_on(old collector)

  var first = u32(0)
  for number, block in laid_out.all {
    invariant collector.collected() == all_entries(laid_out.all, number, rest)
    invariant collector.carries_on(old collector) and first == first_piece(laid_out.all, number)

    proof comes_next(laid_out, number, rest)
    add_members(edit collector, block, splits[number].members, first)
    add_loose_links(edit collector, block.shots(), rest, first)
    first += u32(splits[number].shot_masks.size)
  }
}

// `first` is the number of the block's first piece.
inline fn add_members<C: Collector>(
  edit collector: C,
  block: Block,
  members: [Member],
  first: u32,
) {
  spec entries = member_entries(block, members, first)

  proved require members == block.split.members, first < 1 << 31, collector.has_next(entries)
  claim collector.has_collected(old collector, entries)

  for at, member in members {
    invariant collector.has_collected(old collector, entries[..at])

    collector.collect(block.assets[member.column], first + member.piece)
  }
}

// A block's first pieces are its single shots, in order.
inline fn add_loose_links<C: Collector>(edit collector: C, shots: [u32], rest: Side, first: u32) {
  proved require shots.size <= 64, first < 1 << 31, every shot in shots { shot < rest.node_count }
  proved require collector.has_next(loose_entries(shots, rest, first))
  claim collector.has_collected(old collector, loose_entries(shots, rest, first))

  for slot, shot in shots {
    invariant collector.has_collected(old collector, loose_entries(shots[..slot], rest, first))

    proof loose_come_next(shots, slot, rest, first)
    (piece, assets) = (first + u32(slot), rest.loose_targets(shot))
    spec (before, entries) = (collector, assets.map(asset => (asset, piece)))
    prove collector.has_next(entries)
    for at, asset in assets {
      invariant collector.has_collected(before, entries[..at])

      collector.collect(asset, piece)
    }
  }
}

// Files each piece in its asset's row. It's a type of its own because only a Gatherer of u32 fits.
type Filer { gatherer: Gatherer<u32> }

Filer is Collector {
  spec fn planned(self) -> [(u32, u32)] { @gatherer.plan }
  spec fn collected(self) -> [(u32, u32)] { @gatherer.added }
  spec fn carries_on(self, before: Filer) -> Bool { @gatherer.continues(before.gatherer) }

  inline fn collect(edit self, asset: u32, piece: u32) { @gatherer.add(asset, piece) }
}

fn pieces_by_asset(laid_out: Layout, splits: [Split], rest: Side) -> Rows {
  spec entries = all_entries(laid_out.all, laid_out.all.size, rest)

  proved require laid_out.has_splits(splits),
    laid_out.places.size == rest.node_count,
    can_gather(entries, rest.target_count)
  claim never panics
  claim result.count() == rest.target_count and result.entries.size == entries.size
  claim every asset: Int { result.row_or_empty(asset) == in_row(entries, asset) }

  // The first walk counts each row's entries, and the second puts them in their places.
  var filer = Filer { gatherer: Gatherer<u32>.new(rest.target_count, proof_only(entries)) }
  add_entries(edit filer, laid_out, splits, rest)
  filer.gatherer.start_filling(0)
  add_entries(edit filer, laid_out, splits, rest)
  Rows.gathered(filer.gatherer)
}

// Each asset's cost so far, from the weights of its pieces. Like a Gatherer, it has a plan of the
// assets and pieces that will be added, which shows that no cost can overflow.
type Tally {
  costs: List<Int>,
  weights: List<Int>,
  plan: ProofOnly<List<(u32, u32)>>,
  added: ProofOnly<List<(u32, u32)>> = proof_only([]),
}
  claim can_total(@plan, @weights, @costs.size) and @added.is_prefix_of(@plan)
  claim every asset, cost in @costs { cost == cost_in(@added, @weights, asset) }

// Adds each piece's weight to its asset's cost.
Tally is Collector {
  spec fn planned(self) -> [(u32, u32)] { @plan }
  spec fn collected(self) -> [(u32, u32)] { @added }

  spec fn carries_on(self, before: Tally) -> Bool {
    @costs.size == before.costs.size and @weights == before.weights and @plan == before.plan
  }

  inline fn collect(edit self, asset: u32, piece: u32) {
    claim never panics

    @costs[asset] += @weights[piece]
    @added = proof_only(@added + [(asset, piece)])
  }
}

// One pass over the bundles, in which each is added up once.
fn total_costs(
  laid_out: Layout,
  splits: [Split],
  rest: Side,
  frames: ProofOnly<List<u32>>,
) -> List<Int> {
  spec entries = all_entries(laid_out.all, laid_out.all.size, rest)

  proved require laid_out.has_splits(splits),
    laid_out.has_frames(frames),
    laid_out.places.size == rest.node_count
  proved require can_gather(entries, rest.target_count)
  proved require every asset: Int {
    weight_of(laid_out, frames, in_row(entries, asset)) < 1 << 63
  }

  claim never panics
  claim result.size == rest.target_count
  claim every asset, cost in result { cost == weight_of(laid_out, frames, in_row(entries, asset)) }

  weights = laid_out.weights(frames)
  proof has_known_pieces(laid_out, laid_out.all.size, rest)
  prove every asset: Int {
    cost_in(entries, weights, asset) == weight_of(laid_out, frames, in_row(entries, asset))
  } by {
    weighs_row(laid_out, frames, weights, entries, asset)
  }

  var tally = Tally { costs: List.filled(rest.target_count, 0), weights, plan: proof_only(entries) }
  add_entries(edit tally, laid_out, splits, rest)
  tally.costs
}

pub fn Blocks.byte_size(self) -> Int {
  proved require @bytes() <= 1 << 62
  claim never panics
  claim result == @bytes()

  if @layout.all.is_empty() { 0 } else { @layout.byte_size() + @by_asset.byte_size() }
}

// Besides a block itself, the layout keeps the frames of each of its 64 slots, and for each of its
// pieces a mask of shots and the block's number. Each member is an entry in an asset's row.
const slot_frames_bytes = 64 * 4
const piece_bytes = 8 + 4
const entry_bytes = 4

// How much smaller a carving's links are here than in plain lists, where each takes 8 bytes.
pub fn bytes_saved(carving: Carving) -> Int {
  Carving { block, pieces, link_count, .. } = carving
  stored = block.byte_size()
    + slot_frames_bytes
    + piece_bytes * pieces.shot_masks.size
    + entry_bytes * pieces.members.size
  8 * link_count - stored
}

// What it takes to have any blocks at all: a place for every shot, and a row for every asset.
pub fn table_bytes(shot_count: Size, asset_count: Size) -> Int {
  4 * shot_count + rows.byte_size(asset_count, 0)
}

inline fn Blocks.pieces_of(self, asset: Size) -> [u32] {
  claim result == @by_asset.row_or_empty(asset) and @layout.has_pieces(result)

  @by_asset.row_if_any(asset)
}

// Of the asset's pieces, this reads just those in the shot's own block.
pub fn Blocks.has(self, shot: Size, asset: Size) -> Bool {
  claim never panics
  claim result == (@times(shot, asset) > 0)

  proof layout.finds_block(@layout.places, @layout.all, shot)
  (number, slot) = @layout.place_of(shot) else return false
  pieces = @pieces_of(asset)
  proof unfold go_by_block(@layout, @by_asset)
  start = pieces.partition_point(piece => @layout.piece_blocks[piece] < number)
  for at in start..pieces.size {
    invariant every done in 0..at { not @layout.piece_has(pieces[done], shot) }

    if @layout.piece_blocks[pieces[at]] > number { break }
    if (@layout.piece_masks[pieces[at]] >> slot) & 1 == 1 { return true }
  }

  false
}

// Counts an asset's links without listing them, and stops once it's past the limit.
pub fn Blocks.count_past(self, asset: Size, limit: Size) -> Int {
  claim never panics
  claim 0 <= result <= limit + (1 << 32)

  var count = 0
  for piece in @pieces_of(asset) {
    if count > limit { break }
    count += @layout.piece_masks[piece].count_ones()
  }

  count
}

pub simd fn Blocks.each_shot<E>(self, asset: Size, visit: fn(u32) fails E) fails E {
  proved require every shot: Int { @times(shot, asset) <= 1 }
  claim if succeeds {
    every shot: u32 { call_visit(shot).calls.size == @times(shot, asset) }
  } except [visit]

  pieces = @pieces_of(asset)
  var start: Size = 0
  while start < pieces.size {
    invariant every shot: u32 {
      call_visit(shot).calls.size == @layout.times_in_pieces(pieces[..start], shot)
    }

    (portion, end) = @layout.joined(pieces, start)
    proof {
      layout.splits_pieces(@layout, pieces, start, end)
      layout.picks_shots(@layout, portion.block, portion.mask)
    }

    prove every shot: u32 {
      @layout.times_in_pieces(pieces[start..end], shot)
        == Int(@layout.covers(portion.block, portion.mask, shot))
    } by {
      prove @times(shot, asset) <= 1
    }

    bits.each_picked(portion.mask, @layout.all[portion.block].slots, visit)
    start = end
  }
}

// Returns an asset's shots, in ascending order.
pub simd fn Blocks.shots_of(self, asset: Size) -> List<Shot> {
  proved require every shot: Int { @times(shot, asset) <= 1 }
  claim never panics
  claim is_in_order(result)
    and every shot: Shot { result.count_of(shot) == @times(Int(shot), asset) }

  @layout.shots_of(@pieces_of(asset))
}

// Returns a selection of the shots that use any of these assets.
pub simd fn Blocks.select_shots(self, assets: [Asset]) -> List<u64> {
  proved require @layout.all.size == 0 or @has_rows(assets)
  claim never panics
  claim @layout.is_selection(result)
    and every shot: Int { @layout.selects(result, shot) == @links_to_any(assets, shot) }

  var selection = @layout.empty_selection()
  if @layout.all.is_empty() { return selection }

  // A loop over each row would mispredict where it ends. So the short rows are first copied end to
  // end, by copying a fixed number of entries and keeping only the row's own.
  var pieces = [u32(0); 16 * short_row]
  for number in 0..assets.size.ceil_div(16) {
    invariant @layout.is_selection(selection)
    invariant every shot: Int {
      @layout.selects(selection, shot)
        == @links_to_any(assets[..min(16 * number, assets.size)], shot)
    }

    var size: Size = 0
    for at in 16 * number..min(16 * number + 16, assets.size) {
      invariant @layout.is_selection(selection)
        and size <= short_row * (at - 16 * number)
        and @layout.has_pieces(pieces[..size])
      invariant every shot: Int {
        (@layout.selects(selection, shot) or @layout.times_in_pieces(pieces[..size], shot) > 0)
          == @links_to_any(assets[..at], shot)
      }

      asset = Int(assets[at])
      spec before = pieces[..size]
      proof links_to_more(self, assets, at)
      (start, end) = (@by_asset.starts[asset], @by_asset.starts[asset + 1])
      if end - start <= short_row
          and @by_asset.entries.slice(start, start + short_row) is some(row) {
        pieces[size..size + short_row].copy_from(row)
        size += end - start
        prove pieces[..size] == before + @by_asset.row_or_empty(asset)
      } else {
        @layout.select(@pieces_of(asset), edit selection)
      }
    }

    @layout.select(pieces[..size], edit selection)
  }

  selection
}

pub spec fn Blocks.links_to_any(self, assets: [Asset], shot: Int) -> Bool {
  any asset in assets { @times(shot, Int(asset)) > 0 }
}

pub spec fn Blocks.has_rows(self, assets: [Asset]) -> Bool {
  every asset in assets { Int(asset) < @by_asset.count() }
}

// How many of an asset's pieces have this shot.
pub spec fn Blocks.times(self, shot: Int, asset: Int) -> Int {
  @layout.times_in_pieces(@by_asset.row_or_empty(asset), shot)
}

// The assets' rows have the blocks' own links, and the rest's loose links to the blocks' shots.
pub spec fn Blocks.lists_links(self, rest: Side) -> Bool {
  every shot: Int {
    every asset: Int {
      @times(shot, asset)
        == times_in_blocks(@layout.all, shot, asset)
          + if @layout.has_shot(shot) { occurrences(rest.loose(shot), asset) } else { 0 }
    }
  }
}

pub spec fn Blocks.is_for(self, frames: [u32], asset_count: Int) -> Bool {
  @layout.has_frames(frames)
    and if @layout.all.size == 0 {
      @layout.places.size == 0 and @by_asset.count() == 0
    } else {
      @layout.places.size == frames.size and @by_asset.count() == asset_count
    }
}

pub spec fn Blocks.bytes(self) -> Int {
  if @layout.all.size == 0 { 0 } else { @layout.bytes() + @by_asset.byte_size() }
}

// How many of the rest's loose links are to the blocks' shots.
pub spec fn Blocks.loose_count(self, rest: Side) -> Int {
  total_below(rest.node_count, shot => if @layout.has_shot(shot) {
    rest.loose(shot).size
  } else {
    0
  })
}
