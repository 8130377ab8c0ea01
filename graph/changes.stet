// Finds the shots that a change touches, for `combined_cost` to add up or `shots_to_redo` to list.

part of shotgraph

// Some of the film's shots, in whichever form was the quickest to find.
type ShotSet =
  // Once each and in ascending order. It's for a few links, since it takes no time for the rest.
  | listed(List<Shot>)
  // A mask of slots for each block. It's for assets whose links are all in the blocks.
  | selected(List<u64>)
  // A flag for each shot.
  | flagged(List<Bool>)

// A shot needs a changed asset just if it's linked to one, or to an asset that contains one.
inline fn Graph.shots_touched(self, changed: [Asset]) -> ShotSet {
  proved require every asset in changed { Int(asset) < @asset_count() }
  claim never panics
  claim @is_well_formed(result)
    and every shot: Int { @is_in(result, shot) == @touches(changed, shot) }

  if @nesting.is_flat() {
    proof touches_when_flat(self, changed)
    return @shots_linked_to(changed)
  }

  affected = reach.reached(@nesting.containers, changed)
  proof touches_through(self, changed, affected)
  @shots_linked_to(affected)
}

// Without `inline`, handing back the set makes a small change's cost take a quarter longer.
inline fn Graph.shots_linked_to(self, assets: [Asset]) -> ShotSet {
  proved require every asset in assets { Int(asset) < @asset_count() }
  claim never panics
  claim @is_well_formed(result)
    and every shot: Int { @is_in(result, shot) == @is_linked_to_any(assets, shot) }

  is_within_blocks = @is_within_blocks(assets)
  if @have_few_links(assets, is_within_blocks) {
    proof @links_known()
    return :listed(@gathered_shots(assets))
  }

  selection = @blocks.select_shots(assets)
  if is_within_blocks { :selected(selection) } else { :flagged(@flag_shots(assets, selection)) }
}

// Choosing a form

// Gathering and sorting one link takes about as long as going through this many bytes of marks.
const marks_per_link = 512

// Whether it's quicker to gather these assets' shots than to mark them. Marking takes a mask for
// every block, and beyond the blocks, a flag for every shot and every bundle.
inline fn Graph.have_few_links(self, assets: [Asset], is_within_blocks: Bool) -> Bool {
  claim never panics

  flags = if is_within_blocks { 0 } else { @shot_count() + @by_asset.bundle_count() }
  var left = (8 * @blocks.layout.all.size + flags) / marks_per_link - assets.size
  for asset in assets {
    if left < 0 { break }
    left -= @blocks.count_past(Int(asset), left) + @by_asset.count_past(Int(asset), left)
  }

  left >= 0
}

// Whether the blocks have all the links of these assets.
fn Graph.is_within_blocks(self, assets: [Asset]) -> Bool {
  claim if result {
    every shot: Int {
      @is_linked_to_any(assets, shot) == @blocks.links_to_any(assets, shot)
    }
  } else {
    @by_asset.node_count > 0
  }

  if @by_asset.node_count == 0 { return true }
  for asset in assets {
    if @by_asset.has_links(Int(asset)) { return false }
  }

  true
}

// Making one

fn Graph.gathered_shots(self, assets: [Asset]) -> List<Shot> {
  proved require every asset in assets { Int(asset) < @asset_count() }
  claim never panics
  claim result.is_sorted() and every shot: Shot {
    result.count_of(shot) == Int(@is_linked_to_any(assets, Int(shot)))
  }

  var shots = List<Shot>()
  for at, asset in assets {
    invariant every shot: Shot {
      shots.has(shot) == @is_linked_to_any(assets[..at], Int(shot))
    }

    shots.append(@shots_of(asset) catch _ { panic("the asset is in the film") })
  }

  order.sorted_once(shots)
}

// Returns whether each shot is selected, or the side links it to one of the assets.
fn Graph.flag_shots(self, assets: [Asset], selection: [u64]) -> List<Bool> {
  proved require every asset in assets { Int(asset) < @by_asset.node_count }
  proved require @blocks.layout.is_selection(selection),
    every shot: Int {
      @blocks.layout.selects(selection, shot) == @blocks.links_to_any(assets, shot)
    }

  claim never panics
  claim result.size == @shot_count() and every shot: Int {
    (result.get(shot) else false) == @is_linked_to_any(assets, shot)
  }

  nodes = assets.map(asset => Size(Int(asset)))
  var is_flagged = @by_asset.flag_targets(nodes)

  @blocks.layout.mark(selection, edit is_flagged)
  proof { is_linked_either_way(self, assets) }

  is_flagged
}

// Reading one

inline fn Graph.frames_of(self, set: ShotSet) -> Int {
  proved require @is_well_formed(set)
  claim never panics
  claim result == @frames_where(shot => @is_in(set, shot))

  match set {
    :listed(shots) => {
      proof costs_listed(self, shots, shot => @is_in(set, shot))
      shots.sum(shot => Int(@frames[Int(shot)]))
    }
    :selected(selection) => @blocks.layout.frames_of(selection, proof_only(@frames))
    :flagged(is_flagged) => flagged_frames(@frames, is_flagged)
  }
}

simd fn flagged_frames(frames: [u32], is_flagged: [Bool]) -> Int {
  require is_flagged.size == frames.size <= max_count
  claim result == cost_of(frames, shot => Int(is_flagged.get(shot) else false))

  var total = 0
  for next, length in frames {
    // Each shot is added at most once, however many of the assets it's linked to.
    invariant total == lists.total_below(
      next,
      shot => Int(is_flagged.get(shot) else false) * Int(frames.get(shot) else 0),
    )

    total += if is_flagged[next] { length } else { 0 }
  }

  total
}

inline fn Graph.list_of(self, take set: ShotSet) -> List<Shot> {
  proved require @is_well_formed(set)
  claim never panics
  claim result.is_sorted()
    and every shot: Shot { result.count_of(shot) == Int(@is_in(old set, Int(shot))) }

  match take set {
    :listed(shots) => shots
    :selected(selection) => @blocks.layout.shots_in(selection)
    :flagged(is_flagged) => {
      proof {
        bits.lists_flagged(is_flagged)
        as_shots(bits.flagged_positions(is_flagged))
      }

      bits.flagged(is_flagged, shot => Shot(shot))
    }
  }
}

spec fn Graph.is_linked_to_any(self, assets: [Asset], shot: Int) -> Bool {
  any asset in assets { @has_link(shot, Int(asset)) }
}

spec fn Graph.is_in(self, set: ShotSet, shot: Int) -> Bool {
  match set {
    :listed(shots) => 0 <= shot < @shot_count() and shots.count_of(Shot(shot)) > 0
    :selected(selection) => @blocks.layout.selects(selection, shot)
    :flagged(is_flagged) => is_flagged.get(shot) else false
  }
}

spec fn Graph.is_well_formed(self, set: ShotSet) -> Bool {
  match set {
    :listed(shots) => shots.is_sorted()
      and every shot: Shot { shots.count_of(shot) <= Int(Int(shot) < @shot_count()) }
    :selected(selection) => @blocks.layout.is_selection(selection)
    :flagged(is_flagged) => is_flagged.size == @shot_count()
  }
}
