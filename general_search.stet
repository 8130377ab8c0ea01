// The general search, for the links that no block has taken. It finds bicliques by starting with
// one for each asset, and merging those that are alike.
//
// Merging two bicliques makes one with both left sides and the right nodes that they have in
// common, and leaves each with the right nodes that were only its own:
//
//   A x {1, 2, 3}  and  B x {2, 3, 4}   become   (A + B) x {2, 3},  A x {1}  and  B x {4}
//
// That's the same links, each still covered once, whichever two are chosen. So the sketches and the
// numbers below only decide how much is saved, and can't make an answer wrong.

part proofs/general_search

import random

import ./cover { Cover, has_room, has_room_in, words }
import ./lists { grid_total, occurrences }
import ./rows { Rows, times_in }
import ./shotgraph { max_count }
import ./side { Side }
import ./sketch { Hasher, Sketch }

// How many lanes of two sketches have to agree, at each stage. The closest pairs go first, since a
// loose merge leaves large scraps. Starting at the last stage makes a typical film a fifth larger.
const stages: [Size; 4] = [14, 11, 7, 3]

// How many of the next bicliques in sketch order are considered as a partner.
const window = 16

// A stage ends with the first round that shrinks the cover by less than one part in this many. So
// the rounds that are repeated shrink it geometrically, and their total work is linear in its size.
const progress_divisor = 50

// Takes each shot's assets, in any order and with any repeats. Returns them packed with the bundles
// that were found, and how many different links there are. The links all stay loose unless the
// bundles save more than `overhead`, which is the bytes that it takes to have any.
pub fn bundle(take by_shot: Rows, asset_count: Size, overhead: Size) -> (Side, Size) {
  proved require by_shot.are_below(asset_count)
  proved require max(by_shot.entries.size, max(by_shot.count(), asset_count)) <= max_count
  claim never panics
  claim terminates
  claim result.0.node_count == by_shot.count() and result.0.target_count == asset_count
  claim every shot: Int {
    every asset: Int {
      result.0.times(shot, asset) == Int(by_shot.times(shot, asset) > 0)
    }
  }

  claim result.1
    == grid_total(by_shot.count(), asset_count, (shot, asset) => result.0.times(shot, asset))
  claim result.0.all_save_space() and result.0.words() <= result.1
  claim result.0.bundle_count() == 0 or 8 * (result.1 - result.0.words()) > overhead

  // Blocks often leave only assets that are each one shot's own.
  shot_count = by_shot.count()
  if not by_shot.has_repeats(asset_count) {
    spec links = by_shot
    link_count = by_shot.entries.size
    loose = Side.of_loose_links(by_shot, asset_count)
    proof {
      rows.counts_entries(links, asset_count)
      lists.grids_agree(
        shot_count,
        asset_count,
        (shot, asset) => links.times(shot, asset),
        (shot, asset) => loose.times(shot, asset),
      )
    }

    return (loose, link_count)
  }

  // Transposing sorts each row, which brings a repeated link next to its first.
  var by_asset = replace(edit by_shot, Rows.new()).transposed(asset_count)
  by_asset.dedup()
  cover = find_cover(by_asset, shot_count)
  var packed = side.pack(cover)
  link_count = by_asset.entries.size

  // A word that's saved here is saved in the other direction too.
  saved = 2 * (rows.byte_size(shot_count, link_count) - packed.byte_size())
  if packed.bundle_count() > 0 and saved <= overhead {
    packed = Side.of_loose_links(by_asset.transposed(shot_count), asset_count)
  }

  proof {
    rows.counts_entries(by_asset, shot_count)
    lists.grid_flips(asset_count, shot_count, (asset, shot) => by_asset.times(asset, shot))
    lists.grids_agree(
      shot_count,
      asset_count,
      (shot, asset) => by_asset.times(asset, shot),
      (shot, asset) => packed.times(shot, asset),
    )
    lists.grids_agree(
      shot_count,
      asset_count,
      (shot, asset) => cover.times(shot, asset),
      (shot, asset) => packed.times(shot, asset),
    )
  }

  (packed, link_count)
}

// Takes each asset's shots, and returns a cover of them that has the shots on its left. The second
// pass has the sides swapped, and finds shots that are alike in what the first one left over.
fn find_cover(by_asset: Rows, shot_count: Size) -> Cover {
  proved require by_asset.are_below(shot_count)
  proved require max(by_asset.entries.size, max(by_asset.count(), shot_count)) <= max_count
  claim never panics
  claim result.left_count == shot_count and result.right_count == by_asset.count()
  claim every shot: Int {
    every asset: Int { result.times(shot, asset) == by_asset.times(asset, shot) }
  }

  proof {
    rows.counts_entries(by_asset, shot_count)
    lists.grid_flips(by_asset.count(), shot_count, (asset, shot) => by_asset.times(asset, shot))
  }

  // An asset with one shot can't be in a bundle, so it sits out the search.
  var shared = Cover.empty(by_asset.count(), shot_count)
  for next in 0..by_asset.count() {
    invariant shared.left_count == by_asset.count() and shared.right_count == shot_count
    invariant every shot: Int {
      every asset: Int {
        shared.times(asset, shot)
          == if asset < next and by_asset.row_or_empty(asset).size > 1 {
            by_asset.times(asset, shot)
          } else {
            0
          }
      }
    }

    shots = by_asset.row(next)

    // The asset and its shots make a biclique that has just that asset's links.
    proof is_star(by_asset, next, shots)
    proof has_room(shared, [u32(next)], shots, (asset, shot) => by_asset.times(asset, shot))
    if shots.size > 1 { shared.push([u32(next)], shots) }
  }

  var rng = random.new(0)  // A fixed seed, so that the same film always gets the same bundles.
  var cover = shrink(shrink(shared, edit rng).flipped().regrouped(), edit rng)
  for next in 0..by_asset.count() {
    invariant cover.left_count == shot_count and cover.right_count == by_asset.count()
    invariant every shot: Int {
      every asset: Int {
        cover.times(shot, asset)
          == if asset < next or by_asset.row_or_empty(asset).size > 1 {
            by_asset.times(asset, shot)
          } else {
            0
          }
      }
    }

    shots = by_asset.row(next)
    if shots.size == 1 {
      // This adds just that asset's link.
      proof is_star(by_asset, next, shots)
      proof has_room(cover, shots, [u32(next)], (shot, asset) => by_asset.times(asset, shot))
      cover.push(shots, [u32(next)])
    }
  }

  cover
}

fn shrink(take cover: Cover, edit rng: random.Rng) -> Cover {
  claim never panics
  claim result.has_links_of(cover)

  spec first = cover
  cover = merge_twins(cover)
  var size = cover.total_words()
  for least_likeness in stages {
    loop {
      // A round keeps the links, and there's another only if it made the cover smaller.
      invariant cover.has_links_of(first) and 0 <= size <= max_count
      decreases size

      cover = merge_alike(cover, Hasher(edit rng), least_likeness)
      before = replace(edit size, cover.total_words())
      if (before - size) * progress_divisor <= size { break }
    }
  }

  cover
}

// Merges all the bicliques that have the same right side, which never costs space.
fn merge_twins(cover: Cover) -> Cover {
  claim never panics
  claim result.has_links_of(cover)

  // Each left node is filed under the first biclique that has its right side.
  var firsts = Map<[u32], u32>(), members = List<(u32, u32)>()
  for index in 0..cover.count() {
    invariant firsts.size <= index and members.size == cover.left.starts[index]
    invariant every node: Int {
      every first: Int {
        times_in(members, node, first) == 0 or (node < cover.left_count and first < index)
      }
    }

    invariant every right, first in firsts {
      first < index and right == cover.right.row_or_empty(first)
    }

    invariant every from: Int {
      every to: Int {
        times_filed(cover, members, cover.count(), from, to) == cover.times_before(index, from, to)
      }
    }

    first = firsts.get_or_insert(cover.right.row(index), u32(index))
    prove first <= index and cover.right.row_or_empty(first) == cover.right.row_or_empty(index)
    spec before = members
    rows.push_pairs(edit members, cover.left.row(index), first)
    prove every from: Int {
      every to: Int {
        times_filed(cover, members, cover.count(), from, to)
          == times_filed(cover, before, cover.count(), from, to) + cover.times_in(index, from, to)
      }
    } by {
      files_more(
        cover,
        before,
        members,
        first,
        cover.left.times(index, from),
        cover.count(),
        from,
        to,
      )
    }
  }

  proof rows.pairs_are_below(members, cover.left_count, cover.count())
  lefts = Rows.grouped(members, cover.left_count).transposed(cover.count())
  var merged = cover.blank()
  for index in 0..cover.count() {
    invariant merged.has_nodes_of(cover)
    invariant every from: Int {
      every to: Int {
        merged.times(from, to) == times_filed(cover, members, index, from, to)
      }
    }

    prove every from: Int { lefts.times(index, from) == times_in(members, from, index) }
    proof {
      filed_grow(cover, members, index + 1, cover.count())
      has_room_in(merged, lefts.row(index), cover.right.row(index), cover)
    }

    merged.push(lefts.row(index), cover.right.row(index))
  }

  merged
}

// A biclique, with the sketch of its right side.
type Candidate { sketch: Sketch, index: u32, is_taken: Bool = false }

// One round, in which each biclique is merged with at most one other, and only if that saves space.
fn merge_alike(cover: Cover, hasher: Hasher, least_likeness: Size) -> Cover {
  claim never panics
  claim result.has_links_of(cover)

  var candidates = sorted_candidates(cover.right, hasher)
  var merged = cover.blank(), is_merged = List.filled(cover.count(), false), scratch = Scratch {}
  for at in 0..candidates.size {
    invariant every left in at..candidates.size {
      is_merged.get(candidates[left].index) == candidates[left].is_taken
    }

    invariant every from: Int {
      every to: Int {
        merged.times(from, to) == times_marked(cover, is_merged, cover.count(), from, to)
      }
    }

    Candidate { sketch, index, is_taken } = candidates[at]
    if is_taken { continue }

    nearby = candidates[at + 1..].first_items(window)
    partner_at = at + 1 + (most_alike(sketch, nearby, least_likeness) else continue)
    partner = candidates[partner_at].index
    prove index != partner and not is_merged[index] and not is_merged[partner]
    prove every from: Int {
      every to: Int {
        merged.times(from, to) + cover.times_in(index, from, to) + cover.times_in(partner, from, to)
          <= cover.times(from, to)
      }
    } by {
      marks_two(cover, is_merged, index, partner, cover.count(), from, to)
      marks_some(
        cover,
        is_merged.with_item_at(index, true).with_item_at(partner, true),
        0,
        cover.count(),
        from,
        to,
      )
    }

    if try_merge(cover, index, partner, edit merged, edit scratch) {
      candidates[partner_at].is_taken = true
      is_merged[index] = true
      is_merged[partner] = true
    }
  }

  // The rest are copied in their stored order, since sketch order would miss the cache on each.
  for index in 0..cover.count() {
    invariant every from: Int {
      every to: Int {
        merged.times(from, to) + times_marked(cover, is_merged, index, from, to)
          == cover.times_before(index, from, to)
            + times_marked(cover, is_merged, cover.count(), from, to)
      }
    }

    if is_merged[index] { continue }
    prove every from: Int {
      every to: Int {
        merged.times(from, to) + cover.times_in(index, from, to) <= cover.times(from, to)
      }
    } by {
      marks_some(cover, is_merged, index + 1, cover.count(), from, to)
    }

    (left, right) = cover.biclique(index)
    proof has_room_in(merged, left, right, cover)
    merged.push(left, right)
  }

  merged
}

// A set of one is left out, since a merge that shares only one node never saves anything.
simd fn sorted_candidates(sets: Rows, hasher: Hasher) -> List<Candidate> {
  proved require sets.count() <= max_count
  claim never panics
  claim are_distinct(result)
  claim every candidate in result { candidate.index < sets.count() and not candidate.is_taken }

  var candidates = List<Candidate>()
  for index in 0..sets.count() {
    invariant every candidate in candidates { candidate.index < index and not candidate.is_taken }

    set = sets.row(index)
    if set.size > 1 {
      candidates.push(Candidate { sketch: hasher.sketch(set), index: u32(index) })
    }
  }

  candidates.sort_by_int(candidate => candidate.sketch.sort_key())
  candidates
}

// Returns the position of the free candidate that's most like the sketch, if any is alike enough.
simd fn most_alike(sketch: Sketch, others: [Candidate], least_likeness: Size) -> Int? {
  claim if result is some(at) { 0 <= at < others.size and not others[at].is_taken }

  var best = 0, best_likeness = -1
  for at, other in others {
    likeness = if other.is_taken { -1 } else { sketch.likeness(other.sketch) }
    if likeness > best_likeness { (best, best_likeness) = (at, likeness) }
  }

  if best_likeness >= least_likeness { best } else { none }
}

// The rows that a merge makes. They're kept from one merge to the next, to reuse their memory.
type Scratch {
  lefts: List<u32> = [],
  in_both: List<u32> = [],
  only_first: List<u32> = [],
  only_second: List<u32> = [],
}

// If merging two of the cover's bicliques saves space, adds the result to `merged` and returns
// true.
fn try_merge(
  cover: Cover,
  first: u32,
  second: u32,
  edit merged: Cover,
  edit scratch: Scratch,
) -> Bool {
  proved require first < cover.count(), second < cover.count(), merged.has_nodes_of(cover)
  proved require every from: Int {
    every to: Int {
      merged.times(from, to) + cover.times_in(first, from, to) + cover.times_in(second, from, to)
        <= cover.times(from, to)
    }
  }

  claim never panics
  claim merged.has_nodes_of(old merged)
  claim every from: Int {
    every to: Int {
      merged.times(from, to)
        == (old merged).times(from, to)
          + if result {
            cover.times_in(first, from, to) + cover.times_in(second, from, to)
          } else {
            0
          }
    }
  }

  (first_left, first_right) = cover.biclique(first)
  (second_left, second_right) = cover.biclique(second)
  scratch.compare(first_right, second_right)

  before = words(first_left.size, first_right.size) + words(second_left.size, second_right.size)
  after = words(first_left.size + second_left.size, scratch.in_both.size)
    + words(first_left.size, scratch.only_first.size)
    + words(second_left.size, scratch.only_second.size)
  if after >= before { return false }

  // The left sides can't overlap, or the node's links to in_both would have been covered twice.
  scratch.lefts.clear()
  scratch.lefts.extend(first_left)
  scratch.lefts.extend(second_left)
  scratch.lefts.sort()
  prove every from: Int {
    occurrences(scratch.lefts, from)
      == occurrences(first_left, from) + occurrences(second_left, from)
  }

  prove every from: Int {
    every to: Int {
      cover.times_in(first, from, to) + cover.times_in(second, from, to)
        == links_to(scratch.lefts, scratch.in_both, from, to)
          + links_to(first_left, scratch.only_first, from, to)
          + links_to(second_left, scratch.only_second, from, to)
    }
  }

  proof has_room_in(merged, scratch.lefts, scratch.in_both, cover)
  merged.push(scratch.lefts, scratch.in_both)
  proof has_room_in(merged, first_left, scratch.only_first, cover)
  merged.push(first_left, scratch.only_first)
  proof has_room_in(merged, second_left, scratch.only_second, cover)
  merged.push(second_left, scratch.only_second)
  true
}

// Deals the members of two sorted sets into in_both, only_first and only_second.
fn Scratch.compare(edit self, first: [u32], second: [u32]) {
  claim @has_dealt(first, second)

  @in_both.clear()
  @only_first.clear()
  @only_second.clear()

  var i = 0, j = 0
  while i < first.size and j < second.size {
    invariant 0 <= i <= first.size and 0 <= j <= second.size and @has_dealt(first[..i], second[..j])

    if first[i] == second[j] {
      @in_both.push(first[i])
      i += 1
      j += 1
    } else if first[i] < second[j] {
      @only_first.push(first[i])
      i += 1
    } else {
      @only_second.push(second[j])
      j += 1
    }
  }

  @only_first.extend(first[i..])
  @only_second.extend(second[j..])
}
