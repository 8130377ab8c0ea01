// Sorts shots that are nearly the same into bands, which are few enough for a bit each in a u64.

part proofs/bands

import ./gather
import ./lists { is_ascending, occurrences }
import ./rows { Rows, times_in }
import ./runs { Runs }
import ./signature { Signature, key_count }

pub const max_shots = 64

// Fewer shots than this share too little to pay for a band's own list of assets.
const min_shots = 8

// How many of 32 lanes have to agree with a family's first shot. It errs toward splitting a family,
// which only makes smaller bands. A band of two families would have little that all its shots use.
const least_likeness = 24

// The same for a shot whose family turned out too small. One stranger does a band little harm.
const second_likeness = 19

// Returns a row of shots for each band, in ascending order. A shot is in at most one.
pub fn find(runs: Runs) -> Rows {
  claim never panics
  claim result.are_sorted() and has_each_once(result, runs.shot_count())
  claim every band in 0..result.count() { 1 <= result.row_or_empty(band).size <= max_shots }

  var bands = Rows.new()
  families = find_families(runs)
  for family in 0..families.count() {
    invariant are_bands(bands) and bands.entries.size <= families.starts[family]
    invariant every shot: Int {
      occurrences(bands.entries, shot)
        <= occurrences(families.entries[..families.starts[family]], shot)
    }

    shots = families.row(family)
    prove families.entries[..families.starts[family + 1]]
      == families.entries[..families.starts[family]] + shots
    if shots.size >= min_shots { push_evenly(edit bands, shots) }
  }

  bands
}

fn push_evenly(edit bands: Rows, shots: [u32]) {
  proved require are_bands(bands), is_ascending(shots), shots.size > 0
  proved require bands.entries.size + shots.size < 1 << 32
  claim never panics
  claim are_bands(bands) and bands.entries == old bands.entries + shots

  count = shots.size.ceil_div(max_shots)
  for band in 0..count {
    invariant 0 <= band * shots.size / count <= shots.size
    invariant are_bands(bands)
      and bands.entries == old bands.entries + shots[..band * shots.size / count]

    proof lists.divides_evenly(shots.size, count, band)
    bands.push(shots[band * shots.size / count..(band + 1) * shots.size / count])
  }
}

// Each wide shot in turn joins the most alike family, or else starts one.
simd fn find_families(runs: Runs) -> Rows {
  claim never panics
  claim result.are_sorted() and has_each_once(result, runs.shot_count())

  if runs.wide_count() < min_shots { return Rows.new() }

  var families = Families(runs.wide_count()), members = List<(u32, u32)>()
  members.reserve_exact(runs.wide_count())
  for shot in 0..runs.shot_count() {
    invariant are_in_order(members, shot) and are_members(members, families, runs)
    invariant max(members.size, families.sizes.size) <= shot
      and every size in families.sizes { size <= shot }

    signature = runs.signature_of(shot) else continue
    family = families.closest(signature, least_likeness, 0) else families.start(signature)
    families.sizes[family] += 1
    members.push((family, u32(shot)))
  }

  // By chance, about one shot in a thousand falls just short of its own family.
  for at in 0..members.size {
    invariant at <= members.size <= runs.shot_count() and are_in_order(members, runs.shot_count())
    invariant are_members(members, families, runs)

    (family, shot) = members[at]
    if families.sizes[family] >= min_shots { continue }
    signature = runs.signature_of(shot) else panic("only a wide shot has a family")
    members[at].0 = families.closest(signature, second_likeness, min_shots) else family
  }

  grouped = Rows.grouped(members, families.sizes.size)
  proof groups_shots(members, grouped, runs.shot_count())
  grouped
}

// `by_key` is a hash table from the founders' keys to their families. A key that collides is
// dropped, since a founder has several.
type Families { by_key: List<u32>, founders: List<Signature> = [], sizes: List<u32> = [] }
  claim @by_key.size > 0 and @founders.size == @sizes.size
  claim every family in @by_key { family == vacant or family < @sizes.size }

const vacant: u32 = 0xffff_ffff

fn Families.new(shot_count: Size) -> Families {
  proved require 1 <= shot_count <= 1 << 32

  Families { by_key: List.filled(shot_count * key_count, vacant) }
}

inline fn place_of(key: u64, size: Size) -> Int {
  claim size == 0 or 0 <= result < size

  Int(key.mul_high(u64(size)))
}

inline fn Families.start(edit self, signature: Signature) -> u32 {
  proved require @sizes.size < 1 << 31
  claim never panics
  claim result == old @sizes.size and @sizes == old @sizes + [0]

  family = u32(@founders.size)
  @founders.push(signature)
  @sizes.push(0)
  for number in 0..key_count {
    edit entry = @by_key[place_of(signature.key(number), @by_key.size)]
    if entry == vacant { entry = family }
  }

  family
}

// The most alike of the families that the keys lead to, if one is alike enough and large enough.
inline fn Families.closest(self, signature: Signature, least: Size, least_size: Size) -> u32? {
  claim never panics
  claim if result is some(family) { family < @sizes.size }

  var best = vacant, best_likeness = least - 1
  for number in 0..key_count {
    invariant best == vacant or best < @sizes.size

    family = @by_key[place_of(signature.key(number), @by_key.size)]
    if family == vacant or @sizes[family] < least_size { continue }

    likeness = signature.likeness(@founders[family])
    if likeness > best_likeness { (best, best_likeness) = (family, likeness) }
  }

  if best == vacant { none } else { best }
}

spec fn has_each_once(rows: Rows, shot_count: Int) -> Bool {
  every shot: Int { occurrences(rows.entries, shot) <= Int(shot < shot_count) }
}
