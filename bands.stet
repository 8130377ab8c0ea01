// Sorts shots that are nearly the same into bands, which are few enough for a bit each in a u64.

import ./rows { Rows }
import ./runs { Runs }
import ./signature { Signature, key_count }

pub const max_shots = 64

// Fewer shots than this share too little to pay for a band's own list of assets.
const min_shots = 8

// How many of 32 lanes have to agree with a family's first shot. It errs toward splitting a family,
// which only makes smaller bands. A band of two families would have little that all its shots use.
const least_likeness = 24

// Returns a row of shots for each band, in ascending order. A shot is in at most one.
pub fn find(runs: Runs) -> Rows {
  var bands = Rows.new()
  families = find_families(runs)
  for family in 0..families.count() {
    shots = families.row(family)
    if shots.size < min_shots { continue }

    count = shots.size.ceil_div(max_shots)
    for band in 0..count {
      bands.push(shots[band * shots.size / count..(band + 1) * shots.size / count])
    }
  }

  bands
}

// Each wide shot in turn joins the most alike family that its keys lead to, or else starts one.
simd fn find_families(runs: Runs) -> Rows {
  if runs.wide_count() < min_shots { return Rows.new() }

  // A hash table from the founders' keys to their families. A collision just replaces an entry, and
  // an entry that was never set leads to family 0, since whatever it gives is compared anyway.
  table_bits = u64(runs.wide_count() * key_count).bit_width()
  var by_key = List.filled(1 << table_bits, u32(0))
  var founders = List<Signature>(), members = List<(u32, u32)>()
  for shot in 0..runs.shot_count() {
    signature = runs.signature_of(shot) else continue
    var family = founders.size, best_likeness = least_likeness - 1
    for number in 0..key_count {
      candidate = by_key[Int(signature.key(number) >> (64 - table_bits))]
      likeness = signature.likeness(founders.get(candidate) else continue)
      if likeness > best_likeness { (family, best_likeness) = (candidate, likeness) }
    }

    if family == founders.size {
      founders.push(signature)
      for number in 0..key_count {
        by_key[Int(signature.key(number) >> (64 - table_bits))] = u32(family)
      }
    }

    members.push((u32(family), u32(shot)))
  }

  Rows.grouped(members, founders.size, member => member.0, member => member.1)
}
