// A signature estimates how alike two shots' assets are. It's a MinHash with only one hash
// function, so that it costs about a cycle for each link.

import masks

pub const lanes = 32

// The hashes are points on a circle, which has a mark for each lane at even steps. A lane holds the
// distance from its mark to the next hash, so neither the assets' order nor a repeat can change it.
pub type Signature { gaps: [u16; lanes] }

const step = (1 << 16) / lanes

// A shot is wide if it has a hash within a step of this many marks. That takes at least as many
// different assets, and usually about twice as many.
const least_wide_size = 24

// The number of keys that a signature can be looked up by.
pub const key_count = lanes / 4

pub inline fn Signature.new() -> Signature { Signature { gaps: [u16(0xffff); lanes] } }

pub inline fn hash(asset: u32) -> u16 {
  spread = asset *% 0x9e37_79b1
  u16.wrap(((spread ^ (spread >> 15)) *% 0x85eb_ca6b) >> 16)
}

pub inline fn Signature.add(edit self, asset_hash: u16) {
  for lane in 0..lanes {
    @gaps[lane] = min(@gaps[lane], asset_hash -% u16(lane * step))
  }
}

pub inline fn Signature.is_wide(self) -> Bool {
  masks.bitmask_x32(lane => @gaps[lane] < step).count_ones() >= least_wide_size
}

// The number of lanes that agree, from about 0 for shots that share nothing to all for equal ones.
pub inline fn Signature.likeness(self, other: Signature) -> Int {
  masks.bitmask_x32(lane => @gaps[lane] == other.gaps[lane]).count_ones()
}

// A hash of four lanes. Shots that are nearly the same almost always have a key in common.
pub inline fn Signature.key(self, number: Int) -> u64 {
  require 0 <= number < key_count

  var packed = u64(0)
  for part in 0..4 { packed |= u64(@gaps[4 * number + part]) << (16 * part) }
  (packed +% u64(number)) *% 0x9e37_79b9_7f4a_7c15
}
