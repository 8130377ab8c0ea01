// MinHash sketches, which estimate how alike two sets are without reading them.

import random

pub const lanes = 16

// Each lane has the low bits of the set's least hash, under that lane's own hash function. Two sets
// agree in a lane with about the chance that a member of either one is in both.
pub type Sketch { lows: [u16; lanes] }

// One hash function for each lane. Only sketches from the same Hasher can be compared.
pub type Hasher { salt: u32, multipliers: [u32; lanes] }

pub fn Hasher.new(edit rng: random.Rng) -> Hasher {
  var multipliers = [u32(0); lanes]
  for edit multiplier in multipliers { multiplier = u32.wrap(rng.next()) | 1 }
  Hasher { salt: u32.wrap(rng.next()), multipliers }
}

pub inline fn Hasher.sketch(self, set: [u32]) -> Sketch {
  var least = [u32(0xffff_ffff); lanes]
  for member in set {
    // Multiplying alone would keep the pattern in a run of consecutive numbers.
    spread = (member +% @salt) *% 0x9e37_79b1
    mixed = spread ^ (spread >> 15)
    for lane in 0..lanes { least[lane] = min(least[lane], mixed *% @multipliers[lane]) }
  }

  var lows = [u16(0); lanes]
  for lane in 0..lanes { lows[lane] = u16.wrap(least[lane]) }
  Sketch { lows }
}

// The number of lanes that agree, from about 0 for sets that share nothing to all for equal sets.
pub inline fn Sketch.likeness(self, other: Sketch) -> Int {
  var agreeing = u32(0)
  for lane in 0..lanes {
    agreeing |= if @lows[lane] == other.lows[lane] { u32(1) << lane } else { 0 }
  }

  agreeing.count_ones()
}

// Sorting by this tends to put sets that are alike near each other.
pub fn Sketch.sort_key(self) -> Int {
  (Int(@lows[0]) << 32) | (Int(@lows[1]) << 16) | Int(@lows[2])
}
