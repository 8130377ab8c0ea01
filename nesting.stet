// Which assets contain which. Only the pairs are kept, and never what follows from them.

import ./reach
import ./rows { Rows }
import ./shotgraph { Asset, Pair }

// Each asset's row has what it directly contains, or what directly contains it. With no pairs,
// there are no rows.
pub type Nesting { pub readonly contents: Rows, pub readonly containers: Rows }

pub fn Nesting.flat() -> Nesting { Nesting { contents: Rows.new(), containers: Rows.new() } }

pub fn Nesting.new(pairs: [Pair], asset_count: Size) -> Nesting {
  if pairs.is_empty() { return Nesting.flat() }

  var given = Rows.grouped(pairs.map(pair => (u32(pair.container), u32(pair.content))), asset_count)
  given.sort_each()
  given.dedup()

  // `given` still has room for the repeats, so it isn't the one that's kept.
  containers = given.transposed(asset_count)
  Nesting { contents: containers.transposed(asset_count), containers }
}

pub inline fn Nesting.is_flat(self) -> Bool { @containers.entries.is_empty() }

pub fn Nesting.byte_size(self) -> Int { @contents.byte_size() + @containers.byte_size() }

// Returns the shortest chain from one of the starts down to the goal, or an empty one if there's
// none. Of equally short chains, it's the one with the lower asset where they first differ.
pub fn Nesting.chain(self, starts: [Asset], goal: Asset) -> List<Asset> {
  steps = reach.steps_from(@containers, [goal])
  var asset = nearest(starts, steps) else return []
  var chain: List<Asset> = [asset]
  while asset != goal {
    inside = @contents.row_if_any(Int(asset)).map(inner => Asset(inner))
    asset = nearest(inside, steps) else panic("the search came up from one of these")
    chain.push(asset)
  }

  chain
}

// Of the assets that the search found, returns the one with the fewest steps, and then the lowest.
fn nearest(assets: [Asset], steps: Map<Asset, Size>) -> Asset? {
  assets.filter(asset => steps.has(asset)).min_by(asset => (steps[asset], asset))
}
