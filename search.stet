// Finds bicliques, by starting with one for each asset and merging those that are alike.

import ./cover { Cover }
import ./rows { Rows }

// Takes each asset's shots, and returns a cover of them that has the shots on its left.
pub fn find_cover(by_asset: Rows, shot_count: Size) -> Cover {
  assets_merged = merge_twins(Cover.of_rows(by_asset, shot_count))
  merge_twins(assets_merged.flipped().regrouped())
}

// Merges all the bicliques that have the same right side, which never costs space.
fn merge_twins(cover: Cover) -> Cover {
  var families = Map<[u32], u32>(), members = List<(u32, u32)>()
  for index in 0..cover.count() {
    family = families.get_or_insert(cover.right.row(index), u32(families.size))
    for node in cover.left.row(index) { members.push((family, node)) }
  }

  lefts = Rows
    .grouped(members, cover.left_count, member => member.1, member => member.0)
    .transposed(families.size)

  var merged = cover.blank()
  for right, family in families { merged.push(lefts.row(family), right) }
  merged
}
