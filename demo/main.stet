// A coordinator's report on a short sequence: what its shots share, and what a change would cost.

import shotgraph { Asset, Link, Shot }

// The package only knows numbers. Here an asset's number is its place in this list, and a shot's is
// its place in the next.
const asset_names: List<Text> = ["fox", "fox rig", "forest", "stream", "lantern", "owl"]

data Breakdown { name: Text, frames: u32, uses: List<Text> }

const shots: List<Breakdown> = [
  Breakdown { name: "010", frames: 96, uses: ["fox", "fox rig", "forest", "stream"] },
  Breakdown { name: "020", frames: 48, uses: ["fox", "fox rig", "forest", "stream", "lantern"] },
  Breakdown { name: "030", frames: 72, uses: ["forest", "owl"] },
  Breakdown { name: "040", frames: 120, uses: ["fox", "fox rig", "forest", "stream", "owl"] },
  Breakdown { name: "050", frames: 60, uses: ["fox", "fox rig", "forest", "stream"] },
]

data UnknownName { name: Text }

fn asset_named(name: Text) -> Asset { Asset(asset_names.find(name) else fail UnknownName { name }) }

fn shot_list(list: [Shot]) -> Text { list.map(shot => shots[Int(shot)].name).join(", ") }

fn asset_list(list: [Asset]) -> Text { list.map(asset => asset_names[Int(asset)]).join(", ") }

fn main() {
  var links = List<Link>()
  for number, shot in shots {
    for name in shot.uses {
      links.push(Link { shot: Shot(number), asset: asset_named(name) })
    }
  }

  graph = shotgraph.compress(shots.map(shot => shot.frames), asset_names.size, links)
  Console.print(
    "{graph.link_count} links take {graph.byte_size()} bytes, down from {graph.plain_byte_size()}."
  )
  for bundle in graph.bundles() {
    Console.print("Shots {shot_list(bundle.shots)} share {asset_list(bundle.assets)}.")
  }

  Console.print("Shot 030 uses {asset_list(graph.assets_of(Shot(2)))}.")
  Console.print("The owl is in {shot_list(graph.shots_of(asset_named("owl")))}.")

  Console.print("Frames to redo if one asset changes:")
  for asset, cost in graph.costs() { Console.print("  {asset_names[asset].pad_end(8)} {cost}") }

  // Shot 040 has both the fox and the owl, and is counted once.
  changed = [asset_named("fox"), asset_named("owl")]
  Console.print("Changing {asset_list(changed)} costs {graph.combined_cost(changed)} frames,")
  Console.print("in shots {shot_list(graph.shots_to_redo(changed))}.")
}
