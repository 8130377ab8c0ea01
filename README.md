# shotgraph

Compresses which shots of a film use which assets, and totals the cost of a change directly on the compressed graph.

Hundreds of shots use nearly the same characters, props and sets. The package finds groups of shots that all use one group of assets, and stores each as a single *bundle* in packed adjacency lists. 300 shots that share 200 assets take 501 numbers in each direction, and not 60,000.

Add it to your project with `stet add DIR film/shotgraph`, where DIR is this folder. Then:

```stet
import film/shotgraph { Asset, Link, Shot }

fn main() {
  // Three shots, with their lengths in frames, all use assets 0 to 2. Shot 1 also uses asset 3.
  frames: List<u32> = [100, 20, 3]
  var links: List<Link> = [Link { shot: Shot(1), asset: Asset(3) }]
  for shot in 0..3 {
    for asset in 0..3 { links.push(Link { shot: Shot(shot), asset: Asset(asset) }) }
  }

  graph = shotgraph.compress(frames, 4, links)
  Console.print("{graph.bundle_count()}")  // 1
  Console.print("{graph.assets_of(Shot(1))}")  // [0, 1, 2, 3]
  Console.print("{graph.costs()}")  // [123, 123, 123, 20]
  Console.print("{graph.combined_cost([Asset(0), Asset(3)])}")  // 123, as shot 1 counts once
}
```

demo/main.stet is a longer example, with names for its shots and assets. Build it with `stet build demo/main.stet -o tmp/demo`.

## Calls

| Call | What it gives |
|-|-|
| `compress(frames, asset_count, links)` | A `Graph`. Shot `i` is `frames[i]` long. Links may come in any order, and a repeated one counts once. |
| `assets_of(shot)`, `shots_of(asset)` | A list in ascending order. It reads only that shot's or asset's own bundles. |
| `each_asset(shot, visit)`, `each_shot(asset, visit)` | The same, in no particular order and without allocating. |
| `costs()` | For every asset, the frames to redo if it alone changes. Each bundle is added up once. |
| `combined_cost(changed)` | The frames to redo if all of these assets change, with each shot counted once. |
| `shots_to_redo(changed)` | Those shots, in ascending order. |
| `bundles()` | Each bundle's shots and assets. |
| `byte_size()`, `plain_byte_size()` | The size of the packed lists, and what it would be with no bundles. |
| `shot_count()`, `asset_count()`, `link_count`, `bundle_count()` | The counts. |

Number shots and assets from 0, with no large gaps, since an unused number takes memory too. A call that names one that isn't in the film fails with `:unknown_shot` or `:unknown_asset`. A film with more than 2^31 - 1 shots, assets or links fails with `:too_large`. A graph never changes, so compress again when the film does.

## Size and speed

The search starts with a group for each asset, and merges groups whose shots are alike, which it finds by MinHash (search.stet). It then does the same for shots. It may miss a saving, but that never changes an answer. side.stet describes the packed lists.

These are bench/main.stet's made-up films, on one core of a server. A feature has 2,000 shots and 11,670 assets, and the series has 20 times the shots.

| Film | Links | Times smaller | To compress |
|-|-:|-:|-:|
| Feature, whose shots use whole sets and characters | 1 million | 23 | 10 ms |
| Feature, whose shots each leave out 2% of those assets | 1 million | 7.3 | 27 ms |
| Feature, leaving out 10% | 1 million | 3.6 | 36 ms |
| Series, leaving out 2% | 21 million | 7.7 | 1.1 s |
| Sparse random links | 1 million | 1.01 | 40 ms |

| On the second film | Compressed | Plain lists |
|-|-:|-:|
| `costs` | 170 µs | 450 µs |
| `combined_cost` of assets that belong together | 1.1 µs | 6.3 µs |
| `combined_cost` of 100 unrelated assets | 17 µs | 20 µs |
| `each_asset`, adding up a shot's 500 or so | 0.15 µs | 0.03 µs |

## What's proved

These hold for every call that returns.

- `assets_of` and `shots_of` give exactly what the packed lists hold for that shot or asset, in ascending order.
- Each of `costs` is the sum of the frames of the shots that `shots_of` lists.
- `combined_cost` counts a shot's frames exactly once if `shots_of` lists it for any changed asset, and otherwise not at all. `shots_to_redo` lists just those shots, once each.
- Those calls fail exactly when they name a shot or an asset beyond the graph's counts. `compress` fails exactly when a link names one beyond the film's, or the film is too large.
- Each group that's chosen to be a bundle needs fewer numbers than its links would.

## What's only tested

- **That the packed lists hold each original link exactly once, and no other.** The search and the packing aren't proved, and the answers above are only as right as they are. They're compared with a plain list of links, on every film of three shots and four assets and on generated ones. test/large.stet does the same with up to five million links.
- That the lists really shrink by what each bundle should save, and how well a film compresses.
- `each_asset`, `each_shot`, `bundles`, the counts and the byte sizes.
- That no call panics or runs forever. Indexes and sums that aren't proved safe are checked at run time.
