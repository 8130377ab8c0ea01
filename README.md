# shotgraph

Compresses which shots of a film use which assets, and totals the cost of a change directly on the compressed graph.

Hundreds of shots use nearly the same characters, props and sets. The package finds groups of shots that all use one group of assets, and stores each as a single *bundle* in packed adjacency lists. 300 shots that share 200 assets take 501 numbers in each direction, and not 60,000.

Add it to your project with `stet add DIR film/shotgraph`, where DIR is this folder. Then:

```stet
import film/shotgraph { Asset, Link, Shot }

fn main() {
  // Three shots, with their lengths in frames, all use assets 0 to 2. Shot 1 also uses asset 3.
  frames: List<u32> = [100, 20, 3]
  var links: List<Link> = [Link { shot: Shot(1), asset: Asset(3) }]
  for shot in 0..3 {
    for asset in 0..3 { links.push(Link { shot: Shot(shot), asset: Asset(asset) }) }
  }

  graph = shotgraph.compress(frames, 4, links)
  Console.print("{graph.bundle_count()}")  // 1
  Console.print("{graph.assets_of(Shot(1))}")  // [0, 1, 2, 3]
  Console.print("{graph.costs()}")  // [123, 123, 123, 20]
  Console.print("{graph.combined_cost([Asset(0), Asset(3)])}")  // 123, as shot 1 counts once
}
```

demo/main.stet is a longer example, with names for its shots and assets. Build it with `stet build demo/main.stet -o tmp/demo`.

## Calls

| Call | What it gives |
|-|-|
| `compress(frames, asset_count, links)` | A `Graph`. Shot `i` is `frames[i]` long. Links may come in any order, though shot by shot is quickest, and a repeated one counts once. It uses several cores on a large film. |
| `assets_of(shot)`, `shots_of(asset)` | A list in ascending order, read from that shot's or asset's own bundles. |
| `each_asset(shot, visit)`, `each_shot(asset, visit)` | The same, in no particular order and without allocating. |
| `costs()` | For every asset, the frames to redo if it alone changes. `compress` works these out in one pass over the bundles, and this copies them. |
| `combined_cost(changed)` | The frames to redo if all of these assets change, with each shot counted once. |
| `shots_to_redo(changed)` | Those shots, in ascending order. |
| `bundles()` | Each bundle's shots and assets. |
| `byte_size()`, `plain_byte_size()` | The bytes that the links really take, and what plain adjacency lists would. |
| `shot_count()`, `asset_count()`, `link_count`, `bundle_count()` | The counts. |

Number shots and assets from 0, with no large gaps, since an unused number takes memory too. A call that names one that isn't in the film fails with `:unknown_shot` or `:unknown_asset`. A film with more than 2^31 - 1 shots, assets or links fails with `:too_large`. A graph never changes, so compress again when the film does.

## Size and speed

There are two searches. Either may miss a saving, but that never changes an answer.

- **The quick one** takes up to 64 shots that are nearly the same, as in a sequence, and makes a *block* of them and the assets that they share. It splits the block into bundles by the patterns of the missing links (split.stet). Those bundles' rows are packed as bit masks, so a question handles 64 shots or assets at a time (block.stet, layout.stet and blocks.stet).
- **The general one** takes the links that are left. It starts with a group for each asset, and merges groups whose shots are alike, which it finds by MinHash (search.stet). It then does the same for shots. side.stet describes its packed lists. It gets the whole film when shots show different parts of a cast, or leave out less than about 1% of what they share.

Rules of thumb choose between them, and the sizes aren't compared. On sequences of a dozen shots, or of thousands, the quick search's graph can be 40% larger than the general one's would be.

`byte_size` counts every list, mask and table that holds the links. It leaves out the frames, at 4 bytes a shot, and the costs, at 8 bytes an asset. The blocks need a table of all the shots and one of all the assets, so a film in which they'd save less than that gets none. Likewise, if all the shots are in blocks, the general search's bundles have to pay for a second table of the assets. And every 64 of a block's bundles take a word for each of its shots, so the bundles that save least are left loose if they wouldn't pay for a last, partly filled word (padding.stet).

The times are for made-up films, on a four-core server that varies by a third from run to run. bench/day.stet is a studio's day, in which a feature is compressed ten times and a series once, and each is then asked about every shot, every asset and 2,000 changes. A day takes about 0.11 s. It takes half as long again on one core, or if the shots' and assets' numbers are shuffled.

| On the studio feature | Time |
|-|-:|
| `costs` of 25,000 assets | 4.5 µs |
| `assets_of` a shot, which has 500 or so | 0.2 µs |
| `shots_of` an asset, which has 40 or so | 0.04 µs |
| `combined_cost` of 1 to 100 assets | 0.5 µs |
| `shots_to_redo` of the same | 0.6 µs |

`each_asset` and `each_shot` are quickest with a visit that can be vectorized, such as a sum. With any other, they take about 1.5 ns a link.

These are bench/main.stet's films. A studio film's shots use all of their sequence's assets, less 2%. The other films' shots each show a different part of the cast and props, so they miss the quick search, and their lists and changes take 4 to 10 times as long.

| Film | Links | Times smaller | To compress |
|-|-:|-:|-:|
| Studio feature, of 2,000 shots and 25,000 assets | 1 million | 9.5 | 1.5 ms |
| Studio series | 10 million | 9.4 | 20 ms |
| Feature, whose shots use whole sets and characters | 1 million | 23 | 12 ms |
| Feature, whose shots each leave out 2% of those assets | 1 million | 7.3 | 34 ms |
| Feature, leaving out 10% | 1 million | 3.7 | 55 ms |
| Series, leaving out 2% | 21 million | 7.7 | 1.2 s |
| Sparse random links | 1 million | 1.01 | 65 ms |

## What's proved

These hold for every film, whichever bundles the searches choose. The claims are in shotgraph.stet and proved.stet, and most of the lemmas are in proofs/. A program that adds this package proves the ones that it uses again, in its first release. The gate doesn't try that, so run slow/importer.sh after you change a proof.

- **No link is lost, repeated or made up.** The graph holds each link that `compress` was given exactly once for its shot and once for its asset, and holds no other. It has the film's frames and counts, and `link_count` is the number of different links.
- **Just the bad calls are refused.** `compress` fails exactly when the film is too large, or a link names a shot or an asset that isn't in it. `assets_of`, `shots_of`, `combined_cost` and `shots_to_redo` fail exactly when they name one. `each_asset` and `each_shot` fail then too. The problem is `:too_large` for such a film, and otherwise names a shot or an asset that was given and isn't in the film. For `compress`, that's from the first bad link.
- **The lists are exact.** `assets_of` and `shots_of` give just what the film links to that shot or asset, once each and in ascending order.
- **The costs are exact.** Each of `costs` is the frames of the shots that use that asset. `shots_to_redo` gives just the shots that use a changed asset, once each and in ascending order, and `combined_cost` is their frames. So a stale shot is always listed and paid for, and no change costs more than the whole film.
- **Each link is visited once.** If `each_asset` or `each_shot` succeeds, it has made one visit for each of that shot's or asset's links, and no other.
- **Every bundle saves space.** `bundles` gives `bundle_count` of them, with their lists in ascending order. Each has more links than the numbers that it takes, which are one for each shot, one for each asset and one for itself. It has only real links, and no link is in two.
- **A block's bundles save bytes, padding included.** Leaving any one of them loose, or any several, would make the block larger.
- **The general search's bundles save bytes,** taken together and with the table that they need, against leaving their links loose.
- **`byte_size` is never more than `plain_byte_size`,** which is 4 bytes for each link and each row in each direction, and 8 more.
- **No call panics or runs forever.** That covers every index, mask and sum in `compress`, `assets_of`, `shots_of`, `costs`, `combined_cost`, `shots_to_redo`, `bundles`, `bundle_count` and the byte sizes.

### Where the proofs stop

- **Bytes are counted by a formula,** from the lengths of the graph's lists. That it matches real memory is only tested. What a block's bundles save is counted by a second formula, from their numbers of shots and assets, and that it matches the block's lists is only tested too. One of the general search's bundles has its own saving proved in numbers, and their saving in bytes is for all of them together.
- **Visits are counted in `call_visit`** (lists.stet). That each reaches your function with the same number is only tested, and so is stopping at the first one that fails.
- **`each_asset` and `each_shot` are proved with a visit that does nothing** to end, not to panic, not to allocate, and to succeed for every shot and asset in the film. Your own visit may do otherwise.
- **A caller's own `must not panic` can't use these proofs.** Its release checks the package's guards afresh, and refuses. Write `must only panic explicitly` there instead.
- Running out of memory isn't covered.

## What's only tested

- That `byte_size` is the real size. The tests compare it with what a copy of the graph allocates, and test/large.stet with an estimate that includes the allocator's rounding, which may add up to a quarter. test/memory.stet checks that what the heap holds, with any spare room in the lists, is within a tenth of it.
- That a real block grows when its bundles are left loose. block.tests builds it both ways.
- That bundles which do pay for their padding are still made.
- That any bundles are found at all, and how well a film compresses.
- That the same links give the same bundles, in any order.

The tests also compare every answer with a plain list of links, on every film of three shots and four assets and on generated ones. test/large.stet does the same with up to five million links.
