# shotgraph

Compresses which shots of a film use which assets, and totals the cost of a change directly on the compressed graph.

Hundreds of shots use nearly the same characters, props and sets. The package finds groups of shots that all use one group of assets, and stores each as a single *bundle* in packed adjacency lists. 300 shots that share 200 assets take 501 numbers in each direction, and not 60,000.

Add it to your project with `stet add DIR film/shotgraph`, where DIR is this folder. Then:

```stet
import film/shotgraph { Asset, Link, Shot }

fn main() {
  // Three shots, with their lengths in frames, all use assets 0 to 2. Shot 1 also uses asset 3.
  frames: List<u32> = [100, 20, 3]
  var links: List<Link> = [Link { shot: Shot(1), asset: Asset(3) }]
  for shot in 0..3 {
    for asset in 0..3 { links.push(Link { shot: Shot(shot), asset: Asset(asset) }) }
  }

  graph = shotgraph.compress(frames, 4, links)
  Console.print("{graph.bundle_count()}")  // 1
  Console.print("{graph.assets_of(Shot(1))}")  // [0, 1, 2, 3]
  Console.print("{graph.costs()}")  // [123, 123, 123, 20]
  Console.print("{graph.combined_cost([Asset(0), Asset(3)])}")  // 123, as shot 1 counts once
}
```

demo/main.stet is a longer example, with names for its shots and assets. Build it with `stet build demo/main.stet -o tmp/demo`.

## Nesting

If assets contain other assets, link each shot only to what it uses directly, and give the graph the pairs. A shot then *needs* its own assets and all that they contain, at any depth. The costs and the shots to redo go by need.

```stet
import film/shotgraph { Asset, Link, Pair, Shot }

fn main() {
  // Shot 0 uses the forest, and shot 1 just the lantern.
  (forest, lantern, brass) = (Asset(0), Asset(1), Asset(2))
  frames: List<u32> = [100, 20]
  links = [Link { shot: Shot(0), asset: forest }, Link { shot: Shot(1), asset: lantern }]
  var graph = shotgraph.compress(frames, 3, links)

  graph.set_nesting([
    Pair { container: forest, content: lantern },
    Pair { container: lantern, content: brass },
  ])

  Console.print("{graph.costs()}")  // [100, 120, 120]
  Console.print("{graph.shots_to_redo([brass])}")  // [0, 1]
  Console.print("{graph.needed_by(Shot(1))}")  // [1, 2], and not the forest
  Console.print("{graph.affected_by([lantern])}")  // [0, 1], which must be published again
  Console.print("{graph.why_needed(Shot(0), brass)}")  // [0, 1, 2]

  // The forest is redressed without its lantern. There's no need to compress again.
  graph.set_nesting([Pair { container: lantern, content: brass }])
  Console.print("{graph.costs()}")  // [100, 20, 20]
}
```

A pair is never a link, so `assets_of`, `shots_of`, the visits, the bundles, the counts, `byte_size` and `plain_byte_size` don't change.

`set_nesting` fails with a `NestingProblem` for the first of these that applies, and leaves the graph as it was:

1. `:too_many_pairs`, for more than 2^31 - 1, repeats included.
2. `:unknown_asset(asset)`, for the first that isn't in the film, taking a pair's container first.
3. `:contains_itself(assets)`, which lists one loop from its lowest asset. Each contains the next, and the last contains the first.

### Replacing an asset

When an asset is superseded, `replace_content(old_asset, new_asset)` puts the new one in its place in every asset that directly contains it, and gives back those containers.

```stet
import film/shotgraph { Asset, Link, Pair, Shot }

fn main() {
  // Shot 0 uses the lantern, and shot 1 chose the plain brass for itself.
  (lantern, brass, aged_brass) = (Asset(0), Asset(1), Asset(2))
  frames: List<u32> = [100, 20]
  links = [Link { shot: Shot(0), asset: lantern }, Link { shot: Shot(1), asset: brass }]
  var graph = shotgraph.compress(frames, 3, links)
  graph.set_nesting([Pair { container: lantern, content: brass }])

  edited = graph.replace_content(brass, aged_brass)
  Console.print("{edited}")  // [0], the lantern
  Console.print("{graph.combined_cost(edited)}")  // 100
  Console.print("{graph.costs()}")  // [100, 20, 100]
}
```

The old asset keeps its own contents and its links. A container that had both assets has the new one once. If nothing contains the old asset, or the two are the same, nothing changes and the list is empty.

It fails with a `NestingProblem` for the first of these that applies, and leaves the graph as it was:

1. `:unknown_asset(asset)`, for the old asset and then the new one, even if there's nothing to replace.
2. `:contains_itself(assets)`, if the new asset contains the old one at any depth. It lists a loop that the replacement would have made.

### Wrapping an asset in its successor

A replacement is refused if the new asset already contains the old one. So replace it first, and then add the pair. `set_nesting` replaces all the pairs, and your own list doesn't have the replacement, so start from the graph's `pairs()`.

```stet
import film/shotgraph { Asset, Link, Pair, Shot }

fn main() {
  // The shot uses the lantern. Its brass gives way to aged brass, which is built around the plain.
  (lantern, brass, aged_brass) = (Asset(0), Asset(1), Asset(2))
  frames: List<u32> = [100]
  var graph = shotgraph.compress(frames, 3, [Link { shot: Shot(0), asset: lantern }])
  graph.set_nesting([Pair { container: lantern, content: brass }])

  _ = graph.replace_content(brass, aged_brass)
  graph.set_nesting(graph.pairs() + [Pair { container: aged_brass, content: brass }])
  Console.print("{graph.costs()}")  // [100, 100, 100]
  Console.print("{graph.why_needed(Shot(0), brass)}")  // [0, 2, 1]
}
```

## Calls

| Call | What it gives |
|-|-|
| `compress(frames, asset_count, links)` | A `Graph`. Shot `i` is `frames[i]` long. Links may come in any order, though shot by shot is quickest, and a repeated one counts once. It uses several cores on a large film. |
| `assets_of(shot)`, `shots_of(asset)` | A list in ascending order, read from that shot's or asset's own bundles. |
| `each_asset(shot, visit)`, `each_shot(asset, visit)` | The same, in no particular order and without allocating. |
| `costs()` | For every asset, the frames to redo if it alone changes. `compress` works these out in one pass over the bundles, `set_nesting` and `replace_content` work them out again, and this copies them. |
| `combined_cost(changed)` | The frames to redo if all of these assets change, with each shot counted once. |
| `shots_to_redo(changed)` | Those shots, in ascending order. |
| `set_nesting(pairs)` | Replaces the nesting. Pairs may come in any order, and a repeated one counts once. |
| `replace_content(old_asset, new_asset)` | Puts the new asset wherever the old one is directly contained, and gives those containers, once each and in ascending order. |
| `pairs()` | The nesting's direct pairs, with every replacement in them. Each comes once, in ascending order of container and then of content. With no nesting there are none. |
| `needed_by(shot)` | All the assets that it needs, in ascending order. |
| `affected_by(changed)` | The changed assets and all that contain any of them at any depth, in ascending order, whether or not a shot needs them. |
| `why_needed(shot, asset)` | The shortest chain from one of the shot's own assets to this one, each containing the next. A tie goes to the lower asset where the chains first differ. It's empty if the shot doesn't need the asset. |
| `bundles()` | Each bundle's shots and assets. |
| `byte_size()`, `plain_byte_size()` | The bytes that the links really take, and what plain adjacency lists would. |
| `nesting_byte_size()` | The bytes that the nesting takes: 8 for each asset and each different pair, and 8 more. With no pairs, it's just 8. |
| `shot_count()`, `asset_count()`, `link_count`, `bundle_count()` | The counts. |

Number shots and assets from 0, with no large gaps, since an unused number takes memory too. A call that names one that isn't in the film fails with `:unknown_shot` or `:unknown_asset`. A film with more than 2^31 - 1 shots, assets or links fails with `:too_large`. A graph's links and frames never change, so compress again when they do.

## Size and speed

There are two searches. Either may miss a saving, but that never changes an answer.

- **The quick one** takes up to 64 shots that are nearly the same, as in a sequence, and makes a *block* of them and the assets that they share. It splits the block into bundles by the patterns of the missing links (split.stet). Those bundles' rows are packed as bit masks, so a question handles 64 shots or assets at a time (block.stet, layout.stet and blocks.stet).
- **The general one** takes the links that are left. It starts with a group for each asset, and merges groups whose shots are alike, which it finds by MinHash (general_search.stet). It then does the same for shots. side.stet describes its packed lists. It gets the whole film when shots differ in much of what they use, or leave out less than about 1% of what they share, or leave out only a few whole characters. In that last case, a sequence takes no more than about one bundle for its set and one for each character would.

Rules of thumb choose between them, and the sizes aren't compared. On sequences of a dozen shots, or of thousands, the quick search's graph can be 40% larger than the general one's would be. A sequence is only seen to differ in whole characters if the up to 64 shots that are taken together leave out at most 32 different groups of assets, fewer groups than there are shots, and four assets or more to a group on average. A stray missing link makes a group of its own. Past that limit, a sequence with a large set can still be many times too large. With 70 characters, one took 4 times what a bundle for each would. And 2,000 shots of a set and 8 characters take 78 KB, but 1.6 MB if each shot also lacks one of the set's assets.

`byte_size` counts every list, mask and table that holds the links. It leaves out the frames, at 4 bytes a shot, the costs, at 8 bytes an asset, and the nesting. The blocks need a table of all the shots and one of all the assets, so a film in which they'd save less than that gets none. Likewise, if all the shots are in blocks, the general search's bundles have to pay for a second table of the assets. And every 64 of a block's bundles take a word for each of its shots, so the bundles that save least are left loose if they wouldn't pay for a last, partly filled word (padding.stet).

The times are for made-up films, on a four-core server that varies by a third from run to run. bench/day.stet is a studio's day, in which a feature is compressed ten times and a series once, and each is then asked about every shot, every asset and 2,000 changes. A day takes about 0.11 s. It takes half as long again on one core, or if the shots' and assets' numbers are shuffled.

| On the studio feature | Time |
|-|-:|
| `costs` of 25,000 assets | 4.5 µs |
| `assets_of` a shot, which has 500 or so | 0.2 µs |
| `shots_of` an asset, which has 40 or so | 0.04 µs |
| `combined_cost` of 1 to 100 assets | 0.5 µs |
| `shots_to_redo` of the same | 0.6 µs |

A change's time goes by the links of the assets that it affects, and not by the size of the film. In a film of 100,000 shots, `combined_cost` or `shots_to_redo` of an asset that's in one of them takes under 0.1 µs.

`each_asset` and `each_shot` are quickest with a visit that can be vectorized, such as a sum. With any other, they take about 1.5 ns a link.

These are bench/main.stet's films. A studio film's shots use all of their sequence's assets, less 2%. The other films' shots each show a different part of the cast and props, so they miss the quick search, and their lists and changes take 4 to 10 times as long.

| Film | Links | Times smaller | To compress |
|-|-:|-:|-:|
| Studio feature, of 2,000 shots and 25,000 assets | 1 million | 9.5 | 1.5 ms |
| Studio series | 10 million | 9.4 | 20 ms |
| Feature, whose shots use whole sets and characters | 1 million | 23 | 12 ms |
| Feature, whose shots each leave out 2% of those assets | 1 million | 7.3 | 34 ms |
| Feature, leaving out 10% | 1 million | 3.7 | 55 ms |
| Series, leaving out 2% | 21 million | 7.7 | 1.2 s |
| Sparse random links | 1 million | 1.01 | 65 ms |

A nesting is never flattened, and no call's time grows with the number of routes. A question searches just the assets and pairs that it reaches, at about 50 ns an asset. `set_nesting` reads every link, and then goes through the shots 64 at a time, following the pairs that those need (spread.stet). So at worst its time is the assets and pairs, times a 64th of the shots. A replacement that edits anything builds the nesting again, and takes about as long.

`why_needed` searches up from the asset and down from the shot in turns, until either search ends. So its time goes by the smaller of two things, with their pairs: all that the shot needs, and all that contains the asset at any depth. **Where both are huge, it's slow,** even if the chain is short: about 0.1 s a call with a million of each. Going up, it looks up the shot's link to each asset that it finds. That reads the shot's bundles or that asset's, whichever are fewer. So if both are in thousands of the general search's bundles, a call can take as long as listing the shot's assets.

| Film and nesting | `set_nesting` |
|-|-:|
| Studio feature, with 25,000 random pairs | 8 ms |
| Studio series, with 245,000 | 0.4 s |
| 2 shots, and a chain of a million assets | 40 ms |
| 20,000 shots that all need that chain | 1.2 s |
| 20,000 shots of one asset that contains 200,000 | 0.2 s |

## What's proved

These hold for every film and nesting, whichever bundles the searches choose. The claims are in shotgraph.stet and proved.stet, and most of the lemmas are in proofs/. A program that adds this package proves just some of them again when it's released, and trusts the rest. `stet prove deps` proves them all there. The gate doesn't try such a release, so run slow/importer.sh after you change a proof.

- **No link is lost, repeated or made up.** The graph holds each link that `compress` was given exactly once for its shot and once for its asset, and holds no other. It has the film's frames and counts, and `link_count` is the number of different links.
- **Just the bad calls are refused.** `compress` fails just for a film that's too large, or for a link to a shot or an asset that isn't in the film, and it reports the first such link. A question fails just when it's given an unknown shot or asset, and names it. `why_needed` names the shot if both are unknown.
- **The lists are exact.** `assets_of` and `shots_of` give just what the film links to that shot or asset, once each and in ascending order.
- **The costs are exact.** Each of `costs` is the frames of the shots that need that asset. `shots_to_redo` gives just the shots that need a changed asset, at any depth, once each and in ascending order, and `combined_cost` is their frames. So a stale shot is always listed and paid for, and no change costs more than the whole film. Until there's a nesting, a shot needs just what it's linked to.
- **A nesting holds just its pairs, and never adds a link or loses one.** `set_nesting` changes nothing but the nesting and the costs, and if it fails, nothing at all.
- **Just the bad nestings are refused,** each for the first reason that applies. One with a loop is always refused. A loop that's reported is really in the pairs, and lists each asset once, from the lowest. An unknown asset that's reported is the first.
- **A replacement edits just the pairs in which the old asset is the one contained,** and gives back just their containers, once each and in ascending order. It changes nothing but the nesting and the costs, and if it fails or gives back none, nothing at all. If a shot gains or loses an asset by it, `shots_to_redo` of those containers lists that shot.
- **Just the bad replacements are refused.** An unknown asset always is, and the old one is named first. Any other refusal lists a loop that the replacement would really make, and no graph ever has a loop.
- **`pairs` gives just the pairs that the answers go by,** once each and in order. Giving them back is never refused, and changes no pair, need or cost. If they're given back with others, every shot still needs all that it did.
- **Needs, affected assets and chains are exact.** `needed_by` and `affected_by` give just those assets, once each and in ascending order. `why_needed` gives a real chain if the shot needs the asset, and otherwise an empty one. It's the shortest chain, and a tie goes to the lower asset where the chains first differ.
- **`nesting_byte_size` is at most 16 for each asset and each different pair, plus 16,** for any nesting that `set_nesting` accepts.
- **Each link is visited once.** If `each_asset` or `each_shot` succeeds, it has made one visit for each of that shot's or asset's links, and no other.
- **Bundles are real.** `bundles` gives `bundle_count` of them, with their lists in ascending order. Each has only real links, and no link is in two.
- **Every bundle saves space.** It has more links than the numbers that it takes to list it: one for each shot, one for each asset and one for itself. In bytes, a block would be larger if any one of its bundles were left as loose links, or any several, padding included. For the general search's bundles, the saving in bytes is proved only of all of them together, with the table that they need.
- **`byte_size` is never more than `plain_byte_size`,** which is 4 bytes for each link and each row in each direction, and 8 more.
- **No call panics or runs forever.** That covers every index, mask and sum. How long a call takes isn't proved.

### Where the proofs stop

- **Bytes are counted by formulas.** Every rule about bytes above is proved of a count of what's stored. That those counts match real memory is only tested.
- **Your own visit isn't covered.** `each_asset` and `each_shot` are proved with a visit that does nothing. Then they end, never panic or allocate, and succeed for every shot and asset in the film. Their visits are counted in `call_visit` (lists.stet), just before your function. That yours gets the same number is only tested, and so is stopping at the first visit that fails.
- **A caller's own `must not panic` can't use these proofs.** Its release checks the package's guards afresh, and refuses. Write `must only panic explicitly` there instead.
- Running out of memory isn't covered.

## What's only tested

- That `byte_size` is the real size. The tests compare it with what a copy of the graph allocates, and test/large.stet with an estimate that includes the allocator's rounding, which may add up to a quarter. test/memory.stet checks that what the heap holds, with any spare room in the lists, is within a tenth of it.
- That `nesting_byte_size` is the real size, with no room kept for repeated pairs. It's compared with a copy and with the heap in the same way.
- That after a replacement, the nesting takes the same bytes as if its pairs had been given, and that giving `pairs` back leaves its bytes as they were.
- That a replacement would make a loop just when the new asset contains the old one.
- That a replacement in 200,000 containers takes under five seconds.
- That time doesn't grow with the number of routes. The tests have a nesting with 2^60 of them, and test/large_nesting.stet gives one that's a million deep, and one that's 200,000 wide, five seconds each.
- That a chain's time goes by the smaller side. test/questions.stet times long runs of chains, and test/bulk.stet makes either side 30 times as large, in many ways.
- That a small change is quick in a large film. The same two scripts time it, among many other shots, bundles and blocks.
- That a loop's message lists the whole loop.
- That a real block grows when its bundles are left loose. block.tests builds it both ways.
- That bundles which do pay for their padding are still made.
- That any bundles are found at all, and how well a film compresses. test/characters.stet compares drawn sequences of up to ten whole characters with one bundle for each.
- That the same links give the same bundles, in any order.

The tests also compare every answer with a plain list of links, on every film of three shots and four assets and on generated ones. test/large.stet does the same with up to five million links. Nestings are compared with a plain list of pairs, on every nesting of three assets and on generated ones, and test/large_nesting.stet compares films of a real size with their flattened links. Replacements are compared with that list too, for every two assets of one film, and several in a row in generated nestings.

## Where the tests are

| Place | What's there | How to run it |
|-|-|-|
| tests/ | Tests of the public calls, on small films, with a file for each subject. | `stet test` |
| NAME.tests | Tests of the private module NAME.stet, beside it. | `stet test` |
| test/ | Scripts, which are built with optimizing and run as programs. They try films of a real size, and measure time and memory. Stet looks for scripts in a folder of this name. | `stet test --scripts` |
| support/ | What the others share: made-up films, and the plain models that answers are compared with. It has no tests of its own. | |
| slow/ | importer.sh releases four programs that add the package. The gate doesn't, so run it after you change a proof. | `sh slow/importer.sh` |
| bench/ | Two benchmarks. | `stet build bench/day.stet -o tmp/day` |
