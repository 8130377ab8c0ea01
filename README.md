# shotgraph

This package tells an animation studio what a change to an asset would cost. You give it a film's shots, and *links* that say which assets each shot uses, such as characters, props and sets. The *cost* of a change is the number of frames that would have to be redone. That's the total length of the shots that need a changed asset, with each shot counted once.

Hundreds of shots use nearly the same assets. So the package finds groups of shots that all use one group of assets, stores each as a single *bundle*, and answers without expanding them. A typical feature's links take about a ninth of the space that plain lists would.

## Costing a change

Make a program and add the package to it, where DIR is this folder:

```sh
stet new report tool empty
cd report
stet add DIR film/shotgraph
```

Put this in src/main.stet, and run it with `stet run src/main.stet`. The comments show what it prints.

```stet
import film/shotgraph { Asset, Link, Shot }

fn main() {
  // Three shots, with their lengths in frames, all use assets 0 to 2. Shot 1 also uses asset 3.
  frames: List<u32> = [100, 20, 3]
  var links: List<Link> = [Link { shot: Shot(1), asset: Asset(3) }]
  for shot in 0..3 {
    for asset in 0..3 { links.push(Link { shot: Shot(shot), asset: Asset(asset) }) }
  }

  graph = shotgraph.compress(frames, 4, links)
  Console.print("{graph.costs()}")  // [123, 123, 123, 20]
  Console.print("{graph.shots_to_redo([Asset(3)])}")  // [1]

  // Shot 1 uses both of these assets, and counts once.
  Console.print("{graph.combined_cost([Asset(0), Asset(3)])}")  // 123
}
```

demo/main.stet is a longer example, with names for its shots and assets. Run it from this folder with `stet run demo/main.stet`.

## Assets that contain others

Link each shot only to what it uses directly, and give the graph a *nesting*, which is a list of pairs of a container and its content. A shot then *needs* its own assets and all that they contain at any depth, but not what contains them. The costs and the shots to redo go by need. A pair is never a link, so the links, the bundles and their sizes stay as they are.

```stet
import film/shotgraph { Asset, Link, Pair, Shot }

fn main() {
  // Shot 0 uses the lantern, which contains the brass. Shot 1 chose the brass for itself.
  (lantern, brass, aged_brass) = (Asset(0), Asset(1), Asset(2))
  frames: List<u32> = [100, 20]
  links = [Link { shot: Shot(0), asset: lantern }, Link { shot: Shot(1), asset: brass }]
  var graph = shotgraph.compress(frames, 3, links)
  graph.set_nesting([Pair { container: lantern, content: brass }])
  Console.print("{graph.costs()}")  // [100, 120, 0]

  // Aged brass takes the brass's place. Only the lantern is edited, and shot 1 keeps its link.
  Console.print("{graph.replace_content(brass, aged_brass)}")  // [0]
  Console.print("{graph.costs()}")  // [100, 20, 100]

  // The aged brass is then built around the plain.
  graph.set_nesting(graph.pairs() + [Pair { container: aged_brass, content: brass }])
  Console.print("{graph.why_needed(Shot(0), brass)}")  // [0, 2, 1]
}
```

To wrap an asset in its successor, keep to that order, since a replacement is refused if the new asset already contains the old one. Start from the graph's `pairs()`, since your own list doesn't have the replacement.

## The calls

Every list of shots or assets has each once and in ascending order, except for a chain or a loop.

| Call | What it does |
|-|-|
| `compress(frames, asset_count, links)` | Makes a `Graph`, in which shot `i` is `frames[i]` long. Links may come in any order, though shot by shot is quickest, and a repeated one counts once. It uses several cores on a large film. |
| `costs()` | Gives every asset's cost, if it alone changes. |
| `combined_cost(changed)`, `shots_to_redo(changed)` | Give the cost of changing all of these assets, and the shots that need any of them. |
| `assets_of(shot)`, `shots_of(asset)` | List what it's linked to. |
| `each_asset(shot, visit)`, `each_shot(asset, visit)` | Visit the same, in no particular order and without allocating. They stop at the first visit that fails. |
| `set_nesting(pairs)` | Replaces the whole nesting, with any replacements in it. Pairs may come in any order, and a repeated one counts once. |
| `replace_content(old_asset, new_asset)` | Puts the new asset wherever the old one is directly contained, and lists those containers. One that had both has the new one once. The old asset keeps its contents and its links. If nothing contains it, or the two are the same, nothing changes and the list is empty. |
| `pairs()` | Lists the nesting's direct pairs as they now are, once each, by container and then by content. |
| `needed_by(shot)` | Lists all the assets that the shot needs. |
| `affected_by(changed)` | Lists the changed assets and all that contain them at any depth, whether or not a shot needs them. |
| `why_needed(shot, asset)` | Gives the shortest chain from one of the shot's own assets to this one, each containing the next. A tie goes to the lower asset where the chains first differ. It's empty if the shot doesn't need the asset. |
| `bundles()` | Lists each bundle's shots and assets. |
| `byte_size()`, `plain_byte_size()` | Give the bytes that the links take, with all their masks and tables, and what plain lists would. That leaves out the frames (4 bytes a shot), the costs (8 an asset), the nesting, the graph's own record and the allocator's rounding. |
| `nesting_byte_size()` | Gives the nesting's bytes: 8 for each asset and each different pair, and 8 more. With no pairs, it's just 8. |
| `shot_count()`, `asset_count()`, `link_count`, `bundle_count()` | Give the counts. |

`compress` and the questions fail with a `Problem`, which is `:too_large`, `:unknown_shot` or `:unknown_asset`. `set_nesting` and `replace_content` fail with a `NestingProblem` for the first of these that applies, and leave the graph as it was:

1. `:too_many_pairs` means that `set_nesting` was given more than the limit.
2. `:unknown_asset(asset)` names the first that isn't in the film. A container comes before its content, and the old asset before the new, even if there's nothing to replace.
3. `:contains_itself(assets)` lists one loop from its lowest asset, even if no shot needs it. Each contains the next, and the last contains the first.

## Limits

### What you can give it

- A film can have up to 2^31 - 1 shots, and as many assets, links and pairs. Repeated pairs count toward that.
- Number shots and assets from 0, with no large gaps, since an unused number takes memory too. An unused asset number takes about 20 bytes while compressing.
- A graph's links and frames never change, so compress again when they do.

### Handling failures

- A visit that asks the graph another question can't be caught with `catch problem`, because the compiler can't tell which call failed. Write `catch _`, or move the call into a function of your own and catch that.
- If `main` fails with a loop of more than about 200 assets, the line that's printed is cut short. To see the whole loop, catch the problem and print it.
- A program that says `must not panic` can't be released with this package, since its release checks the package's guards afresh. Write `must only panic explicitly` instead.

### Size

The package may miss a saving, but that never changes an answer. It also leaves out bundles that wouldn't pay for the tables and padding that they need, as NOTES.md explains.

- It chooses between a quick search and a general one by rules of thumb, and doesn't compare their sizes. On sequences of a dozen shots, or of thousands, the quick search's graph can be 40% larger.
- If a sequence's shots differ only in a few whole characters, it takes no more than about one bundle for its set and one for each character would. That's only recognized if the up to 64 shots that are taken together leave out at most 32 different groups of assets, fewer groups than there are shots, and four assets or more to a group on average. A stray missing link makes a group of its own.
- Past that limit, a sequence with a large set can be many times too large. With 70 characters, one took 4 times what a bundle for each would. And 2,000 shots of a set and 8 characters take 76,080 bytes, but 1.6 MB if each shot also lacks one of the set's assets.

### Time

- A change's time goes by the links of the assets that it affects, and not by the size of the film. With a nesting, a question also searches the assets and pairs that it reaches, at about 50 ns an asset. A nesting is never flattened, and no call's time grows with the number of routes through it.
- **`set_nesting` is slow if many shots need a huge nesting.** It reads every link, and at worst its time is the assets and pairs, times a 64th of the shots. A replacement that edits anything takes about as long again.
- **`why_needed` is slow if the shot needs a great many assets, and a great many contain the asset.** Its time goes by the smaller of those two, with their pairs, and is about 0.1 s with a million of each, even for a short chain. If the shot and one of those containing assets, or the asset itself, are both in thousands of the general search's bundles, a call can take as long as listing the shot's assets.
- A visit is quickest if it can be vectorized, as a sum can. Any other takes about 1.5 ns a link.

## Typical sizes and times

These are for made-up films, on a four-core server that varies by a third from run to run. A studio film's shots use all of their sequence's assets, less 2%. The other films' shots each show a different part of the cast, so their lists and changes take 4 to 10 times as long.

| Film | Links | Times smaller | To compress |
|-|-:|-:|-:|
| Studio feature, of 2,000 shots and 25,000 assets | 1 million | 9.5 | 1.5 ms |
| Studio series | 10 million | 9.4 | 20 ms |
| Feature, whose shots use whole sets and characters | 1 million | 23 | 12 ms |
| Feature, whose shots each leave out 2% of those assets | 1 million | 7.3 | 34 ms |
| Feature, leaving out 10% | 1 million | 3.7 | 55 ms |
| Series, leaving out 2% | 21 million | 7.7 | 1.2 s |
| Sparse random links | 1 million | 1.01 | 65 ms |

On the studio feature, `costs` takes 4.5 µs, `assets_of` 0.2 µs and `shots_of` 0.04 µs. For 1 to 100 assets, `combined_cost` takes 0.5 µs and `shots_to_redo` 0.6 µs. For an asset that's in one of 100,000 shots, either takes under 0.1 µs. The studio's day in bench/day.stet takes about 0.11 s, or half as long again on one core or with shuffled numbers.

`set_nesting` takes 8 ms for the studio feature with 25,000 random pairs, and 0.4 s for the series with 245,000. A chain of a million assets takes 40 ms with 2 shots, and 1.2 s with 20,000 that all need it. An asset that contains 200,000 others takes 0.2 s with 20,000 shots.

## What's proved

These hold for every film and nesting, whichever bundles are chosen. The claims are in shotgraph.stet and proved.stet. A program that adds this package proves just some of them again when it's released, and trusts the rest. `stet prove deps` proves them all there.

- **No link is lost, repeated or made up.** `assets_of` and `shots_of` list just what the film links to that shot or asset. If `each_asset` or `each_shot` succeeds, it has made one visit for each of those, and no other. The graph has the film's frames and counts, and `link_count` is the number of different links.
- **The costs are exact.** Each of `costs` is the frames of the shots that need that asset. `shots_to_redo` lists just the shots that need a changed asset, and `combined_cost` is their frames. So a stale shot is always listed and paid for, and no change costs more than the whole film. Until there's a nesting, a shot needs just what it's linked to.
- **Needs, affected assets and chains are exact.** `needed_by`, `affected_by` and `why_needed` give just what the table of calls says.
- **Lists are in order.** The lists of shots, assets and pairs are in the order that's given above, and have no repeats.
- **Just the bad calls are refused.** `compress` fails just for a film that's too large, or for a link that's beyond the film, and it reports the first such link. A question fails just when it's given an unknown shot or asset, and names it. `why_needed` names the shot if both are unknown.
- **Just the bad nestings and replacements are refused,** each for the first reason that applies, and a refusal changes nothing. A loop that's reported is one that the pairs really have, or that the replacement would really make, and has each asset once, from the lowest. No graph ever has a loop.
- **A nesting holds just its pairs.** `set_nesting` and `replace_content` change nothing but the nesting and the costs.
- **A replacement edits just the pairs in which the old asset is the one contained,** and lists just their containers. If it lists none, it has changed nothing. If a shot gains or loses an asset by it, `shots_to_redo` of those containers lists that shot.
- **`pairs` lists just the pairs that the answers go by.** Giving them back is never refused, and changes no pair, need or cost. If they're given back with others, every shot still needs all that it did.
- **Bundles are real.** `bundles` gives `bundle_count` of them. Each has only real links, and no link is in two.
- **Every bundle saves space.** It has more links than the numbers that it takes to list it: one for each shot, one for each asset and one for itself. The quick search stores its bundles in blocks, and a block would take more bytes, padding included, if any one or several of them were left as loose links. For the general search's bundles, the saving in bytes is proved only of all of them together, with the table that they need.
- **The sizes are bounded.** `byte_size` is never more than `plain_byte_size`, which is 4 bytes for each link and each row in each direction, and 8 more. For any nesting that `set_nesting` accepts, `nesting_byte_size` is at most 16 for each asset and each different pair, plus 16.
- **No call panics or runs forever,** though it may run out of memory. `each_asset` and `each_shot` are proved with a visit that does nothing, so your own visit isn't covered. With that one, they also never allocate, and succeed for every shot and asset in the film.

## What's only tested

- **The sizes match real memory.** The proofs count bytes by formulas. Tests compare `byte_size` and `nesting_byte_size` with what a copy allocates, and find what the heap holds to be within a tenth of them. The allocator's rounding may add up to a quarter. Another test builds a real block with its bundles left loose, and sees it grow.
- **A nesting's bytes go by its pairs alone.** It keeps no room for repeats, and takes the same after a replacement, or after its `pairs` are given back, as if those had been given first.
- **Films compress well.** Bundles are found, those that pay for their padding are made, and sequences of up to ten whole characters come close to one bundle for each. The same links give the same bundles in any order.
- **Calls are quick.** No time is proved. Tests have a nesting with 2^60 routes, and allow five seconds each for one that's a million deep, one that's 200,000 wide and a replacement in 200,000 containers. Others check that a chain's time goes by its smaller side, and that a small change is quick in a large film.
- **Your visit gets the right numbers, and visiting stops at its first failure.** The proof counts the visits just before your function is called.
- **A replacement would make a loop just when the new asset contains the old one,** and a loop's message lists the whole loop.

The tests also compare every answer with plain lists of links and pairs. They try every film of three shots and four assets, every nesting of three assets and every replacement in one film, as well as generated ones and films of up to five million links.

## Working on the package

DESIGN.md explains the two searches and maps the source files, and NOTES.md has the rules that must always hold. A change has to pass `stet prove --thorough` and `stet test --thorough --scripts`. The tests are in these places:

| Place | What's there | How to run it |
|-|-|-|
| tests/ | Tests of the public calls, on small films, with a file for each subject. | `stet test` |
| NAME.tests | Tests of the private module NAME.stet, beside it. | `stet test` |
| test/ | Scripts, which are built with optimizing and run as programs. They try films of a real size, and measure time and memory. Stet looks for scripts in a folder of this name. | `stet test --scripts` |
| support/ | What the others share: made-up films, and the plain models that answers are compared with. It has no tests of its own. | |
| slow/ | importer.sh releases four programs that add the package. The gate doesn't, so run it after you change a proof. | `sh slow/importer.sh` |
| bench/ | Two benchmarks. | `stet build bench/day.stet -o tmp/day` |
