# How shotgraph works

This page is for someone who's changing the package. README.md says what it does, what's proved and where the tests are, and NOTES.md has the rules that a change has to keep.

## Two searches for bundles

Either search may miss a saving, but that never changes an answer. Rules of thumb in carve.stet choose between them, and the sizes aren't compared.

- **The quick search** takes a *band* of up to 64 shots that are nearly the same, as in a sequence, and makes a *block* of them and the assets that they share. It splits the block into *pieces* by the patterns of the missing links, and each piece is a bundle or a single shot. Those are packed as bit masks, so a question handles 64 shots or assets at a time.
- **The general search** takes the links that are left. It starts with a group for each asset, and merges groups whose shots are alike, which it finds by MinHash. It then does the same for shots. Its links are kept in two *sides* of packed lists, one by shot and one by asset. It gets the whole film when shots differ in much of what they use, or leave out less than about 1% of what they share, or leave out only a few whole characters.

A link that's in no bundle is *loose*. Each asset's cost is worked out in one pass over the bundles while compressing, and is stored.

## Nesting

A nesting is kept apart from the links, as just its pairs, and is never flattened. `set_nesting` ranks the assets, which finds any loop. It then works out the costs again, by going through the shots 64 at a time and following the pairs that those need. A question searches the pairs afresh, and a replacement builds the nesting again.

## The files

Each file begins by saying what it does. Its longer lemmas are in the file of the same name in proofs/.

| Job | Files |
|-|-|
| The public types and calls, with their claims | shotgraph.stet |
| The terms of those claims, and of Graph's own | graph/terms.stet, graph/invariants.stet |
| Claims about several calls together | proved.stet |
| The steps of compressing, in order | graph/compressing.stet |
| The quick search | runs.stet, signature.stet, bands.stet, carve.stet, split.stet, padding.stet |
| The general search | general_search.stet, cover.stet, sketch.stet |
| Storing the blocks | block.stet, layout.stet, blocks.stet |
| Storing the other links | side.stet |
| Finding a change's shots | graph/changes.stet |
| Storing a nesting, ranking it, costing it and following it | nesting.stet, ranking.stet, spread.stet, reach.stet |
| Finding a chain | graph/chains.stet |
| Packed lists, sorting, masks and facts about lists | rows.stet, gather.stet, order.stet, bits.stet, lists.stet |

The files in graph/ are parts of the module shotgraph, so they can read a Graph's private fields, and whatever they mark `pub` is public.
