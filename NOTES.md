# Notes

## Open questions
None.

## Rules that must always hold
1. No link is lost, repeated or made up, with a nesting or without. Each shot lists just its own assets, once each, and each asset just its own shots.
2. Every bundle saves real bytes, and a compressed film is never larger than its plain lists. A bundle pays for all the bytes that it brings about, padding included, and bundles that share a cost save more than that between them.
3. A change, to one asset or to several, reaches exactly the shots that need a changed asset, and costs their frames with each shot counted once. A shot needs an asset if it's linked to that asset, or to one that contains it at any depth.
4. A shot or an asset that isn't in the film is refused, and never passed over as if it cost nothing.
5. A nesting with a loop is always refused, and one without is never refused for a loop. That goes for one that a replacement would make too.
6. A replacement edits just the pairs in which the old asset is the one contained, and gives back just the containers that it edited. One that's refused edits none.
7. The pairs that a film lists are exactly those that its answers go by, so giving them back changes nothing.

## Other rules
These are the ones that neither SPEC.md nor README.md gives.

- A bundle that would only break even isn't made. So the smallest are 3 shots by 3 assets, 2 by 4 and 4 by 2.
- A bundle holds only shots and assets, and never another bundle.
- Each of a block's shots has a bit for each of its bundles, in words of 64. So the bundles past the last full word share 8 bytes a shot. If that many of the block's bundles, taking those that save least, save no more than that, their links stay loose.
- Blocks are only made if each is smaller than its links, and together they also pay for their tables, which take 4 bytes for every shot and asset in the film. Otherwise their links go to the general search.
- If every shot that has links is in a block, the general search's bundles need one more table, of 4 bytes for every asset. They're only made if together they save more than that. Otherwise their links stay loose.
- The same links give the same bundles on any number of cores.
- The limit on links counts them as they're given, repeats included.
- An asset that no shot needs costs 0, and so does a change to no assets. An asset that's named twice in a change counts once.
- A shot of 0 frames costs nothing, but is still listed among the shots to redo.
