# Notes

## Open questions
None.

## Rules that must always hold
1. No link is lost or repeated: each shot lists each of its assets exactly once, and each asset each of its shots.
2. No link is made up: a shot is never said to use an asset that it doesn't.
3. Every bundle saves real bytes, and a compressed film is never larger than its plain lists. A bundle pays for all the bytes that it brings about, padding included, and bundles that share a cost save more than that between them.
4. An asset's cost is exactly the frames of the shots that need it. A shot needs an asset if it's linked to that asset, or to one that contains it at any depth.
5. A shot that's touched by several changed assets counts once in their combined cost.
6. A shot or an asset that isn't in the film is refused, and never passed over as if it cost nothing.
7. A change reaches exactly the shots that need a changed asset, at any depth, and each counts once.
8. A nesting with a loop is always refused, and one without is never refused for a loop. That goes for one that a replacement would make too.
9. Nesting never adds a link or loses one.
10. A replacement edits just the pairs in which the old asset is the one contained, and gives back just the containers that it edited.
11. A replacement that's refused changes nothing.
12. The pairs that a film lists are exactly those that its answers go by, so giving them back changes nothing.

## Other rules
- Space is the real bytes of all that holds the links, in both directions: lists, masks and the tables that lead to them. The frames, the stored costs and the nesting aren't counted, nor the graph's own record, nor what the allocator rounds up.
- The search may miss a saving, and the quick one may keep a film that the general one would make smaller. That never changes an answer.
- A link that's given twice is one link.
- A bundle that would only break even isn't made. So the smallest are 3 shots by 3 assets, 2 by 4 and 4 by 2.
- Each of a block's shots has a bit for each of its bundles, in words of 64. So the bundles past the last full word share 8 bytes a shot. If that many of the block's bundles, taking those that save least, save no more than that, their links stay loose.
- Blocks are only made if each is smaller than its links, and together they also pay for their tables, which take 4 bytes for every shot and asset in the film. Otherwise their links go to the general search.
- If every shot that has links is in a block, the general search's bundles need one more table, of 4 bytes for every asset. They're only made if together they save more than that. Otherwise their links stay loose.
- A bundle holds only shots and assets, and never another bundle.
- The same links always give the same bundles, whatever order they come in, and on any number of cores.
- An asset that no shot needs costs 0, and so does a change to no assets. An asset that's named twice in a change counts once.
- A shot of 0 frames costs nothing, but is still listed among the shots to redo.
- If several links are beyond the film, the first is the one that's reported.
- The limit on links counts them as they're given, repeats included.
- A nesting replaces the one before it, with any replacements that were made in that. Its pairs' order changes no answer, and a repeated pair counts once.
- Need goes one way: a shot with the lantern doesn't thereby need the forest that contains it.
- A change affects the changed assets and all that contain any of them at any depth, whether or not a shot needs them.
- The chain that says why a shot needs an asset is the shortest. Of equally short ones, it's the one with the lower asset at the first place where they differ. It's empty if the shot doesn't need the asset.
- If a question's shot and asset are both unknown, the shot is the one that's reported.
- A nesting is refused for the first of these that applies, and the film stays as it was: more pairs than a film may have links, repeats included; an unknown asset, of which the first is named, taking a pair's container first; a loop, even one that no shot needs.
- A refusal for a loop lists any one real loop: each asset once, from the lowest, each containing the next and the last containing the first.
- A nesting is never stored flattened. It takes at most 16 bytes for each asset and each different pair, plus 16, leaving out the stored costs. No call's time grows with the number of routes.
- After a replacement, a container that had both assets has the new one once, and is still given back. The containers come once each, in ascending order.
- The old asset keeps what it contains, and its shots keep their links to it.
- If nothing contains the old asset, or the two are the same, a replacement changes nothing and gives back no containers.
- A replacement is refused for the first of these that applies: an unknown old asset; an unknown new one; a loop. An unknown asset is refused even if there'd be nothing to replace.
- A replacement that would make an asset contain itself is refused whole, even if the new asset was built around the old one.
