# Reviews

## 2027-01-09, of c8fe3b1

One bug, which is in time. No wrong answer, panic or lost link was seen. The times are from optimized builds on four cores.

### Bug

**Asking why each stale shot needs a widely used asset takes minutes.**

- **Input.** A series has 30,000 shots of 50 frames, and 300,002 assets. Shot `s` is linked to its own ten props, assets `10s` to `10s + 9`. Every prop contains the brass, asset 300,000. Call `shots_to_redo([brass])`, and then `why_needed(shot, brass)` for each shot that it lists.
- **Right answer.** The chains `[10s, brass]`, in seconds at most. Each shot needs just 11 assets, and README.md says that a question searches just what it reaches, at about 50 ns an asset. `needed_by` of all those shots takes 20 ms in total.
- **What it did.** It took **263 s**, or 9 ms a call. The same film took 0.8 s with 2,000 shots, 6 s with 5,000, and 80 s with 20,000, which has the 200,000 containers of the ticket's case 6. With that many containers, a call takes 3 ms even for a shot that's linked only to the brass itself, or to nothing at all.

### For the owner to decide

These are gaps that README.md or NOTES.md names, and that could hurt a user.

1. **The quick search's graph can be 19 times as large as the general one's.** When you accepted its misses, README.md said 40%, and that shots which show different parts of a cast go to the general search. I've corrected both. Take 2,000 shots that all use 2,000 assets, and 8 characters of 25 assets each, where shot `s` leaves out character `s % 8`. That takes 1,453,740 bytes, against 76,080 in a scratch copy with the quick search turned off. With characters of 15 assets, the package as it stands takes 71,280. For 300 shots that each miss a character 15% of the time, it's 206,860 against 40,536. All are still far below plain lists.
2. **NOTES.md's way to wrap an old asset in its successor undoes the replacement.** Link a shot of 100 frames to asset 0, give the pair (0, 1), and replace 1 with 2. The costs are 100, 0, 100. Then "give a nesting in which the successor contains it". With the caller's old pairs and (2, 1), the costs are 100, 100, 0, so the successor looks free to change. With just (2, 1), they're 100, 0, 0. That follows the rule that a nesting replaces all before it. But no call lists the edited pairs, so the caller has to keep them and edit them by hand, which is what the ticket set out to end. This bears on the open question in NOTES.md.
3. **The worst case of `set_nesting` takes minutes, and each replacement pays it again.** Link each shot to one of assets 0 to 99, and put every later asset in three random earlier ones. 20,000 shots and 250,000 assets take 3 s. 100,000 shots and a million assets take 191 s, and then 151 s for a replacement that edits three pairs. That's within README.md's bound, and larger than any film in its tables.
4. **A caller with `must not panic` can't release** README.md's first example, as README.md warns.

### What was tried

- 3,000 generated films against a separate plain model, with sequences of 1 to 129 shots, widths around the masks' edges, and shots of 0 and 2^32 - 1 frames. Each had a nesting and four replacements, some of which would loop. Every list, visit, cost, chain, refusal for a loop and nesting size matched, and a failing `each_shot` visit stopped at once. Shuffled and repeated links gave the same bundles.
- About 30 films of awkward shapes and up to 25 million links, for time and size: very wide, very tall, dense, staircases, widely spaced numbers and empty. None took 2 s to compress, or was larger than its plain lists. Seven films had the same sizes and bundle counts on one core as on four.
- README.md's three examples, released in a new program that adds the package. They print what it says, and `stet prove deps` passes there.
- Not tried: films near the limit of 2^31 - 1.

## 2027-01-09, of efcab31

A second look, where the review above didn't go. One more bug, also in time. No wrong answer, panic or lost link was seen. The code hasn't changed since that review, so its bug still stands.

### Bug

**Asking why one shot needs each of its assets takes minutes, if the shot or its set is very wide.** The bug above needs an asset with many containers. Here each asset has one container or none, so try both on any fix.

- **Input A, a wide set.** This is the nesting ticket's case 8. 20,000 shots of 50 frames are each linked only to asset 0, which contains assets 1 to `n`. Call `needed_by(Shot(0))`, and then `why_needed(Shot(0), asset)` for each asset that it lists.
- **Input B, a wide shot, with no nesting.** A film has 40 shots and `n` assets. The even shots are linked to every asset, and the odd shots to the even assets. Make the same calls.
- **Right answer.** In A, `[0]` for asset 0 and `[0, asset]` for the rest. In B, `[asset]`. All of them should take a second or so, since no chain is longer than two. `needed_by` finds all those assets in 11 ms at most, and in A, `affected_by` of each one in turn takes 10 ms in total.
- **What it did.** The chains were right, but the time grew with the square of `n`:

| Input | `n` | Time |
|-|-:|-:|
| A | 50,000 | 1.6 s |
| A | 200,000, as in case 8 | 28 s |
| A | 500,000 | **190 s** |
| B | 50,000 | 7 s |
| B | 200,000 | **138 s** |

It takes a shot or a set of 100,000 assets or more to hurt. The tickets and test/large.stet have such films, but the benchmark films' shots have about 500.

### For the owner to decide

1. **A film with large asset numbers can run out of memory, with no refusal.** README.md warns that an unused number takes memory, but not how much. `compress` of one link to asset 199,999,999 peaked at 3.8 GB, which is 20 bytes a number. So a caller who passes a database's ids, up to the allowed 2^31 - 1, would need about 40 GB. I didn't run that.
2. **`combined_cost` and `shots_to_redo` take time for every shot in the film, if a changed asset is outside the blocks.** Give each of 100,000 shots ten assets of its own. Asking about each asset in turn takes 9 s and 2 s, against 26 ms for `shots_of`. On the benchmark's two series, it's under a second.
3. **A visit that asks the graph another question can't be caught with `catch problem`.** For `graph.each_asset(shot, asset => { _ = graph.assets_of(other) }) catch problem { … }`, the compiler says that it couldn't tell which call failed. `catch _` compiles, and the error names other ways round it.
4. **If `main` fails with a loop of more than about 200 assets, the line that's printed is cut short,** at about 1,000 bytes and with "...". A caller who has to mend such a loop needs to catch the problem and print it.

### What was tried

- A film at the limit, of 2^31 - 1 links, with 542,293 shots of 2^32 - 1 frames. Every cost, every shot's assets, every asset's count of shots and the cost of changing everything were right. It compressed in 2 s. The general search had up to 107 million links, which took 6 s and 2.6 GB at most.
- 14 films, each flat, nested and after 20 attempted replacements, in plain, `--no-avx512`, `--dev` and `--min` builds, and on one core. The bundles, sizes, lists, visits and costs were the same in all. Replacing in a copy of a graph left the original alone.
- The same films in parallel loops, in tasks and in isolated calls, one graph read from several cores at once, and a call after a `compress` that a CPU limit had stopped. All matched.
- Blocks of up to 65,535 assets with 1% to 20% left out, and planted bicliques with and without noise, for time and size. None took 3 s, or was larger than its plain lists.
- The demo and the benchmarks. README.md's table of sizes matches, and `compress` was no slower than it says.
- Not tried: 2^31 - 1 shots or assets, for lack of memory, and builds for other processors, JavaScript or Wasm.
