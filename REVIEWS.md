# Reviews

## 2027-01-09, of c8fe3b1

One bug, which is in time. No wrong answer, panic or lost link was seen. The times are from optimized builds on four cores.

### Bug

**Asking why each stale shot needs a widely used asset takes minutes.**

- **Input.** A series has 30,000 shots of 50 frames, and 300,002 assets. Shot `s` is linked to its own ten props, assets `10s` to `10s + 9`. Every prop contains the brass, asset 300,000. Call `shots_to_redo([brass])`, and then `why_needed(shot, brass)` for each shot that it lists.
- **Right answer.** The chains `[10s, brass]`, in seconds at most. Each shot needs just 11 assets, and README.md says that a question searches just what it reaches, at about 50 ns an asset. `needed_by` of all those shots takes 20 ms in total.
- **What it did.** It took **263 s**, or 9 ms a call. The same film took 0.8 s with 2,000 shots, 6 s with 5,000, and 80 s with 20,000, which has the 200,000 containers of the ticket's case 6. With that many containers, a call takes 3 ms even for a shot that's linked only to the brass itself, or to nothing at all.

### For the owner to decide

These are gaps that README.md or NOTES.md names, and that could hurt a user.

1. **The quick search's graph can be 19 times as large as the general one's.** When you accepted its misses, README.md said 40%, and that shots which show different parts of a cast go to the general search. I've corrected both. Take 2,000 shots that all use 2,000 assets, and 8 characters of 25 assets each, where shot `s` leaves out character `s % 8`. That takes 1,453,740 bytes, against 76,080 in a scratch copy with the quick search turned off. With characters of 15 assets, the package as it stands takes 71,280. For 300 shots that each miss a character 15% of the time, it's 206,860 against 40,536. All are still far below plain lists.
2. **NOTES.md's way to wrap an old asset in its successor undoes the replacement.** Link a shot of 100 frames to asset 0, give the pair (0, 1), and replace 1 with 2. The costs are 100, 0, 100. Then "give a nesting in which the successor contains it". With the caller's old pairs and (2, 1), the costs are 100, 100, 0, so the successor looks free to change. With just (2, 1), they're 100, 0, 0. That follows the rule that a nesting replaces all before it. But no call lists the edited pairs, so the caller has to keep them and edit them by hand, which is what the ticket set out to end. This bears on the open question in NOTES.md.
3. **The worst case of `set_nesting` takes minutes, and each replacement pays it again.** Link each shot to one of assets 0 to 99, and put every later asset in three random earlier ones. 20,000 shots and 250,000 assets take 3 s. 100,000 shots and a million assets take 191 s, and then 151 s for a replacement that edits three pairs. That's within README.md's bound, and larger than any film in its tables.
4. **A caller with `must not panic` can't release** README.md's first example, as README.md warns.

### What was tried

- 3,000 generated films against a separate plain model, with sequences of 1 to 129 shots, widths around the masks' edges, and shots of 0 and 2^32 - 1 frames. Each had a nesting and four replacements, some of which would loop. Every list, visit, cost, chain, refusal for a loop and nesting size matched, and a failing `each_shot` visit stopped at once. Shuffled and repeated links gave the same bundles.
- About 30 films of awkward shapes and up to 25 million links, for time and size: very wide, very tall, dense, staircases, widely spaced numbers and empty. None took 2 s to compress, or was larger than its plain lists. Seven films had the same sizes and bundle counts on one core as on four.
- README.md's three examples, released in a new program that adds the package. They print what it says, and `stet prove deps` passes there.
- Not tried: films near the limit of 2^31 - 1.
