// Nests films of a real size, and nestings that are very deep or very wide.

import random
import shotgraph { Asset, Link, NestingProblem, Pair, Shot }

import ../support/film { Film }
import ../support/kits
import ../support/mismatch { Mismatch, check }
import ../support/plain { Plain }
import ../support/studio { Plan }

fn main() {
  check_time("a deep nesting", check_deep)
  check_time("a wide nesting", check_wide)
  check_time("a wide replacement", check_wide_replacement)
  check_against_flattened(studio.generate(Plan {}).film)
  check_against_flattened(kits.generate(3, 0.02))
  check_against_flattened(kits.noise(5_000, 50_000, 10_000))
}

fn check_time<E>(name: Str, run: fn() fails E) fails Mismatch | E {
  start = Clock.monotonic()
  run()
  elapsed = Clock.monotonic() - start
  check(elapsed < 5s, "{name} took {elapsed}")
}

// Each of a million assets contains the next.
fn check_deep() {
  all = List.filled_by(1_000_000, asset => Asset(asset))
  links = [Link { shot: 0, asset: 0 }, Link { shot: 1, asset: 500_000 }]
  var graph = shotgraph.compress([24, 10], all.size, links)
  var pairs = List.filled_by(all.size - 1, at => Pair { container: all[at], content: all[at + 1] })
  graph.set_nesting(pairs)

  costs = List.filled(500_000, 24) + List.filled(500_000, 34)
  check(graph.costs() == costs, "the deep costs")
  check(graph.why_needed(0, 999_999) == all, "the deep chain")
  check(graph.needed_by(0) == all and graph.affected_by([999_999]) == all, "the deep lists")
  check(graph.combined_cost([999_999]) == 34, "the deep change")

  pairs.push(Pair { container: 999_999, content: 0 })
  graph.set_nesting(pairs) catch :contains_itself(assets) {
    message = "{NestingProblem.contains_itself(assets)}"
    check(
      message.ends_with("[{all.map(asset => "{asset}").join(", ")}]"),
      "the deep loop's message",
    )
    return check(assets == all and graph.costs() == costs, "the deep loop")
  }

  fail Mismatch { answer: "the deep loop wasn't refused" }
}

// 20,000 shots are linked to an asset that contains 200,000 others.
fn check_wide() {
  all = List.filled_by(200_001, asset => Asset(asset))
  shots = List.filled_by(20_000, shot => Shot(shot))
  links = shots.map(shot => Link { shot, asset: 0 })
  var graph = shotgraph.compress(List.filled(shots.size, u32(50)), all.size, links)
  graph.set_nesting(all[1..].map(content => Pair { container: 0, content }))

  check(graph.costs() == List.filled(all.size, 1_000_000), "the wide costs")
  check(graph.combined_cost(all) == 1_000_000, "the wide change")
  check(graph.shots_to_redo(all) == shots, "the wide shots")
  check(graph.link_count == 20_000 and graph.nesting_byte_size() <= 6_400_032, "the wide sizes")
}

// 20,000 shots are linked to an asset that contains 200,000 others, which all contain the old
// asset.
fn check_wide_replacement() {
  (old_asset, new_asset) = (Asset(200_001), Asset(200_002))
  props = List.filled_by(200_000, at => Asset(at + 1))
  links = List.filled_by(20_000, shot => Link { shot: Shot(shot), asset: 0 })
  var graph = shotgraph.compress(List.filled(links.size, u32(50)), 200_003, links)
  graph.set_nesting(props.flat_map(prop => [
    Pair { container: 0, content: prop },
    Pair { container: prop, content: old_asset },
  ]))

  check(graph.replace_content(old_asset, new_asset) == props, "the wide replacement's containers")
  costs = List.filled(200_001, 1_000_000) + [0, 1_000_000]
  check(graph.costs() == costs, "the wide replacement's costs")
}

// Gives the film a random nesting, and compares it with plain lists that link each shot to all that
// it needs.
fn check_against_flattened(input: Film) {
  var rng = random.new(1), by_level = List.filled_by(input.asset_count, asset => Asset(asset))
  rng.shuffle(edit by_level)
  pairs = List.filled_by(input.asset_count, _ => {
    level = rng.between(1, input.asset_count - 1)
    Pair { container: by_level[rng.below(level)], content: by_level[level] }
  })

  var graph = input.compressed()
  graph.set_nesting(pairs)
  expected = Plain(flattened(input, pairs))

  check(graph.costs() == expected.costs(), "the costs")
  for shot, assets in expected.by_shot {
    check(graph.needed_by(Shot(shot)) == assets, "the needs of shot {shot}")
  }

  for size in 0..50 {
    changed = List.filled_by(size, _ => Asset(rng.below(input.asset_count)))
    check(graph.combined_cost(changed) == expected.combined_cost(changed), "the cost of {changed}")
    check(graph.shots_to_redo(changed) == expected.shots_to_redo(changed), "shots for {changed}")
  }
}

// Follows every route, so the nesting has to be sparse.
fn flattened(input: Film, pairs: [Pair]) -> Film {
  var contents = List.filled(input.asset_count, List<Asset>())
  for pair in pairs { contents[Int(pair.container)].push(pair.content) }

  var links = List<Link>(), waiting = copy input.links
  while waiting.pop() is some(link) {
    links.push(link)
    for asset in contents[Int(link.asset)] { waiting.push(Link { shot: link.shot, asset }) }
  }

  Film { ..input, links }
}
