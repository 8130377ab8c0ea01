// Replacing one contained asset with another.

import shotgraph { Asset, Link, NestingProblem }

import ../support/film { Film }
import ../support/nesting_model { Below, Nested, pairs_of, pairs_without_loops, woods }

const woods_costs: List<Int> = [96, 144, 144, 264, 216, 216, 72, 0, 0]

test "the old asset's containers get the new one, and it keeps its own contents and links" {
  var graph = woods().checked()
  containers = graph.replace_content(2, 7)
  expect containers == [0, 1] and graph.combined_cost(containers) == 144
  expect graph.costs() == [96, 144, 0, 264, 216, 216, 72, 144, 144]
  expect graph.why_needed(1, 3) == [1, 7, 3]
  expect graph.needed_by(4) == [2, 3] and graph.affected_by([2]) == [2]
}

test "a container that had both assets has the new one once" {
  var graph = woods().checked()
  expect graph.replace_content(3, 8) == [2, 5, 7]
  expect graph.costs() == [96, 144, 144, 120, 216, 216, 72, 0, 264]
  expect graph.needed_by(3) == [3, 4, 5, 8] and graph.link_count == 7

  pairs = pairs_of([(0, 1), (0, 2), (1, 2), (2, 8), (4, 5), (5, 8), (7, 8)])
  expect graph.nesting_byte_size() == Nested { ..woods(), pairs }.checked().nesting_byte_size()
}

test "replacements can follow one another, and a whole nesting replaces them all" {
  var graph = woods().checked()
  expect graph.replace_content(3, 8) == [2, 5, 7]
  expect graph.replace_content(8, 6) == [2, 5, 7]
  expect graph.costs() == [96, 144, 144, 120, 216, 216, 336, 0, 0]

  graph.set_nesting(woods().pairs)
  expect graph.costs() == woods_costs
  woods().check(graph)
}

test "nothing changes if nothing contains the old asset, or the two are the same" {
  var graph = woods().checked()
  expect graph.replace_content(0, 6).is_empty() and graph.replace_content(3, 3).is_empty()
  expect graph.costs() == woods_costs
  woods().check(graph)
}

test "a film with no nesting has nothing to replace" {
  var graph = woods().film.compressed()
  expect graph.replace_content(3, 8).is_empty()
  expect graph.costs() == [96, 48, 0, 120, 216, 0, 72, 0, 0]
  expect graph.nesting_byte_size() == woods().film.compressed().nesting_byte_size()
}

// Tries a replacement in the woods, and checks that its refusal leaves them as they were.
fn refusal_of(old_asset: Asset, new_asset: Asset) -> NestingProblem? {
  var graph = woods().checked()
  _ = graph.replace_content(old_asset, new_asset) catch problem {
    expect graph.costs() == woods_costs
    woods().check(graph)
    return problem
  }

  none
}

test "an unknown asset is refused, the old one first, even if there's nothing to replace" {
  expect refusal_of(9, 10) == :unknown_asset(9)
  expect refusal_of(3, 10) == :unknown_asset(10)
  expect refusal_of(0, 9) == :unknown_asset(9)
  expect refusal_of(9, 9) == :unknown_asset(9)

  var flat = woods().film.compressed()
  expect flat.replace_content(3, 0xffff_ffff) fails :unknown_asset(0xffff_ffff)
}

test "a new asset that contains the old one is refused, since it would contain itself" {
  expect refusal_of(3, 2) == :contains_itself([2])
  expect refusal_of(3, 4) == :contains_itself([4, 5])
}

test "a new asset that the old one contains is no loop" {
  var graph = woods().checked()
  expect graph.replace_content(2, 3) == [0, 1]
  expect graph.why_needed(1, 3) == [1, 3] and graph.needed_by(4) == [2, 3]
}

test "an old asset can be wrapped in its successor, without losing the replacement" {
  film = Film { frames: [100], asset_count: 3, links: [Link { shot: 0, asset: 0 }] }
  var graph = film.compressed()
  expect graph.pairs().is_empty()

  graph.set_nesting(pairs_of([(0, 1)]))
  _ = graph.replace_content(1, 2)
  expect graph.pairs() == pairs_of([(0, 2)]) and graph.costs() == [100, 0, 100]

  graph.set_nesting(graph.pairs() + pairs_of([(2, 1)]))
  expect graph.costs() == [100, 100, 100] and graph.why_needed(0, 1) == [0, 2, 1]

  // The caller's own pairs still replace all that came before.
  graph.set_nesting(pairs_of([(0, 1), (2, 1)]))
  expect graph.costs() == [100, 100, 0]
}

test "the pairs are listed once each and in order, with every replacement in them" {
  var graph = woods().film.compressed()
  graph.set_nesting(pairs_of([
    (7, 8),
    (5, 3),
    (0, 2),
    (7, 3),
    (2, 3),
    (0, 1),
    (4, 5),
    (1, 2),
    (0, 2),
  ]))
  listed = pairs_of([(0, 1), (0, 2), (1, 2), (2, 3), (4, 5), (5, 3), (7, 3), (7, 8)])
  expect graph.pairs() == listed
  expect graph.replace_content(3, 2) fails :contains_itself([2])
  expect graph.pairs() == listed

  _ = graph.replace_content(3, 8)
  expect graph.pairs() == pairs_of([(0, 1), (0, 2), (1, 2), (2, 8), (4, 5), (5, 8), (7, 8)])

  size = graph.nesting_byte_size()
  graph.set_nesting(graph.pairs())
  expect graph.costs() == [96, 144, 144, 120, 216, 216, 72, 0, 264]
  expect graph.nesting_byte_size() == size

  graph.set_nesting(graph.pairs() + pairs_of([(8, 3)]))
  expect graph.costs() == [96, 144, 144, 264, 216, 216, 72, 0, 264]
}

test "a nesting's bytes follow its pairs, through a replacement and down to none" {
  var graph = woods().checked()
  expect graph.nesting_byte_size() == 144
  _ = graph.replace_content(3, 8)
  expect graph.nesting_byte_size() == 136

  graph.set_nesting([])
  expect graph.nesting_byte_size() == 8 and graph.pairs().is_empty()
  expect graph.costs() == [96, 48, 0, 120, 216, 0, 72, 0, 0]
}

test "replacing back doesn't undo a replacement" {
  var graph = woods().checked()
  expect graph.replace_content(3, 8) == [2, 5, 7]
  expect graph.replace_content(8, 3) == [2, 5, 7]
  expect graph.pairs() == pairs_of([(0, 1), (0, 2), (1, 2), (2, 3), (4, 5), (5, 3), (7, 3)])
  expect graph.affected_by([8]) == [8]
}

test "a wrapping that's refused keeps the replacement" {
  var graph = woods().checked()
  expect graph.replace_content(2, 3) == [0, 1]
  listed = pairs_of([(0, 1), (0, 3), (1, 3), (2, 3), (4, 5), (5, 3), (7, 3), (7, 8)])
  expect graph.pairs() == listed

  expect graph.set_nesting(listed + pairs_of([(3, 2)])) fails :contains_itself([2, 3])
  expect graph.pairs() == listed and graph.costs() == [96, 144, 0, 264, 216, 216, 72, 0, 0]
}

test "a replacement in a copy leaves the original alone" {
  original = woods().checked()
  var edited = copy original
  _ = edited.replace_content(3, 8)
  expect edited.costs() == [96, 144, 144, 120, 216, 216, 72, 0, 264]
  expect original.pairs() == woods().pairs and original.costs() == woods_costs
}

// Makes each replacement in turn, in the graph and in the plain version, and compares the two.
fn check_replacements(start: Nested, replacements: [(Asset, Asset)]) {
  var graph = start.checked(), plain = copy start
  for (old_asset, new_asset) in replacements {
    edited = plain.replaced(old_asset, new_asset)
    holds_old = new_asset != old_asset and graph.affected_by([old_asset]).has(new_asset)
    expect edited.has_loop() == holds_old

    containers = graph.replace_content(old_asset, new_asset) catch :contains_itself(assets) {
      edited.check_loop(assets)
      plain.check(graph)
      continue
    }

    expect not edited.has_loop()
    expect containers == if old_asset == new_asset { [] } else { plain.containers_of(old_asset) }
    expect graph.nesting_byte_size() == edited.checked().nesting_byte_size()
    edited.check(graph)
    plain = edited
  }
}

test "every replacement in the woods agrees with the plain version" {
  check_replacements(woods(), [(Asset(each(0..9)), Asset(each(0..9)))])
}

type Known = Below<9>

test "any replacements in any nesting agree with the plain version" (
  levels: [u8; 9],
  pairs: List<(Known, Known)>,
  replacements: [(Known, Known); 4],
) {
  check_replacements(
    Nested { ..woods(), pairs: pairs_without_loops(pairs, levels) },
    replacements.map(((from, to)) => (Asset(from), Asset(to))),
  )
}
