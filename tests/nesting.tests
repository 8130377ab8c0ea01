// Giving a film a nesting, swapping it, and having it refused.

import shotgraph { Asset, NestingProblem, Pair }

import ../support/film { Film }
import ../support/nesting_model { Nested, pairs_of, woods }

test "a pair is never a link" {
  graph = woods().checked()
  expect graph.assets_of(0) == [0, 4] and graph.shots_of(3) == [3] and graph.link_count == 7
}

test "a nesting can be swapped for another, or for none" {
  var graph = woods().checked(), redressed = woods()
  redressed.pairs =
    pairs_of([(0, 1), (1, 2), (2, 3), (4, 5), (5, 3), (7, 3), (7, 8), (6, 3), (6, 3)])
  graph.set_nesting(redressed.pairs)
  redressed.check(graph)
  expect graph.costs() == [96, 144, 144, 336, 216, 216, 72, 0, 0]
  expect graph.why_needed(0, 3) == [4, 5, 3]

  graph.set_nesting([])
  Nested { ..woods(), pairs: [] }.check(graph)
  expect graph.costs() == [96, 48, 0, 120, 216, 0, 72, 0, 0] == woods().film.compressed().costs()
}

test "a film with no assets may have a nesting of no pairs" {
  _ = Nested { film: Film.where_linked(each(0, 3), 0, (_, _) => false), pairs: [] }.checked()
}

test "a repeated pair takes no more room" {
  var repeated = woods()
  for _ in 0..5 { repeated.pairs += repeated.pairs.reversed() }
  expect repeated.checked().nesting_byte_size() == woods().checked().nesting_byte_size()
}

// Adds these to the woods' pairs, and checks that the refusal leaves the woods as they were.
fn refusal_with(more: [(Int, Int)]) -> NestingProblem? {
  var graph = woods().checked()
  graph.set_nesting(woods().pairs + pairs_of(more)) catch problem {
    woods().check(graph)
    return problem
  }

  none
}

test "a loop is refused and listed from its lowest asset, even if no shot needs it" {
  expect refusal_with([(3, 4)]) == :contains_itself([3, 4, 5])
  expect refusal_with([(8, 7)]) == :contains_itself([7, 8])
  expect refusal_with([(8, 8)]) == :contains_itself([8])

  // The search comes to this one at asset 8.
  expect refusal_with([(0, 8), (8, 6), (6, 7)]) == :contains_itself([6, 7, 8])
}

test "the first unknown asset is named, container first, and before any loop" {
  expect refusal_with([(8, 8), (2, 10), (9, 1)]) == :unknown_asset(10)
  expect refusal_with([(11, 9)]) == :unknown_asset(11)
  expect refusal_with([(0, 9)]) == :unknown_asset(9)
  expect refusal_with([(9, 0)]) == :unknown_asset(9)
}

test "a nesting's problem says what's wrong" {
  expect "{NestingProblem.too_many_pairs}" == "a nesting can't have more than 2147483647 pairs"
  expect "{NestingProblem.unknown_asset(10)}" == "the film has no asset 10"
  expect "{NestingProblem.contains_itself([3, 4, 5])}"
    == "an asset contains itself, by the loop [3, 4, 5]"
}

// Gives the woods these pairs in place of their own.
fn check_swap(pairs: List<Pair>) {
  var graph = woods().checked()
  swapped = Nested { ..woods(), pairs }
  graph.set_nesting(pairs) catch :contains_itself(assets) {
    swapped.check_loop(assets)
    woods().check(graph)
    return
  }

  expect not swapped.has_loop()
  swapped.check(graph)
}

test "every nesting of three assets is refused just if it has a loop" {
  bits = each(0..512)
  chosen = List.filled_by(9, at => at).filter(at => (bits >> at) & 1 == 1)
  check_swap(pairs_of(chosen.map(at => (at / 3, at % 3))))
}

type Known = u8 where it < 9

test "any pairs are refused just if they have a loop" (numbers: List<(Known, Known)>) {
  check_swap(numbers.map(((outer, inner)) => Pair {
    container: Asset(outer),
    content: Asset(inner),
  }))
}
