// Times long runs of questions about large films, leaving out compressing and nesting them.

import shotgraph { Asset, Graph, Link, Pair, Shot }

import ../support/film { links_where }
import ../support/mismatch { Mismatch, check }

fn main() {
  check_widely_used_asset()
  check_wide_set()
  check_wide_shot()
  check_small_changes()
}

// Asks each of `count` questions, and fails as soon as they've taken too long.
fn check_each<E>(name: Str, count: Size, limit: Duration, is_right: fn(Int) -> Bool fails E)
    fails Mismatch | E {
  start = Clock.monotonic()
  for number in 0..count {
    if not is_right(number) { fail Mismatch { answer: "question {number} about {name}" } }
    if number % 100 == 99 and Clock.monotonic() - start >= limit {
      fail Mismatch { answer: "{number + 1} of {count} questions about {name} took {limit}" }
    }
  }
}

fn compressed(shot_count: Size, asset_count: Size, links: [Link]) -> Graph {
  shotgraph.compress(List.filled(shot_count, u32(50)), asset_count, links)
}

// Shot s is linked to assets 10s to 10s + 9.
fn ten_each(shot_count: Size) -> List<Link> {
  List.filled_by(10 * shot_count, asset => Link { shot: Shot(asset / 10), asset: Asset(asset) })
}

// Every prop of 30,000 shots contains the brass. One more shot has just that, and one has nothing.
fn check_widely_used_asset() {
  brass = Asset(300_000)
  var graph = compressed(30_002, 300_001, ten_each(30_000) + [Link { shot: 30_000, asset: brass }])
  graph.set_nesting(List.filled_by(300_000, prop => Pair {
    container: Asset(prop),
    content: brass,
  }))

  check_each("the brass", 50_000, 5s, number => match number {
    0..30_000 => graph.why_needed(Shot(number), brass) == [Asset(10 * number), brass]
    30_000..40_000 => graph.why_needed(30_000, brass) == [brass]
    else => graph.why_needed(30_001, brass).is_empty()
  })
}

// 20,000 shots are linked to an asset that contains 500,000 others.
fn check_wide_set() {
  links = List.filled_by(20_000, shot => Link { shot: Shot(shot), asset: 0 })
  var graph = compressed(20_000, 500_001, links)
  graph.set_nesting(List.filled_by(500_000, at => Pair { container: 0, content: Asset(at + 1) }))

  check(graph.why_needed(0, 0) == [0], "the wide set itself")
  check_each("a wide set", 500_000, 5s, at => {
    graph.why_needed(0, Asset(at + 1)) == [Asset(0), Asset(at + 1)]
  })
}

// The even shots are linked to all of 200,000 assets, and the odd shots to the even assets.
fn check_wide_shot() {
  links = links_where(40, 200_000, (shot, asset) => shot % 2 == 0 or asset % 2 == 0)
  graph = compressed(40, 200_000, links)
  check_each("two wide shots", 200_000, 5s, asset => {
    chain: List<Asset> = [Asset(asset)]
    graph.why_needed(0, Asset(asset)) == chain
      and graph.why_needed(1, Asset(asset)) == if asset % 2 == 0 { chain } else { [] }
  })
}

// Each of a million assets is in one of 100,000 shots.
fn check_small_changes() {
  var graph = compressed(100_000, 1_000_000, ten_each(100_000))
  check_each("costs", 1_000_000, 1s, asset => graph.combined_cost([Asset(asset)]) == 50)
  check_each("shots to redo", 1_000_000, 1s, asset => {
    graph.shots_to_redo([Asset(asset)]) == [Shot(asset / 10)]
  })

  check(graph.combined_cost([999_999, 3, 7, 3]) == 100, "the cost of four assets")
  check(graph.shots_to_redo([999_999, 3, 7, 3]) == [0, 99_999], "the shots of four assets")

  graph.set_nesting([Pair { container: 0, content: 999_999 }])
  check_each("nested costs", 1_000_000, 2s, asset => {
    graph.combined_cost([Asset(asset)]) == if asset == 999_999 { 100 } else { 50 }
  })

  check_each("nested shots to redo", 1_000_000, 2s, asset => {
    graph.shots_to_redo([Asset(asset)])
      == if asset == 999_999 { [Shot(0), Shot(99_999)] } else { [Shot(asset / 10)] }
  })
}
