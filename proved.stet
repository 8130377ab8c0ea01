// Claims about several calls together, or that can't go on the functions that they're about.

import ./shotgraph { Asset, Graph, Link, NestingProblem, Pair, Problem, Shot, compress }

// Both directions give back a link exactly if the film had it.
pub fn gives_back(frames: [u32], asset_count: Size, links: [Link], link: Link) -> Bool
    fails Problem {
  claim if succeeds { result }

  graph = compress(frames, asset_count, links)
  (assets, shots) = (graph.assets_of(link.shot), graph.shots_of(link.asset))
  assets.has(link.asset) == links.has(link) and shots.has(link.shot) == links.has(link)
}

// What would hurt a studio is a stale shot that nobody redoes, or a bill for a frame twice. So a
// shot that uses a changed asset is always listed and paid for, and no change costs more than the
// film.
pub fn bills_fairly(
  frames: [u32],
  asset_count: Size,
  links: [Link],
  changed: [Asset],
  link: Link,
) -> ProofOnly<Bool> fails Problem {
  claim if succeeds { result }

  graph = compress(frames, asset_count, links)
  (to_redo, cost) = (graph.shots_to_redo(changed), graph.combined_cost(changed))
  spec is_stale = links.has(link) and changed.has(link.asset)

  proof graph.counts_within_film(shot => graph.touches(changed, shot))
  proof_only(
    cost <= frames.sum()
      and if is_stale {
        to_redo.has(link.shot) and cost >= (frames.get(Int(link.shot)) else 0)
      } else {
        true
      }
  )
}

// Whether or not a nesting is refused, both directions still give back just the film's links.
pub fn keeps_links(take graph: Graph, pairs: [Pair], link: Link) -> Bool fails Problem {
  claim if succeeds { result }

  (assets, shots) = (graph.assets_of(link.shot), graph.shots_of(link.asset))
  graph.set_nesting(pairs) catch _ {}
  graph.assets_of(link.shot).has(link.asset) == assets.has(link.asset)
    and graph.shots_of(link.asset).has(link.shot) == shots.has(link.shot)
}

// What would hurt with a nesting is an asset that looks free to change when it isn't. So if the
// caller's own pairs lead down from a linked asset by any route, changing the last asset always
// lists that shot, pays for it, and has the linked asset published again.
pub fn never_looks_free(
  frames: [u32],
  asset_count: Size,
  links: [Link],
  pairs: [Pair],
  link: Link,
  route: [Asset],
) -> ProofOnly<Bool> fails Problem | NestingProblem {
  require route.first() == link.asset
  proved require links.has(link)
  proved require every at in 1..route.size {
    pairs.has(Pair { container: route[at - 1], content: route[at] })
  }

  claim if succeeds { result }

  var graph = compress(frames, asset_count, links)
  graph.set_nesting(pairs)
  last = route[route.size - 1]
  (to_redo, cost) = (graph.shots_to_redo([last]), graph.combined_cost([last]))
  (affected, costs) = (graph.affected_by([last]), graph.costs())

  proof {
    graph.follows_chain(route, link.shot, last)
    graph.counts_within_film(shot => graph.needs(shot, Int(last)))
  }

  proof_only(
    to_redo.has(link.shot)
      and affected.has(link.asset)
      and frames[Int(link.shot)] <= min(cost, costs[Int(last)])
      and max(cost, costs[Int(last)]) <= frames.sum()
  )
}

// What would hurt with a replacement is a shot that goes stale unnoticed. So if a shot gains or
// loses any asset, a change to the containers that were given back always lists that shot.
pub fn lists_stale_shots(
  take graph: Graph,
  old_asset: Asset,
  new_asset: Asset,
  shot: Shot,
  asset: Asset,
) -> Bool fails Problem | NestingProblem {
  claim if succeeds { result }

  spec before = graph
  was_needed = graph.needed_by(shot).has(asset)
  containers = graph.replace_content(old_asset, new_asset)
  proof graph.keeps_needs(before, containers, Int(shot), Int(asset))
  graph.needed_by(shot).has(asset) == was_needed or graph.shots_to_redo(containers).has(shot)
}

// A graph never refuses its own pairs, and giving them back changes no pair, need or cost.
pub fn takes_back_pairs(take graph: Graph, shot: Shot, asset: Asset) -> ProofOnly<Bool>
    fails NestingProblem {
  claim succeeds and result

  spec before = graph
  (costs, pairs) = (graph.costs(), graph.pairs())
  proof graph.has_no_loop_in(pairs)
  graph.set_nesting(pairs)
  proof {
    graph.needs_no_less(before)
    before.needs_no_less(graph)
  }

  proof_only(
    graph.costs() == costs
      and graph.needs(Int(shot), Int(asset)) == before.needs(Int(shot), Int(asset))
      and every outer: Int {
        every inner: Int {
          graph.contains(outer, inner) == before.contains(outer, inner)
        }
      }
  )
}

// What would hurt in adding to a nesting is an asset that looks free to change afterward. So if the
// graph's own pairs are given back with any others, a shot still needs all that it did.
pub fn adds_without_loss(take graph: Graph, more: [Pair], shot: Shot, asset: Asset) -> Bool
    fails Problem | NestingProblem {
  claim if succeeds { result }

  spec before = graph
  was_needed = graph.needed_by(shot).has(asset)
  graph.set_nesting(graph.pairs() + copy more)
  proof graph.needs_no_less(before)
  not was_needed or graph.needed_by(shot).has(asset)
}

// On each_asset or each_shot itself, this claim would ask every caller to prove it of their visit.
pub fn visit_all(graph: Graph, shot: Shot, asset: Asset) fails Problem {
  claim never panics
  claim terminates
  claim never allocates
  claim fails == (Int(shot) >= graph.shot_count() or Int(asset) >= graph.asset_count())

  graph.each_asset(shot, _ => {})
  graph.each_shot(asset, _ => {})
}
