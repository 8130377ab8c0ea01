// Claims about several calls together, or that can't go on the functions that they're about.

import ./shotgraph { Asset, Graph, Link, Problem, Shot, compress }

// Both directions give back a link exactly if the film had it.
pub fn gives_back(frames: [u32], asset_count: Size, links: [Link], link: Link) -> Bool
    fails Problem {
  claim if succeeds { result }

  graph = compress(frames, asset_count, links)
  (assets, shots) = (graph.assets_of(link.shot), graph.shots_of(link.asset))
  assets.has(link.asset) == links.has(link) and shots.has(link.shot) == links.has(link)
}

// What would hurt a studio is a stale shot that nobody redoes, or a bill for a frame twice. So a
// shot that uses a changed asset is always listed and paid for, and no change costs more than the
// film.
pub fn bills_fairly(
  frames: [u32],
  asset_count: Size,
  links: [Link],
  changed: [Asset],
  link: Link,
) -> ProofOnly<Bool> fails Problem {
  claim if succeeds { result }

  graph = compress(frames, asset_count, links)
  (to_redo, cost) = (graph.shots_to_redo(changed), graph.combined_cost(changed))
  spec is_stale = links.has(link) and changed.has(link.asset)

  proof graph.counts_within_film(shot => graph.touches(changed, shot))
  proof_only(
    cost <= frames.sum()
      and if is_stale {
        to_redo.has(link.shot) and cost >= (frames.get(Int(link.shot)) else 0)
      } else {
        true
      }
  )
}

// On each_asset or each_shot itself, this claim would ask every caller to prove it of their visit.
pub fn visit_all(graph: Graph, shot: Shot, asset: Asset) fails Problem {
  claim never panics
  claim terminates
  claim never allocates
  claim fails == (Int(shot) >= graph.shot_count() or Int(asset) >= graph.asset_count())

  graph.each_asset(shot, _ => {})
  graph.each_shot(asset, _ => {})
}
