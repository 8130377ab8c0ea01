// Claims that can't go on the functions that they're about.

import ./shotgraph { Asset, Graph, Problem, Shot }

// On each_asset or each_shot itself, this claim would ask every caller to prove it of their visit.
pub fn visit_all(graph: Graph, shot: Shot, asset: Asset) fails Problem {
  claim never panics
  claim terminates
  claim never allocates
  claim fails == (Int(shot) >= graph.shot_count() or Int(asset) >= graph.asset_count())

  graph.each_asset(shot, _ => {})
  graph.each_shot(asset, _ => {})
}
