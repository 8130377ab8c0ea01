#!/bin/sh
# Releases four new programs that make every call between them. They have to prove the package's
# claims without proofs/found/, which the gate never tries. Run this after changing a proof.
set -eu

package=$(cd "$(dirname "$0")/.." && pwd)
folder=$(mktemp -d)
trap 'rm -rf "$folder"' EXIT

stet new "$folder/importer" tool empty
cd "$folder/importer"
stet add "$package" film/shotgraph

# This one knows nothing of nesting. It matches on every Problem, and has claims of its own.
cat > src/main.stet <<'END'
must only panic explicitly

import film/shotgraph { Asset, Link, Problem, Shot }

fn exit_code(problem: Problem) -> u8 {
  match problem {
    :unknown_shot(_) | :unknown_asset(_) => 1
    :too_large => 2
  }
}

fn is_redone(frames: [u32], asset_count: Size, links: [Link], link: Link) -> Bool {
  claim if succeeds { result == links.has(link) }

  shotgraph.compress(frames, asset_count, links).shots_to_redo([link.asset]).has(link.shot)
}

fn main() {
  frames: List<u32> = [100, 20]
  graph = shotgraph.compress(frames, 2, [Link { shot: Shot(1), asset: Asset(0) }])
  Console.print("{graph.assets_of(Shot(1))} {graph.shots_of(Asset(0))} {graph.costs()}")
  Console.print("{graph.combined_cost([Asset(0)])} {graph.shots_to_redo([Asset(0)])}")
  Console.print("{graph.bundles().size} {graph.bundle_count()}")
  Console.print("{graph.byte_size()} {graph.plain_byte_size()}")
  graph.each_asset(Shot(1), asset => {
    graph.each_shot(asset, shot => Console.print("{asset} {shot}"))
  })

  link = Link { shot: Shot(1), asset: Asset(0) }
  Console.print("{is_redone(frames, 2, [link], link)} {exit_code(:too_large)}")
}
END

stet release
test "$(out/main | tr '\n' '|')" = "[0] [1] [20, 0]|20 [1]|0 0|32 32|0 1|true 2|"

cat > src/main.stet <<'END'
must only panic explicitly

import film/shotgraph { Asset, Link, Pair, Shot }

fn main() {
  frames: List<u32> = [100, 20]
  var graph = shotgraph.compress(frames, 2, [Link { shot: Shot(1), asset: Asset(0) }])
  graph.set_nesting([Pair { container: Asset(0), content: Asset(1) }])
  Console.print("{graph.costs()} {graph.nesting_byte_size()}")
  Console.print("{graph.combined_cost([Asset(1)])} {graph.shots_to_redo([Asset(1)])}")
  Console.print("{graph.needed_by(Shot(1))} {graph.affected_by([Asset(1)])}")
  Console.print("{graph.why_needed(Shot(1), Asset(1))}")
}
END

stet release
test "$(out/main | tr '\n' '|')" = "[20, 20] 32|20 [1]|[0, 1] [0, 1]|[0, 1]|"

# This one replaces an asset, wraps it, and matches on every NestingProblem.
cat > src/main.stet <<'END'
must only panic explicitly

import film/shotgraph { Asset, Link, Pair, Shot }

fn main() {
  frames: List<u32> = [100, 20]
  var graph = shotgraph.compress(frames, 3, [Link { shot: Shot(1), asset: Asset(0) }])
  graph.set_nesting([Pair { container: Asset(0), content: Asset(1) }])
  Console.print("{graph.replace_content(Asset(1), Asset(2))} {graph.costs()}")
  _ = graph.replace_content(Asset(2), Asset(0)) catch problem {
    match problem {
      :contains_itself(assets) => Console.print("{assets} {graph.costs()}")
      :too_many_pairs | :unknown_asset(_) => fail problem
    }
  }

  graph.set_nesting(graph.pairs() + [Pair { container: Asset(2), content: Asset(1) }])
  Console.print("{graph.pairs().size} {graph.costs()}")
}
END

stet release
test "$(out/main | tr '\n' '|')" = "[0] [20, 0, 20]|[0] [20, 0, 20]|2 [20, 20, 20]|"

# This one's claims use the package's terms, so those can't be renamed or made private.
cat > src/main.stet <<'END'
import film/shotgraph { Asset, Graph, Link, Shot }

fn is_stale(graph: Graph, changed: Asset, shot: Shot) -> Bool {
  claim if succeeds { result == graph.touches([changed], Int(shot)) }
  claim if succeeds { result == graph.needs(Int(shot), Int(changed)) }

  graph.shots_to_redo([changed]).has(shot)
}

fn is_affected(graph: Graph, changed: Asset, outer: Asset) -> Bool {
  claim if succeeds { result == graph.includes(Int(outer), Int(changed)) }

  graph.affected_by([changed]).has(outer)
}

fn compressed(frames: [u32], links: [Link]) -> Graph {
  claim if succeeds { result.has_link(0, 0) == shotgraph.is_linked(links, 0, 0) }

  shotgraph.compress(frames, 2, links)
}

fn main() {
  graph = compressed([100], [Link { shot: Shot(0), asset: Asset(0) }])
  Console.print("{is_stale(graph, Asset(0), Shot(0))} {is_affected(graph, Asset(0), Asset(1))}")
}
END

stet release
test "$(out/main)" = "true false"
