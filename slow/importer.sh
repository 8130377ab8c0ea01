#!/bin/sh
# Releases a new program that makes every call. It has to prove the package's claims without
# proofs/found/, which the gate never tries. Run this after changing a proof.
set -eu

package=$(cd "$(dirname "$0")/.." && pwd)
folder=$(mktemp -d)
trap 'rm -rf "$folder"' EXIT

stet new "$folder/importer" tool empty
cd "$folder/importer"
stet add "$package" film/shotgraph
cat > src/main.stet <<'END'
import film/shotgraph { Asset, Link, Shot }

fn main() {
  frames: List<u32> = [100, 20]
  graph = shotgraph.compress(frames, 2, [Link { shot: Shot(1), asset: Asset(0) }])
  Console.print("{graph.assets_of(Shot(1))} {graph.shots_of(Asset(0))} {graph.costs()}")
  Console.print("{graph.combined_cost([Asset(0)])} {graph.shots_to_redo([Asset(0)])}")
  Console.print("{graph.bundles().size} {graph.bundle_count()}")
  Console.print("{graph.byte_size()} {graph.plain_byte_size()}")
  graph.each_asset(Shot(1), asset => {
    graph.each_shot(asset, shot => Console.print("{asset} {shot}"))
  })
}
END

stet release
test "$(out/main | tr '\n' '|')" = "[0] [1] [20, 0]|20 [1]|0 0|32 32|0 1|"
