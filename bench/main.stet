// Prints how well and how fast some made-up films compress, and times the questions on one of them.

import random
import shotgraph { Asset, Shot }
import extra/timing

import ../support/film { Film }
import ../support/kits
import ../support/plain { Plain }
import ../support/studio { Plan }

fn main() {
  report_compression("studio feature", studio.generate(Plan {}).film)
  report_compression("studio feature, shuffled", studio.generate(Plan { is_shuffled: true }).film)
  report_compression("studio series", studio.generate(Plan { sequence_count: 350 }).film)
  report_compression("feature, exact kits", kits.generate(10, 0.0))
  report_compression("feature, 0.2% left out", kits.generate(10, 0.002))
  report_compression("feature, 2% left out", kits.generate(10, 0.02))
  report_compression("feature, 10% left out", kits.generate(10, 0.1))
  report_compression("series, 2% left out", kits.generate(200, 0.02))
  report_compression("sparse noise", kits.noise(2_000, 20_000, 1_000_000))
  report_compression("dense noise", kits.noise(1_000, 2_000, 1_400_000))
  report_questions(kits.generate(10, 0.02))
}

fn report_compression(name: Str, film: Film) {
  start = Clock.monotonic()
  graph = shotgraph.compress(film.frames, film.asset_count, film.links)
  elapsed = Clock.monotonic() - start
  ratio = F64(graph.plain_byte_size()) / F64(graph.byte_size())
  Console.print(
    "{name}: {graph.link_count} links, {graph.bundle_count()} bundles, "
      + "{ratio.to_fixed(2)} times smaller, in {elapsed.ms()} ms"
  )
}

fn report_questions(film: Film) {
  graph = shotgraph.compress(film.frames, film.asset_count, film.links)
  plain = Plain(film)

  // The assets are drawn by link, since the widely used ones are what a coordinator asks about.
  var rng = random.new(1)
  picks = List.filled_by(64, _ => rng.sample(film.links, 100))
  changes = timing.inputs(picks.map(links => links.map(link => link.asset)))
  shared = graph.bundles().sorted_by(bundle => -bundle.shots.size * bundle.assets.size)
  group_changes = timing.inputs(shared.first_items(64).map(bundle => bundle.assets))
  shots = timing.inputs(picks.map(links => links[0].shot))
  graphs = timing.inputs([graph])
  plains = timing.inputs([plain])

  report = timing.run((edit bench) => {
    bench.time("costs", graphs, each => each.costs())
    bench.time("costs, plain", plains, each => each.costs())
    bench.time("combined_cost of 100", changes, changed => graph.combined_cost(changed))
    bench.time("combined_cost of 100, plain", changes, changed => plain.combined_cost(changed))
    bench.time("combined_cost of a group", group_changes, changed => graph.combined_cost(changed))
    bench.time(
      "combined_cost of a group, plain",
      group_changes,
      changed => plain.combined_cost(changed),
    )
    bench.time("assets_of", shots, shot => graph.assets_of(shot))
    bench.time("each_asset", shots, shot => {
      var total = 0
      graph.each_asset(shot, asset => { total += Int(asset) })
      total
    })

    bench.time(
      "each_asset, plain",
      shots,
      shot => plain.by_shot[Int(shot)].sum(asset => Int(asset)),
    )
  })

  Console.print(report.text())
}
