// Times a studio's day: a feature is compressed and questioned ten times, and a series once.
//
//   day [DAYS] [shuffled]

import io
import shotgraph { Asset, Graph, Shot }

import ../support/studio { Plan, Production }

// The time that each kind of call took, and a checksum of the answers.
type Tally { times: Map<Text, Duration> = Map(), checksum: Int = 0 }

fn main() {
  args = Env.args()
  days = args.first()?.to_int() else 10
  is_shuffled = args.any(arg => arg == "shuffled")
  feature = studio.generate(Plan { is_shuffled })
  series = studio.generate(Plan { sequence_count: 350, is_shuffled })

  var features = Tally {}, all_series = Tally {}
  for _ in 0..days {
    for _ in 0..10 { features.work_on(feature) }
    all_series.work_on(series)
  }

  // Only the answers go to standard output, so that two builds can be compared by it.
  Console.print("checksums {features.checksum} {all_series.checksum}")
  io.print_error("ms a day        features  series")
  for name, time in features.times {
    series_time = all_series.times.get(name) else 0s
    io.print_error("{name.pad_end(16)}{ms(time / days)}{ms(series_time / days)}")
  }

  io.print_error("in all          {ms((features.total() + all_series.total()) / days)}")
}

fn ms(time: Duration) -> Text { (time.float_seconds() * 1e3).to_fixed(1).pad_start(8) }

fn Tally.total(self) -> Duration {
  var total = 0s
  for _, time in @times { total += time }
  total
}

fn Tally.work_on(edit self, production: Production) {
  Production { film, changes } = production
  start = Clock.monotonic()
  graph = shotgraph.compress(film.frames, film.asset_count, film.links)
  @times.get_or_insert("compress", 0s) += Clock.monotonic() - start

  // Which bundles there are is up to the search, so they stay out of the checksum.
  @time("bundles", () => Int(bundled_links(graph) <= graph.link_count))
  for _ in 0..10 { @time("costs", () => digest(graph.costs(), cost => cost)) }
  @time("assets_of", () => total_of(graph.shot_count(), shot => {
    digest(graph.assets_of(Shot(shot)), asset => Int(asset))
  }))

  @time("shots_of", () => total_of(graph.asset_count(), asset => {
    digest(graph.shots_of(Asset(asset)), shot => Int(shot))
  }))

  @time("each_asset", () => total_of(graph.shot_count(), shot => {
    var total = 0
    graph.each_asset(Shot(shot), asset => { total += Int(asset) })
    total
  }))

  @time("each_shot", () => total_of(graph.asset_count(), asset => {
    var total = 0
    graph.each_shot(Asset(asset), shot => { total += Int(shot) })
    total
  }))

  @time("combined_cost", () => changes.sum(changed => graph.combined_cost(changed)))
  @time("shots_to_redo", () => changes.sum(changed => {
    digest(graph.shots_to_redo(changed), shot => Int(shot))
  }))
}

fn Tally.time<E>(edit self, name: Str, work: fn() -> Int fails E) fails E {
  start = Clock.monotonic()
  @checksum = (@checksum *% 31) +% work()
  @times.get_or_insert(name, 0s) += Clock.monotonic() - start
}

fn bundled_links(graph: Graph) -> Int {
  graph.bundles().sum(bundle => bundle.shots.size * bundle.assets.size)
}

fn total_of<E>(count: Size, value_of: fn(Int) -> Int fails E) -> Int fails E {
  var total = 0
  for index in 0..count { total += value_of(index) }
  total
}

// Reads every item, and depends on their order too.
fn digest<T>(items: [T], number_of: fn(T) -> Int) -> Int {
  var total = 0
  for item in items { total = total +% number_of(item) }
  if items.is_empty() { 0 } else { total +% number_of(items[items.size / 3]) }
}
