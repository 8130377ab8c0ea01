// Measures what the heap holds for a graph, and compares that with byte_size. This sees a list's
// spare room, which a copy of the graph and bytes.memory_size both leave out.

import random
import runtime
import shotgraph { Asset, Graph, Pair }
import tasks

import ../support/film { Film }
import ../support/kits
import ../support/mismatch { check }
import ../support/studio { Plan }

const graph_count = 8

fn main() {
  check_film("a studio's feature", studio.generate(Plan {}).film)
  check_film("short sequences", studio.generate(Plan { mean_shots: 12, dropout: 0.1 }).film)
  check_film("a feature with no blocks", kits.generate(10, 0.02))
  check_film("sparse noise", kits.noise(20_000, 20_000, 100_000))
  check_film("mostly repeats", kits.noise(300, 300, 200_000))

  var untidy = studio.generate(Plan {}).film, rng = random.new(1)
  untidy.links.append(copy untidy.links)
  rng.shuffle(edit untidy.links)
  check_film("each link twice, in no order", untidy)
  check_nesting()
}

fn check_film(film_name: Str, input: Film) {
  // A task with a limit has its own heap, and is told how much of it is left. It only has one core,
  // so stet warns that the parallel loops run in order here.
  (reported, held) = tasks.isolated(limits: tasks.Limits { memory: 1 << 30 }, () => measure(input))
  check_close(film_name, reported, held)
}

// The heap's count isn't exact, and can be a little over or under.
fn check_close(name: Str, reported: Int, held: Int) {
  check(10 * (held - reported).abs() <= reported, "{name} holds {held} bytes, and says {reported}")
}

// Returns the bytes that a graph says it takes, with its frames and costs, and those it does take.
fn measure(input: Film) -> (Int, Int) {
  // The heap has costs of its own, which this first graph pays.
  _first = input.compressed()
  before = memory_left()
  graphs = List.filled_by(graph_count, _ => { input.compressed() })

  held = before - memory_left()
  (graphs.sum(reported_size) / graph_count, held / graph_count)
}

// Each pair is given ten times, and the nesting mustn't keep room for the repeats.
fn check_nesting() {
  pairs = List.filled_by(200_000, at => Pair { container: 0, content: Asset(1 + at / 10) })
  limits = tasks.Limits { memory: 1 << 30 }
  (reported, held) = tasks.isolated(limits: limits, () => measure_nesting(20_001, pairs))
  check_close("a nesting", reported, held)
}

// Returns the bytes that some graphs say their nestings take, and those that the heap grows by.
fn measure_nesting(asset_count: Size, pairs: [Pair]) -> (Int, Int) {
  var graphs = List.filled_by(1 + graph_count, _ => shotgraph.compress([], asset_count, []))
  graphs[0].set_nesting(pairs)  // This pays the heap's own costs.
  before = memory_left()
  for edit graph in graphs[1..] { graph.set_nesting(pairs) }
  held = before - memory_left()
  (graphs[1..].sum(graph => graph.nesting_byte_size()), held)
}

fn reported_size(graph: Graph) -> Int {
  graph.byte_size() + 4 * graph.shot_count() + 8 * graph.asset_count()
}

fn memory_left() -> Int {
  runtime.read(:memory_left) else panic("the task has a limit")
}
