// Measures what the heap holds for a graph, and compares that with byte_size. This sees a list's
// spare room, which a copy of the graph and bytes.memory_size both leave out.

import random
import runtime
import shotgraph { Graph }
import tasks

import ../bench/film { Film }
import ../bench/studio { Plan }

data Mismatch { film_name: Text, reported: Int, held: Int }

const graph_count = 8

fn main() {
  check_film("a studio's feature", studio.generate(Plan {}).film)
  check_film("short sequences", studio.generate(Plan { mean_shots: 12, dropout: 0.1 }).film)
  check_film("a feature with no blocks", film.generate(10, 0.02))
  check_film("sparse noise", film.noise(20_000, 20_000, 100_000))
  check_film("mostly repeats", film.noise(300, 300, 200_000))

  var untidy = studio.generate(Plan {}).film, rng = random.new(1)
  untidy.links.append(copy untidy.links)
  rng.shuffle(edit untidy.links)
  check_film("each link twice, in no order", untidy)
}

fn check_film(film_name: Str, input: Film) {
  // A task with a limit has its own heap, and is told how much of it is left. It only has one core,
  // so stet warns that the parallel loops run in order here.
  (reported, held) = tasks.isolated(limits: tasks.Limits { memory: 1 << 30 }, () => measure(input))

  // The heap's count isn't exact, and can be a little over or under.
  if 10 * (held - reported).abs() > reported { fail Mismatch { film_name, reported, held } }
}

// Returns the bytes that a graph says it takes, with its frames and costs, and those it does take.
fn measure(input: Film) -> (Int, Int) {
  // The heap has costs of its own, which this first graph pays.
  _first = shotgraph.compress(input.frames, input.asset_count, input.links)
  before = memory_left()
  graphs = List.filled_by(graph_count, _ => {
    shotgraph.compress(input.frames, input.asset_count, input.links)
  })

  held = before - memory_left()
  (graphs.sum(reported_size) / graph_count, held / graph_count)
}

fn reported_size(graph: Graph) -> Int {
  graph.byte_size() + 4 * graph.shot_count() + 8 * graph.asset_count()
}

fn memory_left() -> Int {
  runtime.read(:memory_left) else panic("the task has a limit")
}
