import random

import ./runs
import ./shotgraph { Asset, Link, Shot }

// Shot i is in sequences[i]. It uses that one's 400 assets and 100 that all share, less a few.
fn bands_of(sequences: [Int], dropout: F64 = 0.02) -> List<List<u32>> {
  var rng = random.new(1), links = List<Link>()
  for shot, sequence in sequences {
    for number in 0..500 {
      asset = if number < 100 { number } else { number + sequence * 400 }
      if not rng.chance(dropout) { links.push(Link { shot: Shot(shot), asset: Asset(asset) }) }
    }
  }

  bands = find(runs.find(links, sequences.size, 10_000) else panic("given shot by shot"))
  List.filled_by(bands.count(), band => copy bands.row(band))
}

test "each sequence gets a band, however its shots are numbered" {
  bands = bands_of(List.filled_by(60, shot => shot % 3))
  expect bands == List.filled_by(3, first => List.filled_by(20, i => u32(first + 3 * i)))
}

test "a long sequence is split evenly" {
  expect bands_of(List.filled(64, 0)).map(band => band.size) == [64]
  expect bands_of(List.filled(65, 0)).map(band => band.size) == [32, 33]
}

test "a short sequence gets no band" {
  expect bands_of(List.filled(7, 0) + List.filled(8, 1)) == [List.filled_by(8, i => u32(7 + i))]
  expect bands_of([]).is_empty()
}

// At 11%, several of these shots are too unlike the first to join it at the first try.
test "a shot that just misses its family gets a second chance" {
  expect bands_of(List.filled(60, 0), dropout: 0.11).sum(band => band.size) == 60
}
