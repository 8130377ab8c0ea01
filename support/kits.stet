// Makes up large films whose shots each show a different part of the cast, or share nothing.

import random
import shotgraph { Asset, Link, Shot }

import ./film { Film }

// Something that's used as a whole, such as a character with its model, rig and textures.
pub data Kit { first_asset: Int, size: Int }

const shots_per_sequence = 200

// Each sequence has one set, and draws on the film's characters and props. A shot shows some of
// them, leaves out each of their assets with the chance `dropout`, and has three assets of its own.
pub fn generate(sequence_count: Size, dropout: F64, seed: Int = 1) -> Film {
  var rng = random.new(seed), asset_count = 0
  characters = make_kits(edit rng, edit asset_count, 20 + 2 * sequence_count, 20, 60)
  props = make_kits(edit rng, edit asset_count, 50 + 20 * sequence_count, 2, 8)
  sets = make_kits(edit rng, edit asset_count, sequence_count, 150, 450)

  var frames = List<u32>(), links = List<Link>()
  for set in sets {
    cast = rng.sample(characters[..5], 3) + rng.sample(characters[5..], 5)
    dressing = rng.sample(props, 30)
    for _ in 0..shots_per_sequence {
      shown = cast.filter(_ => rng.chance(0.6)) + dressing.filter(_ => rng.chance(0.3))
      for kit in [set] + shown + make_kits(edit rng, edit asset_count, 3, 1, 1) {
        for asset in kit.first_asset..kit.first_asset + kit.size {
          if rng.chance(dropout) { continue }
          links.push(Link { shot: Shot(frames.size), asset: Asset(asset) })
        }
      }

      frames.push(u32(rng.between(24, 120)))
    }
  }

  renumbered(edit rng, Film { frames, asset_count, links })
}

pub fn make_kits(
  edit rng: random.Rng,
  edit asset_count: Int,
  count: Size,
  least_size: Int,
  most_size: Int,
) -> List<Kit> {
  List.filled_by(count, _ => {
    kit = Kit { first_asset: asset_count, size: rng.between(least_size, most_size) }
    asset_count += kit.size
    kit
  })
}

// Shuffles the numbers, so that they give away nothing about what belongs together.
fn renumbered(edit rng: random.Rng, take film: Film) -> Film {
  var shots = List.filled_by(film.frames.size, shot => Shot(shot))
  var assets = List.filled_by(film.asset_count, asset => Asset(asset))
  rng.shuffle(edit shots)
  rng.shuffle(edit assets)
  for edit link in film.links {
    link = Link { shot: shots[Int(link.shot)], asset: assets[Int(link.asset)] }
  }

  film
}

// A film with nothing to find, whose links are drawn at random.
pub fn noise(shot_count: Size, asset_count: Size, link_count: Size) -> Film {
  var rng = random.new(1)
  links = List.filled_by(link_count, _ => Link {
    shot: Shot(rng.below(shot_count)),
    asset: Asset(rng.below(asset_count)),
  })

  Film { frames: List.filled(shot_count, u32(48)), asset_count, links }
}
