// Makes up a studio's film, and the changes that its coordinators ask about.

import random
import shotgraph { Asset, Link, Shot }

import ./film { Film }
import ./kits { Kit, make_kits }

// The defaults give a feature of 2,000 shots, 25,000 assets and a million links.
pub data Plan {
  sequence_count: Size = 35,
  mean_shots: Size = 57,
  mean_set_size: Size = 270,
  library_size: Size = 80,
  dropout: F64 = 0.02,
  // Whether the numbers are shuffled, so that they give away nothing about what belongs together.
  is_shuffled: Bool = false,
  seed: Int = 1,
}

pub data Production { film: Film, changes: List<List<Asset>> }

const change_count = 2_000

// A sequence's shots all use its set, cast and props and the film's library of materials, but leave
// out each of those assets with the chance `dropout`. Each also has a few assets of its own.
pub fn generate(plan: Plan) -> Production {
  var rng = random.new(plan.seed), asset_count = 0
  library = make_kits(edit rng, edit asset_count, 1, plan.library_size, plan.library_size)
  characters = make_kits(edit rng, edit asset_count, 5 + plan.sequence_count, 15, 35)
  (least_set, most_set) = (plan.mean_set_size * 2 / 3, plan.mean_set_size * 4 / 3)
  sets = make_kits(edit rng, edit asset_count, plan.sequence_count, least_set, most_set)

  var frames = List<u32>(), links = List<Link>()
  for set in sets {
    props = make_kits(edit rng, edit asset_count, 12, 2, 8)
    shared = [set] + rng.sample(characters, 4) + props + copy library
    for _ in 0..rng.between(plan.mean_shots * 2 / 3, plan.mean_shots * 4 / 3) {
      shot = Shot(frames.size)
      frames.push(u32(rng.between(24, 120)))
      for kit in shared {
        for asset in assets_in(kit) {
          if not rng.chance(plan.dropout) { links.push(Link { shot, asset }) }
        }
      }

      for own in make_kits(edit rng, edit asset_count, 1, 3, 9) {
        for asset in assets_in(own) { links.push(Link { shot, asset }) }
      }
    }
  }

  // Half of the changes are to one character or set, and half are to unrelated assets.
  changes = List.filled_by(change_count, number => {
    size = rng.between(1, 100)
    if number % 2 == 1 {
      return List.filled_by(size, _ => Asset(rng.below(asset_count)))
    }

    kit = rng.choice(if rng.chance(0.5) { characters } else { sets }) else panic("no kits")
    rng.sample(assets_in(kit), min(size, kit.size))
  })

  var production = Production { film: Film { frames, asset_count, links }, changes }
  if plan.is_shuffled { production.shuffle_numbers(edit rng) }
  production
}

fn assets_in(kit: Kit) -> List<Asset> { List.filled_by(kit.size, i => Asset(kit.first_asset + i)) }

fn Production.shuffle_numbers(edit self, edit rng: random.Rng) {
  var shots = List.filled_by(@film.frames.size, shot => Shot(shot))
  var assets = List.filled_by(@film.asset_count, asset => Asset(asset))
  rng.shuffle(edit shots)
  rng.shuffle(edit assets)
  for edit link in @film.links {
    link = Link { shot: shots[Int(link.shot)], asset: assets[Int(link.asset)] }
  }

  for edit change in @changes {
    for edit asset in change { asset = assets[Int(asset)] }
  }
}
