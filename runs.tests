import ./shotgraph { Asset, Shot }

// Each pair is a shot and how many links in a row it has. Every link is to a new asset.
fn links_in_runs(sizes: [(Int, Int)]) -> List<Link> {
  var links = List<Link>()
  for (shot, size) in sizes {
    for _ in 0..size {
      links.push(Link { shot: Shot(shot), asset: Asset(links.size) })
    }
  }

  links
}

test "each shot's run is found, wherever the parts are cut" (sizes: [u8; 5], part_size: u8) {
  links = links_in_runs([3, 0, 4, 1, 2].map(shot => (shot, Int(sizes[shot]))))
  runs = find(links, 6, links.size, Int(part_size) + 1) else panic("not found")
  for shot in 0..6 {
    own = links.filter(link => Int(link.shot) == shot)
    expect runs.links_of(shot) == own

    var signature = Signature.new()
    for link in own { signature.add(hash(u32(link.asset))) }
    expect runs.signature_of(shot) == if signature.is_wide() { signature } else { none }
  }
}

test "a shot whose links are in two places is noticed, until they're brought together" {
  links = links_in_runs([(1, 40), (0, each(1, 20)), (1, 40)])
  expect find(links, 2, links.size, each(1, 7, 40, 1_000)) is none

  sorted = by_shot(links, 2)
  expect sorted == links.sorted_by(link => Int(link.shot))
  expect find(sorted, 2, links.size) is not none
}

test "a link that's beyond the film is noticed, wherever it is" {
  var links = links_in_runs([(0, 37), (1, 37)])
  edit link = links[each(0..74)]
  if each(true, false) { link.shot = 2 } else { link.asset = 74 }
  expect find(links, 2, 74, each(20, 1_000)) is none
}
