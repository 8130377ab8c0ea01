// Finds each shot's links in a list that gives them shot by shot, without copying them. The same
// pass checks the links and signs the shots, since reading them from memory is most of the cost.

import masks
import parallel
import cpu/simd512

import ./shotgraph { Link }
import ./signature { Signature, hash }

// A shot's links are links[start..end]. If it's wide, its signature is signatures[signed].
type Run { start: u32 = 0, end: u32 = 0, signed: u32 = unsigned }

const unsigned: u32 = 0xffff_ffff

pub type Runs { links: [Link], by_shot: List<Run>, signatures: List<Signature> }

// The runs that start in one stretch of the links, with their shots.
type Part { runs: List<(u32, Run)> = [], signatures: List<Signature> = [] }

// Returns none if a shot's links aren't all together, or a link names something beyond the counts.
// Each `part_size` links are a job for one core.
pub fn find(
  links: [Link],
  shot_count: Size,
  asset_count: Size,
  part_size: Size = 1 << 15,
) -> Runs? {
  require part_size > 0

  parts = parallel.filled_by(links.size.ceil_div(part_size), number => {
    start = number * part_size
    scan(links, start, min(start + part_size, links.size), shot_count, asset_count)
  })

  var by_shot = List.filled(shot_count, Run {}), signatures = List<Signature>()
  signatures.reserve_exact(parts.sum(part => part?.signatures.size else 0))
  for scanned in parts {
    part = try scanned
    for (shot, run) in part.runs {
      if by_shot[shot].end != 0 { return none }
      signed = if run.signed == unsigned { unsigned } else { u32(signatures.size + run.signed) }
      by_shot[shot] = Run { ..run, signed }
    }

    signatures.extend(part.signatures)
  }

  Runs { links, by_shot, signatures }
}

pub fn Runs.shot_count(self) -> Size { @by_shot.size }

pub fn Runs.link_count(self) -> Size { @links.size }

// A shot's links, in the order that they were given and with any repeats.
pub inline fn Runs.links_of(self, shot: Int) -> [Link] {
  @links[@by_shot[shot].start..@by_shot[shot].end]
}

pub fn Runs.wide_count(self) -> Size { @signatures.size }

// Only a wide shot has a signature.
pub inline fn Runs.signature_of(self, shot: Int) -> read Signature? {
  @signatures.get(@by_shot[shot].signed)
}

// Returns a copy of the links that has each shot's together.
pub fn by_shot(links: [Link], shot_count: Size) -> List<Link> {
  var next = List.filled(shot_count + 1, u32(0))
  for link in links { next[Int(link.shot) + 1] += 1 }
  for shot in 0..shot_count { next[shot + 1] += next[shot] }

  var sorted = List.filled(links.size, Link { shot: 0, asset: 0 })
  for link in links {
    edit at = next[Int(link.shot)]
    sorted[at] = link
    at += 1
  }

  sorted
}

// Reads the runs that start in links[from..to]. The last may go on beyond that.
simd fn scan(links: [Link], from: Size, to: Size, shot_count: Size, asset_count: Size) -> Part? {
  simd512.enable()
  var part = Part {}, start = from
  if from > 0 {
    start += run_size(links[from..to], u32(links[from - 1].shot))
  }

  while start < to {
    shot = u32(links[start].shot)
    if shot >= shot_count or part.runs.size == shot_count { return none }

    (size, highest_asset, signature) = read_run(links[start..], shot)
    if highest_asset >= asset_count { return none }

    var run = Run { start: u32(start), end: u32(start + size) }
    if signature.is_wide() {
      run.signed = u32(part.signatures.size)
      part.signatures.push(signature)
    }

    part.runs.push((shot, run))
    start += size
  }

  part
}

inline fn run_size(links: [Link], shot: u32) -> Size {
  links.find_where(link => u32(link.shot) != shot) else links.size
}

// Returns how many of the first links are this shot's, their highest asset and their signature.
inline fn read_run(links: [Link], shot: u32) -> (Size, u32, Signature) {
  var size: Size = 0, highest = [u32(0); 16], signature = Signature.new()
  while size + 16 <= links.size {
    links.prefetch(size + 512)
    links.prefetch(size + 520)
    next = links[size..size + 16]
    if masks.bitmask_x16(k => u32(next[k].shot) != shot) != 0 { break }

    var hashes = [u16(0); 16]
    for k in 0..16 {
      highest[k] = max(highest[k], u32(next[k].asset))
      hashes[k] = hash(u32(next[k].asset))
    }

    for k in 0..16 { signature.add(hashes[k]) }
    size += 16
  }

  var highest_asset = u32(0)
  for k in 0..16 { highest_asset = max(highest_asset, highest[k]) }
  while size < links.size and u32(links[size].shot) == shot {
    highest_asset = max(highest_asset, u32(links[size].asset))
    signature.add(hash(u32(links[size].asset)))
    size += 1
  }

  (size, highest_asset, signature)
}
