// Finds each shot's links in a list that gives them shot by shot, without copying them. The same
// pass checks the links and signs the shots, since reading them from memory is most of the cost.

part proofs/runs

import masks
import parallel
import cpu/simd512

import ./gather { Gatherer, in_row }
import ./shotgraph { Link, is_linked, max_count }
import ./signature { Signature, hash }

// A shot's links are links[start..end]. If it's wide, its signature is signatures[signed].
type Run { start: u32 = 0, end: u32 = 0, signed: u32 = unsigned }

const unsigned: u32 = 0xffff_ffff

pub type Runs { pub readonly links: [Link], by_shot: List<Run>, signatures: List<Signature> }
  claim @signatures.size <= @links.size <= max_count and @by_shot.size <= max_count
  // A shot's run has its links and no others.
  claim every shot, run in @by_shot { has_only(@links, shot, run) }
  claim every at in 0..@links.size { is_in_its_run(@links, @by_shot, at) }

// The runs that start in one stretch of the links, with their shots.
type Part { runs: List<(u32, Run)> = [], signatures: List<Signature> = [] }

// Returns none if a shot's links aren't all together, or a link names something beyond the counts.
// Each `part_size` links are a job for one core.
pub fn find(
  links: [Link],
  shot_count: Size,
  asset_count: Size,
  part_size: Size = 1 << 15,
) -> Runs? {
  require part_size > 0
  proved require max(links.size, shot_count) <= max_count
  claim never panics
  claim terminates
  claim if is_by_shot(links) and are_known(links, shot_count, asset_count) { result is not none }
  claim if result is some(runs) { runs.links == links and runs.shot_count() == shot_count }
  claim if result is not none { are_known(links, shot_count, asset_count) }

  parts = parallel.filled_by(links.size.ceil_div(part_size), number => {
    start = number * part_size
    scan(links, start, min(start + part_size, links.size), shot_count, asset_count)
  })

  var by_shot = List.filled(shot_count, Run {}), signatures = List<Signature>()
  prove parts.size <= links.size
    and every part in parts { (part?.signatures.size else 0) <= max_count }
  signatures.reserve_exact(parts.sum(part => part?.signatures.size else 0))
  for number, scanned in parts {
    invariant by_shot.size == shot_count and are_found(links, asset_count, by_shot)
    invariant signatures.size <= min(number * part_size, links.size)
    invariant every run in by_shot { run.end == 0 or run.start < number * part_size }
    invariant has_starts(links, by_shot, min(number * part_size, links.size))

    part = try scanned
    spec (from, to) = (number * part_size, min(number * part_size + part_size, links.size))
    prove is_scanned(links, from, to, asset_count, part.runs)
      and part.is_within(links, from, to, shot_count)
    for at, (shot, run) in part.runs {
      invariant by_shot.size == shot_count and are_found(links, asset_count, by_shot)
      invariant has_starts(links, by_shot, from)
      invariant every other in by_shot {
        other.end == 0 or other.start < if at < part.runs.size { part.runs[at].1.start } else { to }
      }

      invariant every done in 0..at { starts_a_run(links, by_shot, part.runs[done].1.start) }

      proof if is_by_shot(links) { has_one_start(links, by_shot[shot].start, run.start) }
      if by_shot[shot].end != 0 { return none }
      signed = if run.signed == unsigned { unsigned } else { u32(signatures.size + run.signed) }
      by_shot[shot] = Run { ..run, signed }
    }

    signatures.extend(part.signatures)
  }

  prove parts.size * part_size >= links.size
  proof runs_cover(links, asset_count, by_shot, links.size)
  Runs { links, by_shot, signatures }
}

pub fn Runs.shot_count(self) -> Size { @by_shot.size }

// A shot's links, in the order that they were given and with any repeats.
pub inline fn Runs.links_of(self, shot: Int) -> [Link] {
  proved require 0 <= shot < @shot_count()
  claim never panics
  claim result.size == link_count_of(@links, shot) and every link in result { @links.has(link) }
  claim every asset: Int { has_asset(result, asset) == is_linked(@links, shot, asset) }

  @links[@by_shot[shot].start..@by_shot[shot].end]
}

pub fn Runs.wide_count(self) -> Size { @signatures.size }

// Only a wide shot has a signature.
pub inline fn Runs.signature_of(self, shot: Int) -> read Signature? {
  claim (result is not none) == @is_wide(shot)

  @signatures.get(@by_shot[shot].signed)
}

// Returns a copy of the links that has each shot's together.
pub fn by_shot(links: [Link], shot_count: Size) -> List<Link> {
  proved require max(links.size, shot_count) <= max_count,
    every link in links { Int(link.shot) < shot_count }
  claim never panics
  claim result.size == links.size and is_by_shot(result)
  claim every link: Link { result.has(link) == links.has(link) }

  var gatherer = Gatherer<Link>.new(shot_count, proof_only(with_shots(links)))
  add_links(edit gatherer, links)
  gatherer.start_filling(Link { shot: 0, asset: 0 })
  add_links(edit gatherer, links)
  (_starts, sorted) = gatherer.finish()
  prove every link: Link {
    sorted[.._starts[shot_count]].has(link) == (links.has(link) and Int(link.shot) < shot_count)
  } by {
    sorts_links(links, _starts, sorted, shot_count, link)
  }

  proof puts_in_order(links, _starts, sorted, shot_count)
  sorted
}

fn add_links(edit gatherer: Gatherer<Link>, links: [Link]) {
  proved require gatherer.added.size == 0 and gatherer.plan == with_shots(links)
  claim gatherer.added == gatherer.plan and gatherer.continues(old gatherer)

  for at, link in links {
    invariant gatherer.added == with_shots(links)[..at] and gatherer.continues(old gatherer)

    gatherer.add(u32(link.shot), link)
  }
}

// Reads the runs that start in links[from..to]. The last may go on beyond that.
simd fn scan(links: [Link], from: Size, to: Size, shot_count: Size, asset_count: Size) -> Part? {
  proved require from < to <= links.size <= max_count
  claim never panics
  claim if result is some(part) {
    is_scanned(links, from, to, asset_count, part.runs)
      and part.is_within(links, from, to, shot_count)
  }

  claim if is_by_shot(links) and are_known(links, shot_count, asset_count) { result is not none }

  simd512.enable()
  var part = Part {}, start = from
  if from > 0 {
    start += run_size(links[from..to], u32(links[from - 1].shot))
  }

  while start < to {
    invariant from <= start and is_scanned(links, from, start, asset_count, part.runs)
    invariant part.is_within(links, from, min(start, to), shot_count)
      and (start >= to or is_start(links, start))
    invariant if is_by_shot(links) and start < to { part.runs.size <= Int(links[start].shot) }
    decreases links.size - start

    shot = u32(links[start].shot)
    if shot >= shot_count or part.runs.size == shot_count { return none }

    (size, highest_asset, signature) = read_run(links[start..], shot)
    if highest_asset >= asset_count { return none }

    var run = Run { start: u32(start), end: u32(start + size) }
    if signature.is_wide() {
      run.signed = u32(part.signatures.size)
      part.signatures.push(signature)
    }

    part.runs.push((shot, run))
    start += size
  }

  part
}

inline fn run_size(links: [Link], shot: u32) -> Size {
  links.find_where(link => u32(link.shot) != shot) else links.size
}

// Returns how many of the first links are this shot's, their highest asset and their signature.
inline fn read_run(links: [Link], shot: u32) -> (Size, u32, Signature) {
  claim result.0 <= links.size and (result.0 == links.size or u32(links[result.0].shot) != shot)
  claim is_among(links, result.0, result.1)
  claim every at in 0..result.0 {
    u32(links[at].shot) == shot and u32(links[at].asset) <= result.1
  }

  var size: Size = 0, highest = [u32(0); 16], signature = Signature.new()
  while size + 16 <= links.size {
    invariant size % 16 == 0 and size <= links.size
    invariant every at in 0..size {
      u32(links[at].shot) == shot and u32(links[at].asset) <= highest[at % 16]
    }

    links.prefetch(size + 512)
    links.prefetch(size + 520)
    next = links[size..size + 16]
    if masks.bitmask_x16(k => u32(next[k].shot) != shot) != 0 { break }

    var hashes = [u16(0); 16]
    for k in 0..16 {
      highest[k] = max(highest[k], u32(next[k].asset))
      hashes[k] = hash(u32(next[k].asset))
    }

    for k in 0..16 { signature.add(hashes[k]) }
    size += 16
  }

  var highest_asset = u32(0)
  for k in 0..16 {
    invariant is_among(links, size, highest_asset)
      and every lane in 0..k { highest[lane] <= highest_asset }

    highest_asset = max(highest_asset, highest[k])
  }

  while size < links.size and u32(links[size].shot) == shot {
    highest_asset = max(highest_asset, u32(links[size].asset))
    signature.add(hash(u32(links[size].asset)))
    size += 1
  }

  (size, highest_asset, signature)
}

pub spec fn has_asset(links: [Link], asset: Int) -> Bool {
  any link in links { Int(link.asset) == asset }
}

pub spec fn Runs.is_wide(self, shot: Int) -> Bool {
  @by_shot.get(shot) is some(run) and run.signed < @signatures.size
}

pub spec fn are_known(links: [Link], shot_count: Int, asset_count: Int) -> Bool {
  every link in links {
    Int(link.shot) < shot_count and Int(link.asset) < asset_count
  }
}

// The links' shots never go down.
pub spec fn is_by_shot(links: [Link]) -> Bool {
  every later in 0..links.size {
    every at in 0..later { Int(links[at].shot) <= Int(links[later].shot) }
  }
}

pub spec fn link_count_of(links: [Link], shot: Int) -> Int {
  links.count(link => Int(link.shot) == shot)
}

spec fn has_only(links: [Link], shot: Int, run: Run) -> Bool {
  run.start <= run.end <= links.size
    and every at in run.start..run.end { Int(links[at].shot) == shot }
}

spec fn is_in_its_run(links: [Link], by_shot: [Run], at: Int) -> Bool {
  links.get(at) is some(link)
    and by_shot.get(Int(link.shot)) is some(run)
    and run.start <= at < run.end
}
