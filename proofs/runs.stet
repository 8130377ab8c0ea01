part of runs

// It's some of the shot's links, all to known assets, and the next link isn't that shot's.
spec fn is_whole_run(links: [Link], asset_count: Int, shot: Int, run: Run) -> Bool {
  has_only(links, shot, run)
    and run.start < run.end
    and (run.end == links.size or Int(links[run.end].shot) != shot)
    and every at in run.start..run.end { Int(links[at].asset) < asset_count }
}

// The link is the first, or has another shot than the one before it.
spec fn is_start(links: [Link], at: Int) -> Bool {
  0 <= at < links.size and (at == 0 or links[at - 1].shot != links[at].shot)
}

// The runs are whole, and there's one for each start in from..to.
spec fn is_scanned(
  links: [Link],
  from: Int,
  to: Int,
  asset_count: Int,
  runs: [(u32, Run)],
) -> Bool {
  (every pair in runs { is_whole_run(links, asset_count, pair.0, pair.1) })
    and every at in from..to {
      if is_start(links, at) {
        any pair in runs { pair.1.start == at }
      }
    }
}

spec fn are_found(links: [Link], asset_count: Int, by_shot: [Run]) -> Bool {
  every shot, run in by_shot {
    run.start == run.end == 0 or is_whole_run(links, asset_count, shot, run)
  }
}

spec fn starts_a_run(links: [Link], by_shot: [Run], at: Int) -> Bool {
  links.get(at) is some(link)
    and by_shot.get(Int(link.shot)) is some(run)
    and run.start == at < run.end
}

spec fn has_starts(links: [Link], by_shot: [Run], end: Int) -> Bool {
  every at in 0..end {
    if is_start(links, at) { starts_a_run(links, by_shot, at) }
  }
}

// A link that isn't a start is in the same run as the one before it.
proof fn runs_cover(links: [Link], asset_count: Int, by_shot: [Run], end: Int) {
  require 0 <= end <= links.size,
    are_found(links, asset_count, by_shot),
    has_starts(links, by_shot, links.size)
  claim every at in 0..end {
    is_in_its_run(links, by_shot, at) and Int(links[at].asset) < asset_count
  }

  if end > 0 { runs_cover(links, asset_count, by_shot, end - 1) }
}

spec fn with_shots(links: [Link]) -> [(u32, Link)] { links.map(link => (u32(link.shot), link)) }

proof fn sorts_links(links: [Link], starts: [u32], sorted: [Link], end: Int, link: Link) {
  require 0 <= end < starts.size, gather.are_starts(starts, sorted.size)
  require every row in 0..starts.size - 1 {
    sorted[starts[row]..starts[row + 1]] == in_row(with_shots(links), row)
  }

  claim sorted[..starts[end]].has(link) == (links.has(link) and Int(link.shot) < end)

  if end > 0 {
    sorts_links(links, starts, sorted, end - 1, link)
    row_has_own(links, end - 1, link)
  }
}

proof fn row_has_own(links: [Link], shot: Int, link: Link) {
  claim in_row(with_shots(links), shot).has(link) == (links.has(link) and Int(link.shot) == shot)

  if links.last() is some(last) {
    earlier = links[..links.size - 1]
    row_has_own(earlier, shot, link)
  }
}

// The asset is 0, or is that of one of the links before `end`.
spec fn is_among(links: [Link], end: Int, asset: u32) -> Bool {
  asset == 0 or any at in 0..min(end, links.size) { u32(links[at].asset) == asset }
}

// Its runs begin at starts in from..to, in order, and it has no more signatures than those.
spec fn Part.is_within(self, links: [Link], from: Int, to: Int, shot_count: Int) -> Bool {
  @signatures.size <= to - from and every later in 0..@runs.size {
    (shot, run) = @runs[later]
    shot < shot_count
      and from <= run.start < to
      and is_start(links, run.start)
      and (run.signed == unsigned or run.signed < @signatures.size)
      and every at in 0..later { @runs[at].1.start < run.start }
  }
}

proof fn has_one_start(links: [Link], earlier: Int, start: Int) {
  require is_by_shot(links), is_start(links, start)
  claim if 0 <= earlier < start { links[earlier].shot != links[start].shot }
}

proof fn puts_in_order(links: [Link], starts: [u32], sorted: [Link], end: Int) {
  require 0 <= end < starts.size, gather.are_starts(starts, sorted.size)
  require every row in 0..starts.size - 1 {
    sorted[starts[row]..starts[row + 1]] == in_row(with_shots(links), row)
  }

  claim is_by_shot(sorted[..starts[end]])
    and every at in 0..starts[end] { Int(sorted[at].shot) < end }

  if end > 0 {
    puts_in_order(links, starts, sorted, end - 1)
    prove every at in starts[end - 1]..starts[end] { Int(sorted[at].shot) == end - 1 } by {
      row_has_own(links, end - 1, sorted[at])
    }
  }
}
