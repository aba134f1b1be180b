// Runs a network forward from its releases.

part of maxplus

// Given a row for each round, with a release time or none for each event, returns the earliest
// times that meet all links and releases. An event that no release reaches gets none.
pub fn Network.run(self, releases: [List<Int?>]) -> List<List<Int?>> fails NetworkProblem {
  if releases.first_where(row => row.size != @event_count) is some(row) {
    fail :size_mismatch(@event_count, row.size)
  }

  @exact_times(releases).map(row => row.map(time => time.map(as_int)))
}

fn Network.exact_times(self, releases: [List<Int?>]) -> List<List<Whole?>> {
  proved require has_width(releases, @event_count)

  var times = List<List<Whole?>>()
  for row in releases { times.push(@one_round.earliest(@ready_times(row, times))) }
  times
}

// When each event of the next round could happen, if it had no links within that round.
fn Network.ready_times(self, releases: [Int?], earlier: [List<Whole?>]) -> List<Whole?> {
  proved require releases.size == @event_count and every row in earlier { row.size == @event_count }
  claim result.size == @event_count

  var ready = releases.map(release => release.map(time => Whole.of(time)))
  for link in @links {
    if not (1 <= link.span <= earlier.size) { continue }

    time = earlier[earlier.size - link.span][link.from] else continue
    arrival = time.plus(Whole.of(link.delay))
    if ready[link.to] is some(known) and not arrival.is_above(known) { continue }
    ready[link.to] = arrival
  }

  ready
}
