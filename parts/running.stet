// Runs a network forward from its releases.

part of maxplus

// Given a row for each round, with a release time or none for each event, returns the earliest
// times that meet all links and releases. An event that no release reaches gets none.
pub fn Network.run(self, releases: [List<Int?>]) -> List<List<Int?>> fails NetworkProblem {
  if releases.first_where(row => row.size != @event_count) is some(row) {
    fail :size_mismatch(@event_count, row.size)
  }

  @exact_times(releases).map(row => row.map(time => time.map(as_int)))
}

fn Network.exact_times(self, releases: [List<Int?>]) -> List<List<Integer?>> {
  var times = List<List<Integer?>>()
  for row in releases { times.push(@one_round.earliest(@ready_times(row, times))) }
  times
}

// When each event of the next round could happen, if it had no links within that round.
fn Network.ready_times(self, releases: [Int?], earlier: [List<Integer?>]) -> List<Integer?> {
  var ready = releases.map(release => release.map(Integer.from_int))
  for link in @links {
    if not (1 <= link.span <= earlier.size) { continue }

    time = earlier[earlier.size - link.span][link.from] else continue
    arrival = time.add_int(link.delay)
    if ready[link.to] is some(known) and known.compare(arrival) >= 0 { continue }
    ready[link.to] = arrival
  }

  ready
}
