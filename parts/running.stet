// Runs a network forward from its releases.

part of maxplus

// Given a row for each round, with a release time or none for each event, returns the earliest
// times that meet all links and releases. An event that no release reaches gets none.
pub fn Network.run(self, releases: [List<Int?>]) -> List<List<Int?>> fails NetworkProblem {
  claim if succeeds { @is_run(releases, result) }
  claim if not has_width(releases, @event_count) {
    fails :size_mismatch(expected, found)
      and expected == @event_count
      and found != expected
      and any row in releases { row.size == found }
  }

  // The only other refusal is for a time that doesn't fit.
  claim if fails and has_width(releases, @event_count) {
    fails :overflow and any exact: Rows { @is_run(releases, exact.of) and not all_fit(exact.of) }
  }

  if releases.first_where(row => row.size != @event_count) is some(row) {
    fail :size_mismatch(@event_count, row.size)
  }

  times = @exact_times(releases)
  as_ints(times)
}

fn as_ints(rows: [List<Whole?>]) -> List<List<Int?>> fails NetworkProblem {
  claim succeeds == all_fit(rows.map(values))
  claim if succeeds { result == rows.map(values) } else { fails :overflow }

  rows.map(row => row.map(time => time.map(as_int)))
}

fn Network.exact_times(self, releases: [List<Int?>]) -> List<List<Whole?>> {
  proved require has_width(releases, @event_count)
  claim @is_run(releases, result.map(values))

  var times = List<List<Whole?>>()
  for round, row in releases {
    // No link leads to an earlier round, so the rounds that are done are final.
    invariant @is_run(releases[..round], times.map(values))

    ready = @ready_times(row, times)
    next = @one_round.earliest(ready)
    proof run_goes_on(self, releases[..=round], times.map(values), values(ready), values(next))
    times.push(next)
  }

  times
}

// When each event of the next round could happen, if it had no links within that round.
fn Network.ready_times(self, releases: [Int?], earlier: [List<Whole?>]) -> List<Whole?> {
  proved require releases.size == @event_count and has_width(earlier.map(values), @event_count)
  claim are_ready(@links, releases, earlier.map(values), values(result))

  var ready = releases.map(release => release.map(time => Whole.of(time)))
  for number, link in @links {
    invariant are_ready(@links[..number], releases, earlier.map(values), values(ready))

    if not (1 <= link.span <= earlier.size) { continue }

    time = earlier[earlier.size - link.span][link.from] else continue
    arrival = time.plus(Whole.of(link.delay))
    if ready[link.to] is some(known) and not arrival.is_above(known) { continue }
    ready[link.to] = arrival
  }

  ready
}

// These are the earliest times that meet all links and releases. None is earlier than any time.
spec fn Network.is_run(self, releases: [List<Int?>], times: [List<Int?>]) -> Bool {
  @meets_links(times) and are_no_later(releases, times) and every other: Rows {
    if @meets_links(other.of) and are_no_later(releases, other.of) { are_no_later(times, other.of) }
  }
}

spec fn Network.meets_links(self, times: [List<Int?>]) -> Bool {
  has_width(times, @event_count) and every round in 0..times.size {
    every link in @links {
      if link.span <= round {
        waits(times[round - link.span][link.from], link.delay, times[round][link.to])
      }
    }
  }
}

spec fn are_no_later(rows: [List<Int?>], others: [List<Int?>]) -> Bool {
  rows.size == others.size and every round, row in rows { is_row_no_later(row, others[round]) }
}
