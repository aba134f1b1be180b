// Works back from a network's deadlines, by running it with its links, rounds and times reversed.
//
// A time t is reversed as −1 − t, and not −t. That takes every Int to an Int, so the run is too
// large exactly when the latest times are.

part of maxplus

// Given a row for each round, with a deadline for each event, returns the latest time of each event
// in each round. An event that no deadline constrains can happen at any time.
pub fn Network.latest_times(self, deadlines: [List<Deadline>]) -> List<List<Deadline>>
    fails NetworkProblem {
  claim if succeeds { @are_latest(due_times(deadlines), due_times(result)) }
  claim if not has_width(due_times(deadlines), @event_count) {
    fails :size_mismatch(expected, found)
      and expected == @event_count
      and found != expected
      and any row in deadlines { row.size == found }
  }

  // The only other refusal is for a time that doesn't fit.
  claim if fails and has_width(due_times(deadlines), @event_count) {
    fails :overflow and any exact: Rows {
      @are_latest(due_times(deadlines), exact.of) and not all_fit(exact.of)
    }
  }

  if deadlines.first_where(row => row.size != @event_count) is some(row) {
    fail :size_mismatch(@event_count, row.size)
  }

  backward = @reversed()
  releases = as_releases(deadlines)
  proof reversed_runs_work_back(self, backward, due_times(deadlines))
  times = backward.run(releases)
  proof reversed_run_works_back(self, backward, due_times(deadlines), times)
  as_deadlines(times)
}

fn Network.reversed(self) -> Network {
  claim is_reverse_of(result, self)

  one_round = @one_round.reversed()
  Network { event_count: @event_count, links: one_round.links, one_round }
}

fn as_releases(deadlines: [List<Deadline>]) -> List<List<Int?>> {
  claim result == mirrored(due_times(deadlines))

  deadlines.reversed().map(row => row.map(deadline => deadline.time().map(due => -1 - due)))
}

fn as_deadlines(times: [List<Int?>]) -> List<List<Deadline>> {
  claim due_times(result) == mirrored(times)

  times.reversed().map(row => row.map(entry => if entry is some(time) {
    Deadline.by(-1 - time)
  } else {
    :any_time
  }))
}

// A run meets every deadline exactly when no release is after its latest time. So releasing at the
// latest times is safe, and releasing one constrained event later isn't, whatever the others do.
pub proof fn latest_times_are_exact(
  network: Network,
  deadlines: [List<Deadline>],
  releases: [List<Int?>],
) {
  require releases.size == deadlines.size
  claim if network.latest_times(deadlines) returns latest and network.run(releases) returns times {
    are_on_time(times, due_times(deadlines)) == are_on_time(releases, due_times(latest))
  }

  // The same holds of the exact times, so also where `run` would refuse one as too large.
  claim if network.latest_times(deadlines) returns latest {
    every exact: Rows {
      if network.is_run(releases, exact.of) {
        are_on_time(exact.of, due_times(deadlines)) == are_on_time(releases, due_times(latest))
      }
    }
  }

  if network.latest_times(deadlines) returns latest {
    prove every exact: Rows {
      if network.is_run(releases, exact.of) {
        are_on_time(exact.of, due_times(deadlines)) == are_on_time(releases, due_times(latest))
      }
    } by {
      releases_decide(network, due_times(deadlines), due_times(latest), releases, exact.of)
    }
  }
}

// In the tables of due times below, none is any time.
spec fn due_times(deadlines: [List<Deadline>]) -> List<List<Int?>> {
  deadlines.map(row => row.map(time_of))
}

spec fn are_on_time(times: [List<Int?>], due: [List<Int?>]) -> Bool {
  have_one_shape(times, due) and every round, row in times {
    every event, entry in row {
      if entry is some(time) and due[round][event] is some(limit) { time <= limit }
    }
  }
}

// These are the latest times that meet the deadlines and leave time for all links.
spec fn Network.are_latest(self, due: [List<Int?>], latest: [List<Int?>]) -> Bool {
  @leaves_time(latest) and are_no_looser(latest, due) and every other: Rows {
    if @leaves_time(other.of) and are_no_looser(other.of, due) { are_no_looser(other.of, latest) }
  }
}

spec fn Network.leaves_time(self, due: [List<Int?>]) -> Bool {
  has_width(due, @event_count) and every round in 0..due.size {
    every link in @links {
      if link.span <= round and due[round][link.to] is some(limit) {
        due[round - link.span][link.from] is some(time) and time + link.delay <= limit
      }
    }
  }
}

spec fn are_no_looser(due: [List<Int?>], others: [List<Int?>]) -> Bool {
  have_one_shape(due, others) and every round, row in others {
    every event, entry in row {
      if entry is some(limit) { due[round][event] is some(time) and time <= limit }
    }
  }
}

spec fn have_one_shape(rows: [List<Int?>], others: [List<Int?>]) -> Bool {
  rows.size == others.size and every round, row in rows { row.size == others[round].size }
}
