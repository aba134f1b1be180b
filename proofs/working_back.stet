// Why a reversed run gives the latest times, and why those decide whether a run is on time.

part of maxplus

spec fn is_reverse_of(backward: Network, network: Network) -> Bool {
  backward.event_count == network.event_count
    and backward.links
      == network.links.map(link => NetworkLink { ..link, from: link.to, to: link.from })
}

spec fn mirrored(rows: [List<Int?>]) -> List<List<Int?>> {
  rows.reversed()
    .map(row => row.map(entry => if entry is some(time) { some(-1 - time) } else { none }))
}

spec fn mirror_each_other(rows: [List<Int?>], others: [List<Int?>]) -> Bool {
  rows.size == others.size
    and (every round in 0..rows.size { is_mirror(rows[round], others[rows.size - 1 - round]) })
    and every round in 0..rows.size { is_mirror(rows[rows.size - 1 - round], others[round]) }
}

spec fn is_mirror(row: [Int?], other: [Int?]) -> Bool {
  row.size == other.size and every event in 0..row.size {
    if row[event] is some(time) { other[event] == -1 - time } else { other[event] is none }
  }
}

proof fn mirror_works_both_ways(rows: [List<Int?>]) {
  claim mirror_each_other(rows, mirrored(rows)) and mirror_each_other(mirrored(rows), rows)
}

proof fn mirror_keeps_links(
  network: Network,
  backward: Network,
  due: [List<Int?>],
  times: [List<Int?>],
) {
  require is_reverse_of(backward, network), mirror_each_other(due, times)
  claim network.leaves_time(due) == backward.meets_links(times)
}

proof fn mirror_swaps_order(
  tight: [List<Int?>],
  loose: [List<Int?>],
  late: [List<Int?>],
  early: [List<Int?>],
) {
  require mirror_each_other(tight, late), mirror_each_other(loose, early)
  claim are_no_looser(tight, loose) == are_no_later(early, late)
}

proof fn reversed_run_works_back(
  network: Network,
  backward: Network,
  due: [List<Int?>],
  times: [List<Int?>],
) {
  require is_reverse_of(backward, network), backward.is_run(mirrored(due), times)

  spec latest = mirrored(times)

  claim network.are_latest(due, latest) and all_fit(latest) == all_fit(times)

  mirror_works_both_ways(times)
  mirror_swaps_order(latest, due, times, mirrored(due))
  prove every other: Rows {
    if network.leaves_time(other.of) and are_no_looser(other.of, due) {
      are_no_looser(other.of, latest)
    }
  } by {
    spec later = Rows { of: mirrored(other.of) }
    mirror_keeps_links(network, backward, other.of, later.of)
  }
}

// This is for a reversed run that's refused as too large.
proof fn reversed_runs_work_back(network: Network, backward: Network, due: [List<Int?>]) {
  require is_reverse_of(backward, network)
  claim every exact: Rows {
    if backward.is_run(mirrored(due), exact.of) and not all_fit(exact.of) {
      any latest: Rows {
        network.are_latest(due, latest.of) and not all_fit(latest.of)
      }
    }
  } by {
    reversed_run_works_back(network, backward, due, exact.of)
  }
}

// If the releases are on time, capping the run's times at the latest ones gives another table that
// meets them. The run is the earliest, so nothing was capped. The other direction is the reverse.
proof fn releases_decide(
  network: Network,
  due: [List<Int?>],
  latest: [List<Int?>],
  releases: [List<Int?>],
  times: [List<Int?>],
) {
  require network.are_latest(due, latest),
    network.is_run(releases, times),
    releases.size == due.size
  claim are_on_time(times, due) == are_on_time(releases, latest)

  spec width = network.event_count
  if are_on_time(releases, latest) {
    spec capped = Rows {
      of: range_list(0, times.size).map(round => range_list(0, width).map(event => {
        if times[round][event] is some(time) {
          some(min(time, latest[round][event] else time))
        } else {
          none
        }
      })),
    }

    prove network.meets_links(capped.of)
    prove are_no_later(releases, capped.of)
    prove are_no_later(times, capped.of)
    prove are_on_time(times, latest)
  }

  if are_on_time(times, due) {
    spec raised = Rows {
      of: range_list(0, times.size).map(round => range_list(0, width).map(event => {
        if latest[round][event] is some(limit) {
          some(max(limit, times[round][event] else limit))
        } else {
          none
        }
      })),
    }

    prove network.leaves_time(raised.of)
    prove are_no_looser(raised.of, due)
    prove are_no_looser(raised.of, latest)
    prove are_on_time(times, latest)
  }
}
