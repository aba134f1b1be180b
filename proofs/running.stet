// Why working out one round at a time gives the earliest times for the whole table.

part of maxplus

// Each time is that of the event's release, or of the slowest of these links from an earlier round.
spec fn are_ready(
  links: [NetworkLink],
  releases: [Int?],
  earlier: [List<Int?>],
  ready: [Int?],
) -> Bool {
  require are_valid(links, releases.size), has_width(earlier, releases.size)

  is_row_no_later(releases, ready)
    and (every link in links { is_no_later(arrival_by(link, earlier), ready[link.to]) })
    and every event, time in ready {
      time == releases[event]
        or any link in links { link.to == event and time == arrival_by(link, earlier) }
    }
}

spec fn arrival_by(link: NetworkLink, earlier: [List<Int?>]) -> Int? {
  require every row in earlier { 0 <= link.from < row.size }

  if not (1 <= link.span <= earlier.size) { return none }
  time = earlier[earlier.size - link.span][link.from] else return none
  time + link.delay
}

proof fn run_goes_on(
  network: Network,
  releases: [List<Int?>],
  earlier: [List<Int?>],
  ready: [Int?],
  next: [Int?],
) {
  spec round = earlier.size

  require releases.size == round + 1, has_width(releases, network.event_count)
  require network.is_run(releases[..round], earlier)
  require are_ready(network.links, releases[round], earlier, ready)
  require network.one_round.are_earliest(ready, next)

  claim network.is_run(releases, earlier + [next])

  prove every other: Rows {
    if network.meets_links(other.of) and are_no_later(releases, other.of) {
      are_no_later(earlier + [next], other.of)
    }
  } by {
    spec before = Rows { of: other.of[..round] }
    prove network.meets_links(before.of) and are_no_later(releases[..round], before.of)
  }
}
