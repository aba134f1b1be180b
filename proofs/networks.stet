// What a network's own schedule shows about it.

part of maxplus

proof fn one_round_rules_out_deadlock(network: Network) {
  claim has_no_deadlock(network.links)

  prove every path: List<Size> {
    if is_closed(network.links, path) and span_of(network.links, path) == 0 {
      delay_of(network.links, path) <= 0
    }
  } by {
    loops.span_is_a_total(network.links, network.event_count, path)
    schedule.added_links_keep_pace(network.one_round, path)
  }
}
