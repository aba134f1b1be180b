// What a network's own schedule shows about it.

part of maxplus

proof fn one_round_rules_out_deadlock(network: Network) {
  claim has_no_deadlock(network.links)

  prove every path: List<Size> {
    if is_closed(network.links, path) and span_of(network.links, path) == 0 {
      delay_of(network.links, path) <= 0
    }
  } by {
    schedule.added_links_keep_pace(network.one_round, path)
  }
}

spec fn Network.is_planned(self, period: Int, plan: Schedule) -> Bool {
  plan.links == @links
    and plan.offsets.size == @event_count
    and plan.pace.delay == period
    and plan.pace.span == 1
    and plan.is_earliest()
    and every is_added in plan.is_added { is_added }
}

proof fn plan_has_earliest_offsets(network: Network, period: Int, plan: Schedule, exact: Offsets) {
  require network.is_planned(period, plan)
  require exact.times == plan.offsets.map(offset => offset.value())
  claim network.are_earliest_offsets(period, exact.times)

  prove every other: Offsets {
    if network.are_offsets(period, other.times) {
      every event, offset in exact.times { offset <= other.times[event] }
    }
  } by {
    spec times = Times { of: other.times.map(time => some(time)) }
    prove plan.could_be_offsets(times)
  }
}

proof fn slowest_loop_decides(network: Network, slowest: [Size], period: Int) {
  require is_closed(network.links, slowest), is_slowest(network.links, slowest)
  claim every path: List<Size> {
    if network.needs_longer(path, period) { network.needs_longer(slowest, period) }
  } by {
    mul_monotonic(
      period * span_of(network.links, path) + 1,
      delay_of(network.links, path),
      span_of(network.links, slowest),
    )
  }
}

proof fn same_pace(delay: Int, span: Int, time: Fraction, period: Int) {
  require span >= 1, time.numerator * span == delay * time.denominator
  claim (period * span < delay) == (period * time.denominator < time.numerator)
}
