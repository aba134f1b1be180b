// Why a schedule that counts in steps answers for the offsets that are multiples of the step.

part of maxplus

spec fn Network.is_counted_in_steps(self, period: Int, step: Int, plan: Schedule) -> Bool {
  step >= 1
    and plan.offsets.size == @event_count
    and plan.pace.delay * step == period
    and plan.pace.span == 1
    and plan.links.size == @links.size
    and every number, link in @links {
      plan.links[number] == NetworkLink { ..link, delay: link.delay.ceil_div(step) }
    }
}

// Between events that are whole steps apart, a delay is met exactly when its rounded steps are.
proof fn whole_steps_decide(link: NetworkLink, step: Int, pace: Int, from: Int, to: Int) {
  require step >= 1
  claim (to * step + link.span * (pace * step) - from * step >= link.delay)
    == (to + link.span * pace - from >= link.delay.ceil_div(step))
}

proof fn steps_meet_plan(network: Network, period: Int, step: Int, plan: Schedule, offsets: [Int]) {
  require network.is_counted_in_steps(period, step, plan)
  require network.are_offsets_in_steps(period, step, offsets)
  claim every number, link in plan.links {
    offsets[link.from] / step + plan.pace.gap_of(link) <= offsets[link.to] / step
  } by {
    whole_steps_decide(
      network.links[number],
      step,
      Int(plan.pace.delay),
      offsets[link.from] / step,
      offsets[link.to] / step,
    )
  }
}

proof fn plan_has_earliest_steps(
  network: Network,
  period: Int,
  step: Int,
  plan: Schedule,
  exact: Offsets,
) {
  require network.is_counted_in_steps(period, step, plan)
  require plan.is_earliest(), every is_added in plan.is_added { is_added }
  require exact.times == plan.offsets.map(steps => steps.value() * step)
  claim network.are_earliest_in_steps(period, step, exact.times)

  prove every link in network.links { spare(link, period, exact.times) >= 0 } by {
    whole_steps_decide(
      link,
      step,
      Int(plan.pace.delay),
      plan.offsets[link.from].value(),
      plan.offsets[link.to].value(),
    )
  }

  prove every other: Offsets {
    if network.are_offsets_in_steps(period, step, other.times) {
      every event, offset in exact.times { offset <= other.times[event] }
    }
  } by {
    steps_meet_plan(network, period, step, plan, other.times)
    spec times = schedule.Times { of: other.times.map(time => some(time / step)) }
    prove plan.could_be_offsets(times)
  }
}

proof fn slow_loop_rules_out_steps(
  network: Network,
  period: Int,
  step: Int,
  plan: Schedule,
  found: Loop,
) {
  require network.is_counted_in_steps(period, step, plan), plan.is_too_slow(found)
  claim is_loop_of(network.links, found)
  claim steps_of(network.links, found.links, step) * step
    > period * span_of(network.links, found.links)
  claim every other: Offsets {
    if network.are_offsets_in_steps(period, step, other.times) { false }
  } by {
    steps_meet_plan(network, period, step, plan, other.times)
    offsets_bound_path(plan.links, plan.pace, other.times.map(time => time / step), found.links)
  }

  prove steps_of(network.links, found.links, step) == delay_of(plan.links, found.links)
  prove span_of(network.links, found.links) == span_of(plan.links, found.links)
}

proof fn offsets_rule_out_too_short(network: Network, period: Int, offsets: [Int]) {
  require network.are_offsets(period, offsets), fits(period)
  claim every path: List<Size> {
    if network.needs_longer(path, period) { false }
  } by {
    offsets_bound_path(network.links, loops.Pace { delay: period, span: 1 }, offsets, path)
  }
}

// Around a loop the offsets cancel, so a loop that's too slow for the pace rules out any offsets.
proof fn offsets_bound_path(links: [NetworkLink], pace: loops.Pace, offsets: [Int], path: [Size]) {
  require are_valid(links, offsets.size), loops.is_path(links, path), path.size >= 1
  require every link in links { offsets[link.from] + pace.gap_of(link) <= offsets[link.to] }
  claim offsets[links[path[0]].from] + pace.excess(links, path)
    <= offsets[links[path[path.size - 1]].to]
  decreases path.size

  if path.size > 1 {
    offsets_bound_path(links, pace, offsets, path[..path.size - 1])
  }
}
