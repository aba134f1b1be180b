// Why a schedule that counts in steps answers for the offsets that are multiples of the step.

part of maxplus

spec fn Network.is_counted_in_steps(self, period: Int, step: Int, plan: Schedule) -> Bool {
  step >= 1
    and plan.offsets.size == @event_count
    and plan.pace.delay * step == period
    and plan.pace.span == 1
    and plan.links.size == @links.size
    and every number, link in @links {
      plan.links[number] == NetworkLink { ..link, delay: link.delay.ceil_div(step) }
    }
}

// What `timetable_in_steps` claims when it says that no period fits.
spec fn Network.rules_out_every_period(self, named: Loop, step: Int) -> Bool {
  is_loop_of(@links, named)
    and @needs_another_step(named.links, step)
    and every other: Repeating { not @is_met_in_steps(step, other) }
}

// What it claims when it says that the step is too coarse.
spec fn Network.only_rules_out_period(self, named: Loop, period: Int, step: Int) -> Bool {
  is_loop_of(@links, named)
    and span_of(@links, named.links) >= 1
    and steps_of(@links, named.links, step) * step > period * span_of(@links, named.links)
    and (every other: Offsets { not @are_offsets_in_steps(period, step, other.times) })
    and any longer: Repeating { longer.period > period and @is_met_in_steps(step, longer) }
}

// Between events that are whole steps apart, a delay is met exactly when its rounded steps are.
proof fn whole_steps_decide(link: NetworkLink, step: Int, pace: Int, from: Int, to: Int) {
  require step >= 1
  claim (to * step + link.span * (pace * step) - from * step >= link.delay)
    == (to + link.span * pace - from >= link.delay.ceil_div(step))
}

proof fn steps_meet_plan(network: Network, period: Int, step: Int, plan: Schedule, offsets: [Int]) {
  require network.is_counted_in_steps(period, step, plan)
  require network.are_offsets_in_steps(period, step, offsets)
  claim every number, link in plan.links {
    offsets[link.from] / step + plan.pace.gap_of(link) <= offsets[link.to] / step
  } by {
    whole_steps_decide(
      network.links[number],
      step,
      Int(plan.pace.delay),
      offsets[link.from] / step,
      offsets[link.to] / step,
    )
  }
}

proof fn plan_has_earliest_steps(
  network: Network,
  period: Int,
  step: Int,
  plan: Schedule,
  exact: Offsets,
) {
  require network.is_counted_in_steps(period, step, plan)
  require plan.is_earliest(), every is_added in plan.is_added { is_added }
  require exact.times == plan.offsets.map(steps => steps.value() * step)
  claim network.are_earliest_in_steps(period, step, exact.times)

  prove every link in network.links { spare(link, period, exact.times) >= 0 } by {
    whole_steps_decide(
      link,
      step,
      Int(plan.pace.delay),
      plan.offsets[link.from].value(),
      plan.offsets[link.to].value(),
    )
  }

  prove every other: Offsets {
    if network.are_offsets_in_steps(period, step, other.times) {
      every event, offset in exact.times { offset <= other.times[event] }
    }
  } by {
    steps_meet_plan(network, period, step, plan, other.times)
    spec times = Times { of: other.times.map(time => some(time / step)) }
    prove plan.could_be_offsets(times)
  }
}

proof fn slow_loop_rules_out_steps(
  network: Network,
  period: Int,
  step: Int,
  plan: Schedule,
  found: Loop,
) {
  require network.is_counted_in_steps(period, step, plan), plan.is_too_slow(found)
  claim is_loop_of(network.links, found)
  claim steps_of(network.links, found.links, step) * step
    > period * span_of(network.links, found.links)
  claim every other: Offsets {
    if network.are_offsets_in_steps(period, step, other.times) { false }
  } by {
    steps_meet_plan(network, period, step, plan, other.times)
    loops.offsets_bound_path(
      plan.links,
      plan.pace,
      other.times.map(time => time / step),
      found.links,
    )
  }

  totals_are_in_steps(network, period, step, plan, found.links)
}

proof fn totals_are_in_steps(
  network: Network,
  period: Int,
  step: Int,
  plan: Schedule,
  path: [Size],
) {
  require network.is_counted_in_steps(period, step, plan)
  claim is_closed(network.links, path) == is_closed(plan.links, path)
  claim steps_of(network.links, path, step) == delay_of(plan.links, path)
  claim span_of(network.links, path) == span_of(plan.links, path)
}

proof fn stuck_loop_rules_out_periods(
  network: Network,
  period: Int,
  step: Int,
  plan: Schedule,
  stuck: Loop,
) {
  require network.is_counted_in_steps(period, step, plan), plan.is_too_slow(stuck)
  require every number in stuck.links { plan.links[number].span == 0 }
  claim is_loop_of(network.links, stuck) and network.needs_another_step(stuck.links, step)
  claim every other: Repeating {
    if network.is_met_in_steps(step, other) { false }
  } by {
    // Within one round, the period makes no difference to how far apart the offsets have to be.
    spec counts = other.offsets.map(offset => offset / step)
    prove every number in stuck.links { plan.pace.is_met(plan.links[number], counts) } by {
      spec link = network.links[number]
      whole_steps_decide(link, step, 0, counts[link.from], counts[link.to])
    }

    loops.offsets_bound_path(plan.links, plan.pace, counts, stuck.links)
  }

  totals_are_in_steps(network, period, step, plan, stuck.links)
  loops.span_is_a_total(plan.links, network.event_count, stuck.links)
}

proof fn one_round_fits_step(network: Network, period: Int, step: Int, plan: Schedule) {
  require network.is_counted_in_steps(period, step, plan)
  require every number, link in plan.links { plan.is_added[number] or link.span >= 1 }
  claim every path: List<Size> {
    if network.needs_another_step(path, step) { false }
  } by {
    totals_are_in_steps(network, period, step, plan, path)
    loops.span_is_a_total(plan.links, network.event_count, path)
    schedule.added_links_keep_pace(plan, path)
  }
}

// Offsets that meet the links within a round meet the others too, if one period covers what any of
// them lacks.
proof fn long_period_fits_step(network: Network, period: Int, step: Int, plan: Schedule) {
  require network.is_counted_in_steps(period, step, plan), plan.is_earliest()
  require every number, link in plan.links { plan.is_added[number] == (link.span == 0) }
  claim any longer: Repeating {
    longer.period > period and network.is_met_in_steps(step, longer)
  }

  spec counts = plan.offsets.map(steps => steps.value())
  spec lacks = plan.links.map(link => counts[link.from] + link.delay - counts[link.to])
  spec pace = max(upper_bound(lacks), Int(plan.pace.delay) + 1)
  spec enough = Repeating { period: pace * step, offsets: counts.map(count => count * step) }
  prove every number, link in network.links { spare(link, enough.period, enough.offsets) >= 0 } by {
    prove lacks[number] <= link.span * pace
    whole_steps_decide(link, step, pace, counts[link.from], counts[link.to])
  }
}

spec fn upper_bound(numbers: [Int]) -> Int {
  claim result >= 0 and every number in numbers { number <= result }

  last = numbers.last() else return 0
  max(upper_bound(numbers[..numbers.size - 1]), last)
}

proof fn offsets_rule_out_too_short(network: Network, period: Int, offsets: [Int]) {
  require network.are_offsets(period, offsets), fits(period)
  claim every path: List<Size> {
    if network.needs_longer(path, period) { false }
  } by {
    loops.offsets_bound_path(network.links, Pace { delay: period, span: 1 }, offsets, path)
  }
}
