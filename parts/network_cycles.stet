// The long-run time per round of a network.

part of maxplus

// The links and events are as in a Loop. The time is its total delay divided by its total span.
pub data NetworkCycle { links: List<Size>, events: List<Size>, time: Fraction }

// Returns the long-run time per round and a loop that sets it, or none if no loop spans a round.
pub fn Network.critical_cycle(self) -> NetworkCycle? fails NetworkProblem {
  // The loop is real, no other is slower, and the time is exactly its delay over its span.
  claim if succeeds and result is some(cycle) {
    is_loop_of(@links, Loop { links: cycle.links, events: cycle.events })
      and is_slowest(@links, cycle.links)
      and cycle.time.numerator * span_of(@links, cycle.links)
        == delay_of(@links, cycle.links) * cycle.time.denominator
  }

  claim if succeeds and result is none {
    every path: List<Size> {
      if is_closed(@links, path) { span_of(@links, path) == 0 }
    }
  }

  // It's only refused if the slowest loop's time is outside an Int's range.
  claim if fails {
    fails :overflow and any path: List<Size> {
      is_closed(@links, path)
        and is_slowest(@links, path)
        and not is_sum_of_ints(delay_of(@links, path), span_of(@links, path))
    }
  }

  proof one_round_rules_out_deadlock(self)
  slowest = try slowest_loop(@event_count, @links)
  pace = Pace.along(@links, slowest.links)
  if not (i128(Int.min_value()) * pace.span <= pace.delay <= i128(Int.max_value()) * pace.span) {
    fail :overflow
  }

  time = fraction.average(pace.delay, pace.span)
  NetworkCycle { links: slowest.links, events: slowest.events, time }
}

// A period is refused as too short exactly when it's below the cycle time.
pub proof fn too_short_means_below_cycle_time(network: Network, period: Int) {
  claim if network.critical_cycle() returns answer and network.timetable(period) returns _ {
    not is_below(period, answer)
  }

  claim if network.critical_cycle() returns answer and network.timetable(period) fails problem {
    (problem is :period_too_short(_)) == is_below(period, answer)
  }

  if network.critical_cycle() returns answer {
    if answer is some(cycle) {
      slowest_loop_decides(network, cycle.links, period)
      same_pace(
        delay_of(network.links, cycle.links),
        span_of(network.links, cycle.links),
        cycle.time,
        period,
      )
    }

    prove (any path: List<Size> { network.needs_longer(path, period) }) == is_below(period, answer)
  }
}

spec fn is_below(period: Int, answer: NetworkCycle?) -> Bool {
  answer is some(cycle) and period * cycle.time.denominator < cycle.time.numerator
}

// If every span is 1, the cycle time is that of the matrix with the same links.
pub proof fn single_spans_match_matrix(network: Network, links: [Link]) {
  require network.links
    == links.map(link => NetworkLink { from: link.from, to: link.to, delay: link.delay, span: 1 })
  claim if Matrix.from_links(network.event_count, links) returns matrix
      and matrix.critical_cycle() returns theirs
      and network.critical_cycle() returns ours {
    ours?.time == theirs?.time
  }

  // Like the matrix's, it's never too large.
  claim if network.critical_cycle() fails _ { false }

  if Matrix.from_links(network.event_count, links) returns matrix
      and matrix.critical_cycle() returns theirs
      and network.critical_cycle() returns ours {
    if theirs is some(cycle) { network_is_no_quicker(network, matrix, cycle) }
    if ours is some(cycle) { matrix_has_loop(network, matrix, cycle.links, cycle.events) }
    if theirs is some(their) and ours is some(our) { paces_agree(network, matrix, our, their) }
  }
}
