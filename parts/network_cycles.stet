// The long-run time per round of a network.

part of maxplus

// The links and events are as in a Loop. The time is its total delay divided by its total span.
pub data NetworkCycle { links: List<Size>, events: List<Size>, time: Fraction }

// Returns the long-run time per round and a loop that sets it, or none if no loop spans a round.
pub fn Network.critical_cycle(self) -> NetworkCycle? fails NetworkProblem {
  proof one_round_rules_out_deadlock(self)
  slowest = try slowest_loop(@event_count, @links)
  pace = loops.Pace.along(@links, slowest.links)
  if not (i128(Int.min_value()) * pace.span <= pace.delay <= i128(Int.max_value()) * pace.span) {
    fail :overflow
  }

  time = fraction.average(pace.delay, pace.span)
  NetworkCycle { links: slowest.links, events: slowest.events, time }
}
