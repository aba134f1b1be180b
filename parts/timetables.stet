// Fits a network to a timetable that repeats.

part of maxplus

// An event happens in round k at its offset + k × the period. A link's slack is the time that it
// has to spare.
pub data Timetable { offsets: List<Int>, slacks: List<Int> }

// Returns the earliest offsets, none below 0, that meet every link in every round.
pub fn Network.timetable(self, period: Int) -> Timetable fails NetworkProblem {
  claim if succeeds { @are_earliest_offsets(period, result.offsets) }
  claim if succeeds {
    result.slacks.size == @links.size and every number, link in @links {
      result.slacks[number] == spare(link, period, result.offsets)
    }
  }

  // It's refused as too short exactly when some loop needs longer, and names one that does.
  claim (fails :period_too_short(_)) == any path: List<Size> { @needs_longer(path, period) }
  claim if fails :period_too_short(named) {
    is_loop_of(@links, named) and @needs_longer(named.links, period)
  }

  // The only other refusal is for an offset or a slack that doesn't fit.
  claim if fails and not (fails :period_too_short(_)) {
    fails :overflow and any exact: Offsets { @is_too_large(period, exact) }
  }

  plan = @schedule_for(period)
  spec exact = Offsets { times: plan.offsets.map(offset => offset.value()) }
  proof plan_has_earliest_offsets(self, period, plan, exact)
  offsets = plan.offsets.map(as_int)
  @with_slacks(period, offsets)
}

// Returns a schedule that meets every link at this period, or refuses the period as too short.
fn Network.schedule_for(self, period: Int) -> Schedule fails NetworkProblem {
  claim if succeeds { @is_planned(period, result) }
  claim fails == any path: List<Size> { @needs_longer(path, period) }
  claim if fails {
    fails :period_too_short(named)
      and is_loop_of(@links, named)
      and @needs_longer(named.links, period)
  }

  var plan = Schedule(@event_count, @links, Pace { delay: period, span: 1 })
  if plan.add_all(longest_span: max_span) is some(found) {
    proof one_round_rules_out_deadlock(self)
    proof loops.span_is_a_total(@links, @event_count, found.links)
    prove @needs_longer(found.links, period)
    fail :period_too_short(found)
  }

  proof schedule.no_loop_is_too_slow(plan)
  plan
}

// Completes a timetable. The slacks come from the network's own delays and not from a schedule,
// whose delays may have been rounded up to whole steps.
fn Network.with_slacks(self, period: Int, take offsets: List<Int>) -> Timetable
    fails NetworkProblem {
  proved require offsets.size == @event_count
  claim succeeds == every link in @links { fits(spare(link, period, old offsets)) }
  claim if fails { fails :overflow }
  claim if succeeds {
    result.offsets == old offsets
      and result.slacks.size == @links.size
      and every number, link in @links {
        result.slacks[number] == spare(link, period, result.offsets)
      }
  }

  slacks = @links.map(link => {
    apart = i128(offsets[link.to]) + i128(link.span) * period - offsets[link.from]
    Int.of(apart - link.delay) else fail NetworkProblem.overflow
  })

  Timetable { offsets, slacks }
}

// A timetable meets every link in every round.
pub proof fn timetable_meets_every_round(network: Network, period: Int, round: Int) {
  claim if network.timetable(period) returns timetable {
    every link in network.links {
      timetable.offsets[link.to] + round * period
        >= timetable.offsets[link.from] + (round - link.span) * period + link.delay
    }
  }
}

spec fn spare(link: NetworkLink, period: Int, offsets: [Int]) -> Int {
  require 0 <= link.from < offsets.size, 0 <= link.to < offsets.size

  offsets[link.to] + link.span * period - offsets[link.from] - link.delay
}

spec fn Network.are_offsets(self, period: Int, offsets: [Int]) -> Bool {
  offsets.size == @event_count
    and (every offset in offsets { offset >= 0 })
    and every link in @links { spare(link, period, offsets) >= 0 }
}

spec fn Network.are_earliest_offsets(self, period: Int, offsets: [Int]) -> Bool {
  @are_offsets(period, offsets) and every other: Offsets {
    if @are_offsets(period, other.times) {
      every event, offset in offsets { offset <= other.times[event] }
    }
  }
}

spec fn Network.is_too_large(self, period: Int, exact: Offsets) -> Bool {
  @are_earliest_offsets(period, exact.times)
    and ((any offset in exact.times { not fits(offset) })
      or any link in @links { not fits(spare(link, period, exact.times)) })
}

spec fn Network.needs_longer(self, path: [Size], period: Int) -> Bool {
  is_closed(@links, path)
    and span_of(@links, path) >= 1
    and delay_of(@links, path) > period * span_of(@links, path)
}
