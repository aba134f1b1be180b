// Fits a network to a timetable whose times are all multiples of a step, such as whole minutes.

part of maxplus

// These aren't cases of `NetworkProblem`, since a caller's match on that would have to cover them.
pub type StepProblem =
  | step_below_one(Int)
  // This holds the period, and then the step.
  | period_not_multiple(Int, Int)
  // The loop spans no rounds, and its delays total more than 0 once each is rounded up to whole
  // steps. Only another step can help.
  | no_period_fits(Loop)
  // The loop spans a round and fits the period, but not once each of its delays is rounded up to
  // whole steps. A long enough period meets every link in this step.
  | step_too_coarse(Loop)

StepProblem is Shown {
  fn text(self) -> Text {
    match self {
      :step_below_one(step) => "the step is {step}, which is below 1"
      :period_not_multiple(period, step) =>
        "the period {period} isn't a multiple of the step {step}"
      :no_period_fits(found) =>
        "links {found.links} through events {found.events} fit no period in this step, "
          + "so only another step can help"
      :step_too_coarse(found) =>
        "links {found.links} through events {found.events} need a longer period or another step"
    }
  }
}

// Returns the earliest offsets that are multiples of the step, aren't below 0, and meet every link
// in every round. Periods, offsets and slacks are all in the same unit as the delays.
pub fn Network.timetable_in_steps(self, period: Int, step: Int) -> Timetable
    fails StepProblem | NetworkProblem {
  spec is_step_allowed = step >= 1 and period % step == 0

  claim if succeeds {
    is_step_allowed and @are_earliest_in_steps(period, step, result.offsets)
  }

  claim if succeeds {
    result.slacks.size == @links.size and every number, link in @links {
      result.slacks[number] == spare(link, period, result.offsets)
    }
  }

  // These two refusals come before any other.
  claim if step < 1 { fails :step_below_one(step) }
  claim if step >= 1 and period % step != 0 { fails :period_not_multiple(period, step) }

  // After those, it's too short exactly when it is without a step, and the same loop is named.
  claim (fails :period_too_short(_))
    == (is_step_allowed and any path: List<Size> { @needs_longer(path, period) })
  claim if fails :period_too_short(named) { @timetable(period) fails :period_too_short(named) }

  // Next, no period fits exactly when a loop within one round doesn't fit the step.
  claim (fails :no_period_fits(_))
    == (is_step_allowed
      and not (fails :period_too_short(_))
      and any path: List<Size> { @needs_another_step(path, step) })
  claim if fails :no_period_fits(named) {
    is_loop_of(@links, named) and @needs_another_step(named.links, step)
  }

  // A caller who then gives up on the step misses no timetable.
  claim if fails :no_period_fits(_) {
    every other: Repeating { not @is_met_in_steps(step, other) }
  }

  // The step is only too coarse if no offsets in steps meet the links, and the named loop shows
  // why.
  claim if fails :step_too_coarse(named) {
    is_step_allowed
      and (every other: Offsets { not @are_offsets_in_steps(period, step, other.times) })
      and is_loop_of(@links, named)
      and steps_of(@links, named.links, step) * step > period * span_of(@links, named.links)
  }

  // A caller who goes on lengthening the period gets past that refusal.
  claim if fails :step_too_coarse(named) {
    span_of(@links, named.links) >= 1
      and any longer: Repeating { longer.period > period and @is_met_in_steps(step, longer) }
  }

  // The only other refusal is for an offset or a slack that doesn't fit.
  claim if is_step_allowed and fails {
    (fails :period_too_short(_))
      or (fails :no_period_fits(_))
      or (fails :step_too_coarse(_))
      or (fails :overflow and any exact: Offsets { @is_too_large_in_steps(period, step, exact) })
  }

  check_step(period, step)
  var plan = @schedule_in_steps(period, step)
  if plan.add_all(longest_span: max_span) is some(found) {
    // The step is only to blame if the period isn't too short without it.
    @refuse_if_too_short(period)
    fail @fault_of_step(period, step, plan, found)
  }

  spec exact = Offsets { times: plan.offsets.map(steps => steps.value() * step) }
  proof plan_has_earliest_steps(self, period, step, plan, exact)
  proof offsets_rule_out_too_short(self, period, exact.times)
  proof one_round_fits_step(self, period, step, plan)
  offsets = plan.offsets.map(steps => {
    as_int(steps).checked_mul(step) else fail NetworkProblem.overflow
  })

  @with_slacks(period, offsets)
}

fn check_step(period: Int, step: Int) fails StepProblem {
  if step < 1 { fail :step_below_one(step) }
  if period % step != 0 { fail :period_not_multiple(period, step) }
}

// Returns a schedule that counts in steps, with no link added yet. Events are a whole number of
// steps apart, so a delay takes up all of any step that it begins.
fn Network.schedule_in_steps(self, period: Int, step: Int) -> Schedule {
  proved require step >= 1 and period % step == 0
  claim @is_counted_in_steps(period, step, result) and result.is_earliest()
  claim every is_added in result.is_added { not is_added }

  links = @links.map(link => NetworkLink { ..link, delay: link.delay.ceil_div(step) })
  Schedule(@event_count, links, Pace { delay: period / step, span: 1 })
}

// This runs the same search as `timetable`, so it names the same loop.
fn Network.refuse_if_too_short(self, period: Int) fails NetworkProblem { _ = @schedule_for(period) }

// Given a loop that's too slow in steps, says whether a longer period could help.
fn Network.fault_of_step(
  self,
  period: Int,
  step: Int,
  plan: Schedule,
  take found: Loop,
) -> StepProblem {
  proved require @is_counted_in_steps(period, step, plan) and plan.is_too_slow(found)
  claim (result is :no_period_fits(_)) == any path: List<Size> { @needs_another_step(path, step) }
  claim match result {
    :no_period_fits(named) => @rules_out_every_period(named, step)
    :step_too_coarse(named) => @only_rules_out_period(named, period, step)
    else => false
  }

  // A longer period gives more time to every link but those that stay within a round.
  var one_round = Schedule(@event_count, plan.links, plan.pace)
  if one_round.add_all(longest_span: 0) is some(stuck) {
    proof stuck_loop_rules_out_periods(self, period, step, one_round, stuck)
    return :no_period_fits(stuck)
  }

  proof one_round_fits_step(self, period, step, one_round)
  proof long_period_fits_step(self, period, step, one_round)
  proof slow_loop_rules_out_steps(self, period, step, plan, found)
  :step_too_coarse(found)
}

// With a step, every event happens at a multiple of it in every round, and every link is met.
pub proof fn steps_hold_in_every_round(network: Network, period: Int, step: Int, round: Int) {
  claim if network.timetable_in_steps(period, step) returns timetable {
    step >= 1 and every offset in timetable.offsets { (offset + round * period) % step == 0 }
  }

  claim if network.timetable_in_steps(period, step) returns timetable {
    every link in network.links {
      timetable.offsets[link.to] + round * period
        >= timetable.offsets[link.from] + (round - link.span) * period + link.delay
    }
  }
}

// A step of 1 gives the same timetable as no step, or the same refusal.
pub proof fn step_of_one_changes_nothing(network: Network, period: Int) {
  claim if network.timetable(period) returns plain
      and network.timetable_in_steps(period, 1) returns stepped {
    stepped == plain
  }

  claim if network.timetable(period) fails plain
      and network.timetable_in_steps(period, 1) fails stepped {
    stepped is NetworkProblem(problem) and problem == plain
  }

  // Neither is refused unless the other is.
  claim if network.timetable(period) returns _ and network.timetable_in_steps(period, 1) fails _ {
    false
  }

  claim if network.timetable(period) fails _ and network.timetable_in_steps(period, 1) returns _ {
    false
  }
}

spec fn Network.are_offsets_in_steps(self, period: Int, step: Int, offsets: [Int]) -> Bool {
  step >= 1 and @are_offsets(period, offsets) and every offset in offsets { offset % step == 0 }
}

// A period and offsets of any size, whether or not they fit in Ints.
spec data Repeating { period: Int, offsets: List<Int> }

spec fn Network.is_met_in_steps(self, step: Int, times: Repeating) -> Bool {
  step >= 1
    and times.period % step == 0
    and @are_offsets_in_steps(times.period, step, times.offsets)
}

spec fn Network.are_earliest_in_steps(self, period: Int, step: Int, offsets: [Int]) -> Bool {
  @are_offsets_in_steps(period, step, offsets) and every other: Offsets {
    if @are_offsets_in_steps(period, step, other.times) {
      every event, offset in offsets { offset <= other.times[event] }
    }
  }
}

spec fn Network.is_too_large_in_steps(self, period: Int, step: Int, exact: Offsets) -> Bool {
  @are_earliest_in_steps(period, step, exact.times)
    and ((any offset in exact.times { not fits(offset) })
      or any link in @links { not fits(spare(link, period, exact.times)) })
}

spec fn Network.needs_another_step(self, path: [Size], step: Int) -> Bool {
  is_closed(@links, path) and span_of(@links, path) == 0 and steps_of(@links, path, step) > 0
}

// The number of steps that the path takes, if each delay is rounded up to whole ones.
spec fn steps_of(links: [NetworkLink], path: [Size], step: Int) -> Int {
  path.sum(number => if number < links.size and step >= 1 {
    links[number].delay.ceil_div(step)
  } else {
    0
  })
}
