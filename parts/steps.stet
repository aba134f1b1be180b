// Fits a network to a timetable whose times are all multiples of a step, such as whole minutes.

part of maxplus

// These aren't cases of `NetworkProblem`, since a caller's match on that would have to cover them.
pub type StepProblem =
  | step_below_one(Int)
  // This holds the period, and then the step.
  | period_not_multiple(Int, Int)
  // The loop fits the period, but not once each of its delays is rounded up to whole steps.
  | step_too_coarse(Loop)

StepProblem is Shown {
  fn text(self) -> Text {
    match self {
      :step_below_one(step) => "the step is {step}, which is below 1"
      :period_not_multiple(period, step) =>
        "the period {period} isn't a multiple of the step {step}"
      :step_too_coarse(found) =>
        "links {found.links} through events {found.events} need a finer step, "
          + "or a longer period if they span a round"
    }
  }
}

// Returns the earliest offsets that are multiples of the step, aren't below 0, and meet every link
// in every round. Periods, offsets and slacks are all in the same unit as the delays.
pub fn Network.timetable_in_steps(self, period: Int, step: Int) -> Timetable
    fails StepProblem | NetworkProblem {
  if step < 1 { fail :step_below_one(step) }
  if period % step != 0 { fail :period_not_multiple(period, step) }

  // Events are a whole number of steps apart, so a delay takes up all of any step that it begins.
  links = @links.map(link => NetworkLink { ..link, delay: link.delay.ceil_div(step) })
  var plan = Schedule(@event_count, links, loops.Pace { delay: period / step, span: 1 })
  if plan.add_all(longest_span: max_span) is some(found) {
    // The step is only to blame if the period isn't too short without it.
    _ = @timetable(period) catch :overflow {}
    fail :step_too_coarse(found)
  }

  offsets = plan.offsets.map(steps => {
    as_int(steps).checked_mul(step) else fail NetworkProblem.overflow
  })

  slacks = @links.map(link => {
    apart = i128(offsets[link.to]) + i128(link.span) * period - offsets[link.from]
    Int.of(apart - link.delay) else fail NetworkProblem.overflow
  })

  Timetable { offsets, slacks }
}
