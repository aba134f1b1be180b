// Fits a network to a timetable that repeats.

part of maxplus

// An event happens in round k at its offset + k × the period. A link's slack is the time that it
// has to spare.
pub data Timetable { offsets: List<Int>, slacks: List<Int> }

// Returns the earliest offsets, none below 0, that meet every link in every round.
pub fn Network.timetable(self, period: Int) -> Timetable fails NetworkProblem {
  var plan = Schedule(@event_count, @links, loops.Pace { delay: period, span: 1 })
  if plan.add_all(longest_span: max_span) is some(found) { fail :period_too_short(found) }

  Timetable {
    offsets: plan.offsets.map(as_int),
    slacks: List.filled_by(@links.size, number => as_int(plan.slack(number))),
  }
}
