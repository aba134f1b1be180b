// Works back from a network's deadlines, by running it with its links, rounds and times reversed.
//
// A time t is reversed as −1 − t, and not −t. That takes every Int to an Int, so the run is too
// large exactly when the latest times are.

part of maxplus

// Given a row for each round, with a deadline for each event, returns the latest time of each event
// in each round. An event that no deadline constrains can happen at any time.
pub fn Network.latest_times(self, deadlines: [List<Deadline>]) -> List<List<Deadline>>
    fails NetworkProblem {
  if deadlines.first_where(row => row.size != @event_count) is some(row) {
    fail :size_mismatch(@event_count, row.size)
  }

  times = @reversed().run(deadlines.reversed().map(row => row.map(as_release)))
  times.reversed().map(row => row.map(as_deadline))
}

fn Network.reversed(self) -> Network {
  one_round = @one_round.reversed()
  Network { event_count: @event_count, links: one_round.links, one_round }
}

fn as_release(deadline: Deadline) -> Int? {
  if deadline is :by(due) { -1 - due } else { none }
}

fn as_deadline(time: Int?) -> Deadline {
  if time is some(reversed) { :by(-1 - reversed) } else { :any_time }
}
