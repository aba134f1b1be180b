// Why times grow by the cycle time in each round.
//
// proofs/karp.stet gives each event a `lag` that no link can add to by more than the pace allows.
// So by induction on the rounds, no event is ever behind the pace by more than its lag. Around the
// reported loop the lags cancel, so each of its links adds all that it may, and the loop can't
// gain.

part of maxplus

// The times after applying the matrix this many times.
spec fn times_after(rows: [List<Int?>], starts: [Int?], rounds: Int) -> List<Int?> {
  require rounds >= 0, has_width(rows, rows.size), starts.size == rows.size
  claim result.size == rows.size

  if rounds == 0 { return starts }
  before = times_after(rows, starts, rounds - 1)
  rows.map(row => finish(row, before))
}

proof fn power_goes_round_by_round(rows: [List<Int?>], starts: [Int?], rounds: Int) {
  require rounds >= 0, has_width(rows, rows.size), starts.size == rows.size
  claim every to in 0..rows.size {
    finish(repeated(rows, rounds)[to], starts) == times_after(rows, starts, rounds)[to]
  }

  decreases rounds

  if rounds > 1 {
    power_goes_round_by_round(rows, starts, rounds - 1)
    prove every to in 0..rows.size {
      finish(repeated(rows, rounds)[to], starts) == times_after(rows, starts, rounds)[to]
    } by {
      finish_regroups(
        rows[to],
        repeated(rows, rounds - 1),
        starts,
        repeated(rows, rounds)[to],
        times_after(rows, starts, rounds - 1),
      )
    }
  }
}

proof fn stays_within_lag(
  rows: [List<Int?>],
  pace: MatrixPace,
  starts: [Int?],
  last_start: Int,
  rounds: Int,
  event: Int,
) {
  require rounds >= 0, has_width(rows, rows.size), starts.size == rows.size, 0 <= event < rows.size
  require pace.links >= 1, every end in 0..rows.size { keeps_pace(rows, end, pace) }
  require none_above(starts, last_start)
  claim if times_after(rows, starts, rounds)[event] is some(time) {
    (time - last_start) * pace.links <= rounds * pace.delay + lag(rows, pace, event, rows.size - 1)
  }

  decreases rounds

  if rounds == 0 {
    prove longest(rows, 0)[event] == 0
  } else {
    prove every from in 0..rows.size {
      if rows[event][from] is some(delay)
          and times_after(rows, starts, rounds - 1)[from] is some(time) {
        (time + delay - last_start) * pace.links
          <= rounds * pace.delay + lag(rows, pace, event, rows.size - 1)
      }
    } by {
      stays_within_lag(rows, pace, starts, last_start, rounds - 1, from)
      if rows[event][from] is some(delay) { link_keeps_pace(rows, pace, from, event, delay) }
    }
  }
}

// The reported loop can't gain on the pace.

proof fn loop_stays_on_pace(
  rows: [List<Int?>],
  cycle: Cycle,
  starts: [Int?],
  first_start: Int,
  longest_delay: Int,
  rounds: Int,
) {
  spec pace = pace_of(cycle)

  require is_cycle_of(rows, cycle), every end in 0..rows.size { keeps_pace(rows, end, pace) }
  require rounds >= 0, starts.size == rows.size, all_start_from(starts, cycle.events, first_start)
  require every row in rows { none_above(row, longest_delay) }

  claim every event in cycle.events {
    times_after(rows, starts, rounds)[event] is some(time)
      and (time - first_start) * pace.links
        >= rounds * pace.delay - leeway(rows.size, longest_delay, pace)
  }

  claim any event in cycle.events {
    times_after(rows, starts, rounds)[event] is some(time)
      and (time - first_start) * pace.links >= rounds * pace.delay
  }

  spec peak = most_lagging(rows, pace, cycle.events)
  spec top = lag(rows, pace, cycle.events[peak], rows.size - 1)
  loop_is_no_slower_than_its_links(rows, cycle, longest_delay)
  lag_is_within_leeway(rows, pace, longest_delay, cycle.events[peak])
  keeps_its_lag(rows, pace, cycle.events, starts, first_start, top, rounds, peak)
  prove every at in 0..cycle.events.size {
    times_after(rows, starts, rounds)[cycle.events[at]] is some(time)
      and (time - first_start) * pace.links >= rounds * pace.delay - top
  } by {
    keeps_its_lag(rows, pace, cycle.events, starts, first_start, top, rounds, at)
    prove longest(rows, 0)[cycle.events[at]] == 0
  }
}

// The position of the event with the greatest lag.
spec fn most_lagging(rows: [List<Int?>], pace: MatrixPace, events: [Size]) -> Int {
  require has_width(rows, rows.size), events.size >= 1, every event in events { event < rows.size }
  claim 0 <= result < events.size
  claim every event in events {
    lag(rows, pace, event, rows.size - 1) <= lag(rows, pace, events[result], rows.size - 1)
  }

  last = events.size - 1
  if last == 0 { return 0 }
  other = most_lagging(rows, pace, events[..last])
  is_greater =
    lag(rows, pace, events[last], rows.size - 1) > lag(rows, pace, events[other], rows.size - 1)
  if is_greater { last } else { other }
}

proof fn keeps_its_lag(
  rows: [List<Int?>],
  pace: MatrixPace,
  events: [Size],
  starts: [Int?],
  first_start: Int,
  top: Int,
  rounds: Int,
  at: Int,
) {
  require sets_pace(rows, events, pace), rounds >= 0, 0 <= at < events.size
  require starts.size == rows.size, all_start_from(starts, events, first_start)
  require every event in events { lag(rows, pace, event, rows.size - 1) <= top }
  claim times_after(rows, starts, rounds)[events[at]] is some(time)
    and (time - first_start) * pace.links
      >= rounds * pace.delay + lag(rows, pace, events[at], rows.size - 1) - top
  decreases rounds

  if rounds > 0 {
    spec previous = if at == 0 { events.size - 1 } else { at - 1 }
    keeps_its_lag(rows, pace, events, starts, first_start, top, rounds - 1, previous)
    loop_link_is_tight(rows, pace, events, previous, at)
    if times_after(rows, starts, rounds - 1)[events[previous]] is some(before)
        and rows[events[at]][events[previous]] is some(delay)
        and times_after(rows, starts, rounds)[events[at]] is some(time) {
      mul_monotonic(before + delay, time, pace.links)
    }
  }
}

proof fn loop_link_is_tight(
  rows: [List<Int?>],
  pace: MatrixPace,
  events: [Size],
  previous: Int,
  at: Int,
) {
  require sets_pace(rows, events, pace), 0 <= previous < events.size
  require at == if previous == events.size - 1 { 0 } else { previous + 1 }
  claim rows[events[at]][events[previous]] is some(delay)
    and lag(rows, pace, events[previous], rows.size - 1) + delay * pace.links - pace.delay
      >= lag(rows, pace, events[at], rows.size - 1)

  spec route = events + [events[0]]
  route_splits(rows, route, previous + 1)
  route_keeps_pace(rows, pace, route[..=previous])
  route_keeps_pace(rows, pace, route[previous + 1..])
}

// The pace is this loop's average delay, and every event keeps it.
spec fn sets_pace(rows: [List<Int?>], events: [Size], pace: MatrixPace) -> Bool {
  is_loop(rows, events)
    and pace.links >= 1
    and pace.delay * events.size == loop_delay(rows, events) * pace.links
    and every end in 0..rows.size { keeps_pace(rows, end, pace) }
}

// How large a lag can be.

proof fn lag_is_within_leeway(
  rows: [List<Int?>],
  pace: MatrixPace,
  longest_delay: Int,
  event: Int,
) {
  require has_width(rows, rows.size), 0 <= event < rows.size
  require every row in rows { none_above(row, longest_delay) }
  require pace.links >= 1, pace.delay <= longest_delay * pace.links
  claim lag(rows, pace, event, rows.size - 1) <= leeway(rows.size, longest_delay, pace)

  prove every length in 0..rows.size {
    if longest(rows, length)[event] is some(total) {
      total * pace.links - pace.delay * length <= leeway(rows.size, longest_delay, pace)
    }
  } by {
    longest_is_bounded(rows, longest_delay, length)
  }
}

proof fn longest_is_bounded(rows: [List<Int?>], longest_delay: Int, length: Int) {
  require has_width(rows, rows.size),
    length >= 0,
    every row in rows { none_above(row, longest_delay) }
  claim none_above(longest(rows, length), length * longest_delay)
  decreases length

  if length > 0 { longest_is_bounded(rows, longest_delay, length - 1) }
}

proof fn loop_is_no_slower_than_its_links(rows: [List<Int?>], cycle: Cycle, longest_delay: Int) {
  require is_cycle_of(rows, cycle), every row in rows { none_above(row, longest_delay) }
  claim cycle.time.numerator <= longest_delay * cycle.time.denominator

  route_is_bounded(rows, cycle.events + [cycle.events[0]], longest_delay)
  mul_monotonic(
    loop_delay(rows, cycle.events),
    cycle.events.size * longest_delay,
    cycle.time.denominator,
  )
}

proof fn route_is_bounded(rows: [List<Int?>], route: [Size], longest_delay: Int) {
  require is_route(rows, route), every row in rows { none_above(row, longest_delay) }
  claim route_delay(rows, route) <= (route.size - 1) * longest_delay
  decreases route.size

  if route.size > 1 {
    route_is_bounded(rows, route[..route.size - 1], longest_delay)
  }
}

// With no loop, there's no route of n links, and an event only happens at the end of a route.

proof fn runs_out(rows: [List<Int?>], starts: [Int?], rounds: Int, event: Int) {
  require has_width(rows, rows.size), starts.size == rows.size, 0 <= event < rows.size <= rounds
  require every end in 0..rows.size { longest(rows, rows.size)[end] is none }
  claim times_after(rows, starts, rounds)[event] is none

  needs_a_route(rows, starts, rounds, rows.size, event)
}

proof fn needs_a_route(rows: [List<Int?>], starts: [Int?], rounds: Int, length: Int, event: Int) {
  require has_width(rows, rows.size), starts.size == rows.size, 0 <= event < rows.size
  require 0 <= length <= rounds
  claim if longest(rows, length)[event] is none { times_after(rows, starts, rounds)[event] is none }
  decreases length

  if length > 0 {
    prove every from in 0..rows.size {
      if longest(rows, length - 1)[from] is none {
        times_after(rows, starts, rounds - 1)[from] is none
      }
    } by {
      needs_a_route(rows, starts, rounds - 1, length - 1, from)
    }
  }
}
