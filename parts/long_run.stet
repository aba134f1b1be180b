// What the cycle time means: each round adds that much, give or take a leeway that doesn't grow.
//
// The times here are multiplied by the cycle time's denominator, so that they're whole numbers.

part of maxplus

// If nothing starts after `last_start`, then no event is ever later than
// last_start + rounds * cycle time + leeway.
pub proof fn no_event_falls_behind(
  matrix: Matrix,
  starts: [Int?],
  rounds: Rounds,
  last_start: Int,
  longest_delay: Int,
) {
  require none_above(starts, last_start),
    every row in matrix.rows { none_above(row, longest_delay) }
  claim if matrix.critical_cycle() returns some(cycle)
      and matrix.power(rounds) returns all_rounds
      and all_rounds.apply(starts) returns finishes {
    every entry in finishes {
      if entry is some(time) {
        (time - last_start) * cycle.time.denominator
          <= rounds * cycle.time.numerator + leeway(matrix.row_count, longest_delay, pace_of(cycle))
      }
    }
  }

  if matrix.critical_cycle() returns some(cycle) and starts.size == matrix.row_count {
    power_goes_round_by_round(matrix.rows, starts, rounds)
    loop_is_no_slower_than_its_links(matrix.rows, cycle, longest_delay)
    prove every event in 0..matrix.row_count {
      if times_after(matrix.rows, starts, rounds)[event] is some(time) {
        (time - last_start) * cycle.time.denominator
          <= rounds * cycle.time.numerator + leeway(matrix.row_count, longest_delay, pace_of(cycle))
      }
    } by {
      stays_within_lag(matrix.rows, pace_of(cycle), starts, last_start, rounds, event)
      lag_is_within_leeway(matrix.rows, pace_of(cycle), longest_delay, event)
    }
  }
}

// If every event on the reported loop starts at `first_start` or later, then they all happen in
// every round, and never before first_start + rounds * cycle time - leeway. One of them needs no
// leeway.
pub proof fn the_loop_never_gets_ahead(
  matrix: Matrix,
  starts: [Int?],
  rounds: Rounds,
  first_start: Int,
  longest_delay: Int,
) {
  require every row in matrix.rows { none_above(row, longest_delay) }
  claim if matrix.critical_cycle() returns some(cycle)
      and matrix.power(rounds) returns all_rounds
      and all_rounds.apply(starts) returns finishes
      and all_start_from(starts, cycle.events, first_start) {
    (every event in cycle.events {
      finishes[event] is some(time)
        and (time - first_start) * cycle.time.denominator
          >= rounds * cycle.time.numerator - leeway(matrix.row_count, longest_delay, pace_of(cycle))
    })
      and any event in cycle.events {
        finishes[event] is some(time)
          and (time - first_start) * cycle.time.denominator >= rounds * cycle.time.numerator
      }
  }

  if matrix.critical_cycle() returns some(cycle)
      and starts.size == matrix.row_count
      and all_start_from(starts, cycle.events, first_start) {
    power_goes_round_by_round(matrix.rows, starts, rounds)
    loop_stays_on_pace(matrix.rows, cycle, starts, first_start, longest_delay, rounds)
  }
}

// Without a loop there's no long run. With n events, nothing happens in round n or after it.
pub proof fn without_a_loop_it_stops(matrix: Matrix, starts: [Int?], rounds: Rounds) {
  require rounds >= matrix.row_count
  claim if matrix.critical_cycle() returns none
      and matrix.power(rounds) returns all_rounds
      and all_rounds.apply(starts) returns finishes {
    every entry in finishes { entry is none }
  }

  if matrix.critical_cycle() returns none and starts.size == matrix.row_count {
    power_goes_round_by_round(matrix.rows, starts, rounds)
    prove every event in 0..matrix.row_count {
      times_after(matrix.rows, starts, rounds)[event] is none
    } by {
      runs_out(matrix.rows, starts, rounds, event)
    }
  }
}

// With n events, the leeway is (n - 1) * (longest delay - cycle time).
spec fn leeway(event_count: Int, longest_delay: Int, pace: MatrixPace) -> Int {
  (event_count - 1) * (longest_delay * pace.links - pace.delay)
}

spec fn all_start_from(starts: [Int?], events: [Size], first_start: Int) -> Bool {
  every event in events {
    event < starts.size and starts[event] is some(start) and start >= first_start
  }
}

spec fn none_above(times: [Int?], limit: Int) -> Bool {
  every entry in times {
    if entry is some(time) { time <= limit }
  }
}
