// Works backward from deadlines to the latest starts that meet them.

part of maxplus

// The latest that an event may happen. This isn't an `Int?`, because none stands for "before any
// time" everywhere else, and a missing deadline is after any time.
pub type Deadline = by(Int) | any_time

Deadline is Shown {
  fn text(self) -> Text {
    match self {
      :by(time) => "by {time}"
      :any_time => "at any time"
    }
  }
}

// Returns the time, or none if any time will do. That's the form in which `apply` takes a start.
pub fn Deadline.time(self) -> Int? {
  claim result == time_of(self)

  if self is :by(time) { time } else { none }
}

// Divides deadlines by the matrix. Given a deadline for each row's event, returns the latest start
// of each column's event, which can serve as a deadline for the stage before. An event that no
// deadline depends on can start at any time.
pub fn Matrix.latest_starts(self, deadlines: [Deadline]) -> List<Deadline> fails Problem {
  claim succeeds
    == (deadlines.size == @row_count
      and every from in 0..@column_count { fits(latest(self, deadlines, from)) })
  claim if fails { (fails :overflow) == (deadlines.size == @row_count) }
  claim if deadlines.size != @row_count {
    fails :size_mismatch(expected, found) and expected == @row_count and found == deadlines.size
  }

  claim if succeeds {
    result.size == @column_count
      and every from in 0..@column_count { time_of(result[from]) == latest(self, deadlines, from) }
  }

  check_size(@row_count, deadlines.size)
  var starts = List<Deadline>()
  for from in 0..@column_count {
    starts.push(
      if narrowed(@wide_latest(deadlines, from)) is some(time) { :by(time) } else { :any_time }
    )
  }

  starts
}

fn Matrix.wide_latest(self, deadlines: [Deadline], from: Size) -> i128? {
  require deadlines.size == @row_count, from < @column_count
  claim result == latest(self, deadlines, from)

  var tightest: i128? = none
  for to, deadline in deadlines {
    invariant tightest == latest(self, deadlines[..to], from)

    if deadline is :by(due) and @get(to, from) is some(delay) {
      start = i128(due) - delay
      tightest = min(tightest else start, start)
    }
  }

  tightest
}

// Starts meet every deadline exactly when none of them is after its latest time. So starting at the
// latest times is safe, and starting one constrained event later isn't, whatever the others do.
pub proof fn latest_starts_are_exact(matrix: Matrix, deadlines: [Deadline], starts: [Int?]) {
  claim if matrix.latest_starts(deadlines) returns latest_times
      and matrix.apply(starts) returns finishes {
    (every to, time in finishes { is_on_time(time, deadlines[to]) })
      == (every from, time in starts { is_on_time(time, latest_times[from]) })
  }
}

// The same holds of the exact finishes, so also where `apply` would refuse one as too large.
pub proof fn latest_starts_are_exact_despite_overflow(
  matrix: Matrix,
  deadlines: [Deadline],
  starts: [Int?],
) {
  require starts.size == matrix.column_count
  claim if matrix.latest_starts(deadlines) returns latest_times {
    (every to, row in matrix.rows { is_on_time(finish(row, starts), deadlines[to]) })
      == (every from, time in starts { is_on_time(time, latest_times[from]) })
  }
}

spec fn is_on_time(time: Int?, deadline: Deadline) -> Bool {
  if time is some(actual) and deadline is :by(due) { actual <= due } else { true }
}

spec fn time_of(deadline: Deadline) -> Int? {
  if deadline is :by(due) { due } else { none }
}

// The latest start of an event, or none if no deadline depends on it.
spec fn latest(matrix: Matrix, deadlines: [Deadline], from: Int) -> Int? {
  require deadlines.size <= matrix.row_count, 0 <= from < matrix.column_count

  // It leaves time for every link.
  claim every to in 0..deadlines.size {
    if deadlines[to] is :by(due) and matrix.rows[to][from] is some(delay) {
      result is some(start) and start + delay <= due
    }
  }

  // Some link has no time to spare.
  claim if result is some(start) {
    any to in 0..deadlines.size {
      deadlines[to] is :by(due) and matrix.rows[to][from] is some(delay) and start + delay == due
    }
  }

  if deadlines.size == 0 { return none }
  last = deadlines.size - 1
  others = latest(matrix, deadlines[..last], from)
  :by(due) = deadlines[last] else return others
  delay = matrix.rows[last][from] else return others
  min(others else (due - delay), due - delay)
}
