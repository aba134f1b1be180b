// The terms for times and tables of times that claims share, about matrices and networks alike. A
// time of none is before any other.

// Each of these wraps one list so that a claim can range over numbers of any size. A claim about
// `every offsets: List<Int>` would only cover those that fit in 64 bits, and so couldn't speak of
// an exact answer that's too large. The Ints in a spec type have no limit.

// A time or none for each event.
pub spec data Times { of: List<Int?> }

// An offset for each event.
pub spec data Offsets { times: List<Int> }

// A row of times for each round.
pub spec data Rows { of: List<List<Int?>> }

pub spec fn fits(time: Int?) -> Bool {
  if time is some(t) { Int.min_value() <= t <= Int.max_value() } else { true }
}

pub spec fn all_fit(rows: [List<Int?>]) -> Bool {
  every row in rows {
    every time in row { fits(time) }
  }
}

pub spec fn has_width(rows: [List<Int?>], width: Int) -> Bool {
  every row in rows { row.size == width }
}

pub spec fn is_no_later(time: Int?, other: Int?) -> Bool {
  if time is some(first) { other is some(second) and first <= second } else { true }
}

pub spec fn is_row_no_later(row: [Int?], other: [Int?]) -> Bool {
  row.size == other.size and every event, time in row { is_no_later(time, other[event]) }
}

// The event at `to` is at least this long after the one at `from`.
pub spec fn waits(from: Int?, delay: Int, to: Int?) -> Bool {
  if from is some(first) { to is some(second) and first + delay <= second } else { true }
}
