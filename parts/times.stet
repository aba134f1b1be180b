// Runs a round forward from its start times.

part of maxplus

// The max-plus product with a vector. Given a start for each column's event, returns when each
// row's event happens. A start of none holds nothing up, and an event gets none if nothing that it
// waits for has a start.
pub fn Matrix.apply(self, starts: [Int?]) -> List<Int?> fails Problem {
  claim succeeds
    == (starts.size == @column_count and every row in @rows { fits(finish(row, starts)) })
  claim if fails { (fails :overflow) == (starts.size == @column_count) }
  claim if starts.size != @column_count {
    fails :size_mismatch(expected, found) and expected == @column_count and found == starts.size
  }

  claim if succeeds {
    result.size == @row_count
      and every to in 0..@row_count { result[to] == finish(@rows[to], starts) }
  }

  check_size(@column_count, starts.size)
  @rows.map(row => narrowed(wide_finish(row, starts)))
}

fn wide_finish(delays: [Int?], starts: [Int?]) -> i128? {
  require delays.size == starts.size
  claim result == finish(delays, starts)

  var slowest: i128? = none
  for from, link in delays {
    invariant slowest == finish(delays[..from], starts)

    if link is some(delay) and starts[from] is some(start) {
      arrival = i128(start) + delay
      slowest = max(slowest else arrival, arrival)
    }
  }

  slowest
}

// When an event happens, given its delay after each other event, and when those start.
spec fn finish(delays: [Int?], starts: [Int?]) -> Int? {
  require delays.size <= starts.size

  // It waits for every link.
  claim every from in 0..delays.size {
    if delays[from] is some(delay) and starts[from] is some(start) {
      result is some(time) and start + delay <= time
    }
  }

  // It waits for nothing else.
  claim if result is some(time) {
    any from in 0..delays.size {
      delays[from] is some(delay) and starts[from] is some(start) and start + delay == time
    }
  }

  if delays.size == 0 { return none }
  last = delays.size - 1
  others = finish(delays[..last], starts)
  delay = delays[last] else return others
  start = starts[last] else return others
  max(others else (start + delay), start + delay)
}
