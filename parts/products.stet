// Chains matrices, so that several stages or rounds become one.

part of maxplus

// A matrix's rows, with room for sums that don't fit in an Int.
type WideRows = List<List<i128?>>

// Returns the matrix for this stage followed by the next, which is the product `next ⊗ self`. The
// next stage needs a column for each row of this one.
pub fn Matrix.then(self, next: Matrix) -> Matrix fails Problem {
  claim succeeds
    == (next.column_count == @row_count and all_fit(product(next.rows, @rows, @column_count)))
  claim if fails { (fails :overflow) == (next.column_count == @row_count) }
  claim if next.column_count != @row_count {
    fails :size_mismatch(expected, found) and expected == @row_count and found == next.column_count
  }

  claim if succeeds {
    result.column_count == @column_count and result.rows == product(next.rows, @rows, @column_count)
  }

  check_size(@row_count, next.column_count)
  Matrix.from_wide(wide_product(next.widened(), @widened(), @column_count), @column_count)
}

fn wide_product(left: WideRows, right: WideRows, width: Size) -> WideRows {
  proved require has_width(left, right.size) and has_width(right, width)
  proved require (every row in left { has_room(row) }) and every row in right { has_room(row) }
  claim result == product(left, right, width)

  var rows = WideRows()
  for delays in left { rows.push(wide_product_row(delays, right, width)) }

  rows
}

// This goes through `right` a row at a time, so that an absent link skips a whole row.
fn wide_product_row(delays: [i128?], right: WideRows, width: Size) -> List<i128?> {
  proved require delays.size == right.size and has_width(right, width)
  proved require has_room(delays) and every row in right { has_room(row) }
  claim result.size == width
  claim every from in 0..width { result[from] == finish(delays, column(right, from)) }

  var slowest = List<i128?>.filled(width, none)
  for middle, link in delays {
    if link is some(delay) { wait_for(edit slowest, right[middle], delay) }
  }

  slowest
}

// Holds each time back until `delay` after the matching start.
fn wait_for(edit times: [i128?], starts: [i128?], delay: i128) {
  require times.size == starts.size
  proved require has_room(starts) and is_addable(delay)
  claim every at in 0..times.size { times[at] == held_back((old times)[at], starts[at], delay) }

  for at, entry in starts {
    start = entry else continue
    arrival = start + delay
    times[at] = max(times[at] else arrival, arrival)
  }
}

fn Matrix.widened(self) -> WideRows {
  claim result == @rows

  @rows.map(row => row.map(link => link.map(delay => i128(delay))))
}

fn Matrix.from_wide(wide: WideRows, column_count: Size) -> Matrix fails Problem {
  proved require has_width(wide, column_count)
  claim succeeds == all_fit(wide)
  claim if succeeds { result.rows == wide and result.column_count == column_count }

  // allow(slow-guard): testing each row's size costs less than making the row.
  Matrix { row_count: wide.size, column_count, rows: wide.map(row => row.map(narrowed)) }
}

// The max-plus product, where `width` is the number of columns in `right`.
spec fn product(left: [List<Int?>], right: [List<Int?>], width: Int) -> List<List<Int?>> {
  require width >= 0, has_width(left, right.size), has_width(right, width)
  claim result.size == left.size and has_width(result, width)
  claim every to in 0..left.size {
    every from in 0..width { result[to][from] == finish(left[to], column(right, from)) }
  }

  left.map(delays => range_list(0, width).map(from => finish(delays, column(right, from))))
}

spec fn column(rows: [List<Int?>], from: Int) -> List<Int?> {
  require every row in rows { 0 <= from < row.size }

  rows.map(row => row[from])
}

spec fn held_back(time: Int?, start: Int?, delay: Int) -> Int? {
  if start is some(begun) { max(time else (begun + delay), begun + delay) } else { time }
}
