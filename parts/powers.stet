// Repeats a round many times, by squaring.

part of maxplus

pub type Rounds = Int where it >= 0

// Returns the matrix for this many rounds in a row. For 0 rounds, that's the identity.
pub fn Matrix.power(self, rounds: Rounds) -> Matrix fails Problem {
  claim succeeds == (@row_count == @column_count and all_fit(repeated(@rows, rounds)))
  claim if succeeds {
    result.column_count == @column_count and result.rows == repeated(@rows, rounds)
  }

  if @row_count != @column_count { fail :not_square }
  if rounds == 0 { return Matrix.identity(@row_count) }
  Matrix.from_wide(wide_power(@widened(), rounds), @column_count)
}

// A route has fewer than 2^63 links of at most 2^63 each, so its delay always fits in an i128.
fn wide_power(rows: WideRows, rounds: Int) -> WideRows {
  require rounds >= 1
  proved require has_width(rows, rows.size)
  claim result == repeated(rows, rounds)
  decreases rounds

  if rounds == 1 { return copy rows }

  // allow(deep-input): every second call halves `rounds`, so there are at most 126.
  if rounds % 2 == 1 {
    return wide_product(rows, wide_power(rows, rounds - 1), rows.size)
  }

  half = wide_power(rows, rounds / 2)
  proof rounds_add_up(rows, rounds / 2, rounds / 2)
  wide_product(half, half, rows.size)
}

// A power, worked out one round at a time.
spec fn repeated(rows: [List<Int?>], rounds: Int) -> List<List<Int?>> {
  require rounds >= 0, has_width(rows, rows.size)
  claim result.size == rows.size and has_width(result, rows.size)

  events = range_list(0, rows.size)
  if rounds == 0 {
    return events.map(to => events.map(from => if to == from { some(0) } else { none }))
  }

  if rounds == 1 { return rows }
  product(rows, repeated(rows, rounds - 1), rows.size)
}
