// Repeats a round many times, by squaring.

part of maxplus

pub type Rounds = Int where it >= 0

// Returns the matrix for this many rounds in a row. For 0 rounds, that's the identity.
pub fn Matrix.power(self, rounds: Rounds) -> Matrix fails Problem {
  claim succeeds == (@row_count == @column_count and all_fit(repeated(@rows, rounds)))
  claim if fails { (fails :overflow) == (@row_count == @column_count) }
  claim if @row_count != @column_count { fails :not_square }
  claim if succeeds {
    result.column_count == @column_count and result.rows == repeated(@rows, rounds)
  }

  if @row_count != @column_count { fail :not_square }
  if rounds == 0 { return Matrix.identity(@row_count) }
  Matrix.from_wide(@wide_power(rounds), @column_count)
}

// Goes through the bits of `rounds` from the top. Each doubles the rounds done, and a 1 adds one.
fn Matrix.wide_power(self, rounds: Int) -> WideRows {
  require @row_count == @column_count, rounds >= 1
  claim result == repeated(@rows, rounds)

  rows = @widened()
  var power = copy rows
  for bit in reverse 0..63 {
    invariant power == repeated(rows, max(rounds >> bit, 1))

    done = rounds >> (bit + 1)
    if done == 0 { continue }

    // No sum in this product can overflow.
    proof powers_have_room(rows, done)
    proof rounds_add_up(rows, done, done)
    power = wide_product(power, power, rows.size)
    if (rounds >> bit) % 2 == 1 {
      proof powers_have_room(rows, 2 * done)
      power = wide_product(rows, power, rows.size)
    }
  }

  power
}

// A power, worked out one round at a time.
spec fn repeated(rows: [List<Int?>], rounds: Int) -> List<List<Int?>> {
  require rounds >= 0, has_width(rows, rows.size)
  claim result.size == rows.size and has_width(result, rows.size)

  events = range_list(0, rows.size)
  if rounds == 0 {
    return events.map(to => events.map(from => if to == from { some(0) } else { none }))
  }

  if rounds == 1 { return rows }
  product(rows, repeated(rows, rounds - 1), rows.size)
}
