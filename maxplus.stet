// Timing for processes in which each event waits for the slowest of the things before it.
//
// In a Matrix, every link leads one round on. The entry in row `to` and column `from` is the delay
// from event `from` to event `to`. It's none if there's no link between them, which is not the same
// as a delay of 0.
//
// A Network is a list of links, each of which may stay within a round or span many. It has a cycle
// time and latest times as a matrix does, and timetables too.
//
// This file has the Matrix itself. The other calls are in parts/, with their claims, and the lemmas
// for those are in proofs/. The searches that a Network relies on are in network/.

pub module

must not panic
must terminate

part parts/times
part parts/deadlines
part parts/products
part parts/powers
part parts/cycles
part parts/long_run
part parts/networks
part parts/network_cycles
part parts/timetables
part parts/steps
part parts/running
part parts/working_back
part proofs/algebra
part proofs/bounds
part proofs/karp
part proofs/growth
part proofs/networks
part proofs/steps
part proofs/running
part proofs/working_back
part proofs/single_spans

import ./network/whole { Whole, values }
import ./fraction { is_sum_of_ints }
import ./network/loops {
  Pace, are_valid, delay_of, has_no_deadlock, is_closed, is_loop_of, is_slowest, max_span, span_of,
}
import ./network/schedule { Schedule, slowest_loop }
import ./terms {
  Offsets, Rows, Times, all_fit, fits, has_width, is_no_later, is_row_no_later, waits,
}

pub type Fraction = fraction.Fraction

pub type Matrix {
  pub readonly row_count: Size,
  pub readonly column_count: Size,
  rows: List<List<Int?>>,
} where rows.size == row_count and every row in rows { row.size == column_count }

Matrix is Equal

// Event `to` has to wait until `delay` after event `from`.
pub data Link { from: Int, to: Int, delay: Int }

pub type Problem =
  | uneven_row(Size)
  | unknown_event(Int)
  | size_mismatch(Size, Size)
  | not_square
  | overflow

Problem is Shown {
  fn text(self) -> Text {
    match self {
      :uneven_row(row) => "row {row} isn't as long as row 0"
      :unknown_event(event) => "there's no event {event}"
      :size_mismatch(expected, found) => "expected a size of {expected}, but found {found}"
      :not_square => "only a square matrix can be repeated"
      :overflow => "the answer doesn't fit in an Int"
    }
  }
}

// Returns a matrix with no links. Overlaying it on another changes nothing.
pub fn Matrix.unlinked(row_count: Size, column_count: Size) -> Matrix {
  claim result.row_count == row_count and result.column_count == column_count
  claim every to in 0..row_count {
    every from in 0..column_count { result.get(to, from) is none }
  }

  // allow(slow-guard): testing each row's size costs less than making the row.
  Matrix {
    row_count,
    column_count,
    rows: List.filled_by(row_count, _ => List<Int?>.filled(column_count, none)),
  }
}

// Returns the matrix in which each event waits only for itself, with no delay.
pub fn Matrix.identity(event_count: Size) -> Matrix {
  claim result.row_count == event_count and result.column_count == event_count
  claim every to in 0..event_count {
    every from in 0..event_count {
      result.get(to, from) == if to == from { some(0) } else { none }
    }
  }

  var matrix = Matrix.unlinked(event_count, event_count)
  for event in 0..event_count { matrix.set(event, event, 0) }
  matrix
}

// Builds a matrix from a row for each event that waits. It fails if their lengths differ.
pub fn Matrix.from_rows(take rows: List<List<Int?>>) -> Matrix fails Problem {
  claim fails == any row in old rows { row.size != (old rows)[0].size }
  claim if succeeds { result.rows == old rows }
  claim if fails {
    fails :uneven_row(row) and row < (old rows).size and (old rows)[row].size != (old rows)[0].size
  }

  column_count = rows.first()?.size else 0
  if rows.find_where(row => row.size != column_count) is some(row) { fail :uneven_row(row) }
  Matrix { row_count: rows.size, column_count, rows }
}

// Builds a square matrix. If several links join the same two events, the slowest one counts.
pub fn Matrix.from_links(event_count: Size, links: [Link]) -> Matrix fails Problem {
  claim succeeds
    == every link in links { 0 <= link.from < event_count and 0 <= link.to < event_count }
  claim if fails {
    fails :unknown_event(event)
      and not (0 <= event < event_count)
      and any link in links { link.from == event or link.to == event }
  }

  claim if succeeds {
    result.row_count == event_count and result.column_count == event_count
  }

  claim if succeeds {
    every link in links {
      result.get(link.to, link.from) is some(delay) and delay >= link.delay
    }
  }

  claim if succeeds {
    every to in 0..event_count {
      every from in 0..event_count {
        if result.get(to, from) is some(delay) {
          any link in links { link.from == from and link.to == to and link.delay == delay }
        }
      }
    }
  }

  var matrix = Matrix.unlinked(event_count, event_count)
  for link in links {
    if not (0 <= link.from < event_count) { fail :unknown_event(link.from) }
    if not (0 <= link.to < event_count) { fail :unknown_event(link.to) }
    matrix.set(link.to, link.from, slower(matrix.get(link.to, link.from), link.delay))
  }

  matrix
}

// Returns the delay from the column's event to the row's, or none if they aren't linked.
pub fn Matrix.get(self, row: Size, column: Size) -> Int? {
  require row < @row_count, column < @column_count
  claim result == @rows[row][column]

  @rows[row][column]
}

// Replaces one delay. Pass none to remove the link.
pub fn Matrix.set(edit self, row: Size, column: Size, delay: Int?) {
  require row < @row_count, column < @column_count
  claim @row_count == old @row_count and @column_count == old @column_count
  claim every to in 0..@row_count {
    every from in 0..@column_count {
      @get(to, from) == if to == row and from == column { delay } else { (old self).get(to, from) }
    }
  }

  @rows[row][column] = delay
}

pub fn Matrix.to_rows(self) -> List<List<Int?>> {
  claim result == @rows

  @rows
}

// The max-plus sum. Each event waits for the links of both matrices, which must have one shape.
pub fn Matrix.overlay(self, other: Matrix) -> Matrix fails Problem {
  claim succeeds == (@row_count == other.row_count and @column_count == other.column_count)
  claim if fails {
    fails :size_mismatch(expected, found)
      and expected != found
      and ((expected == @row_count and found == other.row_count)
        or (expected == @column_count and found == other.column_count))
  }

  claim if succeeds {
    result.row_count == @row_count and result.column_count == @column_count
  }

  claim if succeeds {
    every to in 0..@row_count {
      every from in 0..@column_count {
        result.get(to, from) == match (@get(to, from), other.get(to, from)) {
          (some(a), some(b)) => some(max(a, b))
          (only, none) => only
          (none, only) => only
        }
      }
    }
  }

  check_size(@row_count, other.row_count)
  check_size(@column_count, other.column_count)
  rows = List.filled_by(@row_count, to => {
    List.filled_by(@column_count, from => slower(@get(to, from), other.get(to, from)))
  })

  Matrix { row_count: @row_count, column_count: @column_count, rows }
}

fn slower(a: Int?, b: Int?) -> Int? {
  first = a else return b
  second = b else return a
  max(first, second)
}

fn check_size(expected: Size, found: Size) fails Problem {
  if found != expected { fail :size_mismatch(expected, found) }
}

// Sums are worked out as i128s, so that only a number that's part of the answer can be too large.
fn narrowed(time: i128?) -> Int? fails Problem {
  exact = time else return none
  Int.of(exact) else fail :overflow
}
