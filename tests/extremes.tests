// The claims are about calls that return, so this looks for one that doesn't.

import maxplus { Deadline, Matrix, Rounds }
import ./helpers { Side }

test "any numbers give an answer or an overflow, and never a panic" (
  cells: [[Int?; 5]; 5],
  side: Side,
  times: [Int?; 5],
  deadlines: [Deadline; 5],
  rounds: Rounds,
) {
  matrix = Matrix.from_rows(cells[..side].map(row => copy row[..side]))
  _ = matrix.apply(times[..side]) catch :overflow {}
  _ = matrix.latest_starts(deadlines[..side]) catch :overflow {}
  _ = matrix.then(matrix) catch :overflow {}
  _ = matrix.power(rounds) catch :overflow {}

  cycle = matrix.critical_cycle() else return
  delays = matrix.to_rows().flat_map(row => row.filter_map(link => link))
  expect delays.any(delay => delay <= cycle.time.rounded_up())
  expect delays.any(delay => delay >= cycle.time.rounded_up())
}
