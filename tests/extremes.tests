// The proofs let a call demand things of its caller, so this checks that none demands too much.

import maxplus { Deadline, Link, Matrix, Rounds }
import ./helpers { Side }

test "any numbers give an answer or an overflow, and never a panic" (
  cells: [[Int?; 5]; 5],
  side: Side,
  times: [Int?; 5],
  deadlines: [Deadline; 5],
  rounds: Rounds,
) {
  matrix = Matrix.from_rows(cells[..side].map(row => copy row[..side]))
  _ = matrix.apply(times[..side]) catch :overflow {}
  _ = matrix.latest_starts(deadlines[..side]) catch :overflow {}
  _ = matrix.then(matrix) catch :overflow {}
  _ = matrix.power(rounds) catch :overflow {}

  cycle = matrix.critical_cycle() else return
  delays = matrix.to_rows().flat_map(row => row.filter_map(link => link))
  expect delays.any(delay => delay <= cycle.time.rounded_up())
  expect delays.any(delay => delay >= cycle.time.rounded_up())
}

test "every call answers for a ring of any size up to 100" {
  for size in 1..=100 {
    links = List.filled_by(size, from => Link { from, to: (from + 1) % size, delay: 3 })
    ring = Matrix.from_links(size, links)
    expect Matrix.from_rows(ring.to_rows()) == ring.overlay(Matrix.unlinked(size, size))
    expect ring.apply(List<Int?>.filled(size, 1)) == List<Int?>.filled(size, 4)
    expect ring.latest_starts(List.filled(size, Deadline.by(4)))
      == List.filled(size, Deadline.by(1))
    expect ring.power(3) == ring.then(ring).then(ring)
    expect ring.critical_cycle() is some(cycle)
      and "{cycle.time}" == "3"
      and cycle.events.size == size
  }
}

test "a matrix with no rows needs no memory for its columns" {
  flat = Matrix.unlinked(0, Size.largest())
  expect flat.column_count == Size.largest() and flat.to_rows().is_empty()
  expect flat.overlay(flat) == flat and flat.then(Matrix.identity(0)) == flat
}
