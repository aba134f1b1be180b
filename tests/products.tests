import maxplus { Matrix }
import ./helpers { Cells, Side, Small, least, matrix_of, most }

test "a chain takes the slowest route through both stages" {
  cut = Matrix.from_rows([[2], [5]])
  join = Matrix.from_rows([[7, 1], [none, 3], [none, none]])
  expect cut.then(join).to_rows() == [[9], [8], [none]]
}

test "the order of the stages matters" {
  a = Matrix.from_rows([[none, 1], [none, none]])
  b = Matrix.from_rows([[none, none], [2, none]])
  expect a.then(b).to_rows() == [[none, none], [none, 3]]
  expect b.then(a).to_rows() == [[3, none], [none, none]]
}

test "the next stage needs a column for each row" {
  expect Matrix.unlinked(2, 3).then(Matrix.unlinked(2, 3)) fails :size_mismatch(2, 3)
}

test "a chain is only refused if the answer itself doesn't fit" {
  expect Matrix.from_rows([[most]]).then(Matrix.from_rows([[1]])) fails :overflow
  expect Matrix.from_rows([[least]]).then(Matrix.from_rows([[-1]])) fails :overflow
  expect Matrix.from_rows([[least], [1]]).then(Matrix.from_rows([[least, 1]])).to_rows() == [[2]]
}

test "a chain does what its stages do in turn" (
  cells: [Cells; 2],
  sides: [Side; 3],
  times: [Small?; 5],
) {
  first = matrix_of(cells[0], sides[1], sides[0])
  second = matrix_of(cells[1], sides[2], sides[1])
  starts = times[..sides[0]].map(time => time.map(t => Int(t)))
  expect first.then(second).apply(starts) == second.apply(first.apply(starts))
}

test "chaining distributes over overlays, and the identity changes nothing" (
  cells: [Cells; 3],
  side: Side,
) {
  a = matrix_of(cells[0], side, side)
  b = matrix_of(cells[1], side, side)
  c = matrix_of(cells[2], side, side)
  expect a.then(b.overlay(c)) == a.then(b).overlay(a.then(c))
  expect a.then(Matrix.identity(side)) == a and Matrix.identity(side).then(a) == a
}
