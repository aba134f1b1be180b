test "a row lists what its event waits for" {
  matrix = Matrix.from_rows([[1, none, 0], [none, -4, 5]])
  expect matrix.row_count == 2 and matrix.column_count == 3
  expect matrix.get(1, 2) == 5 and matrix.get(0, 2) == 0 and matrix.get(0, 1) is none
}

test "rows of different lengths are refused" {
  expect Matrix.from_rows([[1, 2], [3, 4], [5]]) fails :uneven_row(2)
}

test "a matrix can be empty" {
  expect Matrix.from_rows([]) == Matrix.unlinked(0, 0)
  expect Matrix.from_rows([[], []]) == Matrix.unlinked(2, 0)
}

test "the identity has no links between different events" {
  expect Matrix.identity(2).to_rows() == [[0, none], [none, 0]]
}

test "the slowest of several links counts, even if all are negative" {
  links = [-7, -2, -5].map(delay => Link { from: 0, to: 1, delay })
  expect Matrix.from_links(2, links).to_rows() == [[none, none], [-2, none]]
}

test "a link to or from an unknown event is refused" {
  event = each(-1, 2)
  link = each(Link { from: event, to: 0, delay: 1 }, Link { from: 0, to: event, delay: 1 })
  expect Matrix.from_links(2, [link]) fails :unknown_event(event)
}

test "a link can be changed or removed" {
  var matrix = Matrix.identity(2)
  matrix.set(0, 1, 9)
  matrix.set(1, 1, none)
  expect matrix.to_rows() == [[0, 9], [none, none]]
}

test "an overlay keeps the slower delay, and an absent link doesn't beat a negative one" {
  a = Matrix.from_rows([[1, none, -3, none]])
  b = Matrix.from_rows([[2, -6, none, none]])
  expect a.overlay(b).to_rows() == [[2, -6, -3, none]]
}

test "only matrices of one shape can be overlaid" {
  expect Matrix.unlinked(2, 3).overlay(Matrix.unlinked(1, 3)) fails :size_mismatch(2, 1)
  expect Matrix.unlinked(2, 3).overlay(Matrix.unlinked(2, 4)) fails :size_mismatch(3, 4)
}

test "a problem says what's wrong" {
  expect "{Problem.uneven_row(2)}" == "row 2 isn't as long as row 0"
  expect "{Problem.unknown_event(-1)}" == "there's no event -1"
  expect "{Problem.size_mismatch(2, 3)}" == "expected a size of 2, but found 3"
  expect "{Problem.not_square}" == "only a square matrix can be repeated"
  expect "{Problem.overflow}" == "the answer doesn't fit in an Int"
}
