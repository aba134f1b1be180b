import maxplus { Matrix }
import ./helpers { Cells, Side, least, matrix_of, most }

test "a power is that many rounds in a row" (cells: Cells, side: Side) {
  matrix = matrix_of(cells, side, side)
  var expected = Matrix.identity(side)
  for rounds in 0..=12 {
    expect matrix.power(rounds) == expected
    expected = expected.then(matrix)
  }
}

test "a huge number of rounds is quick and exact" {
  relay = Matrix.from_rows([[none, 2], [-1, none]])
  expect relay.power(2_000_000_000_000_000_001).to_rows()
    == [[none, 1_000_000_000_000_000_002], [999_999_999_999_999_999, none]]
  expect Matrix.from_rows([[1]]).power(most).to_rows() == [[most]]
}

test "a power that doesn't fit is refused" {
  expect Matrix.from_rows([[each(most, least)]]).power(each(2, most)) fails :overflow
}

test "a power that fits isn't refused because a smaller one doesn't" {
  relay = Matrix.from_rows([[none, none, -most], [most, none, none], [none, 1, none]])
  expect relay.power(2) fails :overflow
  expect relay.power(3).to_rows() == [[1, none, none], [none, 1, none], [none, none, 1]]
}

test "only a square matrix has powers" {
  expect Matrix.unlinked(2, 3).power(each(0, 1, 2)) fails :not_square
}
