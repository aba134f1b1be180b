import maxplus { Matrix }
import ./helpers { least, most }

test "each event waits for the slowest thing before it" {
  expect Matrix.from_rows([[2, 5], [3, 3]]).apply([1, 0]) == [5, 4]
}

test "an absent link or start holds nothing up" {
  matrix = Matrix.from_rows([[-5, none], [none, none], [-1, 7]])
  expect matrix.apply([0, 100]) == [-5, none, 107]
  expect matrix.apply([0, none]) == [-5, none, -1]
}

test "there has to be a start for each column" {
  expect Matrix.unlinked(1, 2).apply([0]) fails :size_mismatch(2, 1)
}

test "a time is only refused if the answer itself doesn't fit" {
  expect Matrix.from_rows([[most]]).apply([0]) == [most]
  expect Matrix.from_rows([[most]]).apply([1]) fails :overflow
  expect Matrix.from_rows([[least]]).apply([-1]) fails :overflow
  expect Matrix.from_rows([[least, 2]]).apply([-1, 3]) == [5]
}
