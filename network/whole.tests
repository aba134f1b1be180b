test "sums beyond an i128 are exact" (a: i128, b: i128, small: Int) {
  edge = Whole.of(each(i128.max_value(), i128.min_value()))
  far = edge.plus(edge).plus(Whole.of(a)).minus(Whole.of(b))
  expect edge.plus(edge).to_int() is none
  expect far.plus(Whole.of(small)).minus(far).to_int() == small
  expect far.plus(Whole.of(small)).is_above(far) == (small > 0)
}

test "scaling rounds down, whatever the size" {
  expect Whole.of(7).scaled(2, 3).to_int() == 4

  top = Whole.of(i128.max_value())
  expect top.scaled(6, 1).scaled(1, 6).minus(top).to_int() == 0
  expect top.scaled(3, 2).minus(top).minus(Whole.of(1 << 126)).to_int() == -1
}
