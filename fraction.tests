expect "{average(14, 4)} {average(-14, 4)} {average(6, 3)} {average(0, 5)}" == "7/2 -7/2 2 0"
expect average(7, 2).rounded_up() == 4 and average(-7, 2).rounded_up() == -3
expect average(6, 2).rounded_up() == 3

test "equal averages are equal fractions" (total: Int, count: u8, scale: u8) {
  size = Int(count) + 1
  factor = Int(scale) + 1
  expect average(i128(total) * factor, size * factor) == average(total, size)
}

test "fractions that a float would confuse are told apart" {
  most = i128(Int.max_value())
  lower = average(most * 2 - 1, 2)
  higher = average(most * 3 - 1, 3)
  expect lower.is_less_than(higher) and not higher.is_less_than(lower)
  expect not lower.is_less_than(lower)
  expect higher.rounded_up() == Int.max_value()
}

test "small averages are == exactly when they have the same value, and < when theirs is lower" {
  for a in -12..=12 {
    for b in 1..=12 {
      for c in -12..=12 {
        for d in 1..=12 {
          expect (average(a, b) == average(c, d)) == (a * d == c * b)
          expect average(a, b).is_less_than(average(c, d)) == (a * d < c * b)
        }
      }
    }
  }
}

test "the largest fractions can be compared and rounded" {
  count = Size.largest()
  whole = each(Int.max_value(), Int.min_value() + 1)
  lower = average(i128(whole) * (count - 1) - 1, count - 1)
  higher = average(i128(whole) * count - 1, count)
  expect lower.is_less_than(higher) and not higher.is_less_than(lower)
  expect lower.rounded_up() == whole and higher.rounded_up() == whole
}

test "a fraction's text reads back as the same number" (total: Int, count: u8) {
  size = Int(count) + 1
  text = "{average(total, size)}"
  (top, bottom) = text.cut('/')
  numerator = top.to_int() else panic("not a number: {text}")
  denominator = (bottom else "1").to_int() else panic("not a number: {text}")
  expect i128(numerator) * size == i128(total) * denominator
  expect bottom != "1"
}
