// Why `average` gives lowest terms, why a number has only one such form, and how fractions compare.

part of fraction

proof fn cancels(total: Int, count: Int, common: Int) {
  require count >= 1, common >= 1, count % common == 0, total % count % common == 0
  claim total / common * common == total
  claim total / common * count == total * (count / common)

  spec quotient = total / count * (count / common) + total % count / common
  prove total == quotient * common
}

// A factor that was left would make a common divisor that's greater than the greatest.
proof fn nothing_else_cancels(total: Int, count: Int, common: Int) {
  require count >= 1, common >= 1, count % common == 0, total % count % common == 0
  require every divisor in 1..=count {
    if total % count % divisor == 0 and count % divisor == 0 { common % divisor == 0 }
  }

  claim is_in_lowest_terms(total / common, count / common)

  cancels(total, count, common)
  prove every factor in 2..=count / common {
    total / common % factor != 0 or count / common % factor != 0
  } by {
    if total / common % factor == 0 and count / common % factor == 0 {
      spec divisor = common * factor
      spec top = total / common / factor
      spec bottom = count / common / factor
      prove total % count == (top - total / count * bottom) * divisor
      multiple_divides(count, bottom, divisor)

      // So it divides `common`, though it's greater, which can't be.
      prove common % divisor == 0 and common < divisor
    }
  }
}

// This is Euclid's algorithm. If c/d is a/b with a smaller denominator, then either d divides b,
// and the quotient cancels, or the remainder is a smaller denominator still.
proof fn no_smaller_denominator(a: Int, b: Int, c: Int, d: Int) {
  require b >= 1, d >= 1, a * d == c * b, is_in_lowest_terms(a, b)
  claim b <= d
  decreases d

  spec quotient = b / d
  if d < b and b % d == 0 {
    multiple_divides(a, c, quotient)
  } else if d < b {
    no_smaller_denominator(a, b, a - c * quotient, b % d)
  }
}

proof fn multiple_divides(multiple: Int, times: Int, divisor: Int) {
  require divisor >= 1, multiple == times * divisor
  claim multiple % divisor == 0
}

proof fn whole_parts_decide(a: Fraction, b: Fraction, a_whole: Int, b_whole: Int) {
  require a.numerator < (a_whole + 1) * a.denominator, b_whole * b.denominator <= b.numerator
  claim if a_whole < b_whole { a.numerator * b.denominator < b.numerator * a.denominator }

  if a_whole < b_whole { mul_monotonic(a_whole + 1, b_whole, a.denominator) }
}
