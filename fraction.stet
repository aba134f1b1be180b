// The exact average of some delays.

part proofs/fractions

// It's kept in lowest terms, so == compares values. The numerator is an i128 because the delays
// around a loop may add up to more than an Int holds.
pub type Fraction { pub readonly numerator: i128, pub readonly denominator: Size }
  where denominator >= 1
  claim is_in_lowest_terms(@numerator, @denominator)
  claim is_sum_of_ints(@numerator, @denominator)

Fraction is Equal

Fraction is Shown {
  fn text(self) -> Text {
    if @denominator == 1 { "{@numerator}" } else { "{@numerator}/{@denominator}" }
  }
}

pub fn average(total: i128, count: Size) -> Fraction {
  // `must not panic` proves this at each call. As a `proved require`, it fails test/importer.sh.
  require count >= 1, i128(Int.min_value()) * count <= total <= i128(Int.max_value()) * count
  claim result.numerator * count == total * result.denominator

  common = Int(total % count).gcd(count)
  proof cancels(total, count, common)
  proof nothing_else_cancels(total, count, common)
  Fraction { numerator: total / common, denominator: count / common }
}

pub fn Fraction.is_less_than(self, other: Fraction) -> Bool {
  claim result == (@numerator * other.denominator < other.numerator * @denominator)

  // Those products may not fit in an i128, so only what's left over from the whole parts is
  // multiplied.
  whole = @numerator.floor_div(@denominator)
  other_whole = other.numerator.floor_div(other.denominator)
  proof whole_parts_decide(self, other, whole, other_whole)
  proof whole_parts_decide(other, self, other_whole, whole)
  if whole != other_whole { return whole < other_whole }

  rest = @numerator.floor_mod(@denominator)
  other_rest = other.numerator.floor_mod(other.denominator)
  rest * other.denominator < other_rest * @denominator
}

// Returns the least whole number that isn't below this one. An average of Ints always has one.
pub fn Fraction.rounded_up(self) -> Int {
  claim (result - 1) * @denominator < @numerator <= result * @denominator

  Int(-(-@numerator).floor_div(@denominator))
}

// Two fractions are == exactly when they're the same number.
pub proof fn equal_means_same_value(a: Fraction, b: Fraction) {
  claim (a == b) == (a.numerator * b.denominator == b.numerator * a.denominator)

  if a.numerator * b.denominator == b.numerator * a.denominator {
    no_smaller_denominator(a.numerator, a.denominator, b.numerator, b.denominator)
    no_smaller_denominator(b.numerator, b.denominator, a.numerator, a.denominator)
  }
}

spec fn is_in_lowest_terms(numerator: Int, denominator: Int) -> Bool {
  every factor in 2..=denominator { numerator % factor != 0 or denominator % factor != 0 }
}

// The total is in the range that this many Ints can add up to.
pub spec fn is_sum_of_ints(total: Int, count: Int) -> Bool {
  Int.min_value() * count <= total <= Int.max_value() * count
}
