// The exact average of some delays.

// It's kept in lowest terms, so == compares values. The numerator is an i128 because the delays
// around a loop may add up to more than an Int holds.
pub type Fraction { pub readonly numerator: i128, pub readonly denominator: Size }
  where denominator >= 1

Fraction is Equal

Fraction is Shown {
  fn text(self) -> Text {
    if @denominator == 1 { "{@numerator}" } else { "{@numerator}/{@denominator}" }
  }
}

pub fn average(total: i128, count: Size) -> Fraction {
  require count >= 1
  claim result.numerator * count == total * result.denominator

  common = Int(total % count).gcd(count)
  proof cancels(total, count, common)
  Fraction { numerator: total / common, denominator: count / common }
}

pub fn Fraction.is_less_than(self, other: Fraction) -> Bool {
  @numerator * other.denominator < other.numerator * @denominator
}

// Returns the least whole number that isn't below this one. An average of Ints always has one.
pub fn Fraction.rounded_up(self) -> Int {
  claim (result - 1) * @denominator < @numerator <= result * @denominator

  Int(-(-@numerator).floor_div(@denominator))
}

proof fn cancels(total: Int, count: Int, common: Int) {
  require count >= 1, common >= 1, count % common == 0, total % count % common == 0
  claim total / common * count == total * (count / common)

  spec quotient = total / count * (count / common) + total % count / common
  prove total == quotient * common
  prove total / common == quotient
}
