// Whole numbers of any size, which only allocate memory if they outgrow an i128.

import big { Integer }

pub type Whole = small(i128) | large(Integer)

pub const zero: Whole = :small(0)

pub spec fn Whole.value(self) -> Int {
  match self {
    :small(number) => number
    :large(number) => number.value()
  }
}

pub spec fn values(row: List<Whole?>) -> List<Int?> {
  row.map(entry => if entry is some(number) { some(number.value()) } else { none })
}

pub fn Whole.of(number: i128) -> Whole {
  claim result.value() == number

  :small(number)
}

pub fn Whole.to_int(self) -> Int? {
  claim result == if Int.min_value() <= @value() <= Int.max_value() { some(@value()) } else { none }

  if self is :small(number) { Int.of(number) } else { @widened().to_int() }
}

pub inline fn Whole.plus(self, other: Whole) -> Whole {
  claim result.value() == @value() + other.value()

  if self is :small(a) and other is :small(b) and a.checked_add(b) is some(sum) {
    return :small(sum)
  }

  :large(@widened().add(other.widened()))
}

pub inline fn Whole.minus(self, other: Whole) -> Whole {
  claim result.value() == @value() - other.value()

  if self is :small(a) and other is :small(b) and a.checked_sub(b) is some(rest) {
    return :small(rest)
  }

  :large(@widened().sub(other.widened()))
}

pub inline fn Whole.is_above(self, other: Whole) -> Bool {
  claim result == (@value() > other.value())

  if self is :small(a) and other is :small(b) { return a > b }
  @widened().compare(other.widened()) > 0
}

// Multiplies by a fraction, and rounds down. The number mustn't be negative.
pub fn Whole.scaled(self, numerator: Size, denominator: Size) -> Whole {
  require denominator >= 1
  claim if @value() >= 0 {
    result.value() * denominator <= @value() * numerator < (result.value() + 1) * denominator
  }

  // Dividing first keeps the products in an i128. `mul_div` is many times slower once they aren't.
  if self is :small(number) and (number / denominator).checked_mul(numerator) is some(most) {
    return Whole.of(most).plus(Whole.of(number % denominator * numerator / denominator))
  }

  // An Integer's own division is recursive, which `must not panic` rules out.
  product = @widened().mul_int(numerator)
  division = product.magnitude.long_div_rem(big.Nat.from_u64(u64(denominator)))
    else panic("the denominator isn't 0")
  :large(division.quotient.to_integer())
}

fn Whole.widened(self) -> Integer {
  claim result.value() == @value()

  match self {
    :small(number) => Integer.from_i128(number)
    :large(number) => number
  }
}
