// Whole numbers of any size, which cost no allocation while they fit an i128.

import big { Integer }

pub type Amount = small(i128) | large(Integer)

// An i128 is its high word times this, plus its low word.
const word_base: i128 = 1 << 64

type Natural = Int where it >= 0

pub spec fn Amount.value(self) -> Int {
  match self {
    :small(number) => number
    :large(number) => number.value()
  }
}

pub fn Amount.of(take number: Integer) -> Amount {
  claim result.value() == (old number).value()

  if number.to_i128() is some(narrow) { :small(narrow) } else { :large(number) }
}

pub fn Amount.to_big(self) -> Integer {
  claim result.value() == @value()

  match self {
    :small(number) => Integer.from_i128(number)
    :large(number) => number
  }
}

pub inline fn Amount.plus(self, other: Amount) -> Amount {
  claim result.value() == @value() + other.value()

  if self is :small(a) and other is :small(b) and a.checked_add(b) is some(sum) {
    return :small(sum)
  }

  :large(@to_big().add(other.to_big()))
}

pub inline fn Amount.times(self, factor: Natural) -> Amount {
  claim result.value() == @value() * factor

  // Multiplying each word is several times as fast as checked_mul.
  if self is :small(a) and a >= 0 {
    (high, low) = (a / word_base * factor, a % word_base * factor)
    if high < 1 << 63 and (high * word_base).checked_add(low) is some(product) {
      return :small(product)
    }
  }

  :large(@to_big().mul_int(factor))
}

pub inline fn Amount.is_above(self, other: Amount) -> Bool {
  claim result == (@value() > other.value())

  if self is :small(a) and other is :small(b) { return a > b }
  @to_big().compare(other.to_big()) > 0
}

// Returns the quotient, which has to fit an Int, and the remainder.
pub inline fn Amount.divided_by(self, divisor: Amount) -> (Int, Amount) {
  proved require 0 <= @value() < (Int.max_value() + 1) * divisor.value()

  claim result.0 >= 0 and 0 <= result.1.value() < divisor.value()
  claim result.0 * divisor.value() + result.1.value() == @value()

  if self is :small(a) and divisor is :small(b) {
    // Dividing is slow, and many cells get no home.
    return if a < b { (0, :small(a)) } else { (Int(a / b), :small(a % b)) }
  }

  division = @to_big().div_rem_floor(divisor.to_big()) else never
  (division.quotient.to_int() else never, Amount.of(take division.remainder))
}
