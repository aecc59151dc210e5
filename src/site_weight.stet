// The weight by which a suitable cell gets its share of the homes. It's kept exactly.
//
// Any rounding can turn a share of exactly 51 into one that may get 50 or 52. Every double is a
// whole number times a power of two, so whole numbers can hold the weights exactly.

import big { Integer, exponents_add, power, power_of_two_is_shift }
import ./amount { Amount }
import ./coverage { Cover }

pub type Density = F64 where 0.0 < it < F64.infinity()

// A land use's weight, as it was given, times a cell's cover.
pub data SiteWeight { density: Density, cover: Cover }

type Digits = Int where 1 <= it < 1 << 53
type Exponent = Int where 0 <= it <= 2046

// The density is its digits times 2^(exponent - 1074).
fn digits_of(density: Density) -> Digits {
  stored = Int(density.bits() & ((1 << 52) - 1))
  if density.bits() >> 52 == 0 { stored } else { stored + (1 << 52) }
}

fn exponent_of(density: Density) -> Exponent { max(Int(density.bits() >> 52) - 1, 0) }

// In units of the smallest double, times a billionth of a cell.
pub spec fn SiteWeight.value(self) -> Int {
  opaque

  claim result > 0

  digits_of(@density) * @cover * power(2, exponent_of(@density))
}

// The weight is too large for a double.
pub fn SiteWeight.overflows(self) -> Bool { @density * F64(@cover) == F64.infinity() }

// The density is a fraction with as many digits as 0.1 or 1/3, and so may only be the nearest to
// what was meant.
//
// Such a fraction uses all 53 bits, and only about one in a million ends in 20 zeros. One that's
// exact, such as 3.5 or 0.0625, ends in many more. So the 20 is only a margin between those two.
pub fn SiteWeight.looks_rounded(self) -> Bool {
  digits_of(@density) % (1 << 20) != 0 and @density != @density.floor()
}

// A power of two to count weights in. In the largest one that they allow, ordinary weights are
// small amounts.
pub type Unit { exponent: Exponent }

pub spec fn Unit.value(self) -> Int {
  claim result > 0

  power(2, @exponent)
}

// The weight is a whole number of this unit.
pub spec fn Unit.measures(self, weight: SiteWeight) -> Bool {
  @exponent <= exponent_of(weight.density)
}

pub fn Unit.for_all(weights: [SiteWeight]) -> Unit {
  claim every weight in weights { result.measures(weight) }

  var exponent: Exponent = 2046
  for weight in weights { exponent = min(exponent, exponent_of(weight.density)) }
  Unit { exponent }
}

pub inline fn Unit.count(self, weight: SiteWeight) -> Amount {
  proved require @measures(weight)
  claim result.value() * @value() == weight.value()

  digits = i128(digits_of(weight.density)) * weight.cover
  shift = exponent_of(weight.density) - @exponent
  proof exponents_add(2, shift, @exponent)
  proof power_of_two_is_shift(min(shift, 44))

  // The digits take up to 83 of an i128's 127 bits.
  if shift > 44 { return :large(Integer.from_i128(digits).shl(shift)) }
  :small(digits << shift)
}

pub fn Unit.count_all(self, weights: [SiteWeight]) -> Amount {
  proved require every weight in weights { @measures(weight) }
  claim result.value() * @value() == weights.sum(weight => weight.value())

  var total: Amount = :small(0)
  for weight in weights { total = total.plus(@count(weight)) }

  total
}

// Returns at least the weight's count divided by 2^dropped, without working that count out. It's
// none if the weight has no digits to drop.
pub fn Unit.count_roughly(self, weight: SiteWeight, dropped: Size) -> i128? {
  claim if result is some(most) { weight.value() <= most * (power(2, dropped) * @value()) }

  digits = i128(digits_of(weight.density)) * weight.cover
  shift = @exponent + dropped - exponent_of(weight.density)
  if shift < 0 { return none }
  most = if shift > 83 { 1 } else { (digits >> shift) + 1 }

  proof large_power_of_two_is_shift(min(shift, 83))
  prove digits <= most * power(2, shift)
  proof exponents_add(2, shift, exponent_of(weight.density))
  proof exponents_add(2, dropped, @exponent)
  most
}

// big's power_of_two_is_shift stops at 2^64, and a weight's digits go up to 2^83.
proof fn large_power_of_two_is_shift(n: Int) {
  require n >= 0
  claim power(2, n) == 1 << n

  if n > 0 { large_power_of_two_is_shift(n - 1) }
}
