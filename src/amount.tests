// Numbers on both sides of the largest i128.
fn amount(digits: u64, shift: u8) -> Amount { Amount.of(Integer.from_i128(digits).shl(shift / 2)) }

test "amounts agree with big integers" (x: (u64, u8), y: (u64, u8), factor: u32) {
  (a, b) = (amount(x.0, x.1), amount(y.0, y.1))
  expect a.plus(b).to_big() == a.to_big().add(b.to_big())
  expect a.times(factor).to_big() == a.to_big().mul_int(factor)
  expect a.is_above(b) == (a.to_big().compare(b.to_big()) > 0)

  if b.is_above(a) {
    (quotient, remainder) = b.times(factor).plus(a).divided_by(b)
    expect quotient == factor and remainder.to_big() == a.to_big()
  }
}
