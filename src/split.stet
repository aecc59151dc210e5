// Splits a district's homes by its sites' weights, and rounds the shares. This is the rounding for
// `distribute`, while band_rounding.stet has the one for `count_by_band`.

import ./amount { Amount }
import ./site_weight { SiteWeight, Unit }

// The share is less than 1 from `total * weight / whole`.
pub spec fn is_near_share(share: Int, total: Int, weight: Int, whole: Int) -> Bool {
  -whole < share * whole - total * weight < whole
}

// Gives each weight its exact share, rounded up or down. What one share gains or loses is carried
// to the next, so the roundings are spread evenly along the list. Rounding up the largest
// remainders instead would give 10 homes on 1,000 equal cells to the first 10.
pub fn split(total: Int, weights: [SiteWeight]) -> List<Int> {
  require total >= 0, not weights.is_empty()

  spec whole = weights.sum(weight => weight.value())
  claim result.size == weights.size and result.sum() == total
  claim every share in result { share >= 0 }
  claim every i in 0..weights.size { is_near_share(result[i], total, weights[i].value(), whole) }

  unit = Unit.for_all(weights)
  sum = unit.count_all(weights)
  start = first_carry(total, weights, sum)

  var shares = List<Int>(), carry = copy start
  for done, weight in weights {
    invariant shares.size == done and 0 <= carry.value() < sum.value()
    invariant shares.sum() * whole + carry.value() * unit.value()
      == total * weights[..done].sum(earlier => earlier.value()) + start.value() * unit.value()
    invariant every i in 0..done { is_near_share(shares[i], total, weights[i].value(), whole) }

    count = unit.count(weight)
    prove weight.value() <= whole
    prove 0 < count.value() <= sum.value()
    prove count.value() * total <= sum.value() * Int.max_value()
    (share, rest) = count.times(total).plus(carry).divided_by(sum)
    shares.push(share)
    carry = rest
  }

  shares
}

// Starting at a half rounds each running total to the nearest, with a half going up. With weights
// such as 0.1 and 0.3, a running total that's meant to be a half can be a hair below it. They start
// that much higher, so that they're rounded as 1 and 3 would be. Any start from 0 to 1 is fair.
//
// The start is counted in 2⁻⁵¹ homes, so 1 << 50 is the half. Each weight may be out by 2⁻⁵³ of
// itself, which moves a running total by up to 2⁻⁵² of all the homes. The hair is twice that: one
// unit for each home. It stops at 1 << 49, a quarter of a home, so that the start stays below 1.
fn first_carry(total: Int, weights: [SiteWeight], sum: Amount) -> Amount {
  proved require total >= 0 and sum.value() > 0
  claim 0 <= result.value() < sum.value()

  hair = if weights.any(weight => weight.looks_rounded()) { min(total, 1 << 49) } else { 0 }
  Amount.of(sum.to_big().mul_int((1 << 50) + hair).shr(51))
}
