// Splits a whole number by weights.

import ./weight { Weight }

// Gives each weight its exact share, rounded up or down. What one share gains or loses is carried
// to the next, so the roundings are spread evenly along the list. Rounding up the largest
// remainders instead would give 10 homes on 1,000 equal cells to the first 10.
pub fn split(total: Int, weights: [Weight]) -> List<Int> {
  require total >= 0, not weights.is_empty()

  spec whole = weights.sum()
  claim result.size == weights.size and result.sum() == total
  claim every share in result { share >= 0 }

  // Each share is less than 1 away from the exact one.
  claim every i in 0..weights.size { -whole < result[i] * whole - total * weights[i] < whole }

  var sum: i128 = 0
  for weight in weights { sum += weight }

  // Starting at a half rounds each running total to the nearest.
  var shares = List<Int>(), carry = sum / 2
  for done, weight in weights {
    invariant shares.size == done and 0 <= carry < sum
    invariant shares.sum() * sum + carry == total * weights[..done].sum() + sum / 2
    invariant every i in 0..done { -sum < shares[i] * sum - total * weights[i] < sum }

    due = i128(total) * weight + carry
    shares.push(Int(due / sum))
    carry = due % sum
  }

  shares
}
