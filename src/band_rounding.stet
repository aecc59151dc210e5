// Rounds the bands' shares to whole homes, by the largest remainders. This is the rounding for
// `count_by_band`, while split.stet has the one for `distribute`.

// A share counts 2⁻⁶³ homes. That's as fine as lets an i128 hold the largest count.
pub const one_home: i128 = 1 << 63

// The count is less than 1 from the share, so a share that's whole is left as it is.
pub spec fn is_rounding_of(count: Int, share: Int) -> Bool {
  -one_home < count * one_home - share < one_home
}

// Gives each share its whole part, and the homes that are left over to the largest remainders. On a
// tie, the later share goes first. Remainders that differ by no more than `margin` are tied.
pub fn round_band_shares(homes: Int, shares: [i128], margin: Size) -> List<Int> {
  proved require shares.sum() == homes * one_home and every share in shares { share >= 0 }

  claim result.size == shares.size and result.sum() == homes
  claim every i in 0..shares.size { is_rounding_of(result[i], shares[i]) }

  prove every share in shares { share <= shares.sum() }
  var counts = shares.map(share => Int(share / one_home))
  left_over = homes - counts.sum()
  if left_over == 0 { return counts }

  remainders = shares.map(share => Int(share % one_home))
  proof enough_remainders(shares)
  for i, extra in mark_largest(remainders, left_over, margin) { counts[i] += extra }
  counts
}

// No more homes are left over than there are shares with a remainder.
proof fn enough_remainders(shares: [i128]) {
  require every share in shares { share >= 0 }

  spec rest = shares.sum() - shares.sum(share => share / one_home) * one_home
  claim 0 <= rest <= shares.count(share => share % one_home > 0) * one_home
}

// Returns 1 for each of the `count` largest remainders, and 0 for the others.
fn mark_largest(remainders: [Int], count: Int, margin: Size) -> List<Int> {
  proved require every remainder in remainders { remainder >= 0 }
  proved require 0 < count <= remainders.count(remainder => remainder > 0)

  claim result.size == remainders.size and result.sum() == count
  claim every i, mark in result { mark == 0 or (mark == 1 and remainders[i] > 0) }

  // Only a tie with the smallest remainder that's marked can matter.
  cutoff = nth_largest(remainders, count)
  lowest_tied = max(cutoff - margin, 1)

  var marks = remainders.map(remainder => if remainder - cutoff > margin { 1 } else { 0 })
  var spare = count - marks.sum()
  for i in reverse 0..marks.size {
    invariant marks.size == remainders.size and marks.sum() + spare == count
    invariant 0 <= spare <= remainders[..i].count(r => lowest_tied <= r <= cutoff + margin)

    if spare > 0 and marks[i] == 0 and remainders[i] >= lowest_tied {
      marks[i] = 1
      spare -= 1
    }
  }

  marks
}

fn nth_largest(numbers: [Int], nth: Int) -> Int {
  require 0 < nth <= numbers.size

  claim numbers.count(number => number > result) < nth <= numbers.count(number => number >= result)

  numbers.sorted()[numbers.size - nth]
}
