// Rounds shares of homes to whole homes, by the largest remainders.

// A share counts 2⁻⁶³ homes. That's as fine as lets an i128 hold the largest count.
pub const one_home: i128 = 1 << 63

// The count is less than 1 from the share, so a share that's whole is left as it is.
pub spec fn is_rounding_of(count: Int, share: Int) -> Bool {
  -one_home < count * one_home - share < one_home
}

// Gives each share its whole part, and the homes that are left over to the largest remainders. On a
// tie, the later share goes first. Remainders that differ by no more than `margin` are tied.
pub fn round_shares(homes: Int, shares: [i128], margin: Size) -> List<Int> {
  proved require shares.sum() == homes * one_home and every share in shares { share >= 0 }

  claim result.size == shares.size and result.sum() == homes
  claim every i in 0..shares.size { is_rounding_of(result[i], shares[i]) }

  var counts = shares.map(share => Int(share / one_home))
  left_over = homes - counts.sum()
  if left_over == 0 { return counts }

  remainders = shares.map(share => Int(share % one_home))
  for i, extra in mark_largest(remainders, left_over, margin) { counts[i] += extra }
  counts
}

// Returns 1 for each of the `count` largest remainders, and 0 for the others.
fn mark_largest(remainders: [Int], count: Int, margin: Size) -> List<Int> {
  proved require every remainder in remainders { remainder >= 0 }
  proved require 0 < count <= remainders.count(remainder => remainder > 0)

  claim result.size == remainders.size and result.sum() == count
  claim every i, mark in result { mark == 0 or (mark == 1 and remainders[i] > 0) }

  // Only a tie with the smallest remainder that's marked can matter.
  cutoff = remainders.sorted()[remainders.size - count]
  lowest_tied = max(cutoff - margin, 1)

  var marks = remainders.map(remainder => if remainder - cutoff > margin { 1 } else { 0 })
  var spare = count - marks.sum()
  for i in reverse 0..marks.size {
    if spare > 0 and marks[i] == 0 and remainders[i] >= lowest_tied {
      marks[i] = 1
      spare -= 1
    }
  }

  marks
}
