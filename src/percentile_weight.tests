import random

test "whole numbers keep their ratio" {
  scale = Scale.up_to(7e9)
  expect scale.whole(7e9) * 3 == scale.whole(3e9) * 7
}

test "the size of the weights doesn't matter" {
  largest = each(F64.max_value(), 1.0, 2e-323)
  scale = Scale.up_to(largest)
  expect (F64(scale.whole(largest / 4.0)) / F64(scale.whole(largest))).is_near(0.25, 1e-15)
}

expect Scale.up_to(1e300).whole(1e-300) == 1

// The claims about percentiles take the whole weights as given.
test "a weight's ratio to the largest is kept to 15 places, at any size" (seed: u64) {
  var rng = random.new(seed)
  largest = (1.0 + rng.float()).ldexp(rng.below(2097) - 1074)
  weight = largest * rng.float().ldexp(-rng.below(70))
  scale = Scale.up_to(largest)

  expect scale.whole(largest) >= 1 << 51
  expect (F64(scale.whole(weight)) / F64(scale.whole(largest))).is_near(weight / largest, 1e-15)
}
