test "whole numbers keep their ratio" {
  scale = Scale.up_to(7e9)
  expect scale.whole(7e9) * 3 == scale.whole(3e9) * 7
}

test "the size of the weights doesn't matter" {
  largest = each(F64.max_value(), 1.0, 2e-323)
  scale = Scale.up_to(largest)
  expect (F64(scale.whole(largest / 4.0)) / F64(scale.whole(largest))).is_near(0.25, 1e-15)
}

expect Scale.up_to(1e300).whole(1e-300) == 1
