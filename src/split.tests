expect split(60, [1, 2, 3]) == [10, 20, 30]
expect split(0, [1, 2]) == [0, 0]
expect split(1, [1, 8, 1]) == [0, 1, 0]

test "a few are spread evenly over many equal weights" {
  expect split(3, List.filled(9, 1)) == [0, 1, 0, 0, 1, 0, 0, 1, 0]
}

test "the largest total and weights don't overflow" {
  expect split(Int.max_value(), [1 << 52, 1 << 52]) == [1 << 62, (1 << 62) - 1]
}

test "each running total is within a half of the exact one" (total: u32, weights: List<Weight>) {
  if weights.is_empty() { return }

  var whole: i128 = 0, error: i128 = 0
  for weight in weights { whole += weight }
  for i, share in split(total, weights) {
    error += whole * share - i128(total) * weights[i]
    expect 2 * error.abs() <= whole
  }
}
