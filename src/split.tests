import ./coverage { whole_cell }

// Splits by whole cells with these densities.
fn split_by(total: Int, densities: [F64]) -> List<Int> {
  split(total, densities.map(density => SiteWeight { density, cover: whole_cell }))
}

expect split_by(60, [1.0, 2.0, 3.0]) == [10, 20, 30]
expect split_by(0, [1.0, 2.0]) == [0, 0]
expect split_by(1, [1.0, 8.0, 1.0]) == [0, 1, 0]

test "a few are spread evenly over many equal weights" {
  expect split_by(3, List.filled(9, 1.0)) == [0, 1, 0, 0, 1, 0, 0, 1, 0]
}

test "the largest total and weights don't overflow" {
  weight = each(F64(1 << 52), F64(1.0).ldexp(1023))
  expect split_by(Int.max_value(), [weight, weight]) == [1 << 62, (1 << 62) - 1]
}

// A double holds any of these exactly.
type WholeDensity = Int where 1 <= it <= 1 << 52

test "each running total is within a half of the exact one" (
  total: u32,
  weights: List<WholeDensity>,
) {
  if weights.is_empty() { return }

  var whole: i128 = 0, error: i128 = 0
  for weight in weights { whole += weight }
  for i, share in split_by(total, weights.map(weight => F64(weight))) {
    error += whole * share - i128(total) * weights[i]
    expect 2 * error.abs() <= whole
  }
}
