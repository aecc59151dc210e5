fn at(percents: [F64], pairs: [(F64, PercentileWeight)]) -> List<F64> {
  items = pairs.map(((value, weight)) => Weighted { value, weight })
  percentiles(items, percents.map(percent => rank_of(percent) else panic("not a percentage")))
}

test "a percentile goes by weight, and isn't interpolated" {
  expect at([100.0, 0.0, 10.0, 10.1, 30.0, 30.1], [(70.0, 7), (-5.0, 1), (60.0, 2)])
    == [70.0, -5.0, -5.0, 60.0, 60.0, 70.0]
}

test "a rank that's reached exactly takes the lower value" {
  cells: List<(F64, PercentileWeight)> = List.filled_by(1000, i => (F64(1000 - i), 1 << 52))
  expect at([0.1, 7.0, 50.0, 99.9], cells) == [1.0, 70.0, 500.0, 999.0]
}

test "the lightest item is still the first or the last" {
  expect at([0.0, 100.0], [(1.0, 1), (2.0, 1 << 52), (3.0, 1)]) == [1.0, 3.0]
}

test "a share is reached if it's short by 10^-12, and not if it's short by more" {
  half = 500_000_000_000
  expect at([50.0], [(1.0, half - 1), (2.0, half + 1)]) == [1.0]
  expect at([50.0], [(1.0, half - 2), (2.0, half + 2)]) == [2.0]
}

expect rank_of(each(-1e-9, 100.000_000_1, F64.nan())) is none

type Small = Int where 1 <= it <= 5

test "it agrees with a list that repeats each value by its weight" (pairs: List<(i8, Small)>) {
  if pairs.is_empty() { return }

  repeated = pairs.flat_map(((value, weight)) => List.filled(weight, value)).sorted()
  expected = List.filled_by(101, p => F64(repeated[max((p * repeated.size).ceil_div(100), 1) - 1]))
  weighted: List<(F64, PercentileWeight)> = pairs.map(((value, weight)) => (F64(value), weight))
  expect at(List.filled_by(101, p => F64(p)), weighted) == expected
}
