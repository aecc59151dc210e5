fn round_eighths(eighths: [Int]) -> List<Int> {
  round_band_shares(eighths.sum() / 8, eighths.map(count => one_home / 8 * count), 0)
}

expect round_eighths([]) == []
expect round_eighths([16, 0, 8]) == [2, 0, 1]
expect round_eighths([15, 18, 7, 0]) == [2, 2, 1, 0]

test "a tie goes to the later share" {
  expect round_eighths([14, 14, 14, 14]) == [1, 2, 2, 2]
  expect round_eighths([7, 3, 3, 3]) == [1, 0, 0, 1]
}

test "remainders are tied if they're within the margin, and only then" {
  shares = [one_home / 2 + 2, one_home / 2 - 2]
  expect round_band_shares(1, shares, 4) == [0, 1]
  expect round_band_shares(1, shares, 3) == [1, 0]
}

test "the largest count doesn't overflow" {
  half = one_home / 2 * Int.max_value()
  expect round_band_shares(Int.max_value(), [half, half], 0) == [(1 << 62) - 1, 1 << 62]
}

test "it agrees with handing out homes one by one to whichever is owed most" (
  some_eighths: List<u8>,
) {
  var eighths = some_eighths.map(count => Int(count % 24))
  eighths.push((-eighths.sum()).floor_mod(8))

  var expected = List.filled(eighths.size, 0)
  for _ in 0..eighths.sum() / 8 {
    owed = List.filled_by(eighths.size, i => eighths[i] - 8 * expected[i])
    most = owed.max()
    expected[owed.find_last_where(amount => amount == most) else panic("there's a share")] += 1
  }

  expect round_eighths(eighths) == expected
}
