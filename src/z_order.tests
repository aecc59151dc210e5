test "the z order interleaves the bits" (row: Index, column: Index) {
  var expected = 0
  for bit in reverse 0..30 {
    expected = expected * 4 + (row >> bit) % 2 * 2 + (column >> bit) % 2
  }

  expect z_order(row, column) == expected
}
