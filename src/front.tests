test "each edge is found in its slot, as others come, go and pass it" {
  var front = Front(6)
  front.replace(0, 0, [3, 0, 4])
  front.swap(1)
  front.replace(0, 1, [5, 1])
  front.put(2, 2)

  expect front.order == [5, 1, 2, 0]
  expect List.filled_by(6, edge => front.slot_of(edge)) == [3, 1, 2, none, none, 0]
}
