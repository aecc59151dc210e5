const hectares = Frame {
  origin: Point { x: 155_000.0, y: 463_000.0 },
  step_x: 100.0,
  step_y: -100.0,
  columns: 4,
  rows: 3,
}

test "a point is measured from the origin, in the direction of the steps" {
  expect hectares.locate(Point { x: 155_250.0, y: 462_990.0 })
    == GridPoint { x: 2_500_000_000, y: 100_000_000 }
  expect hectares.locate(Point { x: 154_900.0, y: 463_100.0 }) == GridPoint { x: -side, y: -side }
}

test "a point on a cell's border stays there, though floats can't hold a tenth" {
  tenths = Frame { ..hectares, origin: Point { x: 0.0, y: 0.0 }, step_x: 0.1, step_y: 0.1 }
  expect tenths.locate(Point { x: 0.3, y: 0.7 }) == GridPoint { x: 3 * side, y: 7 * side }
}

test "a point that floats can tell from a wall stays beside it, even on a fine frame" {
  origin = Point { x: 628_400.0, y: 5_804_100.0 }
  fine = Frame { ..hectares, origin, step_x: 0.05, step_y: -0.05 }
  at = fine.locate(Point { x: 628_400.049_999_99, y: 5_804_099.949_999_99 }) else panic("it's near")
  expect (at.x - (side - 200)).abs() <= 20 and (at.y - (side + 200)).abs() <= 20
}

test "a point that isn't finite, or is too far away, has no place" {
  bad = each(F64.nan(), F64.infinity(), -F64.max_value(), 1.01e11)
  expect hectares.locate(Point { x: bad, y: 463_000.0 }) is none
  expect hectares.locate(Point { x: 155_000.0, y: bad }) is none
}

test "a frame has a place and a size" {
  hectares.validate()
  Frame { ..hectares, columns: max_cells, rows: max_cells }.validate()

  step = each(0.0, F64.nan(), F64.infinity())
  expect Frame { ..hectares, step_x: step }.validate() fails :bad_frame
  expect Frame { ..hectares, step_y: step }.validate() fails :bad_frame

  count = each(0, -1, max_cells + 1)
  expect Frame { ..hectares, columns: count }.validate() fails :bad_frame
  expect Frame { ..hectares, rows: count }.validate() fails :bad_frame
  expect Frame { ..hectares, origin: Point { x: F64.nan(), y: 0.0 } }.validate() fails :bad_frame
  expect Frame { ..hectares, origin: Point { x: 0.0, y: F64.nan() } }.validate() fails :bad_frame
}
