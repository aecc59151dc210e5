import ./frame { side }
import ./shapes { box, ring, unit_frame }

// Lists each border as its first x, its y range and its sign, in whole cells.
fn borders_of(zone: [Polygon]) -> List<(Int, Int, Int, Int)> {
  outline(unit_frame(9, 9), zone)
    .map(border => {
      Stretch { line, from, to } = border.stretch
      (line.x_at(from) / side, from / side, to / side, border.crossing.sign)
    })
    .sorted()
}

test "a ring may run either way, and may be closed or open" {
  open = box(1.0, 2.0, 4.0, 5.0)
  outer = each(open, open.reversed(), open + [open[0]])
  expect borders_of([Polygon { outer, holes: [] }]) == [(1, 2, 5, 1), (4, 2, 5, -1)]
}

test "a hole is left and entered again" {
  zone = [Polygon { outer: box(0.0, 0.0, 5.0, 5.0), holes: [box(1.0, 1.0, 2.0, 3.0)] }]
  expect borders_of(zone) == [(0, 0, 5, 1), (1, 1, 3, -1), (2, 1, 3, 1), (5, 0, 5, -1)]
}

test "a hole outside its polygon has no border" {
  zone = [Polygon { outer: box(0.0, 0.0, 2.0, 2.0), holes: [box(3.0, 0.0, 4.0, 2.0)] }]
  expect borders_of(zone) == [(0, 0, 2, 1), (2, 0, 2, -1)]
}

test "where two parts overlap, only their outer edges are borders" {
  zone = [
    Polygon { outer: box(0.0, 0.0, 2.0, 2.0), holes: [] },
    Polygon { outer: box(1.0, 1.0, 3.0, 3.0), holes: [] },
  ]

  expect borders_of(zone) == [(0, 0, 2, 1), (1, 2, 3, 1), (2, 0, 1, -1), (3, 1, 3, -1)]
}

test "parts that lie side by side leave no border between them" {
  boxes = List.filled_by(4, i => box(F64(i), 0.0, F64(i + 1), 1.0))
  zone = boxes.map(outer => Polygon { outer, holes: [] })
  expect borders_of(zone) == [(0, 0, 1, 1), (4, 0, 1, -1)]
}

test "edges that cross change sides" {
  outer = ring([(0.0, 0.0), (4.0, 0.0), (0.0, 4.0), (4.0, 4.0)])
  expect borders_of([Polygon { outer, holes: [] }])
    == [(0, 0, 2, 1), (2, 2, 4, -1), (2, 2, 4, 1), (4, 0, 2, -1)]
}

test "a zone with no points has no border" {
  expect borders_of([]).is_empty()
  expect borders_of([Polygon { outer: [], holes: [] }]).is_empty()
}

test "a bad point is named" {
  square = box(0.0, 0.0, 5.0, 5.0)
  broken = box(1.0, 1.0, 2.0, F64.nan())
  zone = [Polygon { outer: square, holes: [] }, Polygon { outer: square, holes: [square, broken] }]
  expect borders_of(zone) fails :bad_point(PointIndex { polygon: 1, ring: 2, point: 2 })
}
