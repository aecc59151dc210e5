import random
import ./frame { Point, max_cells }
import ./shapes { box, hectare_frame, ring, unit_frame }

// Returns each cell's cover, row by row.
fn covers(frame: Frame, zone: [Polygon]) -> List<Int> {
  var cells = List.filled(frame.rows * frame.columns, 0)
  for run in footprint(frame, zone).runs {
    for column in run.column..run.column + run.count {
      expect 0 <= column < frame.columns
      cells[run.row * frame.columns + column] += run.cover
    }
  }

  cells
}

fn percents(frame: Frame, zone: [Polygon]) -> List<F64> {
  covers(frame, zone).map(cover => F64(cover) / 1e7)
}

test "a rectangle covers its corner cells least" {
  zone = [Polygon { outer: box(0.5, 0.25, 2.1, 2.0), holes: [] }]
  expect percents(unit_frame(4, 2), zone) == [37.5, 75.0, 7.5, 0.0, 50.0, 100.0, 10.0, 0.0]
}

test "a slope covers triangles and trapezoids" {
  zone = [Polygon { outer: ring([(0.0, 0.0), (4.0, 2.0), (0.0, 2.0)]), holes: [] }]
  expect percents(unit_frame(4, 2), zone) == [75.0, 25.0, 0.0, 0.0, 100.0, 100.0, 75.0, 25.0]
}

test "a hole isn't covered, but an island in it is" {
  land = Polygon { outer: box(0.0, 0.0, 4.0, 1.0), holes: [box(0.5, 0.0, 3.0, 1.0)] }
  island = Polygon { outer: box(2.25, 0.25, 2.75, 0.75), holes: [] }
  expect percents(unit_frame(4, 1), [land, island]) == [50.0, 0.0, 25.0, 100.0]
}

test "a ring encloses the ground that it goes round an odd number of times" {
  frame = hectare_frame(3)
  once = box(0.0, 0.0, 100.0, 100.0)
  (twice, thrice) = (once + once, once + once + once)
  expect covers(frame, [Polygon { outer: twice, holes: [] }]) == [0, 0, 0]
  expect covers(frame, [Polygon { outer: thrice, holes: [] }]) == [whole_cell, 0, 0]
  expect covers(frame, [Polygon { outer: box(0.0, 0.0, 300.0, 100.0), holes: [twice] }])
    == List.filled(3, whole_cell)
}

test "row 0 is the northernmost if step_y is negative" {
  origin = Point { x: 1000.0, y: 5200.0 }
  frame = Frame { origin, step_x: 100.0, step_y: -100.0, columns: 2, rows: 2 }
  zone = [Polygon { outer: box(1000.0, 5200.0, 1100.0, 5070.0), holes: [] }]
  expect percents(frame, zone) == [100.0, 0.0, 30.0, 0.0]
}

test "a cell that's only touched isn't covered" {
  // The long side passes through the corner at (1, 1), and its ends have to be rounded.
  outer = ring([(0.0, 0.0), (0.0, 4.0 / 3.0), (2.0, 2.0 / 3.0), (2.0, 0.0)])
  expect covers(unit_frame(2, 2), [Polygon { outer, holes: [] }])[3] == 0

  sliver = [Polygon { outer: box(0.0, 0.0, 1.0 + 9e-9, 1.0 + 1e-8), holes: [] }]
  expect covers(unit_frame(2, 2), sliver) == [whole_cell, 0, 10, 0]
}

test "what's off the grid is measured" {
  frame = unit_frame(2, 2)
  around = footprint(frame, [Polygon { outer: box(-1.0, -1.0, 3.0, 3.5), holes: [] }])
  expect around.off_grid == 14.0
  expect around.runs == [0, 1].map(row => Run { row, column: 0, count: 2, cover: whole_cell })

  (x, y) = each((-5.0, 0.0), (5.0, 0.0), (0.0, -5.0), (0.0, 5.0))
  beside = footprint(frame, [Polygon { outer: box(x, y, x + 1.5, y + 2.0), holes: [] }])
  expect beside.runs.is_empty() and beside.off_grid == 3.0

  inside = ring([(0.0, 0.1), (2.0, 1.0 / 3.0), (0.7, 2.0)])
  expect footprint(frame, [Polygon { outer: inside, holes: [] }]).off_grid == 0.0
}

test "a zone that fills a frame has nothing off the grid, in UTM with cells of 10 cm" {
  origin = Point { x: 628_400.0, y: 5_804_100.0 }
  frame = Frame { origin, step_x: 0.1, step_y: -0.1, columns: 2, rows: 2 }
  zone = [Polygon { outer: box(628_400.0, 5_804_100.0, 628_400.2, 5_804_099.8), holes: [] }]
  expect footprint(frame, zone).off_grid == 0.0
}

test "the widest frame and the furthest points don't overflow" {
  far = F64(max_cells)
  found =
    footprint(unit_frame(max_cells, 2), [Polygon { outer: box(-far, -far, far, far), holes: [] }])
  expect found.runs.map(run => (run.count, run.cover)) == List.filled(2, (max_cells, whole_cell))

  corner = box(far - 1.0, far - 1.0, far, far)
  expect footprint(unit_frame(max_cells, max_cells), [Polygon { outer: corner, holes: [] }]).runs
    == [Run { row: max_cells - 1, column: max_cells - 1, count: 1, cover: whole_cell }]

  half = [Polygon { outer: ring([(-far, -far), (far, far), (-far, far)]), holes: [] }]
  expect percents(unit_frame(2, 2), half) == [50.0, 0.0, 100.0, 50.0]
}

// A box's corners are on a lattice of half cells, in a frame of 12 by 12.
fn random_box(edit rng: random.Rng, largest: Int) -> List<Point> {
  (width, height) = (1 + rng.below(largest), 1 + rng.below(largest))
  (x, y) = (rng.below(25 - width), rng.below(25 - height))
  box(F64(x) / 2.0, F64(y) / 2.0, F64(x + width) / 2.0, F64(y + height) / 2.0)
}

fn is_in_box(corners: [Point], x: F64, y: F64) -> Bool {
  corners[0].x < x < corners[2].x and corners[0].y < y < corners[2].y
}

test "any number of boxes and holes cover the quarter cells that are in them" (seed: u64) {
  var rng = random.new(seed)
  small = List.filled_by(rng.below(150), _ => random_box(edit rng, 4))
  large = List.filled_by(2, _ => random_box(edit rng, 24))
  cut_out = List.filled_by(rng.below(150), _ => random_box(edit rng, 4))
  holes: List<[Point]> = cut_out.map(hole => hole[..])
  var zone = small.map(outer => Polygon { outer, holes: [] })
  zone.push(Polygon { outer: large[0], holes: holes[..holes.size / 4] })
  zone.push(Polygon { outer: large[1], holes: holes[holes.size / 4..] })

  var expected = List.filled(12 * 12, 0)
  for i in 0..24 * 24 {
    (x, y) = (F64(i % 24) / 2.0 + 0.25, F64(i / 24) / 2.0 + 0.25)
    if zone.any(
      part => is_in_box(part.outer, x, y) and not part.holes.any(h => is_in_box(h, x, y))
    ) {
      expected[i / 48 * 12 + i % 24 / 2] += whole_cell / 4
    }
  }

  expect covers(unit_frame(12, 12), zone) == expected
}

// Returns a number of millionths as a file would give it, which is the nearest float.
fn decimal(millionths: Int) -> F64 { F64(millionths) / 1e6 }

// The frame is up to 10¹² cells from the map's origin. A job may read a wall's place from a file,
// or work it out from the frame, and those round differently.
test "a zone along the walls has just its own cells, whole, however fine the frame" (seed: u64) {
  var rng = random.new(seed)
  reach = 10.pow(1 + rng.below(12))
  (x, y) = (rng.below(2 * reach) - reach, rng.below(2 * reach) - reach)
  (dx, dy) =
    ((1 + rng.below(999)) * [1, -1][rng.below(2)], (1 + rng.below(999)) * [1, -1][rng.below(2)])
  origin = Point { x: decimal(x), y: decimal(y) }
  frame = Frame { origin, step_x: decimal(dx), step_y: decimal(dy), columns: 9, rows: 9 }

  is_read = rng.below(2) == 0
  xs = List.filled_by(10, i => if is_read {
    decimal(x + i * dx)
  } else {
    origin.x + F64(i) * frame.step_x
  })

  ys = List.filled_by(10, i => if is_read {
    decimal(y + i * dy)
  } else {
    origin.y + F64(i) * frame.step_y
  })

  (row, column) = (rng.below(9), rng.below(9))
  cell = box(xs[column], ys[row], xs[column + 1], ys[row + 1])
  alone = [Polygon { outer: cell, holes: [] }]
  around = [Polygon { outer: box(xs[0], ys[0], xs[9], ys[9]), holes: [cell] }]

  expected = List.filled_by(81, i => if i == row * 9 + column { whole_cell } else { 0 })
  expect covers(frame, alone) == expected
  expect covers(frame, around) == expected.map(cover => whole_cell - cover)
  expect footprint(frame, alone).off_grid == 0.0 and footprint(frame, around).off_grid == 0.0
}
