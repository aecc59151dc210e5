// Compares the coverage with the slow version in plain_area.tests, one cell at a time.

import random
import ./coverage { Run, footprint, in_cells }
import ./frame { Frame, Point }
import ./outline { Polygon }
import ./plain_area { plain_area }
import ./shapes { box, lattice_ring, on_map, real_frames, unit_frame }

// This is 0 only for a cell that's in no run.
fn fraction_at(runs: [Run], row: Int, column: Int) -> F64 {
  run = runs.first_where(r => r.row == row and r.column <= column < r.column + r.count)
  in_cells(run?.cover else 0)
}

fn expect_plain_coverage(zone: [Polygon]) {
  found = footprint(unit_frame(3, 3), zone)
  for row in 0..3 {
    for column in 0..3 {
      fraction = fraction_at(found.runs, row, column)
      plain = plain_area(zone, F64(column), F64(row), F64(column + 1), F64(row + 1))
      expect fraction.is_near(plain, 2e-8)
      if plain < 1e-12 { expect fraction == 0.0 }
    }
  }

  off_grid = plain_area(zone, -1.0, -1.0, 4.0, 4.0) - plain_area(zone, 0.0, 0.0, 3.0, 3.0)
  expect found.off_grid.is_near(off_grid, 1e-7)
}

test "any rings cover what the plain version says" (seed: u64) {
  // On a coarse lattice, edges often share ends, lie along each other and pass through corners.
  var rng = random.new(seed)
  fineness = [1, 2, 3, 997][rng.below(4)]
  rings = List.filled_by(4, _ => lattice_ring(edit rng, fineness))
  holes: List<[Point]> = [rings[1][..], rings[2][..]]
  zone = [
    Polygon { outer: rings[0], holes: holes[..rng.below(3)] },
    Polygon { outer: rings[3], holes: holes[..rng.below(2)] },
  ]

  expect_plain_coverage(zone[..1 + rng.below(2)])
}

test "a dozen parts, or a dozen holes, cover what the plain version says" (seed: u64) {
  var rng = random.new(seed)
  fineness = [1, 2, 3, 997][rng.below(4)]
  rings =
    List.filled_by(9 + rng.below(4), _ => copy lattice_ring(edit rng, fineness).first_items(3))
  if rng.below(2) == 0 {
    expect_plain_coverage(rings.map(ring => Polygon { outer: ring, holes: [] }))
  } else {
    holes: List<[Point]> = rings.map(ring => ring[..])
    expect_plain_coverage([Polygon { outer: box(-0.5, -0.5, 3.5, 3.5), holes }])
  }
}

// Such an edge passes many others between two ys that the sweep can stop at.
test "edges that are within a few billionths of level cover what the plain version says" (
  seed: u64,
) {
  var rng = random.new(seed)
  var rings = List.filled_by(1 + rng.below(4), _ => lattice_ring(edit rng, 997))
  for edit ring in rings {
    for edit point in ring {
      if rng.below(3) > 0 { point.y = 1.5 + F64(rng.below(8)) * 1e-9 }
    }
  }

  zone = rings.map(ring => Polygon { outer: ring, holes: [] })
  runs = footprint(unit_frame(3, 3), zone).runs
  for column in 0..3 {
    plain = plain_area(zone, F64(column), 1.0, F64(column + 1), 2.0)
    expect fraction_at(runs, 1, column).is_near(plain, 2e-8)
  }
}

// Returns the zone's area in a block of cells. It's measured on the map, and given in cells.
fn plain_cells(
  frame: Frame,
  zone: [Polygon],
  row: Int,
  column: Int,
  rows: Int,
  columns: Int,
) -> F64 {
  a = on_map(frame, F64(column), F64(row))
  b = on_map(frame, F64(column + columns), F64(row + rows))
  area = plain_area(zone, min(a.x, b.x), min(a.y, b.y), max(a.x, b.x), max(a.y, b.y))
  area / (frame.step_x * frame.step_y).abs()
}

// The points are up to 200 cells outside the frame, on a lattice whose pitch is in cells.
fn long_ring(edit rng: random.Rng, frame: Frame, pitch: F64) -> List<Point> {
  var points = List<Point>()
  for _ in 0..3 + rng.below(3) {
    column = ((rng.float() * F64(frame.columns + 400) - 200.0) / pitch).round() * pitch
    row = ((rng.float() * F64(frame.rows + 400) - 200.0) / pitch).round() * pitch
    points.push(on_map(frame, column, row))
  }

  points
}

fn expect_plain_cell(frame: Frame, zone: [Polygon], runs: [Run], row: Int, column: Int) {
  if not 0 <= column < frame.columns { return }

  fraction = fraction_at(runs, row, column)
  plain = plain_cells(frame, zone, row, column, 1, 1)
  expect fraction.is_near(plain, 2e-8)
  if plain < 2e-9 { expect fraction == 0.0 }
}

// There are too many cells to try them all. So this tries the row's total, a cell anywhere, and
// the cells on both sides of a few runs' ends, which is where the borders are.
fn expect_plain_row(edit rng: random.Rng, frame: Frame, zone: [Polygon], runs: [Run], row: Int) {
  in_row = runs.filter(run => run.row == row)
  total = in_cells(in_row.sum(run => run.count * run.cover))
  expect total.is_near(
    plain_cells(frame, zone, row, 0, 1, frame.columns),
    2e-8 * F64(frame.columns),
  )

  expect_plain_cell(frame, zone, in_row, row, rng.below(frame.columns))
  for _ in 0..3 {
    run = rng.choice(in_row) else return
    for column in [run.column - 1, run.column, run.column + run.count - 1, run.column + run.count] {
      expect_plain_cell(frame, zone, in_row, row, column)
    }
  }
}

test "long edges on real frames cover what the plain version says" (seed: u64) {
  var rng = random.new(seed)
  frame = real_frames[rng.below(real_frames.size)]
  pitch = [200.0, 50.0, 1.0, 1e-6][rng.below(4)]
  rings = List.filled_by(3, _ => long_ring(edit rng, frame, pitch))
  holes: List<[Point]> = [rings[1][..]]
  parts = [
    Polygon { outer: rings[0], holes: holes[..rng.below(2)] },
    Polygon { outer: rings[2], holes: [] },
  ]
  zone = parts[..1 + rng.below(2)]

  found = footprint(frame, zone)
  for row in [0, rng.below(frame.rows), rng.below(frame.rows), frame.rows - 1] {
    expect_plain_row(edit rng, frame, zone, found.runs, row)
  }

  // Each of the some thousands of cells on a border may be a few billionths out.
  on_grid = plain_cells(frame, zone, 0, 0, frame.rows, frame.columns)
  everywhere = plain_cells(frame, zone, -201, -201, frame.rows + 402, frame.columns + 402)
  expect in_cells(found.runs.sum(run => run.count * run.cover)).is_near(on_grid, 1e-5)
  expect found.off_grid.is_near(everywhere - on_grid, 1e-5)
}

test "an edge that takes hundreds of cells to cross one row or column is right in each" {
  frame = real_frames[each(0..real_frames.size)]
  is_steep = each(false, true)
  outer = [(-50.3, 7.1), (650.9, 7.9), (420.2, 7.55)].map(((along, across)) => {
    if is_steep { on_map(frame, across, along) } else { on_map(frame, along, across) }
  })

  zone = [Polygon { outer, holes: [] }]
  runs = footprint(frame, zone).runs
  expect runs.all(run => if is_steep { run.column == 7 and run.count == 1 } else { run.row == 7 })
  if is_steep {
    for row in 0..frame.rows { expect_plain_cell(frame, zone, runs, row, 7) }
  } else {
    for column in 0..frame.columns { expect_plain_cell(frame, zone, runs, 7, column) }
  }
}

test "a zone that follows the cells' walls on a real frame touches no other cell" (seed: u64) {
  var rng = random.new(seed)
  frame = real_frames[rng.below(real_frames.size)]
  (row, column, count) = (rng.below(300), rng.below(300), 1 + rng.below(300))
  (a, b) = (on_map(frame, F64(column), F64(row)), on_map(frame, F64(column + count), F64(row + 2)))
  runs = footprint(frame, [Polygon { outer: box(a.x, a.y, b.x, b.y), holes: [] }]).runs

  expect runs.sum(run => run.count) == 2 * count
  for run in runs {
    expect row <= run.row < row + 2 and column <= run.column <= column + count - run.count
    expect in_cells(run.cover).is_near(1.0, 2e-8)
  }
}
