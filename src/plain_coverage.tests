// Compares the coverage with a slow version that shares no code with it. That one works in floats,
// one cell at a time, and asks of single points whether they're in the zone.

import random
import ./coverage { Run, footprint, in_cells }
import ./frame { Frame, Point }
import ./outline { Polygon }
import ./shapes { box, unit_frame }

fn sides(ring: [Point]) -> List<(Point, Point)> {
  List.filled_by(ring.size, i => (ring[i], ring[(i + 1) % ring.size]))
}

// Returns each y at which the vertical line at x crosses one of the lines.
fn crossings(lines: [(Point, Point)], x: F64) -> List<F64> {
  lines
    .filter(((a, b)) => (a.x < x) != (b.x < x))
    .map(((a, b)) => a.y + (b.y - a.y) * (x - a.x) / (b.x - a.x))
}

fn is_in_ring(ring: [Point], x: F64, y: F64) -> Bool {
  crossings(sides(ring), x).count(crossing => crossing < y) % 2 == 1
}

fn is_in_zone(zone: [Polygon], x: F64, y: F64) -> Bool {
  zone.any(part => is_in_ring(part.outer, x, y) and not part.holes.any(h => is_in_ring(h, x, y)))
}

// Returns the numbers that are between low and high, and those two, in order.
fn cuts(numbers: [F64], low: F64, high: F64) -> List<F64> {
  var kept = numbers.filter(n => low < n < high) + [low, high]
  kept.sort()
  kept.dedup()
  kept
}

// Between two xs at which lines end or meet, the covered length changes steadily. So its value
// halfway between them gives the strip's area.
pub fn plain_area(zone: [Polygon], left: F64, top: F64, right: F64, bottom: F64) -> F64 {
  var lines = sides(box(left, top, right, bottom)), corners = List<F64>()
  for part in zone {
    lines += sides(part.outer) + part.holes.flat_map(hole => sides(hole))
  }

  for (a, b) in lines {
    corners.push(a.x)
    for (c, d) in lines {
      turn = (b.x - a.x) * (d.y - c.y) - (b.y - a.y) * (d.x - c.x)
      along = ((c.x - a.x) * (d.y - c.y) - (c.y - a.y) * (d.x - c.x)) / turn
      if 0.0 < along < 1.0 { corners.push(a.x + along * (b.x - a.x)) }
    }
  }

  var area = 0.0
  xs = cuts(corners, left, right)
  for i in 1..xs.size {
    x = (xs[i - 1] + xs[i]) / 2.0
    ys = cuts(crossings(lines, x), top, bottom)
    for j in 1..ys.size {
      if is_in_zone(zone, x, (ys[j - 1] + ys[j]) / 2.0) {
        area += (xs[i] - xs[i - 1]) * (ys[j] - ys[j - 1])
      }
    }
  }

  area
}

fn expect_plain_coverage(zone: [Polygon]) {
  found = footprint(unit_frame(3, 3), zone)
  for row in 0..3 {
    for column in 0..3 {
      run = found.runs.first_where(r => r.row == row and r.column <= column < r.column + r.count)
      plain = plain_area(zone, F64(column), F64(row), F64(column + 1), F64(row + 1))
      expect in_cells(run?.cover else 0).is_near(plain, 2e-8)
      if plain < 1e-12 { expect run is none }
    }
  }

  off_grid = plain_area(zone, -1.0, -1.0, 4.0, 4.0) - plain_area(zone, 0.0, 0.0, 3.0, 3.0)
  expect found.off_grid.is_near(off_grid, 1e-7)
}

// The points are on a lattice from -1 to 4, with `fineness` steps to a cell.
pub fn random_ring(edit rng: random.Rng, fineness: Int) -> List<Point> {
  var points = List<Point>()
  for _ in 0..2 + rng.below(5) {
    x = F64(rng.below(5 * fineness + 1)) / F64(fineness) - 1.0
    y = F64(rng.below(5 * fineness + 1)) / F64(fineness) - 1.0
    points.push(Point { x, y })
  }

  points
}

test "any rings cover what the plain version says" (seed: u64) {
  // On a coarse lattice, edges often share ends, lie along each other and pass through corners.
  var rng = random.new(seed)
  fineness = [1, 2, 3, 997][rng.below(4)]
  rings = List.filled_by(4, _ => random_ring(edit rng, fineness))
  holes: List<[Point]> = [rings[1][..], rings[2][..]]
  zone = [
    Polygon { outer: rings[0], holes: holes[..rng.below(3)] },
    Polygon { outer: rings[3], holes: holes[..rng.below(2)] },
  ]

  expect_plain_coverage(zone[..1 + rng.below(2)])
}

test "a dozen parts, or a dozen holes, cover what the plain version says" (seed: u64) {
  var rng = random.new(seed)
  fineness = [1, 2, 3, 997][rng.below(4)]
  rings = List.filled_by(9 + rng.below(4), _ => copy random_ring(edit rng, fineness).first_items(3))
  if rng.below(2) == 0 {
    expect_plain_coverage(rings.map(ring => Polygon { outer: ring, holes: [] }))
  } else {
    holes: List<[Point]> = rings.map(ring => ring[..])
    expect_plain_coverage([Polygon { outer: box(-0.5, -0.5, 3.5, 3.5), holes }])
  }
}

// Such an edge passes many others between two ys that the sweep can stop at.
test "edges that are within a few billionths of level cover what the plain version says" (
  seed: u64,
) {
  var rng = random.new(seed)
  var rings = List.filled_by(1 + rng.below(4), _ => random_ring(edit rng, 997))
  for edit ring in rings {
    for edit point in ring {
      if rng.below(3) > 0 { point.y = 1.5 + F64(rng.below(8)) * 1e-9 }
    }
  }

  zone = rings.map(ring => Polygon { outer: ring, holes: [] })
  runs = footprint(unit_frame(3, 3), zone).runs
  for column in 0..3 {
    run = runs.first_where(r => r.row == 1 and r.column <= column < r.column + r.count)
    plain = plain_area(zone, F64(column), 1.0, F64(column + 1), 2.0)
    expect in_cells(run?.cover else 0).is_near(plain, 2e-8)
  }
}

// These are in the Dutch national grid, UTM and degrees. Their rows run either way, as do their
// columns, and floats can't hold all of their steps.
pub const real_frames: List<Frame> = [
  real_frame(13_600.0, 619_300.0, 100.0, -100.0),
  real_frame(155_000.3, 463_000.7, 0.1, -0.1),
  real_frame(628_412.5, 5_804_100.0, 2.5, -4.0),
  real_frame(278_000.0, 306_800.0, -25.0, 10.0),
  real_frame(4.7287, 52.4311, 1.0 / 3600.0, -1.0 / 3600.0),
]

fn real_frame(x: F64, y: F64, step_x: F64, step_y: F64) -> Frame {
  Frame { origin: Point { x, y }, step_x, step_y, columns: 600, rows: 400 }
}

pub fn on_map(frame: Frame, column: F64, row: F64) -> Point {
  Point { x: frame.origin.x + column * frame.step_x, y: frame.origin.y + row * frame.step_y }
}

// Returns the zone's area in a block of cells. It's measured on the map, and given in cells.
fn plain_cells(
  frame: Frame,
  zone: [Polygon],
  row: Int,
  column: Int,
  rows: Int,
  columns: Int,
) -> F64 {
  a = on_map(frame, F64(column), F64(row))
  b = on_map(frame, F64(column + columns), F64(row + rows))
  area = plain_area(zone, min(a.x, b.x), min(a.y, b.y), max(a.x, b.x), max(a.y, b.y))
  area / (frame.step_x * frame.step_y).abs()
}

// The points are up to 200 cells outside the frame, on a lattice whose pitch is in cells.
fn long_ring(edit rng: random.Rng, frame: Frame, pitch: F64) -> List<Point> {
  var points = List<Point>()
  for _ in 0..3 + rng.below(3) {
    column = ((rng.float() * F64(frame.columns + 400) - 200.0) / pitch).round() * pitch
    row = ((rng.float() * F64(frame.rows + 400) - 200.0) / pitch).round() * pitch
    points.push(on_map(frame, column, row))
  }

  points
}

fn expect_plain_cell(frame: Frame, zone: [Polygon], runs: [Run], row: Int, column: Int) {
  if not 0 <= column < frame.columns { return }

  run = runs.first_where(r => r.row == row and r.column <= column < r.column + r.count)
  plain = plain_cells(frame, zone, row, column, 1, 1)
  expect in_cells(run?.cover else 0).is_near(plain, 2e-8)
  if plain < 2e-9 { expect run is none }
}

// There are too many cells to try them all. So this tries the row's total, a cell anywhere, and
// the cells on both sides of a few runs' ends, which is where the borders are.
fn expect_plain_row(edit rng: random.Rng, frame: Frame, zone: [Polygon], runs: [Run], row: Int) {
  in_row = runs.filter(run => run.row == row)
  total = in_cells(in_row.sum(run => run.count * run.cover))
  expect total.is_near(
    plain_cells(frame, zone, row, 0, 1, frame.columns),
    2e-8 * F64(frame.columns),
  )

  expect_plain_cell(frame, zone, in_row, row, rng.below(frame.columns))
  for _ in 0..3 {
    run = rng.choice(in_row) else return
    for column in [run.column - 1, run.column, run.column + run.count - 1, run.column + run.count] {
      expect_plain_cell(frame, zone, in_row, row, column)
    }
  }
}

test "long edges on real frames cover what the plain version says" (seed: u64) {
  var rng = random.new(seed)
  frame = real_frames[rng.below(real_frames.size)]
  pitch = [200.0, 50.0, 1.0, 1e-6][rng.below(4)]
  rings = List.filled_by(3, _ => long_ring(edit rng, frame, pitch))
  holes: List<[Point]> = [rings[1][..]]
  parts = [
    Polygon { outer: rings[0], holes: holes[..rng.below(2)] },
    Polygon { outer: rings[2], holes: [] },
  ]
  zone = parts[..1 + rng.below(2)]

  found = footprint(frame, zone)
  for row in [0, rng.below(frame.rows), rng.below(frame.rows), frame.rows - 1] {
    expect_plain_row(edit rng, frame, zone, found.runs, row)
  }

  // Each of the some thousands of cells on a border may be a few billionths out.
  on_grid = plain_cells(frame, zone, 0, 0, frame.rows, frame.columns)
  everywhere = plain_cells(frame, zone, -201, -201, frame.rows + 402, frame.columns + 402)
  expect in_cells(found.runs.sum(run => run.count * run.cover)).is_near(on_grid, 1e-5)
  expect found.off_grid.is_near(everywhere - on_grid, 1e-5)
}

test "an edge that takes hundreds of cells to cross one row or column is right in each" {
  frame = real_frames[each(0..real_frames.size)]
  is_steep = each(false, true)
  outer = [(-50.3, 7.1), (650.9, 7.9), (420.2, 7.55)].map(((along, across)) => {
    if is_steep { on_map(frame, across, along) } else { on_map(frame, along, across) }
  })

  zone = [Polygon { outer, holes: [] }]
  runs = footprint(frame, zone).runs
  expect runs.all(run => if is_steep { run.column == 7 and run.count == 1 } else { run.row == 7 })
  if is_steep {
    for row in 0..frame.rows { expect_plain_cell(frame, zone, runs, row, 7) }
  } else {
    for column in 0..frame.columns { expect_plain_cell(frame, zone, runs, 7, column) }
  }
}

test "a zone that follows the cells' walls on a real frame touches no other cell" (seed: u64) {
  var rng = random.new(seed)
  frame = real_frames[rng.below(real_frames.size)]
  (row, column, count) = (rng.below(300), rng.below(300), 1 + rng.below(300))
  (a, b) = (on_map(frame, F64(column), F64(row)), on_map(frame, F64(column + count), F64(row + 2)))
  runs = footprint(frame, [Polygon { outer: box(a.x, a.y, b.x, b.y), holes: [] }]).runs

  expect runs.sum(run => run.count) == 2 * count
  for run in runs {
    expect row <= run.row < row + 2 and column <= run.column <= column + count - run.count
    expect in_cells(run.cover).is_near(1.0, 2e-8)
  }
}
