// Compares the coverage with a slow version that shares no code with it. That one works in floats,
// one cell at a time, and asks of single points whether they're in the zone.

import random
import ./coverage { footprint, in_cells }
import ./frame { Point }
import ./outline { Polygon }
import ./shapes { box, unit_frame }

fn sides(ring: [Point]) -> List<(Point, Point)> {
  List.filled_by(ring.size, i => (ring[i], ring[(i + 1) % ring.size]))
}

// Returns each y at which the vertical line at x crosses one of the lines.
fn crossings(lines: [(Point, Point)], x: F64) -> List<F64> {
  lines
    .filter(((a, b)) => (a.x < x) != (b.x < x))
    .map(((a, b)) => a.y + (b.y - a.y) * (x - a.x) / (b.x - a.x))
}

fn is_in_ring(ring: [Point], x: F64, y: F64) -> Bool {
  crossings(sides(ring), x).count(crossing => crossing < y) % 2 == 1
}

fn is_in_zone(zone: [Polygon], x: F64, y: F64) -> Bool {
  zone.any(part => is_in_ring(part.outer, x, y) and not part.holes.any(h => is_in_ring(h, x, y)))
}

// Returns the numbers that are between low and high, and those two, in order.
fn cuts(numbers: [F64], low: F64, high: F64) -> List<F64> {
  var kept = numbers.filter(n => low < n < high) + [low, high]
  kept.sort()
  kept.dedup()
  kept
}

// Between two xs at which lines end or meet, the covered length changes steadily. So its value
// halfway between them gives the strip's area.
fn plain_area(zone: [Polygon], left: F64, top: F64, right: F64, bottom: F64) -> F64 {
  var lines = sides(box(left, top, right, bottom)), corners = List<F64>()
  for part in zone {
    lines += sides(part.outer) + part.holes.flat_map(hole => sides(hole))
  }

  for (a, b) in lines {
    corners.push(a.x)
    for (c, d) in lines {
      turn = (b.x - a.x) * (d.y - c.y) - (b.y - a.y) * (d.x - c.x)
      along = ((c.x - a.x) * (d.y - c.y) - (c.y - a.y) * (d.x - c.x)) / turn
      if 0.0 < along < 1.0 { corners.push(a.x + along * (b.x - a.x)) }
    }
  }

  var area = 0.0
  xs = cuts(corners, left, right)
  for i in 1..xs.size {
    x = (xs[i - 1] + xs[i]) / 2.0
    ys = cuts(crossings(lines, x), top, bottom)
    for j in 1..ys.size {
      if is_in_zone(zone, x, (ys[j - 1] + ys[j]) / 2.0) {
        area += (xs[i] - xs[i - 1]) * (ys[j] - ys[j - 1])
      }
    }
  }

  area
}

fn expect_plain_coverage(zone: [Polygon]) {
  found = footprint(unit_frame(3, 3), zone)
  for row in 0..3 {
    for column in 0..3 {
      run = found.runs.first_where(r => r.row == row and r.column <= column < r.column + r.count)
      plain = plain_area(zone, F64(column), F64(row), F64(column + 1), F64(row + 1))
      expect in_cells(run?.cover else 0).is_near(plain, 2e-8)
      if plain < 1e-12 { expect run is none }
    }
  }

  off_grid = plain_area(zone, -1.0, -1.0, 4.0, 4.0) - plain_area(zone, 0.0, 0.0, 3.0, 3.0)
  expect found.off_grid.is_near(off_grid, 1e-7)
}

// The points are on a lattice from -1 to 4, with `fineness` steps to a cell.
fn random_ring(edit rng: random.Rng, fineness: Int) -> List<Point> {
  var points = List<Point>()
  for _ in 0..2 + rng.below(5) {
    x = F64(rng.below(5 * fineness + 1)) / F64(fineness) - 1.0
    y = F64(rng.below(5 * fineness + 1)) / F64(fineness) - 1.0
    points.push(Point { x, y })
  }

  points
}

test "any rings cover what the plain version says" (seed: u64) {
  // On a coarse lattice, edges often share ends, lie along each other and pass through corners.
  var rng = random.new(seed)
  fineness = [1, 2, 3, 997][rng.below(4)]
  rings = List.filled_by(4, _ => random_ring(edit rng, fineness))
  holes: List<[Point]> = [rings[1][..], rings[2][..]]
  zone = [
    Polygon { outer: rings[0], holes: holes[..rng.below(3)] },
    Polygon { outer: rings[3], holes: holes[..rng.below(2)] },
  ]

  expect_plain_coverage(zone[..1 + rng.below(2)])
}
