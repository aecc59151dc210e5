// A slow way to find a zone's area in a box, which shares no code with the library. It works in
// floats, and asks of single points whether they're in the zone.

import ./frame { Point }
import ./outline { Polygon }
import ./shapes { box }

fn sides(ring: [Point]) -> List<(Point, Point)> {
  List.filled_by(ring.size, i => (ring[i], ring[(i + 1) % ring.size]))
}

// Returns each y at which the vertical line at x crosses one of the lines.
fn crossings(lines: [(Point, Point)], x: F64) -> List<F64> {
  lines
    .filter(((a, b)) => (a.x < x) != (b.x < x))
    .map(((a, b)) => a.y + (b.y - a.y) * (x - a.x) / (b.x - a.x))
}

fn is_in_ring(ring: [Point], x: F64, y: F64) -> Bool {
  crossings(sides(ring), x).count(crossing => crossing < y) % 2 == 1
}

fn is_in_zone(zone: [Polygon], x: F64, y: F64) -> Bool {
  zone.any(part => is_in_ring(part.outer, x, y) and not part.holes.any(h => is_in_ring(h, x, y)))
}

// Returns the numbers that are between low and high, and those two, in order.
fn cuts(numbers: [F64], low: F64, high: F64) -> List<F64> {
  var kept = numbers.filter(n => low < n < high) + [low, high]
  kept.sort()
  kept.dedup()
  kept
}

// Between two xs at which lines end or meet, the covered length changes steadily. So its value
// halfway between them gives the strip's area.
pub fn plain_area(zone: [Polygon], left: F64, top: F64, right: F64, bottom: F64) -> F64 {
  var lines = sides(box(left, top, right, bottom)), corners = List<F64>()
  for part in zone {
    lines += sides(part.outer) + part.holes.flat_map(hole => sides(hole))
  }

  for (a, b) in lines {
    corners.push(a.x)
    for (c, d) in lines {
      turn = (b.x - a.x) * (d.y - c.y) - (b.y - a.y) * (d.x - c.x)
      along = ((c.x - a.x) * (d.y - c.y) - (c.y - a.y) * (d.x - c.x)) / turn
      if 0.0 < along < 1.0 { corners.push(a.x + along * (b.x - a.x)) }
    }
  }

  var area = 0.0
  xs = cuts(corners, left, right)
  for i in 1..xs.size {
    x = (xs[i - 1] + xs[i]) / 2.0
    ys = cuts(crossings(lines, x), top, bottom)
    for j in 1..ys.size {
      if is_in_zone(zone, x, (ys[j - 1] + ys[j]) / 2.0) {
        area += (xs[i] - xs[i - 1]) * (ys[j] - ys[j - 1])
      }
    }
  }

  area
}
