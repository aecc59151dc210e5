// Turns a zone's polygons into its borders, which separate its inside from its outside.
//
// A ring's own lines would do if every polygon were valid. But real ones have parts that overlap,
// holes that stick out and rings that cross themselves, and adding up their lines would count
// ground twice or less than never. So this checks the points, puts them on the grid, and has
// sweep.stet merge the parts.
//
// Thousands of parts that overlap cross millions of times. So they're merged a few at a time, which
// drops most lines before they've met many others.
//
// Each of these modules builds only on those before it: line, edge, front, sweep and outline.

import ./edge { parts_per_sweep }
import ./frame { Frame, GridPoint, Point }
import ./line { Border, Line, Stretch }
import ./problem { PointIndex, Problem }
import ./sweep { Part, borders_of_union }

// The ground that's inside `outer`, and inside none of the holes. A ring may run either way round,
// and may repeat its first point or not. A zone is all the ground of a list of polygons.
pub data Polygon { outer: [Point], holes: [[Point]] }

pub spec fn is_in_reach(frame: Frame, zone: [Polygon]) -> Bool {
  every shape in zone {
    is_ring_in_reach(frame, shape.outer)
      and every hole in shape.holes { is_ring_in_reach(frame, hole) }
  }
}

spec fn is_ring_in_reach(frame: Frame, points: [Point]) -> Bool {
  every point in points { frame.reaches(point) }
}

// The zone has such a point, and it's out of reach.
pub spec fn is_bad_point(frame: Frame, zone: [Polygon], at: PointIndex) -> Bool {
  shape = zone.get(at.polygon) else return false
  if not 0 <= at.ring <= shape.holes.size { return false }
  points = if at.ring == 0 { shape.outer } else { shape.holes[at.ring - 1] }
  points.get(at.point) is some(point) and not frame.reaches(point)
}

// Returns the zone's borders, apart from horizontal ones, which enclose no area.
pub fn outline(frame: Frame, zone: [Polygon]) -> List<Border> fails Problem {
  claim succeeds == is_in_reach(frame, zone)
  claim if fails problem { problem is :bad_point(at) and is_bad_point(frame, zone, at) }
  claim terminates

  var parts = List<Part>()
  for polygon, shape in zone {
    outer = to_stretches(locate_ring(frame, shape.outer, polygon, 0))
    var holes = List<Part>()
    for hole, points in shape.holes {
      invariant every earlier in shape.holes[..hole] { is_ring_in_reach(frame, earlier) }

      holes.push(Part { outer: to_stretches(locate_ring(frame, points, polygon, 1 + hole)) })
    }

    parts.push(Part { outer, holes: merge_to_few(holes).map(hole => hole.outer) })
  }

  borders_of_union(merge_to_few(parts))
}

// Refuses what `outline` would, without the sweep.
pub fn validate_reach(frame: Frame, zone: [Polygon]) fails Problem {
  claim succeeds == is_in_reach(frame, zone)
  claim if fails problem { problem is :bad_point(at) and is_bad_point(frame, zone, at) }

  for polygon, shape in zone {
    _ = locate_ring(frame, shape.outer, polygon, 0)
    for hole, points in shape.holes { _ = locate_ring(frame, points, polygon, 1 + hole) }
  }
}

fn locate_ring(frame: Frame, points: [Point], polygon: Int, ring: Int) -> List<GridPoint>
    fails Problem {
  claim succeeds == is_ring_in_reach(frame, points)
  claim if fails problem {
    problem is :bad_point(at)
      and at.polygon == polygon
      and at.ring == ring
      and points.get(at.point) is some(point)
      and not frame.reaches(point)
  }

  var located = List<GridPoint>()
  located.reserve(points.size)
  for index, point in points {
    place = frame.locate(point) else fail :bad_point(PointIndex { polygon, ring, point: index })
    located.push(place)
  }

  located
}

fn to_stretches(points: [GridPoint]) -> List<Stretch> {
  var stretches = List<Stretch>()
  var previous = points.last() else return stretches
  stretches.reserve(points.size)
  for point in points {
    if previous.y != point.y {
      (top, bottom) = if previous.y < point.y { (previous, point) } else { (point, previous) }
      stretches.push(Stretch { line: Line { top, bottom }, from: top.y, to: bottom.y })
    }

    previous = point
  }

  stretches
}

// Returns the same ground as a few parts. Merging never makes a part with holes.
fn merge_to_few(take parts: List<Part>) -> List<Part> {
  claim result.size <= parts_per_sweep

  // Neighbors from left to right make narrow groups, in which a row meets few edges.
  parts.sort_by_int(part => part.outer.first()?.line.top.x else 0)

  while parts.size > parts_per_sweep {
    decreases parts.size

    // The first groups are the small ones, so that the last and slowest sweeps are shared evenly.
    var groups = parts_per_sweep
    while groups * parts_per_sweep < parts.size { groups *= parts_per_sweep }
    parts = parts.chunks(parts.size.ceil_div(groups)).map(group => merge(group))
  }

  parts
}

fn merge(parts: [Part]) -> Part {
  require parts.size <= parts_per_sweep

  Part { outer: borders_of_union(parts).map(border => border.stretch) }
}
