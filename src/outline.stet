// Finds the lines that separate a zone's inside from its outside.
//
// A ring's edges would do if every polygon were valid. But real ones have parts that overlap, holes
// that stick out and rings that cross themselves, and adding up their edges would count ground
// twice or less than never. So a sweep goes down the rows, and keeps the stretches of each edge
// that have the zone on just one side.

import ./frame { Frame, GridPoint, Point, Position }
import ./problem { PointIndex, Problem }

// The ground that's inside `outer`, and inside none of the holes. A ring may run either way round,
// and may repeat its first point or not. A zone is all the ground of a list of polygons.
pub data Polygon { outer: [Point], holes: [[Point]] }

// Its ends are in order of y, so two zones that share a line round it in the same way.
pub data Line { top: GridPoint, bottom: GridPoint } where top.y < bottom.y

pub fn Line.x_at(self, y: Position) -> Position {
  require @top.y <= y <= @bottom.y

  run = i128(@bottom.x - @top.x) * (y - @top.y)
  @top.x + Int(run.floor_div(@bottom.y - @top.y))
}

fn Line.is_wholly_left_of(self, other: Line) -> Bool {
  max(@top.x, @bottom.x) < min(other.top.x, other.bottom.x)
}

// What happens to someone who crosses a line from left to right.
pub table Crossing | sign: Int {
  enters           | 1
  leaves           | -1
}

// The stretch of a line from y = `from` to y = `to`.
pub data Border { line: Line, from: Position, to: Position, crossing: Crossing }

// Returns the zone's borders, apart from horizontal ones, which enclose no area.
pub fn outline(frame: Frame, zone: [Polygon]) -> List<Border> fails Problem {
  var edges = List<Edge>(), rings = List<Ring>()
  for polygon, shape in zone {
    for ring in 0..=shape.holes.size {
      points = if ring == 0 { shape.outer } else { shape.holes[ring - 1] }
      add_edges(edit edges, locate_ring(frame, points, polygon, ring), rings.size)
      rings.push(Ring { polygon, is_hole: ring > 0 })
    }
  }

  sweep(edges, Walker { rings, exclusions: List.filled(zone.size, 1) })
}

fn locate_ring(frame: Frame, points: [Point], polygon: Int, ring: Int) -> List<GridPoint>
    fails Problem {
  var located = List<GridPoint>()
  for index, point in points {
    place = frame.locate(point) else fail :bad_point(PointIndex { polygon, ring, point: index })
    located.push(place)
  }

  located
}

// `crossing` is what the edge has been since y = `since`, and is none while it isn't a border.
type Edge { line: Line, ring: Size, since: Position, crossing: Crossing? = none }

fn add_edges(edit edges: List<Edge>, points: [GridPoint], ring: Size) {
  var previous = points.last() else return
  for point in points {
    if previous.y != point.y {
      (top, bottom) = if previous.y < point.y { (previous, point) } else { (point, previous) }
      edges.push(Edge { line: Line { top, bottom }, ring, since: top.y })
    }

    previous = point
  }
}

// Ends the edge's present stretch at y, and begins another.
fn Edge.change(edit self, y: Position, next: Crossing?, edit borders: List<Border>) {
  if @crossing is some(crossing) {
    borders.push(Border { line: @line, from: @since, to: y, crossing })
  }

  @since = y
  @crossing = next
}

type Ring { polygon: Size, is_hole: Bool, is_inside: Bool = false }

// Someone who walks from left to right, and knows whether they're in the zone. A whole walk crosses
// each ring an even number of times, so it leaves them ready for the next.
type Walker {
  rings: List<Ring>,
  // For each polygon, the holes that they're in, plus 1 if they're outside its outer ring.
  exclusions: List<Int>,
  polygons_entered: Int = 0,
}

// Returns none if the walker is as much in or out of the zone as before.
fn Walker.cross(edit self, ring_index: Size) -> Crossing? {
  edit ring = @rings[ring_index]
  ring.is_inside = not ring.is_inside

  edit exclusions = @exclusions[ring.polygon]
  if ring.is_inside == ring.is_hole {
    exclusions += 1
    if exclusions > 1 { return none }
    @polygons_entered -= 1
    if @polygons_entered == 0 { :leaves } else { none }
  } else {
    exclusions -= 1
    if exclusions > 0 { return none }
    @polygons_entered += 1
    if @polygons_entered == 1 { :enters } else { none }
  }
}

// Goes down in bands in which no edge begins, ends or crosses another, and walks across each.
fn sweep(take waiting: List<Edge>, take walker: Walker) -> List<Border> {
  waiting.sort_by_int(edge => -edge.line.top.y)

  var borders = List<Border>(), active = List<Edge>()
  var y = waiting.last()?.line.top.y else return borders
  while not (waiting.is_empty() and active.is_empty()) {
    while waiting.last() is some(edge) and edge.line.top.y == y {
      active.push(edge)
      _ = waiting.pop()
    }

    end = order_band(edit active, y, next_vertex(waiting, active))
    for edit edge in active {
      crossing = walker.cross(edge.ring)
      if crossing != edge.crossing { edge.change(y, crossing, edit borders) }
      if edge.line.bottom.y == end { edge.change(end, none, edit borders) }
    }

    active.retain(edge => edge.line.bottom.y > end)
    y = end
  }

  borders
}

// Returns the next y at which an edge begins or ends.
fn next_vertex(waiting: [Edge], active: [Edge]) -> Position {
  var y = waiting.last()?.line.top.y else active[0].line.bottom.y
  for edge in active { y = min(y, edge.line.bottom.y) }
  y
}

// Sorts the edges from left to right just below `top`, and returns how far down towards `bottom`
// that order holds. The first two edges to cross are always neighbors.
fn order_band(edit edges: [Edge], top: Position, bottom: Position) -> Position {
  edges.sort_with((a, b) => is_left_of(a.line, b.line, top, bottom))

  var end = bottom
  for i in 1..edges.size {
    end = min(end, meeting(edges[i - 1].line, edges[i].line, top, bottom))
  }

  end
}

fn is_left_of(a: Line, b: Line, top: Position, bottom: Position) -> Bool {
  if b.is_wholly_left_of(a) { return false }
  if a.is_wholly_left_of(b) { return true }

  gap = b.x_at(top) - a.x_at(top)
  if gap != 0 { gap > 0 } else { a.x_at(bottom) < b.x_at(bottom) }
}

// Returns the y at which `left` crosses `right`, or `bottom` if it doesn't. That's always below
// `top`, so that the sweep moves on.
fn meeting(left: Line, right: Line, top: Position, bottom: Position) -> Position {
  if left.is_wholly_left_of(right) { return bottom }

  overshoot = left.x_at(bottom) - right.x_at(bottom)
  if overshoot <= 0 { return bottom }

  gap = right.x_at(top) - left.x_at(top)
  top + max(1, Int(i128(bottom - top) * gap / (gap + overshoot)))
}
