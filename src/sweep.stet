// Goes down the rows, and keeps the stretches of each edge that have the zone on just one side.

import ./frame { Position, max_position }
import ./outline { Border, Crossing, Line }

pub data Stretch { line: Line, from: Position, to: Position }
  where line.top.y <= from < to <= line.bottom.y

// A polygon on the grid, or several that were merged. Each list of stretches encloses the ground
// that has an odd number of them to its left.
pub data Part { outer: List<Stretch>, holes: List<List<Stretch>> = [] }

pub fn borders_of_union(parts: [Part]) -> List<Border> {
  var edges = List<Edge>(), walker = Walker {}
  for part in parts {
    invariant are_new(edges, walker.rings.size)

    outer = walker.add_polygon(part.holes.size)
    add_edges(edit edges, part.outer, outer)
    for hole, stretches in part.holes {
      invariant are_new(edges, outer + 1 + hole)

      add_edges(edit edges, stretches, outer + 1 + hole)
    }
  }

  sweep(edges, walker)
}

// `crossing` is what the edge has been since y = `since`, and is none while it isn't a border. The
// edge ends at y = `until`.
type Edge { line: Line, ring: Size, since: Position, until: Position, crossing: Crossing? = none }
  where line.top.y <= since <= until <= line.bottom.y

// No edge has been swept to its end, and each belongs to one of the rings.
spec fn are_new(edges: [Edge], ring_count: Int) -> Bool {
  every edge in edges { edge.ring < ring_count and edge.since < edge.until }
}

fn add_edges(edit edges: List<Edge>, stretches: [Stretch], ring: Size) {
  claim if are_new(old edges, ring) { are_new(edges, ring + 1) }

  for Stretch { line, from, to } in stretches {
    edges.push(Edge { line, ring, since: from, until: to })
  }
}

// Ends the edge's present stretch at y, and begins another.
fn Edge.change(edit self, y: Position, next: Crossing?, edit borders: List<Border>) {
  require @since <= y <= @until

  if @crossing is some(crossing) {
    borders.push(Border { line: @line, from: @since, to: y, crossing })
  }

  @since = y
  @crossing = next
}

type Ring { polygon: Size, is_hole: Bool, is_inside: Bool = false }

// Someone who walks from left to right, and knows whether they're in the zone. A whole walk crosses
// each ring an even number of times, so it leaves them ready for the next.
type Walker {
  rings: List<Ring> = [],
  // For each polygon, the holes that they're in, plus 1 if they're outside its outer ring.
  exclusions: List<Int> = [],
  polygons_entered: Int = 0,
}
  claim every ring in @rings { ring.polygon < @exclusions.size }
  claim every polygon, count in @exclusions {
    count == @rings.count(ring => excludes(ring, polygon))
  }
  claim @polygons_entered == @exclusions.count(count => count == 0)

spec fn excludes(ring: Ring, polygon: Int) -> Bool {
  ring.polygon == polygon and ring.is_inside == ring.is_hole
}

// Returns the index of the polygon's outer ring, which its holes follow.
fn Walker.add_polygon(edit self, hole_count: Size) -> Size {
  claim result == old @rings.size and @rings.size == result + 1 + hole_count

  (outer, polygon) = (@rings.size, @exclusions.size)
  @rings.push(Ring { polygon, is_hole: false })
  @rings.grow_by(hole_count, Ring { polygon, is_hole: true })
  @exclusions.push(1)
  outer
}

// Returns none if the walker is as much in or out of the zone as before.
fn Walker.cross(edit self, ring_index: Size) -> Crossing? {
  require ring_index < @rings.size

  claim @rings.size == old @rings.size

  edit ring = @rings[ring_index]
  ring.is_inside = not ring.is_inside

  edit exclusions = @exclusions[ring.polygon]
  if ring.is_inside == ring.is_hole {
    exclusions += 1
    if exclusions > 1 { return none }
    @polygons_entered -= 1
    if @polygons_entered == 0 { :leaves } else { none }
  } else {
    exclusions -= 1
    if exclusions > 0 { return none }
    @polygons_entered += 1
    if @polygons_entered == 1 { :enters } else { none }
  }
}

// Goes down in bands in which no edge begins, ends or crosses another, and walks across each.
fn sweep(take waiting: List<Edge>, take walker: Walker) -> List<Border> {
  proved require are_new(waiting, walker.rings.size)

  waiting.sort_by_int(edge => -edge.since)

  var borders = List<Border>(), active = List<Edge>()
  var y = waiting.last()?.since else return borders
  while not (waiting.is_empty() and active.is_empty()) {
    invariant are_waiting(waiting, y) and are_new(waiting, walker.rings.size)
    invariant are_active(active, y, walker.rings.size)
    decreases max_position - y

    while waiting.last() is some(edge) and edge.since == y {
      invariant are_waiting(waiting, y) and are_new(waiting, walker.rings.size)
      invariant are_active(active, y, walker.rings.size)

      active.push(edge)
      _ = waiting.pop()
    }

    bottom = next_vertex(waiting, active)

    // No edge that begins at y is still waiting, so the band isn't empty and the sweep moves on.
    prove y < bottom
    end = order_band(edit active, y, bottom)
    walk_band(edit active, y, end, edit walker, edit borders)
    active.retain(edge => edge.until > end)
    y = end
  }

  borders
}

// Crosses the edges from left to right, in the band from `top` to `bottom`.
fn walk_band(
  edit edges: [Edge],
  top: Position,
  bottom: Position,
  edit walker: Walker,
  edit borders: List<Border>,
) {
  proved require top < bottom and are_active(edges, top, walker.rings.size)
  claim walker.rings.size == old walker.rings.size
  claim every edge in edges { edge.ring < walker.rings.size and edge.since <= bottom }

  for edit edge in edges {
    crossing = walker.cross(edge.ring)
    if crossing != edge.crossing { edge.change(top, crossing, edit borders) }
    if edge.until == bottom { edge.change(bottom, none, edit borders) }
  }
}

// The edges begin at or below y, and the first to begin is last in the list.
spec fn are_waiting(edges: [Edge], y: Int) -> Bool {
  every j, edge in edges {
    y <= edge.since and every i in 0..j { edge.since <= edges[i].since }
  }
}

spec fn are_active(edges: [Edge], y: Int, ring_count: Int) -> Bool {
  every edge in edges { edge.ring < ring_count and edge.since <= y < edge.until }
}

// Returns the next y at which an edge begins or ends.
fn next_vertex(waiting: [Edge], active: [Edge]) -> Position {
  require not (waiting.is_empty() and active.is_empty())

  claim every edge in active { result <= edge.until }
  claim if waiting.last() is some(next) { result <= next.since }
  claim waiting.last()?.since == result or any edge in active { result == edge.until }

  var y = waiting.last()?.since else active[0].until
  for edge in active { y = min(y, edge.until) }
  y
}

// Sorts the edges from left to right just below `top`, and returns how far down towards `bottom`
// that order holds. The first two edges to cross are always neighbors.
fn order_band(edit edges: [Edge], top: Position, bottom: Position) -> Position {
  proved require top < bottom and every edge in edges { spans(edge.line, top, bottom) }
  claim top < result <= bottom and is_permutation(edges, old edges)

  prove is_strict_weak_order(edges, (a, b) => is_left_of(a.line, b.line, top, bottom))
  edges.sort_with((a, b) => is_left_of(a.line, b.line, top, bottom))
  prove every edge in edges { spans(edge.line, top, bottom) }
  prove every i in 1..edges.size { edges[i - 1].line.x_at(top) <= edges[i].line.x_at(top) }

  var end = bottom
  for i in 1..edges.size {
    end = min(end, meeting(edges[i - 1].line, edges[i].line, top, bottom))
  }

  end
}

fn is_left_of(a: Line, b: Line, top: Position, bottom: Position) -> Bool {
  require spans(a, top, bottom), spans(b, top, bottom)
  claim never panics
  claim result
    == (a.x_at(top) < b.x_at(top)
      or (a.x_at(top) == b.x_at(top) and a.x_at(bottom) < b.x_at(bottom)))

  if is_wholly_left_of(b, a) { return false }
  if is_wholly_left_of(a, b) { return true }

  gap = b.x_at(top) - a.x_at(top)
  if gap != 0 { gap > 0 } else { a.x_at(bottom) < b.x_at(bottom) }
}

// Returns the y at which `left` crosses `right`, or `bottom` if it doesn't. That's always below
// `top`, so that the sweep moves on.
fn meeting(left: Line, right: Line, top: Position, bottom: Position) -> Position {
  require spans(left, top, bottom), spans(right, top, bottom)
  proved require left.x_at(top) <= right.x_at(top)
  claim top < result <= bottom

  if is_wholly_left_of(left, right) { return bottom }

  overshoot = left.x_at(bottom) - right.x_at(bottom)
  if overshoot <= 0 { return bottom }

  gap = right.x_at(top) - left.x_at(top)
  top + max(1, Int(i128(bottom - top) * gap / (gap + overshoot)))
}

fn spans(line: Line, from: Position, to: Position) -> Bool {
  line.top.y <= from < to <= line.bottom.y
}

fn is_wholly_left_of(line: Line, other: Line) -> Bool {
  max(line.top.x, line.bottom.x) < min(other.top.x, other.bottom.x)
}
