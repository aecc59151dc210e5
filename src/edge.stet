// Edges, which are stretches that know their rings, and how two of them lie beside each other.

import ./frame { Position }
import ./line { Line, Stretch }

// One sweep takes up to this many parts, each with up to this many holes.
//
// A part's outer ring and each of its holes have a bit of one u16, so this can't be above 15. Even
// below that, more would cost time. Each step across an edge copies a u16 for every part, which is
// now 16 bytes, and more edges would cross before any were dropped. It would also change how
// crossings are rounded, and so move some fractions by a few billionths.
pub const parts_per_sweep = 8

type PartIndex = u8 where it < parts_per_sweep

// Each of a part's rings has its own bit.
pub data Ring { part: PartIndex, bit: u16 }

pub data Edge { stretch: Stretch, ring: Ring }

pub spec fn Edge.spans(self, y: Int) -> Bool { @stretch.from <= y <= @stretch.to }

// The edge is left of the other at y, or they part there and it goes to the left.
pub inline fn Edge.is_left_of(self, other: Edge, y: Position) -> Bool {
  proved require @spans(y) and other.spans(y)

  line = @stretch.line
  other_line = other.stretch.line
  if other_line.is_wholly_left_of(line) { return false }
  if line.is_wholly_left_of(other_line) { return true }

  gap = other_line.x_at(y) - line.x_at(y)
  to = min(@stretch.to, other.stretch.to)
  if gap != 0 { gap > 0 } else { line.x_at(to) < other_line.x_at(to) }
}

// Orders edges that begin together from left to right. Where two parts share an edge, the later
// part is usually on the right. Entering it before leaving the other drops the edge between them.
pub inline fn Edge.rank(self) -> (Position, F64, Int) {
  Line { top, bottom } = @stretch.line
  (
    @stretch.line.x_at(@stretch.from),
    F64(bottom.x - top.x) / F64(bottom.y - top.y),
    -Int(@ring.part),
  )
}

// Returns the y at which the edge has passed its right neighbor, if it does. That's always below
// `y`, so that the sweep moves on.
pub fn Edge.meeting(self, right: Edge, y: Position) -> Position? {
  proved require @spans(y) and right.spans(y)
  claim if result is some(later) { y < later }

  line = @stretch.line
  right_line = right.stretch.line
  to = min(@stretch.to, right.stretch.to)
  if to == y or line.is_wholly_left_of(right_line) { return none }

  overshoot = line.x_at(to) - right_line.x_at(to)
  if overshoot <= 0 { return none }

  // Rounding can leave two edges that nearly coincide the wrong way round.
  gap = right_line.x_at(y) - line.x_at(y)
  if gap <= 0 { return y + 1 }
  to - Int(i128(to - y) * overshoot / (gap + overshoot))
}
