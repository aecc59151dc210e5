// Lines on the grid, and the stretches of them that an outline is made of.

import ./frame { GridPoint, Position }

// Its ends are in order of y, so two zones that share a line round it in the same way.
pub data Line { top: GridPoint, bottom: GridPoint } where top.y < bottom.y

pub inline fn Line.x_at(self, y: Position) -> Position {
  require @top.y <= y <= @bottom.y

  claim min(@top.x, @bottom.x) <= result <= max(@top.x, @bottom.x)

  // Most calls are for an end, and dividing is slow.
  if y == @top.y or @top.x == @bottom.x { return @top.x }
  if y == @bottom.y { return @bottom.x }

  run = i128(@bottom.x - @top.x) * (y - @top.y)
  @top.x + Int(run.floor_div(@bottom.y - @top.y))
}

pub fn Line.is_wholly_left_of(self, other: Line) -> Bool {
  max(@top.x, @bottom.x) < min(other.top.x, other.bottom.x)
}

// The part of a line from the height `from` down to the height `to`. It's never empty.
pub data Stretch { line: Line, from: Position, to: Position }
  where line.top.y <= from < to <= line.bottom.y

// What happens to someone who crosses a line from left to right.
pub table Crossing | sign: Int {
  enters           | 1
  leaves           | -1
}

// A stretch that has the zone on just one side.
pub data Border { stretch: Stretch, crossing: Crossing }
