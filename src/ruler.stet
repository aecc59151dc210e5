// Measures the walls of two frames along one axis: the homes' frame, and the values'.
//
// A ruler starts at the homes' origin, and divides each of their cells into equal ticks. Positions
// are billionths of a tick. So the homes' walls are exact, and the values' round as points do.

import ./frame { Extent, Index, Position, doubt, max_position, place_on_axis, side }

// A frame's columns, or its rows.
pub data Axis { origin: F64, step: F64, count: Extent }

// With a ninth of the smaller cell as the tick, thirds are exact as well as decimals. Otherwise
// rounding would decide ties between cells of 20 and 30 m.
const ticks_per_smaller_cell = 9

// Beyond this ratio of the two steps, positions would be finer than a float can give them.
const max_ratio = 10_000

// The number of ticks in one of the homes' cells.
pub type Ticks = Int where 1 <= it <= ticks_per_smaller_cell * max_ratio

pub fn ticks_for(homes: Axis, values: Axis) -> Ticks {
  ticks_per_smaller_cell * (homes.step / values.step).abs().round().to_int_clamped(1, max_ratio)
}

pub data Ruler { homes: Axis, values: Axis, ticks: Ticks }

// What lies between one wall of either frame and the next. `value` is the values' row or column,
// and is none off their grid.
pub data Interval { from: Position, to: Position, value: Index? } where 0 <= from < to

pub fn Interval.length(self) -> Int { @to - @from }

// A tick's length on the map.
pub fn Ruler.step(self) -> F64 { @homes.step / F64(@ticks) }

// Returns the homes' row or column at a position.
pub fn Ruler.home_at(self, position: Position) -> Int { position.floor_div(@ticks * side) }

// Returns where one of the homes' cells begins, or the last position if that comes first.
pub fn Ruler.home_wall(self, index: Size) -> Position {
  Int(min(i128(index) * (@ticks * side), max_position))
}

// Returns where the homes' last cell ends.
pub fn Ruler.end(self) -> Position { @home_wall(@homes.count) }

pub fn Ruler.interval_at(self, position: Position) -> Interval {
  require 0 <= position < max_position

  claim result.from <= position < result.to
  claim if result.value is some(index) { index < @values.count }

  home = @home_at(position)
  var from = @home_wall(home), to = @home_wall(home + 1)

  // This searches for the values' walls on each side. -1 and count + 1 stand for no wall.
  var before = -1, after = @values.count + 1
  while after - before > 1 {
    decreases after - before

    middle = (before + after) / 2
    wall = @value_wall(middle)
    if wall <= position {
      before = middle
      from = max(from, wall)
    } else {
      after = middle
      to = min(to, wall)
    }
  }

  if not 0 <= before < @values.count { return Interval { from, to, value: none } }
  Interval { from, to, value: if @is_reversed() { @values.count - 1 - before } else { before } }
}

pub fn Ruler.interval_at_middle(self, home: Index) -> Interval {
  @interval_at((@home_wall(home) + @home_wall(home + 1) - 1) / 2)
}

// Returns the least thickness that counts as ground near a position. It's 10⁻⁸ of the smaller cell,
// as for a cover, or else as much as rounding can leave between a wall and a border along it.
pub fn Ruler.least_thickness(self, position: Position) -> F64 {
  step = @step()
  smaller_cell = min(F64(@ticks), (@values.step / step).abs())
  coordinate = @homes.origin + F64(position) / F64(side) * step
  rounding = doubt(coordinate, @homes.origin, step) + doubt(coordinate, @values.origin, step)
  max(1e-8 * smaller_cell * F64(side), rounding * F64(side) + 2.0).round()
}

fn Ruler.is_reversed(self) -> Bool { (@homes.step < 0.0) != (@values.step < 0.0) }

// Returns the values' nth wall in the ruler's direction. One that's out of reach is put at the
// furthest position, since no district reaches beyond that.
fn Ruler.value_wall(self, nth: Size) -> Position {
  index = if @is_reversed() { @values.count - nth } else { nth }
  coordinate = @values.origin + F64(index) * @values.step
  is_ahead = (coordinate > @homes.origin) == (@homes.step > 0.0)
  place_on_axis(coordinate, @homes.origin, @step())
    else if is_ahead { max_position } else { -max_position }
}
