// Where a grid lies on the map, and the whole numbers that the geometry is done in.

import ./problem { Problem }

// Lengths are whole billionths of a cell's side. Whole numbers cancel exactly, so a cell outside a
// zone is left with no trace of it.
pub const side = 1_000_000_000

// This is as many cells as keeps the difference of two positions within an Int.
pub const max_cells = 1_000_000_000

pub const max_position = max_cells * side

// A frame's number of rows or columns, and the index of one.
pub type Extent = Int where 1 <= it <= max_cells
pub type Index = Int where 0 <= it < max_cells

pub type Position = Int where -max_position <= it <= max_position

// A place on the map, in the same coordinates as the frame.
pub data Point { x: F64, y: F64 }

// A place on the grid. x grows with the column, and y with the row.
pub data GridPoint { x: Position, y: Position }

// Where a grid lies on the map. The cell at (row, column) reaches from
// (origin.x + column * step_x, origin.y + row * step_y) to one step further in each direction.
// So step_y is negative if row 0 is the northernmost, as in a GeoTIFF.
pub data Frame { origin: Point, step_x: F64, step_y: F64, columns: Int, rows: Int }

pub spec fn Frame.is_valid(self) -> Bool {
  @origin.x.is_finite()
    and @origin.y.is_finite()
    and @step_x.is_finite()
    and @step_x != 0.0
    and @step_y.is_finite()
    and @step_y != 0.0
    and 1 <= @columns <= 1_000_000_000
    and 1 <= @rows <= 1_000_000_000
}

pub spec fn Frame.has_cell(self, row: Int, column: Int) -> Bool {
  0 <= row < @rows and 0 <= column < @columns
}

pub fn Frame.validate(self) fails Problem {
  claim if @is_valid() { succeeds } else { fails :bad_frame }
  claim if succeeds { 1 <= @columns <= max_cells and 1 <= @rows <= max_cells }

  if not (@origin.x.is_finite() and @origin.y.is_finite()) { fail :bad_frame }
  if not (is_step(@step_x) and is_step(@step_y)) { fail :bad_frame }
  if not (1 <= @columns <= max_cells and 1 <= @rows <= max_cells) { fail :bad_frame }
}

fn is_step(step: F64) -> Bool { step.is_finite() and step != 0.0 }

// The point is within 10⁹ cells of the origin, which it isn't if it's NaN or infinite.
pub spec fn Frame.reaches(self, point: Point) -> Bool {
  ((point.x - @origin.x) / @step_x).abs() <= 1e9 and ((point.y - @origin.y) / @step_y).abs() <= 1e9
}

// Returns none if the point isn't finite, or is more than max_cells from the origin.
pub fn Frame.locate(self, point: Point) -> GridPoint? {
  claim (result is not none) == @reaches(point)

  GridPoint {
    x: try place_on_axis(point.x, @origin.x, @step_x),
    y: try place_on_axis(point.y, @origin.y, @step_y),
  }
}

// A coordinate that's on a cell's wall, as nearly as floats can say, is put exactly on it. On a
// fine frame it could otherwise be many billionths into the next cell.
pub fn place_on_axis(coordinate: F64, origin: F64, step: F64) -> Position? {
  claim (result is not none) == (((coordinate - origin) / step).abs() <= 1e9)

  cells = (coordinate - origin) / step
  position = try to_position(cells)
  is_on_wall = (cells - cells.round()).abs() <= doubt(coordinate, origin, step)
  if is_on_wall { nearest_wall(position) } else { position }
}

// In cells, how far the three numbers' own rounding and the arithmetic may move a coordinate.
pub fn doubt(coordinate: F64, origin: F64, step: F64) -> F64 {
  (cells, epsilon) = ((coordinate - origin) / step, F64.epsilon())
  (epsilon * coordinate.abs() + epsilon * origin.abs()) / step.abs() + 2.0 * epsilon * cells.abs()
}

fn nearest_wall(position: Position) -> Position { (position + side / 2).floor_div(side) * side }

fn to_position(cells: F64) -> Position? {
  claim (result is not none) == (cells.abs() <= 1e9)

  (cells * F64(side)).round().to_int(-max_position, max_position)
}
