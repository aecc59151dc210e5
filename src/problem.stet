// Everything that a call can be refused for.

// Which point of a zone. Ring 0 is the polygon's outer ring, and ring 1 is its first hole.
pub data PointIndex { polygon: Int, ring: Int, point: Int }

pub data Cell { row: Int, column: Int }

// A zone's area in cells, split by whether the grids have values there.
pub data Areas { known: F64, missing: F64, off_grid: F64 }

// C numbers the cases in this order, so a new one goes last.
pub type Problem =
  | bad_frame
  | bad_point(PointIndex)
  | bad_layout
  | different_frames
  | infinite_value(Cell)
  | bad_weight(Cell)
  | bad_percent(Int)
  | negative_homes
  | bad_land_use(Int)
  | overflow
  | no_suitable_cell(Areas)
  | bad_placement(Int)
  | bad_limit(Int)
  | too_little_room(Int)  // Holds the most homes that the district has room for.

Problem is Shown {
  fn text(self) -> Text {
    match self {
      :bad_frame =>
        "a frame needs a finite origin, finite steps other than 0, and 1 to 10^9 rows and columns"
      :bad_point(at) => "point {at.point} of ring {at.ring} of polygon {at.polygon} "
        + "isn't within 10^9 cells of the grid's origin"
      :bad_layout => "a grid's stride is 0, or its layout makes two cells read the same item "
        + "or puts a cell outside its array"
      :different_frames => "the values and the weights have different frames"
      :infinite_value(at) => "the value at row {at.row}, column {at.column} is infinite"
      :bad_weight(at) => "the weight at row {at.row}, column {at.column} is negative or infinite"
      :bad_percent(index) => "percentage {index} isn't from 0 to 100"
      :negative_homes => "the number of homes is negative"
      :bad_land_use(index) => "land use {index} repeats a code, "
        + "its weight isn't finite and at least 0, or its ceiling is below 1"
      :overflow => "the zone's values, weights or homes are too large to add up"
      :no_suitable_cell(areas) =>
        "the district has no suitable cell: {areas.known} cells are excluded, "
          + "{areas.missing} have no land use and {areas.off_grid} are off the grid"
      :bad_placement(index) => "placement {index} is outside its frame, repeats a cell, "
        + "has negative homes or has homes outside the district"
      :bad_limit(index) => "limit {index} isn't finite, or isn't above the one before"
      :too_little_room(room) =>
        "the district has too many homes: its ceilings leave room for {room}"
    }
  }
}
