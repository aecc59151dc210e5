// Shapes, frames and grids for the other tests.

import ./frame { Frame, Point }
import ./grid { Grid }

// A frame whose map coordinates are just columns and rows.
pub fn unit_frame(columns: Int, rows: Int) -> Frame {
  Frame { origin: Point { x: 0.0, y: 0.0 }, step_x: 1.0, step_y: 1.0, columns, rows }
}

// Hectare cells, with row 0 from y = 100 down to y = 0.
pub fn hectare_frame(columns: Int, rows: Int = 1) -> Frame {
  Frame { origin: Point { x: 0.0, y: 100.0 }, step_x: 100.0, step_y: -100.0, columns, rows }
}

pub fn ring(corners: [(F64, F64)]) -> List<Point> { corners.map(((x, y)) => Point { x, y }) }

pub fn box(left: F64, top: F64, right: F64, bottom: F64) -> List<Point> {
  ring([(left, top), (right, top), (right, bottom), (left, bottom)])
}

// A grid on a unit frame, with its values row by row. -1 marks a missing one.
pub fn grid_of(columns: Int, values: [F64]) -> Grid {
  Grid {
    frame: unit_frame(columns, values.size / columns),
    samples: :float64(values),
    first: 0,
    row_stride: columns,
    column_stride: 1,
    nodata: -1.0,
  }
}
