// Shapes, frames and grids for the other tests.

import random
import ./frame { Frame, Point }
import ./grid { Grid }

// A frame whose map coordinates are just columns and rows.
pub fn unit_frame(columns: Int, rows: Int) -> Frame {
  Frame { origin: Point { x: 0.0, y: 0.0 }, step_x: 1.0, step_y: 1.0, columns, rows }
}

// Hectare cells, with row 0 from y = 100 down to y = 0.
pub fn hectare_frame(columns: Int, rows: Int = 1) -> Frame {
  Frame { origin: Point { x: 0.0, y: 100.0 }, step_x: 100.0, step_y: -100.0, columns, rows }
}

// These are in the Dutch national grid, UTM and degrees. Their rows run either way, as do their
// columns, and floats can't hold all of their steps.
pub const real_frames: List<Frame> = [
  real_frame(13_600.0, 619_300.0, 100.0, -100.0),
  real_frame(155_000.3, 463_000.7, 0.1, -0.1),
  real_frame(628_412.5, 5_804_100.0, 2.5, -4.0),
  real_frame(278_000.0, 306_800.0, -25.0, 10.0),
  real_frame(4.7287, 52.4311, 1.0 / 3600.0, -1.0 / 3600.0),
]

fn real_frame(x: F64, y: F64, step_x: F64, step_y: F64) -> Frame {
  Frame { origin: Point { x, y }, step_x, step_y, columns: 600, rows: 400 }
}

pub fn on_map(frame: Frame, column: F64, row: F64) -> Point {
  Point { x: frame.origin.x + column * frame.step_x, y: frame.origin.y + row * frame.step_y }
}

pub fn ring(corners: [(F64, F64)]) -> List<Point> { corners.map(((x, y)) => Point { x, y }) }

pub fn box(left: F64, top: F64, right: F64, bottom: F64) -> List<Point> {
  ring([(left, top), (right, top), (right, bottom), (left, bottom)])
}

// It has 3 to 6 points, each anywhere from -1 to 5.
pub fn random_ring(edit rng: random.Rng) -> List<Point> {
  List.filled_by(3 + rng.below(4), _ => Point {
    x: rng.float() * 6.0 - 1.0,
    y: rng.float() * 6.0 - 1.0,
  })
}

// The points are on a lattice from -1 to 4, with `fineness` steps to a cell.
pub fn lattice_ring(edit rng: random.Rng, fineness: Int) -> List<Point> {
  var points = List<Point>()
  for _ in 0..2 + rng.below(5) {
    x = F64(rng.below(5 * fineness + 1)) / F64(fineness) - 1.0
    y = F64(rng.below(5 * fineness + 1)) / F64(fineness) - 1.0
    points.push(Point { x, y })
  }

  points
}

// A grid on a unit frame, with its values row by row. -1 marks a missing one.
pub fn grid_of(columns: Int, values: [F64]) -> Grid {
  Grid {
    frame: unit_frame(columns, values.size / columns),
    samples: :float64(values),
    first: 0,
    row_stride: columns,
    column_stride: 1,
    nodata: -1.0,
  }
}
