import random
import ./coverage { footprint }
import ./frame { Point, max_cells }
import ./plain_area { plain_area }
import ./shapes { box, lattice_ring, on_map, real_frames, unit_frame }

// Lists the homes of one plot that stand in each of the values' cells, row by row, and last those
// that are off the grid.
fn homes_by_cell(district: [Polygon], plot: Plot, homes: Frame, values: Frame) -> List<F64> {
  off_grid = values.rows * values.columns
  var found = List.filled(off_grid + 1, 0.0)
  for portion in portions_of(district, [plot], homes, values) {
    expect portion.homes > 0.0 and portion.homes.is_near(F64(portion.share) / F64(one_home), 1e-12)
    found[
      portion.cell.map(at => at.row * values.columns + at.column) else off_grid
    ] += portion.homes
  }

  found
}

// Returns a cell's least and greatest x and y.
fn bounds(frame: Frame, row: Int, column: Int) -> (Point, Point) {
  (a, b) = (on_map(frame, F64(column), F64(row)), on_map(frame, F64(column + 1), F64(row + 1)))
  (Point { x: min(a.x, b.x), y: min(a.y, b.y) }, Point { x: max(a.x, b.x), y: max(a.y, b.y) })
}

fn plain_area_in_both(district: [Polygon], a: (Point, Point), b: (Point, Point)) -> F64 {
  (left, right) = (max(a.0.x, b.0.x), min(a.1.x, b.1.x))
  (top, bottom) = (max(a.0.y, b.0.y), min(a.1.y, b.1.y))
  if left < right and top < bottom { plain_area(district, left, top, right, bottom) } else { 0.0 }
}

// Returns the start and the step, in the homes' cells, of four cells that lie around `middle`.
fn random_axis(edit rng: random.Rng, middle: F64) -> (F64, F64) {
  size = [0.25, 1.0 / 3.0, 0.4, 1.0, 3.0, 1000.0, 0.1 + rng.float()][rng.below(7)]
  step = size * [1.0, -1.0][rng.below(2)]
  (middle + [-0.5, 0.0, 0.5, rng.float()][rng.below(4)] - 2.0 * step, step)
}

test "homes stand where the plain version says, on any two frames" (seed: u64) {
  var rng = random.new(seed)
  frame = Frame { ..real_frames[rng.below(real_frames.size)], rows: 3, columns: 3 }
  fineness = [1, 2, 3, 997][rng.below(4)]
  rings =
    List.filled_by(3, _ => lattice_ring(edit rng, fineness).map(at => on_map(frame, at.x, at.y)))
  district = [
    Polygon { outer: rings[0], holes: [rings[1]] },
    Polygon { outer: rings[2], holes: [] },
  ]
  runs = footprint(frame, district).runs
  run = rng.choice(runs) else return
  plot = Plot { row: run.row, column: run.column + rng.below(run.count), homes: 1 }

  (x, dx) = random_axis(edit rng, F64(plot.column) + 0.5)
  (y, dy) = random_axis(edit rng, F64(plot.row) + 0.5)
  (step_x, step_y) = (dx * frame.step_x, dy * frame.step_y)
  values = Frame { origin: on_map(frame, x, y), step_x, step_y, rows: 4, columns: 4 }
  found = homes_by_cell(district, plot, frame, values)

  own = bounds(frame, plot.row, plot.column)
  cell_area = (frame.step_x * frame.step_y).abs()
  covered = plain_area_in_both(district, own, own) / cell_area
  for i in 0..16 {
    plain = plain_area_in_both(district, own, bounds(values, i / 4, i % 4)) / cell_area
    expect (found[i] * covered).is_near(plain, 2e-8)
    if plain < 1e-12 { expect found[i] == 0.0 }
  }
}

// Returns a number of millimeters as a file would give it in meters, which is the nearest float.
fn meters(millimeters: Int) -> F64 { F64(millimeters) / 1e3 }

test "a district that is one of the values' cells has no homes in another, however fine" (
  seed: u64,
) {
  var rng = random.new(seed)
  (x, y) = (628_400_000 + rng.below(999), 5_804_100_000 + rng.below(999))
  (step, home_step) = (10 + rng.below(90), meters(10 + rng.below(990)))
  origin = Point { x: meters(x), y: meters(y) }
  values = Frame { origin, step_x: meters(step), step_y: meters(step), rows: 3, columns: 3 }
  corner = Point { x: 628_000.0, y: 5_805_000.0 }
  frame = Frame {
    ..unit_frame(max_cells, max_cells),
    origin: corner,
    step_x: home_step,
    step_y: -home_step,
  }

  outer = box(meters(x + step), meters(y + step), meters(x + 2 * step), meters(y + 2 * step))
  district = [Polygon { outer, holes: [] }]
  for run in footprint(frame, district).runs {
    found =
      homes_by_cell(district, Plot { row: run.row, column: run.column, homes: 1 }, frame, values)
    expect found == List.filled_by(10, i => if i == 4 { 1.0 } else { 0.0 })
  }
}

test "the thinnest sliver has its homes spread along it" {
  district = [Polygon { outer: box(0.0, 0.0, 1.0 + 1e-8, 1.0), holes: [] }]
  step = each(1.0, 1e4)
  values = Frame {
    origin: Point { x: 1.0, y: 0.25 - step },
    step_x: step,
    step_y: step,
    rows: 2,
    columns: 1,
  }

  expect homes_by_cell(district, Plot { row: 0, column: 1, homes: 500 }, unit_frame(2, 1), values)
    == [125.0, 375.0, 0.0]
}

test "homes on a cover that's only rounding stand at the middle of their cell" {
  // Each strip is a hundredth of a billionth wide, and is rounded to a whole one.
  strips = List.filled_by(10, i => {
    box(F64(i) / 100.0 + 0.495e-9, 0.0, F64(i) / 100.0 + 0.505e-9, 1.0)
  })

  district = strips.map(outer => Polygon { outer, holes: [] })
  expect footprint(unit_frame(1, 1), district).runs.size == 1

  values = Frame { ..unit_frame(2, 1), step_x: 0.45 }
  expect homes_by_cell(district, Plot { row: 0, column: 0, homes: 7 }, unit_frame(1, 1), values)
    == [0.0, 7.0, 0.0]
}

test "a district at the far corner of the largest frame has its homes spread" {
  far = F64(max_cells)
  district = [Polygon { outer: box(far - 1.0, far - 1.0, far, far), holes: [] }]
  values = Frame { ..unit_frame(3, 1), origin: Point { x: far - 1.0, y: far - 1.0 }, step_x: 0.25 }
  plot = Plot { row: max_cells - 1, column: max_cells - 1, homes: 4 }
  expect homes_by_cell(district, plot, unit_frame(max_cells, max_cells), values)
    == [1.0, 1.0, 1.0, 1.0]
}

test "the work goes by the ground, and not by the space between its parts" {
  district = [0.0, 9e7].map(at => box(at, 0.0, at + 1.0, 1.0))
  plots = [0, 9000].map(column => Plot { row: 0, column, homes: 1 })
  frame = Frame { ..unit_frame(max_cells, 1), step_x: 1e4, step_y: 1e4 }
  found = portions_of(
    district.map(outer => Polygon { outer, holes: [] }),
    plots,
    frame,
    unit_frame(max_cells, max_cells),
  )
  expect found.map(portion => portion.cell?.column) == [0, 90_000_000]
}
