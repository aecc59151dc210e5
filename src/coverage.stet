// Works out how much of each cell a zone covers.
//
// A border that enters the zone adds all the ground to its right, and one that leaves takes it away
// again. Only the cells that a border passes through differ from their left neighbors, so the work
// and the memory go by the length of the borders, and not by the size of the grid.

import math { ExactSum }
import ./frame { Extent, Frame, Index, Position, max_cells, side }
import ./line { Border, Crossing, Stretch }
import ./outline { Polygon, is_bad_point, is_in_reach, outline }
import ./problem { Problem }

// Covered areas are whole billionths of a cell.
pub const whole_cell = 1_000_000_000

// Rounding can leave a few billionths in a cell that the zone only touches. If those counted, a
// district that's all water could put every home on its neighbor's shore.
const min_cover = 10

pub type Cover = Int where min_cover <= it <= whole_cell

// `count` cells of one row, from `column` on, that each have the same cover.
pub data Run { row: Index, column: Index, count: Extent, cover: Cover }
  where column + count <= max_cells

pub spec fn are_inside(runs: [Run], rows: Int, columns: Int) -> Bool {
  every run in runs { run.row < rows and run.column + run.count <= columns }
}

// Each run ends before any later one begins, so no cell is in two of them.
pub spec fn are_in_order(runs: [Run]) -> Bool {
  every j in 0..runs.size {
    every i in 0..j { ends_before(runs[i], runs[j].row, runs[j].column) }
  }
}

pub spec fn ends_before(run: Run, row: Int, column: Int) -> Bool {
  run.row < row or (run.row == row and run.column + run.count <= column)
}

pub spec data CoveredCell { row: Index, column: Index, cover: Cover }

// The zone's cells one by one, which is how the claims about a zone speak of them.
pub spec fn cells_of(runs: [Run]) -> [CoveredCell] {
  runs.flat_map(run => cells_before(run, run.column + run.count))
}

// The run's cells before column `end`.
pub spec fn cells_before(run: Run, end: Int) -> [CoveredCell] {
  require end <= run.column + run.count

  range_list(run.column, end).map(column => CoveredCell { row: run.row, column, cover: run.cover })
}

pub proof fn is_among_cells(runs: [Run], index: Int, column: Int) {
  require 0 <= index < runs.size
  require runs[index].column <= column < runs[index].column + runs[index].count

  spec run = runs[index]
  claim cells_of(runs).has(CoveredCell { row: run.row, column, cover: run.cover })

  prove cells_before(run, run.column + run.count)[column - run.column]
    == CoveredCell { row: run.row, column, cover: run.cover }
}

pub proof fn no_cell_twice(runs: [Run]) {
  require are_in_order(runs)
  claim cells_of(runs).all_distinct(cell => (cell.row, cell.column))
}

// The runs are in order of row and then column. `off_grid` is the zone's other area, in cells.
pub data Footprint { runs: List<Run>, off_grid: F64 }

pub spec fn is_fault_of_zone(problem: Problem, frame: Frame, zone: [Polygon]) -> Bool {
  match problem {
    :bad_frame => not frame.is_valid()
    :bad_point(at) => frame.is_valid() and is_bad_point(frame, zone, at)
    else => false
  }
}

pub fn footprint(frame: Frame, zone: [Polygon]) -> Footprint fails Problem {
  claim if succeeds { are_inside(result.runs, frame.rows, frame.columns) }
  claim if succeeds { are_in_order(result.runs) }

  claim succeeds == (frame.is_valid() and is_in_reach(frame, zone))
  claim if fails problem { is_fault_of_zone(problem, frame, zone) }
  claim terminates

  frame.validate()
  borders = outline(frame, zone)

  var steps = List<Step>()
  steps.reserve(4 * borders.size)
  for border in borders { add_border(edit steps, frame.rows, frame.columns, border) }
  runs = to_runs(steps, frame.rows, frame.columns)
  Footprint { off_grid: area_off_grid(frame.rows, frame.columns, borders, runs), runs }
}

// Returns an area that's in billionths as a number of cells.
pub fn in_cells(billionths: i128) -> F64 { F64(billionths) / F64(whole_cell) }

// From this cell to the end of its row, the covered area changes by `change`. That's in square
// billionths, and doubled so that a triangle's is whole. `column` may be just past the last.
type Step { row: Index, column: Int, change: Int } where 0 <= column <= max_cells

spec fn are_on_grid(steps: [Step], rows: Int, columns: Int) -> Bool {
  every step in steps { step.row < rows and step.column <= columns }
}

const doubled_area_per_cover = 2 * side * side / whole_cell

fn add_border(edit steps: List<Step>, rows: Extent, columns: Extent, border: Border) {
  claim if are_on_grid(old steps, rows, columns) { are_on_grid(steps, rows, columns) }

  Stretch { line, from, to } = border.stretch
  var y = max(from, 0)
  end = min(to, rows * side)
  while y < end {
    row = y / side
    next = min((row + 1) * side, end)
    (a, b) = (line.x_at(y), line.x_at(next))
    piece = Piece { row, left: min(a, b), right: max(a, b), height: next - y }
    add_piece(edit steps, columns, piece, border.crossing)
    y = next
  }
}

// The part of a border that's in one row.
type Piece { row: Index, left: Position, right: Position, height: Int }
  where left <= right and 0 < height <= side

fn add_piece(edit steps: List<Step>, columns: Extent, piece: Piece, crossing: Crossing) {
  // A piece that's left of the grid acts on column 0, and one that's right of it acts on no cell.
  first = piece.left.floor_div(side).clamp(0, columns)
  past = (piece.right.floor_div(side) + 1).clamp(0, columns)

  var before = 0
  for column in first..=past {
    area = if column < past { piece.area_to_right(column) } else { 2 * side * piece.height }
    steps.push(Step { row: piece.row, column, change: crossing.sign * (area - before) })
    before = area
  }
}

// Returns the doubled area to the right of the piece, in a cell that it reaches.
fn Piece.area_to_right(self, column: Index) -> Int {
  require @left < (column + 1) * side and column * side <= @right

  claim 0 <= result <= 2 * side * @height

  wall = (column + 1) * side
  if @left == @right { return 2 * (wall - @left) * @height }

  // It's a rectangle beside what's in earlier cells, and a trapezoid beside what's in this one.
  (from, to) = (max(@left, wall - side), min(@right, wall))
  earlier = @height_up_to(from)
  2 * side * earlier + (wall - from + wall - to) * (@height_up_to(to) - earlier)
}

fn Piece.height_up_to(self, x: Position) -> Int {
  require @left <= x <= @right and @left < @right

  claim 0 <= result <= @height

  // Most pieces are within one cell, and dividing is slow.
  if x == @left { return 0 }
  if x == @right { return @height }
  Int(i128(@height) * (x - @left) / (@right - @left))
}

// Each row's steps add up to 0, so one running total serves for all of them.
fn to_runs(take steps: List<Step>, rows: Extent, columns: Extent) -> List<Run> {
  proved require are_on_grid(steps, rows, columns)
  claim are_inside(result, rows, columns) and are_in_order(result)

  steps.sort_by_int(step => step.row * (columns + 1) + step.column)

  var runs = List<Run>(), area: i128 = 0
  for i in 1..steps.size {
    invariant every run in runs { ends_before(run, steps[i - 1].row, steps[i - 1].column) }

    (step, next) = (steps[i - 1], steps[i])

    // The sort's key keeps the rows apart, because no column is past `columns`.
    prove step.row < next.row or (step.row == next.row and step.column <= next.column)
    area += step.change
    if next.row != step.row or next.column == step.column { continue }

    // Borders that were rounded apart can add up to a few billionths more than a whole cell.
    cover = min((area + doubled_area_per_cover / 2) / doubled_area_per_cover, whole_cell)
    if cover < min_cover { continue }
    count = next.column - step.column
    push_run(edit runs, Run { row: step.row, column: step.column, count, cover: Int(cover) })
  }

  runs
}

fn push_run(edit runs: List<Run>, run: Run) {
  if edit runs.last() is some(last)
      and last.row == run.row
      and last.column + last.count == run.column
      and last.cover == run.cover {
    last.count += run.count
  } else {
    runs.push(run)
  }
}

fn area_off_grid(rows: Extent, columns: Extent, borders: [Border], runs: [Run]) -> F64 {
  is_cut_off = borders.any(border => {
    Stretch { line, from, to } = border.stretch
    (a, b) = (line.x_at(from), line.x_at(to))
    min(a, b) < 0 or max(a, b) > columns * side or from < 0 or to > rows * side
  })

  // The two areas are rounded differently, so their difference wouldn't be exactly 0.
  if not is_cut_off { return 0.0 }

  var doubled = ExactSum.new()
  for border in borders {
    Stretch { line, from, to } = border.stretch
    (a, b) = (line.x_at(from), line.x_at(to))
    doubled.add_product(F64(a + b), F64(border.crossing.sign * (from - to)))
  }

  var on_grid: i128 = 0
  for run in runs { on_grid += i128(run.count) * run.cover }
  max(doubled.value() / F64(2 * side * side) - in_cells(on_grid), 0.0)
}
