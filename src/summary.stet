// Summarizes the values of a grid that lie in a zone.

import ./coverage {
  CoveredCell, Run, are_inside, cells_before, cells_of, footprint, in_cells, is_among_cells,
  is_fault_of_zone, whole_cell,
}
import ./frame { Index, max_cells }
import ./grid { Grid, is_fault_of_grid }
import ./outline { Polygon, is_in_reach }
import ./percentile { are_good_percents, is_bad_percent, to_ranks }
import ./problem { Areas, Cell, Problem }
import ./statistics {
  Reading, Statistics, are_finite, are_percentiles_of, has_sums, is_range_of, statistics_of,
  weighted_sums,
}

// There are no statistics if no cell counts, since a total of 0 would be taken for a measurement.
pub data Summary { areas: Areas, statistics: Statistics? }

// Summarizes the values in a zone. Each cell counts by its covered fraction, times its weight if
// there's a grid of those, on the same frame. A cell whose value or weight is missing doesn't
// count.
// `percents` are the percentiles to find, each from 0 to 100, in any order.
export fn summarize(zone: [Polygon], values: Grid, weights: Grid?, percents: [F64]) -> Summary
    fails Problem {
  spec covered = footprint(values.frame, zone)
  spec cells = cells_of(covered.runs)
  spec counted = readings_of(cells, values, weights)

  // **Missing.** A missing cell adds to the missing area, and the statistics are of the others.
  claim if succeeds {
    identical(result.areas.known, in_cells(known_area(cells, values, weights)))
      and identical(result.areas.missing, in_cells(missing_area(cells, values, weights)))
      and identical(result.areas.off_grid, covered.off_grid)
  }

  claim if succeeds { (result.statistics is none) == counted.is_empty() }
  claim if succeeds and result.statistics is some(stats) {
    has_sums(stats, weighted_sums(counted)) and is_range_of(counted, stats.min, stats.max)
  }

  // **Percentiles,** in the order that they were asked for.
  claim if succeeds and result.statistics is some(stats) {
    are_percentiles_of(counted, percents, stats.percentiles)
  }

  // **Refused just if it's bad,** and for a true reason.
  spec is_well_formed = are_good_arguments(zone, values, weights, percents)
  spec is_readable = is_well_formed and are_good_cells(cells, values, weights)
  claim succeeds == (is_readable and (counted.is_empty() or are_finite(weighted_sums(counted))))
  claim if fails problem {
    if is_readable {
      problem is :overflow
    } else if is_well_formed {
      any cell in cells { is_fault_of_cell(problem, cell, values, weights) }
    } else {
      is_fault_of_arguments(problem, zone, values, weights, percents)
    }
  }

  claim terminates

  values.validate()
  if weights is some(grid) {
    grid.validate()
    if grid.frame != values.frame { fail :different_frames }
  }

  ranks = to_ranks(percents)
  found = footprint(values.frame, zone)
  Survey { readings, known, missing } = survey(found.runs, values, weights)
  Summary {
    areas: Areas { known: in_cells(known), missing: in_cells(missing), off_grid: found.off_grid },
    statistics: if readings.is_empty() { none } else { statistics_of(readings, ranks) },
  }
}

spec fn are_good_grids(values: Grid, weights: Grid?) -> Bool {
  values.is_valid()
    and if weights is some(grid) { grid.is_valid() and grid.frame == values.frame } else { true }
}

spec fn are_good_arguments(zone: [Polygon], values: Grid, weights: Grid?, percents: [F64]) -> Bool {
  are_good_grids(values, weights)
    and are_good_percents(percents)
    and is_in_reach(values.frame, zone)
}

spec fn is_fault_of_arguments(
  problem: Problem,
  zone: [Polygon],
  values: Grid,
  weights: Grid?,
  percents: [F64],
) -> Bool {
  match problem {
    :bad_frame | :bad_layout => is_fault_of_grid(problem, values)
      or (weights is some(grid) and is_fault_of_grid(problem, grid))
    :different_frames => weights is some(grid) and grid.frame != values.frame
    :bad_percent(index) => is_bad_percent(percents, index)
    else => is_fault_of_zone(problem, values.frame, zone)
  }
}

// Each cell is missing, or has a finite value and a finite weight that isn't negative.
spec fn are_good_cells(cells: [CoveredCell], values: Grid, weights: Grid?) -> Bool {
  every cell in cells {
    if values.value(cell.row, cell.column) is some(value)
        and given_weight(cell, weights) is some(weight) {
      value.is_finite() and weight.is_finite() and weight >= 0.0
    }
  }
}

spec fn is_fault_of_cell(
  problem: Problem,
  cell: CoveredCell,
  values: Grid,
  weights: Grid?,
) -> Bool {
  value = values.value(cell.row, cell.column) else return false
  weight = given_weight(cell, weights) else return false
  match problem {
    :infinite_value(at) =>
      (at.row, at.column) == (cell.row, cell.column) and value.abs() == F64.infinity()
    :bad_weight(at) =>
      (at.row, at.column) == (cell.row, cell.column) and (weight < 0.0 or weight == F64.infinity())
    else => false
  }
}

// The areas are in billionths of a cell.
type Survey { readings: List<Reading> = [], known: i128 = 0, missing: i128 = 0 }

spec fn given_weight(cell: CoveredCell, weights: Grid?) -> F64? {
  if weights is some(grid) { grid.value(cell.row, cell.column) } else { 1.0 }
}

spec fn is_missing(cell: CoveredCell, values: Grid, weights: Grid?) -> Bool {
  values.value(cell.row, cell.column) is none or given_weight(cell, weights) is none
}

spec fn known_area(cells: [CoveredCell], values: Grid, weights: Grid?) -> Int {
  cells.sum(cell => if is_missing(cell, values, weights) { 0 } else { cell.cover })
}

spec fn missing_area(cells: [CoveredCell], values: Grid, weights: Grid?) -> Int {
  cells.sum(cell => if is_missing(cell, values, weights) { cell.cover } else { 0 })
}

// A cell has a reading if it has a value and a weight above 0, and none otherwise.
spec fn cell_readings(cell: CoveredCell, values: Grid, weights: Grid?) -> [Reading] {
  value = values.value(cell.row, cell.column) else return []
  weight = given_weight(cell, weights) else return []
  if weight > 0.0 { [Reading { value, weight: weight * F64(cell.cover) }] } else { [] }
}

spec fn readings_of(cells: [CoveredCell], values: Grid, weights: Grid?) -> [Reading] {
  cells.flat_map(cell => cell_readings(cell, values, weights))
}

spec fn Survey.is_of(self, cells: [CoveredCell], values: Grid, weights: Grid?) -> Bool {
  identical(@readings, readings_of(cells, values, weights))
    and @known == known_area(cells, values, weights)
    and @missing == missing_area(cells, values, weights)
}

// This is why the areas can't overflow.
spec fn Survey.fits_in(self, cell_count: Int) -> Bool {
  0 <= @known and 0 <= @missing and @known + @missing <= cell_count * whole_cell
}

fn survey(runs: [Run], values: Grid, weights: Grid?) -> Survey fails Problem {
  proved require are_good_grids(values, weights)
  proved require are_inside(runs, values.frame.rows, values.frame.columns)

  claim if succeeds { result.is_of(cells_of(runs), values, weights) }
  claim succeeds == are_good_cells(cells_of(runs), values, weights)
  claim if fails problem {
    any cell in cells_of(runs) { is_fault_of_cell(problem, cell, values, weights) }
  }

  var found = Survey {}
  for done, run in runs {
    invariant found.is_of(cells_of(runs[..done]), values, weights)
    invariant are_good_cells(cells_of(runs[..done]), values, weights)
    invariant found.fits_in(done * max_cells)

    for column in run.column..run.column + run.count {
      invariant found.is_of(cells_of(runs[..done]) + cells_before(run, column), values, weights)
      invariant are_good_cells(cells_of(runs[..done]) + cells_before(run, column), values, weights)
      invariant found.fits_in(done * max_cells + column)

      proof is_among_cells(runs, done, column)
      found.visit(run, column, values, weights)
    }
  }

  found
}

inline fn Survey.visit(edit self, run: Run, column: Index, values: Grid, weights: Grid?)
    fails Problem {
  proved require are_good_grids(values, weights) and values.frame.has_cell(run.row, column)

  cell = Cell { row: run.row, column }
  (some(value), some(weight)) = (values.get(cell.row, cell.column), weight_at(weights, cell)) else {
    @missing += run.cover
    return
  }

  if not value.is_finite() { fail :infinite_value(cell) }
  if not weight.is_finite() or weight < 0.0 { fail :bad_weight(cell) }
  @known += run.cover
  if weight > 0.0 {
    @readings.push(Reading { value, weight: weight * F64(run.cover) })
  }
}

fn weight_at(weights: Grid?, cell: Cell) -> F64? {
  proved require if weights is some(grid) {
    grid.is_valid() and grid.frame.has_cell(cell.row, cell.column)
  }

  if weights is some(grid) { grid.get(cell.row, cell.column) } else { 1.0 }
}
