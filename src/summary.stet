// Summarizes the values of a grid that lie in a zone.

import math { ExactSum }
import ./coverage { Run, footprint, in_cells, whole_cell }
import ./grid { Grid }
import ./outline { Polygon }
import ./percentile { Rank, Weighted, percentiles, rank_of }
import ./problem { Areas, Cell, Problem }
import ./weight { Scale }

// A cell's weight is its covered fraction, times its value in the grid of weights if there is one.
// Only the cells that aren't missing and weigh more than 0 count.
pub data Statistics {
  // The sum of the weights.
  weight: F64,
  // The sum of each value times its weight.
  total: F64,
  mean: F64,
  min: F64,
  max: F64,
  // For each percentage, the smallest value with at least that share of the weight at or below it.
  percentiles: List<F64>,
}

// There are no statistics if no cell counts, since a total of 0 would be taken for a measurement.
pub data Summary { areas: Areas, statistics: Statistics? }

// Summarizes the values in a zone. Each cell counts by its covered fraction, times its weight if
// there's a grid of those, on the same frame. A cell whose value or weight is missing doesn't
// count.
// `percents` are the percentiles to find, each from 0 to 100, in any order.
export fn summarize(zone: [Polygon], values: Grid, weights: Grid?, percents: [F64]) -> Summary
    fails Problem {
  values.validate()
  if weights is some(grid) {
    grid.validate()
    if grid.frame != values.frame { fail :different_frames }
  }

  var ranks = List<Rank>()
  for index, percent in percents { ranks.push(rank_of(percent) else fail :bad_percent(index)) }

  found = footprint(values.frame, zone)
  Survey { readings, known, missing } = survey(found.runs, values, weights)
  Summary {
    areas: Areas { known: in_cells(known), missing: in_cells(missing), off_grid: found.off_grid },
    statistics: if readings.is_empty() { none } else { statistics_of(readings, ranks) },
  }
}

// A cell that counts. Its weight is in billionths, as covers are.
type Reading { value: F64, weight: F64 }

// The areas are in billionths of a cell.
type Survey { readings: List<Reading> = [], known: i128 = 0, missing: i128 = 0 }

spec fn given_weight(weights: Grid?, row: Int, column: Int) -> F64? {
  if weights is some(grid) { grid.value(row, column) } else { 1.0 }
}

// A cell has a reading if it has a value and a weight above 0, and none otherwise.
spec fn cell_readings(run: Run, column: Int, values: Grid, weights: Grid?) -> [Reading] {
  value = values.value(run.row, column) else return []
  weight = given_weight(weights, run.row, column) else return []
  if weight > 0.0 { [Reading { value, weight: weight * F64(run.cover) }] } else { [] }
}

// This and the next are about a run's cells before column `end`.
spec fn run_readings(run: Run, end: Int, values: Grid, weights: Grid?) -> [Reading] {
  range_list(run.column, end).flat_map(column => cell_readings(run, column, values, weights))
}

spec fn run_missing(run: Run, end: Int, values: Grid, weights: Grid?) -> Int {
  range_list(run.column, end).sum(column => {
    is_missing =
      values.value(run.row, column) is none or given_weight(weights, run.row, column) is none
    if is_missing { run.cover } else { 0 }
  })
}

spec fn all_readings(runs: [Run], values: Grid, weights: Grid?) -> [Reading] {
  runs.flat_map(run => run_readings(run, run.column + run.count, values, weights))
}

spec fn all_missing(runs: [Run], values: Grid, weights: Grid?) -> Int {
  runs.sum(run => run_missing(run, run.column + run.count, values, weights))
}

fn survey(runs: [Run], values: Grid, weights: Grid?) -> Survey fails Problem {
  // **Missing.** A missing cell adds to the missing area, and never to the readings.
  claim if succeeds {
    identical(result.readings, all_readings(runs, values, weights))
  }

  claim if succeeds { result.missing == all_missing(runs, values, weights) }

  var found = Survey {}
  for done, run in runs {
    invariant identical(found.readings, all_readings(runs[..done], values, weights))
    invariant found.missing == all_missing(runs[..done], values, weights)

    spec before = found
    for column in run.column..run.column + run.count {
      invariant identical(
        found.readings,
        before.readings + run_readings(run, column, values, weights),
      )
      invariant found.missing == before.missing + run_missing(run, column, values, weights)

      found.visit(run, column, values, weights)
    }
  }

  found
}

fn Survey.visit(edit self, run: Run, column: Int, values: Grid, weights: Grid?) fails Problem {
  cell = Cell { row: run.row, column }
  (some(value), some(weight)) = (values.get(cell.row, cell.column), weight_at(weights, cell)) else {
    @missing += run.cover
    return
  }

  if not value.is_finite() { fail :infinite_value(cell) }
  if not weight.is_finite() or weight < 0.0 { fail :bad_weight(cell) }
  @known += run.cover
  if weight > 0.0 {
    @readings.push(Reading { value, weight: weight * F64(run.cover) })
  }
}

fn weight_at(weights: Grid?, cell: Cell) -> F64? {
  if weights is some(grid) { grid.get(cell.row, cell.column) } else { 1.0 }
}

fn statistics_of(readings: [Reading], ranks: [Rank]) -> Statistics fails Problem {
  require not readings.is_empty()

  var weights = ExactSum.new(), products = ExactSum.new()
  var low = readings[0].value, high = low, heaviest = 0.0
  for reading in readings {
    weights.add(reading.weight)
    products.add_product(reading.weight, reading.value)
    if reading.value < low { low = reading.value }
    if reading.value > high { high = reading.value }
    if reading.weight > heaviest { heaviest = reading.weight }
  }

  (weight, total) = (weights.value(), products.value())
  if not (weight.is_finite() and total.is_finite()) { fail :overflow }
  Statistics {
    weight: weight / F64(whole_cell),
    total: total / F64(whole_cell),
    // Rounding could otherwise put the mean of equal values just beside them.
    mean: (total / weight).clamp(low, high),
    min: low,
    max: high,
    percentiles: percentiles_of(readings, Scale.up_to(heaviest), ranks),
  }
}

fn percentiles_of(readings: [Reading], scale: Scale, ranks: [Rank]) -> List<F64> {
  if ranks.is_empty() { return [] }  // This saves the sort.
  percentiles(readings.map(r => Weighted { value: r.value, weight: scale.whole(r.weight) }), ranks)
}
