// Summarizes the values of a grid that lie in a zone.

import math { ExactSum }
import ./coverage { Run, footprint, in_cells, whole_cell }
import ./grid { Grid }
import ./outline { Polygon }
import ./percentile { Rank, Weighted, percentiles, rank_of }
import ./problem { Areas, Cell, Problem }
import ./weight { Scale }

// A cell's weight is its covered fraction, times its value in the grid of weights if there is one.
// Only the cells that aren't missing and weigh more than 0 count.
pub data Statistics {
  // The sum of the weights.
  weight: F64,
  // The sum of each value times its weight.
  total: F64,
  mean: F64,
  min: F64,
  max: F64,
  // For each percentage, the smallest value with at least that share of the weight at or below it.
  percentiles: List<F64>,
}

// There are no statistics if no cell counts, since a total of 0 would be taken for a measurement.
pub data Summary { areas: Areas, statistics: Statistics? }

pub fn summary_of(zone: [Polygon], values: Grid, weights: Grid?, percents: [F64]) -> Summary
    fails Problem {
  values.validate()
  if weights is some(grid) {
    grid.validate()
    if grid.frame != values.frame { fail :different_frames }
  }

  var ranks = List<Rank>()
  for index, percent in percents { ranks.push(rank_of(percent) else fail :bad_percent(index)) }

  found = footprint(values.frame, zone)
  Survey { readings, known, missing } = survey(found.runs, values, weights)
  Summary {
    areas: Areas { known: in_cells(known), missing: in_cells(missing), off_grid: found.off_grid },
    statistics: if readings.is_empty() { none } else { statistics_of(readings, ranks) },
  }
}

// A cell that counts. Its weight is in billionths, as covers are.
type Reading { value: F64, weight: F64 }

// The areas are in billionths of a cell.
type Survey { readings: List<Reading> = [], known: i128 = 0, missing: i128 = 0 }

fn survey(runs: [Run], values: Grid, weights: Grid?) -> Survey fails Problem {
  var found = Survey {}
  for run in runs {
    for column in run.column..run.column + run.count {
      found.add(Cell { row: run.row, column }, run.cover, values, weights)
    }
  }

  found
}

fn Survey.add(edit self, cell: Cell, cover: Int, values: Grid, weights: Grid?) fails Problem {
  (some(value), some(weight)) = (values.get(cell.row, cell.column), weight_at(weights, cell)) else {
    @missing += cover
    return
  }

  if not value.is_finite() { fail :infinite_value(cell) }
  if not weight.is_finite() or weight < 0.0 { fail :bad_weight(cell) }
  @known += cover
  if weight > 0.0 {
    @readings.push(Reading { value, weight: weight * F64(cover) })
  }
}

fn weight_at(weights: Grid?, cell: Cell) -> F64? {
  if weights is some(grid) { grid.get(cell.row, cell.column) } else { 1.0 }
}

fn statistics_of(readings: [Reading], ranks: [Rank]) -> Statistics fails Problem {
  require not readings.is_empty()

  var weights = ExactSum.new(), products = ExactSum.new()
  var low = readings[0].value, high = low, heaviest = 0.0
  for reading in readings {
    weights.add(reading.weight)
    products.add_product(reading.weight, reading.value)
    if reading.value < low { low = reading.value }
    if reading.value > high { high = reading.value }
    if reading.weight > heaviest { heaviest = reading.weight }
  }

  (weight, total) = (weights.value(), products.value())
  if not (weight.is_finite() and total.is_finite()) { fail :overflow }
  Statistics {
    weight: weight / F64(whole_cell),
    total: total / F64(whole_cell),
    // Rounding could otherwise put the mean of equal values just beside them.
    mean: (total / weight).clamp(low, high),
    min: low,
    max: high,
    percentiles: percentiles_of(readings, Scale.up_to(heaviest), ranks),
  }
}

fn percentiles_of(readings: [Reading], scale: Scale, ranks: [Rank]) -> List<F64> {
  if ranks.is_empty() { return [] }  // This saves the sort.
  percentiles(readings.map(r => Weighted { value: r.value, weight: scale.whole(r.weight) }), ranks)
}
