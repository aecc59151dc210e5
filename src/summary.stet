// Summarizes the values of a grid that lie in a zone.

import math { ExactSum }
import ./coverage {
  CoveredCell, Run, are_inside, cells_before, cells_of, footprint, in_cells, is_among_cells,
  is_fault_of_zone, whole_cell,
}
import ./frame { Index, max_cells }
import ./grid { Grid, is_fault_of_grid }
import ./outline { Polygon, is_in_reach }
import ./percentile { Number, Rank, Weighted, is_percentile, percentiles, rank_of }
import ./percentile_weight { Scale, largest_of }
import ./problem { Areas, Cell, Problem }

// A cell's weight is its covered fraction, times its value in the grid of weights if there is one.
// Only the cells that aren't missing and weigh more than 0 count.
pub data Statistics {
  // The sum of the weights.
  weight: F64,
  // The sum of each value times its weight.
  total: F64,
  mean: F64,
  min: F64,
  max: F64,
  // For each percentage, the smallest value with at least that share of the weight at or below it.
  percentiles: List<F64>,
}

// There are no statistics if no cell counts, since a total of 0 would be taken for a measurement.
pub data Summary { areas: Areas, statistics: Statistics? }

// Summarizes the values in a zone. Each cell counts by its covered fraction, times its weight if
// there's a grid of those, on the same frame. A cell whose value or weight is missing doesn't
// count.
// `percents` are the percentiles to find, each from 0 to 100, in any order.
export fn summarize(zone: [Polygon], values: Grid, weights: Grid?, percents: [F64]) -> Summary
    fails Problem {
  spec covered = footprint(values.frame, zone)
  spec cells = cells_of(covered.runs)
  spec counted = readings_of(cells, values, weights)

  // **Missing.** A missing cell adds to the missing area, and the statistics are of the others.
  claim if succeeds {
    identical(result.areas.known, in_cells(known_area(cells, values, weights)))
      and identical(result.areas.missing, in_cells(missing_area(cells, values, weights)))
      and identical(result.areas.off_grid, covered.off_grid)
  }

  claim if succeeds { (result.statistics is none) == counted.is_empty() }
  claim if succeeds and result.statistics is some(stats) {
    has_sums(stats, weighted_sums(counted)) and has_range_of(stats, counted)
  }

  // **Percentiles,** in the order that they were asked for.
  claim if succeeds and result.statistics is some(stats) {
    stats.percentiles.size == percents.size and every i, percent in percents {
      rank_of(percent) is some(rank) and is_percentile(scaled(counted), rank, stats.percentiles[i])
    }
  }

  // **Refused just if it's bad,** and for a true reason.
  spec is_well_formed = are_good_arguments(zone, values, weights, percents)
  spec is_readable = is_well_formed and are_good_cells(cells, values, weights)
  claim succeeds == (is_readable and (counted.is_empty() or are_finite(weighted_sums(counted))))
  claim if fails problem {
    if is_readable {
      problem is :overflow
    } else if is_well_formed {
      any cell in cells { is_fault_of_cell(problem, cell, values, weights) }
    } else {
      is_fault_of_arguments(problem, zone, values, weights, percents)
    }
  }

  claim terminates

  values.validate()
  if weights is some(grid) {
    grid.validate()
    if grid.frame != values.frame { fail :different_frames }
  }

  ranks = to_ranks(percents)
  found = footprint(values.frame, zone)
  Survey { readings, known, missing } = survey(found.runs, values, weights)
  Summary {
    areas: Areas { known: in_cells(known), missing: in_cells(missing), off_grid: found.off_grid },
    statistics: if readings.is_empty() { none } else { statistics_of(readings, ranks) },
  }
}

pub fn to_ranks(percents: [F64]) -> List<Rank> fails Problem {
  claim if succeeds {
    result.size == percents.size and every i, percent in percents { rank_of(percent) == result[i] }
  }

  claim succeeds == percents.all(percent => 0.0 <= percent <= 100.0)
  claim if fails problem {
    problem is :bad_percent(index)
      and percents.get(index) is some(percent)
      and not 0.0 <= percent <= 100.0
  }

  var ranks = List<Rank>()
  for index, percent in percents { ranks.push(rank_of(percent) else fail :bad_percent(index)) }

  ranks
}

spec fn are_good_grids(values: Grid, weights: Grid?) -> Bool {
  values.is_valid()
    and if weights is some(grid) { grid.is_valid() and grid.frame == values.frame } else { true }
}

spec fn are_good_arguments(zone: [Polygon], values: Grid, weights: Grid?, percents: [F64]) -> Bool {
  are_good_grids(values, weights)
    and percents.all(percent => 0.0 <= percent <= 100.0)
    and is_in_reach(values.frame, zone)
}

spec fn is_fault_of_arguments(
  problem: Problem,
  zone: [Polygon],
  values: Grid,
  weights: Grid?,
  percents: [F64],
) -> Bool {
  match problem {
    :bad_frame | :bad_layout => is_fault_of_grid(problem, values)
      or (weights is some(grid) and is_fault_of_grid(problem, grid))
    :different_frames => weights is some(grid) and grid.frame != values.frame
    :bad_percent(index) => percents.get(index) is some(percent) and not 0.0 <= percent <= 100.0
    else => is_fault_of_zone(problem, values.frame, zone)
  }
}

// Each cell is missing, or has a finite value and a finite weight that isn't negative.
spec fn are_good_cells(cells: [CoveredCell], values: Grid, weights: Grid?) -> Bool {
  every cell in cells {
    if values.value(cell.row, cell.column) is some(value)
        and given_weight(cell, weights) is some(weight) {
      value.is_finite() and weight.is_finite() and weight >= 0.0
    }
  }
}

spec fn is_fault_of_cell(
  problem: Problem,
  cell: CoveredCell,
  values: Grid,
  weights: Grid?,
) -> Bool {
  value = values.value(cell.row, cell.column) else return false
  weight = given_weight(cell, weights) else return false
  match problem {
    :infinite_value(at) =>
      (at.row, at.column) == (cell.row, cell.column) and value.abs() == F64.infinity()
    :bad_weight(at) =>
      (at.row, at.column) == (cell.row, cell.column) and (weight < 0.0 or weight == F64.infinity())
    else => false
  }
}

// A cell that counts. Its weight is in billionths, as covers are.
pub data Reading { value: Number, weight: F64 }

// The areas are in billionths of a cell.
type Survey { readings: List<Reading> = [], known: i128 = 0, missing: i128 = 0 }

spec fn given_weight(cell: CoveredCell, weights: Grid?) -> F64? {
  if weights is some(grid) { grid.value(cell.row, cell.column) } else { 1.0 }
}

spec fn is_missing(cell: CoveredCell, values: Grid, weights: Grid?) -> Bool {
  values.value(cell.row, cell.column) is none or given_weight(cell, weights) is none
}

spec fn known_area(cells: [CoveredCell], values: Grid, weights: Grid?) -> Int {
  cells.sum(cell => if is_missing(cell, values, weights) { 0 } else { cell.cover })
}

spec fn missing_area(cells: [CoveredCell], values: Grid, weights: Grid?) -> Int {
  cells.sum(cell => if is_missing(cell, values, weights) { cell.cover } else { 0 })
}

// A cell has a reading if it has a value and a weight above 0, and none otherwise.
spec fn cell_readings(cell: CoveredCell, values: Grid, weights: Grid?) -> [Reading] {
  value = values.value(cell.row, cell.column) else return []
  weight = given_weight(cell, weights) else return []
  if weight > 0.0 { [Reading { value, weight: weight * F64(cell.cover) }] } else { [] }
}

spec fn readings_of(cells: [CoveredCell], values: Grid, weights: Grid?) -> [Reading] {
  cells.flat_map(cell => cell_readings(cell, values, weights))
}

spec fn Survey.is_of(self, cells: [CoveredCell], values: Grid, weights: Grid?) -> Bool {
  identical(@readings, readings_of(cells, values, weights))
    and @known == known_area(cells, values, weights)
    and @missing == missing_area(cells, values, weights)
}

// This is why the areas can't overflow.
spec fn Survey.fits_in(self, cell_count: Int) -> Bool {
  0 <= @known and 0 <= @missing and @known + @missing <= cell_count * whole_cell
}

fn survey(runs: [Run], values: Grid, weights: Grid?) -> Survey fails Problem {
  proved require are_good_grids(values, weights)
  proved require are_inside(runs, values.frame.rows, values.frame.columns)

  claim if succeeds { result.is_of(cells_of(runs), values, weights) }
  claim succeeds == are_good_cells(cells_of(runs), values, weights)
  claim if fails problem {
    any cell in cells_of(runs) { is_fault_of_cell(problem, cell, values, weights) }
  }

  var found = Survey {}
  for done, run in runs {
    invariant found.is_of(cells_of(runs[..done]), values, weights)
    invariant are_good_cells(cells_of(runs[..done]), values, weights)
    invariant found.fits_in(done * max_cells)

    for column in run.column..run.column + run.count {
      invariant found.is_of(cells_of(runs[..done]) + cells_before(run, column), values, weights)
      invariant are_good_cells(cells_of(runs[..done]) + cells_before(run, column), values, weights)
      invariant found.fits_in(done * max_cells + column)

      proof is_among_cells(runs, done, column)
      found.visit(run, column, values, weights)
    }
  }

  found
}

inline fn Survey.visit(edit self, run: Run, column: Index, values: Grid, weights: Grid?)
    fails Problem {
  proved require are_good_grids(values, weights) and values.frame.has_cell(run.row, column)

  cell = Cell { row: run.row, column }
  (some(value), some(weight)) = (values.get(cell.row, cell.column), weight_at(weights, cell)) else {
    @missing += run.cover
    return
  }

  if not value.is_finite() { fail :infinite_value(cell) }
  if not weight.is_finite() or weight < 0.0 { fail :bad_weight(cell) }
  @known += run.cover
  if weight > 0.0 {
    @readings.push(Reading { value, weight: weight * F64(run.cover) })
  }
}

fn weight_at(weights: Grid?, cell: Cell) -> F64? {
  proved require if weights is some(grid) {
    grid.is_valid() and grid.frame.has_cell(cell.row, cell.column)
  }

  if weights is some(grid) { grid.get(cell.row, cell.column) } else { 1.0 }
}

// The weight and the total are in billionths.
pub data WeightedSums { weight: F64, total: F64, mean: F64 }

pub spec fn are_finite(sums: WeightedSums) -> Bool {
  sums.weight.is_finite() and sums.total.is_finite()
}

spec fn has_sums(stats: Statistics, sums: WeightedSums) -> Bool {
  are_finite(sums)
    and identical(stats.weight, sums.weight / F64(whole_cell))
    and identical(stats.total, sums.total / F64(whole_cell))
    and identical(stats.mean, sums.mean.clamp(stats.min, stats.max))
}

spec fn has_range_of(stats: Statistics, readings: [Reading]) -> Bool {
  readings.all(reading => stats.min <= reading.value <= stats.max)
    and readings.any(reading => reading.value == stats.min)
    and readings.any(reading => reading.value == stats.max)
}

// The readings, with their weights as whole numbers.
pub spec fn scaled(readings: [Reading]) -> [Weighted] {
  scale = Scale.up_to(largest_of(readings.map(reading => reading.weight)))
  readings.map(reading => Weighted { value: reading.value, weight: scale.whole(reading.weight) })
}

pub fn statistics_of(readings: [Reading], ranks: [Rank]) -> Statistics fails Problem {
  require not readings.is_empty()

  claim if are_finite(weighted_sums(readings)) { succeeds } else { fails :overflow }
  claim if succeeds {
    has_sums(result, weighted_sums(readings)) and has_range_of(result, readings)
  }

  claim if succeeds {
    result.percentiles.size == ranks.size
      and every i, rank in ranks { is_percentile(scaled(readings), rank, result.percentiles[i]) }
  }

  WeightedSums { weight, total, mean } = weighted_sums(readings)
  if not (weight.is_finite() and total.is_finite()) { fail :overflow }

  var low = readings[0].value, high = low, heaviest = 0.0
  for done, reading in readings {
    invariant every earlier in readings[..done] { low <= earlier.value <= high }
    invariant readings.any(r => r.value == low) and readings.any(r => r.value == high)
    invariant identical(heaviest, largest_of(readings[..done].map(r => r.weight)))

    if reading.value < low { low = reading.value }
    if reading.value > high { high = reading.value }
    if reading.weight > heaviest { heaviest = reading.weight }
  }

  Statistics {
    weight: weight / F64(whole_cell),
    total: total / F64(whole_cell),
    // Rounding could otherwise put the mean of equal values just beside them.
    mean: mean.clamp(low, high),
    min: low,
    max: high,
    percentiles: percentiles_of(readings, Scale.up_to(heaviest), ranks),
  }
}

pub fn weighted_sums(readings: [Reading]) -> WeightedSums {
  (weight, total) = add_up_exactly(readings)
  if weight >= 1.0 { return WeightedSums { weight, total, mean: total / weight } }

  // Tiny values times tiny weights can round to a total of 0, though they have a mean. So that's
  // taken with the weights scaled up by a power of two.
  exponent = -weight.frexp().1
  heavier = readings.map(reading => Reading { ..reading, weight: reading.weight.ldexp(exponent) })
  (heavier_weight, heavier_total) = add_up_exactly(heavier)
  WeightedSums { weight, total, mean: heavier_total / heavier_weight }
}

// Returns the sum of the weights, and of each value times its weight. Each is rounded only once.
fn add_up_exactly(readings: [Reading]) -> (F64, F64) {
  var weights = ExactSum.new(), products = ExactSum.new()
  for reading in readings {
    weights.add(reading.weight)
    products.add_product(reading.weight, reading.value)
  }

  (weights.value(), products.value())
}

fn percentiles_of(readings: [Reading], scale: Scale, ranks: [Rank]) -> List<F64> {
  require not readings.is_empty()

  if ranks.is_empty() { return [] }  // This saves the sort.
  percentiles(readings.map(r => Weighted { value: r.value, weight: scale.whole(r.weight) }), ranks)
}
