// Counts a district's homes by the band of the value that they stand on, and summarizes the values.

import math { ExactSum }
import ./band_rounding { is_rounding_of, round_band_shares }
import ./coverage { footprint, is_fault_of_zone, whole_cell }
import ./frame { Frame }
import ./grid { Grid, is_fault_of_grid }
import ./outline { Polygon, is_in_reach, validate_reach }
import ./percentile { Rank, are_good_percents, is_bad_percent, is_percentile, to_ranks }
import ./placement { Placement }
import ./plots { are_good_placements, is_bad_placement, to_plots, total_homes }
import ./portions { Portion, are_on_frame, portions_of }
import ./problem { Problem }
import ./statistics {
  Reading, are_finite, are_percentiles_of, is_range_of, scaled, statistics_of, weighted_sums,
}

// Of the homes that have a value, by their unrounded shares. The rules are a summary's.
pub data HomeStatistics {
  mean: F64,
  // 10 times the base-10 logarithm of the mean of 10^(value/10), as decibels are averaged.
  energy_mean: F64,
  min: F64,
  max: F64,
  percentiles: List<F64>,
}

// Whole homes, which add up to those that were placed. The lowest band comes first. There are no
// statistics if no home has a value.
pub data Exposure { bands: List<Int>, missing: Int, off_grid: Int, statistics: HomeStatistics? }

// Counts a district's homes by band. Each placement's homes are spread evenly over the part of its
// cell of `frame` that the district covers. The values may have any frame in the same coordinates.
// The limits have to rise. There's one band more than there are limits, and a value that equals a
// limit is in the band above it. `percents` are as for a summary.
export fn count_by_band(
  district: [Polygon],
  placements: [Placement],
  frame: Frame,
  values: Grid,
  limits: [F64],
  percents: [F64],
) -> Exposure fails Problem {
  spec runs = footprint(frame, district).runs
  spec standing = portions_of(district, to_plots(placements, frame, runs), frame, values.frame)
  spec counted = readings_of(standing, values)
  spec given = placements.sum(at => at.homes)

  // **Exact total.**
  claim if succeeds {
    result.bands.sum() + result.missing + result.off_grid == given
  }

  // **Each count is less than 1 from its share.**
  claim if succeeds {
    result.bands.size == limits.size + 1 and every band, count in result.bands {
      is_rounding_of(count, band_share(standing, values, limits, band))
    }
  }

  claim if succeeds {
    is_rounding_of(result.missing, missing_share(standing, values))
      and is_rounding_of(result.off_grid, off_grid_share(standing))
  }

  // **Missing.** The statistics are of just the homes that have a value.
  claim if succeeds { (result.statistics is none) == counted.is_empty() }
  claim if succeeds and result.statistics is some(stats) {
    is_range_of(counted, stats.min, stats.max)
      and identical(stats.mean, weighted_sums(counted).mean.clamp(stats.min, stats.max))
      and identical(stats.energy_mean, energy_mean(counted, stats.max).clamp(stats.min, stats.max))
  }

  claim if succeeds and result.statistics is some(stats) {
    are_percentiles_of(counted, percents, stats.percentiles)
  }

  // **Refused if it's bad,** and for a true reason.
  spec is_well_formed = are_good_arguments(district, frame, values, limits, percents)
  claim if not is_well_formed {
    fails problem and is_fault_of_arguments(problem, district, frame, values, limits, percents)
  } else if not are_good_placements(placements, frame, runs) {
    fails :bad_placement(index) and is_bad_placement(placements, index, frame, runs)
  } else if given > Int.max_value() {
    fails :overflow
  } else if fails problem {
    problem is :overflow or is_fault_of_value(problem, standing, values)
  } else {
    are_good_values(standing, values)
  }

  claim terminates

  frame.validate()
  values.validate()
  validate_limits(limits)
  ranks = to_ranks(percents)
  validate_reach(values.frame, district)
  plots = to_plots(placements, frame, footprint(frame, district).runs)
  homes = total_homes(plots) else fail :overflow

  portions = portions_of(district, plots, frame, values.frame)
  Tally { shares, readings } = tally(portions, values, limits)

  // Each portion's share may be a unit out, and that mustn't decide a tie.
  counts = round_band_shares(homes, shares, margin: portions.size)
  Exposure {
    bands: copy counts[first_band_slot..],
    missing: counts[missing_slot],
    off_grid: counts[off_grid_slot],
    statistics: if readings.is_empty() { none } else { home_statistics_of(readings, ranks) },
  }
}

spec fn are_good_arguments(
  district: [Polygon],
  frame: Frame,
  values: Grid,
  limits: [F64],
  percents: [F64],
) -> Bool {
  frame.is_valid()
    and values.is_valid()
    and are_good_limits(limits)
    and are_good_percents(percents)
    and is_in_reach(frame, district)
    and is_in_reach(values.frame, district)
}

spec fn is_fault_of_arguments(
  problem: Problem,
  district: [Polygon],
  frame: Frame,
  values: Grid,
  limits: [F64],
  percents: [F64],
) -> Bool {
  match problem {
    :bad_limit(index) => is_bad_limit(limits, index)
    :bad_percent(index) => is_bad_percent(percents, index)
    else => is_fault_of_grid(problem, values)
      or is_fault_of_zone(problem, frame, district)
      or is_fault_of_zone(problem, values.frame, district)
  }
}

spec fn are_good_values(portions: [Portion], values: Grid) -> Bool {
  every portion in portions {
    if value_under(portion, values) is some(value) { value.is_finite() }
  }
}

spec fn is_fault_of_value(problem: Problem, portions: [Portion], values: Grid) -> Bool {
  problem is :infinite_value(at)
    and values.value(at.row, at.column) is some(value)
    and value.abs() == F64.infinity()
    and any portion in portions { portion.cell == at }
}

spec fn is_bad_limit(limits: [F64], index: Int) -> Bool {
  limit = limits.get(index) else return false
  not limit.is_finite() or (index > 0 and limit <= limits[index - 1])
}

spec fn are_good_limits(limits: [F64]) -> Bool {
  every index in 0..limits.size { not is_bad_limit(limits, index) }
}

fn validate_limits(limits: [F64]) fails Problem {
  claim succeeds == are_good_limits(limits)
  claim if fails problem { problem is :bad_limit(index) and is_bad_limit(limits, index) }

  for index, limit in limits {
    if not limit.is_finite() or (index > 0 and limit <= limits[index - 1]) {
      fail :bad_limit(index)
    }
  }
}

// This is none if the value is missing, or the homes are off the grid.
spec fn value_under(portion: Portion, values: Grid) -> F64? {
  cell = try portion.cell
  values.value(cell.row, cell.column)
}

spec fn band_share(portions: [Portion], values: Grid, limits: [F64], band: Int) -> Int {
  portions.sum(portion => {
    is_in = value_under(portion, values) is some(value) and band_of(value, values, limits) == band
    if is_in { portion.share } else { 0 }
  })
}

spec fn missing_share(portions: [Portion], values: Grid) -> Int {
  portions.sum(portion => {
    if portion.cell is not none and value_under(portion, values) is none {
      portion.share
    } else {
      0
    }
  })
}

spec fn off_grid_share(portions: [Portion]) -> Int {
  portions.sum(portion => if portion.cell is none { portion.share } else { 0 })
}

spec fn portion_readings(portion: Portion, values: Grid) -> [Reading] {
  value = value_under(portion, values) else return []
  [Reading { value, weight: portion.homes * F64(whole_cell) }]
}

spec fn readings_of(portions: [Portion], values: Grid) -> [Reading] {
  portions.flat_map(portion => portion_readings(portion, values))
}

// The counts are kept in one list, in which a later slot wins a tie.
const off_grid_slot = 0
const missing_slot = 1
const first_band_slot = 2

// Each slot's share of the homes, and a reading for each portion that has a value.
type Tally { shares: List<i128>, readings: List<Reading> }

spec fn are_shares_of(shares: [i128], portions: [Portion], values: Grid, limits: [F64]) -> Bool {
  shares.size == first_band_slot + limits.size + 1
    and shares.sum() == portions.sum(portion => portion.share)
    and shares.all(share => 0 <= share <= portions.sum(portion => portion.share))
    and shares[off_grid_slot] == off_grid_share(portions)
    and shares[missing_slot] == missing_share(portions, values)
    and every band in 0..=limits.size {
      shares[first_band_slot + band] == band_share(portions, values, limits, band)
    }
}

fn tally(portions: [Portion], values: Grid, limits: [F64]) -> Tally fails Problem {
  proved require values.is_valid() and are_on_frame(portions, values.frame)
  proved require portions.sum(portion => portion.share) <= i128.max_value()

  claim if succeeds { are_shares_of(result.shares, portions, values, limits) }
  claim if succeeds { identical(result.readings, readings_of(portions, values)) }
  claim succeeds == are_good_values(portions, values)
  claim if fails problem { is_fault_of_value(problem, portions, values) }

  var shares = List.filled(first_band_slot + limits.size + 1, i128(0)), readings = List<Reading>()
  for done, portion in portions {
    invariant are_shares_of(shares, portions[..done], values, limits)

    cell = portion.cell else {
      shares[off_grid_slot] += portion.share
      continue
    }

    value = values.get(cell.row, cell.column) else {
      shares[missing_slot] += portion.share
      continue
    }

    if not value.is_finite() { fail :infinite_value(cell) }
    shares[first_band_slot + band_of(value, values, limits)] += portion.share
    readings.push(Reading { value, weight: portion.homes * F64(whole_cell) })
  }

  Tally { shares, readings }
}

spec fn reaches(value: F64, limit: F64, values: Grid) -> Bool {
  value >= if values.samples is :float32(_) { F64(F32(limit)) } else { limit }
}

fn band_of(value: F64, values: Grid, limits: [F64]) -> Size {
  // **Bands.** A value reaches the limit below its band, and not the one above.
  claim result <= limits.size
  claim if result > 0 { reaches(value, limits[result - 1], values) }
  claim if result < limits.size { not reaches(value, limits[result], values) }

  limits.partition_point(limit => values.samples.as_stored(limit) <= value)
}

fn home_statistics_of(readings: [Reading], ranks: [Rank]) -> HomeStatistics fails Problem {
  require not readings.is_empty()

  claim if are_finite(weighted_sums(readings)) { succeeds } else { fails :overflow }
  claim if succeeds { is_range_of(readings, result.min, result.max) }
  claim if succeeds {
    result.percentiles.size == ranks.size
      and every i, rank in ranks { is_percentile(scaled(readings), rank, result.percentiles[i]) }
  }

  plain = statistics_of(readings, ranks)
  HomeStatistics {
    mean: plain.mean,
    // As with the mean, rounding could put it just outside the values' range.
    energy_mean: energy_mean(readings, plain.max).clamp(plain.min, plain.max),
    min: plain.min,
    max: plain.max,
    percentiles: plain.percentiles,
  }
}

// Each energy is taken as a fraction of the loudest, so none overflows and their sum isn't 0.
fn energy_mean(readings: [Reading], loudest: F64) -> F64 {
  var weights = ExactSum.new(), energies = ExactSum.new()
  for reading in readings {
    weights.add(reading.weight)
    energies.add(reading.weight * F64(10.0).pow((reading.value - loudest) / 10.0))
  }

  loudest + 10.0 * (energies.value() / weights.value()).log10()
}
