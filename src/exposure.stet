// Counts a district's homes by the band of the value that they stand on, and summarizes the values.

import math { ExactSum }
import ./coverage { footprint, whole_cell }
import ./distribution { Placement }
import ./frame { Frame }
import ./grid { Grid }
import ./outline { Polygon, validate_reach }
import ./percentile { Rank }
import ./plots { to_plots, total_homes }
import ./portions { Portion, are_on_frame, portions_of }
import ./problem { Problem }
import ./rounding { round_shares }
import ./summary { Reading, statistics_of, to_ranks }

// Of the homes that have a value, by their unrounded shares. The rules are a summary's.
pub data HomeStatistics {
  mean: F64,
  // 10 times the base-10 logarithm of the mean of 10^(value/10), as decibels are averaged.
  energy_mean: F64,
  min: F64,
  max: F64,
  percentiles: List<F64>,
}

// Whole homes, which add up to those that were placed. The lowest band comes first. There are no
// statistics if no home has a value.
pub data Exposure { bands: List<Int>, missing: Int, off_grid: Int, statistics: HomeStatistics? }

// Counts a district's homes by band. Each placement's homes are spread evenly over the part of its
// cell of `frame` that the district covers. The values may have any frame in the same coordinates.
// The limits have to rise. There's one band more than there are limits, and a value that equals a
// limit is in the band above it. `percents` are as for a summary.
export fn count_by_band(
  district: [Polygon],
  placements: [Placement],
  frame: Frame,
  values: Grid,
  limits: [F64],
  percents: [F64],
) -> Exposure fails Problem {
  frame.validate()
  values.validate()
  validate_limits(limits)
  ranks = to_ranks(percents)
  validate_reach(values.frame, district)
  plots = to_plots(placements, frame, footprint(frame, district).runs)
  homes = total_homes(plots) else fail :overflow

  portions = portions_of(district, plots, frame, values.frame)
  Tally { shares, readings } = tally(portions, values, limits)

  // Each portion's share may be a unit out, and that mustn't decide a tie.
  counts = round_shares(homes, shares, margin: portions.size)
  Exposure {
    bands: copy counts[first_band_slot..],
    missing: counts[missing_slot],
    off_grid: counts[off_grid_slot],
    statistics: if readings.is_empty() { none } else { home_statistics_of(readings, ranks) },
  }
}

fn validate_limits(limits: [F64]) fails Problem {
  for index, limit in limits {
    if not limit.is_finite() or (index > 0 and limit <= limits[index - 1]) {
      fail :bad_limit(index)
    }
  }
}

// The counts are kept in one list, in which a later slot wins a tie.
const off_grid_slot = 0
const missing_slot = 1
const first_band_slot = 2

// Each slot's share of the homes, and a reading for each portion that has a value.
type Tally { shares: List<i128>, readings: List<Reading> }

fn tally(portions: [Portion], values: Grid, limits: [F64]) -> Tally fails Problem {
  proved require values.is_valid() and are_on_frame(portions, values.frame)

  var shares = List.filled(first_band_slot + limits.size + 1, i128(0)), readings = List<Reading>()
  for portion in portions {
    cell = portion.cell else {
      shares[off_grid_slot] += portion.share
      continue
    }

    value = values.get(cell.row, cell.column) else {
      shares[missing_slot] += portion.share
      continue
    }

    if not value.is_finite() { fail :infinite_value(cell) }
    band = limits.partition_point(limit => values.samples.as_stored(limit) <= value)
    shares[first_band_slot + band] += portion.share
    readings.push(Reading { value, weight: portion.homes * F64(whole_cell) })
  }

  Tally { shares, readings }
}

fn home_statistics_of(readings: [Reading], ranks: [Rank]) -> HomeStatistics fails Problem {
  require not readings.is_empty()

  plain = statistics_of(readings, ranks)
  HomeStatistics {
    mean: plain.mean,
    // As with the mean, rounding could put it just outside the values' range.
    energy_mean: energy_mean(readings, plain.max).clamp(plain.min, plain.max),
    min: plain.min,
    max: plain.max,
    percentiles: plain.percentiles,
  }
}

// Each energy is taken as a fraction of the loudest, so none overflows and their sum isn't 0.
fn energy_mean(readings: [Reading], loudest: F64) -> F64 {
  var weights = ExactSum.new(), energies = ExactSum.new()
  for reading in readings {
    weights.add(reading.weight)
    energies.add(reading.weight * F64(10.0).pow((reading.value - loudest) / 10.0))
  }

  loudest + 10.0 * (energies.value() / weights.value()).log10()
}
