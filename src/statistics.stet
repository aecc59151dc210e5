// Works out the statistics of weighted values, for both `summarize` and `count_by_band`.

import math { ExactSum }
import ./coverage { whole_cell }
import ./percentile { Number, Rank, Weighted, is_percentile, percentiles, rank_of }
import ./percentile_weight { Scale, largest_of }
import ./problem { Problem }

// A value that counts. Its weight is in billionths of a cell, or of a home.
pub data Reading { value: Number, weight: F64 }

// A cell's weight is its covered fraction, times its value in the grid of weights if there is one.
// Only the cells that aren't missing and weigh more than 0 count.
pub data Statistics {
  // The sum of the weights.
  weight: F64,
  // The sum of each value times its weight.
  total: F64,
  mean: F64,
  min: F64,
  max: F64,
  // For each percentage, the smallest value with at least that share of the weight at or below it.
  percentiles: List<F64>,
}

// The weight and the total are in billionths.
pub data WeightedSums { weight: F64, total: F64, mean: F64 }

pub spec fn are_finite(sums: WeightedSums) -> Bool {
  sums.weight.is_finite() and sums.total.is_finite()
}

pub spec fn has_sums(stats: Statistics, sums: WeightedSums) -> Bool {
  are_finite(sums)
    and identical(stats.weight, sums.weight / F64(whole_cell))
    and identical(stats.total, sums.total / F64(whole_cell))
    and identical(stats.mean, sums.mean.clamp(stats.min, stats.max))
}

pub spec fn is_range_of(readings: [Reading], least: F64, greatest: F64) -> Bool {
  readings.all(reading => least <= reading.value <= greatest)
    and readings.any(reading => reading.value == least)
    and readings.any(reading => reading.value == greatest)
}

// There's a percentile for each percentage, in the same order.
pub spec fn are_percentiles_of(readings: [Reading], percents: [F64], found: [F64]) -> Bool {
  found.size == percents.size and every i, percent in percents {
    rank_of(percent) is some(rank) and is_percentile(scaled(readings), rank, found[i])
  }
}

// The readings, with their weights as whole numbers.
pub spec fn scaled(readings: [Reading]) -> [Weighted] {
  scale = Scale.up_to(largest_of(readings.map(reading => reading.weight)))
  readings.map(reading => Weighted { value: reading.value, weight: scale.whole(reading.weight) })
}

pub fn statistics_of(readings: [Reading], ranks: [Rank]) -> Statistics fails Problem {
  require not readings.is_empty()

  claim if are_finite(weighted_sums(readings)) { succeeds } else { fails :overflow }
  claim if succeeds {
    has_sums(result, weighted_sums(readings)) and is_range_of(readings, result.min, result.max)
  }

  claim if succeeds {
    result.percentiles.size == ranks.size
      and every i, rank in ranks { is_percentile(scaled(readings), rank, result.percentiles[i]) }
  }

  WeightedSums { weight, total, mean } = weighted_sums(readings)
  if not (weight.is_finite() and total.is_finite()) { fail :overflow }

  var low = readings[0].value, high = low, heaviest = 0.0
  for done, reading in readings {
    invariant every earlier in readings[..done] { low <= earlier.value <= high }
    invariant readings.any(r => r.value == low) and readings.any(r => r.value == high)
    invariant identical(heaviest, largest_of(readings[..done].map(r => r.weight)))

    if reading.value < low { low = reading.value }
    if reading.value > high { high = reading.value }
    if reading.weight > heaviest { heaviest = reading.weight }
  }

  Statistics {
    weight: weight / F64(whole_cell),
    total: total / F64(whole_cell),
    // Rounding could otherwise put the mean of equal values just beside them.
    mean: mean.clamp(low, high),
    min: low,
    max: high,
    percentiles: percentiles_of(readings, Scale.up_to(heaviest), ranks),
  }
}

pub fn weighted_sums(readings: [Reading]) -> WeightedSums {
  (weight, total) = add_up_exactly(readings)
  if weight >= 1.0 { return WeightedSums { weight, total, mean: total / weight } }

  // Tiny values times tiny weights can round to a total of 0, though they have a mean. So that's
  // taken with the weights scaled up by a power of two.
  exponent = -weight.frexp().1
  heavier = readings.map(reading => Reading { ..reading, weight: reading.weight.ldexp(exponent) })
  (heavier_weight, heavier_total) = add_up_exactly(heavier)
  WeightedSums { weight, total, mean: heavier_total / heavier_weight }
}

// Returns the sum of the weights, and of each value times its weight. Each is rounded only once.
fn add_up_exactly(readings: [Reading]) -> (F64, F64) {
  var weights = ExactSum.new(), products = ExactSum.new()
  for reading in readings {
    weights.add(reading.weight)
    products.add_product(reading.weight, reading.value)
  }

  (weights.value(), products.value())
}

fn percentiles_of(readings: [Reading], scale: Scale, ranks: [Rank]) -> List<F64> {
  require not readings.is_empty()

  if ranks.is_empty() { return [] }  // This saves the sort.
  percentiles(readings.map(r => Weighted { value: r.value, weight: scale.whole(r.weight) }), ranks)
}
