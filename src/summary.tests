import random
import ./frame { Frame, Point }
import ./shapes { box, grid_of, hectare_frame, ring, unit_frame }

// Summarizes a row of cells from x = 0 to `right`. -1 marks a missing value or weight.
fn summary_of_row(right: F64, values: [F64], weights: [F64]? = none) -> Summary {
  zone = [Polygon { outer: box(0.0, 0.0, right, 1.0), holes: [] }]
  weight_grid: Grid? = if weights is some(row) { grid_of(row.size, row) } else { none }
  summarize(zone, grid_of(values.size, values), weight_grid, [25.0, 75.0])
}

test "a cell counts by its covered fraction" {
  summary = summary_of_row(2.5, [50.0, 60.0, 80.0, 99.0])
  expect summary.areas == Areas { known: 2.5, missing: 0.0, off_grid: 0.0 }
  expect summary.statistics == Statistics {
    weight: 2.5,
    total: 150.0,
    mean: 60.0,
    min: 50.0,
    max: 80.0,
    percentiles: [50.0, 60.0],
  }
}

test "a grid of weights multiplies the fractions, and a weight of 0 leaves a cell out" {
  summary = summary_of_row(2.5, [10.0, 60.0, 80.0], [0.0, 3.0, 2.0])
  expect summary.areas.known == 2.5
  expect summary.statistics == Statistics {
    weight: 4.0,
    total: 260.0,
    mean: 65.0,
    min: 60.0,
    max: 80.0,
    percentiles: [60.0, 60.0],
  }
}

test "a missing value or weight doesn't pull the mean down" {
  gap = each(-1.0, F64.nan())
  expected = Summary {
    areas: Areas { known: 2.0, missing: 1.0, off_grid: 0.5 },
    statistics: Statistics {
      weight: 2.0,
      total: 120.0,
      mean: 60.0,
      min: 50.0,
      max: 70.0,
      percentiles: [50.0, 70.0],
    },
  }

  expect summary_of_row(3.5, [50.0, gap, 70.0]) == expected
  expect summary_of_row(3.5, [50.0, 5.0, 70.0], [1.0, gap, 1.0]) == expected
}

test "a real zero counts" {
  expect summary_of_row(2.0, [0.0, 60.0]).statistics?.mean == 30.0
}

test "a zone with nothing to count has no statistics" {
  expect summary_of_row(2.0, [-1.0, -1.0, 7.0])
    == Summary { areas: Areas { known: 0.0, missing: 2.0, off_grid: 0.0 }, statistics: none }
  expect summary_of_row(1.0, [5.0], [0.0]).statistics is none
  expect summary_of_row(0.0, [5.0]).statistics is none
}

test "a small value isn't lost beside large ones" {
  expect summary_of_row(3.0, [1e30, 2.0, -1e30]).statistics?.total == 2.0
}

test "numbers that have no total are refused, but only inside the zone" {
  second = Cell { row: 0, column: 1 }
  expect summary_of_row(2.0, [1.0, F64.infinity()]) fails :infinite_value(second)
  expect summary_of_row(2.0, [1.0, 1.0], [1.0, each(-2.0, F64.infinity())]) fails :bad_weight(
    second
  )
  expect summary_of_row(1.0, [F64.max_value()]) fails :overflow
  expect summary_of_row(1.0, [0.0], [F64.max_value()]) fails :overflow
  expect summary_of_row(1.0, [1.0, F64.infinity()], [1.0, -2.0]).statistics?.total == 1.0
}

test "an infinite value is missing if its weight is, and is refused if its weight is 0" {
  values = [50.0, F64.infinity(), 70.0]
  summary = summary_of_row(3.0, values, [1.0, F64.nan(), 1.0])
  expect summary.statistics?.mean == 60.0
  expect summary.areas == Areas { known: 2.0, missing: 1.0, off_grid: 0.0 }

  second = Cell { row: 0, column: 1 }
  expect summary_of_row(3.0, values, [1.0, 0.0, 1.0]) fails :infinite_value(second)
}

test "both grids are validated, and have to line up" {
  numbers = [1.0, 2.0]
  good = grid_of(2, numbers)
  bad = Grid { ..good, first: 1 }
  expect summarize([], bad, none, []) fails :bad_layout
  expect summarize([], good, bad, []) fails :bad_layout
  expect summarize([], good, Grid { ..good, frame: unit_frame(1, 1) }, []) fails :different_frames
}

test "a bad percentage is named, even for an empty zone" {
  numbers = [1.0]
  expect summarize([], grid_of(1, numbers), none, [50.0, 101.0]) fails :bad_percent(1)
}

// The claims say that `overflow` means a sum that isn't finite, and not which sums those are.
test "large and small numbers are accepted while their products are in range" (seed: u64) {
  var rng = random.new(seed)
  value_digits = rng.below(581) - 290
  weight_digits = (rng.below(581) - 290 - value_digits).clamp(-290, 290)
  (value, weight) = (F64(10.0).powi(value_digits), F64(10.0).powi(weight_digits))
  found = summary_of_row(1.5, [value, 4.0 * value], [weight, weight]).statistics
    else panic("both cells count")

  expect (found.weight / weight).is_near(1.5, 1e-14)
  expect (found.total / (value * weight)).is_near(3.0, 1e-14)
  expect (found.mean / value).is_near(2.0, 1e-14)
  expect found.percentiles == [value, 4.0 * value]
}

test "products overflow from about 10^299" {
  expect summary_of_row(1.0, [1e149], [1e150]).statistics?.mean == 1e149
  expect summary_of_row(1.0, [1e150], [1e150]) fails :overflow
}

test "the mean is right even if the total is too small for a float" {
  weight = each(1e-200, 5e-324)
  found = summary_of_row(2.0, [1e-200, 3e-200], [weight, weight]).statistics
    else panic("both cells count")
  expect found.total == 0.0 and found.mean.is_near(2e-200, 1e-214)
}

test "the median is the lower value when exactly half of the weight is at or below it" {
  zone = [Polygon { outer: box(0.0, 0.0, 3.0, 1.0), holes: [] }]
  (values, weights) = ([50.0, 55.0, 70.0], [1.0 / 3.0, 1.0 / 3.0, 2.0 / 3.0])
  summary = summarize(zone, grid_of(3, values), grid_of(3, weights), [50.0])
  expect summary.statistics?.percentiles == [55.0]
}

test "a percentage is rounded to six places" {
  values = [50.0, 60.0, 70.0]
  grid = Grid { ..grid_of(3, values), frame: hectare_frame(3) }
  zone = [Polygon { outer: box(0.0, 0.0, 300.0, 100.0), holes: [] }]
  summary = summarize(zone, grid, none, [200.0 / 3.0, 66.666_666])
  expect summary.statistics?.percentiles == [70.0, 60.0]
}

// The zone covers 1/3, 1/3 and 2/3 of the cells. In billionths, the last is more than half of it.
test "the rounding of fractions can decide a percentile's tie" {
  values = [50.0, 50.0, 70.0]
  origin = Point { x: 0.0, y: 30.0 }
  frame = Frame { origin, step_x: 30.0, step_y: -30.0, columns: 3, rows: 1 }
  outer = ring([(0.0, 0.0), (90.0, 0.0), (90.0, 20.0), (60.0, 20.0), (60.0, 10.0), (0.0, 10.0)])
  zone = [Polygon { outer, holes: [] }]
  summary = summarize(zone, Grid { ..grid_of(3, values), frame }, none, [50.0])
  expect summary.statistics?.percentiles == [70.0]
}

// A few homes in each cell make many shares that are reached exactly. The claims can't see those,
// since they take the weights as already rounded to whole numbers.
test "percentiles are those of a list of the homes, in any unit of weight" (seed: u64) {
  var rng = random.new(seed)
  count = 1 + rng.below(12)
  values = List.filled_by(count, _ => F64(rng.below(30)))
  homes = List.filled_by(count, _ => 1 + rng.below(5))
  unit = (0.1 + rng.float()) * F64(10.0).powi(rng.below(41) - 20)
  weights = homes.map(n => F64(n) * unit)

  zone = [Polygon { outer: box(0.0, 0.0, F64(count), 1.0), holes: [] }]
  percents = List.filled_by(101, p => F64(p))
  summary = summarize(zone, grid_of(count, values), grid_of(count, weights), percents)

  listed =
    List.filled_by(count, i => List.filled(homes[i], values[i])).flat_map(part => part).sorted()
  expect summary.statistics?.percentiles
    == List.filled_by(101, p => listed[max((p * listed.size).ceil_div(100), 1) - 1])
}
