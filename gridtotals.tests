// Tests the exports together, on generated input.

import random
import ./src/distribution { distribute }
import ./src/exposure { count_by_band }
import ./src/frame { Point }
import ./src/grid { Grid }
import ./src/land_uses { LandUse }
import ./src/placement { Placement }
import ./src/problem { Areas, Cell, PointIndex }
import ./src/shapes { box, grid_of, hectare_frame, random_ring, unit_frame }
import ./src/summary { summarize }

const size = 4
const missing = -1.0

// Each is missing, or a whole number from 0 to 3.
fn random_values(edit rng: random.Rng) -> List<F64> {
  List.filled_by(size * size, _ => F64(rng.below(5) - 1))
}

fn fractions(zone: [Polygon]) -> List<F64> {
  var cells = List.filled(size * size, 0.0)
  for span in cover(unit_frame(size, size), zone).spans {
    for i in 0..span.count { cells[span.row * size + span.column + i] += span.fraction }
  }

  cells
}

fn add_up(term: fn(Int) -> F64) -> F64 {
  var total = 0.0
  for i in 0..size * size { total += term(i) }
  total
}

test "a district's homes are spread under a ceiling, and then counted by noise band" {
  district = [Polygon { outer: box(0.0, 0.0, 300.0, 100.0), holes: [] }]
  codes = [1.0, 2.0, 1.0]
  land_use = Grid { ..grid_of(3, codes), frame: hectare_frame(3) }
  uses = [LandUse { code: 1, weight: 1.0 }, LandUse { code: 2, weight: 4.0, ceiling: 50 }]
  placements = distribute(district, 120, land_use, uses).placements
  expect placements.map(at => (at.column, at.homes)) == [(0, 35), (2, 35), (1, 50)]

  levels = [50.0, 54.0, 56.0, 64.0, 66.0, F64.nan()]
  noise = Grid { ..grid_of(6, levels), frame: Frame { ..hectare_frame(6), step_x: 50.0 } }
  found = count_by_band(district, placements, land_use.frame, noise, [55.0, 65.0], [50.0])
  expect found.bands == [35, 50, 18] and found.missing == 17 and found.off_grid == 0

  stats = found.statistics else panic("some homes have a value")
  expect stats.mean.to_fixed(4) == "58.2927" and stats.energy_mean.to_fixed(4) == "61.6119"
  expect stats.percentiles == [56.0]
}

test "a summary agrees with plain sums over the coverage" (seed: u64) {
  var rng = random.new(seed)
  (outer, hole) = (random_ring(edit rng), random_ring(edit rng))
  zone = [Polygon { outer, holes: [hole] }]
  (values, given) = (random_values(edit rng), random_values(edit rng))
  percent = F64(rng.below(101))
  summary = summarize(zone, grid_of(size, values), grid_of(size, given), [percent])

  covered = fractions(zone)
  known = List.filled_by(size * size, i => if values[i] == missing or given[i] == missing {
    0.0
  } else {
    covered[i]
  })

  expect summary.areas.known.is_near(add_up(i => known[i]), 1e-12)
  expect summary.areas.missing.is_near(add_up(i => covered[i] - known[i]), 1e-12)

  weight = add_up(i => known[i] * given[i])
  expect (summary.statistics is none) == (weight == 0.0)
  found = summary.statistics else return
  expect found.weight.is_near(weight, 1e-12)
  expect found.total.is_near(add_up(i => known[i] * given[i] * values[i]), 1e-12)
  expect found.mean.is_near(found.total / weight, 1e-12)

  at = found.percentiles[0]
  wanted = weight * percent / 100.0
  expect found.min <= at <= found.max
  expect add_up(i => if values[i] < at { known[i] * given[i] } else { 0.0 }) <= wanted + 1e-12
  expect add_up(i => if values[i] <= at { known[i] * given[i] } else { 0.0 }) >= wanted - 1e-12
}

test "each cell gets its share of the homes, to within one" (seed: u64, homes: u32) {
  var rng = random.new(seed)
  outer = random_ring(edit rng)
  district = [Polygon { outer, holes: [] }]
  codes = random_values(edit rng)
  uses = [LandUse { code: 1, weight: 0.3 }, LandUse { code: 2, weight: 2.0 }]

  covered = fractions(district)
  weights = List.filled_by(size * size, i => {
    covered[i] * if codes[i] == 1.0 { 0.3 } else if codes[i] == 2.0 { 2.0 } else { 0.0 }
  })

  whole = add_up(i => weights[i])
  if whole == 0.0 {
    expect distribute(district, homes, grid_of(size, codes), uses) fails :no_suitable_cell(_)
    return
  }

  var placed = List.filled(size * size, 0)
  for at in distribute(district, homes, grid_of(size, codes), uses).placements {
    expect placed[at.row * size + at.column] == 0
    placed[at.row * size + at.column] = at.homes
  }

  // The margin is for this test's floats.
  for i, count in placed {
    expect (F64(count) - F64(homes) * weights[i] / whole).abs() < 1.001
  }
}

type Far = Int where -1_000_000_000 <= it <= 1_000_000_000

test "far points, however tangled, give fractions from 0 to 1" (corners: List<(Far, Far)>) {
  outer = corners.map(((x, y)) => Point { x: F64(x), y: F64(y) })
  expect fractions([Polygon { outer, holes: [] }]).all(fraction => 0.0 <= fraction <= 1.0)
}

test "any numbers give an answer or a refusal" (
  corner: Point,
  numbers: [F64; 4],
  weights: [F64; 4],
  layout: [i8; 3],
  percent: F64,
  homes: Int,
  weight: F64,
) {
  outer = [corner, Point { x: 2.0, y: 0.0 }, Point { x: 2.0, y: 2.0 }, Point { x: 0.0, y: 2.0 }]
  zone = [Polygon { outer, holes: [] }]
  plain = grid_of(2, numbers)
  values =
    each(plain, Grid { ..plain, first: layout[0], row_stride: layout[1], column_stride: layout[2] })

  {
    if summarize(zone, values, grid_of(2, weights), [percent]).statistics is some(found) {
      expect found.total.is_finite() and found.min <= found.mean <= found.max
    }
  } catch problem {
    expect not describe(problem).is_empty()
  }

  {
    found = distribute(zone, homes, values, [
      LandUse { code: 0, weight },
      LandUse { code: 1, weight: 1.0 },
    ])
    expect found.placements.sum(at => at.homes) == homes
  } catch problem {
    expect not describe(problem).is_empty()
  }
}

fn refusal_of_cover(frame: Frame, zone: [Polygon]) -> Problem? {
  _ = cover(frame, zone) catch problem { return problem }
  none
}

test "distributed homes are all counted, on any values in any frame" (
  seed: u64,
  homes: u32,
  numbers: [F64; 4],
  origin: Point,
  steps: (F64, F64),
) {
  var rng = random.new(seed)
  (outer, hole) = (random_ring(edit rng), random_ring(edit rng))
  district = [Polygon { outer, holes: [hole] }]
  codes = random_values(edit rng)
  land_use = grid_of(size, codes)
  placed = distribute(district, homes, land_use, [
    LandUse { code: 1, weight: 1.0 },
  ]) catch :no_suitable_cell(_) {
    return
  }

  plain = grid_of(2, numbers)
  frame = each(plain.frame, Frame { ..plain.frame, origin, step_x: steps.0, step_y: steps.1 })
  values = Grid { ..plain, frame }
  found = count_by_band(
    district,
    placed.placements,
    land_use.frame,
    values,
    [0.0],
    [],
  ) catch problem {
    expect match problem {
      :infinite_value(_) => numbers.any(number => number.abs() == F64.infinity())
      :overflow => numbers.any(number => number.abs() * F64(homes) > 1e299)
      else => refusal_of_cover(frame, district) == problem
    }

    return
  }

  expect found.bands.sum() + found.missing + found.off_grid == homes
  if found.statistics is some(stats) { expect stats.min <= stats.energy_mean <= stats.max }
}

test "a message names the cause, and where it is" {
  cell = Cell { row: 3, column: 7 }
  point = PointIndex { polygon: 1, ring: 2, point: 5 }
  areas = Areas { known: 1.5, missing: 2.0, off_grid: 4.0 }
  cases: List<(Problem, Text)> = [
    (:bad_frame, "a frame needs"),
    (:bad_point(point), "point 5 of ring 2 of polygon 1 "),
    (:bad_layout, "stride"),
    (:bad_layout, "two cells read the same item"),
    (:different_frames, "different frames"),
    (:infinite_value(cell), "value at row 3, column 7 "),
    (:bad_weight(cell), "weight at row 3, column 7 "),
    (:bad_percent(6), "percentage 6 "),
    (:negative_homes, "homes is negative"),
    (:bad_land_use(8), "land use 8 "),
    (:bad_land_use(8), "ceiling"),
    (:overflow, "too large"),
    (:no_suitable_cell(areas), "1.5 cells are excluded, 2 have no land use and 4 are off the grid"),
    (:bad_placement(9), "placement 9 "),
    (:bad_limit(4), "limit 4 "),
    (:too_little_room(150), "room for 150"),
  ]

  for (problem, words) in cases { expect describe(problem).contains(words) }
}

// Counts homes by band, with no limits. Each count stands on the value at the same index.
fn bands_of(homes: [Int], values: [F64]) -> List<Int> {
  district = [Polygon { outer: box(0.0, 0.0, F64(values.size), 1.0), holes: [] }]
  placements =
    List.filled_by(homes.size, column => { Placement { row: 0, column, homes: homes[column] } })

  grid = grid_of(values.size, values)
  count_by_band(district, placements, grid.frame, grid, [], []).bands
}

test "too many homes are an overflow whose message names them" {
  values = [50.0, 60.0, 70.0]
  expect bands_of([1 << 62, (1 << 62) - 1], values) == [Int.max_value()]
  expect bands_of([1 << 62, 1 << 62], values) fails :overflow
  expect describe(:overflow).contains("homes")
}

fn message_of(call: fn() fails Problem) -> Text {
  call() catch problem { return describe(problem) }
  panic("the call was accepted")
}

// One problem has several causes, so its message has to fit each call that can give it.
test "whichever numbers are too large, in whichever call, the message names them" (seed: u64) {
  var rng = random.new(seed)
  huge = [(1.0 + rng.float()).ldexp(1000 + rng.below(23))]
  plain = [1.0]
  homes = 1 + rng.below(Int.max_value())
  zone = [Polygon { outer: box(0.0, 0.0, 1.0, 1.0), holes: [] }]
  heavy = [LandUse { code: 1, weight: huge[0], ceiling: each(none, 1) }]

  expect message_of(() => { _ = summarize(zone, grid_of(1, huge), none, []) }).contains("values")
  expect message_of(() => { _ = summarize(zone, grid_of(1, plain), grid_of(1, huge), []) })
    .contains("weights")

  expect message_of(() => { _ = distribute(zone, 1, grid_of(1, plain), heavy) }).contains("weights")
  expect message_of(() => { _ = bands_of([homes], huge) }).contains("values")
  expect message_of(() => {
    _ = bands_of([homes, Int.max_value() - rng.below(homes)], [1.0, 1.0])
  }).contains("homes")
}
