import random
import ./distribution { distribute }
import ./frame { Point }
import ./grid { Samples }
import ./land_uses { LandUse }
import ./problem { Cell, PointIndex }
import ./shapes { box, grid_of }

fn frame_at(x: F64, y: F64, step_x: F64, step_y: F64, columns: Int, rows: Int = 1) -> Frame {
  Frame { origin: Point { x, y }, step_x, step_y, columns, rows }
}

const hectares = frame_at(0.0, 100.0, 100.0, -100.0, 2)

// One placement for each column of row 0.
fn in_row(homes: [Int]) -> List<Placement> {
  List.filled_by(homes.size, column => Placement { row: 0, column, homes: homes[column] })
}

// A call's arguments. The district is a rectangle from (0, 0) to (`right`, 100).
type Case {
  right: F64 = 150.0,
  hole: List<Point> = [],
  placements: List<Placement> = in_row([20, 10]),
  frame: Frame = hectares,
  values: List<F64> = [50.0, 65.0],
  value_frame: Frame = hectares,
  limits: List<F64> = [55.0, 65.0],
  percents: List<F64> = [50.0, 90.0],
}

fn Case.run_on(self, samples: Samples) -> Exposure {
  district = [Polygon { outer: box(0.0, 0.0, @right, 100.0), holes: [@hole] }]
  values = Grid {
    frame: @value_frame,
    samples,
    first: 0,
    row_stride: @value_frame.columns,
    column_stride: 1,
    nodata: -9999.0,
  }

  count_by_band(district, @placements, @frame, values, @limits, @percents)
}

fn Case.run(self) -> Exposure { @run_on(:float64(@values)) }

// The bands, missing and off the grid.
fn Exposure.counts(self) -> (List<Int>, Int, Int) { (@bands, @missing, @off_grid) }

fn Exposure.stats(self) -> HomeStatistics { @statistics else panic("some homes have a value") }

// The mean and the energy mean, to four places.
fn Exposure.means(self) -> Text {
  "{@stats().mean.to_fixed(4)} {@stats().energy_mean.to_fixed(4)}"
}

test "all of a border cell's homes count, and a value on a limit is in the band above" {
  found = Case {}.run()
  expect found.counts() == ([20, 0, 10], 0, 0)
  expect found.means() == "55.0000 60.4951" and found.stats().percentiles == [50.0, 65.0]
}

test "a finer grid gets no homes in a hole, or beyond the border" {
  found = Case {
    hole: box(0.0, 0.0, 50.0, 50.0),
    placements: in_row([30, 10]),
    values: [50.0, 60.0, 70.0, F64.infinity(), 40.0, -9999.0, 65.0, F64.infinity()],
    value_frame: frame_at(0.0, 100.0, 50.0, -50.0, 4, 2),
  }.run()

  expect found.counts() == ([10, 10, 10], 10, 0)
  expect found.stats().min == 50.0 and found.stats().max == 70.0
  expect found.means() == "59.1667 64.0830" and found.stats().percentiles == [60.0, 70.0]
}

test "walls needn't line up" {
  found = Case {
    placements: in_row([10, 25]),
    values: [70.0, 60.0, 50.0],
    value_frame: frame_at(130.0, 0.0, -40.0, 100.0, 3),
  }.run()

  expect found.counts() == ([4, 4, 16], 0, 11)
  expect found.means() == "65.0000 68.3569"
}

test "a tie goes to the highest band, then the lower ones, then missing, then off the grid" {
  quarters = Case {
    values: [50.0, 60.0, 70.0, -9999.0],
    value_frame: frame_at(0.0, 100.0, 25.0, -100.0, 4),
  }

  expect Case { ..quarters, placements: in_row([7, 0]) }.run().counts() == ([2, 2, 2], 1, 0)

  single = Case { ..quarters, placements: in_row([1, 0]) }
  expect single.run().counts() == ([0, 0, 1], 0, 0)
  expect single.run().stats().min == 50.0 and single.run().stats().mean == 60.0
  expect Case { ..single, limits: [65.0] }.run().counts() == ([1, 0], 0, 0)

  shifted = Case { ..single, value_frame: frame_at(-150.0, 100.0, 50.0, -100.0, 4) }
  expect shifted.run().counts() == ([0, 0, 0], 1, 0)
}

test "counts are rounded once for the district" {
  found = Case {
    right: 200.0,
    placements: in_row([1, 1]),
    values: [50.0, 60.0, 50.0, 60.0],
    value_frame: frame_at(0.0, 100.0, 50.0, -100.0, 4),
  }.run()

  expect found.counts() == ([1, 1, 0], 0, 0)
}

test "there are counts but no statistics with no values, or no homes" {
  unknown = Case { values: [F64.nan(), -9999.0] }.run()
  expect unknown.counts() == ([0, 0, 0], 30, 0) and unknown.statistics is none

  empty = Case { placements: [], limits: [] }.run()
  expect empty.counts() == ([0], 0, 0) and empty.statistics is none
}

test "limits are rounded for a grid of floats, after they're checked" {
  floats: [F32; 2] = [55.0, 55.1]
  expect Case { limits: [55.1] }.run_on(:float32(floats)).bands == [20, 10]

  awkward = Case { limits: [-1e300, 55.1, 55.100_000_001, 1e300] }
  expect awkward.run_on(:float32(floats)).bands == [0, 20, 0, 10, 0]
}

test "the energy mean never overflows, though the values' total may" {
  expect Case { values: [4000.0, 4010.0] }.run().means() == "4003.3333 4006.0206"
  expect Case { values: [-4010.0, -4000.0] }.run().means() == "-4006.6667 -4003.9794"
  expect Case { values: [-1e290, 1e290] }.run().stats().energy_mean == 1e290
  expect Case { values: [1e300, 1e300] }.run() fails :overflow
}

test "the homes that were distributed onto a sliver count on a coarse grid" {
  district = [Polygon { outer: box(0.0, 0.0, 100.001, 100.0), holes: [] }]
  codes = [0.0, 1.0]
  land_use = Grid { ..grid_of(2, codes), frame: hectares }
  found = Case {
    right: 100.001,
    placements: distribute(district, 500, land_use, [LandUse { code: 1, weight: 1.0 }]).placements,
    values: [58.0],
    value_frame: frame_at(0.0, 1e4, 1e4, -1e4, 1),
  }.run()

  expect found.counts() == ([0, 500, 0], 0, 0) and found.stats().mean == 58.0
}

test "a bad limit or placement is named" {
  expect Case { limits: [55.0, each(55.0, 54.0, F64.infinity())] }.run() fails :bad_limit(1)
  expect Case { limits: [F64.nan(), 65.0] }.run() fails :bad_limit(0)

  third = Placement { row: 0, column: each(2, 0), homes: 1 }
  expect Case { placements: in_row([20, 10]) + [third] }.run() fails :bad_placement(2)
  expect Case { placements: in_row([-1, 10]) }.run() fails :bad_placement(0)
  expect Case { right: 100.0 }.run() fails :bad_placement(1)
  expect Case { right: 100.0, placements: in_row([20, 0]) }.run().bands == [20, 0, 0]
}

test "an infinite value is refused only where homes stand" {
  loud = Case { values: [50.0, each(F64.infinity(), -F64.infinity())] }
  expect loud.run() fails :infinite_value(Cell { row: 0, column: 1 })
  expect Case { ..loud, placements: in_row([20, 0]) }.run().bands == [20, 0, 0]
}

test "the largest count is split exactly, and more homes overflow" {
  expect Case { placements: in_row([1 << 62, 1 << 62]) }.run() fails :overflow

  found = Case {
    placements: in_row([Int.max_value()]),
    values: [50.0, 60.0, 70.0],
    value_frame: frame_at(0.0, 100.0, 100.0 / 3.0, -100.0, 3),
  }.run()

  third = Int.max_value() / 3
  expect found.counts() == ([third, third, third + 1], 0, 0)
}

test "bad frames, grids, percentages and points are refused, even with no homes" {
  empty = Case { placements: [] }
  flat = Frame { ..hectares, step_x: 0.0 }
  expect Case { ..empty, frame: flat }.run() fails :bad_frame
  expect Case { ..empty, value_frame: flat }.run() fails :bad_frame
  expect Case { ..empty, values: [50.0] }.run() fails :bad_layout
  expect Case { ..empty, percents: [50.0, 101.0] }.run() fails :bad_percent(1)

  (tiny, second) =
    (Frame { ..hectares, step_x: 1e-7 }, PointIndex { polygon: 0, ring: 0, point: 1 })
  expect Case { ..empty, frame: tiny }.run() fails :bad_point(second)
  expect Case { ..empty, value_frame: tiny }.run() fails :bad_point(second)
}

// Every wall and border is on a lattice of 10 m, and there are few homes, so ties are common.
fn random_case(edit rng: random.Rng) -> Case {
  tens = List.filled_by(9, _ => 10.0 * F64(1 + rng.below(6)))
  (flip_x, flip_y) = ([1.0, -1.0][rng.below(2)], [1.0, -1.0][rng.below(2)])
  Case {
    right: 40.0 + tens[0],
    hole: box(tens[1], 20.0, 70.0, tens[2]),
    placements: [],
    frame: frame_at(0.0, 100.0, tens[3], -tens[4], 3, 3),
    values: List.filled_by(16, _ => [50.0, 55.0, 60.0, 65.0, 70.0, -9999.0][rng.below(6)]),
    value_frame: frame_at(
      40.0 - flip_x * tens[5],
      60.0 - flip_y * tens[6],
      flip_x * tens[7],
      flip_y * tens[8],
      4,
      4,
    ),
  }
}

fn cell_at(frame: Frame, at: Point) -> Cell? {
  Cell {
    row: try ((at.y - frame.origin.y) / frame.step_y).floor().to_int(0, frame.rows - 1),
    column: try ((at.x - frame.origin.x) / frame.step_x).floor().to_int(0, frame.columns - 1),
  }
}

// Returns the middles of the lattice's squares that the district has in one of the homes' cells.
fn Case.squares_in(self, cell: Cell) -> List<Point> {
  all = List.filled_by(100, i => Point { x: F64(i % 10 * 10 + 5), y: F64(i / 10 * 10 + 5) })
  (a, b) = (@hole[0], @hole[2])
  all.filter(at => {
    is_in_hole = (a.x < at.x) != (b.x < at.x) and (a.y < at.y) != (b.y < at.y)
    at.x < @right and not is_in_hole and cell_at(@frame, at) == cell
  })
}

// Any number of squares up to 36 divides this, so the model's shares are exact.
const parts_of_home = 144_403_552_893_600

test "counts and statistics are those of an exact model that goes square by square" (seed: u64) {
  var rng = random.new(seed)
  var case = random_case(edit rng)

  // These are in the order in which they win a tie.
  var owed = [0; 5], expected = [0; 5], known = List<(F64, Int)>()
  for i in 0..9 {
    cell = Cell { row: i % 3, column: i / 3 }
    squares = case.squares_in(cell)
    homes = if squares.is_empty() { 0 } else { rng.below(3) }
    case.placements.push(Placement { row: cell.row, column: cell.column, homes })
    for square in squares {
      value = cell_at(case.value_frame, square).map(at => case.values[at.row * 4 + at.column])
      slot = if value is some(v) { [65.0, 55.0, 0.0].count(limit => v < limit) } else { 4 }
      parts = homes * parts_of_home / squares.size
      owed[slot] += parts
      if value is some(v) and v > 0.0 and parts > 0 { known.push((v, parts)) }
    }
  }

  for _ in 0..case.placements.sum(at => at.homes) {
    most = owed.max()
    slot = owed.find_where(amount => amount == most) else panic("there are five")
    expected[slot] += 1
    owed[slot] -= parts_of_home
  }

  found = case.run()
  expect found.counts() == (expected[..3].reversed(), expected[3], expected[4])
  expect Case { ..case, placements: case.placements.reversed() }.run() == found
  expect (found.statistics is none) == known.is_empty()
  if found.statistics is some(stats) { expect_plain_statistics(stats, known) }
}

// `known` has values, each with its parts of a home.
fn expect_plain_statistics(stats: HomeStatistics, known: [(F64, Int)]) {
  whole = known.sum(pair => pair.1)
  var mean = 0.0, energy = 0.0
  for (value, parts) in known {
    mean += value * F64(parts) / F64(whole)
    energy += F64(10.0).pow(value / 10.0) * F64(parts) / F64(whole)
  }

  values = known.map(pair => pair.0).sorted()
  expect stats.min == values.first() and stats.max == values.last()
  expect stats.mean.is_near(mean, 1e-11) and stats.energy_mean.is_near(10.0 * energy.log10(), 1e-11)
  for i, percent in [50, 90] {
    expect stats.percentiles[i] == values.first_where(value => {
      100 * known.sum(pair => if pair.0 <= value { pair.1 } else { 0 }) >= percent * whole
    })
  }
}
