import ./frame { Frame, Index, Point }
import ./shapes { box, grid_of }

const water = 0.0
const houses = 1.0
const flats = 2.0
const unlisted = 9.0
const missing = -1.0

const uses: List<LandUse> = [
  LandUse { code: 0, weight: 0.0 },
  LandUse { code: 1, weight: 1.0 },
  LandUse { code: 2, weight: 4.0 },
]

// Distributes homes over a row of cells, from x = 0 to `right`.
fn over_row(homes: Int, right: F64, codes: [F64], listed: [LandUse] = uses) -> Distribution {
  district = [Polygon { outer: box(0.0, 0.0, right, 1.0), holes: [] }]
  distribute(district, homes, grid_of(codes.size, codes), listed)
}

fn by_column(distribution: Distribution) -> List<(Int, Int)> {
  distribution.placements.map(placement => (placement.column, placement.homes))
}

test "homes go by the land use's weight and the covered fraction" {
  expect by_column(over_row(70, 2.5, [houses, flats, flats, flats])) == [(0, 10), (1, 40), (2, 20)]
}

test "water, unlisted codes and missing cells get none, and the total is kept" {
  found = over_row(7, 6.0, [water, unlisted, missing, 1.5, houses])
  expect by_column(found) == [(4, 7)]
  expect found.areas == Areas { known: 4.0, missing: 1.0, off_grid: 1.0 } and found.suitable == 1.0
}

test "a missing cell isn't taken for code 0, or for its mark's code" {
  listed = [LandUse { code: 0, weight: 1.0 }, LandUse { code: -1, weight: 1.0 }]
  expect by_column(over_row(5, 3.0, [missing, F64.nan(), 0.0], listed)) == [(2, 5)]
}

test "a district with no suitable cell is reported, even if it borders one" {
  _ = over_row(each(0, 12), 2.0, [water, missing, houses]) catch problem {
    expect problem == :no_suitable_cell(Areas { known: 1.0, missing: 1.0, off_grid: 0.0 })
    return
  }

  panic("it wasn't reported")
}

test "a lake's homes don't land on the shore beside it, in UTM with cells of 5 cm" {
  codes = [water, houses]
  origin = Point { x: 628_457.25, y: 5_804_186.4 }
  frame = Frame { origin, step_x: 0.05, step_y: -0.05, columns: 1, rows: 2 }
  lake = [Polygon { outer: box(628_457.25, 5_804_186.4, 628_457.3, 5_804_186.35), holes: [] }]
  expect distribute(lake, 500, Grid { ..grid_of(1, codes), frame }, uses) fails :no_suitable_cell(_)
}

test "no homes make no placements" { expect over_row(0, 1.0, [houses]).placements.is_empty() }

test "bad counts, weights and grids are refused" {
  expect over_row(-1, 1.0, [houses]) fails :negative_homes

  bad = each(-1.0, F64.nan(), F64.infinity())
  expect over_row(1, 1.0, [houses], uses + [LandUse { code: 7, weight: bad }]) fails :bad_land_use(
    3
  )
  expect over_row(1, 1.0, [houses], uses + [LandUse { code: 0, weight: 1.0 }]) fails :bad_land_use(
    3
  )
  expect over_row(1, 1.0, [houses], [LandUse { code: 1, weight: F64.max_value() }]) fails :overflow

  codes = [houses]
  expect distribute([], 1, Grid { ..grid_of(1, codes), first: 1 }, uses) fails :bad_layout
}

test "sparse homes are spread over the whole district" {
  codes = List.filled(16 * 16, houses)
  district = [Polygon { outer: box(0.0, 0.0, 16.0, 16.0), holes: [] }]
  placements = distribute(district, 16, grid_of(16, codes), uses).placements
  expect Set.of(placements.map(placement => (placement.row / 4, placement.column / 4))).size == 16
}

test "the z order interleaves the bits" (row: Index, column: Index) {
  var expected = 0
  for bit in reverse 0..30 {
    expected = expected * 4 + (row >> bit) % 2 * 2 + (column >> bit) % 2
  }

  expect z_order(row, column) == expected
}
