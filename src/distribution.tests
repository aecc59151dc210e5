import ./frame { Frame, Point }
import ./hectares { flats, houses, in_row, over_hectares, uses, water }
import ./shapes { box, grid_of }

const unlisted = 9.0
const missing = -1.0

test "homes go by the land use's weight and the covered fraction" {
  found = over_hectares(70, [houses, flats, flats, flats], uses, right: 250.0)
  expect found.placements.map(at => (at.column, at.homes)) == [(0, 10), (1, 40), (2, 20)]
}

test "water, unlisted codes and missing cells get none, and the total is kept" {
  found = over_hectares(7, [water, unlisted, missing, 1.5, houses], uses, right: 600.0)
  expect in_row(found, columns: 5) == [0, 0, 0, 0, 7]
  expect found.areas == Areas { known: 4.0, missing: 1.0, off_grid: 1.0 } and found.suitable == 1.0
}

test "a missing cell isn't taken for code 0, or for its mark's code" {
  listed = [LandUse { code: 0, weight: 1.0 }, LandUse { code: -1, weight: 1.0 }]
  expect in_row(over_hectares(5, [missing, F64.nan(), 0.0], listed)) == [0, 0, 5]
}

test "an infinite land use is a code that isn't listed, and isn't missing" {
  found = over_hectares(10, [F64.infinity(), houses, -F64.infinity()], uses)
  expect in_row(found) == [0, 10, 0]
  expect found.areas == Areas { known: 3.0, missing: 0.0, off_grid: 0.0 } and found.suitable == 1.0
}

test "a district with no suitable cell is reported, even if it borders one" {
  _ = over_hectares(each(0, 12), [water, missing, houses], uses, right: 200.0) catch problem {
    expect problem == :no_suitable_cell(Areas { known: 1.0, missing: 1.0, off_grid: 0.0 })
    return
  }

  panic("it wasn't reported")
}

test "a lake's homes don't land on the shore beside it, in UTM with cells of 5 cm" {
  codes = [water, houses]
  origin = Point { x: 628_457.25, y: 5_804_186.4 }
  frame = Frame { origin, step_x: 0.05, step_y: -0.05, columns: 1, rows: 2 }
  lake = [Polygon { outer: box(628_457.25, 5_804_186.4, 628_457.3, 5_804_186.35), holes: [] }]
  expect distribute(lake, 500, Grid { ..grid_of(1, codes), frame }, uses) fails :no_suitable_cell(_)
}

test "no homes make no placements" {
  expect over_hectares(0, [houses], uses).placements.is_empty()
}

test "bad counts, weights and grids are refused" {
  codes = [houses]
  expect over_hectares(-1, codes, uses) fails :negative_homes

  bad_weight = LandUse { code: 7, weight: each(-1.0, F64.nan(), F64.infinity()) }
  repeated = LandUse { code: 0, weight: 1.0 }
  expect over_hectares(1, codes, uses + [bad_weight]) fails :bad_land_use(3)
  expect over_hectares(1, codes, uses + [repeated]) fails :bad_land_use(3)
  expect over_hectares(1, codes, [LandUse { code: 1, weight: F64.max_value() }]) fails :overflow
  expect distribute([], 1, Grid { ..grid_of(1, codes), first: 1 }, uses) fails :bad_layout
}

test "sparse homes are spread over the whole district" {
  codes = List.filled(16 * 16, houses)
  district = [Polygon { outer: box(0.0, 0.0, 16.0, 16.0), holes: [] }]
  placements = distribute(district, 16, grid_of(16, codes), uses).placements
  expect Set.of(placements.map(placement => (placement.row / 4, placement.column / 4))).size == 16
}
