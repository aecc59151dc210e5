import ./frame { Frame, Point }
import ./hectares { flats, houses, in_row, over_hectares, terraces, uses, water, weighted }
import ./shapes { box, grid_of }

const unlisted = 9.0
const missing = -1.0

test "homes go by the land use's weight and the covered fraction" {
  found = over_hectares(70, [houses, flats, flats, flats], uses, right: 250.0)
  expect found.placements.map(at => (at.column, at.homes)) == [(0, 10), (1, 40), (2, 20)]
}

test "water, unlisted codes and missing cells get none, and the total is kept" {
  found = over_hectares(7, [water, unlisted, missing, 1.5, houses], uses, right: 600.0)
  expect in_row(found, columns: 5) == [0, 0, 0, 0, 7]
  expect found.areas == Areas { known: 4.0, missing: 1.0, off_grid: 1.0 } and found.suitable == 1.0
}

test "a missing cell isn't taken for code 0, or for its mark's code" {
  listed = [LandUse { code: 0, weight: 1.0 }, LandUse { code: -1, weight: 1.0 }]
  expect in_row(over_hectares(5, [missing, F64.nan(), 0.0], listed)) == [0, 0, 5]
}

test "a district with no suitable cell is reported, even if it borders one" {
  _ = over_hectares(each(0, 12), [water, missing, houses], uses, right: 200.0) catch problem {
    expect problem == :no_suitable_cell(Areas { known: 1.0, missing: 1.0, off_grid: 0.0 })
    return
  }

  panic("it wasn't reported")
}

test "a lake's homes don't land on the shore beside it, in UTM with cells of 5 cm" {
  codes = [water, houses]
  origin = Point { x: 628_457.25, y: 5_804_186.4 }
  frame = Frame { origin, step_x: 0.05, step_y: -0.05, columns: 1, rows: 2 }
  lake = [Polygon { outer: box(628_457.25, 5_804_186.4, 628_457.3, 5_804_186.35), holes: [] }]
  expect distribute(lake, 500, Grid { ..grid_of(1, codes), frame }, uses) fails :no_suitable_cell(_)
}

test "no homes make no placements" {
  expect over_hectares(0, [houses], uses).placements.is_empty()
}

test "bad counts, weights and grids are refused" {
  codes = [houses]
  expect over_hectares(-1, codes, uses) fails :negative_homes

  bad_weight = LandUse { code: 7, weight: each(-1.0, F64.nan(), F64.infinity()) }
  repeated = LandUse { code: 0, weight: 1.0 }
  expect over_hectares(1, codes, uses + [bad_weight]) fails :bad_land_use(3)
  expect over_hectares(1, codes, uses + [repeated]) fails :bad_land_use(3)
  expect over_hectares(1, codes, [LandUse { code: 1, weight: F64.max_value() }]) fails :overflow
  expect distribute([], 1, Grid { ..grid_of(1, codes), first: 1 }, uses) fails :bad_layout
}

test "sparse homes are spread over the whole district" {
  codes = List.filled(16 * 16, houses)
  district = [Polygon { outer: box(0.0, 0.0, 16.0, 16.0), holes: [] }]
  placements = distribute(district, 16, grid_of(16, codes), uses).placements
  expect Set.of(placements.map(placement => (placement.row / 4, placement.column / 4))).size == 16
}

// Houses, flats and terraces, with ceilings.
fn zoning(for_houses: Int? = none, for_flats: Int? = 50) -> List<LandUse> {
  [
    LandUse { code: 1, weight: 1.0, ceiling: for_houses },
    LandUse { code: 2, weight: 4.0, ceiling: for_flats },
    LandUse { code: 3, weight: 2.0, ceiling: 42 },
  ]
}

test "a cell at its ceiling leaves its other homes to the rest" {
  expect in_row(over_hectares(120, [houses, flats, houses], zoning())) == [35, 50, 35]
  expect in_row(over_hectares(120, [houses, flats, houses], uses)) == [20, 80, 20]
}

test "a ceiling that isn't reached changes nothing" {
  expect in_row(over_hectares(60, [houses, flats, houses], zoning())) == [10, 40, 10]
}

test "a second round fills another cell" {
  found = over_hectares(140, [houses, terraces, flats], zoning(for_houses: 60))
  expect in_row(found) == [48, 42, 50]
}

test "a border cell's room goes by its fraction, with a half going up" {
  codes = [houses, houses, flats]
  expect in_row(over_hectares(101, codes, zoning(for_flats: 25), 250.0)) == [44, 44, 13]
  expect in_row(over_hectares(102, codes, zoning(for_flats: 25), 209.0)) == [50, 50, 2]
}

test "a sliver has no room, but is still suitable" {
  found = over_hectares(1000, [houses, houses, flats], zoning(), 200.5)
  expect in_row(found) == [500, 500, 0] and found.placements.size == 2
  expect found.suitable == 2.005
}

test "the other cells' shares are rounded" {
  expect in_row(over_hectares(121, [houses, flats, houses], zoning())) == [36, 50, 35]
}

test "water's ceiling gives it no room" {
  listed = zoning() + [LandUse { code: 0, weight: 0.0, ceiling: 100 }]
  expect in_row(over_hectares(120, [flats, water, houses], listed)) == [50, 0, 70]
  expect over_hectares(120, [flats, water, flats], listed) fails :too_little_room(100)
}

test "a ceiling below 1 is refused, even with a weight of 0" {
  codes = [houses, flats, houses]
  ceiling = each(0, -1, Int.min_value())
  expect over_hectares(120, codes, zoning(for_flats: ceiling)) fails :bad_land_use(1)

  listed = zoning() + [LandUse { code: 0, weight: 0.0, ceiling }]
  expect over_hectares(120, codes, listed) fails :bad_land_use(3)
}

test "the smallest and the largest ceilings work" {
  codes = [houses, flats, houses]
  most = Int.max_value()
  expect in_row(over_hectares(121, codes, zoning(for_flats: 1))) == [60, 1, 60]
  expect in_row(over_hectares(120, codes, zoning(for_flats: most))) == [20, 80, 20]
  expect in_row(over_hectares(most, codes, zoning(for_houses: most, for_flats: 1)))
    == [most / 2, 1, most / 2]
}

test "a district can be filled, and is refused with one home more" {
  codes = [houses, terraces, flats]
  expect in_row(over_hectares(152, codes, zoning(for_houses: 60))) == [60, 42, 50]
  expect over_hectares(153, codes, zoning(for_houses: 60)) fails :too_little_room(152)
}

test "a district with no room at all is refused only if it has homes" {
  codes = [water, water, flats]
  expect over_hectares(0, codes, zoning(), 200.5).placements.is_empty()
  expect over_hectares(1, codes, zoning(), 200.5) fails :too_little_room(0)
  expect over_hectares(1, codes, zoning(), 200.0) fails :no_suitable_cell(_)
}

test "the others go by their own weights, however heavy the full cell is" {
  listed = uses + [LandUse { code: 3, weight: each(1e18, 1e290), ceiling: 42 }]
  expect in_row(over_hectares(142, [houses, terraces, flats], listed)) == [20, 42, 80]
}

test "a weight that overflows is refused, even if its cell would be full" {
  listed = uses + [LandUse { code: 3, weight: F64.max_value(), ceiling: 42 }]
  expect over_hectares(100, [each(houses, water), terraces, water], listed) fails :overflow
}

test "a ceiling that's exactly reached changes nothing, whatever the weights' unit" {
  unit = F64(each(1..100)) / each(3.0, 10.0, 100.0)
  free = [LandUse { code: 1, weight: unit }, LandUse { code: 2, weight: 2.0 * unit }]
  limited = [free[0], LandUse { ..free[1], ceiling: 51 }]

  // The houses' shares are 25.5 each, so the least change to them could swap their roundings.
  codes = [houses, houses, flats]
  expect over_hectares(102, codes, limited) == over_hectares(102, codes, free)
}

test "decimal weights place homes as the whole ones that they stand for, ceilings and all" {
  (light, heavy) = (each(1..=9), each(1..=9))
  divisor = each(3.0, 10.0, 1000.0)
  codes = each([houses, flats, houses], [houses, houses, flats])

  // The houses' shares end in a half if `light` is odd, and the flats' share is whole.
  homes = 25 * (light + heavy)
  expected = over_hectares(homes, codes, weighted(F64(light), F64(2 * heavy)))
  listed = weighted(F64(light) / divisor, F64(2 * heavy) / divisor, each(none, 25 * heavy))
  expect in_row(over_hectares(homes, codes, listed)) == in_row(expected)
}

test "thirds give a whole share exactly, with or without a ceiling that it reaches" {
  (for_houses, for_flats) = each((1.0 / 3.0, 2.0 / 3.0), (1.0, 2.0))
  listed = weighted(for_houses, for_flats, each(none, 51))
  expect in_row(over_hectares(102, [houses, flats, houses], listed)) == [26, 51, 25]
}

test "equal weights give a whole share exactly, between two half cells" {
  codes = [houses, flats, houses]
  found = over_hectares(102, codes, weighted(100.0 / 3.0, 100.0 / 3.0), right: 250.0, left: 50.0)
  expect in_row(found) == [26, 51, 25]
}

test "a whole share is exact with the most homes, and beside a far lighter cell" {
  third = Int.max_value() / 3
  listed = weighted(1.0 / 3.0, 2.0 / 3.0)
  expect in_row(over_hectares(3 * third, [houses, flats, water], listed)) == [third, 2 * third, 0]

  // The flats' share is a hair below 2^62.
  found = in_row(over_hectares(1 << 62, [houses, flats, houses], weighted(5e-324, 1e290)))
  expect found == [0, 1 << 62, 0]
}

test "a share that's truly above its room is passed on, however little" {
  free = [LandUse { code: 1, weight: 1.0 }, LandUse { code: 2, weight: 2.0 + 1e-12 }]
  limited = [free[0], LandUse { ..free[1], ceiling: 51 }]
  expect in_row(over_hectares(102, [houses, houses, flats], free)) == [25, 26, 51]
  expect in_row(over_hectares(102, [houses, houses, flats], limited)) == [26, 25, 51]
}

test "two districts that share a cell each have their own room in it" {
  (codes, listed) = ([flats, houses, houses], zoning(for_flats: 25))
  (left, right) = each((0.0, 50.0), (50.0, 100.0))
  expect in_row(over_hectares(13, codes, listed, right, left)) == [13, 0, 0]
  expect over_hectares(26, codes, listed, right: 100.0) fails :too_little_room(25)
}

test "a home can go to a far lighter cell, and pass over the heavy ones" {
  (codes, listed) = ([houses, flats, houses], weighted(1.0, 0.001))
  expect in_row(over_hectares(1, codes, listed)) == [0, 1, 0]
  expect in_row(over_hectares(2, codes, listed)) == [1, 0, 1]
}

test "an infinite land use is a code that isn't listed, and isn't missing" {
  found = over_hectares(10, [F64.infinity(), houses, -F64.infinity()], uses)
  expect in_row(found) == [0, 10, 0]
  expect found.areas == Areas { known: 3.0, missing: 0.0, off_grid: 0.0 } and found.suitable == 1.0
}
