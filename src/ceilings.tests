// Tests distributing with ceilings: first case by case, and then against a slow, exact model.

import random
import ./hectares { flats, houses, in_row, over_hectares, terraces, uses, water }
import ./jobs { PlainCell, homes_on, random_job }
import ./land_uses { LandUse }

// Houses, flats and terraces, with ceilings.
fn zoning(for_houses: Int? = none, for_flats: Int? = 50) -> List<LandUse> {
  [
    LandUse { code: 1, weight: 1.0, ceiling: for_houses },
    LandUse { code: 2, weight: 4.0, ceiling: for_flats },
    LandUse { code: 3, weight: 2.0, ceiling: 42 },
  ]
}

test "a cell at its ceiling leaves its other homes to the rest" {
  expect in_row(over_hectares(120, [houses, flats, houses], zoning())) == [35, 50, 35]
  expect in_row(over_hectares(120, [houses, flats, houses], uses)) == [20, 80, 20]
}

test "a ceiling that isn't reached changes nothing" {
  expect in_row(over_hectares(60, [houses, flats, houses], zoning())) == [10, 40, 10]
}

test "a second round fills another cell" {
  found = over_hectares(140, [houses, terraces, flats], zoning(for_houses: 60))
  expect in_row(found) == [48, 42, 50]
}

test "a border cell's room goes by its fraction, with a half going up" {
  codes = [houses, houses, flats]
  expect in_row(over_hectares(101, codes, zoning(for_flats: 25), 250.0)) == [44, 44, 13]
  expect in_row(over_hectares(102, codes, zoning(for_flats: 25), 209.0)) == [50, 50, 2]
}

test "a sliver has no room, but is still suitable" {
  found = over_hectares(1000, [houses, houses, flats], zoning(), 200.5)
  expect in_row(found) == [500, 500, 0] and found.placements.size == 2
  expect found.suitable == 2.005
}

test "the other cells' shares are rounded" {
  expect in_row(over_hectares(121, [houses, flats, houses], zoning())) == [36, 50, 35]
}

test "water's ceiling gives it no room" {
  listed = zoning() + [LandUse { code: 0, weight: 0.0, ceiling: 100 }]
  expect in_row(over_hectares(120, [flats, water, houses], listed)) == [50, 0, 70]
  expect over_hectares(120, [flats, water, flats], listed) fails :too_little_room(100)
}

test "a ceiling below 1 is refused, even with a weight of 0" {
  codes = [houses, flats, houses]
  ceiling = each(0, -1, Int.min_value())
  expect over_hectares(120, codes, zoning(for_flats: ceiling)) fails :bad_land_use(1)

  listed = zoning() + [LandUse { code: 0, weight: 0.0, ceiling }]
  expect over_hectares(120, codes, listed) fails :bad_land_use(3)
}

test "the smallest and the largest ceilings work" {
  codes = [houses, flats, houses]
  most = Int.max_value()
  expect in_row(over_hectares(121, codes, zoning(for_flats: 1))) == [60, 1, 60]
  expect in_row(over_hectares(120, codes, zoning(for_flats: most))) == [20, 80, 20]
  expect in_row(over_hectares(most, codes, zoning(for_houses: most, for_flats: 1)))
    == [most / 2, 1, most / 2]
}

test "a district can be filled, and is refused with one home more" {
  codes = [houses, terraces, flats]
  expect in_row(over_hectares(152, codes, zoning(for_houses: 60))) == [60, 42, 50]
  expect over_hectares(153, codes, zoning(for_houses: 60)) fails :too_little_room(152)
}

test "a district with no room at all is refused only if it has homes" {
  codes = [water, water, flats]
  expect over_hectares(0, codes, zoning(), 200.5).placements.is_empty()
  expect over_hectares(1, codes, zoning(), 200.5) fails :too_little_room(0)
  expect over_hectares(1, codes, zoning(), 200.0) fails :no_suitable_cell(_)
}

test "the others go by their own weights, however heavy the full cell is" {
  listed = uses + [LandUse { code: 3, weight: each(1e18, 1e290), ceiling: 42 }]
  expect in_row(over_hectares(142, [houses, terraces, flats], listed)) == [20, 42, 80]
}

test "a weight that overflows is refused, even if its cell would be full" {
  listed = uses + [LandUse { code: 3, weight: F64.max_value(), ceiling: 42 }]
  expect over_hectares(100, [each(houses, water), terraces, water], listed) fails :overflow
}

test "a ceiling that's exactly reached changes nothing, whatever the weights' unit" {
  unit = F64(each(1..100)) / each(3.0, 10.0, 100.0)
  free = [LandUse { code: 1, weight: unit }, LandUse { code: 2, weight: 2.0 * unit }]
  limited = [free[0], LandUse { ..free[1], ceiling: 51 }]

  // The houses' shares are 25.5 each, so the least change to them could swap their roundings.
  codes = [houses, houses, flats]
  expect over_hectares(102, codes, limited) == over_hectares(102, codes, free)
}

test "a share that's truly above its room is passed on, however little" {
  free = [LandUse { code: 1, weight: 1.0 }, LandUse { code: 2, weight: 2.0 + 1e-12 }]
  limited = [free[0], LandUse { ..free[1], ceiling: 51 }]
  expect in_row(over_hectares(102, [houses, houses, flats], free)) == [25, 26, 51]
  expect in_row(over_hectares(102, [houses, houses, flats], limited)) == [26, 25, 51]
}

test "two districts that share a cell each have their own room in it" {
  (codes, listed) = ([flats, houses, houses], zoning(for_flats: 25))
  (left, right) = each((0.0, 50.0), (50.0, 100.0))
  expect in_row(over_hectares(13, codes, listed, right, left)) == [13, 0, 0]
  expect over_hectares(26, codes, listed, right: 100.0) fails :too_little_room(25)
}

// Fills one cell at a time. Returns each cell's share, and the number that they're all divided by.
fn plain_shares(homes: Int, take cells: List<PlainCell>) -> (List<Int>, Int) {
  var left = homes
  loop {
    whole = cells.sum(cell => if cell.is_full { 0 } else { cell.weight() })
    shares = cells.map(cell => if cell.is_full and cell.room is some(room) {
      room * whole
    } else {
      left * cell.weight()
    })

    over = cells.find_where(cell => {
      not cell.is_full and cell.room is some(room) and left * cell.weight() > room * whole
    })

    at = over else return (shares, whole)
    cells[at].is_full = true
    left -= cells[at].room else panic("a full cell has a room")
  }
}

test "the homes are the model's shares, rounded along the z order" (seed: u64) {
  var rng = random.new(seed)
  job = random_job(edit rng)
  cells = job.suitable_cells()
    .sorted_by(cell => { (cell.row / 2, cell.column / 2, cell.row, cell.column) })

  if cells.is_empty() { return }

  has_limit = cells.all(cell => cell.room is not none)
  room = cells.sum(cell => cell.room else 100)
  if has_limit { expect job.place(room + 1) fails :too_little_room(_) }

  for homes in [rng.below(room + 1), max(room - rng.below(5), 0), room] {
    placements = job.place(homes)
    expect placements.sum(at => at.homes) == homes

    (shares, whole) = plain_shares(homes, cells)
    var placed = 0, due = 0
    for i, cell in cells {
      count = homes_on(placements, cell)
      if cell.room is some(most) { expect count <= most }

      placed += count
      due += shares[i]
      expect placed == (2 * due + whole) / (2 * whole)
    }

    if plain_shares(homes, cells.map(cell => PlainCell { ..cell, room: none })) == (shares, whole) {
      expect placements == job.without_ceilings().place(homes)
    }
  }
}

test "with weights of any size, the homes add up and stay within their rooms" (seed: u64) {
  var rng = random.new(seed)
  var job = random_job(edit rng)
  for edit use in job.uses { use.ceiling = 1 + rng.below(1 << rng.below(59)) }
  cells = job.suitable_cells()
  if cells.is_empty() { return }

  for edit use in job.uses {
    use.weight *= (1.0 + rng.float()).ldexp(rng.below(2040) - 1074)
  }

  room = cells.sum(cell => cell.room else panic("each land use has a ceiling"))
  homes = room - rng.below(room + 1) / (1 << rng.below(59))
  placements = job.place(homes)
  expect placements.sum(at => at.homes) == homes
  for at in placements {
    expect cells.any(cell => {
      (cell.row, cell.column) == (at.row, at.column)
        and cell.room is some(most)
        and at.homes <= most
    })
  }
}
