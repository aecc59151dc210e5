// Tests that shares of homes are exact whatever the weights, and how they're rounded.

import big { Integer }
import random
import ./hectares { flats, houses, in_row, over_hectares, water, weighted }
import ./jobs { Job, PlainCell, homes_on, random_job }
import ./land_uses { LandUse }
import ./placement { Placement }

test "thirds give a whole share exactly, with or without a ceiling that it reaches" {
  (for_houses, for_flats) = each((1.0 / 3.0, 2.0 / 3.0), (1.0, 2.0))
  listed = weighted(for_houses, for_flats, each(none, 51))
  expect in_row(over_hectares(102, [houses, flats, houses], listed)) == [26, 51, 25]
}

test "equal weights give a whole share exactly, between two half cells" {
  codes = [houses, flats, houses]
  found = over_hectares(102, codes, weighted(100.0 / 3.0, 100.0 / 3.0), right: 250.0, left: 50.0)
  expect in_row(found) == [26, 51, 25]
}

test "a whole share is exact with the most homes, and beside a far lighter cell" {
  third = Int.max_value() / 3
  listed = weighted(1.0 / 3.0, 2.0 / 3.0)
  expect in_row(over_hectares(3 * third, [houses, flats, water], listed)) == [third, 2 * third, 0]

  // The flats' share is a hair below 2^62.
  found = in_row(over_hectares(1 << 62, [houses, flats, houses], weighted(5e-324, 1e290)))
  expect found == [0, 1 << 62, 0]
}

test "decimal weights place homes as the whole ones that they stand for, ceilings and all" {
  (light, heavy) = (each(1..=9), each(1..=9))
  divisor = each(3.0, 10.0, 1000.0)
  codes = each([houses, flats, houses], [houses, houses, flats])

  // The houses' shares end in a half if `light` is odd, and the flats' share is whole.
  homes = 25 * (light + heavy)
  expected = over_hectares(homes, codes, weighted(F64(light), F64(2 * heavy)))
  listed = weighted(F64(light) / divisor, F64(2 * heavy) / divisor, each(none, 25 * heavy))
  expect in_row(over_hectares(homes, codes, listed)) == in_row(expected)
}

test "a home can go to a far lighter cell, and pass over the heavy ones" {
  (codes, listed) = ([houses, flats, houses], weighted(1.0, 0.001))
  expect in_row(over_hectares(1, codes, listed)) == [0, 1, 0]
  expect in_row(over_hectares(2, codes, listed)) == [1, 0, 1]
}

// The double as a whole number of the smallest double's units.
fn exactly(weight: F64) -> Integer {
  (fraction, exponent) = weight.frexp()
  digits = Integer.from_float(fraction.ldexp(53)) else panic("a weight is finite")
  digits.shl(1074 + exponent).shr(53)
}

fn exact_weight(cell: PlainCell) -> Integer { exactly(cell.density).mul_int(cell.cover) }

// Checks the placements against the exact shares, in whole numbers of any size.
fn expect_exact_shares(job: Job, homes: Int, placements: [Placement]) {
  var open = job.suitable_cells(), left = homes
  suitable = open.size
  loop {
    var whole = Integer.from_int(0)
    for cell in open { whole = whole.add(exact_weight(cell)) }
    over = open.find_where(cell => {
      cell.room is some(room) and exact_weight(cell).mul_int(left).compare(whole.mul_int(room)) > 0
    })

    if over is some(at) {
      full = open.remove(at)
      expect homes_on(placements, full) == full.room
      left -= homes_on(placements, full)
      continue
    }

    for cell in open {
      error = whole.mul_int(homes_on(placements, cell)).sub(exact_weight(cell).mul_int(left))
      expect error.abs().compare(whole) < 0
    }

    if open.size == suitable { expect placements == job.without_ceilings().place(homes) }
    return
  }
}

// Rounding does harm where shares are whole or halves, and where rooms are just reached. So the
// weights are small multiples of one unit, apart from some that are far lighter or heavier.
test "each cell is less than 1 from its exact share, whatever the weights" (seed: u64) {
  var rng = random.new(seed)
  multiples = List.filled_by(5, _ => F64(1 + rng.below(4)))
  var job = random_job(edit rng).with_weights(code => multiples[code])
  weights = job.suitable_cells().map(cell => cell.weight())
  if weights.is_empty() { return }

  // Each share is then a whole number of halves, at `level` homes for a whole cell of weight 1.
  var common = 0
  for weight in weights { common = common.gcd(weight) }
  homes = weights.sum() / common * (1 + rng.below(1 << rng.below(26))) / 2
  level = F64(homes) * 1e9 / F64(weights.sum())
  for edit use in job.uses {
    reached = max((level * use.weight).round().to_int() else panic("a share is finite"), 1)
    use.ceiling = [none, none, reached, reached, reached + 1, 1 + reached / 2][rng.below(6)]
  }

  unit = (F64(1 + rng.below(100)) / [3.0, 7.0, 10.0][rng.below(3)]).ldexp(rng.below(1400) - 700)
  shifts = List.filled_by(5, _ => if rng.below(8) == 0 { rng.below(600) - 370 } else { 0 })
  job = job.with_weights(code => (multiples[code] * unit).ldexp(shifts[code]))

  placements = job.place(homes) catch :too_little_room(_) { return }
  expect_exact_shares(job, homes, placements)
}
