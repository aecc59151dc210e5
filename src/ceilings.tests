// Tests distributing with ceilings against a slow, exact model, on generated districts.

import big { Integer }
import random
import ../gridtotals { cover }
import ./distribution { distribute }
import ./frame { Point }
import ./land_uses { LandUse }
import ./outline { Polygon }
import ./shapes { box, grid_of, random_ring, unit_frame }

const size = 4
const billion = 1_000_000_000

// Each code is an index in `uses`.
data Job { outer: List<Point>, codes: List<F64>, uses: List<LandUse> }

// The weights are whole numbers, so that the model is exact.
fn random_job(edit rng: random.Rng) -> Job {
  outer = if rng.below(2) == 0 {
    box(0.0, 0.0, F64(1 + rng.below(16)) / 4.0, F64(1 + rng.below(16)) / 4.0)
  } else {
    random_ring(edit rng)
  }

  uses = List.filled_by(5, code => LandUse {
    code: i32(code),
    weight: F64(rng.below(9)),
    ceiling: if rng.below(6) == 0 { none } else { 1 + rng.below(60) },
  })

  codes = List.filled_by(size * size, _ => F64(rng.below(5)))
  Job { outer, codes, uses }
}

fn Job.place(self, homes: Int) -> List<Placement> {
  distribute([Polygon { outer: @outer, holes: [] }], homes, grid_of(size, @codes), @uses).placements
}

fn Job.without_ceilings(self) -> Job {
  Job { ..self, uses: @uses.map(use => LandUse { ..use, ceiling: none }) }
}

data PlainCell { row: Int, column: Int, weight: Int, room: Int?, is_full: Bool = false }

fn Job.suitable_cells(self) -> List<PlainCell> {
  var cells = List<PlainCell>()
  for span in cover(unit_frame(size, size), [Polygon { outer: @outer, holes: [] }]).spans {
    part = (span.fraction * 1e9).round().to_int() else panic("a fraction is finite")
    for column in span.column..span.column + span.count {
      use = @uses.first_where(use => F64(use.code) == @codes[span.row * size + column])
        else continue
      weight = use.weight.to_int() else panic("a weight is finite")
      room = use.ceiling.map(most => most.mul_div(part, billion, :half_up) else panic("it's small"))
      if weight > 0 {
        cells.push(PlainCell { row: span.row, column, weight: weight * part, room })
      }
    }
  }

  cells
}

// Fills one cell at a time. Returns each cell's share, and the number that they're all divided by.
fn plain_shares(homes: Int, take cells: List<PlainCell>) -> (List<Int>, Int) {
  var left = homes
  loop {
    whole = cells.sum(cell => if cell.is_full { 0 } else { cell.weight })
    shares = cells.map(cell => if cell.is_full and cell.room is some(room) {
      room * whole
    } else {
      left * cell.weight
    })

    over = cells.find_where(cell => {
      not cell.is_full and cell.room is some(room) and left * cell.weight > room * whole
    })

    at = over else return (shares, whole)
    cells[at].is_full = true
    left -= cells[at].room else panic("a full cell has a room")
  }
}

test "the homes are the model's shares, rounded along the z order" (seed: u64) {
  var rng = random.new(seed)
  job = random_job(edit rng)
  cells = job.suitable_cells()
    .sorted_by(cell => { (cell.row / 2, cell.column / 2, cell.row, cell.column) })

  if cells.is_empty() { return }

  has_limit = cells.all(cell => cell.room is not none)
  room = cells.sum(cell => cell.room else 100)
  if has_limit { expect job.place(room + 1) fails :too_little_room(_) }

  for homes in [rng.below(room + 1), max(room - rng.below(5), 0), room] {
    placements = job.place(homes)
    expect placements.sum(at => at.homes) == homes

    (shares, whole) = plain_shares(homes, cells)
    var placed = 0, due = 0
    for i, cell in cells {
      found = placements.first_where(at => (at.row, at.column) == (cell.row, cell.column))
      count = found?.homes else 0
      if cell.room is some(most) { expect count <= most }

      placed += count
      due += shares[i]
      expect placed == (2 * due + whole) / (2 * whole)
    }

    if plain_shares(homes, cells.map(cell => PlainCell { ..cell, room: none })) == (shares, whole) {
      expect placements == job.without_ceilings().place(homes)
    }
  }
}

test "with weights of any size, the homes add up and stay within their rooms" (seed: u64) {
  var rng = random.new(seed)
  var job = random_job(edit rng)
  for edit use in job.uses { use.ceiling = 1 + rng.below(1 << rng.below(59)) }
  cells = job.suitable_cells()
  if cells.is_empty() { return }

  for edit use in job.uses {
    use.weight *= (1.0 + rng.float()).ldexp(rng.below(2040) - 1074)
  }

  room = cells.sum(cell => cell.room else panic("each land use has a ceiling"))
  homes = room - rng.below(room + 1) / (1 << rng.below(59))
  placements = job.place(homes)
  expect placements.sum(at => at.homes) == homes
  for at in placements {
    expect cells.any(cell => {
      (cell.row, cell.column) == (at.row, at.column)
        and cell.room is some(most)
        and at.homes <= most
    })
  }
}

// The double as a whole number of the smallest double's units.
fn exactly(weight: F64) -> Integer {
  (fraction, exponent) = weight.frexp()
  digits = Integer.from_float(fraction.ldexp(53)) else panic("a weight is finite")
  digits.shl(1074 + exponent).shr(53)
}

// A cell's weight as it was given, times its cover. `cell` was made with a weight of 1.
fn Job.true_weight(self, cell: PlainCell) -> Integer {
  code = @codes[cell.row * size + cell.column]
  use = @uses.first_where(use => F64(use.code) == code) else panic("the cell is suitable")
  exactly(use.weight).mul_int(cell.weight)
}

// Checks the placements against the true shares, in whole numbers of any size.
fn Job.expect_true_shares(self, homes: Int, placements: [Placement]) {
  var open = @with_weights(_ => 1.0).suitable_cells(), left = homes
  loop {
    var whole = Integer.from_int(0)
    for cell in open { whole = whole.add(@true_weight(cell)) }
    over = open.find_where(cell => {
      cell.room is some(room) and @true_weight(cell).mul_int(left).compare(whole.mul_int(room)) > 0
    })

    if over is some(at) {
      full = open.remove(at)
      expect homes_on(placements, full) == full.room
      left -= homes_on(placements, full)
      continue
    }

    for cell in open {
      error = whole.mul_int(homes_on(placements, cell)).sub(@true_weight(cell).mul_int(left))
      expect error.abs().compare(whole) < 0
    }

    if open.size == @suitable_count() { expect placements == @without_ceilings().place(homes) }
    return
  }
}

fn Job.suitable_count(self) -> Int { @with_weights(_ => 1.0).suitable_cells().size }

// Gives each land use the weight for its code.
fn Job.with_weights(self, weight_of: fn(Int) -> F64) -> Job {
  Job { ..self, uses: @uses.map(use => LandUse { ..use, weight: weight_of(use.code) }) }
}

fn homes_on(placements: [Placement], cell: PlainCell) -> Int {
  placements.first_where(at => (at.row, at.column) == (cell.row, cell.column))?.homes else 0
}

// Rounding does harm where shares are whole or halves, and where rooms are just reached. So the
// weights are small multiples of one unit, apart from some that are far lighter or heavier.
test "each cell is less than 1 from its true share, whatever the weights" (seed: u64) {
  var rng = random.new(seed)
  multiples = List.filled_by(5, _ => F64(1 + rng.below(4)))
  var job = random_job(edit rng).with_weights(code => multiples[code])
  weights = job.suitable_cells().map(cell => cell.weight)
  if weights.is_empty() { return }

  // Each share is then a whole number of halves, at `level` homes for a whole cell of weight 1.
  var common = 0
  for weight in weights { common = common.gcd(weight) }
  homes = weights.sum() / common * (1 + rng.below(1 << rng.below(26))) / 2
  level = F64(homes) * 1e9 / F64(weights.sum())
  for edit use in job.uses {
    reached = max((level * use.weight).round().to_int() else panic("a share is finite"), 1)
    use.ceiling = [none, none, reached, reached, reached + 1, 1 + reached / 2][rng.below(6)]
  }

  unit = (F64(1 + rng.below(100)) / [3.0, 7.0, 10.0][rng.below(3)]).ldexp(rng.below(1400) - 700)
  shifts = List.filled_by(5, _ => if rng.below(8) == 0 { rng.below(600) - 370 } else { 0 })
  job = job.with_weights(code => (multiples[code] * unit).ldexp(shifts[code]))

  placements = job.place(homes) catch :too_little_room(_) { return }
  job.expect_true_shares(homes, placements)
}
