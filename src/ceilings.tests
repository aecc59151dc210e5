// Tests distributing with ceilings against a slow, exact model, on generated districts.

import random
import ../gridtotals { cover }
import ./distribution { LandUse, distribute }
import ./frame { Point }
import ./outline { Polygon }
import ./shapes { box, grid_of, unit_frame }

const size = 4
const billion = 1_000_000_000

// Each code is an index in `uses`.
data Job { outer: List<Point>, codes: List<F64>, uses: List<LandUse> }

// The weights are whole numbers, so that the model is exact.
fn random_job(edit rng: random.Rng) -> Job {
  outer = if rng.below(2) == 0 {
    box(0.0, 0.0, F64(1 + rng.below(16)) / 4.0, F64(1 + rng.below(16)) / 4.0)
  } else {
    List.filled_by(3 + rng.below(4), _ => Point {
      x: rng.float() * 6.0 - 1.0,
      y: rng.float() * 6.0 - 1.0,
    })
  }

  uses = List.filled_by(5, code => LandUse {
    code: i32(code),
    weight: F64(rng.below(9)),
    ceiling: if rng.below(6) == 0 { none } else { 1 + rng.below(60) },
  })

  codes = List.filled_by(size * size, _ => F64(rng.below(5)))
  Job { outer, codes, uses }
}

fn Job.place(self, homes: Int) -> List<Placement> {
  distribute([Polygon { outer: @outer, holes: [] }], homes, grid_of(size, @codes), @uses).placements
}

fn Job.without_ceilings(self) -> Job {
  Job { ..self, uses: @uses.map(use => LandUse { ..use, ceiling: none }) }
}

data PlainCell { row: Int, column: Int, weight: Int, room: Int?, is_full: Bool = false }

fn Job.suitable_cells(self) -> List<PlainCell> {
  var cells = List<PlainCell>()
  for span in cover(unit_frame(size, size), [Polygon { outer: @outer, holes: [] }]).spans {
    part = (span.fraction * 1e9).round().to_int() else panic("a fraction is finite")
    for column in span.column..span.column + span.count {
      use = @uses.first_where(use => F64(use.code) == @codes[span.row * size + column])
        else continue
      weight = use.weight.to_int() else panic("a weight is finite")
      room = use.ceiling.map(most => most.mul_div(part, billion, :half_up) else panic("it's small"))
      if weight > 0 {
        cells.push(PlainCell { row: span.row, column, weight: weight * part, room })
      }
    }
  }

  cells
}

// Fills one cell at a time. Returns each cell's share, and the number that they're all divided by.
fn plain_shares(homes: Int, take cells: List<PlainCell>) -> (List<Int>, Int) {
  var left = homes
  loop {
    whole = cells.sum(cell => if cell.is_full { 0 } else { cell.weight })
    shares = cells.map(cell => if cell.is_full and cell.room is some(room) {
      room * whole
    } else {
      left * cell.weight
    })

    over = cells.find_where(cell => {
      not cell.is_full and cell.room is some(room) and left * cell.weight > room * whole
    })

    at = over else return (shares, whole)
    cells[at].is_full = true
    left -= cells[at].room else panic("a full cell has a room")
  }
}

test "the homes are the model's shares, rounded along the z order" (seed: u64) {
  var rng = random.new(seed)
  job = random_job(edit rng)
  cells = job.suitable_cells()
    .sorted_by(cell => { (cell.row / 2, cell.column / 2, cell.row, cell.column) })

  if cells.is_empty() { return }

  has_limit = cells.all(cell => cell.room is not none)
  room = cells.sum(cell => cell.room else 100)
  if has_limit { expect job.place(room + 1) fails :too_little_room(_) }

  for homes in [rng.below(room + 1), max(room - rng.below(5), 0), room] {
    placements = job.place(homes)
    expect placements.sum(at => at.homes) == homes

    (shares, whole) = plain_shares(homes, cells)
    var placed = 0, due = 0
    for i, cell in cells {
      found = placements.first_where(at => (at.row, at.column) == (cell.row, cell.column))
      count = found?.homes else 0
      if cell.room is some(most) { expect count <= most }

      placed += count
      due += shares[i]
      expect placed == (2 * due + whole) / (2 * whole)
    }

    if plain_shares(homes, cells.map(cell => PlainCell { ..cell, room: none })) == (shares, whole) {
      expect placements == job.without_ceilings().place(homes)
    }
  }
}

test "with weights of any size, the homes add up and stay within their rooms" (seed: u64) {
  var rng = random.new(seed)
  var job = random_job(edit rng)
  for edit use in job.uses { use.ceiling = 1 + rng.below(1 << rng.below(59)) }
  cells = job.suitable_cells()
  if cells.is_empty() { return }

  for edit use in job.uses {
    use.weight *= (1.0 + rng.float()).ldexp(rng.below(2040) - 1074)
  }

  room = cells.sum(cell => cell.room else panic("each land use has a ceiling"))
  homes = room - rng.below(room + 1) / (1 << rng.below(59))
  placements = job.place(homes)
  expect placements.sum(at => at.homes) == homes
  for at in placements {
    expect cells.any(cell => {
      (cell.row, cell.column) == (at.row, at.column)
        and cell.room is some(most)
        and at.homes <= most
    })
  }
}
