// Generated districts with land uses and ceilings, for the slow models of `distribute`.

import random
import ../gridtotals { cover }
import ./distribution { distribute }
import ./frame { Point }
import ./land_uses { LandUse }
import ./outline { Polygon }
import ./placement { Placement }
import ./shapes { box, grid_of, random_ring, unit_frame }

const size = 4
const billion = 1_000_000_000

// Each code is an index in `uses`.
pub data Job { outer: List<Point>, codes: List<F64>, uses: List<LandUse> }

// The weights are whole numbers, so that the model is exact.
pub fn random_job(edit rng: random.Rng) -> Job {
  outer = if rng.below(2) == 0 {
    box(0.0, 0.0, F64(1 + rng.below(16)) / 4.0, F64(1 + rng.below(16)) / 4.0)
  } else {
    random_ring(edit rng)
  }

  uses = List.filled_by(5, code => LandUse {
    code: i32(code),
    weight: F64(rng.below(9)),
    ceiling: if rng.below(6) == 0 { none } else { 1 + rng.below(60) },
  })

  codes = List.filled_by(size * size, _ => F64(rng.below(5)))
  Job { outer, codes, uses }
}

pub fn Job.place(self, homes: Int) -> List<Placement> {
  distribute([Polygon { outer: @outer, holes: [] }], homes, grid_of(size, @codes), @uses).placements
}

pub fn Job.without_ceilings(self) -> Job {
  Job { ..self, uses: @uses.map(use => LandUse { ..use, ceiling: none }) }
}

// Gives each land use the weight for its code.
pub fn Job.with_weights(self, weight_of: fn(Int) -> F64) -> Job {
  Job { ..self, uses: @uses.map(use => LandUse { ..use, weight: weight_of(use.code) }) }
}

// A suitable cell. `density` is its land use's weight, and `cover` is in billionths.
pub data PlainCell {
  row: Int,
  column: Int,
  density: F64,
  cover: Int,
  room: Int?,
  is_full: Bool = false,
}

// This is only for a density that's a whole number, as in random_job.
pub fn PlainCell.weight(self) -> Int { @cover * (@density.to_int() else panic("it's finite")) }

pub fn Job.suitable_cells(self) -> List<PlainCell> {
  var cells = List<PlainCell>()
  for span in cover(unit_frame(size, size), [Polygon { outer: @outer, holes: [] }]).spans {
    part = (span.fraction * 1e9).round().to_int() else panic("a fraction is finite")
    for column in span.column..span.column + span.count {
      use = @uses.first_where(use => F64(use.code) == @codes[span.row * size + column])
        else continue
      room = use.ceiling.map(most => most.mul_div(part, billion, :half_up) else panic("it's small"))
      if use.weight > 0.0 {
        cells.push(PlainCell { row: span.row, column, density: use.weight, cover: part, room })
      }
    }
  }

  cells
}

pub fn homes_on(placements: [Placement], cell: PlainCell) -> Int {
  placements.first_where(at => (at.row, at.column) == (cell.row, cell.column))?.homes else 0
}
