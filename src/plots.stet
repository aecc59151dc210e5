// Checks a caller's placements, and finds the cells on which homes stand.

import ./coverage { Run, are_in_order, cells_of }
import ./frame { Frame, Index }
import ./placement { Placement }
import ./problem { Problem }

// A placement that has homes.
pub data Plot { row: Index, column: Index, homes: Int } where homes > 0

spec fn has_run_at(runs: [Run], row: Int, column: Int) -> Bool {
  any run in runs {
    run.row == row and run.column <= column < run.column + run.count
  }
}

pub spec fn is_bad_placement(
  placements: [Placement],
  index: Int,
  frame: Frame,
  runs: [Run],
) -> Bool {
  at = placements.get(index) else return false
  not frame.has_cell(at.row, at.column)
    or at.homes < 0
    or (at.homes > 0 and not has_run_at(runs, at.row, at.column))
    or any i in 0..index {
      placements[i].row == at.row and placements[i].column == at.column
    }
}

pub spec fn are_good_placements(placements: [Placement], frame: Frame, runs: [Run]) -> Bool {
  every index in 0..placements.size { not is_bad_placement(placements, index, frame, runs) }
}

pub proof fn cells_are_in_runs(runs: [Run]) {
  claim every cell in cells_of(runs) { has_run_at(runs, cell.row, cell.column) }
}

// Returns the plots in order of row and then column. `runs` are the district's, on this frame.
pub fn to_plots(placements: [Placement], frame: Frame, runs: [Run]) -> List<Plot> fails Problem {
  proved require frame.is_valid() and are_in_order(runs)

  claim if succeeds {
    result.sum(plot => plot.homes) == placements.sum(at => at.homes)
  }

  claim succeeds == are_good_placements(placements, frame, runs)
  claim if fails problem {
    problem is :bad_placement(index) and is_bad_placement(placements, index, frame, runs)
  }

  var plots = List<Plot>(), seen = Set<(Int, Int)>()
  for index, Placement { row, column, homes } in placements {
    invariant every earlier in placements[..index] { seen.has((earlier.row, earlier.column)) }
    invariant every cell in seen {
      any i in 0..index {
        placements[i].row == cell.0 and placements[i].column == cell.1
      }
    }

    if not (0 <= row < frame.rows and 0 <= column < frame.columns) { fail :bad_placement(index) }
    if homes < 0 or seen.has((row, column)) { fail :bad_placement(index) }
    if homes > 0 and not is_covered(runs, row, column) { fail :bad_placement(index) }

    seen.add((row, column))
    if homes > 0 { plots.push(Plot { row, column, homes }) }
  }

  plots.sort_by_int(plot => plot.row * frame.columns + plot.column)
  plots
}

fn is_covered(runs: [Run], row: Int, column: Int) -> Bool {
  proved require are_in_order(runs)
  claim result == has_run_at(runs, row, column)

  at = runs.partition_point(run => (run.row, run.column + run.count) <= (row, column))
  runs.get(at) is some(run) and run.row == row and run.column <= column
}

// Returns none if the homes add up beyond the largest count.
pub fn total_homes(plots: [Plot]) -> Int? {
  spec exact = plots.sum(plot => plot.homes)
  claim if result is some(homes) { homes == exact } else { exact > Int.max_value() }

  var total: i128 = 0
  for plot in plots { total += plot.homes }
  Int.of(total)
}
