// Grid totals for planning zones. C calls the functions here, and the exports of the modules that
// this imports. They keep nothing between calls, and only read their arguments.

// A panic would abort the caller's job. This covers every module, and the library code they call.
must not panic

import ./src/coverage { Footprint, footprint, in_cells, is_fault_of_zone }
import ./src/distribution
import ./src/exposure
import ./src/frame { Frame }
import ./src/outline { Polygon, is_in_reach }
import ./src/problem { Problem }
import ./src/summary

// `count` cells of one row, from `column` on. The zone covers `fraction` of each, which is above 0
// and at most 1.
pub data Span { row: Int, column: Int, count: Int, fraction: F64 }

// The spans are in order of row and then column, and a cell that's in none isn't covered.
// `off_grid` is the zone's area outside the frame, in cells.
pub data Coverage { spans: List<Span>, off_grid: F64 }

spec fn is_made_from(coverage: Coverage, found: Footprint) -> Bool {
  identical(coverage.off_grid, found.off_grid)
    and coverage.spans.size == found.runs.size
    and every i, run in found.runs {
      span = coverage.spans[i]
      (span.row, span.column, span.count) == (run.row, run.column, run.count)
        and identical(span.fraction, in_cells(run.cover))
    }
}

// Returns how much of each cell the zone covers.
export fn cover(frame: Frame, zone: [Polygon]) -> Coverage fails Problem {
  // **On the grid.**
  claim if succeeds {
    every span in result.spans {
      0 <= span.row < frame.rows
        and 0 <= span.column < span.column + span.count <= frame.columns
        and 0.0 < span.fraction <= 1.0
    }
  }

  // **In order, and no cell twice.**
  claim if succeeds {
    every j, later in result.spans {
      every span in result.spans[..j] {
        span.row < later.row or (span.row == later.row and span.column + span.count <= later.column)
      }
    }
  }

  // **The same cells** as the other calls' claims speak of.
  claim if succeeds { is_made_from(result, footprint(frame, zone)) }

  // **Refused just if it's bad,** and for a true reason.
  claim succeeds == (frame.is_valid() and is_in_reach(frame, zone))
  claim if fails problem { is_fault_of_zone(problem, frame, zone) }

  claim terminates

  found = footprint(frame, zone)
  spans = found.runs.map(run => {
    Span { row: run.row, column: run.column, count: run.count, fraction: in_cells(run.cover) }
  })

  Coverage { spans, off_grid: found.off_grid }
}

// Returns a message for a log or a user.
export fn describe(problem: Problem) -> Text { "{problem}" }
