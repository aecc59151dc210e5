// Counts a district's homes by the band of the value that they stand on.

import ./coverage { footprint }
import ./distribution { Placement }
import ./frame { Frame }
import ./grid { Grid }
import ./outline { Polygon, validate_reach }
import ./plots { to_plots, total_homes }
import ./portions { Portion, are_on_frame, portions_of }
import ./problem { Problem }
import ./rounding { round_shares }

// Whole homes, which add up to those that were placed. The lowest band comes first.
pub data Exposure { bands: List<Int>, missing: Int, off_grid: Int }

// Counts a district's homes by band. Each placement's homes are spread evenly over the part of its
// cell of `frame` that the district covers. The values may have any frame in the same coordinates.
// The limits have to rise. There's one band more than there are limits, and a value that equals a
// limit is in the band above it.
export fn count_by_band(
  district: [Polygon],
  placements: [Placement],
  frame: Frame,
  values: Grid,
  limits: [F64],
) -> Exposure fails Problem {
  frame.validate()
  values.validate()
  validate_limits(limits)
  validate_reach(values.frame, district)
  plots = to_plots(placements, frame, footprint(frame, district).runs)
  homes = total_homes(plots) else fail :overflow

  portions = portions_of(district, plots, frame, values.frame)
  shares = tally(portions, values, limits)

  // Each portion's share may be a unit out, and that mustn't decide a tie.
  counts = round_shares(homes, shares, margin: portions.size)
  Exposure {
    bands: copy counts[first_band_slot..],
    missing: counts[missing_slot],
    off_grid: counts[off_grid_slot],
  }
}

fn validate_limits(limits: [F64]) fails Problem {
  for index, limit in limits {
    if not limit.is_finite() or (index > 0 and limit <= limits[index - 1]) {
      fail :bad_limit(index)
    }
  }
}

// The counts are kept in one list, in which a later slot wins a tie.
const off_grid_slot = 0
const missing_slot = 1
const first_band_slot = 2

// Returns each slot's share of the homes.
fn tally(portions: [Portion], values: Grid, limits: [F64]) -> List<i128> fails Problem {
  proved require values.is_valid() and are_on_frame(portions, values.frame)

  var shares = List.filled(first_band_slot + limits.size + 1, i128(0))
  for portion in portions {
    cell = portion.cell else {
      shares[off_grid_slot] += portion.share
      continue
    }

    value = values.get(cell.row, cell.column) else {
      shares[missing_slot] += portion.share
      continue
    }

    if not value.is_finite() { fail :infinite_value(cell) }
    band = limits.partition_point(limit => values.samples.as_stored(limit) <= value)
    shares[first_band_slot + band] += portion.share
  }

  shares
}
