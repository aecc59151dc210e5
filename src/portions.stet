// Works out how many of a district's homes stand in each of the values' cells.

import ./band_rounding { one_home }
import ./frame { Frame }
import ./line { Border }
import ./outline { Polygon, is_in_reach, outline }
import ./overlay { Overlay, Patch }
import ./plots { Plot }
import ./problem { Cell, Problem }
import ./ruler { Axis, Ruler, ticks_for }

// Some of a plot's homes, and the values' cell that they stand in, which is none off their grid.
// `share` is in the unit of one_home, and `homes` is the same number as a float, which is above 0.
pub data Portion { cell: Cell?, share: i128, homes: F64 } where share >= 0

pub spec fn are_on_frame(portions: [Portion], frame: Frame) -> Bool {
  every portion in portions {
    if portion.cell is some(at) { frame.has_cell(at.row, at.column) }
  }
}

// Spreads each plot's homes evenly over the part of its cell that the district covers.
pub fn portions_of(district: [Polygon], plots: [Plot], homes: Frame, values: Frame) -> List<Portion>
    fails Problem {
  proved require homes.is_valid() and values.is_valid() and is_in_reach(homes, district)

  claim if succeeds { are_on_frame(result, values) } else { fails :overflow }
  claim if succeeds {
    result.sum(portion => portion.share) == plots.sum(plot => plot.homes) * one_home
  }

  (overlay, borders) = measure(district, homes, values)
  by_plot = overlay.patches(borders, plots) else fail :overflow

  var portions = List<Portion>()
  for i, patches in take by_plot {
    ground = ground_of(plots[i], patches, overlay)
    portions.append(spread(plots[i].homes, ground) else fail :overflow)
  }

  portions
}

// Returns the two frames' overlay, and the district's borders in its ticks.
fn measure(district: [Polygon], homes: Frame, values: Frame) -> (Overlay, List<Border>)
    fails Problem {
  proved require homes.is_valid() and values.is_valid()

  var x = ruler_for(columns_of(homes), columns_of(values))
  var y = ruler_for(rows_of(homes), rows_of(values))
  borders = outline(Frame { ..homes, step_x: x.step(), step_y: y.step() }, district) catch _ {
    // A point is more than 10⁹ ticks from the origin, so whole cells have to do.
    x.ticks = 1
    y.ticks = 1
    outline(homes, district)
  }

  (Overlay { x, y }, borders)
}

fn ruler_for(homes: Axis, values: Axis) -> Ruler {
  Ruler { homes, values, ticks: ticks_for(homes, values) }
}

fn columns_of(frame: Frame) -> Axis {
  proved require frame.is_valid()

  Axis { origin: frame.origin.x, step: frame.step_x, count: frame.columns }
}

fn rows_of(frame: Frame) -> Axis {
  proved require frame.is_valid()

  Axis { origin: frame.origin.y, step: frame.step_y, count: frame.rows }
}

// A faint patch is left out if the plot has one that's more than this many times its size. So a
// sliver that's cut into faint patches still has its homes spread along it.
const negligible_ratio = 1000

// Returns the patches on which a plot's homes stand.
fn ground_of(plot: Plot, take patches: List<Patch>, overlay: Overlay) -> List<Patch> {
  claim not result.is_empty()
  claim if (old patches).all(patch => overlay.has_cell(patch.cell)) {
    result.all(patch => overlay.has_cell(patch.cell))
  }

  // A cover that's only rounding can vanish on the finer rulers, but its homes have to count.
  largest = patches.max_by(patch => patch.area)?.area
    else return [Patch { cell: overlay.cell_at_middle(plot), area: 1, is_faint: true }]

  patches.retain(patch => not patch.is_faint or patch.area >= largest / negligible_ratio)
  patches
}

// Returns none if the areas overflow. It's the running total of the shares that's rounded, so they
// add up exactly, and each is less than one unit out.
fn spread(homes: Int, patches: [Patch]) -> List<Portion>? {
  require homes > 0, not patches.is_empty()

  claim if result is some(portions) {
    portions.sum(portion => portion.share) == homes * one_home
      and portions.size == patches.size
      and every i, portion in portions { portion.cell == patches[i].cell }
  }

  var whole: i128 = 0
  for done, patch in patches {
    invariant whole == patches[..done].sum(earlier => earlier.area)

    whole = try whole.checked_add(patch.area)
  }

  var portions = List<Portion>(), area: i128 = 0, given: i128 = 0
  for done, patch in patches {
    invariant area == patches[..done].sum(earlier => earlier.area)
    invariant 0 <= given and given * whole <= homes * one_home * area < (given + 1) * whole
    invariant portions.size == done and portions.sum(portion => portion.share) == given

    area += patch.area
    due = (homes * one_home).mul_div(area, whole, :floor) else never

    // The running total never falls, so no share is negative.
    prove given * whole < (due + 1) * whole
    fraction = F64(patch.area) / F64(whole)
    portions.push(Portion { cell: patch.cell, share: due - given, homes: F64(homes) * fraction })
    given = due
  }

  portions
}
