// Spreads a district's homes over the cells where homes can stand.

import ./ceilings { follow_rounds, place_within }
import ./coverage {
  CoveredCell, Run, are_inside, cells_before, cells_of, footprint, in_cells, is_fault_of_zone,
  no_cell_twice, whole_cell,
}
import ./frame { Index, max_cells }
import ./grid { Grid, is_fault_of_grid }
import ./land_uses {
  LandUse, LandUseIndex, are_good_uses, has_good_numbers, have_no_ceiling, is_bad_use,
}
import ./outline { Polygon, is_in_reach }
import ./placement { Placement, are_fair, place, rooms_are_ignored }
import ./plots { are_good_placements, cells_are_in_runs }
import ./problem { Areas, Problem }
import ./rooms { all_fit, room_of }
import ./site { Site, are_apart, no_limit, total_room, total_weight, without_limits }
import ./true_weight { TrueWeight }

// There's a placement for each cell that gets at least one home, in no useful order. `suitable` is
// the part of the known area on which homes can stand.
pub data Distribution { placements: List<Placement>, areas: Areas, suitable: F64 }

// The cell has a land use, and that's listed with a weight above 0.
spec fn is_suitable(land_use: Grid, uses: [LandUse], row: Int, column: Int) -> Bool {
  land_use.value(row, column) is some(code)
    and any use in uses { F64(use.code) == code and use.weight > 0.0 }
}

spec fn has_suitable_cell(cells: [CoveredCell], land_use: Grid, uses: [LandUse]) -> Bool {
  any cell in cells { is_suitable(land_use, uses, cell.row, cell.column) }
}

spec fn is_covered(cells: [CoveredCell], row: Int, column: Int) -> Bool {
  any cell in cells { cell.row == row and cell.column == column }
}

spec fn known_area(cells: [CoveredCell], land_use: Grid) -> Int {
  cells.sum(cell => if land_use.value(cell.row, cell.column) is none { 0 } else { cell.cover })
}

spec fn missing_area(cells: [CoveredCell], land_use: Grid) -> Int {
  cells.sum(cell => if land_use.value(cell.row, cell.column) is none { cell.cover } else { 0 })
}

spec fn suitable_area(cells: [CoveredCell], land_use: Grid, uses: [LandUse]) -> Int {
  cells.sum(cell => if is_suitable(land_use, uses, cell.row, cell.column) { cell.cover } else { 0 })
}

// A suitable cell is a site, and any other isn't.
spec fn cell_sites(cell: CoveredCell, land_use: Grid, uses: [LandUse]) -> [Site] {
  code = land_use.value(cell.row, cell.column) else return []
  use = uses.first_where(use => F64(use.code) == code and use.weight > 0.0) else return []
  if not has_good_numbers(use) { return [] }  // Such a land use is refused.
  weight = TrueWeight { density: use.weight, cover: cell.cover }
  room = room_of(use.ceiling, cell.cover)
  [Site { row: u32(cell.row), column: u32(cell.column), weight, room }]
}

spec fn sites_of(cells: [CoveredCell], land_use: Grid, uses: [LandUse]) -> [Site] {
  cells.flat_map(cell => cell_sites(cell, land_use, uses))
}

// The homes are at most the cell's ceiling, and at most a half above its fraction of that.
spec fn has_room_for(homes: Int, cell: CoveredCell, land_use: Grid, uses: [LandUse]) -> Bool {
  every use in uses {
    if land_use.value(cell.row, cell.column) == F64(use.code) and use.ceiling is some(ceiling) {
      homes <= ceiling and homes * whole_cell <= ceiling * cell.cover + whole_cell / 2
    }
  }
}

// Spreads a district's homes over its suitable cells, by each one's covered fraction times the
// weight of its land use. A cell whose code isn't in `uses`, or is missing, gets none. Fails with
// no_suitable_cell if that leaves no cell, even when there are no homes.
//
// No cell gets more than its room, which is its land use's ceiling times its covered fraction,
// rounded to the nearest. The homes that it can't hold are shared among the other cells. Fails with
// too_little_room if they don't all fit.
export fn distribute(
  district: [Polygon],
  homes: Int,
  land_use: Grid,
  uses: [LandUse],
) -> Distribution fails Problem {
  spec covered = footprint(land_use.frame, district)
  spec cells = cells_of(covered.runs)
  spec sites = sites_of(cells, land_use, uses)
  spec true_areas = Areas {
    known: in_cells(known_area(cells, land_use)),
    missing: in_cells(missing_area(cells, land_use)),
    off_grid: covered.off_grid,
  }

  // **Exact total.**
  claim if succeeds { result.placements.sum(placement => placement.homes) == homes }

  // **Only where homes can stand.**
  claim if succeeds {
    every at in result.placements {
      at.homes > 0
        and is_suitable(land_use, uses, at.row, at.column)
        and is_covered(cells, at.row, at.column)
    }
  }

  // **Each cell once, with its own share.**
  claim if succeeds { result.placements.all_distinct(at => (at.row, at.column)) }
  claim if succeeds and (have_no_ceiling(uses) or all_fit(homes, sites)) {
    are_fair(result.placements, homes, sites)
  }

  // **Shared again** until no share is above its room.
  claim if succeeds { follow_rounds(result.placements, homes, sites) }

  // **Never above its room.**
  claim if succeeds {
    every at in result.placements {
      any cell in cells {
        cell.row == at.row
          and cell.column == at.column
          and has_room_for(at.homes, cell, land_use, uses)
      }
    }
  }

  // **Placed by the weights alone** if no share is above its room.
  claim if fails :too_little_room(_) { not all_fit(homes, sites) }
  claim if succeeds and (have_no_ceiling(uses) or all_fit(homes, sites)) {
    result.placements == place(homes, sites)
  }

  // **Never refused as bad** by count_by_band, for this district and frame.
  claim if succeeds {
    are_good_placements(result.placements, land_use.frame, covered.runs)
  }

  // **Reported.**
  claim if succeeds { has_suitable_cell(cells, land_use, uses) }
  claim if fails :no_suitable_cell(_) { not has_suitable_cell(cells, land_use, uses) }

  // **Missing.** A cell with no land use adds to the missing area, and to no other.
  claim if succeeds { identical(result.areas, true_areas) }
  claim if succeeds {
    identical(result.suitable, in_cells(suitable_area(cells, land_use, uses)))
  }

  claim if fails :no_suitable_cell(reported) { identical(reported, true_areas) }

  // **Never on water.** A code that's listed with a weight of 0 gets no homes, whatever else is
  // listed.
  claim if succeeds {
    every at in result.placements {
      every use in uses {
        if use.weight == 0.0 { land_use.value(at.row, at.column) != F64(use.code) }
      }
    }
  }

  // **Refused just if it's bad,** and for a true reason.
  spec is_well_formed = are_good_arguments(district, homes, land_use, uses)
  claim if not is_well_formed {
    fails problem and is_fault_of_arguments(problem, district, homes, land_use, uses)
  } else if not has_suitable_cell(cells, land_use, uses) {
    fails :no_suitable_cell(_)
  } else if any site in sites { site.weight.overflows() } {
    fails :overflow
  } else if not have_no_ceiling(uses) and total_room(sites) < homes {
    fails :too_little_room(room) and room == total_room(sites)
  } else {
    succeeds
  }

  claim terminates

  if homes < 0 { fail :negative_homes }
  listed = LandUseIndex(uses)
  land_use.validate()

  found = footprint(land_use.frame, district)
  search = find_sites(found.runs, land_use, listed)
  areas = Areas {
    known: in_cells(search.known),
    missing: in_cells(search.missing),
    off_grid: found.off_grid,
  }

  proof sites_are_the_suitable_cells(cells, land_use, uses)
  if search.sites.is_empty() { fail :no_suitable_cell(areas) }

  proof cells_are_in_runs(found.runs)
  proof no_cell_twice(found.runs)
  proof no_site_twice(cells, land_use, uses)
  proof sites_have_their_cells_rooms(cells, land_use, uses)

  placements = if listed.has_ceilings {
    proof shares_that_fit_have_room(homes, sites)
    place_within(homes, take search.sites)
  } else {
    proof no_limits_always_fit(homes, sites)
    place(homes, take search.sites)
  }

  Distribution { placements, areas, suitable: in_cells(search.suitable) }
}

// **The same as without ceilings,** if no cell's share is above its room.
pub proof fn ceilings_that_fit_change_nothing(
  district: [Polygon],
  homes: Int,
  land_use: Grid,
  uses: [LandUse],
  free: [LandUse],
) {
  require are_good_arguments(district, homes, land_use, uses), lack_only_ceilings(free, uses)
  require footprint(land_use.frame, district) succeeds

  spec cells = cells_of(footprint(land_use.frame, district).runs)
  spec sites = sites_of(cells, land_use, uses)
  claim if all_fit(homes, sites) and distribute(district, homes, land_use, free) returns plain {
    if distribute(district, homes, land_use, uses) returns limited {
      limited.placements == plain.placements
    }
  }

  ceilings_only_set_rooms(cells, land_use, uses, free)
  no_cell_twice(footprint(land_use.frame, district).runs)
  no_site_twice(cells, land_use, uses)
  if not sites.is_empty() { rooms_are_ignored(homes, sites) }
}

spec fn lack_only_ceilings(free: [LandUse], uses: [LandUse]) -> Bool {
  free.size == uses.size
    and every i, use in uses { identical(free[i], LandUse { ..use, ceiling: none }) }
}

proof fn ceilings_only_set_rooms(
  cells: [CoveredCell],
  land_use: Grid,
  uses: [LandUse],
  free: [LandUse],
) {
  require are_good_uses(uses), lack_only_ceilings(free, uses)
  claim identical(without_limits(sites_of(cells, land_use, uses)), sites_of(cells, land_use, free))

  prove every cell in cells {
    identical(without_limits(cell_sites(cell, land_use, uses)), cell_sites(cell, land_use, free))
  }

  if not cells.is_empty() {
    ceilings_only_set_rooms(cells[..cells.size - 1], land_use, uses, free)
  }
}

proof fn shares_that_fit_have_room(homes: Int, sites: [Site]) {
  claim if all_fit(homes, sites) and not sites.is_empty() { homes <= total_room(sites) }

  spec whole = total_weight(sites)
  if all_fit(homes, sites) {
    sum_le(sites, site => homes * site.weight.value(), site => site.room * whole)
  }
}

proof fn sites_are_the_suitable_cells(cells: [CoveredCell], land_use: Grid, uses: [LandUse]) {
  require are_good_uses(uses)

  spec sites = sites_of(cells, land_use, uses)
  claim sites.is_empty() == not has_suitable_cell(cells, land_use, uses)
  claim every site in sites {
    is_suitable(land_use, uses, site.row, site.column) and is_covered(cells, site.row, site.column)
  }
}

proof fn no_site_twice(cells: [CoveredCell], land_use: Grid, uses: [LandUse]) {
  require cells.all_distinct(cell => (cell.row, cell.column))
  claim are_apart(sites_of(cells, land_use, uses))
}

proof fn sites_have_their_cells_rooms(cells: [CoveredCell], land_use: Grid, uses: [LandUse]) {
  require are_good_uses(uses)

  spec sites = sites_of(cells, land_use, uses)
  claim if have_no_ceiling(uses) {
    every site in sites { site.room == no_limit }
  }

  claim every site in sites {
    any cell in cells {
      cell.row == site.row
        and cell.column == site.column
        and has_room_for(site.room, cell, land_use, uses)
    }
  }
}

proof fn no_limits_always_fit(homes: Int, sites: [Site]) {
  require 0 <= homes <= no_limit, every site in sites { site.room == no_limit }
  claim all_fit(homes, sites)
}

spec fn are_good_arguments(
  district: [Polygon],
  homes: Int,
  land_use: Grid,
  uses: [LandUse],
) -> Bool {
  homes >= 0
    and are_good_uses(uses)
    and land_use.is_valid()
    and is_in_reach(land_use.frame, district)
}

spec fn is_fault_of_arguments(
  problem: Problem,
  district: [Polygon],
  homes: Int,
  land_use: Grid,
  uses: [LandUse],
) -> Bool {
  match problem {
    :negative_homes => homes < 0
    :bad_land_use(index) => is_bad_use(uses, index)
    else =>
      is_fault_of_grid(problem, land_use) or is_fault_of_zone(problem, land_use.frame, district)
  }
}

// The areas are in billionths of a cell.
type Search { sites: List<Site> = [], known: i128 = 0, missing: i128 = 0, suitable: i128 = 0 }

spec fn Search.is_of(self, cells: [CoveredCell], land_use: Grid, uses: [LandUse]) -> Bool {
  identical(@sites, sites_of(cells, land_use, uses))
    and @known == known_area(cells, land_use)
    and @missing == missing_area(cells, land_use)
    and @suitable == suitable_area(cells, land_use, uses)
}

// This is why the areas can't overflow.
spec fn Search.fits_in(self, cell_count: Int) -> Bool {
  0 <= @suitable <= @known and 0 <= @missing and @known + @missing <= cell_count * whole_cell
}

fn find_sites(runs: [Run], land_use: Grid, listed: LandUseIndex) -> Search {
  spec uses = listed.uses
  proved require listed.is_valid()
  proved require land_use.is_valid()
    and are_inside(runs, land_use.frame.rows, land_use.frame.columns)
  claim result.is_of(cells_of(runs), land_use, uses)

  var search = Search {}
  for done, run in runs {
    invariant search.is_of(cells_of(runs[..done]), land_use, uses)
    invariant search.fits_in(done * max_cells)

    for column in run.column..run.column + run.count {
      invariant search.is_of(cells_of(runs[..done]) + cells_before(run, column), land_use, uses)
      invariant search.fits_in(done * max_cells + column)

      search.visit(run, column, land_use, listed)
    }
  }

  search
}

inline fn Search.visit(edit self, run: Run, column: Index, land_use: Grid, listed: LandUseIndex) {
  proved require listed.is_valid()
  proved require land_use.is_valid() and land_use.frame.has_cell(run.row, column)

  code = land_use.get(run.row, column) else {
    @missing += run.cover
    return
  }

  @known += run.cover
  use = listed.get(code) else return
  @suitable += run.cover
  weight = TrueWeight { density: use.weight, cover: run.cover }
  room = room_of(use.ceiling, run.cover)
  @sites.push(Site { row: u32(run.row), column: u32(column), weight, room })
}
