// Spreads a district's homes over the cells where homes can stand.
//
// search.stet finds those cells, which are called sites. placement.stet shares the homes among them
// by weight, and ceilings.stet does so when some of them have a limited room.

import ./ceilings { follow_rounds, place_within }
import ./coverage { cells_of, footprint, in_cells, is_fault_of_zone, no_cell_twice }
import ./grid { Grid, is_fault_of_grid }
import ./land_uses {
  LandUse, LandUseIndex, are_good_uses, have_no_ceiling, is_bad_use, lack_only_ceilings,
}
import ./outline { Polygon, is_in_reach }
import ./placement { Placement, are_fair, place, rooms_are_ignored }
import ./plots { are_good_placements, cells_are_in_runs }
import ./problem { Areas, Problem }
import ./rooms { all_fit, no_limits_always_fit, shares_that_fit_have_room }
import ./search {
  Search, ceilings_only_set_rooms, find_sites, has_room_for, has_suitable_cell, is_covered,
  is_suitable, known_area, missing_area, no_site_twice, sites_are_the_suitable_cells,
  sites_have_their_cells_rooms, sites_of, suitable_area,
}
import ./site { total_room }

// There's a placement for each cell that gets at least one home, in no useful order. `suitable` is
// the part of the known area on which homes can stand.
pub data Distribution { placements: List<Placement>, areas: Areas, suitable: F64 }

// Spreads a district's homes over its suitable cells, by each one's covered fraction times the
// weight of its land use. A cell whose code isn't in `uses`, or is missing, gets none. Fails with
// no_suitable_cell if that leaves no cell, even when there are no homes.
//
// No cell gets more than its room, which is its land use's ceiling times its covered fraction,
// rounded to the nearest. The homes that it can't hold are shared among the other cells. Fails with
// too_little_room if they don't all fit.
export fn distribute(
  district: [Polygon],
  homes: Int,
  land_use: Grid,
  uses: [LandUse],
) -> Distribution fails Problem {
  spec covered = footprint(land_use.frame, district)
  spec cells = cells_of(covered.runs)
  spec sites = sites_of(cells, land_use, uses)
  spec true_areas = Areas {
    known: in_cells(known_area(cells, land_use)),
    missing: in_cells(missing_area(cells, land_use)),
    off_grid: covered.off_grid,
  }

  // **Exact total.**
  claim if succeeds { result.placements.sum(placement => placement.homes) == homes }

  // **Only where homes can stand.**
  claim if succeeds {
    every at in result.placements {
      at.homes > 0
        and is_suitable(land_use, uses, at.row, at.column)
        and is_covered(cells, at.row, at.column)
    }
  }

  // **Each cell once, with its own share.**
  claim if succeeds { result.placements.all_distinct(at => (at.row, at.column)) }
  claim if succeeds and (have_no_ceiling(uses) or all_fit(homes, sites)) {
    are_fair(result.placements, homes, sites)
  }

  // **Shared again** until no share is above its room.
  claim if succeeds { follow_rounds(result.placements, homes, sites) }

  // **Never above its room.**
  claim if succeeds {
    every at in result.placements {
      any cell in cells {
        cell.row == at.row
          and cell.column == at.column
          and has_room_for(at.homes, cell, land_use, uses)
      }
    }
  }

  // **Placed by the weights alone** if no share is above its room.
  claim if fails :too_little_room(_) { not all_fit(homes, sites) }
  claim if succeeds and (have_no_ceiling(uses) or all_fit(homes, sites)) {
    result.placements == place(homes, sites)
  }

  // **Never refused as bad** by count_by_band, for this district and frame.
  claim if succeeds {
    are_good_placements(result.placements, land_use.frame, covered.runs)
  }

  // **Reported.**
  claim if succeeds { has_suitable_cell(cells, land_use, uses) }
  claim if fails :no_suitable_cell(_) { not has_suitable_cell(cells, land_use, uses) }

  // **Missing.** A cell with no land use adds to the missing area, and to no other.
  claim if succeeds { identical(result.areas, true_areas) }
  claim if succeeds {
    identical(result.suitable, in_cells(suitable_area(cells, land_use, uses)))
  }

  claim if fails :no_suitable_cell(reported) { identical(reported, true_areas) }

  // **Never on water.** A code that's listed with a weight of 0 gets no homes, whatever else is
  // listed.
  claim if succeeds {
    every at in result.placements {
      every use in uses {
        if use.weight == 0.0 { land_use.value(at.row, at.column) != F64(use.code) }
      }
    }
  }

  // **Refused just if it's bad,** and for a true reason.
  spec is_well_formed = are_good_arguments(district, homes, land_use, uses)
  claim if not is_well_formed {
    fails problem and is_fault_of_arguments(problem, district, homes, land_use, uses)
  } else if not has_suitable_cell(cells, land_use, uses) {
    fails :no_suitable_cell(_)
  } else if any site in sites { site.weight.overflows() } {
    fails :overflow
  } else if not have_no_ceiling(uses) and total_room(sites) < homes {
    fails :too_little_room(room) and room == total_room(sites)
  } else {
    succeeds
  }

  claim terminates

  if homes < 0 { fail :negative_homes }
  listed = LandUseIndex(uses)
  land_use.validate()

  found = footprint(land_use.frame, district)
  Search { sites: found_sites, known, missing, suitable } = find_sites(found.runs, land_use, listed)
  areas = Areas { known: in_cells(known), missing: in_cells(missing), off_grid: found.off_grid }
  proof sites_are_the_suitable_cells(cells, land_use, uses)
  if found_sites.is_empty() { fail :no_suitable_cell(areas) }

  proof cells_are_in_runs(found.runs)
  proof no_cell_twice(found.runs)
  proof no_site_twice(cells, land_use, uses)
  proof sites_have_their_cells_rooms(cells, land_use, uses)

  placements = if listed.has_ceilings {
    proof shares_that_fit_have_room(homes, sites)
    place_within(homes, found_sites)
  } else {
    proof no_limits_always_fit(homes, sites)
    place(homes, found_sites)
  }

  Distribution { placements, areas, suitable: in_cells(suitable) }
}

spec fn are_good_arguments(
  district: [Polygon],
  homes: Int,
  land_use: Grid,
  uses: [LandUse],
) -> Bool {
  homes >= 0
    and are_good_uses(uses)
    and land_use.is_valid()
    and is_in_reach(land_use.frame, district)
}

spec fn is_fault_of_arguments(
  problem: Problem,
  district: [Polygon],
  homes: Int,
  land_use: Grid,
  uses: [LandUse],
) -> Bool {
  match problem {
    :negative_homes => homes < 0
    :bad_land_use(index) => is_bad_use(uses, index)
    else =>
      is_fault_of_grid(problem, land_use) or is_fault_of_zone(problem, land_use.frame, district)
  }
}

// **The same as without ceilings,** if no cell's share is above its room.
pub proof fn ceilings_that_fit_change_nothing(
  district: [Polygon],
  homes: Int,
  land_use: Grid,
  uses: [LandUse],
  free: [LandUse],
) {
  require are_good_arguments(district, homes, land_use, uses), lack_only_ceilings(free, uses)
  require footprint(land_use.frame, district) succeeds

  spec cells = cells_of(footprint(land_use.frame, district).runs)
  spec sites = sites_of(cells, land_use, uses)
  claim if all_fit(homes, sites) and distribute(district, homes, land_use, free) returns plain {
    if distribute(district, homes, land_use, uses) returns limited {
      limited.placements == plain.placements
    }
  }

  ceilings_only_set_rooms(cells, land_use, uses, free)
  no_cell_twice(footprint(land_use.frame, district).runs)
  no_site_twice(cells, land_use, uses)
  if not sites.is_empty() { rooms_are_ignored(homes, sites) }
}
