// Spreads a district's homes over the cells where homes can stand.

import ./coverage { Run, footprint, in_cells, is_covered }
import ./grid { Grid }
import ./outline { Polygon }
import ./problem { Areas, Problem }
import ./split { split }
import ./weight { Scale }

// A land-use code, and how densely homes stand on it compared with the others. A weight of 0
// excludes it, as does leaving it out of the list.
pub data LandUse { code: i32, weight: F64 }

pub data Placement { row: Int, column: Int, homes: Int }

// There's a placement for each cell that gets at least one home, in no useful order. `suitable` is
// the part of the known area on which homes can stand.
pub data Distribution { placements: List<Placement>, areas: Areas, suitable: F64 }

// The cell has a land use, and that's listed with a weight above 0.
spec fn is_suitable(land_use: Grid, uses: [LandUse], row: Int, column: Int) -> Bool {
  land_use.value(row, column) is some(code)
    and any use in uses { F64(use.code) == code and use.weight > 0.0 }
}

spec fn has_suitable_cell(runs: [Run], land_use: Grid, uses: [LandUse]) -> Bool {
  any run in runs {
    any column in run.column..run.column + run.count {
      is_suitable(land_use, uses, run.row, column)
    }
  }
}

// Spreads a district's homes over its suitable cells, by each one's covered fraction times the
// weight of its land use. A cell whose code isn't in `uses`, or is missing, gets none. Fails with
// no_suitable_cell if that leaves no cell, even when there are no homes.
export fn distribute(
  district: [Polygon],
  homes: Int,
  land_use: Grid,
  uses: [LandUse],
) -> Distribution fails Problem {
  spec runs = footprint(land_use.frame, district).runs

  // **Exact total.**
  claim if succeeds { result.placements.sum(placement => placement.homes) == homes }

  // **Only where homes can stand.**
  claim if succeeds {
    every at in result.placements {
      at.homes > 0
        and is_suitable(land_use, uses, at.row, at.column)
        and is_covered(runs, at.row, at.column)
    }
  }

  // **Reported.**
  claim if succeeds { has_suitable_cell(runs, land_use, uses) }
  claim if fails :no_suitable_cell(_) { not has_suitable_cell(runs, land_use, uses) }

  if homes < 0 { fail :negative_homes }
  validate_uses(uses)
  land_use.validate()

  found = footprint(land_use.frame, district)
  Search { sites, known, missing, suitable } = find_sites(found.runs, land_use, uses)
  areas = Areas { known: in_cells(known), missing: in_cells(missing), off_grid: found.off_grid }
  if sites.is_empty() { fail :no_suitable_cell(areas) }

  Distribution { placements: place(homes, sites), areas, suitable: in_cells(suitable) }
}

fn validate_uses(uses: [LandUse]) fails Problem {
  claim if fails { fails :bad_land_use(_) }

  for index, use in uses {
    if not (use.weight.is_finite() and use.weight >= 0.0) { fail :bad_land_use(index) }
    if uses[..index].any(earlier => earlier.code == use.code) { fail :bad_land_use(index) }
  }
}

// A suitable cell. Its weight is its land use's times its cover.
type Site { row: Int, column: Int, weight: F64 }

// The areas are in billionths of a cell.
type Search { sites: List<Site> = [], known: i128 = 0, missing: i128 = 0, suitable: i128 = 0 }

fn find_sites(runs: [Run], land_use: Grid, uses: [LandUse]) -> Search {
  claim every site in result.sites {
    is_suitable(land_use, uses, site.row, site.column) and is_covered(runs, site.row, site.column)
  }

  claim if result.sites.is_empty() { not has_suitable_cell(runs, land_use, uses) }

  var search = Search {}
  for done, run in runs {
    invariant every site in search.sites {
      is_suitable(land_use, uses, site.row, site.column) and is_covered(runs, site.row, site.column)
    }

    invariant if search.sites.is_empty() { not has_suitable_cell(runs[..done], land_use, uses) }

    for column in run.column..run.column + run.count {
      invariant every site in search.sites {
        is_suitable(land_use, uses, site.row, site.column)
          and is_covered(runs, site.row, site.column)
      }

      invariant if search.sites.is_empty() {
        not has_suitable_cell(runs[..done], land_use, uses)
          and every earlier in run.column..column {
            not is_suitable(land_use, uses, run.row, earlier)
          }
      }

      search.visit(run, column, land_use, uses)
    }
  }

  search
}

fn Search.visit(edit self, run: Run, column: Int, land_use: Grid, uses: [LandUse]) {
  code = land_use.get(run.row, column) else {
    @missing += run.cover
    return
  }

  @known += run.cover
  use = uses.first_where(use => F64(use.code) == code and use.weight > 0.0) else return
  @suitable += run.cover
  @sites.push(Site { row: run.row, column, weight: use.weight * F64(run.cover) })
}

fn place(homes: Int, take sites: List<Site>) -> List<Placement> fails Problem {
  require homes >= 0, not sites.is_empty()

  claim if succeeds { result.sum(placement => placement.homes) == homes }
  claim if succeeds {
    every at in result {
      at.homes > 0 and any site in old sites { site.row == at.row and site.column == at.column }
    }
  }

  var heaviest = 0.0
  for site in sites {
    if site.weight > heaviest { heaviest = site.weight }
  }

  if not heaviest.is_finite() { fail :overflow }
  scale = Scale.up_to(heaviest)

  sites.sort_by_int(site => z_order(site.row, site.column))
  shares = split(homes, sites.map(site => scale.whole(site.weight)))

  var placements = List<Placement>()
  for i, site in sites {
    invariant placements.sum(placement => placement.homes) == shares[..i].sum()
    invariant every at in placements {
      at.homes > 0 and any other in sites { other.row == at.row and other.column == at.column }
    }

    if shares[i] > 0 {
      placements.push(Placement { row: site.row, column: site.column, homes: shares[i] })
    }
  }

  placements
}

// In this order, each aligned block of 2 by 2 cells, 4 by 4 and so on comes all together, so it
// gets its exact share to within a home. Row by row, sparse homes would line up in stripes.
fn z_order(row: Int, column: Int) -> Int { (spread_bits(row) << 1) | spread_bits(column) }

// Moves bit n of a row or a column to bit 2n.
fn spread_bits(index: Int) -> Int {
  var bits = (index | (index << 16)) & 0x0000_ffff_0000_ffff
  bits = (bits | (bits << 8)) & 0x00ff_00ff_00ff_00ff
  bits = (bits | (bits << 4)) & 0x0f0f_0f0f_0f0f_0f0f
  bits = (bits | (bits << 2)) & 0x3333_3333_3333_3333
  (bits | (bits << 1)) & 0x5555_5555_5555_5555
}
