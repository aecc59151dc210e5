// Goes through a district's cells, to find the suitable ones and add up the areas.

import ./coverage { CoveredCell, Run, are_inside, cells_before, cells_of, whole_cell }
import ./frame { Index, max_cells }
import ./grid { Grid }
import ./land_uses {
  LandUse, LandUseIndex, are_good_uses, has_good_numbers, have_no_ceiling, lack_only_ceilings,
}
import ./rooms { room_of }
import ./site { Site, are_apart, no_limit, without_limits }
import ./site_weight { SiteWeight }

// The cell has a land use, and that's listed with a weight above 0.
pub spec fn is_suitable(land_use: Grid, uses: [LandUse], row: Int, column: Int) -> Bool {
  land_use.value(row, column) is some(code)
    and any use in uses { F64(use.code) == code and use.weight > 0.0 }
}

pub spec fn has_suitable_cell(cells: [CoveredCell], land_use: Grid, uses: [LandUse]) -> Bool {
  any cell in cells { is_suitable(land_use, uses, cell.row, cell.column) }
}

pub spec fn is_covered(cells: [CoveredCell], row: Int, column: Int) -> Bool {
  any cell in cells { cell.row == row and cell.column == column }
}

pub spec fn known_area(cells: [CoveredCell], land_use: Grid) -> Int {
  cells.sum(cell => if land_use.value(cell.row, cell.column) is none { 0 } else { cell.cover })
}

pub spec fn missing_area(cells: [CoveredCell], land_use: Grid) -> Int {
  cells.sum(cell => if land_use.value(cell.row, cell.column) is none { cell.cover } else { 0 })
}

pub spec fn suitable_area(cells: [CoveredCell], land_use: Grid, uses: [LandUse]) -> Int {
  cells.sum(cell => if is_suitable(land_use, uses, cell.row, cell.column) { cell.cover } else { 0 })
}

// A suitable cell is a site, and any other isn't.
spec fn cell_sites(cell: CoveredCell, land_use: Grid, uses: [LandUse]) -> [Site] {
  code = land_use.value(cell.row, cell.column) else return []
  use = uses.first_where(use => F64(use.code) == code and use.weight > 0.0) else return []
  if not has_good_numbers(use) { return [] }  // Such a land use is refused.
  weight = SiteWeight { density: use.weight, cover: cell.cover }
  room = room_of(use.ceiling, cell.cover)
  [Site { row: u32(cell.row), column: u32(cell.column), weight, room }]
}

pub spec fn sites_of(cells: [CoveredCell], land_use: Grid, uses: [LandUse]) -> [Site] {
  cells.flat_map(cell => cell_sites(cell, land_use, uses))
}

// The homes are at most the cell's ceiling, and at most a half above its fraction of that.
pub spec fn has_room_for(homes: Int, cell: CoveredCell, land_use: Grid, uses: [LandUse]) -> Bool {
  every use in uses {
    if land_use.value(cell.row, cell.column) == F64(use.code) and use.ceiling is some(ceiling) {
      homes <= ceiling and homes * whole_cell <= ceiling * cell.cover + whole_cell / 2
    }
  }
}

// The sites are in order of row and then column. The areas are in billionths of a cell.
pub data Search { sites: List<Site> = [], known: i128 = 0, missing: i128 = 0, suitable: i128 = 0 }

spec fn Search.is_of(self, cells: [CoveredCell], land_use: Grid, uses: [LandUse]) -> Bool {
  identical(@sites, sites_of(cells, land_use, uses))
    and @known == known_area(cells, land_use)
    and @missing == missing_area(cells, land_use)
    and @suitable == suitable_area(cells, land_use, uses)
}

// This is why the areas can't overflow.
spec fn Search.fits_in(self, cell_count: Int) -> Bool {
  0 <= @suitable <= @known and 0 <= @missing and @known + @missing <= cell_count * whole_cell
}

pub fn find_sites(runs: [Run], land_use: Grid, listed: LandUseIndex) -> Search {
  spec uses = listed.uses
  proved require listed.is_valid()
  proved require land_use.is_valid()
    and are_inside(runs, land_use.frame.rows, land_use.frame.columns)
  claim result.is_of(cells_of(runs), land_use, uses)

  var search = Search {}
  for done, run in runs {
    invariant search.is_of(cells_of(runs[..done]), land_use, uses)
    invariant search.fits_in(done * max_cells)

    for column in run.column..run.column + run.count {
      invariant search.is_of(cells_of(runs[..done]) + cells_before(run, column), land_use, uses)
      invariant search.fits_in(done * max_cells + column)

      // This step and visit's claim keep the proof to seconds. Without them it takes a minute.
      prove cells_before(run, column + 1)
        == cells_before(run, column) + [CoveredCell { row: run.row, column, cover: run.cover }]
      search.visit(run, column, land_use, listed)
    }
  }

  search
}

inline fn Search.visit(edit self, run: Run, column: Index, land_use: Grid, listed: LandUseIndex) {
  proved require listed.is_valid()
  proved require land_use.is_valid() and land_use.frame.has_cell(run.row, column)

  spec cell = CoveredCell { row: run.row, column, cover: run.cover }
  claim identical(@sites[..], (old @sites)[..] + cell_sites(cell, land_use, listed.uses))

  code = land_use.get(run.row, column) else {
    @missing += run.cover
    return
  }

  @known += run.cover
  use = listed.get(code) else return
  @suitable += run.cover
  weight = SiteWeight { density: use.weight, cover: run.cover }
  room = room_of(use.ceiling, run.cover)
  @sites.push(Site { row: u32(run.row), column: u32(column), weight, room })
}

pub proof fn sites_are_the_suitable_cells(cells: [CoveredCell], land_use: Grid, uses: [LandUse]) {
  require are_good_uses(uses)

  spec sites = sites_of(cells, land_use, uses)
  claim sites.is_empty() == not has_suitable_cell(cells, land_use, uses)
  claim every site in sites {
    is_suitable(land_use, uses, site.row, site.column) and is_covered(cells, site.row, site.column)
  }
}

pub proof fn no_site_twice(cells: [CoveredCell], land_use: Grid, uses: [LandUse]) {
  require cells.all_distinct(cell => (cell.row, cell.column))
  claim are_apart(sites_of(cells, land_use, uses))
}

pub proof fn sites_have_their_cells_rooms(cells: [CoveredCell], land_use: Grid, uses: [LandUse]) {
  require are_good_uses(uses)

  spec sites = sites_of(cells, land_use, uses)
  claim if have_no_ceiling(uses) {
    every site in sites { site.room == no_limit }
  }

  claim every site in sites {
    any cell in cells {
      cell.row == site.row
        and cell.column == site.column
        and has_room_for(site.room, cell, land_use, uses)
    }
  }
}

pub proof fn ceilings_only_set_rooms(
  cells: [CoveredCell],
  land_use: Grid,
  uses: [LandUse],
  free: [LandUse],
) {
  require are_good_uses(uses), lack_only_ceilings(free, uses)
  claim identical(without_limits(sites_of(cells, land_use, uses)), sites_of(cells, land_use, free))

  prove every cell in cells {
    identical(without_limits(cell_sites(cell, land_use, uses)), cell_sites(cell, land_use, free))
  }

  if not cells.is_empty() {
    ceilings_only_set_rooms(cells[..cells.size - 1], land_use, uses, free)
  }
}
