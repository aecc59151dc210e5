// A row of hectares and its land uses, for the cases of `distribute`.

import ./distribution { Distribution, distribute }
import ./grid { Grid }
import ./land_uses { LandUse }
import ./outline { Polygon }
import ./shapes { box, grid_of, hectare_frame }

pub const water = 0.0
pub const houses = 1.0
pub const flats = 2.0
pub const terraces = 3.0

// These have no ceilings, and leave out terraces.
pub const uses: List<LandUse> = [
  LandUse { code: 0, weight: 0.0 },
  LandUse { code: 1, weight: 1.0 },
  LandUse { code: 2, weight: 4.0 },
]

// Houses and flats with these weights. Only the flats may have a ceiling.
pub fn weighted(for_houses: F64, for_flats: F64, ceiling: Int? = none) -> List<LandUse> {
  [LandUse { code: 1, weight: for_houses }, LandUse { code: 2, weight: for_flats, ceiling }]
}

// Distributes homes over a row of hectares, for a district from x = `left` to `right`.
pub fn over_hectares(
  homes: Int,
  codes: [F64],
  listed: [LandUse],
  right: F64 = 300.0,
  left: F64 = 0.0,
) -> Distribution {
  land_use = Grid { ..grid_of(codes.size, codes), frame: hectare_frame(codes.size) }
  distribute([Polygon { outer: box(left, 100.0, right, 0.0), holes: [] }], homes, land_use, listed)
}

// Returns each column's homes.
pub fn in_row(distribution: Distribution, columns: Int = 3) -> List<Int> {
  var homes = List.filled(columns, 0)
  for at in distribution.placements {
    expect at.homes > 0 and homes[at.column] == 0
    homes[at.column] = at.homes
  }

  homes
}
