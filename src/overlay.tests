import ./frame { Index, max_cells, side }
import ./outline { Polygon, outline }
import ./ruler { Axis }
import ./shapes { box, ring, unit_frame }

// The homes' cells are 4 by 4, and each tick is 1. The values' two columns and two rows are 3 wide.
fn patches_of(district: [Polygon], cells: [(Index, Index)]) -> List<List<Patch>> {
  ruler = Ruler {
    homes: Axis { origin: 0.0, step: 4.0, count: 2 },
    values: Axis { origin: 0.0, step: 3.0, count: 2 },
    ticks: 4,
  }

  plots = cells.map(((row, column)) => Plot { row, column, homes: 1 })
  Overlay { x: ruler, y: ruler }.patches(outline(unit_frame(8, 8), district), plots)
    else panic("the areas are small")
}

// Lists each plot's patches, as the values' row and column and the area on the map.
fn areas_of(district: [Polygon], cells: [(Index, Index)]) -> List<Text> {
  patches_of(district, cells).map(
    patches => patches
      .map(patch => {
        place = if patch.cell is some(at) { "{at.row},{at.column}" } else { "off" }
        "{place}: {F64(patch.area) / F64(2 * side * side)}"
      })
      .join("; ")
  )
}

test "a plot is cut by the values' walls, and cells with no plot are skipped" {
  far = F64(max_cells)
  around = [Polygon { outer: box(-far, -far, far, far), holes: [] }]
  expect areas_of(around, [(0, 0), (1, 1)])
    == ["0,0: 9; 0,1: 3; 1,0: 3; 1,1: 1", "1,1: 4; off: 4; off: 4; off: 4"]
}

test "a slope that comes from outside the frame covers triangles and trapezoids" {
  slope = [Polygon { outer: ring([(-2.0, 0.0), (10.0, 0.0), (-2.0, 3.0)]), holes: [] }]
  expect areas_of(slope, [(0, 0), (0, 1)]) == ["0,0: 6.375; 0,1: 1.625", "0,1: 2.5; off: 1.5"]
}

test "a hole has no patch, and nor has a box that's touched at a corner" {
  outer = ring([(0.0, 0.0), (6.0, 0.0), (0.0, 6.0)])
  district = [Polygon { outer, holes: [box(0.0, 0.0, 3.0, 3.0)] }]
  expect areas_of(district, [(0, 0), (1, 1)]) == ["0,1: 2.5; 1,0: 2.5", ""]
}

test "a patch is faint if it's less than 10^-8 of the values' cell" {
  (right, is_faint) = each((3.0 + 2.9e-8, true), (3.0 + 3e-8, false))
  district = [Polygon { outer: box(0.0, 0.0, right, 3.0), holes: [] }]
  expect patches_of(district, [(0, 0)])[0].map(patch => patch.is_faint) == [false, is_faint]
}
