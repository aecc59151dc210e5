import ./coverage { footprint }
import ./outline { Polygon }
import ./shapes { box, unit_frame }

// The frame has 5 columns and 3 rows. The district covers columns 1 to 3 of rows 0 and 1, apart
// from the cell at row 1, column 2.
fn plots_of(given: [(Int, Int, Int)]) -> List<Plot> {
  frame = unit_frame(5, 3)
  district = [Polygon { outer: box(1.0, 0.0, 3.5, 2.0), holes: [box(2.0, 1.0, 3.0, 2.0)] }]
  placements = given.map(((row, column, homes)) => Placement { row, column, homes })
  to_plots(placements, frame, footprint(frame, district).runs)
}

test "the plots are the placements that have homes, in order" {
  plots = plots_of([(1, 1, 4), (0, 3, 5), (2, 4, 0), (0, 2, 0), (0, 1, 6)])
  expect plots.map(plot => (plot.row, plot.column, plot.homes)) == [(0, 1, 6), (0, 3, 5), (1, 1, 4)]
}

test "homes are accepted on just the cells that the district covers" {
  (row, column) = (each(0..3), each(0..5))
  expect plots_of([(row, column, 0)]).is_empty()
  if row < 2 and 1 <= column <= 3 and (row, column) != (1, 2) {
    expect plots_of([(row, column, 1)]).size == 1
  } else {
    expect plots_of([(row, column, 1)]) fails :bad_placement(0)
  }
}

test "the first placement that's outside the frame, negative or a repeat is named" {
  bad = each((-1, 0, 0), (3, 0, 0), (0, -1, 0), (0, 5, 0), (0, 3, -1), (0, 1, 0), (0, 2, 1))
  expect plots_of([(0, 1, 7), (0, 2, 0), bad, bad]) fails :bad_placement(2)
}

test "homes may add up to the largest count, and no further" {
  expect total_homes(plots_of([(0, 1, 1 << 62), (0, 2, (1 << 62) - 1)])) == Int.max_value()
  expect total_homes(plots_of([(0, 1, 1 << 62), (0, 2, 1 << 62)])) is none
}
