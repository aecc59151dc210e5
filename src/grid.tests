import ./distribution { distribute }
import ./exposure { count_by_band }
import ./land_uses { LandUse }
import ./outline { Polygon }
import ./shapes { box, grid_of, hectare_frame, unit_frame }
import ./summary { summarize }

const numbers: List<F64> = List.filled_by(12, i => F64(i))

// A grid of three columns and two rows. With the usual items, a cell's value is its item's index.
fn laid_out(first: Int, row_stride: Int, column_stride: Int, items: [F64] = numbers) -> Grid {
  Grid { ..grid_of(3, items), frame: unit_frame(3, 2), first, row_stride, column_stride }
}

fn cells(grid: Grid) -> List<Int> {
  grid.validate()
  List.filled_by(6, i => grid.get(i / 3, i % 3)?.to_int() else panic("a cell is missing"))
}

test "strides give padded, transposed, flipped and interleaved grids" {
  expect cells(laid_out(1, 4, 1)) == [1, 2, 3, 5, 6, 7]
  expect cells(laid_out(0, 1, 2)) == [0, 2, 4, 1, 3, 5]
  expect cells(laid_out(3, -3, 1)) == [3, 4, 5, 0, 1, 2]
  expect cells(laid_out(11, -6, -2)) == [11, 9, 7, 5, 3, 1]
}

test "a layout is accepted exactly if every cell has its own item of the array" {
  (columns, rows) = (each(1..=4), each(1..=4))
  for first in -1..=12 {
    for down in -12..=12 {
      for across in -12..=12 {
        read =
          List.filled_by(rows * columns, i => first + i / columns * down + i % columns * across)
        grid = Grid { ..laid_out(first, down, across), frame: unit_frame(columns, rows) }
        if read.all(item => 0 <= item < 12) and Set.of(read).size == read.size {
          grid.validate()
        } else {
          expect grid.validate() fails :bad_layout
        }
      }
    }
  }
}

test "a huge stride doesn't wrap around" {
  huge = each(Int.max_value(), Int.min_value())
  expect laid_out(0, huge, huge).validate() fails :bad_layout
  expect laid_out(huge, 3, 1).validate() fails :bad_layout
}

test "a single row needs no row stride" {
  Grid { ..grid_of(12, numbers), row_stride: 0 }.validate()
}

test "each call refuses a grid whose cells share an item, even if the zone has just one cell" {
  bad = each(laid_out(0, 2, 1), laid_out(0, 1, 1), laid_out(2, -2, 1))
  good = laid_out(0, 3, 1)
  outer = each(box(0.0, 0.0, 3.0, 2.0), box(0.0, 0.0, 1.0, 1.0))
  zone = [Polygon { outer, holes: [] }]

  expect summarize(zone, bad, none, []) fails :bad_layout
  expect summarize(zone, good, bad, []) fails :bad_layout
  expect distribute(zone, 5, bad, [LandUse { code: 1, weight: 1.0 }]) fails :bad_layout
  expect count_by_band(zone, [], good.frame, bad, [], []) fails :bad_layout
}

fn total_in(grid: Grid) -> F64? {
  all = box(0.0, 0.0, F64(grid.frame.columns), F64(grid.frame.rows))
  summarize([Polygon { outer: all, holes: [] }], grid, none, []).statistics?.total
}

test "a grid whose cells share no item is read, even if its rows interleave" {
  items = [1.0, 2.0, 3.0, 10.0, 20.0, 30.0, 100.0, 200.0]
  (first, row_stride, column_stride) = each((0, 3, 1), (0, 1, 2), (3, -3, 1))
  expect total_in(laid_out(first, row_stride, column_stride, items)) == 66.0
  expect total_in(laid_out(0, 3, 2, items)) == 264.0

  one_row = Grid { ..laid_out(0, each(1, 0, Int.min_value()), 1, items), frame: unit_frame(3, 1) }
  expect total_in(one_row) == 6.0
}

test "a grid that was made in one step can be given another layout" {
  items: [i16; 6] = [1, 2, 3, 10, 20, 30]
  made = int16_grid(hectare_frame(3, 2), items, F64.nan())
  (grid, total) = each(
    (made, 6.0),
    (Grid { ..made, first: 3, row_stride: -3 }, 60.0),
    (Grid { ..made, row_stride: 1, column_stride: 2 }, 24.0),
  )

  first_row = [Polygon { outer: box(0.0, 0.0, 300.0, 100.0), holes: [] }]
  expect summarize(first_row, grid, none, []).statistics?.total == total
}

fn pair(samples: Samples, nodata: F64?) -> (F64?, F64?) {
  grid = Grid { ..grid_of(2, numbers[..2]), samples, nodata }
  grid.validate()
  (grid.get(0, 0), grid.get(0, 1))
}

test "NaN and the nodata mark are missing in each type, and 0 isn't" {
  expect pair(:float64([0.0, F64.nan()]), none) == (0.0, none)
  expect pair(:float64([0.0, -F64.infinity()]), -F64.infinity()) == (0.0, none)
  expect pair(:float32([0.5, -9999.9]), -9999.9) == (0.5, none)
  expect pair(:int32([-70_000, -9999]), -9999.0) == (-70_000.0, none)
  expect pair(:int16([-3, -32_768]), -32_768.0) == (-3.0, none)
  expect pair(:uint16([40_000, 65_535]), 65_535.0) == (40_000.0, none)
  expect pair(:uint8([0, 255]), 255.0) == (0.0, none)
  expect pair(:uint8([0, 255]), none) == (0.0, 255.0)
}

test "an array of any type has to be long enough" {
  expect pair(:float64([1.0]), none) fails :bad_layout
  expect pair(:float32([1.0]), none) fails :bad_layout
  expect pair(:int32([1]), none) fails :bad_layout
  expect pair(:int16([1]), none) fails :bad_layout
  expect pair(:uint16([1]), none) fails :bad_layout
  expect pair(:uint8([1]), none) fails :bad_layout
}
