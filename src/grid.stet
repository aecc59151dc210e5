// Reads values from the caller's grids, where they lie.

import ./frame { Frame }
import ./problem { Problem }

// The array that a grid's values are in. Its size counts items, and not bytes.
pub type Samples =
  | float64([F64])
  | float32([F32])
  | int32([i32])
  | int16([i16])
  | uint16([u16])
  | uint8([u8])

// The value of the cell at (row, column) is item
// `first + row * row_stride + column * column_stride` of the samples. A stride may be negative, but
// no two cells may read the same item. A value is missing if it's NaN or equals `nodata`.
//
// Where a call such as float32_grid will do, use that. Filled in by hand, a grid whose samples have
// no `kind` is read as doubles, and a `nodata` without `is_some` is ignored.
pub data Grid {
  frame: Frame,
  samples: Samples,
  first: Int,
  row_stride: Int,
  column_stride: Int,
  nodata: F64?,
}

// Makes a grid that reads an array of double row by row, uncopied. A mark of NaN means none.
export fn float64_grid(frame: Frame, items: [F64], nodata: F64) -> Grid {
  row_by_row(frame, :float64(items), nodata)
}

// Makes a grid that reads an array of float row by row, uncopied. A mark of NaN means none.
export fn float32_grid(frame: Frame, items: [F32], nodata: F64) -> Grid {
  row_by_row(frame, :float32(items), nodata)
}

// Makes a grid that reads an array of int32_t row by row, uncopied. A mark of NaN means none.
export fn int32_grid(frame: Frame, items: [i32], nodata: F64) -> Grid {
  row_by_row(frame, :int32(items), nodata)
}

// Makes a grid that reads an array of int16_t row by row, uncopied. A mark of NaN means none.
export fn int16_grid(frame: Frame, items: [i16], nodata: F64) -> Grid {
  row_by_row(frame, :int16(items), nodata)
}

// Makes a grid that reads an array of uint16_t row by row, uncopied. A mark of NaN means none.
export fn uint16_grid(frame: Frame, items: [u16], nodata: F64) -> Grid {
  row_by_row(frame, :uint16(items), nodata)
}

// Makes a grid that reads an array of uint8_t row by row, uncopied. A mark of NaN means none.
export fn uint8_grid(frame: Frame, items: [u8], nodata: F64) -> Grid {
  row_by_row(frame, :uint8(items), nodata)
}

fn row_by_row(frame: Frame, samples: Samples, mark: F64) -> Grid {
  nodata = if mark.is_nan() { none } else { mark }
  Grid { frame, samples, first: 0, row_stride: frame.columns, column_stride: 1, nodata }
}

// No cell is outside the caller's array, and no two cells read the same item.
pub spec fn Grid.has_good_layout(self) -> Bool {
  @fits_its_array() and @has_an_item_for_each_cell()
}

spec fn Grid.fits_its_array(self) -> Bool {
  every row in 0..@frame.rows {
    every column in 0..@frame.columns { @is_in_array(row, column) }
  }
}

spec fn Grid.has_an_item_for_each_cell(self) -> Bool {
  every row in 0..@frame.rows, other_row in 0..@frame.rows {
    every column in 0..@frame.columns, other_column in 0..@frame.columns {
      if @item_of(row, column) == @item_of(other_row, other_column) {
        row == other_row and column == other_column
      }
    }
  }
}

spec fn Grid.item_of(self, row: Int, column: Int) -> Int {
  @first + row * @row_stride + column * @column_stride
}

pub spec fn Grid.is_in_array(self, row: Int, column: Int) -> Bool {
  0 <= @item_of(row, column) < @samples.count()
}

pub spec fn Grid.is_valid(self) -> Bool { @frame.is_valid() and @has_good_layout() }

pub spec fn is_fault_of_grid(problem: Problem, grid: Grid) -> Bool {
  match problem {
    :bad_frame => not grid.frame.is_valid()
    :bad_layout => grid.frame.is_valid() and not grid.has_good_layout()
    else => false
  }
}

pub fn Grid.validate(self) fails Problem {
  claim succeeds == @is_valid()
  claim if fails problem { is_fault_of_grid(problem, self) }

  @frame.validate()

  // The first and the last item are at corners.
  prove if @has_good_layout() {
    @is_in_array(0, 0)
      and @is_in_array(0, @frame.columns - 1)
      and @is_in_array(@frame.rows - 1, 0)
      and @is_in_array(@frame.rows - 1, @frame.columns - 1)
  }

  down = i128(@frame.rows - 1) * @row_stride
  across = i128(@frame.columns - 1) * @column_stride
  if @first + min(down, 0) + min(across, 0) < 0 { fail :bad_layout }
  if @first + max(down, 0) + max(across, 0) >= @samples.count() { fail :bad_layout }

  if @repeats_an_item() { fail :bad_layout }
}

// A stride that's too short, or that C left at 0, would quietly read one value for several cells.
fn Grid.repeats_an_item(self) -> Bool {
  proved require @frame.is_valid() and @fits_its_array()
  claim result == not @has_an_item_for_each_cell()

  (rows, columns) = (@frame.rows, @frame.columns)
  if (@row_stride == 0 and rows > 1) or (@column_stride == 0 and columns > 1) {
    prove @item_of(0, 0)
      == if @row_stride == 0 and rows > 1 { @item_of(1, 0) } else { @item_of(0, 1) }
    return true
  }

  if rows == 1 or columns == 1 { return false }

  // Both strides stay inside the array, so neither is too large to negate.
  prove @is_in_array(0, 0) and @is_in_array(1, 0) and @is_in_array(0, 1)
  (down, across) = (@row_stride.abs(), @column_stride.abs())

  // Find the fewest rows and columns that move by the same number of items.
  common = down.gcd(across)
  (rows_apart, columns_apart) = (across / common, down / common)
  prove rows_apart * down == columns_apart * across
  if rows_apart < rows and columns_apart < columns {
    prove @item_of(rows_apart, 0) == @item_of(0, columns_apart)
      or @item_of(rows_apart, columns_apart) == @item_of(0, 0)
    return true
  }

  prove every row in 0..rows, other_row in 0..rows {
    every column in 0..columns, other_column in 0..columns {
      if @item_of(row, column) == @item_of(other_row, other_column) {
        row == other_row and column == other_column
      }
    }
  } by {
    fewest_steps(down, (row - other_row).abs(), across, (column - other_column).abs(), common)
  }

  false
}

// Steps of two lengths first meet at their least common multiple. The proof is Euclid's algorithm.
proof fn fewest_steps(a: Int, a_steps: Int, b: Int, b_steps: Int, common: Int) {
  require a > 0, b > 0, a_steps >= 0, b_steps >= 0
  require every d in 1..=min(a, b) {
    if a % d == 0 and b % d == 0 { d <= common }
  }

  decreases a + b
  claim if a * a_steps == b * b_steps and a_steps > 0 {
    a_steps * common >= b and b_steps * common >= a
  }

  if a * a_steps == b * b_steps and a_steps > 0 {
    if a > b {
      fewest_steps(a - b, a_steps, b, b_steps - a_steps, common)
    } else if b > a {
      fewest_steps(a, a_steps - b_steps, b - a, b_steps, common)
    }
  }
}

// **Missing.** A cell's value is what's stored for it, unless that's NaN or the mark for no data.
pub spec fn Grid.value(self, row: Int, column: Int) -> F64? {
  opaque

  claim if result is some(number) { not number.is_nan() }

  index = @item_of(row, column)
  stored = match @samples {
    :float64(items) => try items.get(index)
    :float32(items) => F64(try items.get(index))
    :int32(items) => F64(try items.get(index))
    :int16(items) => F64(try items.get(index))
    :uint16(items) => F64(try items.get(index))
    :uint8(items) => F64(try items.get(index))
  }

  is_marked = @nodata is some(mark)
    and stored == if @samples is :float32(_) { F64(F32(mark)) } else { mark }
  if stored.is_nan() or is_marked { none } else { stored }
}

// Returns a cell's value, or none if it's missing.
pub fn Grid.get(self, row: Int, column: Int) -> F64? {
  proved require @is_valid() and @frame.has_cell(row, column)
  claim identical(result, @value(row, column))

  prove @is_in_array(row, column) and @is_in_array(row, 0) and @is_in_array(0, 0)
  value = @samples.at(@first + row * @row_stride + column * @column_stride)
  if value.is_nan() { return none }
  if @nodata is some(mark) and value == @samples.as_stored(mark) { return none }
  value
}

fn Samples.count(self) -> Size {
  match self {
    :float64(items) => items.size
    :float32(items) => items.size
    :int32(items) => items.size
    :int16(items) => items.size
    :uint16(items) => items.size
    :uint8(items) => items.size
  }
}

fn Samples.at(self, index: Int) -> F64 {
  proved require 0 <= index < @count()

  match self {
    :float64(items) => items[index]
    :float32(items) => F64(items[index])
    :int32(items) => F64(items[index])
    :int16(items) => F64(items[index])
    :uint16(items) => F64(items[index])
    :uint8(items) => F64(items[index])
  }
}

// A mark such as -9999.9 was rounded when it was stored in a float, and would never match as it is.
pub fn Samples.as_stored(self, mark: F64) -> F64 {
  if self is :float32(_) { F64(F32(mark)) } else { mark }
}
