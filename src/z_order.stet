// Puts cells in an order that keeps neighbors together.

import ./frame { Index }

// In this order, each aligned block of 2 by 2 cells, 4 by 4 and so on comes all together, so it
// gets its exact share to within a home. Row by row, sparse homes would line up in stripes.
pub fn z_order(row: Index, column: Index) -> Int { (spread_bits(row) << 1) | spread_bits(column) }

// Moves bit n of a row or a column to bit 2n.
fn spread_bits(index: Index) -> Int {
  var bits = (index | (index << 16)) & 0x0000_ffff_0000_ffff
  bits = (bits | (bits << 8)) & 0x00ff_00ff_00ff_00ff
  bits = (bits | (bits << 4)) & 0x0f0f_0f0f_0f0f_0f0f
  bits = (bits | (bits << 2)) & 0x3333_3333_3333_3333
  (bits | (bits << 1)) & 0x5555_5555_5555_5555
}

pub proof fn z_order_has_no_ties(row: Index, column: Index, other_row: Index, other_column: Index) {
  claim if z_order(row, column) == z_order(other_row, other_column) {
    row == other_row and column == other_column
  } by bits
}
