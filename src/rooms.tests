import ./site_weight { SiteWeight }

const half_cell = whole_cell / 2

expect room_of(25, whole_cell) == 25
expect room_of(25, half_cell) == 13
expect room_of(25, half_cell - 1) == 12
expect room_of(50, whole_cell / 200) == 0
expect room_of(Int.max_value(), whole_cell) == Int.max_value()
expect room_of(Int.max_value(), half_cell) == 1 << 62
expect room_of(none, 10) == Int.max_value()

// Fills a row of sites, each a weight and a room. Returns the full columns, in the order that they
// were filled, and the homes that are left.
fn fill_row(homes: Int, row: [(F64, Int)]) -> (List<Int>, Int) {
  sites = List.filled_by(row.size, column => Site {
    row: 0,
    column: u32(column),
    weight: SiteWeight { density: row[column].0, cover: whole_cell },
    room: row[column].1,
  })

  filling = fill(homes, sites)
  expect filling.full.size + filling.open.size == row.size
  (filling.full.map(site => Int(site.column)), filling.left)
}

test "a site is filled only if its share is above its room" {
  row = [(1.0, no_limit), (4.0, 40)]
  expect fill_row(50, row) == ([], 50)
  expect fill_row(51, row) == ([1], 11)
}

test "the homes that one site can't hold may fill another" {
  expect fill_row(140, [(1.0, 60), (2.0, 42), (4.0, 50)]) == ([2, 1], 48)
}

test "light sites keep their ratio once a far heavier one is full" {
  expect fill_row(40, [(1e-300, 20), (2e-300, 19), (1e290, 10)]) == ([2, 1], 11)
}

test "a large room times many weights doesn't overflow" {
  row = List.filled(10_000, (1.0, no_limit - 1)) + [(1.0, 7)]
  expect fill_row(Int.max_value(), row) == ([10_000], Int.max_value() - 7)
}
