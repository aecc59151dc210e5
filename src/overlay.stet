// Cuts the ground that a district covers in each plot by the walls of the values' cells.
//
// It works as coverage does: a border that enters the district adds all the ground to its right,
// and one that leaves takes it away. But the walls of both frames cut the map into boxes of uneven
// sizes. And areas aren't rounded to billionths of a cell, since a sliver that holds all of a
// district's homes may be just a few of those.

import ./frame { Position, max_position }
import ./line { Border, Stretch }
import ./plots { Plot }
import ./problem { Cell }
import ./ruler { Interval, Ruler }

// The ground that a plot has in one box. `cell` is the values' cell, and is none off their grid.
// Areas are in square positions, and doubled so that a triangle's is whole. A patch is faint if
// it's so thin that the district may only touch the box.
pub data Patch { cell: Cell?, area: i128, is_faint: Bool } where area > 0

pub data Overlay { x: Ruler, y: Ruler }

pub spec fn Overlay.has_cell(self, cell: Cell?) -> Bool {
  at = cell else return true
  0 <= at.row < @y.values.count and 0 <= at.column < @x.values.count
}

// Returns each plot's patches, or none if the areas overflow. The borders are measured in the
// rulers' ticks, and the plots are in order of row and then column.
pub fn Overlay.patches(self, borders: [Border], plots: [Plot]) -> List<List<Patch>>? {
  claim if result is some(by_plot) {
    by_plot.size == plots.size
      and every patches in by_plot { patches.all(patch => @has_cell(patch.cell)) }
  }

  var steps = List<Step>()
  for border in borders { @add_border(edit steps, border) }

  var by_plot = List.filled(plots.size, List<Patch>())
  for strip in try to_strips(steps) {
    down = @y.interval_at(strip.y)
    (row, column) = (@y.home_at(strip.y), @x.home_at(strip.from))
    first = plots.partition_point(plot => (plot.row, plot.column) < (row, column))
    for i in first..plots.size {
      if plots[i].row != row or @x.home_wall(plots[i].column) >= strip.to { break }
      @add_patches(edit by_plot[i], plots[i], strip, down)
    }
  }

  by_plot
}

// Returns the values' cell at the middle of a plot's cell.
pub fn Overlay.cell_at_middle(self, plot: Plot) -> Cell? {
  claim @has_cell(result)

  cell_of(@y.interval_at_middle(plot.row), @x.interval_at_middle(plot.column))
}

fn cell_of(down: Interval, across: Interval) -> Cell? {
  Cell { row: try down.value, column: try across.value }
}

// From the box whose corner is at (x, y) to the end of its row, the covered height changes by
// `height`. In that first box, the area changes by `shortfall` less than that would give.
type Step { y: Position, x: Position, height: Int, shortfall: i128 }
  where 0 <= y < max_position and 0 <= x

fn Overlay.add_border(self, edit steps: List<Step>, border: Border) {
  Stretch { line, from, to } = border.stretch
  var y = max(from, 0)
  end = min(to, @y.end())
  while y < end {
    down = @y.interval_at(y)
    next = min(down.to, end)
    (a, b) = (line.x_at(y), line.x_at(next))
    piece = Piece { left: min(a, b), right: max(a, b), height: border.crossing.sign * (next - y) }
    @add_piece(edit steps, down.from, piece)
    y = next
  }
}

// The part of a border that's in one row of boxes. Its height is negative if the border leaves.
type Piece { left: Position, right: Position, height: Position } where left <= right

fn Overlay.add_piece(self, edit steps: List<Step>, y: Position, piece: Piece) {
  require 0 <= y < max_position

  if piece.left < 0 {
    steps.push(Step { y, x: 0, height: piece.height_before(0), shortfall: 0 })
  }

  var x = max(piece.left, 0)
  end = @x.end()
  while x <= piece.right and x < end {
    Interval { from, to, .. } = @x.interval_at(x)
    height = piece.height_before(to) - piece.height_before(x)
    shortfall = i128(x - from + min(piece.right, to) - from) * height
    steps.push(Step { y, x: from, height, shortfall })
    x = to
  }

  if piece.right >= end {
    steps.push(Step { y, x: end, height: piece.height - piece.height_before(end), shortfall: 0 })
  }
}

fn Piece.height_before(self, x: Position) -> Position {
  if x <= @left { return 0 }
  if x >= @right { return @height }
  Int(i128(@height) * (x - @left) / (@right - @left))
}

// The boxes of one row that begin from x = `from` to before `to`. Each is covered to `height`,
// apart from the first one's shortfall.
type Strip { y: Position, from: Position, to: Int, height: Position, shortfall: Area }
  where 0 <= y < max_position and 0 <= from

// No box is larger than this.
type Area = i128 where -(1 << 121) <= it <= 1 << 121

// Each row's heights add up to 0, so one running total serves for all of them.
fn to_strips(take steps: List<Step>) -> List<Strip>? {
  steps.sort_by(step => (step.y, step.x))

  var strips = List<Strip>(), height: i128 = 0, shortfall: i128 = 0
  for i, step in steps {
    height += step.height
    shortfall = try shortfall.checked_add(step.shortfall)

    // With no height, the boxes after the first are outside the district, and may be very many.
    var to = step.x + 1
    if steps.get(i + 1) is some(next) and next.y == step.y {
      if next.x == step.x { continue }
      if height > 0 { to = next.x }
    }

    strips.push(Strip {
      y: step.y,
      from: step.x,
      to,
      height: try Position.of(height),
      shortfall: try Area.of(shortfall),
    })

    shortfall = 0
  }

  strips
}

fn Overlay.add_patches(self, edit patches: List<Patch>, plot: Plot, strip: Strip, down: Interval) {
  var x = max(strip.from, @x.home_wall(plot.column))
  end = min(strip.to, @x.home_wall(plot.column + 1))
  (least_width, least_height) = (@x.least_thickness(x), @y.least_thickness(strip.y))
  while x < end {
    across = @x.interval_at(x)
    shortfall = if x == strip.from { strip.shortfall } else { 0 }
    area = 2 * i128(across.length()) * strip.height - shortfall
    if area > 0 {
      least_area = 2.0 * max(least_width * F64(down.length()), least_height * F64(across.length()))
      patches.push(Patch { cell: cell_of(down, across), area, is_faint: F64(area) < least_area })
    }

    x = across.to
  }
}
