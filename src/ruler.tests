import ./frame { max_cells }

const hectares = Axis { origin: 0.0, step: 100.0, count: 2 }

fn intervals_of(homes: Axis, values: Axis) -> List<Interval> {
  ruler = Ruler { homes, values, ticks: ticks_for(homes, values) }
  var intervals = List<Interval>(), position = 0
  while position < ruler.home_wall(homes.count) {
    interval = ruler.interval_at(position)
    expect interval.from == position and ruler.interval_at(interval.to - 1) == interval
    intervals.push(interval)
    position = interval.to
  }

  intervals
}

// Lists where each interval ends, in meters, and the values' cell.
fn across_hectares(origin: F64, step: F64, count: Extent) -> List<(F64, Index?)> {
  values = Axis { origin, step, count }
  meter = ticks_for(hectares, values) * side / 100
  intervals_of(hectares, values).map(interval => (F64(interval.to) / F64(meter), interval.value))
}

test "values may be finer, coarser, shifted or run the other way" {
  expect across_hectares(0.0, 50.0, 3) == [(50.0, 0), (100.0, 1), (150.0, 2), (200.0, none)]
  expect across_hectares(-850.0, 1000.0, 5) == [(100.0, 0), (150.0, 0), (200.0, 1)]
  expect across_hectares(130.0, -40.0, 3)
    == [(10.0, none), (50.0, 2), (90.0, 1), (100.0, 0), (130.0, 0), (200.0, none)]
}

test "walls may be beyond the ruler, or beyond any float" {
  expect across_hectares(-1e300, 2e300, max_cells) == [(100.0, 0), (200.0, 0)]
  expect across_hectares(1e300, each(1e300, -1.0), max_cells) == [(100.0, none), (200.0, none)]
}

test "thirds of a cell are exact" {
  homes = Axis { origin: 155_000.0, step: 30.0, count: 2 }
  lengths = intervals_of(homes, Axis { ..homes, step: 20.0 }).map(interval => interval.length())
  expect lengths == [12 * side, 6 * side, 6 * side, 12 * side]
}

test "walls that only rounding keeps apart are one wall" {
  homes = Axis { origin: 5_804_100.3, step: -0.15, count: 100 }
  values = Axis { origin: 5_804_000.1, step: 0.05, count: 10_000 }
  expect intervals_of(homes, values).map(interval => interval.length())
    == List.filled(300, 9 * side)
}

test "ground has to be 10^-8 of the smaller cell thick, or more where floats are coarse" {
  ruler = Ruler { homes: hectares, values: Axis { ..hectares, step: 10.0 }, ticks: 10 }
  expect ruler.least_thickness(0) == 10.0

  fine = Axis { origin: 5_804_100.0, step: 0.05, count: 9 }
  expect 100.0 < Ruler { homes: fine, values: fine, ticks: 1 }.least_thickness(0) < 110.0
}
