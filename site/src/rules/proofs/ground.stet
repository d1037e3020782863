part of ground

// Whether a circle has been blocked out of the cells that come before `next`, row by row.
spec fn is_blocked_up_to(
  next: Cell,
  before: Ground,
  after: Ground,
  center: Vector,
  radius: F64,
) -> Bool {
  every cell: Cell {
    is_done = cell.y < next.y or (cell.y == next.y and cell.x < next.x)
    after.is_open(cell)
      == (before.is_open(cell) and not (is_done and reaches_into(center, radius, cell)))
  }
}

// Every place in a cell is outside a circle, if a somewhat wider one doesn't reach into that cell.
pub proof fn stays_outside(center: Vector, radius: F64, wider: F64, place: Vector) {
  require is_near_grid(center) and is_near_grid(place)
  require 0.0 <= radius <= 1000.0 and radius + 0.01 <= wider <= 2000.0
  require cell_at(place).is_on_grid() and not reaches_into(center, wider, cell_at(place))
  claim center.distance_to(place) > radius

  nearest_is_no_further(center.x, place.x)
  nearest_is_no_further(center.y, place.y)
  is_far_if_outside(center.x, radius, wider, place.x)
  is_far_if_outside(center.y, radius, wider, place.y)
  nearest = Vector {
    x: nearest_in_column(center.x, place.x),
    y: nearest_in_column(center.y, place.y),
  }

  if center.distance_to(nearest) <= wider {
    // The cell is outside the bounding box, so the place is far enough off along one axis.
    is_long_if_a_part_is(place - center, radius)
  } else {
    is_long_if_a_shorter_is(nearest - center, place - center, radius, wider)
  }
}

spec fn column(x: F64) -> Int { x.floor().to_int_clamped(low: -1, high: width) }

spec fn nearest_in_column(middle: F64, x: F64) -> F64 {
  middle.clamp(F64(column(x)), F64(column(x) + 1))
}

proof fn nearest_is_no_further(middle: F64, x: F64) {
  require middle.abs() <= 1000.0 and x.abs() <= 1000.0 and 0 <= column(x) < width
  claim (nearest_in_column(middle, x) - middle).abs() <= (x - middle).abs() + 1e-10
  claim (x - middle).abs() <= 3000.0

  prove F64(column(x)) <= x <= F64(column(x) + 1) + 1e-11
}

proof fn is_far_if_outside(middle: F64, radius: F64, wider: F64, x: F64) {
  require middle.abs() <= 1000.0 and x.abs() <= 1000.0
  require 0.0 <= radius <= 1000.0 and radius + 0.01 <= wider <= 2000.0
  claim column(middle - wider) <= column(x) <= column(middle + wider)
    or (x - middle).abs() >= radius + 0.005

  prove if x <= middle - wider or middle + wider <= x { (x - middle).abs() >= radius + 0.005 }

  columns_keep_order(middle - wider, x)
  columns_keep_order(x, middle + wider)
}

proof fn columns_keep_order(a: F64, b: F64) {
  require a.abs() <= 4000.0 and b.abs() <= 4000.0
  claim if column(b) < column(a) { b <= a }

  prove if column(a) >= 0 { F64(column(a)) <= a }
}

proof fn is_long_if_a_part_is(offset: Vector, radius: F64) {
  require offset.x.abs() <= 3000.0 and offset.y.abs() <= 3000.0 and 0.0 <= radius <= 1000.0
  require offset.x.abs() >= radius + 0.005 or offset.y.abs() >= radius + 0.005
  claim offset.length() > radius
}

proof fn is_long_if_a_shorter_is(short: Vector, long: Vector, radius: F64, wider: F64) {
  require long.x.abs() <= 3000.0 and long.y.abs() <= 3000.0
  require short.x.abs() <= long.x.abs() + 1e-10 and short.y.abs() <= long.y.abs() + 1e-10
  require 0.0 <= radius <= 1000.0 and radius + 0.01 <= wider <= 2000.0
  require not (short.length() <= wider)
  claim long.length() > radius
}
