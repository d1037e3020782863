import ../rules/vector { Vector }

// An upright rectangle on a canvas. `half` is half its width and half its height.
pub data Area { middle: Vector, half: Vector = Vector {} }

// The smallest area that holds these points, of which there has to be at least one.
pub fn around(points: [Vector]) -> Area {
  var low = points[0], high = points[0]
  for point in points {
    low = Vector { x: min(low.x, point.x), y: min(low.y, point.y) }
    high = Vector { x: max(high.x, point.x), y: max(high.y, point.y) }
  }

  Area { middle: low.toward(high, 0.5), half: (high - low) / 2.0 }
}

// How far apart two areas are, across or down, whichever is more. It's negative if they overlap.
pub fn Area.gap_to(self, other: Area) -> F64 {
  (offset, reach) = (other.middle - @middle, @half + other.half)
  max(offset.x.abs() - reach.x, offset.y.abs() - reach.y)
}

expect around([Vector { x: 4.0 }, Vector { y: 2.0 }]).gap_to(Area { middle: Vector { x: 7.0 } })
  == 3.0

expect around([Vector { x: 4.0 }, Vector { y: 2.0 }])
    .gap_to(Area { middle: Vector { x: 3.5, y: 1.0 } })
  == -0.5
