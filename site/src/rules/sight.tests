type Nearby = Int where 0 <= it <= 20

test "a circle hides what's behind it, and not what's beside it or in front" {
  bush = Circle(Vector { x: 10.0, y: 10.0 }, 1.0)
  eye = Point { x: 0, y: 1000 }
  expect bush.hides(eye, Point { x: 2000, y: 1000 })
  expect bush.hides(eye, Point { x: 2000, y: 1200 })
  expect not bush.hides(eye, Point { x: 2000, y: 1202 })
  expect not bush.hides(eye, Point { x: 899, y: 1000 })
  expect not bush.hides(Point { x: 1101, y: 1000 }, Point { x: 2000, y: 1000 })
}

test "a target is hidden only if the sight line comes up to the circle" (
  ends: (Nearby, Nearby, Nearby, Nearby),
  radius: Nearby,
) {
  center = Vector { x: 10.0, y: 10.0 }
  eye = Vector { x: F64(ends.0), y: F64(ends.1) }
  target = Vector { x: F64(ends.2), y: F64(ends.3) }
  if Circle(center, F64(radius) / 4.0).hides(point_at(eye), point_at(target)) {
    line = List.filled_by(1001, i => eye.toward(target, F64(i) / 1000.0))
    expect line.any(place => place.distance_to(center) <= F64(radius) / 4.0 + 0.02)
  }
}

test "only what she faces is ahead of her" {
  pose = Pose { place: Vector {}, heading: 1.0 }
  for bearing in [0.6, 1.0, 1.4] { expect is_ahead(pose, vector.along(bearing) * 9.0) }
  for bearing in [0.55, 1.45, 4.14] { expect not is_ahead(pose, vector.along(bearing) * 9.0) }
}
