test "bearings run clockwise from north, which is up the map" {
  expect along(0.0).distance_to(Vector { y: -1.0 }) < 1e-9
  expect along(pi / 2.0).distance_to(Vector { x: 1.0 }) < 1e-9
  expect along(0.0).turned_right().distance_to(Vector { x: 1.0 }) < 1e-9
  expect along(2.0).bearing().is_near(2.0, 1e-9)
}

test "a turn goes the short way round, however often she has spun" (spins: i8) {
  pose = Pose { place: Vector {}, heading: 3.0 + F64(spins) * tau }
  expect pose.turn_to(along(3.5)).is_near(0.5, 1e-9)
  expect pose.turn_to(along(2.0)).is_near(-1.0, 1e-9)
}
