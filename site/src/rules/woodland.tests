import ./stage { bare_woodland, spot }

test "water blocks the way but not the view, and a ford blocks neither" {
  wood = bare_woodland(river_north: 10.0)
  expect not wood.ground.is_open(cell_at(spot(0.0, 10.0)))
  expect wood.is_visible(spot(0.0, 0.0), spot(0.0, 20.0))
  crossing =
    ground.beeline(wood.river.place_at(40.0, aside: -8.0), wood.river.place_at(40.0, aside: 8.0))
  expect wood.ground.can_walk(crossing)
}

test "every kind of obstacle blocks both the way and the view" (kind: Kind) {
  wood = bare_woodland(obstacles: [Obstacle { kind, place: spot(0.0, 10.0) }])
  expect not wood.ground.is_open(cell_at(spot(0.0, 10.0)))
  expect not wood.is_visible(spot(0.0, 0.0), spot(0.0, 20.0))
  expect wood.is_visible(spot(0.0, 0.0), spot(6.0, 20.0))
}
