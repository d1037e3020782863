import ./stage { bare_woodland, facing_north, spot }

test "water blocks the way but not the view, and a ford blocks neither" {
  wood = bare_woodland(river_north: 10.0)
  expect not wood.ground.is_open(cell_at(spot(0.0, 10.0)))
  expect wood.is_visible(spot(0.0, 0.0), spot(0.0, 20.0))
  crossing =
    ground.beeline(wood.river.place_at(40.0, aside: -8.0), wood.river.place_at(40.0, aside: 8.0))
  expect wood.ground.can_walk(crossing)
}

test "every kind of obstacle blocks both the way and the view" (kind: Kind) {
  wood = bare_woodland(obstacles: [Obstacle { kind, place: spot(0.0, 10.0) }])
  expect not wood.ground.is_open(cell_at(spot(0.0, 10.0)))
  expect not wood.is_visible(spot(0.0, 0.0), spot(0.0, 20.0))
  expect wood.is_visible(spot(0.0, 0.0), spot(6.0, 20.0))
}

test "an animal shows only if it's ahead and at a distance where she can make it out" {
  zebra = Animal { species: :zebra, home: spot(0.0, 20.0) }
  wood = bare_woodland(animals: [zebra])
  expect wood.shows(facing_north(0.0, 0.0), zebra, 0.0)
  expect not wood.shows(facing_north(0.0, -17.0), zebra, 0.0)
  expect not wood.shows(facing_north(0.0, 16.5), zebra, 0.0)
  expect not wood.shows(facing_north(0.0, 30.0), zebra, 0.0)
  expect not wood.shows(facing_north(10.0, 0.0), zebra, 0.0)
}

test "an animal doesn't show through a thicket or an elephant" {
  zebra = Animal { species: :zebra, home: spot(0.0, 20.0) }
  thicket = Obstacle { kind: :thicket, place: spot(0.0, 10.0) }
  elephant = Animal { species: :elephant, home: spot(0.0, 10.0) }
  pose = facing_north(0.0, 0.0)
  expect not bare_woodland(obstacles: [thicket], animals: [zebra]).shows(pose, zebra, 0.0)
  expect not bare_woodland(animals: [zebra, elephant]).shows(pose, zebra, 0.0)
}
