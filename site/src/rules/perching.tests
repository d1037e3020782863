import random
import ./growth
import ./stage { bare_woodland, quest_north, spot }
import ./woodland { Obstacle, Woodland }

fn choice_among(take wood: Woodland, places: [Vector]) -> Vector? {
  wood.perches = places.map(place => Perch { place, support: :sapling })
  choose(quest_north(wood), spot(0.0, 0.0), 26.0)?.place
}

test "it takes the furthest perch within reach, and not one behind her" {
  places = [spot(0.0, -25.0), spot(1.0, 10.0), spot(0.0, 20.0), spot(0.0, 30.0)]
  expect choice_among(bare_woodland(), places) == spot(0.0, 20.0)
}

test "it passes over a perch that's behind a thicket" {
  wood = bare_woodland(obstacles: [Obstacle { kind: :thicket, place: spot(0.0, 15.0) }])
  expect choice_among(wood, [spot(0.0, 24.0), spot(4.0, 14.0)]) == spot(4.0, 14.0)
}

test "it leads her toward a ford, and not to a perch that she can see across the water" {
  wood = bare_woodland(river_north: 10.0)
  expect wood.is_visible(spot(0.0, 0.0), spot(0.0, 20.0))
  expect choice_among(wood, [spot(0.0, 20.0), spot(-14.0, 10.0)]) == spot(-14.0, 10.0)
}

test "with nothing better, it clings to a grass stem" {
  perch = choose(quest_north(bare_woodland()), spot(0.0, 0.0), 20.0) else panic("it found none")
  expect perch.support == :grass and perch.place.distance_to(spot(0.0, 19.0)) < 1.0
}

test "wherever she gets to, there's a perch to pick" {
  number = each(1..=12)
  plan = growth.grow(number)
  var rng = random.new(number)
  for _ in 0..1500 {
    her = Vector { x: rng.float(), y: rng.float() } * F64(ground.width)
    if plan.length_from(her) is not none { expect choose_at_hand(plan, her, 9.0) is not none }
  }
}

test "it takes the nest's branch from close by, but not while she's standing under it" {
  plan = growth.grow(15)
  branch = plan.nest.perch
  aside = choose_at_hand(plan, branch.place + Vector { x: 0.4 }, 9.0) else panic("it found none")
  expect aside.place.distance_to(branch.place) > 2.0
  expect choose_at_hand(plan, branch.place.toward(plan.nest.tree, -0.25), 9.0) == branch
}

test "wherever she is when the bird leaves the wax, there's a perch off the ground to pick" {
  number = each(1..=12)
  plan = growth.grow(number)
  var rng = random.new(number)
  for _ in 0..400 {
    her = plan.nest.tree + vector.along(6.3 * rng.float()) * (40.0 * rng.float())
    if plan.length_from(her) is none { continue }
    perch = choose_refuge(plan, her, plan.nest.perch.place, 9.0) else panic("it found none")
    expect perch.height > 1.0
  }
}
