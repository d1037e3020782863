// Helpers for setting a scene by hand, in the middle of a woodland that's otherwise bare.
import ./camera { Screen }
import ./growth
import ./harvest { NestSize }
import ./outing { Chore, Outing }
import ./quest { Quest }
import ./river { River }
import ./sight
import ./vector { Pose, Vector }
import ./walker { Intent }
import ./wildlife { Animal, Species }
import ./woodland { Nest, Obstacle, Perch, Woodland }

pub const desktop = Screen { width: 1280.0, height: 800.0 }
pub const phone = Screen { width: 390.0, height: 800.0 }

// The place that's so many meters east and north of the woodland's center.
pub fn spot(east: F64, north: F64) -> Vector { woodland.center + Vector { x: east, y: -north } }

pub fn facing_north(east: F64, north: F64) -> Pose {
  Pose { place: spot(east, north), heading: 0.0 }
}

// The river runs east through `spot(0, river_north)`, and has a ford 40 meters to each side.
// The bird's nest is due north.
pub fn bare_woodland(
  obstacles: [Obstacle] = [],
  take animals: List<Animal> = [],
  other_nests: [Nest] = [],
  river_north: F64 = 500.0,
) -> Woodland {
  water = River {
    middle: spot(0.0, river_north),
    downstream: Vector { x: 1.0 },
    phase: 0.0,
    fords: [-40.0, 40.0],
  }

  tree = spot(0.0, 134.0)
  nest = Nest { tree, perch: Perch { place: spot(0.0, 130.0), support: :branch(tree) } }
  Woodland(water, [nest] + other_nests, obstacles, animals)
}

// She starts at `spot(0, 0)`.
pub fn quest_north(take wood: Woodland) -> Quest {
  Quest(wood, spot(0.0, 0.0)) else panic("the stage has no way to its nest")
}

// What a trusting player does: turn to the bird, and walk straight at it.
pub fn following(trip: Outing) -> Intent {
  target = if trip.guide.is_at_nest(trip.plan) {
    trip.plan.nest.tree
  } else {
    trip.guide.pick.perch.place
  }

  turn = trip.her.pose.turn_to(target)
  Intent { walk: if turn.abs() < 0.4 { 1.0 } else { 0.0 }, turn: turn * 4.0 }
}

pub fn follow_to_nest(edit trip: Outing, screen: Screen = phone) {
  deadline = trip.seconds + 300.0
  while not trip.is_nest_found and trip.seconds < deadline {
    trip.advance(following(trip), screen, 0.05)
  }
}

// She follows the bird to the nest, and every 10 seconds looks slowly round through binoculars.
pub fn scanning_outing(number: Int) -> Outing {
  var trip = Outing(growth.grow(number))
  while not trip.is_nest_found and trip.seconds < 900.0 {
    trip.toggle_binoculars()
    for _ in 0..252 { trip.advance(Intent { turn: 0.5 }, phone, 0.1) }
    if trip.her.pose.has_binoculars_up() { trip.toggle_binoculars() }
    for _ in 0..200 {
      if not trip.is_nest_found { trip.advance(following(trip), phone, 0.05) }
    }
  }

  expect trip.is_nest_found
  trip
}

pub fn stand(edit trip: Outing, seconds: F64) {
  for _ in 0..(seconds * 20.0).round().to_int_clamped() { trip.advance(Intent {}, desktop, 0.05) }
}

pub fn animal_in(trip: Outing, species: Species) -> Animal {
  trip.plan.wood.animals.first_where(animal => animal.species == species) else panic("it has none")
}

// Whether a place is in front of her, and not behind an obstacle.
pub fn is_in_sight(trip: Outing, place: Vector) -> Bool {
  sight.is_ahead(trip.her.pose, place) and trip.plan.wood.is_visible(trip.her.pose.place, place)
}

// She walks straight ahead or straight back, slowly enough to stop at this distance from a place.
pub fn walk_until(edit trip: Outing, place: Vector, meters: F64) {
  facing = if trip.her.pose.turn_to(place).abs() < 1.5 { 1.0 } else { -1.0 }
  for _ in 0..2000 {
    gap = trip.her.pose.place.distance_to(place) - meters
    if gap.abs() < 0.02 { return }
    trip.advance(Intent { walk: (gap * 0.7).clamp(-1.0, 1.0) * facing }, desktop, 0.05)
  }

  panic("she never got there")
}

// She has followed the bird to the bees, and has turned to face them.
pub fn at_the_find(number: Int = 4242, combs: NestSize = 4) -> Outing {
  var trip = Outing(growth.grow(number), combs: combs)
  follow_to_nest(edit trip, screen: desktop)
  expect trip.is_nest_found
  stand(edit trip, 1.0)
  trip
}

pub fn at_the_nest(number: Int = 4242, combs: NestSize = 4) -> Outing {
  var trip = at_the_find(number: number, combs: combs)
  tree = trip.plan.nest.tree
  walk_until(edit trip, tree, 4.8)
  stand(edit trip, 1.0)
  trip
}

pub fn expect_nothing_to_do(trip: Outing) {
  for chore in Chore.all {
    var tried = copy trip
    tried.do(chore, desktop)
    expect not trip.can_do(chore, desktop) and tried.haul == trip.haul
  }
}

// She has cut two combs, and the bees have just stung her for starting on a third.
pub fn with_two_combs(number: Int = 4242) -> Outing {
  var trip = at_the_nest(number: number)
  trip.do(:puff, desktop)
  for _ in 0..3 {
    trip.do(:cut, desktop)
    stand(edit trip, 3.0)
  }

  trip
}

// She backs away until the bird has landed on the wax.
pub fn lure(edit trip: Outing, wax: Vector) {
  for _ in 0..400 {
    if trip.guide.errand == :feeding and trip.guide.is_perched() { return }
    gap = trip.her.pose.place.distance_to(wax) - 6.5
    trip.advance(Intent { walk: gap.clamp(-1.0, 0.0) }, desktop, 0.05)
  }

  panic("it never came")
}

// She leaves a comb where she stands, and waits until it has been eaten.
pub fn feed_bird(edit trip: Outing) {
  trip.do(:leave_wax, desktop)
  wax = trip.her.pose.place
  lure(edit trip, wax)
  stand(edit trip, 6.0)
}
