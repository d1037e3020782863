// The binoculars, in a whole outing.
import ./growth
import ./outing { Chore, Outing, set_down }
import ./quest { Quest }
import ./sighting { Sighting }
import ./stage { bare_woodland, desktop, phone, spot, stand }
import ./vector { Pose }
import ./walker { Intent, Walker }
import ./wildlife { Species }

fn steer(edit trip: Outing, intent: Intent, seconds: Int) {
  for _ in 0..20 * seconds { trip.advance(intent, desktop, 0.05) }
}

// How many degrees she turns in 3 seconds, once she has come to rest.
fn degrees_turned(take trip: Outing) -> F64 {
  before = trip.her.pose.heading
  steer(edit trip, Intent { turn: 1.0 }, 3)
  stand(edit trip, 1.0)
  (trip.her.pose.heading - before).to_degrees().floor_mod(360.0)
}

test "raising them stops her in mid-stride, and she can't walk until they're down" {
  var trip = Outing(growth.grow(4242))
  steer(edit trip, Intent { walk: 1.0 }, 1)
  before = trip.her
  trip.toggle_binoculars()
  for walk in [1.0, -1.0] {
    steer(edit trip, Intent { walk }, 3)
    expect trip.her.pose.place == before.pose.place
      and trip.her.meters_walked == before.meters_walked
  }

  trip.toggle_binoculars()
  stand(edit trip, 1.0)
  expect trip.her.pose == before.pose
  steer(edit trip, Intent { walk: 1.0 }, 1)
  expect trip.her.pose.place.distance_to(before.pose.place).is_near(2.6, 0.1)
}

test "she turns at a third of her usual speed, from the moment that they're up" {
  var trip = Outing(growth.grow(4242))
  expect degrees_turned(trip).is_near(258.0, 0.5)
  steer(edit trip, Intent { turn: 1.0 }, 1)
  trip.toggle_binoculars()
  expect degrees_turned(trip).is_near(86.0, 0.5)
}

test "she can't raise them during a cut, and can do no chore until they're down" {
  var trip = stage.at_the_nest()
  for chore in [Chore.puff, Chore.cut] { trip.do(chore, desktop) }
  stand(edit trip, 2.95)
  trip.toggle_binoculars()
  expect not trip.can_use_binoculars() and not trip.her.pose.has_binoculars_up()
  stand(edit trip, 0.05)
  trip.toggle_binoculars()
  expect trip.haul.in_bag == 1 and trip.her.pose.has_binoculars_up()

  // On a phone, the nest is still in the picture through them.
  expect outing.is_in_position(trip.plan, trip.her.pose, phone)
  expect not Chore.all.any(chore => trip.can_do(chore, phone))
  stage.expect_nothing_to_do(trip)
  trip.toggle_binoculars()
  expect Chore.all.all(chore => trip.can_do(chore, desktop))
}

test "time goes on while they're up, so a call is answered and a meal is finished" {
  var walk = Outing(growth.grow(15))
  steer(edit walk, Intent { walk: 1.0 }, 2)
  walk.toggle_binoculars()
  walk.call_bird()
  stand(edit walk, 3.0)
  expect walk.guide.times_doubled_back == 1

  var meal = stage.with_two_combs()
  meal.do(:leave_wax, desktop)
  wax = meal.her.pose.place
  stage.lure(edit meal, wax)
  meal.toggle_binoculars()
  stand(edit meal, 4.0)
  expect meal.haul.meals == [wax] and meal.her.pose.has_binoculars_up()
}

// She stays where she sets out, and turns until an animal is in the middle of the picture.
fn facing(number: Int, species: Species) -> Outing {
  var trip = Outing(growth.grow(number))
  animal = stage.animal_in(trip, species)
  for _ in 0..40 {
    turn = trip.her.pose.turn_to(animal.place_at(trip.seconds))
    trip.advance(Intent { turn: turn * 2.0 }, desktop, 0.05)
  }

  trip
}

fn entry_for(trip: Outing, species: Species) -> Sighting? {
  trip.notes.sightings.first_where(seen => seen.animal.species == species)
}

test "an animal that's too far off for her eyes is noted through them, at its true distance" {
  (number, species, meters) = each((20, Species.warthog, 37.0), (7, Species.badger, 25.0))
  var trip = facing(number, species)
  stand(edit trip, 5.0)
  expect entry_for(trip, species) is none
  trip.toggle_binoculars()
  stand(edit trip, 1.0)
  trip.toggle_binoculars()
  seen = entry_for(trip, species) else panic("it wasn't noted")
  expect seen.pose.has_binoculars_up() and seen.distance().is_near(meters, 1.5)
}

test "one that's in the open beyond twice its usual distance isn't noted" {
  var trip = facing(28, :hornbill)
  hornbill = stage.animal_in(trip, :hornbill)

  // It ambles up to 1.2 m from its home, so it never comes within 48.
  expect trip.her.pose.place.distance_to(hornbill.home).is_near(51.0, 0.5)
  trip.toggle_binoculars()
  stand(edit trip, 10.0)
  expect stage.is_in_sight(trip, hornbill.place_at(trip.seconds))
  expect entry_for(trip, :hornbill) is none
}

test "an entry is through binoculars just if they were up, even for an animal that's in plain sight" {
  is_up = each(false, true)
  var trip = Outing(growth.grow(15))
  if is_up { trip.toggle_binoculars() }
  impala = stage.animal_in(trip, :impala)
  for _ in 0..100 {
    trip.advance(Intent { turn: trip.her.pose.turn_to(impala.home) * 4.0 }, desktop, 0.05)
  }

  expect entry_for(trip, :impala)?.pose.has_binoculars_up() == is_up
}

// Through binoculars a desktop's picture takes in 17 degrees to each side, and the nest is above it
// from nearer than about 6 m.
test "binoculars show bees from no further off, and only in their picture, and the find lowers them" {
  (meters, heading, is_found) = each(
    (8.4, 0.0, true),
    (8.4, 0.25, true),
    (8.6, 0.0, false),
    (8.4, 0.4, false),
    (5.5, 0.0, false),
  )
  plan = Quest(bare_woodland(), spot(0.0, 134.0 - meters)) else panic("it has no way")
  var trip = Outing(plan)
  set_down(edit trip, Walker { pose: Pose { place: plan.start, heading } })
  trip.toggle_binoculars()
  stand(edit trip, 1.0)
  expect trip.is_nest_found == is_found and trip.her.pose.has_binoculars_up() == not is_found
}

test "raising them ends her turn toward the bees" {
  var trip = Outing(growth.grow(46))
  stage.follow_to_nest(edit trip, screen: desktop)
  expect trip.is_nest_found
  heading = trip.her.pose.heading
  trip.toggle_binoculars()
  stand(edit trip, 1.0)
  expect trip.her.pose.heading == heading and trip.her.pose.has_binoculars_up()
}
