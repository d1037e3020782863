import random
import ./growth
import ./stage { bare_woodland, desktop, follow_to_nest, following, phone, quest_north, spot }

// Puts her somewhere that she didn't walk to. Only this file can write an outing's fields, so other
// tests import this from ./outing.
pub fn set_down(edit trip: Outing, take her: Walker) {
  trip.her_path.push(her.pose.place)
  trip.her = her
}

// The same, but she keeps her heading and all else.
pub fn move_her(edit trip: Outing, place: Vector) {
  set_down(edit trip, Walker { ..trip.her, pose: Pose { ..trip.her.pose, place } })
}

test "someone who just follows the bird finds the nest, with the bird beside it" {
  var trip = Outing(growth.grow(each(1..=60)))
  follow_to_nest(edit trip)
  expect trip.is_nest_found and trip.seconds < 180.0
  expect trip.guide.place().distance_to(trip.plan.nest.tree) < 10.0
  expect trip.notes.sightings.size >= 2
}

test "the bird brings her to the same nest however she has wandered" {
  number = each(101..=130)
  var trip = Outing(growth.grow(number)), rng = random.new(number)
  tree = trip.plan.nest.tree
  for _ in 0..60 {
    whim = Intent { walk: rng.float() * 3.0 - 0.5, turn: rng.normal() * 0.25 }
    for _ in 0..50 { trip.advance(whim, phone, 0.05) }
    if rng.chance(0.1) { trip.call_bird() }
    expect trip.is_nest_found or trip.her.pose.place.distance_to(trip.guide.place()) < 40.0
  }

  follow_to_nest(edit trip)
  expect trip.is_nest_found and trip.her_path.any(place => place.distance_to(tree) < 10.0)
}

// She walks all the time, and steers straight at the bird.
fn hurry_to_nest(number: Int, screen: Screen) -> Outing {
  var trip = Outing(growth.grow(number))
  while not trip.is_nest_found and trip.seconds < 300.0 {
    turn = trip.her.pose.turn_to(trip.guide.place())
    trip.advance(Intent { walk: 1.0, turn: turn * 4.0 }, screen, 0.05)
  }

  trip
}

test "she finds bees at the side of the picture as she comes in range, and turns to face them" {
  screen = each(desktop, phone)
  var trip = hurry_to_nest(each(46, 4242), screen)
  tree = trip.plan.nest.tree
  expect 8.0 <= trip.her.pose.place.distance_to(tree) <= 8.5
  for _ in 0..20 { trip.advance(Intent {}, screen, 0.05) }
  expect trip.her.pose.turn_to(tree).abs().to_degrees() < 3.0
}

// She's set down near the nest of a bare woodland, facing anywhere and on the move, in a window of
// any shape up to eight times as wide as it's high.
fn dropped_near_nest(plan: Quest, edit rng: random.Rng) -> (Outing, Screen) {
  var trip = Outing(plan)
  place = plan.nest.tree + vector.along(2.0 + 2.3 * rng.float()) * (4.3 + 5.0 * rng.float())
  heading = (plan.nest.tree - place).bearing() + 3.2 * (rng.float() - 0.5)
  spin = 3.0 * rng.float() - 1.5
  set_down(edit trip, Walker { pose: Pose { place, heading }, speed: 2.8, spin })
  (trip, Screen { width: 320.0 + 2240.0 * rng.float(), height: 320.0 + 700.0 * rng.float() })
}

test "the bees are found just when they're near and on the screen, and she then turns to them" {
  set_time_limit(120s)
  plan = quest_north(bare_woodland())
  var rng = random.new(each(1..=4)), finds = 0
  for _ in 0..100 {
    (dropped, screen) = dropped_near_nest(plan, edit rng)
    var trip = copy dropped
    trip.advance(Intent {}, screen, 0.02)

    // The nest is 1.3 m above her eyes, and 57% of the screen is above the horizon.
    (aside, distance) =
      (trip.her.pose.turn_to(plan.nest.tree), trip.her.pose.place.distance_to(plan.nest.tree))
    focal = screen.camera(trip.her.pose).focal
    is_on_screen = aside.abs() < (screen.width / 2.0 / focal).atan()
      and 1.3 * focal < 0.57 * screen.height * distance * aside.cos()
    expect trip.is_nest_found == (distance <= 8.5 and is_on_screen)
    if not trip.is_nest_found { continue }
    finds += 1

    // She never turns by more than a twentieth of a radian in a sixtieth of a second.
    for _ in 0..60 {
      ahead = vector.along(trip.her.pose.heading)
      trip.advance(Intent {}, screen, 1.0 / 60.0)
      expect ahead.distance_to(vector.along(trip.her.pose.heading)) < 0.05
    }

    expect trip.her.pose.turn_to(plan.nest.tree).abs().to_degrees() < 0.1
  }

  expect 20 < finds < 80
}

test "bees that are behind a trunk aren't found" {
  (trunk_east, is_found) = each((0.0, false), (2.0, true))
  trunk = woodland.Obstacle { kind: :msasa, place: spot(trunk_east, 128.0) }
  plan = Quest(bare_woodland(obstacles: [trunk]), spot(0.0, 126.0)) else panic("it has no way")
  var trip = Outing(plan)
  trip.her.pose.heading = 0.0
  trip.advance(Intent {}, desktop, 0.05)
  expect trip.is_nest_found == is_found
}

test "other bees don't end the search" {
  other = Nest { tree: spot(0.0, 7.0), perch: woodland.Perch { place: spot(4.0, 7.0) } }
  var trip = Outing(quest_north(bare_woodland(other_nests: [other])))
  for _ in 0..20 {
    trip.advance(Intent { turn: trip.her.pose.turn_to(other.tree) * 4.0 }, phone, 0.05)
  }

  expect trip.sees_bees_at(other, phone) and not trip.is_nest_found
}

test "each path runs without a gap from where its owner began to where they are" {
  var trip = Outing(quest_north(bare_woodland()))
  follow_to_nest(edit trip)
  (path, first, last) = each(
    (trip.her_path, spot(0.0, 0.0), trip.her.pose.place),
    (trip.bird_path, spot(0.0, 8.55), trip.guide.place()),
  )
  expect path[0] == first and path[path.size - 1].distance_to(last) < 0.75
  for i in 1..path.size { expect path[i - 1].distance_to(path[i]) < 1.5 }
}

// Water is judged at the middle of each cell, so she may get her feet wet at the very edge.
test "she's led over the river at a ford, and is never a meter into the water" {
  var trip = Outing(growth.grow(each(1..=30)))
  follow_to_nest(edit trip)
  (water, path) = (trip.plan.wood.river, trip.her_path)
  expect water.lies_between(path[0], path[path.size - 1])
  for i in 1..path.size {
    around = List.filled_by(16, turn => path[i] + vector.along(F64(turn) * 0.4))
    expect not around.all(place => water.is_wet(place))
    if water.lies_between(path[i - 1], path[i]) {
      expect water.fords.any(ford => water.place_at(ford).distance_to(path[i]) < 5.0)
    }
  }
}

// She follows the bird by fits and starts for five minutes, and tries every chore.
fn summary_of_ramble(number: Int, screen: Screen) -> Text {
  var trip = Outing(growth.grow(number)), rng = random.new(number)
  for _ in 0..300 {
    whim = Intent { walk: rng.float() * 3.0 - 1.0, turn: rng.normal() }
    is_idle = rng.chance(0.3)
    for _ in 0..20 {
      trip.advance(if is_idle { whim } else { following(trip) }, screen, 0.05)
    }

    if rng.chance(0.02) { trip.call_bird() }
    trip.do(Chore.all[rng.below(3)], screen)
  }

  (place, haul) = (trip.her.pose.place, trip.haul)
  noted = trip.notes.sightings.map(seen => "{seen.animal.species.name} {seen.seconds.to_fixed(2)}")
  "{trip.her.meters_walked.to_fixed(2)} m to {place.x.to_fixed(2)},{place.y.to_fixed(2)}; "
    + "{trip.perches.size} perches, {trip.guide.times_doubled_back} returns; "
    + "{haul.in_nest} combs left, {haul.stings.size} stings; {noted.join(", ")}"
}

// These answers were recorded before she had binoculars.
test "three long outings without binoculars go exactly as they were recorded" {
  expect summary_of_ramble(7, phone)
    == "502.48 m to 39.10,157.70; 28 perches, 2 returns; 4 combs left, 3 stings; sable 35.70, "
      + "warthog 62.85, baboon 75.15, zebra 103.85, giraffe 104.85, impala 128.75, elephant 132.35"
  expect summary_of_ramble(20, desktop)
    == "496.34 m to 38.82,160.24; 24 perches, 2 returns; 4 combs left, 3 stings; warthog 9.15, "
      + "kudu 39.70, hornbill 46.65, sable 101.30, baboon 121.80, elephant 131.20, giraffe 289.35"
  expect summary_of_ramble(4242, desktop)
    == "507.04 m to 42.80,114.90; 33 perches, 5 returns; 2 combs left, 3 stings; zebra 34.00, "
      + "badger 55.45, hornbill 66.55, kudu 83.10, warthog 109.10"
}
