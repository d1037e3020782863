import random
import ./growth
import ./stage { bare_woodland, desktop, follow_to_nest, following, phone, quest_north, spot }
import ./wildlife

test "someone who just follows the bird finds the nest, with the bird beside it" {
  var trip = Outing(growth.grow(each(1..=60)))
  follow_to_nest(edit trip)
  expect trip.is_nest_found and trip.seconds < 180.0
  expect trip.guide.place().distance_to(trip.plan.nest.tree) < 10.0
  expect trip.notes.sightings.size >= 2
}

test "the bird brings her to the same nest however she has wandered" {
  number = each(101..=130)
  var trip = Outing(growth.grow(number)), rng = random.new(number)
  tree = trip.plan.nest.tree
  for _ in 0..60 {
    whim = Intent { walk: rng.float() * 3.0 - 0.5, turn: rng.normal() * 0.25 }
    for _ in 0..50 { trip.advance(whim, phone, 0.05) }
    if rng.chance(0.1) { trip.call_bird() }
    expect trip.is_nest_found or trip.her.pose.place.distance_to(trip.guide.place()) < 40.0
  }

  follow_to_nest(edit trip)
  expect trip.is_nest_found and trip.her_path.any(place => place.distance_to(tree) < 10.0)
}

test "the bird's hops near the nest are less than half as long as those far from it" {
  var trip = Outing(growth.grow(each(1..=30)))
  var near = List<F64>(), far = List<F64>()
  while not trip.is_nest_found and trip.seconds < 300.0 {
    before = trip.guide.pick.perch.place
    trip.advance(following(trip), phone, 0.05)
    hop = before.distance_to(trip.guide.pick.perch.place)
    remaining = before.distance_to(trip.plan.nest.tree)
    if hop > 0.0 and remaining < 25.0 { near.push(hop) }
    if hop > 0.0 and remaining > 100.0 { far.push(hop) }
  }

  expect near.sum() / F64(near.size) < far.sum() / F64(far.size) / 2.0
}

// She walks all the time, and steers straight at the bird.
fn hurry_to_nest(number: Int, screen: Screen) -> Outing {
  var trip = Outing(growth.grow(number))
  while not trip.is_nest_found and trip.seconds < 300.0 {
    turn = trip.her.pose.turn_to(trip.guide.place())
    trip.advance(Intent { walk: 1.0, turn: turn * 4.0 }, screen, 0.05)
  }

  trip
}

test "she finds bees at the side of the picture as she comes in range, and turns to face them" {
  screen = each(desktop, phone)
  var trip = hurry_to_nest(each(46, 4242), screen)
  tree = trip.plan.nest.tree
  expect 8.0 <= trip.her.pose.place.distance_to(tree) <= 8.5
  for _ in 0..20 { trip.advance(Intent {}, screen, 0.05) }
  expect trip.her.pose.turn_to(tree).abs().to_degrees() < 3.0
}

// She's set down near the nest of a bare woodland, facing anywhere and on the move, in a window of
// any shape up to eight times as wide as it's high.
fn dropped_near_nest(plan: Quest, edit rng: random.Rng) -> (Outing, Screen) {
  var trip = Outing(plan)
  place = plan.nest.tree + vector.along(2.0 + 2.3 * rng.float()) * (4.3 + 5.0 * rng.float())
  heading = (plan.nest.tree - place).bearing() + 3.2 * (rng.float() - 0.5)
  trip.her = Walker { pose: Pose { place, heading }, speed: 2.8, spin: 3.0 * rng.float() - 1.5 }
  trip.her_path.push(place)
  (trip, Screen { width: 320.0 + 2240.0 * rng.float(), height: 320.0 + 700.0 * rng.float() })
}

test "the bees are found just when they're near and on the screen, and she then turns to them" {
  set_time_limit(120s)
  plan = quest_north(bare_woodland())
  var rng = random.new(each(1..=4)), finds = 0
  for _ in 0..100 {
    (dropped, screen) = dropped_near_nest(plan, edit rng)
    var trip = copy dropped
    trip.advance(Intent {}, screen, 0.02)

    // The nest is 1.3 m above her eyes, and 57% of the screen is above the horizon.
    (aside, distance) =
      (trip.her.pose.turn_to(plan.nest.tree), trip.her.pose.place.distance_to(plan.nest.tree))
    focal = screen.camera(trip.her.pose).focal
    is_on_screen = aside.abs() < (screen.width / 2.0 / focal).atan()
      and 1.3 * focal < 0.57 * screen.height * distance * aside.cos()
    expect trip.is_nest_found == (distance <= 8.5 and is_on_screen)
    if not trip.is_nest_found { continue }
    finds += 1

    // She never turns by more than a twentieth of a radian in a sixtieth of a second.
    for _ in 0..60 {
      ahead = vector.along(trip.her.pose.heading)
      trip.advance(Intent {}, screen, 1.0 / 60.0)
      expect ahead.distance_to(vector.along(trip.her.pose.heading)) < 0.05
    }

    expect trip.her.pose.turn_to(plan.nest.tree).abs().to_degrees() < 0.1
  }

  expect 20 < finds < 80
}

test "bees that are behind a trunk aren't found" {
  (trunk_east, is_found) = each((0.0, false), (2.0, true))
  trunk = woodland.Obstacle { kind: :msasa, place: spot(trunk_east, 128.0) }
  plan = Quest(bare_woodland(obstacles: [trunk]), spot(0.0, 126.0)) else panic("it has no way")
  var trip = Outing(plan)
  trip.her.pose.heading = 0.0
  trip.advance(Intent {}, desktop, 0.05)
  expect trip.is_nest_found == is_found
}

// Through binoculars a desktop's picture takes in 17 degrees to each side, and the nest is above it
// from nearer than about 6 m.
test "binoculars show bees from no further off, and only in their picture, and the find lowers them" {
  (meters, heading, is_found) = each(
    (8.4, 0.0, true),
    (8.4, 0.25, true),
    (8.6, 0.0, false),
    (8.4, 0.4, false),
    (5.5, 0.0, false),
  )
  plan = Quest(bare_woodland(), spot(0.0, 134.0 - meters)) else panic("it has no way")
  var trip = Outing(plan)
  trip.toggle_binoculars()
  trip.her.pose.heading = heading
  stage.stand(edit trip, 1.0)
  expect trip.is_nest_found == is_found and trip.her.pose.has_binoculars_up() == not is_found
}

test "other bees don't end the search" {
  other = Nest { tree: spot(0.0, 7.0), perch: woodland.Perch { place: spot(4.0, 7.0) } }
  var trip = Outing(quest_north(bare_woodland(other_nests: [other])))
  for _ in 0..20 {
    trip.advance(Intent { turn: trip.her.pose.turn_to(other.tree) * 4.0 }, phone, 0.05)
  }

  expect trip.sees_bees_at(other, phone) and not trip.is_nest_found
}

test "each path runs without a gap from where its owner began to where they are" {
  var trip = Outing(quest_north(bare_woodland()))
  follow_to_nest(edit trip)
  (path, first, last) = each(
    (trip.her_path, spot(0.0, 0.0), trip.her.pose.place),
    (trip.bird_path, spot(0.0, 8.55), trip.guide.place()),
  )
  expect path[0] == first and path[path.size - 1].distance_to(last) < 0.75
  for i in 1..path.size { expect path[i - 1].distance_to(path[i]) < 1.5 }
}

test "once she has found the nest, the bird stays by it in silence while she explores" {
  var trip = Outing(growth.grow(each(1..=10)))
  follow_to_nest(edit trip)
  for _ in 0..100 { trip.advance(following(trip), phone, 0.05) }
  for _ in 0..600 { trip.advance(Intent { walk: -1.0 }, phone, 0.05) }
  expect trip.guide.is_at_nest(trip.plan) and not trip.is_bird_calling()
}

// Water is judged at the middle of each cell, so she may get her feet wet at the very edge.
test "she's led over the river at a ford, and is never a meter into the water" {
  var trip = Outing(growth.grow(each(1..=30)))
  follow_to_nest(edit trip)
  (water, path) = (trip.plan.wood.river, trip.her_path)
  expect water.lies_between(path[0], path[path.size - 1])
  for i in 1..path.size {
    around = List.filled_by(16, turn => path[i] + vector.along(F64(turn) * 0.4))
    expect not around.all(place => water.is_wet(place))
    if water.lies_between(path[i - 1], path[i]) {
      expect water.fords.any(ford => water.place_at(ford).distance_to(path[i]) < 5.0)
    }
  }
}

test "the bird flies to each perch that it picks within six seconds, and never jumps" {
  number = each(1..=10)
  var trip = Outing(growth.grow(number)), rng = random.new(number), picked_at = 0.0
  var picked: List<Vector> = [trip.guide.place()]
  while not trip.guide.is_at_nest(trip.plan) and trip.seconds < 300.0 {
    before = trip.guide
    if rng.chance(0.005) { trip.call_bird() }
    trip.advance(following(trip), phone, 0.05)
    if trip.guide.pick != before.pick {
      picked.push(trip.guide.pick.perch.place)
      picked_at = trip.seconds
    }

    expect trip.guide.is_perched() or trip.seconds - picked_at < 6.0
    expect trip.guide.place().distance_to(before.place()) < 0.5
    expect trip.guide.height().is_near(before.height(), 0.4)
  }

  expect trip.guide.is_at_nest(trip.plan) and trip.perches == picked
}

test "she can't work at another nest, before or after she has found the bird's" {
  var trip = each(Outing(growth.grow(4242)), stage.at_the_find())
  other = trip.plan.wood.nests[each(1, 2)]
  place = other.tree.toward(other.perch.place, 4.8 / other.tree.distance_to(other.perch.place))
  trip.her = Walker { pose: Pose { place, heading: (other.tree - place).bearing() } }
  trip.her_path.push(place)
  stage.stand(edit trip, 1.0)
  expect trip.sees_bees_at(other, desktop)
  stage.expect_nothing_to_do(trip)
}

// The wax is 4.8 m from the tree's middle, so from 8.5 m the other way it's behind the trunk.
test "the bird doesn't come down while she's too far from the wax, or has the tree in between" {
  (meters, does_come) = each((8.9, true), (9.1, false), (-8.5, false))
  var trip = stage.with_two_combs()
  trip.do(:leave_wax, desktop)
  (wax, tree) = (trip.her.pose.place, trip.plan.nest.tree)
  place = wax.toward(tree, -meters / wax.distance_to(tree))
  expect trip.plan.length_from(place) is not none
  trip.her.pose.place = place
  trip.her_path.push(place)
  stage.stand(edit trip, 10.0)
  expect trip.haul.meals.size == if does_come { 1 } else { 0 }
}

test "a bird that came down while she was under the branch finishes its meal when she steps off" {
  var trip = stage.with_two_combs()
  (tree, branch) = (trip.plan.nest.tree, trip.plan.nest.perch.place)
  for place in [tree.toward(branch, 2.8), branch, tree.toward(branch, 1.3)] {
    trip.her.pose.place = place
    trip.her_path.push(place)
    trip.do(:leave_wax, desktop)
    stage.stand(edit trip, 2.0)
  }

  expect trip.guide.errand == :feeding and trip.guide.pick.seen_from == branch
  stage.stand(edit trip, 4.0)
  expect trip.haul.meals.size == 1 and trip.guide.is_at_nest(trip.plan)
}

// Each animal is faced from 5 to 20 meters, in windows of many shapes, while it stands still. The
// caption is allowed the bottom 150 pixels.
test "through binoculars, what's wholly in the picture is noted, and nothing whose middle is hidden" {
  set_time_limit(3m)
  species = each(wildlife.Species.all)
  animal = wildlife.Animal { species, home: spot(0.0, -8.0), bearing: 0.2 }
  (place, height) = (animal.place_at(0.0), wildlife.height_of(species))
  start = Outing(quest_north(bare_woodland(animals: [animal])))
  var rng = random.new(Int(species)), wholes = 0
  for _ in 0..400 {
    screen = Screen { width: 320.0 + 1600.0 * rng.float(), height: 320.0 + 900.0 * rng.float() }
    stand_at = place + Vector { y: 5.0 + 15.0 * rng.float() }
    pose = Pose { place: stand_at, heading: 0.08 * (rng.float() - 0.5), optics: :binoculars }
    var trip = copy start
    trip.her = Walker { pose }
    trip.her_path.push(stand_at)
    for _ in 0..14 { trip.advance(Intent {}, screen, 0.05) }

    lens = screen.camera(pose)
    middle = lens.pixel(place, height: height / 2.0)
    half = Vector { x: species.reach, y: height / 2.0 } * (lens.focal / lens.depth_of(place))
    corners = [
      half,
      half * -1.0,
      Vector { x: half.x, y: -half.y },
      Vector { x: -half.x, y: half.y },
    ]
    is_clear =
      lens.shows(place, middle) and middle.y <= max(screen.height - 150.0, lens.clear_area().1.y)
    if not is_clear {
      expect trip.notes.sightings.is_empty()
    } else if corners.all(corner => lens.shows(place, middle + corner)) {
      expect trip.notes.sightings.size == 1
      wholes += 1
    }
  }

  expect wholes >= 40
}
