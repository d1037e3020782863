// The wax, and what the bird does about it, in a whole outing.
import random
import ./ground
import ./outing { Chore, Outing, move_her }
import ./sight
import ./stage { desktop, lure, stand, walk_until, with_two_combs }
import ./vector { Vector }
import ./walker { Intent }

fn leave_wax(edit trip: Outing) -> Vector {
  trip.do(:leave_wax, desktop)
  trip.haul.wax else panic("she couldn't leave any")
}

fn expect_eaten_in_four_seconds(edit trip: Outing, wax: Vector) {
  expect trip.guide.place() == wax and trip.guide.height() == 0.0
  stand(edit trip, 3.95)
  expect trip.haul.wax == wax and trip.haul.meals.is_empty() and trip.guide.is_perched()
  stand(edit trip, 0.05)
  expect trip.haul.wax is none and trip.haul.meals == [wax] and not trip.guide.is_perched()
}

test "the bird eats one comb once she has backed off, and goes back to the branch" {
  var trip = with_two_combs()
  (returns, landings) = (trip.guide.times_doubled_back, trip.perches.size)
  wax = leave_wax(edit trip)
  trip.do(:leave_wax, desktop)
  expect wax.distance_to(trip.her.pose.place) == 0.0 and trip.haul.in_bag == 1

  tree = trip.plan.nest.tree
  walk_until(edit trip, tree, 10.3)
  expect trip.her.pose.place.distance_to(wax).is_near(5.5, 0.1)
  stand(edit trip, 60.0)
  expect trip.guide.is_at_nest(trip.plan) and trip.perches.size == landings

  lure(edit trip, wax)
  expect_eaten_in_four_seconds(edit trip, wax)
  stand(edit trip, 60.0)
  expect trip.perches[landings..] == [wax, trip.plan.nest.perch.place]
  expect trip.haul.in_bag == 1 and trip.guide.times_doubled_back == returns
}

test "it takes fright at 3 meters, and then needs its whole four seconds again" {
  var trip = with_two_combs()
  wax = leave_wax(edit trip)
  lure(edit trip, wax)
  while trip.guide.is_perched() { trip.advance(Intent { walk: 1.0 }, desktop, 0.01) }
  expect 2.97 < trip.her.pose.place.distance_to(wax) <= 3.0
  stand(edit trip, 20.0)
  expect trip.haul.wax == wax and trip.haul.meals.is_empty() and trip.guide.is_at_nest(trip.plan)
  lure(edit trip, wax)
  expect_eaten_in_four_seconds(edit trip, wax)
}

test "she can leave wax within 15 meters of the tree, and no further" {
  (meters, can_leave) = each((14.9, true), (15.1, false), (16.0, false))
  var trip = with_two_combs()
  tree = trip.plan.nest.tree
  walk_until(edit trip, tree, meters)
  expect trip.can_do(:leave_wax, desktop) == can_leave
  trip.do(:leave_wax, desktop)
  expect trip.haul.in_bag == if can_leave { 1 } else { 2 }
}

test "fed far from the branch, it waits near her without doubling back until she returns" {
  var trip = with_two_combs()
  (tree, returns) = (trip.plan.nest.tree, trip.guide.times_doubled_back)
  walk_until(edit trip, tree, 10.0)
  wax = leave_wax(edit trip)
  lure(edit trip, wax)
  expect_eaten_in_four_seconds(edit trip, wax)
  refuge = trip.guide.pick.perch
  expect refuge != trip.plan.nest.perch and refuge.height > 1.0
  expect 5.0 <= trip.her.pose.place.distance_to(refuge.place) <= 9.0

  // It's out of her sight for longer than a leading bird would bear.
  for _ in 0..42 { trip.advance(Intent { turn: 1.0 }, desktop, 0.05) }
  stand(edit trip, 30.0)
  for _ in 0..42 { trip.advance(Intent { turn: -1.0 }, desktop, 0.05) }
  expect trip.guide.pick.perch == refuge
  walk_until(edit trip, tree, 8.0)
  stand(edit trip, 3.0)
  expect trip.guide.is_at_nest(trip.plan) and trip.guide.times_doubled_back == returns
}

// The wax is 4.8 m from the tree's middle, so from 8.5 m the other way it's behind the trunk.
test "the bird doesn't come down while she's too far from the wax, or has the tree in between" {
  (meters, does_come) = each((8.9, true), (9.1, false), (-8.5, false))
  var trip = with_two_combs()
  trip.do(:leave_wax, desktop)
  (wax, tree) = (trip.her.pose.place, trip.plan.nest.tree)
  place = wax.toward(tree, -meters / wax.distance_to(tree))
  expect trip.plan.length_from(place) is not none
  move_her(edit trip, place)
  stand(edit trip, 10.0)
  expect trip.haul.meals.size == if does_come { 1 } else { 0 }
}

test "a bird that came down while she was under the branch finishes its meal when she steps off" {
  var trip = with_two_combs()
  (tree, branch) = (trip.plan.nest.tree, trip.plan.nest.perch.place)
  for place in [tree.toward(branch, 2.8), branch, tree.toward(branch, 1.3)] {
    move_her(edit trip, place)
    trip.do(:leave_wax, desktop)
    stand(edit trip, 2.0)
  }

  expect trip.guide.errand == :feeding and trip.guide.pick.seen_from == branch
  stand(edit trip, 4.0)
  expect trip.haul.meals.size == 1 and trip.guide.is_at_nest(trip.plan)
}

test "however she blunders about, the bird keeps in her sight and never doubles back" {
  set_time_limit(120s)
  var meals = 0, frights = 0
  for number in 1..=12 {
    var trip = with_two_combs(number: number), rng = random.new(number)
    (plan, returns) = (trip.plan, trip.guide.times_doubled_back)
    for _ in 0..150 {
      trip.do(Chore.all[rng.below(3)], desktop)
      goal =
        (trip.haul.wax else plan.nest.tree) + vector.along(6.3 * rng.float()) * (14.0 * rng.float())
      for _ in 0..40 {
        before = trip.guide
        trip.advance(Intent { walk: 1.0, turn: trip.her.pose.turn_to(goal) * 4.0 }, desktop, 0.05)
        (her, perch) = (trip.her.pose.place, trip.guide.pick.perch)
        expect trip.guide.place().distance_to(before.place()) < 0.5 and trip.guide.height() >= 0.0
        expect perch.support != :ground or trip.guide.errand == :feeding
        if trip.guide.pick == before.pick { continue }
        distance = her.distance_to(perch.place)
        expect distance <= 9.0 and sight.fits_if_faced(distance, perch.height)
        expect plan.wood.is_visible(her, perch.place)
        expect plan.wood.ground.can_walk(ground.beeline(her, perch.place))
        if before.errand == :feeding and trip.haul.wax is not none { frights += 1 }
      }
    }

    expect trip.guide.times_doubled_back == returns
    meals += trip.haul.meals.size
  }

  expect meals >= 10 and frights >= 10
}
