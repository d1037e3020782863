import random
import ./growth
import ./outing { Outing }
import ./stage { bare_woodland, facing_north, follow_to_nest, following, phone, quest_north, spot }
import ./walker { Intent }
import ./woodland { Obstacle }
import ./sight
import ./ground

fn pass_time(edit guide: Bird, plan: Quest, her: Pose, seconds: F64, screen: Screen = phone) {
  for _ in 0..(seconds * 10.0).round().to_int_clamped() {
    guide.fly(0.1)
    guide.lead_or_double_back(plan, her, screen, 0.1)
  }
}

// A bird that has just landed 25 meters north of her, while she stands at `spot(0, 4)`.
fn bird_ahead(plan: Quest) -> Bird {
  var guide = Bird(plan) else panic("it found no first perch")
  pass_time(edit guide, plan, facing_north(0.0, 4.0), 2.9)  // The flight takes 2.7 seconds.
  guide
}

test "it waits while she's a little way off, and flits ahead when she comes near" {
  plan = quest_north(bare_woodland())
  var guide = Bird(plan) else panic("it found no first perch")
  pass_time(edit guide, plan, facing_north(0.0, 0.0), 30.0)
  expect guide.place().distance_to(spot(0.0, 8.55)) < 0.01 and guide.times_doubled_back == 0
  expect bird_ahead(plan).place().distance_to(spot(0.0, 4.0)).is_near(24.7, 0.01)
}

test "it doubles back if she dawdles, looks away, is hidden or strays, and no sooner" {
  plan =
    quest_north(bare_woodland(obstacles: [Obstacle { kind: :thicket, place: spot(6.0, 10.0) }]))
  (her, patience) = each(
    (facing_north(0.0, 4.0), 8.0),
    (Pose { place: spot(0.0, 4.0), heading: 1.0 }, 4.0),
    (facing_north(7.0, 5.0), 4.0),
    (facing_north(0.0, -5.0), 0.3),
  )
  var guide = bird_ahead(plan)
  pass_time(edit guide, plan, her, patience - 0.3)
  expect guide.times_doubled_back == 0
  pass_time(edit guide, plan, her, 0.6)
  expect guide.errand == :doubling_back and not guide.is_perched()
  pass_time(edit guide, plan, her, 30.0)
  expect guide.times_doubled_back == 1 and guide.place().distance_to(her.place) <= 9.0
}

// She stands to the south of the bird, facing anywhere, in a window of any shape.
test "it gives her up for lost if its middle is off the screen, and only then" {
  plan = quest_north(bare_woodland())
  perched = bird_ahead(plan)
  var rng = random.new(0), waits = 0
  for _ in 0..600 {
    screen = Screen { width: 320.0 + 2200.0 * rng.float(), height: 320.0 + 900.0 * rng.float() }
    her = Pose { place: spot(0.0, 4.0 + 12.0 * rng.float()), heading: 4.0 * rng.float() - 2.0 }
    var guide = copy perched
    pass_time(edit guide, plan, her, 4.5, screen: screen)

    half_angle = (screen.width / 2.0 / screen.camera(her).focal).atan()
    expect (guide.times_doubled_back == 0) == (her.turn_to(perched.place()).abs() < half_angle)
    if guide.times_doubled_back == 0 { waits += 1 }
  }

  expect 150 < waits < 450
}

test "it takes her to have lost it if it's outside the binoculars' picture" {
  (heading, returns) = each((0.25, 0), (0.35, 1))
  plan = quest_north(bare_woodland())
  var guide = bird_ahead(plan)
  her = Pose { place: spot(0.0, 4.0), heading, optics: :binoculars }
  pass_time(edit guide, plan, her, 4.5, screen: stage.desktop)
  expect guide.times_doubled_back == returns
}

test "it comes back at once when she calls" {
  plan = quest_north(bare_woodland())
  var guide = bird_ahead(plan)
  guide.hear_call()
  pass_time(edit guide, plan, facing_north(0.0, 4.0), 3.0)
  expect guide.place().distance_to(spot(0.0, 12.55)) < 0.01 and guide.times_doubled_back == 1
}

test "if she overtakes it, it goes on ahead and doesn't bring her back" {
  plan = quest_north(bare_woodland())
  var guide = bird_ahead(plan)
  pass_time(edit guide, plan, facing_north(15.0, 50.0), 7.0)
  expect guide.place().y < spot(0.0, 60.0).y and guide.times_doubled_back == 0
}

// This near, it would rather lead on, but there may be no perch further on that she can see.
test "it comes out to her even if she's close by, on the other side of something" {
  var trip = Outing(growth.grow(each(1, 7, 19))), tries = 0
  while not trip.is_nest_found {
    landings = trip.perches.size
    trip.advance(following(trip), phone, 0.05)
    if trip.perches.size == landings or not trip.guide.is_perched() { continue }
    (plan, perch) = (trip.plan, trip.guide.place())
    for place in List.filled_by(24, i => perch + vector.along(F64(i) * 0.26) * 4.5) {
      if plan.length_from(place) is none or plan.wood.is_visible(place, perch) { continue }
      var guide = copy trip.guide
      pass_time(edit guide, plan, Pose { place, heading: 0.0 }, 4.2)
      expect plan.wood.is_visible(place, guide.pick.perch.place)
      tries += 1
    }
  }

  expect tries >= 10
}

// Places all over the woodland, and many more round the nest's branch, where her route runs out.
fn places_to_stand(plan: Quest, edit rng: random.Rng) -> List<Vector> {
  anywhere = List.filled_by(150, _ => Vector { x: rng.float(), y: rng.float() } * 300.0)
  by_branch = List.filled_by(
    150,
    _ => plan.nest.perch.place + vector.along(6.3 * rng.float()) * (1.5 * rng.float()),
  )
  (anywhere + by_branch).filter(place => plan.length_from(place) is not none)
}

test "wherever she calls from, it perches in her sight, and is back on the branch once she steps off" {
  set_time_limit(120s)
  number = each(1..=20)
  plan = growth.grow(number)
  branch = plan.nest.perch
  var rng = random.new(number)
  for her in places_to_stand(plan, edit rng) {
    start = if rng.chance(0.5) { branch } else { plan.wood.perches[rng.below(100)] }
    var guide = Bird { pick: Pick { perch: start, seen_from: plan.start }, takeoff: start }
    guide.hear_call()
    guide.lead_or_double_back(plan, Pose { place: her, heading: 0.0 }, phone, 0.1)

    perch = guide.pick.perch
    expect sight.fits_if_faced(her.distance_to(perch.place), perch.height)
    expect plan.wood.is_visible(her, perch.place) and plan.length_from(perch.place) is not none
    expect plan.wood.ground.can_walk(ground.beeline(her, perch.place))

    // The branch is 20 cm above her eyes, and so is out of the picture from within 74 cm.
    if her.distance_to(branch.place) > 0.741 {
      expect perching.is_progress(plan, her, perch.place)
      continue
    }

    // It settles there, until she steps away from the tree.
    expect her.distance_to(perch.place) <= 9.0
    guide.fly(60.0)
    pass_time(edit guide, plan, Pose { place: her, heading: 0.0 }, 10.0)
    expect guide.pick.perch == perch
    away = (branch.place - plan.nest.tree).bearing() + 2.0 * rng.float() - 1.0
    further = branch.place + vector.along(away) * (0.75 + 7.0 * rng.float())
    if not plan.wood.ground.can_walk(ground.beeline(further, branch.place)) { continue }
    guide.lead_or_double_back(plan, Pose { place: further, heading: 0.0 }, phone, 0.1)
    expect guide.pick.perch == branch
  }
}

test "the bird's hops near the nest are less than half as long as those far from it" {
  var trip = Outing(growth.grow(each(1..=30)))
  var near = List<F64>(), far = List<F64>()
  while not trip.is_nest_found and trip.seconds < 300.0 {
    before = trip.guide.pick.perch.place
    trip.advance(following(trip), phone, 0.05)
    hop = before.distance_to(trip.guide.pick.perch.place)
    remaining = before.distance_to(trip.plan.nest.tree)
    if hop > 0.0 and remaining < 25.0 { near.push(hop) }
    if hop > 0.0 and remaining > 100.0 { far.push(hop) }
  }

  expect near.sum() / F64(near.size) < far.sum() / F64(far.size) / 2.0
}

test "the bird flies to each perch that it picks within six seconds, and never jumps" {
  number = each(1..=10)
  var trip = Outing(growth.grow(number)), rng = random.new(number), picked_at = 0.0
  var picked: List<Vector> = [trip.guide.place()]
  while not trip.guide.is_at_nest(trip.plan) and trip.seconds < 300.0 {
    before = trip.guide
    if rng.chance(0.005) { trip.call_bird() }
    trip.advance(following(trip), phone, 0.05)
    if trip.guide.pick != before.pick {
      picked.push(trip.guide.pick.perch.place)
      picked_at = trip.seconds
    }

    expect trip.guide.is_perched() or trip.seconds - picked_at < 6.0
    expect trip.guide.place().distance_to(before.place()) < 0.5
    expect trip.guide.height().is_near(before.height(), 0.4)
  }

  expect trip.guide.is_at_nest(trip.plan) and trip.perches == picked
}

test "once she has found the nest, the bird stays by it in silence while she explores" {
  var trip = Outing(growth.grow(each(1..=10)))
  follow_to_nest(edit trip)
  for _ in 0..100 { trip.advance(following(trip), phone, 0.05) }
  for _ in 0..600 { trip.advance(Intent { walk: -1.0 }, phone, 0.05) }
  expect trip.guide.is_at_nest(trip.plan) and not trip.is_bird_calling()
}
