import ./growth
import ./outing { Outing }
import ./stage { bare_woodland, spot }
import ./woodland { Obstacle }

fn after(seconds: Int, land: Ground, intent: Intent, heading: F64 = 0.0) -> Walker {
  var her = Walker { pose: Pose { place: spot(0.0, 0.0), heading } }
  for _ in 0..seconds * 50 { her.advance(land, intent, 0.02) }
  her
}

test "she walks the way that she faces, backs up more slowly, and turns on the spot" {
  land = bare_woodland().ground
  expect after(10, land, Intent { walk: 1.0 }).pose.place.distance_to(spot(0.0, 27.7)) < 0.1
  backed = after(10, land, Intent { walk: -1.0 })
  expect backed.pose.place.distance_to(spot(0.0, -16.6)) < 0.1
  expect backed.meters_walked.is_near(16.6, 0.1)
  turned = after(2, land, Intent { turn: 1.0 })
  expect turned.pose.heading.is_near(2.86, 0.02) and turned.meters_walked == 0.0
}

test "she edges round a trunk or a thicket, even if she meets it head on" {
  (kind, heading) = (each(woodland.Kind.all), F64(each(0..16)) / 10.0)
  place = spot(0.0, 0.0) + vector.along(heading) * 6.0
  land = bare_woodland(obstacles: [Obstacle { kind, place }]).ground
  her = after(8, land, Intent { walk: 1.0 }, heading: heading)
  expect her.pose.place.distance_to(spot(0.0, 0.0)) > 12.0
}

test "she follows the bank, and never crosses the water" {
  wood = bare_woodland(river_north: 10.0)
  place = after(8, wood.ground, Intent { walk: 1.0 }, heading: 0.6).pose.place
  expect 3.0 < wood.river.distance_to(place) < 6.0
    and not wood.river.lies_between(spot(0.0, 0.0), place)
}

test "any steering ends a turn of her own, for good" {
  (intent, heading) = each(
    (Intent {}, 1.57),
    (Intent { walk: 1.0 }, 0.79),
    (Intent { walk: -1.0 }, 0.79),
    (Intent { turn: -1.0 }, 0.76),
  )
  land = bare_woodland().ground
  var her = Walker { pose: Pose { place: spot(0.0, 0.0), heading: 0.0 } }
  her.begin_turn_to(spot(8.0, 0.0))

  // She's steered for one step, when she's half way round.
  for step in 0..100 {
    her.advance(land, if step == 20 { intent } else { Intent {} }, 0.02)
  }

  expect her.pose.heading.is_near(heading, 0.01)
}

// Where she is and how far she has walked, at each half second of holding an arrow.
fn hold_arrow(
  edit her: Walker,
  land: Ground,
  walk: F64,
  seconds: Int,
  rate: Int,
) -> List<(Vector, F64)> {
  var log = List<(Vector, F64)>()
  for _ in 0..2 * seconds {
    for _ in 0..rate / 2 { her.advance(land, Intent { walk }, 1.0 / F64(rate)) }
    log.push((her.pose.place, her.meters_walked))
  }

  log
}

// Any places that are within 2 meters of one spot are within 4 of each other.
test "whenever she stays near one spot for 20 seconds, the last 10 add at most 4 meters" {
  set_time_limit(3m)
  trip = Outing(growth.grow(each(1..=200)))
  var her = copy trip.her
  log = hold_arrow(edit her, trip.plan.wood.ground, 1.0, 120, each(20, 60))
  for end in 40..log.size {
    stay = log[end - 40..end + 1]
    if stay.all(one => stay.all(other => one.0.distance_to(other.0) <= 4.0)) {
      expect log[end].1 - log[end - 20].1 <= 4.0
    }
  }
}

// The woodland is 280 meters across, so there's nowhere left to get to.
test "an arrow that's held for long enough brings her to rest, and turning round frees her" {
  set_time_limit(3m)
  trip = Outing(growth.grow(each(1..=40)))
  (land, walk) = (trip.plan.wood.ground, each(1.0, -1.0))
  var her = copy trip.her
  log = hold_arrow(edit her, land, walk, 900, 20)
  expect log[log.size - 120] == log[log.size - 1]

  resting_place = her.pose.place
  for _ in 0..42 { her.advance(land, Intent { turn: 1.0 }, 0.05) }
  expect hold_arrow(edit her, land, walk, 3, 20)
    .any(step => step.0.distance_to(resting_place) > 1.0)
}
