import ./stage { bare_woodland, spot }
import ./woodland { Obstacle }

fn after(seconds: Int, land: Ground, intent: Intent, heading: F64 = 0.0) -> Walker {
  var her = Walker { pose: Pose { place: spot(0.0, 0.0), heading } }
  for _ in 0..seconds * 50 { her.advance(land, intent, 0.02) }
  her
}

test "she walks the way that she faces, backs up more slowly, and turns on the spot" {
  land = bare_woodland().ground
  expect after(10, land, Intent { walk: 1.0 }).pose.place.distance_to(spot(0.0, 27.7)) < 0.1
  backed = after(10, land, Intent { walk: -1.0 })
  expect backed.pose.place.distance_to(spot(0.0, -16.6)) < 0.1
  expect backed.meters_walked.is_near(16.6, 0.1)
  turned = after(2, land, Intent { turn: 1.0 })
  expect turned.pose.heading.is_near(2.86, 0.02) and turned.meters_walked == 0.0
}

test "she edges round a trunk or a thicket, even if she meets it head on" {
  (kind, heading) = (each(woodland.Kind.all), F64(each(0..16)) / 10.0)
  place = spot(0.0, 0.0) + vector.along(heading) * 6.0
  land = bare_woodland(obstacles: [Obstacle { kind, place }]).ground
  her = after(8, land, Intent { walk: 1.0 }, heading: heading)
  expect her.pose.place.distance_to(spot(0.0, 0.0)) > 12.0
}

test "she follows the bank, and never crosses the water" {
  wood = bare_woodland(river_north: 10.0)
  place = after(8, wood.ground, Intent { walk: 1.0 }, heading: 0.6).pose.place
  expect 3.0 < wood.river.distance_to(place) < 6.0
    and not wood.river.lies_between(spot(0.0, 0.0), place)
}

test "any steering ends a turn of her own, for good" {
  (intent, heading) = each(
    (Intent {}, 1.57),
    (Intent { walk: 1.0 }, 0.79),
    (Intent { walk: -1.0 }, 0.79),
    (Intent { turn: -1.0 }, 0.76),
  )
  land = bare_woodland().ground
  var her = Walker { pose: Pose { place: spot(0.0, 0.0), heading: 0.0 } }
  her.begin_turn_to(spot(8.0, 0.0))

  // She's steered for one step, when she's half way round.
  for step in 0..100 {
    her.advance(land, if step == 20 { intent } else { Intent {} }, 0.02)
  }

  expect her.pose.heading.is_near(heading, 0.01)
}
