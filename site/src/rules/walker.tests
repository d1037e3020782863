import ./stage { bare_woodland, spot }
import ./woodland { Obstacle }

fn after(seconds: Int, land: Ground, intent: Intent, heading: F64 = 0.0) -> Walker {
  var her = Walker { pose: Pose { place: spot(0.0, 0.0), heading } }
  for _ in 0..seconds * 50 { her.advance(land, intent, 0.02) }
  her
}

test "she walks the way that she faces, backs up more slowly, and turns on the spot" {
  land = bare_woodland().ground
  expect after(10, land, Intent { walk: 1.0 }).pose.place.distance_to(spot(0.0, 27.7)) < 0.1
  backed = after(10, land, Intent { walk: -1.0 })
  expect backed.pose.place.distance_to(spot(0.0, -16.6)) < 0.1
  expect backed.meters_walked.is_near(16.6, 0.1)
  turned = after(2, land, Intent { turn: 1.0 })
  expect turned.pose.heading.is_near(2.86, 0.02) and turned.meters_walked == 0.0
}

test "she edges round a trunk that she meets at a slant" {
  land = bare_woodland(obstacles: [Obstacle { kind: :msasa, place: spot(1.0, 5.0) }]).ground
  expect after(8, land, Intent { walk: 1.0 }, heading: 0.25).pose.place.y < spot(0.0, 10.0).y
}

test "she stops at the water" {
  land = bare_woodland(river_north: 10.0).ground
  expect after(4, land, Intent { walk: 1.0 }, heading: 0.6).meters_walked < 7.0
}
