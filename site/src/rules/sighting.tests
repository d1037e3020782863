import random
import ./growth
import ./outing { Outing, set_down }
import ./stage { bare_woodland, facing_north, follow_to_nest, quest_north, spot }
import ./walker { Intent, Walker }
import ./wildlife { Species }
import ./woodland { Kind, Obstacle }

fn sees(pose: Pose, animal: Animal, wood: Woodland) -> Bool {
  Sighting { animal, pose, screen: stage.desktop, bird: spot(-99.0, 0.0), seconds: 0.0 }.is_real(
    wood
  )
}

test "an animal shows only if it's ahead and at a distance where she can make it out" {
  zebra = Animal { species: :zebra, home: spot(0.0, 20.0) }
  wood = bare_woodland(animals: [zebra])
  expect sees(facing_north(0.0, 0.0), zebra, wood)
  expect not sees(facing_north(0.0, -17.0), zebra, wood)
  expect not sees(facing_north(0.0, 16.5), zebra, wood)
  expect not sees(facing_north(0.0, 30.0), zebra, wood)
  expect not sees(facing_north(10.0, 0.0), zebra, wood)
}

test "an animal doesn't show through a thicket or an elephant" {
  zebra = Animal { species: :zebra, home: spot(0.0, 20.0) }
  thicket = Obstacle { kind: :thicket, place: spot(0.0, 10.0) }
  elephant = Animal { species: :elephant, home: spot(0.0, 10.0) }
  pose = facing_north(0.0, 0.0)
  expect not sees(pose, zebra, bare_woodland(obstacles: [thicket], animals: [zebra]))
  expect not sees(pose, zebra, bare_woodland(animals: [zebra, elephant]))
}

test "every animal shows in the open, from close by to the end of its range" {
  species = each(Species.all)
  animal = Animal { species, home: spot(0.0, each(5.0, species.range)) }
  expect sees(facing_north(0.0, 0.0), animal, bare_woodland(animals: [animal]))
}

fn sees_through_binoculars(species: Species, east: F64, north: F64) -> Bool {
  animal = Animal { species, home: spot(east, north) }
  pose = Pose { ..facing_north(0.0, 0.0), optics: :binoculars }
  sees(pose, animal, bare_woodland(animals: [animal]))
}

test "through binoculars, every animal shows from 15 meters to twice its range, and no further" {
  species = each(Species.all)
  distances = [15.0, species.range, 2.0 * species.range, 2.0 * species.range + 0.1]
  expect distances.map(north => sees_through_binoculars(species, 0.0, north))
    == [true, true, true, false]
}

test "through binoculars, an animal doesn't count if it's off to the side, or too near to fit" {
  (species, east, north, counts) = each(
    (Species.zebra, 4.5, 40.0, true),
    (Species.zebra, 6.5, 40.0, false),
    (Species.zebra, 0.0, 8.0, true),
    (Species.zebra, 0.0, 7.0, false),
    (Species.warthog, 0.0, 11.0, true),
    (Species.warthog, 0.0, 10.0, false),
    (Species.badger, 0.0, 8.0, false),
  )
  expect sees_through_binoculars(species, east, north) == counts
}

// Each animal is faced from 5 to 20 meters, in windows of many shapes, while it stands still. The
// caption is allowed the bottom 150 pixels.
test "through binoculars, what's wholly in the picture is noted, and nothing whose middle is hidden" {
  set_time_limit(3m)
  species = each(Species.all)
  animal = Animal { species, home: spot(0.0, -8.0), bearing: 0.2 }
  (place, height) = (animal.place_at(0.0), wildlife.height_of(species))
  start = Outing(quest_north(bare_woodland(animals: [animal])))
  var rng = random.new(Int(species)), wholes = 0
  for _ in 0..400 {
    screen = Screen { width: 320.0 + 1600.0 * rng.float(), height: 320.0 + 900.0 * rng.float() }
    stand_at = place + Vector { y: 5.0 + 15.0 * rng.float() }
    pose = Pose { place: stand_at, heading: 0.08 * (rng.float() - 0.5), optics: :binoculars }
    var trip = copy start
    set_down(edit trip, Walker { pose })
    for _ in 0..14 { trip.advance(Intent {}, screen, 0.05) }

    lens = screen.camera(pose)
    middle = lens.pixel(place, height: height / 2.0)
    half = Vector { x: species.reach, y: height / 2.0 } * (lens.focal / lens.depth_of(place))
    corners = [
      half,
      half * -1.0,
      Vector { x: half.x, y: -half.y },
      Vector { x: -half.x, y: half.y },
    ]
    is_clear =
      lens.shows(place, middle) and middle.y <= max(screen.height - 150.0, lens.clear_area().bottom)
    if not is_clear {
      expect trip.notes.sightings.is_empty()
    } else if corners.all(corner => lens.shows(place, middle + corner)) {
      expect trip.notes.sightings.size == 1
      wholes += 1
    }
  }

  expect wholes >= 40
}

test "binoculars don't see through a thicket" {
  zebra = Animal { species: :zebra, home: spot(0.0, 60.0) }
  thicket = Obstacle { kind: :thicket, place: spot(0.0, 50.0) }
  pose = Pose { ..facing_north(0.0, 0.0), optics: :binoculars }
  expect not sees(pose, zebra, bare_woodland(obstacles: [thicket], animals: [zebra]))
}

test "an elephant counts with its ends behind trunks, but not with half of it, or through a chink" {
  (easts, counts) =
    each(([1.6, 9.0], true), ([1.6, -1.6], true), ([0.9, 9.0], false), ([0.8, -0.8], false))
  elephant = Animal { species: :elephant, home: spot(0.0, 30.0) }
  trunks = easts.map(east => Obstacle { kind: :msasa, place: spot(east, 15.0) })
  wood = bare_woodland(obstacles: trunks, animals: [elephant])
  expect wood.is_visible(spot(0.0, 0.0), elephant.home)
  expect sees(facing_north(0.0, 0.0), elephant, wood) == counts
}

test "an animal doesn't show behind the bird, but does beside it or in front of it" {
  (bird, counts) = each(
    (spot(0.0, 8.0), false),
    (spot(0.0, 25.0), false),
    (spot(1.2, 8.0), true),
    (spot(0.0, 36.0), true),
  )
  zebra = Animal { species: :zebra, home: spot(0.0, 30.0) }
  glimpse = Sighting {
    animal: zebra,
    pose: facing_north(0.0, 0.0),
    screen: stage.desktop,
    bird,
    seconds: 0.0,
  }

  expect glimpse.is_real(bare_woodland(animals: [zebra])) == counts
}

test "no obstacle is slim enough to stand unnoticed in one slice of an animal" {
  slice = 2.0 * each(Species.all).reach / F64(slice_count)
  expect 2.0 * each(Kind.all).radius * woodland.smallest_size > slice
}

// The slow way to measure a sighting, in floats: how many of 100 points along the animal are clear.
fn percent_clear(seen: Sighting, wood: Woodland) -> Int {
  (eye, heading) = (seen.pose.place, seen.pose.heading)
  half = Vector { x: heading.cos(), y: heading.sin() } * seen.animal.species.reach
  points = List.filled_by(
    100,
    i => (seen.place() - half).toward(seen.place() + half, (F64(i) + 0.5) / 100.0),
  )
  nearby = wood.obstacles.filter(obstacle => obstacle.place.distance_to(eye) < 100.0)
  points.count(point => nearby.all(obstacle => {
    share = (obstacle.place - eye).dot(point - eye) / (point - eye).dot(point - eye)
    eye.toward(point, share.clamp(0.0, 1.0)).distance_to(obstacle.place) > obstacle.radius() - 0.02
  }))
}

// When an animal counted as a point, 16 sightings in these woodlands had under 35% of it clear.
test "three quarters of each animal in the journal was clear of obstacles" {
  var trip = Outing(growth.grow(each(500..=579)))
  follow_to_nest(edit trip)
  expect not trip.notes.sightings.is_empty()
  for seen in trip.notes.sightings { expect percent_clear(seen, trip.plan.wood) >= 75 }
}

test "the same goes for what she notes through binoculars, from up to 90 meters" {
  set_time_limit(120s)
  var far_off = 0
  for number in 500..510 {
    trip = stage.scanning_outing(number)
    for seen in trip.notes.sightings {
      expect percent_clear(seen, trip.plan.wood) >= 75
      if seen.distance() > seen.animal.species.range { far_off += 1 }
    }
  }

  expect far_off >= 30
}
