import random
import ../rules/growth
import ../rules/optics { Optics }
import ../rules/sighting { Sighting }
import ../rules/vector { Pose }
import ../rules/wildlife

fn covers(stick: Stick, pixel: Vector) -> Bool {
  List
    .filled_by(stick.joints.size - 1, i => (stick.joints[i], stick.joints[i + 1]))
    .any(((from, to)) => {
      share = (pixel - from).dot(to - from) / (to - from).dot(to - from)
      from.toward(to, share.clamp(0.0, 1.0)).distance_to(pixel) <= stick.width / 2.0
    })
}

// The share of a picture's light that gets through the twigs in front of it. It's measured at 25
// points in the middle of the picture, whose size is in pixels.
fn share_showing(lens: Camera, trip: Outing, depth: F64, feet: Vector, size: Vector) -> F64 {
  pixels = List.filled_by(
    25,
    i => feet + at((F64(i % 5) - 2.0) * 0.15 * size.x, -(0.2 + 0.14 * F64(i / 5)) * size.y),
  )
  var light = List.filled(pixels.size, 1.0)
  for perch in in_sight(lens, trip) {
    if not (camera.near < lens.depth_of(perch.place) < depth) { continue }
    clearness = 1.0 - opacity(lens, perch, trip)
    for stick in sticks(lens, perch) {
      for i, pixel in pixels {
        if covers(stick, pixel) { light[i] *= clearness }
      }
    }
  }

  light.sum() / F64(light.size)
}

// Places from which she'd look at a target past a nearby twig, in windows of various shapes.
fn views_past_twigs(trip: Outing, target: Vector, range: F64, lenses: Optics) -> List<Camera> {
  var rng = random.new(0), views = List<Camera>()
  for perch in trip.plan.wood.perches.filter(perch => perch.place.distance_to(target) < range) {
    for _ in 0..6 {
      twig = perch.root().toward(perch.place, rng.float()) + at(rng.normal(), rng.normal()) * 0.2
      place = twig.toward(target, -(1.0 + 3.0 * rng.float()) / twig.distance_to(target))
      if trip.plan.length_from(place) is none { continue }
      aside = 0.8 * (rng.float() - 0.5) / lenses.power
      pose = Pose { place, heading: (target - place).bearing() + aside, optics: lenses }
      views.push(Camera(pose, 320.0 + 1600.0 * rng.float(), 320.0 + 800.0 * rng.float()))
    }
  }

  views
}

// The rules take twigs to hide nothing. They only tell the truth about the screen if these hold.
test "an animal that counts as in view shows through any twigs in front of it" {
  set_time_limit(120s)
  trip = Outing(growth.grow(each(1..=4)))
  lenses = each(Optics.all)
  var shares = List<F64>()
  for animal in trip.plan.wood.animals {
    (place, species) = (animal.place_at(0.0), animal.species)
    for lens in views_past_twigs(trip, place, species.range * lenses.range, lenses) {
      glimpse = Sighting {
        animal,
        pose: lens.pose,
        screen: camera.Screen { width: lens.width, height: lens.height },
        bird: trip.guide.place(),
        seconds: 0.0,
      }

      if not glimpse.is_real(trip.plan.wood) { continue }
      depth = lens.depth_of(place)
      size = at(2.0 * species.reach, wildlife.height_of(species)) * (lens.focal / depth)
      shares.push(share_showing(lens, trip, depth, lens.pixel(place), size))
    }
  }

  expect shares.size > 500
  expect (shares.min() else 0.0) > 0.65
}

test "the bird shows through any twigs in front of it" {
  set_time_limit(120s)
  trip = Outing(growth.grow(each(1..=12)))
  place = trip.guide.place()
  shares = views_past_twigs(trip, place, 26.0, each(Optics.all)).map(lens => {
    (depth, feet) = (lens.depth_of(place), lens.pixel(place, height: trip.guide.height()))
    size = at(1.0, 0.75) * lens.bird_size(depth)
    share_showing(lens, trip, depth, feet, size)
  })

  expect shares.size > 50
  expect (shares.min() else 0.0) > 0.65
}
