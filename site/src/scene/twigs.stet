// The branches, saplings and grass stems that the bird can perch on.
import browser
import ../rules/bird { Bird }
import ../rules/outing { Outing }
import ../rules/vector { Vector }
import ../rules/woodland { Perch }
import ./area { Area }
import ../rules/camera { Camera }
import ./paint { Pen, css, stroke_line }
import ./picture { at }
import ./wax
import ../rules/wildlife

// Twigs fade from sight at this many meters, which is beyond any perch that the bird picks.
const reach = 36.0

// The opacity of a twig that's in front of the bird or an animal.
const faintest = 0.2

// There's grass everywhere, so a tall stem is drawn only where the bird uses one.
pub fn in_sight(lens: Camera, trip: Outing) -> List<Perch> {
  wood = trip.plan.wood
  wood.perches.filter(
    perch => lens.depth_of(perch.place) < reach and lens.might_show(perch.place, 2.0)
  )
    + wood.nests.map(nest => nest.perch)
    + [trip.guide.takeoff, trip.guide.pick.perch].filter(perch => perch.support == :grass)
}

// A stroke of the pen, in pixels.
data Stick { width: F64, joints: List<Vector> }

pub fn draw(pen: Pen, lens: Camera, perch: Perch, trip: Outing) {
  hazy = paint.haziness(lens.seeming(lens.depth_of(perch.place)))
  color = css(if perch.support == :grass { 0x8d7430 } else { 0x5f483b }, hazy: hazy)
  pen.global_alpha = opacity(lens, perch, trip)
  for stick in sticks(lens, perch) { stroke_line(pen, stick.joints, color, stick.width) }
  pen.global_alpha = 1
}

// She brushes a twig aside when she's right upon it.
fn opacity(lens: Camera, perch: Perch, trip: Outing) -> F64 {
  depth = lens.depth_of(perch.place)
  nearness = min((reach - depth) / 6.0, depth - 0.8).clamp(0.0, 1.0)
  presence(perch, trip.guide) * nearness
    * (faintest + (1.0 - faintest) * clearance(lens, perch, trip))
}

// The rules take twigs to hide nothing, so a twig fades as it comes in front of the bird, the wax,
// or an animal that's in range. This runs from 0 when it's there to 1 when it's well clear.
fn clearance(lens: Camera, perch: Perch, trip: Outing) -> F64 {
  (depth, bird) = (lens.depth_of(perch.place), trip.guide.place())
  twig = area.around(sticks(lens, perch).flat_map(stick => stick.joints))
  margin = 0.04 * lens.focal
  var least = 1.0
  if lens.depth_of(bird) > depth {
    feet = lens.pixel(bird, height: trip.guide.height())
    size = lens.bird_size(lens.depth_of(bird))
    least = min(least, twig.gap_to(standing_on(feet, at(1.2, 0.8) * size)) / margin)
  }

  if trip.haul.wax is some(comb) and lens.depth_of(comb) > depth {
    least = min(least, twig.gap_to(wax.area_of(lens, comb)) / margin)
  }

  for animal in trip.plan.wood.animals {
    (place, species) = (animal.place_at(trip.seconds), animal.species)
    if lens.depth_of(place) <= depth { continue }
    size =
      at(2.0 * species.reach, wildlife.height_of(species)) * (lens.focal / lens.depth_of(place))
    out_of_range = lens.pose.place.distance_to(place) - species.range * lens.pose.optics.range
    least =
      min(least, max(twig.gap_to(standing_on(lens.pixel(place), size)) / margin, out_of_range))
  }

  max(least, 0.0)
}

fn standing_on(feet: Vector, size: Vector) -> Area {
  Area { middle: feet - at(0.0, size.y / 2.0), half: size / 2.0 }
}

// A stem fades in as the bird flies to it, and out as it leaves.
fn presence(perch: Perch, guide: Bird) -> F64 {
  if perch.support != :grass { return 1.0 }
  if perch == guide.pick.perch { guide.flown } else { 1.0 - guide.flown }
}

fn sticks(lens: Camera, perch: Perch) -> List<Stick> {
  top = lens.pixel(perch.place, height: perch.height)
  scale = lens.focal / lens.depth_of(perch.place)
  side = if paint.noise(perch.place.x, perch.place.y) < 0.5 { -scale } else { scale }
  var found = strokes(perch).map(((width, joints)) => Stick {
    width: width * scale,
    joints: joints.map(joint => top + at(joint.x * side, -joint.y * scale)),
  })

  if perch.support is :branch(trunk) and lens.depth_of(trunk) > 1.0 {
    root = lens.pixel(trunk, height: perch.height - 0.65)
    elbow = lens.pixel(trunk.toward(perch.place, 0.55), height: perch.height - 0.42)
    found.push(Stick { width: 0.085 * scale, joints: [root, elbow] })
    found.push(Stick { width: 0.05 * scale, joints: [elbow, top] })
  }

  found
}

// The width and the joints of each stroke, in meters from where the bird's feet go.
fn strokes(perch: Perch) -> List<(F64, List<Vector>)> {
  drop = -perch.height
  match perch.support {
    :branch(_) => [(0.03, [at(-0.22, 0.04), at(0.0, 0.0), at(0.2, 0.0), at(0.34, 0.12)])]
    :sapling => [
      (0.05, [at(-0.25, drop), at(-0.3, drop * 0.7), at(-0.21, drop * 0.42)]),
      (0.032, [at(-0.21, drop * 0.42), at(-0.15, -0.05), at(0.0, 0.0), at(0.24, 0.03)]),
      (0.022, [at(-0.21, drop * 0.42), at(-0.44, drop * 0.22), at(-0.5, 0.05)]),
      (0.018, [at(-0.3, drop * 0.7), at(0.0, drop * 0.54), at(0.08, drop * 0.4)]),
    ]
    :grass => [
      (0.022, [at(-0.3, drop), at(-0.26, -0.4), at(-0.17, -0.1), at(0.0, 0.0), at(0.15, -0.01)]),
      (0.05, [at(0.15, -0.01), at(0.26, -0.06), at(0.33, -0.13)]),
      (0.015, [at(-0.32, drop), at(-0.4, -0.6), at(-0.56, -0.35)]),
      (0.015, [at(-0.28, drop), at(-0.16, -0.7), at(0.04, -0.52)]),
    ]
    :ground => []
  }
}
