// The branches, saplings and grass stems that the bird can perch on.
import browser
import ../rules/bird { Bird }
import ../rules/outing { Outing }
import ../rules/vector { Vector }
import ../rules/woodland { Perch }
import ./camera { Camera }
import ./paint { Pen, css, stroke_line }
import ./picture { at }

// Twigs fade from sight at this many meters, which is beyond any perch that the bird picks.
const reach = 36.0

// There's grass everywhere, so a tall stem is drawn only where the bird uses one.
pub fn in_sight(lens: Camera, trip: Outing) -> List<Perch> {
  wood = trip.plan.wood
  wood.perches.filter(
    perch => lens.depth_of(perch.place) < reach and lens.takes_in(perch.place, 2.0)
  )
    + wood.nests.map(nest => nest.perch)
    + [trip.guide.takeoff, trip.guide.pick.perch].filter(perch => perch.support == :grass)
}

// How solid a perch looks. A stem fades in as the bird flies to it, and out as it leaves.
pub fn presence(perch: Perch, guide: Bird) -> F64 {
  if perch.support != :grass { return 1.0 }
  if perch == guide.pick.perch { guide.flown } else { 1.0 - guide.flown }
}

pub fn draw(pen: Pen, lens: Camera, perch: Perch, solidity: F64) {
  depth = lens.depth_of(perch.place)
  (top, scale) = (lens.pixel(perch.place, height: perch.height), lens.focal / depth)
  color =
    css(if perch.support == :grass { 0x8d7430 } else { 0x5f483b }, hazy: paint.haziness(depth))
  side = if paint.noise(perch.place.x, perch.place.y) < 0.5 { -scale } else { scale }

  // She brushes a twig aside when she's right upon it.
  pen.global_alpha = solidity * min((reach - depth) / 6.0, depth - 0.8).clamp(0.0, 1.0)
  for (width, joints) in strokes(perch) {
    stroke_line(
      pen,
      joints.map(joint => top + at(joint.x * side, -joint.y * scale)),
      color,
      width * scale,
    )
  }

  if perch.support is :branch(trunk) and lens.depth_of(trunk) > 1.0 {
    elbow = lens.pixel(trunk.toward(perch.place, 0.55), height: perch.height - 0.42)
    stroke_line(pen, [lens.pixel(trunk, height: perch.height - 0.65), elbow], color, 0.085 * scale)
    stroke_line(pen, [elbow, top], color, 0.05 * scale)
  }

  pen.global_alpha = 1
}

// The width and the joints of each stroke, in meters from where the bird's feet go.
fn strokes(perch: Perch) -> List<(F64, List<Vector>)> {
  drop = -perch.height
  match perch.support {
    :branch(_) => [(0.03, [at(-0.22, 0.04), at(0.0, 0.0), at(0.2, 0.0), at(0.34, 0.12)])]
    :sapling => [
      (0.05, [at(-0.25, drop), at(-0.3, drop * 0.7), at(-0.21, drop * 0.42)]),
      (0.032, [at(-0.21, drop * 0.42), at(-0.15, -0.05), at(0.0, 0.0), at(0.24, 0.03)]),
      (0.022, [at(-0.21, drop * 0.42), at(-0.44, drop * 0.22), at(-0.5, 0.05)]),
      (0.018, [at(-0.3, drop * 0.7), at(0.0, drop * 0.54), at(0.08, drop * 0.4)]),
    ]
    :grass => [
      (0.022, [at(-0.3, drop), at(-0.26, -0.4), at(-0.17, -0.1), at(0.0, 0.0), at(0.15, -0.01)]),
      (0.05, [at(0.15, -0.01), at(0.26, -0.06), at(0.33, -0.13)]),
      (0.015, [at(-0.32, drop), at(-0.4, -0.6), at(-0.56, -0.35)]),
      (0.015, [at(-0.28, drop), at(-0.16, -0.7), at(0.04, -0.52)]),
    ]
  }
}
