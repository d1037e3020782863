// The bird as she sees it. It's a male greater honeyguide, with a pink bill, a black throat, a
// white cheek, a yellow shoulder and white edges to its tail.
import browser
import math
import ../rules/outing { Outing }
import ../rules/vector { Vector }
import ../rules/camera { Camera }
import ./area { Area }
import ./cutout { Cutout }
import ./hive
import ./paint { Pen, css }
import ./picture { at, dots, lines, patch }

// The bird chatters once in this many seconds.
pub const call_period = 2.4

const badge_radius = 30.0

// Its opacity when it's between her and her work.
const faintest = 0.35

pub type Puppet { body: Cutout, head: Cutout, tail: Cutout, folded_wing: Cutout, open_wing: Cutout }

pub fn Puppet.new() -> Puppet {
  Puppet {
    body: Cutout([
      patch(0x5b4a40, "M -28,15 C -22,38 -4,54 12,53 C 28,50 32,36 26,24 C 18,6 -8,2 -28,15 Z"),
      patch(0xf1eadb, "M -25,15 C -8,20 8,34 16,49 C 28,46 30,35 25,25 C 17,7 -8,4 -25,15 Z"),
    ]),
    head: Cutout([
      patch(0xf08f94, "M 11,12 Q 20,11 25,6 Q 18,3 11,3 Z"),
      dots(0x4b3c35, 28.0, "0,7"),
      patch(0x17120f, "M 13,9 C 16,-2 10,-10 2,-11 C -1,-4 2,6 13,9 Z"),
      patch(0xffffff, "M 3,5 C -2,10 -11,7 -11,1 C -7,-4 1,-2 3,5 Z"),
      dots(0x0d0908, 5.5, "6,11"),
      dots(0xffffff, 1.8, "7,12"),
    ]),
    tail: Cutout([
      patch(0xffffff, "M 4,5 L -36,10 Q -42,0 -36,-10 L 4,-5 Z"),
      patch(0x3c2f29, "M 6,6 L -39,4 L -39,-4 L 6,-3 Z"),
    ]),
    folded_wing: Cutout([
      lines(0x3c2f29, 2.2, "M -3,8 L -2,0 M 6,9 L 6,0"),
      patch(0x46372f, "M 13,44 C -4,50 -24,32 -36,9 C -14,12 12,22 13,44 Z"),
      lines(0xb9a68c, 1.3, "M -3,33 L -22,17 M 3,30 L -12,19"),
      patch(0xffcb2e, "M 12,43 C 5,45 0,41 -2,37 C 4,34 10,36 12,43 Z"),
    ]),
    open_wing: Cutout([
      patch(0x46372f, "M 14,6 C 20,28 4,50 -22,60 C -18,44 -24,20 -14,-4 Z"),
      lines(0xb9a68c, 1.3, "M 2,26 L -15,48 M -2,18 L -16,32"),
      patch(0xffcb2e, "M 13,8 C 16,16 13,24 9,28 C 5,20 6,12 13,8 Z"),
    ]),
  }
}

pub fn Puppet.draw(self, pen: Pen, lens: Camera, trip: Outing, clock: F64) {
  pen.global_alpha = opacity(lens, trip)
  @draw_posed(pen, lens, trip, clock)
  pen.global_alpha = 1
}

// She may have to work right behind the bird's branch, so there it fades as it comes over the
// combs.
fn opacity(lens: Camera, trip: Outing) -> F64 {
  (guide, tree) = (trip.guide, trip.plan.nest.tree)
  depth = lens.depth_of(guide.place())
  if not (trip.is_nest_found and depth < lens.depth_of(tree)) { return 1.0 }
  body = Area {
    middle: lens.bird_middle(guide.place(), guide.height()),
    half: at(0.35, 0.3) * lens.bird_size(depth),
  }

  out_of_range = lens.pose.place.distance_to(tree) - outing.work_range
  clearance = max(body.gap_to(hive.area_of(lens, tree)) / (0.04 * lens.focal), 2.0 * out_of_range)
  faintest + (1.0 - faintest) * clearance.clamp(0.0, 1.0)
}

fn Puppet.draw_posed(self, pen: Pen, lens: Camera, trip: Outing, clock: F64) {
  guide = trip.guide
  feet = lens.pixel(guide.place(), height: guide.height())
  size = lens.bird_size(lens.depth_of(guide.place()))
  middle = lens.bird_middle(guide.place(), guide.height())
  draw_glow(pen, middle, size)

  (from, to) = (lens.relative(guide.takeoff.place), lens.relative(guide.pick.perch.place))
  if not guide.is_perched() {
    return @draw_flying(
      pen,
      feet,
      size,
      if to.x * from.y < from.x * to.y { -1.0 } else { 1.0 },
      clock,
    )
  }

  if trip.is_bird_calling() { draw_call(pen, middle, size, clock) }
  facing = if paint.noise(guide.place().y, guide.place().x) < 0.5 { -1.0 } else { 1.0 }
  if guide.errand == :feeding { return @draw_feeding(pen, feet, size, facing, trip.seconds) }
  @draw_perched(pen, feet, size, facing, if trip.is_bird_calling() { clock } else { 0.0 })
}

// It flicks its tail as it calls, and then looks over its shoulder for her.
pub fn Puppet.draw_perched(self, pen: Pen, feet: Vector, size: F64, facing: F64, clock: F64) {
  since_call = clock.floor_mod(call_period)
  flick = if since_call < 0.8 { (since_call * 24.0).sin() } else { 0.0 }
  pen.save()
  pen.transform(size * facing, 0, 0, -size, feet.x, feet.y)
  attach(pen, @tail, at(-0.22, 0.17), turn: 0.5 + 0.2 * flick)
  @body.draw(pen)
  @folded_wing.draw(pen)
  attach(
    pen,
    @head,
    at(0.15, 0.5),
    turn: 0.1 * flick,
    stretch: at(if 1.3 < since_call < 2.1 { -1.0 } else { 1.0 }, 1.0),
  )
  pen.restore()
}

// It tips forward to peck, and crumbs fly up. `seconds` stops while the outing is paused.
fn Puppet.draw_feeding(self, pen: Pen, feet: Vector, size: F64, facing: F64, seconds: F64) {
  pen.save()
  pen.transform(size * facing, 0, 0, -size, feet.x, feet.y)
  for crumb in 0..5 {
    age = (1.6 * seconds + F64(crumb) / 5.0).floor_mod(1.0)
    place = at(0.4 + age * (0.1 + 0.08 * F64(crumb)), 1.4 * age * (1.0 - age))
    paint.fill_oval(pen, place, 0.025, 0.025, "#fff3c4")
  }

  pen.translate(-0.2, 0.0)
  pen.rotate(-0.62 - 0.28 * (seconds * 10.0).sin())
  attach(pen, @tail, at(-0.22, 0.17), turn: 0.5)
  @body.draw(pen)
  @folded_wing.draw(pen)
  attach(pen, @head, at(0.17, 0.5), turn: -0.2)
  pen.restore()
}

fn Puppet.draw_flying(self, pen: Pen, feet: Vector, size: F64, facing: F64, clock: F64) {
  pen.save()
  pen.transform(size * facing, 0, 0, -size, feet.x, feet.y)
  pen.rotate(-0.45)
  attach(pen, @tail, at(-0.22, 0.17), turn: 0.45, stretch: at(1.0, 1.6))
  @body.draw(pen)
  attach(pen, @head, at(0.22, 0.46), turn: 0.4)
  attach(pen, @open_wing, at(0.0, 0.32), turn: 0.3, stretch: at(1.0, (clock * 30.0).sin()))
  pen.restore()
}

fn attach(
  pen: Pen,
  part: Cutout,
  joint: Vector,
  turn: F64 = 0.0,
  stretch: Vector = Vector { x: 1.0, y: 1.0 },
) {
  pen.save()
  pen.translate(joint.x, joint.y)
  pen.rotate(turn)
  pen.scale(stretch.x, stretch.y)
  part.draw(pen)
  pen.restore()
}

// A patch of light sets the bird off from a dark trunk or a thicket.
fn draw_glow(pen: Pen, middle: Vector, radius: F64) {
  glow = pen.create_radial_gradient(middle.x, middle.y, 0, middle.x, middle.y, radius)
  glow.add_color_stop(0.3, css(0xffefb8, opacity: 0.6))
  glow.add_color_stop(1, css(0xffefb8, opacity: 0.0))
  pen.fill_style = glow
  pen.fill_rect(middle.x - radius, middle.y - radius, 2.0 * radius, 2.0 * radius)
}

// Rings spread from the bird as it calls, so it can be found with the sound off.
fn draw_call(pen: Pen, middle: Vector, size: F64, clock: F64) {
  pen.line_width = 2.5
  for ring in 0..3 {
    age = (clock.floor_mod(call_period) - 0.3 * F64(ring)) / 1.7
    if not (0.0 <= age <= 1.0) { continue }
    pen.stroke_style = css(0xfffdf4, opacity: 1.0 - age)
    pen.begin_path()
    pen.arc(middle.x, middle.y, size * 0.6 + 34.0 * age, 0, math.tau)
    pen.stroke()
  }
}

// When the bird is out of the picture, a badge at that side shows which way its call comes from.
pub fn Puppet.draw_pointer(self, pen: Pen, lens: Camera, trip: Outing, clock: F64) {
  if lens.might_show(trip.guide.place(), 0.0) { return }
  side = if lens.pose.turn_to(trip.guide.place()) < 0.0 { -1.0 } else { 1.0 }
  middle = badge_middle(lens, side)
  arrow = [at(20.0 * side, -18.0), at(44.0 * side, 0.0), at(20.0 * side, 18.0)]
  paint.fill_shape(pen, arrow.map(corner => middle + corner), paint.rust)
  paint.fill_oval(pen, middle, badge_radius, badge_radius, paint.rust)
  paint.fill_oval(pen, middle, 27.0, 27.0, "#f3d88f")
  @draw_perched(pen, middle + at(4.0 * side, 14.0), 42.0, side, clock)
}

// In a narrow window the badge could hide an animal on the horizon, so there it goes higher.
fn badge_middle(lens: Camera, side: F64) -> Vector {
  (inset, clear) = (52.0, lens.clear_area())
  bottom = if inset + badge_radius <= clear.left { lens.horizon } else { clear.top }
  at(lens.width / 2.0 + side * (lens.width / 2.0 - inset), bottom - badge_radius)
}
