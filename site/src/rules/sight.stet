// What can be seen from where. Sight lines are worked out in whole centimeters, so that nothing is
// rounded part way through and the geometry can be proved.
import ./vector { Pose, Vector }

// The view is a wedge whose half width is this share of its depth, which is about 24 degrees. Every
// screen shows more than that, whatever its shape.
pub const view_spread = 0.45

pub const eye_height = 1.6

// She can't look up or down, so her view rises and falls by only this share of the distance.
const view_slope = 0.27

// Whatever is nearer than this is too close to her face to be drawn.
const nearest_drawn = 0.45

// Whatever is nearer than this may have its feet behind the caption.
pub const nearest_in_view = 5.0

type Centimeters = Int where -1_000 <= it <= 31_000

pub data Point { x: Centimeters, y: Centimeters }

// The ground under something that can't be seen through.
pub data Circle { center: Point, radius: Centimeters }

fn centimeters(meters: F64) -> Centimeters {
  (meters * 100.0).round().to_int_clamped(low: -1_000, high: 31_000)
}

pub fn point_at(place: Vector) -> Point {
  Point { x: centimeters(place.x), y: centimeters(place.y) }
}

pub fn Circle.new(center: Vector, radius: F64) -> Circle {
  Circle { center: point_at(center), radius: centimeters(radius) }
}

// The bird is drawn larger than life, and more so from afar, so it can hide even an elephant. This
// is the greatest length that it's drawn, in meters.
pub fn bird_length(distance: F64) -> F64 { max(0.7, distance / 8.0) }

// Its tail reaches a little more than half that length from its feet.
pub fn bird_circle(eye: Vector, bird: Vector) -> Circle {
  Circle(bird, 0.6 * bird_length(eye.distance_to(bird)))
}

// Whether a circle holds the point that's `part / whole` of the way from the eye to the target.
pub spec fn holds(circle: Circle, eye: Point, target: Point, part: Int, whole: Int) -> Bool {
  x = (target.x - eye.x) * part - (circle.center.x - eye.x) * whole
  y = (target.y - eye.y) * part - (circle.center.y - eye.y) * whole
  x * x + y * y <= circle.radius * circle.radius * whole * whole
}

pub fn Circle.hides(self, eye: Point, target: Point) -> Bool {
  // If the target isn't hidden, then no point of the sight line touches the circle.
  claim if not result {
    every whole: u32 {
      every part: u32 {
        if 0 < whole and part <= whole { not holds(self, eye, target, part, whole) }
      }
    }
  }

  (line_x, line_y) = (target.x - eye.x, target.y - eye.y)
  (center_x, center_y) = (@center.x - eye.x, @center.y - eye.y)
  dips_to_zero(
    line_x * line_x + line_y * line_y,
    line_x * center_x + line_y * center_y,
    center_x * center_x + center_y * center_y - @radius * @radius,
  )
}

// Whether a t² - 2 b t + c is zero or less for some t from 0 to 1. Its lowest point is at b / a.
fn dips_to_zero(a: Int, b: Int, c: Int) -> Bool {
  proved require a >= 0
  claim if not result {
    every whole: u32 {
      every part: u32 {
        if 0 < whole and part <= whole { curve(a, b, c, part, whole) > 0 }
      }
    }
  }

  if b <= 0 and c <= 0 { return true }
  if b >= a and a - 2 * b + c <= 0 { return true }
  if 0 < b < a and a * c <= b * b { return true }

  prove every whole: u32 {
    every part: u32 {
      if 0 < whole and part <= whole { curve(a, b, c, part, whole) > 0 }
    }
  } by {
    stays_positive(a, b, c, part, whole)
  }

  false
}

// The curve's height where t is `part / whole`, multiplied by `whole` squared.
spec fn curve(a: Int, b: Int, c: Int, part: Int, whole: Int) -> Int {
  a * part * part - 2 * b * part * whole + c * whole * whole
}

// Each case writes the height as a sum of terms that can't be negative.
proof fn stays_positive(a: Int, b: Int, c: Int, part: Int, whole: Int) {
  require a >= 0 and 0 <= part <= whole and whole > 0
  require if b <= 0 { c > 0 } else if b >= a { a - 2 * b + c > 0 } else { a * c > b * b }
  claim curve(a, b, c, part, whole) > 0

  height = curve(a, b, c, part, whole)
  if b <= 0 {
    prove b * part * whole <= 0
  } else if b >= a {
    rest = whole - part
    prove height == (a - 2 * b + c) * whole * whole + 2 * (b - a) * rest * whole + a * rest * rest
  } else {
    gap = a * part - b * whole
    prove a * height == gap * gap + (a * c - b * b) * whole * whole
  }
}

// Whether a place is in the wedge in front of her, leaving aside what may stand in the way. The
// binoculars narrow the wedge, so that it takes up the same part of the picture.
pub fn is_ahead(pose: Pose, target: Vector) -> Bool {
  (offset, forward) = (target - pose.place, vector.along(pose.heading))
  offset.dot(forward.turned_right()).abs() * pose.optics.power <= offset.dot(forward) * view_spread
}

// How many meters a place is to either side of the line that she faces along.
pub fn aside(pose: Pose, target: Vector) -> F64 {
  (target - pose.place).dot(vector.along(pose.heading).turned_right()).abs()
}

// Whether something at this distance and height would be in the picture if she faced it with her
// naked eye, in any window. camera.stet says when to ask this, and when to ask a camera.
pub fn fits_if_faced(distance: F64, height: F64) -> Bool {
  distance >= nearest_drawn and (height - eye_height).abs() <= distance * view_slope
}
