// How the woodland looks from her eyes, as places on the screen. The scene is painted through this
// camera, and the rules ask it what's in the picture.
//
// There are three ways to ask that:
// - `Camera.shows` is exact, for this window and the way that she faces now. Use it in a rule about
//   what she's looking at.
// - `sight.fits_if_faced` needs no camera, and holds in every window once she turns that way. Use
//   it to choose a place for her to look, such as a perch.
// - `Camera.might_show` is rough, and errs toward yes. Use it only in painting.
// None of them knows what stands in the way, which is for `Woodland.is_visible`.
import ./sight { eye_height }
import ./vector { Pose, Vector }
import ./woodland

// Nothing is drawn that's nearer than the first of these, or that seems further than the second, in
// meters.
pub const near = 0.3
pub const far = 72.0

// The bird is drawn larger than life, and never below a size in pixels at which it can be followed.
const bird_meters = 0.7
const least_bird_pixels = 40.0

// The width of the binoculars' rim and the radius of its corners, as shares of the picture's
// shorter side.
const rim_share = 0.03
const corner_share = 0.24

// The caption and its buttons take up no more than this many pixels at the bottom of any window.
const caption_margin = 150.0

// The size of the window, in CSS pixels.
pub data Screen { width: F64, height: F64 }

pub fn Screen.camera(self, pose: Pose) -> Camera { Camera(pose, @width, @height) }

pub data Camera {
  pose: Pose,
  forward: Vector,
  width: F64,
  height: F64,
  horizon: F64,
  // How many pixels a meter covers when it's a meter away.
  focal: F64,
}

pub fn Camera.new(pose: Pose, width: F64, height: F64) -> Camera {
  Camera {
    pose,
    forward: vector.along(pose.heading),
    width,
    height,
    horizon: height * 0.57,
    focal: min(width * 0.95, height * 0.85) * pose.optics.power,
  }
}

// A place as she finds it: x is how far it is to her right, and y is its depth ahead of her.
pub fn Camera.relative(self, place: Vector) -> Vector {
  offset = place - @pose.place
  Vector { x: offset.dot(@forward.turned_right()), y: offset.dot(@forward) }
}

pub fn Camera.depth_of(self, place: Vector) -> F64 { @relative(place).y }

// How far off something at this depth seems, for the haze and for how much of the woodland is
// drawn.
pub fn Camera.seeming(self, depth: F64) -> F64 { depth / @pose.optics.range }

pub fn Camera.project(self, relative: Vector, height: F64) -> Vector {
  scale = @focal / max(relative.y, near)
  Vector { x: @width / 2.0 + relative.x * scale, y: @horizon + (eye_height - height) * scale }
}

pub fn Camera.pixel(self, place: Vector, height: F64 = 0.0) -> Vector {
  @project(@relative(place), height)
}

// The bird's length in pixels. In a very small window it has to be less than the least, or it
// would hide more than the rules allow for.
pub fn Camera.bird_size(self, depth: F64) -> F64 {
  wanted = max(bird_meters * @focal / max(depth, 2.5), least_bird_pixels * @pose.optics.power)
  min(wanted, sight.bird_length(depth) * @focal / depth)
}

// The pixel at the middle of a bird whose feet are at this place and height.
pub fn Camera.bird_middle(self, place: Vector, height: F64) -> Vector {
  @pixel(place, height: height) - Vector { y: 0.35 * @bird_size(@depth_of(place)) }
}

// What the binoculars' rim leaves of the picture. It's a rectangle with round corners, in the
// middle.
pub data Opening { inset: F64, radius: F64 }

pub fn Camera.opening(self) -> Opening {
  side = min(@width, @height)
  Opening { inset: rim_share * side, radius: corner_share * side }
}

pub fn Camera.is_behind_rim(self, pixel: Vector) -> Bool {
  if not @pose.has_binoculars_up() { return false }
  Opening { inset, radius } = @opening()
  past_corner = Vector {
    x: max(inset + radius - min(pixel.x, @width - pixel.x), 0.0),
    y: max(inset + radius - min(pixel.y, @height - pixel.y), 0.0),
  }

  past_corner.length() > radius
}

// Whether something that stands at `place` is drawn, with this pixel of it on the screen.
pub fn Camera.shows(self, place: Vector, pixel: Vector) -> Bool {
  @depth_of(place) > near
    and 0.0 <= pixel.x <= @width
    and 0.0 <= pixel.y <= @height
    and not @is_behind_rim(pixel)
}

// The same for the claims, which go by the window's own size.
pub spec fn is_in_picture(screen: Screen, her: Pose, place: Vector, pixel: Vector) -> Bool {
  screen.camera(her).depth_of(place) > near
    and 0.0 <= pixel.x <= screen.width
    and 0.0 <= pixel.y <= screen.height
    and (her.optics == :eyes or not screen.camera(her).is_behind_rim(pixel))
}

// Whether any of a circle on the ground might be in the picture. It ignores height and the rim.
pub fn Camera.might_show(self, place: Vector, radius: F64) -> Bool {
  seen = @relative(place)
  near - radius < seen.y
    and @seeming(seen.y) < far
    and seen.x.abs() - radius < (seen.y + radius) * @width / 2.0 / @focal
}

// The part of the picture that nothing may be laid over, by its edges in pixels.
pub data ClearArea { left: F64, top: F64, right: F64, bottom: F64 }

// Whatever counts as in view to her naked eye is in here, as far up as the headroom. Through
// binoculars it's the same part of the screen, but there a near animal can also count outside it,
// by being wholly in the picture. See `Sighting.framing`.
pub fn Camera.clear_area(self) -> ClearArea {
  depth = sight.nearest_in_view / (1.0 + sight.view_spread * sight.view_spread).sqrt()
  (across, seen_depth) = (depth * sight.view_spread, depth * @pose.optics.power)
  top_left = @project(Vector { x: -across, y: seen_depth }, woodland.headroom)
  bottom_right = @project(Vector { x: across, y: seen_depth }, 0.0)
  ClearArea { left: top_left.x, top: top_left.y, right: bottom_right.x, bottom: bottom_right.y }
}

// The caption is always below this row of pixels.
pub fn Camera.caption_limit(self) -> F64 { max(@height - caption_margin, @clear_area().bottom) }

// The pixels at the corners of a shape that lies on the ground, leaving out what's behind her.
pub fn Camera.outline(self, corners: [Vector]) -> List<Vector> {
  var pixels = List<Vector>()
  var previous = @relative(corners.last() else return [])
  for corner in corners {
    current = @relative(corner)
    if (previous.y < near) != (current.y < near) {
      pixels.push(
        @project(previous.toward(current, (near - previous.y) / (current.y - previous.y)), 0.0)
      )
    }

    if current.y >= near { pixels.push(@project(current, 0.0)) }
    previous = current
  }

  pixels
}
