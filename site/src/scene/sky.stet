// What's too far off to get any nearer: the sky, the sun, the hills and the edge of the trees.
import browser
import math { tau }
import ../rules/vector { Vector }
import ../rules/camera { Camera }
import ./paint { Pen, css, noise }

// It's morning, and the sun is in the east.
pub const sun_bearing = 1.45

// Anything this many meters away serves as the skyline.
const skyline = 1000.0

pub fn draw(pen: Pen, lens: Camera, seconds: F64) {
  air = pen.create_linear_gradient(
    0,
    lens.horizon * (1.0 - lens.pose.optics.power),
    0,
    lens.horizon,
  )
  air.add_color_stop(0, "#6fb0c8")
  air.add_color_stop(0.55, "#bfdcd6")
  air.add_color_stop(0.9, "#f8ecc8")
  pen.fill_style = air
  pen.fill_rect(0, 0, lens.width, lens.horizon + 1.0)

  draw_sun(pen, lens)
  for i in 0..14 {
    draw_cloud(pen, lens, tau * F64(i) / 14.0 + seconds * 0.002, 0.24 + 0.5 * noise(F64(i), 1.0))
  }

  draw_ridge(pen, lens, "#c3cfc6", hill_height)
  draw_ridge(
    pen,
    lens,
    "#dcd3a8",
    bearing => 0.05 + 0.014 * (bearing * 19.0).sin().abs() + 0.01 * (bearing * 7.0).sin(),
  )
  draw_ridge(pen, lens, "#e6dab0", bearing => 0.018 + 0.01 * (bearing * 27.0).sin().abs())
}

// Granite domes rise here and there out of a low swell.
fn hill_height(bearing: F64) -> F64 {
  dome = max((bearing * 3.0).sin() + 0.6 * (bearing * 8.0 + 1.0).sin() - 0.4, 0.0)
  0.06 + 0.015 * (bearing * 5.0).sin() + 0.1 * dome.sqrt()
}

// Where something in the sky is on the screen. It's none if it's well off to the side.
fn locate(lens: Camera, bearing: F64, slope: F64) -> Vector? {
  place = lens.pose.place + vector.along(bearing) * skyline
  if lens.depth_of(place) < skyline * 0.2 { return none }
  lens.pixel(place, height: skyline * slope)
}

fn draw_sun(pen: Pen, lens: Camera) {
  sun = locate(lens, sun_bearing, 0.42) else return
  reach = lens.focal * 0.4
  glow = pen.create_radial_gradient(sun.x, sun.y, 0, sun.x, sun.y, reach)
  glow.add_color_stop(0.1, css(0xfffdf0))
  glow.add_color_stop(0.12, css(0xfff4cc, opacity: 0.7))
  glow.add_color_stop(1, css(0xfff4cc, opacity: 0.0))
  pen.fill_style = glow
  pen.fill_rect(sun.x - reach, sun.y - reach, 2.0 * reach, 2.0 * reach)
}

fn draw_cloud(pen: Pen, lens: Camera, bearing: F64, slope: F64) {
  middle = locate(lens, bearing, slope) else return
  size = lens.focal * slope * 0.1
  pen.fill_style = "rgba(255, 250, 235, 0.6)"
  pen.begin_path()
  for (across, puff) in [(-1.7, 0.5), (-0.6, 1.0), (0.7, 0.75), (1.8, 0.4)] {
    pen.ellipse(middle.x + across * size, middle.y, size * 1.2, size * puff, 0, tau / 2.0, tau)
  }

  pen.fill()
}

// The ridge is sampled at fixed bearings, so that it doesn't shimmer as she turns.
fn draw_ridge(pen: Pen, lens: Camera, color: Str, slope_at: fn(F64) -> F64) {
  step = tau / 500.0
  ahead = (lens.pose.heading / step).round()
  var corners: List<Vector> = [Vector { x: -lens.width, y: lens.horizon + 1.0 }]
  for i in -108..=108 {
    bearing = (ahead + F64(i)) * step
    if locate(lens, bearing, slope_at(bearing)) is some(pixel) { corners.push(pixel) }
  }

  corners.push(Vector { x: 2.0 * lens.width, y: lens.horizon + 1.0 })
  paint.fill_shape(pen, corners, color)
}
