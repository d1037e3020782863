import ./wildlife
import ./optics

type Pixels = Int where 100 <= it <= 8000
type WindowPixels = Int where 320 <= it <= 8000

const origin = Pose { place: Vector {}, heading: 0.0 }

test "whatever counts as in view to her naked eye stands on the screen, of any shape" (
  width: Pixels,
  height: Pixels,
) {
  lens = Camera(origin, F64(width), F64(height))
  for degrees in -180..180 {
    place = vector.along(F64(degrees).to_radians()) * sight.nearest_in_view
    if sight.is_ahead(origin, place) {
      expect lens.might_show(place, 0.0) and 0.0 < lens.pixel(place).x < lens.width
      expect lens.pixel(place).y < lens.height
        and lens.pixel(place, height: woodland.headroom).y > 0.0
      clear = lens.clear_area()
      for pixel in [lens.pixel(place), lens.pixel(place, height: woodland.headroom)] {
        expect clear.left <= pixel.x <= clear.right and clear.top <= pixel.y <= clear.bottom
      }
    }
  }
}

test "a perch that the rules count as in the picture is drawn, and clear of the panels" (
  width: Pixels,
  height: Pixels,
) {
  lens = Camera(origin, F64(width), F64(height))
  clear = lens.clear_area()
  for bearing in [-0.42, 0.0, 0.42] {
    for distance in [0.1, 0.3, 0.45, 0.7, 1.0, 2.0, 5.0, 26.0] {
      place = vector.along(bearing) * distance
      for level in List.filled_by(61, i => woodland.headroom * F64(i) / 60.0) {
        if not sight.fits_if_faced(distance, level) { continue }
        expect lens.depth_of(place) > near
          and clear.top <= lens.pixel(place, height: level).y <= clear.bottom
      }
    }
  }
}

fn corners_of(clear: ClearArea) -> List<Vector> {
  [clear.top, clear.bottom].flat_map(y => [clear.left, clear.right].map(x => Vector { x, y }))
}

test "through binoculars, what's ahead and nearly level is in the same clear area, inside the rim" (
  width: Pixels,
  height: Pixels,
) {
  gazing = Pose { ..origin, optics: :binoculars }
  lens = Camera(gazing, F64(width), F64(height))
  clear = Camera(origin, F64(width), F64(height)).clear_area()
  corners = corners_of(clear)
  magnified = corners_of(lens.clear_area())
  expect magnified[0].distance_to(corners[0]) + magnified[3].distance_to(corners[3]) < 0.001
  for degrees in -30..=30 {
    for distance in [5.0, 8.0, 11.0, 15.0, 90.0] {
      place = vector.along(F64(degrees).to_radians()) * distance
      for level in List.filled_by(31, i => F64(i) / 10.0) {
        if not (sight.is_ahead(gazing, place) and sight.fits_if_faced(distance / 3.0, level)) {
          continue
        }

        pixel = lens.pixel(place, height: level)
        expect clear.left <= pixel.x <= clear.right and clear.top <= pixel.y <= clear.bottom
      }
    }
  }

  for corner in corners { expect not lens.is_behind_rim(corner) }
}

test "binoculars magnify everything three times about the middle of the horizon" (
  width: Pixels,
  height: Pixels,
) {
  plain = Camera(origin, F64(width), F64(height))
  lens = Camera(Pose { ..origin, optics: :binoculars }, F64(width), F64(height))
  middle = Vector { x: F64(width) / 2.0, y: plain.horizon }
  for depth in [1.0, 9.0, 26.0, 70.0] {
    place = Vector { x: 2.0, y: -depth }
    wanted = middle.toward(plain.pixel(place, height: 0.5), 3.0)
    expect lens.pixel(place, height: 0.5).distance_to(wanted) < 0.001
    expect lens.bird_size(depth).is_near(3.0 * plain.bird_size(depth), 0.001)
  }
}

test "an animal at the end of its range is drawn, and hasn't begun to fade" {
  (species, lenses) = (each(wildlife.Species.all), each(optics.Optics.all))
  lens = Camera(Pose { ..origin, optics: lenses }, 1280.0, 800.0)
  expect lens.might_show(Vector { y: -species.range * lenses.range - 10.0 }, 0.0)
}

test "what's behind the binoculars' rim isn't in the picture" {
  lens = Camera(Pose { ..origin, optics: :binoculars }, 1280.0, 800.0)
  pixels = [
    (23.0, 400.0), (25.0, 400.0), (640.0, 777.0), (640.0, 775.0), (1205.0, 75.0), (1195.0, 85.0),
  ]
  expect pixels.map(((x, y)) => lens.shows(Vector { y: -9.0 }, Vector { x, y }))
    == [false, true, false, true, false, true]
}

test "what's east of someone who faces north is on her right, and shrinks with distance" {
  lens = Camera(origin, 2000.0, 1000.0)
  expect lens.pixel(Vector { x: 2.0, y: -10.0 }).distance_to(Vector { x: 1170.0, y: 706.0 }) < 0.01
  expect lens.pixel(Vector { x: 2.0, y: -20.0 }).distance_to(Vector { x: 1085.0, y: 638.0 }) < 0.01
}

test "a shape that she stands in is cut off below her, and not folded into the sky" {
  lens = Camera(origin, 2000.0, 1000.0)
  pixels = lens.outline([Vector { y: -9.0 }, Vector { x: 9.0, y: 9.0 }, Vector { x: -9.0, y: 9.0 }])
  expect pixels.size == 3 and pixels.all(pixel => pixel.y > lens.horizon)
}

test "the bird is big enough to follow, and no bigger than the rules allow for" (
  width: WindowPixels,
  height: WindowPixels,
) {
  lens = Camera(origin, F64(width), F64(height))
  for depth in [0.5, 2.0, 5.0, 9.0, 26.0, 60.0] {
    expect lens.bird_size(depth) > 33.0
    expect lens.bird_size(depth) / lens.focal * depth < sight.bird_length(depth) + 0.001
  }
}

// The top of this picture is 0.67 m above her eyes for each meter of depth, and the bird's middle
// is 0.1 m above its feet.
test "a bird that's overhead is in the picture for as long as its middle is" {
  lens = Camera(origin, 1280.0, 800.0)
  place = Vector { y: -1.0 }
  shown = [0.95, 1.05, 2.15, 2.2].map(level => lens.shows(place, lens.bird_middle(place, level)))
  expect shown == [false, true, true, false]
  expect not lens.shows(Vector { y: 1.0 }, lens.bird_middle(Vector { y: 1.0 }, eye_height))
}
