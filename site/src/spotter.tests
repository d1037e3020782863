// Helpers that know the bird and the animals by their colors on a canvas.
import test_tabs { BrowserTab, TestColor, css }
import ./map/layout { Callout }
import ./player { MapCanvas }
import ./rules/camera { Camera }
import ./rules/vector { Vector }
import ./rules/wildlife { Species }
import ./rules/woodland { nest_height }
import ./scene/paint { Color }
import ./scene/picture { at }

// A level line along an animal's body, in meters from its feet, and the two colors that it crosses.
data Flank { height: F64, rump: F64, chest: F64, colors: [Color; 2] }

table flank_of(species: Species) -> Flank {
  :elephant => Flank { height: 2.0, rump: -1.8, chest: 1.9, colors: [0x857d7a, 0x6d6564] }
  :giraffe  => Flank { height: 2.35, rump: -0.85, chest: 0.6, colors: [0xeed49c, 0xa85c26] }
  :zebra    => Flank { height: 1.1, rump: -0.8, chest: 0.55, colors: [0xf7f2e6, 0x221b19] }
  :kudu     => Flank { height: 1.2, rump: -0.7, chest: 0.55, colors: [0x8f7b68, 0xf7f2e6] }
  :sable    => Flank { height: 1.2, rump: -0.7, chest: 0.55, colors: [0x352a28, 0x221b19] }
  :impala   => Flank { height: 0.95, rump: -0.5, chest: 0.4, colors: [0xb9632c, 0xdb9a58] }
  :warthog  => Flank { height: 0.55, rump: -0.5, chest: 0.55, colors: [0x74645c, 0x54463f] }
  :baboon   => Flank { height: 0.68, rump: -0.38, chest: 0.32, colors: [0x84703f, 0x63522e] }
  :hornbill => Flank { height: 0.55, rump: -0.3, chest: 0.2, colors: [0x221b19, 0x4d4645] }
  :badger   => Flank { height: 0.3, rump: -0.42, chest: 0.5, colors: [0x221b19, 0xf7f2e6] }
}

// How many of eight points along an animal's flank have its colors. `color_at` is given meters from
// its feet, as if it faced right.
pub fn count_animal_marks(species: Species, hazy: F64, color_at: fn(Vector) -> TestColor) -> Int {
  flank = flank_of(species)
  (rump, chest) = (at(flank.rump, flank.height), at(flank.chest, flank.height))
  points = List.filled_by(8, i => rump.toward(chest, F64(i) / 7.0))
  points.count(point => is_blend(color_at(point), flank.colors, hazy))
}

pub fn is_on_map(tab: BrowserTab, callout: Callout) -> Bool {
  height = wildlife.height_of(callout.species)
  size = 58.0 / max(height, 2.0 * callout.species.reach)
  canvas = MapCanvas(tab)
  marks = count_animal_marks(callout.species, 0.0, point => {
    canvas.color_at(callout.picture_at + at(point.x, height / 2.0 - point.y) * size - at(0.0, 5.0))
  })

  marks >= 6
}

// How many pixels an animal's colors run for along its flank, up to 60 to each side of its middle.
// A boulder nearby may be the same gray, so it's the longest run that counts.
pub fn flank_length(tab: BrowserTab, lens: Camera, species: Species, place: Vector) -> Int {
  (flank, hazy) = (flank_of(species), paint.haziness(lens.seeming(lens.depth_of(place)).floor()))
  middle = lens.pixel(place, height: flank.height)
  var run = 0, longest = 0
  for offset in -60..=60 {
    color = tab.color_at(css(".scenery"), middle.x + F64(offset), middle.y)
    run = if is_blend(color, flank.colors, hazy) { run + 1 } else { 0 }
    longest = max(longest, run)
  }

  longest
}

// How many of the bird's belly, crown and wing have their colors. `color_at` is given bird lengths
// from its feet, as if it faced right.
pub fn count_bird_marks(color_at: fn(Vector) -> TestColor) -> Int {
  marks: List<(Vector, [Color; 2])> = [
    (at(0.15, 0.22), [0xf1eadb, 0xf1eadb]),
    (at(0.15, 0.66), [0x4b3c35, 0x0d0908]),
    (at(-0.1, 0.35), [0x46372f, 0x5b4a40]),
  ]
  marks.count(((point, colors)) => is_blend(color_at(point), colors, 0.0))
}

// The color that lies under the bird's pale yellow glow.
pub fn under_glow(found: TestColor, opacity: F64) -> TestColor {
  [r, g, b] = [(found.r, 0xff), (found.g, 0xef), (found.b, 0xb8)].map(((level, glow)) => {
    ((F64(level) - F64(glow) * opacity) / (1.0 - opacity)).round().to_int_clamped()
  }) else panic("there are three channels")

  TestColor { r, g, b, a: found.a }
}

// A stripe may be narrower than a pixel, so any mix of the two colors will do.
fn is_blend(found: TestColor, colors: [Color; 2], hazy: F64) -> Bool {
  List.filled_by(51, i => F64(i) / 50.0).any(share => {
    [(found.r, 16), (found.g, 8), (found.b, 0)].all(((level, shift)) => {
      levels = [colors[0], colors[1], paint.haze].map(color => F64((color >> shift) & 0xff))
      own = levels[0] + (levels[1] - levels[0]) * share
      (F64(level) - own - (levels[2] - own) * hazy).abs() <= 4.0
    })
  })
}

// The colors at some points round a nest, which are in meters from its middle.
pub fn colors_at_nest(
  tab: BrowserTab,
  lens: Camera,
  tree: Vector,
  points: [Vector],
) -> List<TestColor> {
  (middle, scale) = (lens.pixel(tree, height: nest_height), lens.focal / lens.depth_of(tree))
  points.map(
    point => tab.color_at(css(".scenery"), middle.x + point.x * scale, middle.y - point.y * scale)
  )
}

pub fn is_honey(color: TestColor) -> Bool { color.r > 190 and color.g > 120 and color.b < 80 }

// Combs hang in three columns. A bee may be in front of part of one, or of an empty place.
pub fn count_combs(tab: BrowserTab, lens: Camera, tree: Vector) -> Int {
  sides = [-0.28, 0.28].flat_map(x => [at(x, 0.22), at(x, -0.25)])
  (sides + [at(0.0, 0.47), at(0.0, 0.0), at(0.0, -0.47)]).count(place => {
    points = List.filled_by(7, i => place + at(0.0, 0.05 * F64(i - 3)))
    colors_at_nest(tab, lens, tree, points).count(color => is_honey(color)) >= 4
  })
}

// What's painted at a place on the ground, where there may be a comb and a feeding bird.
pub fn sights_on_ground(tab: BrowserTab, lens: Camera, place: Vector) -> Text {
  (feet, size) = (lens.pixel(place), lens.bird_size(lens.depth_of(place)))
  colors_along = [0.12, -0.12].map(down => List.filled_by(25, i => {
    tab.color_at(css(".scenery"), feet.x + size * F64(i - 12) / 22.0, feet.y + size * down)
  }))

  [low, high] = colors_along else panic("there are two lines")
  is_on_leaf = [low[0], low[24]].all(color => color.g > color.r)
  has_comb = is_on_leaf and low.count(color => color.r > 230 and color.b < 140) >= 8
  has_bird = high.any(color => color == TestColor { r: 0xf1, g: 0xea, b: 0xdb, a: 255 })
  [(has_comb, "comb"), (has_bird, "bird")].filter(sight => sight.0).map(sight => sight.1).join(", ")
}
