import math
import test_tabs { BoundingBox, BrowserTab, TestColor, css, wait }
import ./player { end_outing, hold, map_of, set_out }
import ./rambler { Rambler, backing_toward, heading_for, is_in_view, ramble_in, sightseeing }
import ./rules/growth
import ./rules/outing { Outing }
import ./rules/stage { desktop }
import ./rules/vector { Vector }
import ./rules/walker { Intent }
import ./rules/wildlife { Animal, Species }
import ./rules/woodland { nest_height }
import ./scene/picture { at }
import ./spotter { count_animal_marks, count_bird_marks, is_on_map }
import ./words

with test_tabs

const belly = TestColor { r: 0xf1, g: 0xea, b: 0xdb, a: 255 }
const badge = TestColor { r: 0x9a, g: 0x4a, b: 0x1c, a: 255 }

// Whether a color is on the canvas within 12 pixels to either side of a point.
fn shows_near(tab: BrowserTab, color: TestColor, x: F64, y: F64) -> Bool {
  for offset in -12..=12 {
    if tab.color_at(css(".scenery"), x + F64(offset), y) == color { return true }
  }

  false
}

test "the bird is painted on its first perch, straight ahead and with nothing over it" {
  set_time_limit(120s)
  number = each(1, 2, 15)
  trip = Outing(growth.grow(number))
  feet = Camera(trip.her.pose, 640.0, 400.0).pixel(trip.guide.place(), height: trip.guide.height())
  expect shows_near(set_out(number: number), belly, 320.0, feet.y - 7.0)
}

test "when she turns away, a badge on the other side points back to the bird" {
  set_time_limit(120s)
  (key, badge_x, other_x) = each(("right", 16.0, 624.0), ("left", 624.0, 16.0))
  tab = set_out()
  expect not shows_near(tab, badge, badge_x, 198.0)
  hold(tab, key, 1s)
  wait(200ms)
  expect shows_near(tab, badge, badge_x, 198.0) and not shows_near(tab, badge, other_x, 198.0)
}

test "the animal that goes into the journal is there to be seen on the canvas" {
  set_time_limit(120s)
  var her = ramble_in(set_out(number: 15), 15)
  her.stand(1.0)
  (tab, twin) = (her.tab, her.twin)
  expect tab.texts(css(".count")) == ["1"]

  impala = twin.notes.sightings[0].animal
  back = Camera(twin.her.pose, 640.0, 400.0).pixel(impala.place_at(twin.seconds), height: 1.02)

  // Its coat is much redder than the turf behind it.
  coat = tab.color_at(css(".scenery"), back.x, back.y)
  expect impala.species == :impala and coat.r > coat.g + 55
}

// A desktop, a tall phone, and a phone on its side.
const windows = [(1280, 800), (390, 800), (640, 360)]

fn look_through(her: Rambler, size: (Int, Int)) -> Camera {
  her.tab.resize(size.0, size.1)
  wait(200ms)
  Camera(her.twin.her.pose, F64(size.0), F64(size.1))
}

// The canvas's color at a pixel, which mustn't be under the caption or the buttons.
fn color_seen(tab: BrowserTab, pixel: Vector) -> TestColor {
  spot = BoundingBox { x: pixel.x, y: pixel.y, width: 1.0, height: 1.0 }
  expect not tab.bounding_boxes(css(".paper")).any(panel => panel.overlaps(spot))
  tab.color_at(css(".scenery"), pixel.x, pixel.y)
}

// A twig or the edge of a trunk may cross one of its three marks.
fn is_bird_painted(her: Rambler, lens: Camera) -> Bool {
  perch = her.twin.guide.pick.perch
  feet = lens.pixel(perch.place, height: perch.height)
  size = lens.bird_size(lens.depth_of(perch.place))
  [size, -size].any(across => {
    count_bird_marks(point => color_seen(her.tab, feet + at(point.x * across, -point.y * size)))
      >= 2
  })
}

// The opacity of the patch of light round the bird, where that's in front of something.
fn glow_over(trip: Outing, lens: Camera, pixel: Vector, depth: F64) -> F64 {
  bird = trip.guide.place()
  if not (camera.near < lens.depth_of(bird) < depth) { return 0.0 }
  size = lens.bird_size(lens.depth_of(bird))
  middle = lens.pixel(bird, height: trip.guide.height()) - at(0.0, size * 0.35)
  0.6 * ((1.0 - middle.distance_to(pixel) / size) / 0.7).clamp(0.0, 1.0)
}

fn is_animal_painted(her: Rambler, lens: Camera, animal: Animal) -> Bool {
  place = animal.place_at(her.twin.seconds)
  (feet, depth) = (lens.pixel(place), lens.depth_of(place))
  [1.0, -1.0].any(facing => {
    marks = count_animal_marks(animal.species, paint.haziness(depth.floor()), point => {
      pixel = feet + at(point.x * facing, -point.y) * (lens.focal / depth)
      spotter.under_glow(color_seen(her.tab, pixel), glow_over(her.twin, lens, pixel, depth))
    })

    marks >= 6
  })
}

fn is_bird_on_show(trip: Outing) -> Bool {
  trip.guide.is_perched() and stage.is_in_sight(trip, trip.guide.place())
}

// The journal's animals that are in view now.
fn animals_on_show(trip: Outing) -> List<Animal> {
  noted = trip.notes.sightings.map(seen => seen.animal)
  noted.filter(animal => is_in_view(animal, trip, trip.her.pose))
}

fn expect_all_painted(edit her: Rambler) {
  her.pause()
  animals = animals_on_show(her.twin)
  for size in windows {
    lens = look_through(her, size)
    if is_bird_on_show(her.twin) { expect is_bird_painted(her, lens) }
    for animal in animals {
      // The faint rings of the bird's call may be passing over it. Nothing solid moves meanwhile.
      if not is_animal_painted(her, lens, animal) { wait(1s) }
      expect is_animal_painted(her, lens, animal)
    }
  }

  her.resume()
}

test "the bird is painted on perch after perch, and all ten animals in the wood and on the map" {
  set_time_limit(10m)
  var her = Rambler(15), perches = List<Vector>(), returns = 0, animals = Set<Species>()
  for frame in 0..1000 {
    if her.twin.is_nest_found { break }

    // The bird doubles back twice: once when she stands about, and once when she calls.
    if frame == 300 { her.call() }
    is_idle = 50 <= frame < 105 or 300 <= frame < 320
    her.play_frame(if is_idle { Intent {} } else { sightseeing(her.twin) })

    checked = perches.size + animals.size
    for animal in animals_on_show(her.twin) { animals.add(animal.species) }
    if is_bird_on_show(her.twin) and not perches.has(her.twin.guide.place()) {
      perches.push(her.twin.guide.place())
      if her.twin.guide.errand == :doubling_back { returns += 1 }
    }

    if perches.size + animals.size > checked { expect_all_painted(edit her) }
  }

  expect animals.size == Species.all.size
  expect perches.size >= 20
  expect returns == 2

  expect_all_painted(edit her)
  her.tab.resize(1280, 800)
  end_outing(her.tab, "Sketch the map")
  for species in Species.all { expect her.tab.has_text(css(".sightings"), species.title) }
  expect map_of(her.tab, her.twin).callouts.count(callout => is_on_map(her.tab, callout))
    == Species.all.size
}

// She stops right under the bird's branch in woodland 21. In 33, she's in a corner where the only
// perch is a grass stem at arm's length.
test "a bird that's called into a tight corner perches where she can see it" {
  set_time_limit(3m)
  (number, frames_walked) = each((21, 45), (33, 22))
  var her = Rambler(number)
  for frame in 0..frames_walked + 5 {
    her.play_frame(Intent { walk: if frame < frames_walked { 1.0 } else { 0.0 } })
  }

  her.call()
  for _ in 0..30 {
    her.play_frame(Intent { turn: heading_for(her.twin, her.twin.guide.pick.perch.place).turn })
  }

  her.pause()
  expect is_bird_on_show(her.twin)
  for size in windows { expect is_bird_painted(her, look_through(her, size)) }
}

test "a bird that's called while she's right under the nest's branch perches where she can see it" {
  set_time_limit(5m)
  var her = Rambler(15)
  nest = her.twin.plan.nest
  her.follow_bird(until_within: 10.0)
  while her.twin.her.pose.place.distance_to(nest.perch.place) > 0.4 {
    her.play_frame(backing_toward(her.twin, nest.perch.place))
  }

  for _ in 0..3 { her.play_frame(Intent {}) }
  expect not her.twin.is_nest_found and her.twin.guide.place().distance_to(nest.perch.place) == 0.0
  her.call()
  for _ in 0..25 {
    her.play_frame(Intent { turn: heading_for(her.twin, her.twin.guide.pick.perch.place).turn })
  }

  her.pause()
  expect 2.0 < her.twin.her.pose.place.distance_to(her.twin.guide.place()) <= 9.0
  for size in windows { expect is_bird_painted(her, look_through(her, size)) }
}

// In woodland 394 she stops to look at the elephant from just behind a low branch.
test "an animal isn't hidden by a branch as it goes into the journal" {
  set_time_limit(3m)
  var her = Rambler(394)
  while not her.twin.notes.sightings.any(seen => seen.animal.species == :elephant) {
    her.play_frame(sightseeing(her.twin))
  }

  her.pause()
  lens = look_through(her, (1280, 800))
  elephant = her.twin.notes.sightings[her.twin.notes.sightings.size - 1].place()
  body = [1.4, 1.8, 2.2].flat_map(
    height => [-15.0, 0.0, 15.0].map(aside => lens.pixel(elephant, height: height) + at(aside, 0.0))
  )

  // At this distance its hide is a pale gray, with about 170 of red. Bark has under 100.
  expect body.count(pixel => color_seen(her.tab, pixel).r < 130) == 0
}

// In woodland 46 the tree is well to one side of the bird. Up is still down after the find. Keys
// can't steer straight enough to keep that tree on a phone's screen, so outing.tests has the phone.
test "she finds the bees as they come in range, and turns to them unless she's steered afresh" {
  set_time_limit(5m)
  is_steered = each(false, true)
  var her = Rambler(46)
  tree = her.twin.plan.nest.tree
  while not her.twin.is_nest_found {
    if her.twin.her.pose.place.distance_to(tree) < 11.0 {
      her.resize_window(desktop)
      expect not her.tab.is_visible("Sketch the map")
    }

    her.play_frame(Intent { ..heading_for(her.twin, her.twin.guide.place()), walk: 1.0 })
  }

  her.catch_up()
  expect her.tab.is_visible("Sketch the map")
  expect her.twin.her.pose.place.distance_to(tree) > 7.7
  if is_steered { hold(her.tab, "w", 200ms) }
  for _ in 0..5 { her.play_frame(Intent { walk: 1.0 }) }
  her.catch_up()

  // The comb is yellow and the bark is gray. A bee may be passing in front of either.
  level = desktop.camera(her.twin.her.pose).pixel(tree, height: nest_height).y
  ahead = List.filled_by(9, i => color_seen(her.tab, at(640.0, level - 2.0 * F64(i))))
  expect (ahead.count(color => color.r > color.b + 130) >= 5) == not is_steered
}

// What's painted at the bird's nest while the journal holds everything still.
fn sights_at_nest(edit her: Rambler) -> Text {
  her.pause()
  (lens, tree) = (look_through(her, (1280, 800)), her.twin.plan.nest.tree)
  around = List.filled_by(400, i => vector.along(F64(i) * 2.4) * (1.1 + 0.5 * F64(i) / 400.0))
  bark = spotter.colors_at_nest(her.tab, lens, tree, around)
  ring = List
    .filled_by(12, i => vector.along(math.tau * (F64(i) + 0.5) / 12.0))
    .map(point => at(0.66 * point.x, -0.96 * point.y))
  cut = spotter.colors_at_nest(her.tab, lens, tree, ring).count(color => color.g > color.r + 60)
  corner = her.tab.color_at(css(".scenery"), 2.0, 2.0)
  sights = [
    (true, words.combs(spotter.count_combs(her.tab, lens, tree))),
    (bark.count(color => color.b > 160) > 60, "smoke"),
    (bark.any(color => color.r > 200 and color.g < 60), "angry bees"),
    (cut > 0, "{cut}/12 cut"),
    (corner.r > corner.b + 60, "a sting"),
  ]
  her.resume()
  sights.filter(sight => sight.0).map(sight => sight.1).join(", ")
}

test "the picture shows the combs, smoke, the bees' mood, a cut, a sting, the wax and the bird on it" {
  set_time_limit(5m)
  var her = Rambler(4242)
  her.reach_nest()
  expect sights_at_nest(edit her) == "4 combs, angry bees"
  for (key, seconds, sights) in [
    ("f", 1.0, "4 combs, smoke"),
    ("e", 1.0, "4 combs, smoke, 4/12 cut"),
    ("e", 1.0, "4 combs, smoke, 8/12 cut"),
    ("e", 1.0, "3 combs, smoke"),
    ("e", 3.0, "2 combs, smoke"),
    ("e", 1.2, "2 combs, angry bees, a sting"),
    ("l", 2.0, "2 combs, angry bees"),
  ] {
    her.press(key)
    her.stand(seconds)
    expect sights_at_nest(edit her) == sights
  }

  wax = her.twin.her.pose.place
  for (meters, seconds, sights) in [(5.4, 1.0, "comb"), (6.5, 1.0, "comb, bird"), (7.0, 5.0, "")] {
    her.walk_until(wax, meters)
    her.stand(seconds)
    her.pause()
    for size in windows {
      expect spotter.sights_on_ground(her.tab, look_through(her, size), wax) == sights
    }

    her.resume()
  }
}
