import test_tabs { BoundingBox, BrowserTab, TestColor, css, role, wait }
import ./map/layout { Callout }
import ./player {
  MapCanvas, colors_on_map, end_outing, hold, map_of, set_out, text_of, window_sizes,
}
import ./rambler { Rambler, ramble_in }
import ./rules/vector { Vector }
import ./scene/area { Area }

with test_tabs

const her_ink = TestColor { r: 0x24, g: 0x47, b: 0x6b, a: 255 }
const bird_ink = TestColor { r: 0xd2, g: 0x49, b: 0x1b, a: 255 }
const pencil_ink = TestColor { r: 0x3d, g: 0x2c, b: 0x22, a: 255 }

// Steers after the bird with the mouse, until she finds the bees.
fn follow_by_mouse(edit her: Rambler) {
  her.tab.point_at(css(".scenery"), 320.0, 200.0)
  her.tab.pointer_down()
  while not her.twin.is_nest_found and her.twin.seconds < 200.0 {
    turn = her.twin.her.pose.turn_to(her.twin.guide.pick.perch.place)
    pixels = (turn * 210.0).round().clamp(-170.0, 170.0)
    her.tab.point_at(css(".scenery"), 320.0 + pixels, 200.0)
    her.pass_frames(5, her.pointing(pixels))
  }

  // She has stopped at the sight of the bees, though the button is still down.
  her.stand(1.0)
  her.tab.pointer_up()
}

// How many of these points on the map's sheet have this color.
fn count_inked(tab: BrowserTab, points: [Vector], ink: TestColor) -> Int {
  colors_on_map(tab, points).count(color => color == ink)
}

test "a whole outing ends at the bees, with a true map, journal and figures" {
  set_time_limit(10m)
  var her = ramble_in(set_out(number: 15), 15)
  follow_by_mouse(edit her)
  (tab, twin) = (her.tab, her.twin)
  expect tab.has_text(role(:alert), "You found the bees!") and tab.is_disabled("Call")
  end_outing(tab, "Sketch the map")

  expect text_of(tab, "h1") == "You found the bees"
  expect text_of(tab, ".haul dd") == "0 combs | 0 combs | 0"
  expect tab.texts(css(".figures dd")) == [
    words.minutes_and_seconds(twin.seconds),
    "{twin.her.meters_walked.to_fixed(0)} m",
    "{twin.perches.size}",
    "0 times",
  ]
  seen = twin.notes.sightings.map(sighting => sighting.animal.species)
  expect seen.size >= 5
  expect tab.texts(css(".sightings strong"))
    == List.filled_by(seen.size, i => "{i + 1}. {seen[i].title}")

  // Her path is dashed and the bird's crosses it, so not every point of either has its own ink.
  sheet = map_of(tab, twin)
  expect count_inked(tab, sheet.her_path[60..80], her_ink) >= 5
  expect count_inked(tab, sheet.bird_path[60..80], bird_ink) >= 14
  expect count_inked(tab, sheet.callouts.map(callout => callout.seen_at), pencil_ink) == seen.size
}

// She has followed the bird to the bees or for this many seconds, and has a desktop's window.
fn after_following(number: Int, seconds: F64 = 200.0) -> Rambler {
  var her = Rambler(number)
  her.follow_bird(until_seconds: seconds)
  her.pause()
  her.resume()
  her.tab.resize(1280, 800)
  her
}

// This one leads north, and ends at the top left of the map.
const northern_woodland = 25

test "nothing is written through the map's title" {
  set_time_limit(5m)
  tab = after_following(northern_woodland).tab
  end_outing(tab, "Sketch the map")
  between_its_lines = List.filled_by(150, i => Vector { x: 50.0 + 2.0 * F64(i), y: 92.0 })
  expect colors_on_map(tab, between_its_lines).count(color => color.r < 150) == 0
}

test "nothing is written over the bird's path when she turns back" {
  set_time_limit(3m)
  her = after_following(northern_woodland, seconds: 10.0)
  end_outing(her.tab, "Head home")

  // The line is broken on purpose by the ring at each perch, and by the dot where she stopped.
  sheet = map_of(her.tab, her.twin)
  marks = sheet.perches + sheet.her_path[sheet.her_path.size - 1..]
  line = sheet.bird_path.filter(point => marks.all(mark => mark.distance_to(point) > 9.0))
  expect line.size > 20

  // The line is thin, so a pixel may have a little of the paper's color in it.
  expect colors_on_map(her.tab, line).filter(color => color.r < 200 or color.g > 110) == []
}

// Chromium makes the file in real time, and one long wait on the page's clock takes none of that.
fn save_from(tab: BrowserTab) {
  saved = tab.downloads().size
  tab.click("Save map")
  for _ in 0..5000 {
    if tab.downloads().size > saved { break }
    wait(1ms)
  }

  expect tab.downloads().size == saved + 1
}

test "an outing of no steps still has a map, which can be saved" {
  tab = set_out()
  end_outing(tab, "Head home")
  save_from(tab)
  expect tab.downloads()[0].name == "honeyguide-15.png"
}

test "the next outing starts afresh, in the same woodland or a new one" {
  set_time_limit(120s)
  (button, is_same) = each(("Walk it again", true), ("New woodland", false))
  tab = set_out()
  hold(tab, "up", 1s)
  expect text_of(tab, ".count") == "1"
  end_outing(tab, "Head home")
  tab.click(button)
  expect text_of(tab, "#walked, .count") == "0 m | 0"
  expect (tab.address() == "/?woodland=15") == is_same
  hold(tab, "up", 1s)
  wait(600ms)
  expect text_of(tab, "#walked") == "3 m"
}

test "on a phone that's held sideways, the outing ends with its map on the screen" {
  tab = set_out()
  tab.resize(844, 390)
  end_outing(tab, "Head home")
  map = tab.bounding_box(css("#map"))
  expect map.y >= 0.0 and map.y + map.height <= 390.0
}

test "the whole map and the heading fit in any window, with no scrolling" {
  set_time_limit(5m)
  tab = after_following(northern_woodland).tab
  end_outing(tab, "Sketch the map")
  too_small = window_sizes().filter(((width, height)) => {
    tab.resize(width, height)
    tab.overflows_horizontally(css("html, .report"))
      or tab.bounding_boxes(css("#map, h1"))
        .any(box => box.y < 0.0 or box.y + box.height > F64(height))
  })

  expect too_small == []
}

// How many pixels of the screen lie between the top and the bottom of the writing in an area.
fn ink_height(tab: BrowserTab, writing: Area) -> F64 {
  canvas = MapCanvas(tab)
  corner = writing.middle - writing.half
  columns = List.filled_by((writing.half.x / 1.5).to_int_clamped(), i => corner.x + 3.0 * F64(i))
  rows = List.filled_by((2.0 * writing.half.y).to_int_clamped(), i => corner.y + F64(i))
  [top, bottom] = [rows, rows.reversed()].map(inward => {
    inked = inward.first_where(y => columns.any(x => canvas.color_at(Vector { x, y }).r < 120))
    inked else panic("nothing is written there")
  }) else panic("there are two ways to look")

  (bottom - top + 1.0) * canvas.scale
}

// The part of an animal's area that's under its picture.
fn name_of(callout: Callout) -> Area {
  whole = callout.area()
  area.around([
    whole.middle + whole.half,
    callout.picture_at + Vector { x: -whole.half.x, y: 26.0 },
  ])
}

// In type of 10 pixels, a capital or a digit is about 6.5 high.
test "on a phone, the map's words for the start, the bees and the animals are big enough to read" {
  set_time_limit(5m)
  her = after_following(77)

  // The map may have been drawn before the window was narrowed.
  is_narrowed_later = each(false, true)
  if not is_narrowed_later { her.tab.resize(390, 800) }
  end_outing(her.tab, "Sketch the map")
  her.tab.resize(390, 800)
  sheet = map_of(her.tab, her.twin)
  expect sheet.labels.map(label => label.text) == ["Set out", "The bees!"]
  expect sheet.callouts.size == 3
  for writing in sheet.labels.map(label => label.area())
      + sheet.callouts.map(seen => name_of(seen)) {
    expect ink_height(her.tab, writing) > 6.2
  }
}

test "a map that's saved on a phone is the same as one that's saved on a desktop" {
  set_time_limit(3m)
  tab = set_out()
  hold(tab, "up", 2s)
  end_outing(tab, "Head home")

  // Each screen is sharp enough to be given the largest picture.
  for width in [390, 1280] {
    tab.resize(width, 800, pixel_ratio: 4.0)
    save_from(tab)
  }

  expect tab.downloads()[0].body.size > 100_000
  expect tab.downloads()[0].body == tab.downloads()[1].body
}

// The sheet is the square at the top of its canvas.
fn are_zoom_buttons_on_sheet(tab: BrowserTab) -> Bool {
  map = tab.bounding_box(css("#map"))
  buttons = tab.bounding_boxes(css(".map button"))
  expect buttons.size == 3
  buttons.any(button => button.overlaps(BoundingBox { ..map, height: map.width }))
}

test "on a desktop, the zoom buttons keep off the finished map" {
  set_time_limit(5m)
  tab = after_following(4242).tab
  end_outing(tab, "Sketch the map")
  expect not are_zoom_buttons_on_sheet(tab)
}

test "the zoom buttons keep off the map in any window, with a mouse or a touch screen" {
  set_time_limit(5m)
  tab = set_out(has_touch: each(false, true))
  end_outing(tab, "Head home")
  covered = (window_sizes() + [(901, 561), (901, 1080), (2560, 1440)]).filter(((width, height)) => {
    tab.resize(width, height)
    are_zoom_buttons_on_sheet(tab)
  })

  expect covered == []
}
