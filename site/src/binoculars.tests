// The binoculars as they're used on the page.
import test_tabs { BrowserTab, css, role, wait }
import ./player { end_outing, hold, map_of, set_out, text_of }
import ./rambler { Rambler, backing_toward }
import ./rules/camera { Screen }
import ./rules/stage { animal_in, desktop }
import ./rules/vector { Vector }
import ./rules/walker { Intent }
import ./rules/wildlife { Species }
import ./spotter
import ./scene/paint

with test_tabs

fn is_dark(tab: BrowserTab, x: F64, y: F64) -> Bool {
  color = tab.color_at(css(".scenery"), x, y)
  color.r + color.g + color.b < 60
}

// The button and the picture have to agree.
fn are_up(tab: BrowserTab) -> Bool {
  wait(200ms)
  is_pressed = tab.attribute(css("[aria-label=Binoculars]"), "aria-pressed") == "true"
  expect is_dark(tab, 1.0, 1.0) == is_pressed
  is_pressed
}

// The warthog's length on the canvas, and the journal's entries, while that holds everything still.
fn look_at_warthog(edit her: Rambler) -> (Int, Text) {
  her.pause()
  wait(200ms)
  place = animal_in(her.twin, :warthog).place_at(her.twin.seconds)
  length = spotter.flank_length(her.tab, desktop.camera(her.twin.her.pose), :warthog, place)
  entries = text_of(her.tab, ".sightings strong, .sightings small")
  her.resume()
  (length, entries)
}

test "a far-off warthog is drawn three times as long through them, and is noted and mapped" {
  set_time_limit(3m)
  var her = Rambler(20)
  her.play_frame(Intent { turn: -1.0 })
  her.stand(5.0)
  her.resize_window(desktop)
  (speck, nothing) = look_at_warthog(edit her)
  expect nothing == ""

  // The panels aren't magnified. The caption's words change, and so does its width.
  (panels, caption) = (css(".paper:not(footer), button"), css("footer"))
  (sizes, before) = (her.tab.bounding_boxes(panels), her.tab.bounding_box(caption))
  her.press("b")
  after = her.tab.bounding_box(caption)
  expect her.tab.bounding_boxes(panels) == sizes
  expect after.y == before.y and after.height == before.height
  her.stand(1.0)
  (length, entries) = look_at_warthog(edit her)
  expect entries == "1. Warthog | At 0:06, 38 m west, through binoculars"
  expect speck > 20 and (length - 3 * speck).abs() <= 3

  end_outing(her.tab, "Head home")
  expect text_of(her.tab, ".sightings strong, .sightings small") == entries
  expect spotter.is_on_map(her.tab, map_of(her.tab, her.twin).callouts[0])
}

// Without them nothing is drawn beyond 72 m, and haze has taken three quarters of its color by
// then.
test "a giraffe that's noted from 73 m is there to be seen on the canvas" {
  set_time_limit(3m)
  var her = Rambler(81)
  her.play_frame(Intent { turn: -1.0 })
  her.stand(0.6)
  her.press("b")
  her.stand(1.0)
  her.resize_window(desktop)
  her.pause()
  wait(200ms)
  expect her.tab.has_text(css(".sightings"), "Giraffe")
  (lens, place) =
    (desktop.camera(her.twin.her.pose), animal_in(her.twin, :giraffe).place_at(her.twin.seconds))
  (feet, depth) = (lens.pixel(place), lens.depth_of(place))
  expect depth > 72.0
  expect [1.0, -1.0].any(facing => {
    marks = spotter.count_animal_marks(:giraffe, paint.haziness((depth / 2.0).floor()), point => {
      pixel = feet + Vector { x: point.x * facing, y: -point.y } * (2040.0 / depth)
      her.tab.color_at(css(".scenery"), pixel.x, pixel.y)
    })

    marks >= 6
  })
}

// She backs up to the badger, so as not to note it on the way, and then faces it through them.
fn watch_badger(meters: F64, screen: Screen) -> Rambler {
  var her = Rambler(7)
  badger = animal_in(her.twin, :badger)
  while her.twin.her.pose.place.distance_to(badger.home) > meters + 0.3 {
    her.play_frame(backing_toward(her.twin, badger.home))
  }

  her.stand(0.6)
  her.press("b")
  while her.twin.her.pose.turn_to(badger.place_at(her.twin.seconds)).abs() > 0.5 {
    her.play_frame(Intent { turn: 1.0 })
  }

  her.resize_window(screen)
  for _ in 0..20 {
    turn = her.twin.her.pose.turn_to(badger.place_at(her.twin.seconds))
    her.play_frame(Intent { turn: if turn.abs() > 0.08 { turn.sign() } else { 0.0 } })
  }

  her
}

fn badger_entry(edit her: Rambler) -> Text? {
  her.pause()
  entries = her.tab.texts(css(".sightings li"))
  her.resume()
  entries.first_where(entry => entry.contains("Honey badger"))
}

test "a near badger that's wholly in their picture is noted" {
  set_time_limit(5m)
  (meters, screen) = each((13, desktop), (13, stage.phone), (11, stage.phone))
  var her = watch_badger(F64(meters), screen)
  entry = badger_entry(edit her) else "nothing"
  expect entry.contains(" {meters} m ") and entry.contains("through binoculars")
}

test "one that's below their picture isn't noted until she lowers them" {
  set_time_limit(5m)
  var her = watch_badger(6.0, desktop)
  place = animal_in(her.twin, :badger).place_at(her.twin.seconds)
  expect 5.0 < her.twin.her.pose.place.distance_to(place) < 7.0 and badger_entry(edit her) is none
  her.press("b")
  her.stand(1.0)
  expect badger_entry(edit her)?.contains("binoculars") == false
}

test "the rim is painted just where the rules take it to be" {
  set_time_limit(3m)
  screen = each(desktop, stage.phone)
  var her = Rambler(15)
  her.press("b")
  her.resize_window(screen)
  her.stand(0.2)
  lens = screen.camera(her.twin.her.pose)
  middle = Vector { x: screen.width, y: screen.height } / 2.0
  for (x, y) in [
    (0.0, 0.0), (0.5, 0.0), (1.0, 0.1), (1.0, 0.5), (1.0, 1.0), (0.5, 1.0), (0.0, 0.9),
  ] {
    ray = List.filled_by(
      400,
      i => Vector { x: x * screen.width, y: y * screen.height }.toward(middle, F64(i) / 400.0),
    )
    edge = ray.find_where(pixel => not lens.is_behind_rim(pixel)) else panic("it's all rim")
    expect is_dark(her.tab, ray[edge - 4].x, ray[edge - 4].y)
    expect not is_dark(her.tab, ray[edge + 4].x, ray[edge + 4].y)
  }
}

test "B stops her, she then turns slowly, and the journal leaves them up" {
  set_time_limit(3m)
  tab = set_out(number: 4242)
  expect not are_up(tab)
  tab.key_down("up")
  wait(1s)
  tab.press("b")
  start = text_of(tab, "#walked, #heading")
  wait(3s)
  tab.key_up("up")
  hold(tab, "down", 3s)
  expect start == "3 m | facing west" and text_of(tab, "#walked, #heading") == start
  hold(tab, "right", 3s)
  expect text_of(tab, "#walked, #heading") == "3 m | facing north"

  for key in ["j", "b", "escape"] { tab.press(key) }
  expect are_up(tab)
  tab.press("b")
  hold(tab, "up", 1s)
  expect not are_up(tab) and text_of(tab, "#walked") == "5 m"
}

test "the caption asks her to lower them, and not to walk, until they're down" {
  set_time_limit(3m)
  tab = set_out(number: 20)
  tab.press("b")
  expect tab.texts(role(:status)) == ["Lower the binoculars to walk."]
  tab.press("b")
  expect tab.texts(role(:status)) == ["Walk toward the bird, and it will lead you on."]
}

test "they wait for a cut, the chores wait for them, and the next outing begins with them down" {
  set_time_limit(5m)
  var her = Rambler(4242)
  her.reach_nest()
  tab = her.tab
  for key in ["f", "e", "b"] { her.press(key) }
  her.stand(2.8)
  expect tab.is_disabled("Binoculars") and not is_dark(tab, 0.0, 0.0)
  her.stand(0.2)
  expect tab.is_enabled("Binoculars") and tab.count(css(".chores button:disabled")) == 0

  for key in ["b", "f", "e", "l"] { her.press(key) }
  her.stand(4.0)
  expect are_up(tab) and ["Smoke", "Cut", "Leave"].all(label => tab.is_disabled(label))
  expect text_of(tab, ".discovery p")
    == "Lower the binoculars to walk or work. | 1 comb · 2 puffs · 1 s of calm · 0 stings"

  tab.resize(640, 400)
  end_outing(tab, "Sketch the map", is_asked: false)
  entries = tab.texts(css(".sightings small"))
  expect entries.size >= 2 and not entries.any(entry => entry.contains("binoculars"))
  tab.click("Walk it again")
  expect not are_up(tab)
}

test "all five buttons fit beside the longest heading, at any width" {
  set_time_limit(3m)
  tab = set_out(has_touch: each(false, true))
  hold(tab, "right", 600ms)
  tab.press("j")
  expect text_of(tab, "#heading") == "facing northwest"
  crowded = [320, 359, 360, 390, 560, 561, 800, 801, 1280].filter(width => {
    tab.resize(width, 600)
    tab.overflows_horizontally(css(".bar, .bar .paper"))
      or tab.bounding_box(css(".bar")).height > 56.0
  })

  expect crowded == []
}
