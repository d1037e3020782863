import test_tabs { css, wait }
import ./player { hold, set_out, text_of }
import ./rambler { Rambler }
import ./rules/walker { Intent }

with test_tabs

test "she walks while a key is held, and stops when it's let go" {
  tab = set_out()
  hold(tab, each("up", "w"), 1s)
  wait(2s)
  expect text_of(tab, "#walked") == "3 m"
}

test "a second's turn is about a quarter of a circle, either way" {
  tab = set_out()
  expect text_of(tab, "#heading") == "facing west"
  hold(tab, "right", 1s)
  wait(1s)
  expect text_of(tab, "#heading") == "facing north"
  hold(tab, "a", 2s)
  wait(1s)
  expect text_of(tab, "#walked, #heading") == "0 m | facing south"
}

test "S backs her up, and D turns her to the right" {
  tab = set_out(number: 15)
  hold(tab, "s", 2s)
  wait(1s)
  hold(tab, "d", 1s)
  wait(1s)
  expect text_of(tab, "#walked, #heading") == "3 m | facing north"
}

test "pressing Ctrl stops her, though the arrow is still down" {
  tab = set_out(number: 15)
  tab.key_down("up")
  wait(1s)
  tab.press("ctrl")
  wait(3s)
  expect text_of(tab, "#walked") == "3 m"
}

test "a pointer held at the edge turns her, and one in the middle walks her" {
  tab = set_out()
  tab.point_at(css(".scenery"), 635.0, 200.0)
  tab.pointer_down()
  wait(1s)
  expect text_of(tab, "#walked, #heading") == "0 m | facing north"
  tab.point_at(css(".scenery"), 320.0, 200.0)
  wait(1s)
  tab.pointer_up()
  wait(2s)
  expect text_of(tab, "#walked, #heading") == "3 m | facing north"
}

test "a second finger doesn't take over, and an interrupted touch stops her" {
  tab = set_out()
  tab.finger_down(css(".scenery"), 320.0, 200.0)
  tab.finger_down(css(".scenery"), 630.0, 200.0, finger: 2)
  wait(1s)
  tab.finger_up(finger: 2)
  wait(1s)
  tab.cancel_touch()
  wait(2s)
  expect text_of(tab, "#walked, #heading") == "6 m | facing west"
}

test "the distance stops when she's caught beside the giraffe, and steering away frees her" {
  set_time_limit(3m)
  var her = Rambler(148)
  for _ in 0..5 * 90 { her.play_frame(Intent { walk: 1.0 }) }
  her.pause()
  caught = her.twin.her
  expect 48.0 < caught.meters_walked < 60.0

  her.resume()
  for _ in 0..5 { her.play_frame(Intent { turn: 1.0 }) }
  for _ in 0..15 { her.play_frame(Intent { walk: 1.0 }) }
  her.pause()
  expect her.twin.her.pose.place.distance_to(caught.pose.place) > 4.0
}
