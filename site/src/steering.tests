import test_tabs { css, wait }
import ./player { hold, set_out, text_of }

with test_tabs

test "she walks while a key is held, and stops when it's let go" {
  tab = set_out()
  hold(tab, each("up", "w"), 1s)
  wait(2s)
  expect text_of(tab, "#walked") == "3 m"
}

test "a second's turn is about a quarter of a circle, either way" {
  tab = set_out()
  expect text_of(tab, "#heading") == "facing west"
  hold(tab, "right", 1s)
  wait(1s)
  expect text_of(tab, "#heading") == "facing north"
  hold(tab, "a", 2s)
  wait(1s)
  expect text_of(tab, "#walked, #heading") == "0 m | facing south"
}

test "a pointer held at the edge turns her, and one in the middle walks her" {
  tab = set_out()
  tab.point_at(css(".scenery"), 635.0, 200.0)
  tab.pointer_down()
  wait(1s)
  expect text_of(tab, "#walked, #heading") == "0 m | facing north"
  tab.point_at(css(".scenery"), 320.0, 200.0)
  wait(1s)
  tab.pointer_up()
  wait(2s)
  expect text_of(tab, "#walked, #heading") == "3 m | facing north"
}

test "a second finger doesn't take over, and an interrupted touch stops her" {
  tab = set_out()
  tab.finger_down(css(".scenery"), 320.0, 200.0)
  tab.finger_down(css(".scenery"), 630.0, 200.0, finger: 2)
  wait(1s)
  tab.finger_up(finger: 2)
  wait(1s)
  tab.cancel_touch()
  wait(2s)
  expect text_of(tab, "#walked, #heading") == "6 m | facing west"
}
