// The harvest as it's played on the page, by its keys, its buttons and its caption.
import test_tabs { BoundingBox, BrowserTab, TestColor, css, role, wait }
import ./player {
  box_of, clear_box, colors_on_map, end_outing, hold, map_of, small_window, text_of, window_sizes,
}
import ./rambler { Rambler }
import ./rules/camera { Camera }
import ./rules/outing { Outing }
import ./rules/vector { Vector }
import ./rules/walker { Intent }
import ./rules/woodland { nest_height }
import ./scene/area { Area }
import ./words

with test_tabs

fn enabled_buttons(tab: BrowserTab) -> Text {
  ["Smoke", "Cut", "Leave", "Back"]
    .filter(label => tab.count(css("[aria-label={label}]:enabled")) == 1)
    .join(" ")
}

fn caption(tab: BrowserTab) -> Text { text_of(tab, ".discovery p") }

fn outcome(tab: BrowserTab) -> Text { text_of(tab, "h1, .haul dd") }

// The paths cross the mark, so only some of it shows.
fn is_meal_marked(tab: BrowserTab, twin: Outing) -> Bool {
  meal = map_of(tab, twin).meals[0]
  points = List.filled_by(12, i => meal + vector.along(F64(i) * 0.52) * 7.0)
  yellow = TestColor { r: 0xff, g: 0xd2, b: 0x1f, a: 255 }
  colors_on_map(tab, points).count(color => color == yellow) >= 3
}

test "the keys, the buttons and the caption go through two cuts, a sting and a meal" {
  set_time_limit(5m)
  var her = Rambler(4242)
  (tab, tree) = (her.tab, her.twin.plan.nest.tree)
  her.find_bees()
  returns = her.twin.guide.times_doubled_back
  for key in ["f", "e", "l"] { her.press(key) }
  expect enabled_buttons(tab) == ""
  expect caption(tab)
    == "You found the bees! Walk up to the tree. | 0 combs · 3 puffs · 0 s of calm · 0 stings"

  her.walk_until(tree, 4.7)
  expect enabled_buttons(tab) == "Smoke Cut"
  expect tab.texts(role(:alert)) == ["You found the bees! Smoke the bees."]
  her.press("f")
  expect caption(tab) == "Cut a comb. | 0 combs · 2 puffs · 8 s of calm · 0 stings"
  for pause in [0.2, 0.8] {
    her.stand(pause)
    her.press("e")
  }

  her.stand(2.0)
  expect enabled_buttons(tab) == "Smoke"
  expect caption(tab) == "Cutting. Stay where you are. | 0 combs · 2 puffs · 5 s of calm · 0 stings"
  her.stand(0.2)
  expect enabled_buttons(tab) == "Smoke Cut Leave"
  expect caption(tab)
    == "Cut a comb, or leave wax for the bird. | 1 comb · 2 puffs · 5 s of calm · 0 stings"
  for pause in [0.4, 3.4] {
    her.stand(pause)
    her.press("e")
  }

  expect caption(tab)
    == "The calm won’t last. Puff again! | 2 combs · 2 puffs · 1 s of calm · 0 stings"
  her.stand(1.2)
  expect caption(tab)
    == "Stung! Smoke the bees, or leave wax for the bird. | 2 combs · 2 puffs · 0 s of calm · 1 sting"

  for _ in 0..2 { her.press("l") }
  her.walk_until(tree, 10.2)
  expect enabled_buttons(tab) == "Back"
  expect caption(tab)
    == "Move 6 to 9 m away from the comb. | 1 comb · 2 puffs · 0 s of calm · 1 sting"
  her.lure_bird()
  expect tab.texts(role(:alert)) == ["It’s eating. Keep more than 3 m away."]
  her.stand(4.0)
  expect enabled_buttons(tab) == "Leave" and tab.has_text(role(:alert), "Walk up to the tree.")

  tab.resize(1280, 800)
  end_outing(tab, "Sketch the map", is_asked: false)
  expect outcome(tab) == "Honey for you, wax for the bird | 1 comb | 1 comb | 1"
  expect tab.texts(css(".figures dd")).last() == returns.with_noun("time", "times")
  expect is_meal_marked(tab, her.twin)
}

test "the journal pauses a cut and the calm, and the keys still work after a button is pressed" {
  set_time_limit(5m)
  var her = Rambler(4242)
  her.reach_nest()
  tab = her.tab
  tab.resize(640, 400)
  tab.click("Smoke")
  wait(5s)
  tab.click("Smoke")
  wait(2s)
  tab.click("Cut")
  wait(1s)

  tab.press("j")
  tab.set_frame_rate(1)
  wait(30s)
  tab.press("f")
  expect tab.count(css(".chores button:disabled")) == 3
  wait(30s)
  tab.set_frame_rate(5)
  tab.press("escape")

  wait(1800ms)
  expect text_of(tab, "#supplies") == "0 combs · 1 puff · 4 s of calm · 0 stings"
  wait(200ms)
  expect text_of(tab, "#supplies") == "1 comb · 1 puff · 3 s of calm · 0 stings"
  wait(1s)
  tab.press("e")
  wait(2200ms)
  expect text_of(tab, "#supplies") == "1 comb · 1 puff · 0 s of calm · 1 sting"

  tab.click("Smoke")
  tab.click("Cut")
  hold(tab, "down", 1400ms)
  wait(8s)
  expect caption(tab)
    == "The smoke is spent. Leave the bird a comb. | 1 comb · 0 puffs · 0 s of calm · 1 sting"
}

test "after three stings, the keys and the buttons do nothing" {
  set_time_limit(5m)
  var her = Rambler(4242)
  her.reach_nest()
  her.press_each([("e", 1.0), ("e", 1.0), ("e", 1.0), ("f", 1.0), ("e", 1.0)])
  expect enabled_buttons(her.tab) == ""
  expect caption(her.tab)
    == "You’re too sore to cut. Sketch the map. | 0 combs · 3 puffs · 0 s of calm · 3 stings"
  her.tab.resize(640, 400)
  end_outing(her.tab, "Sketch the map", is_asked: false)
  expect outcome(her.tab) == "You found the bees | 0 combs | 0 combs | 3"
}

test "a bird that's frightened off has had nothing, and that heading fits in any window" {
  set_time_limit(5m)
  var her = Rambler(4242)
  her.reach_nest()
  her.cut_two_and_leave_one()
  (tab, wax) = (her.tab, her.twin.her.pose.place)
  her.lure_bird()
  expect tab.has_text(role(:alert), "It’s eating.")
  her.walk_until(wax, 2.2)
  expect her.twin.her.pose.place.distance_to(wax) < 3.0
  her.stand(5.0)
  expect tab.texts(role(:alert)) == ["Move 6 to 9 m away from the comb."]

  tab.resize(1280, 800)
  end_outing(tab, "Sketch the map")
  expect outcome(tab) == "Honey for you, nothing for the bird | 1 comb | 0 combs | 0"
  too_small = window_sizes().filter(((width, height)) => {
    tab.resize(width, height)
    heading = tab.bounding_box(css("h1"))
    tab.overflows_horizontally(css("html, .report")) or heading.y + heading.height > F64(height)
  })

  expect too_small == []
}

// The dark hollow that the combs hang in.
fn nest_box(lens: Camera, tree: Vector) -> BoundingBox {
  middle = lens.pixel(tree, height: nest_height)
  half = Vector { x: 0.48, y: 0.76 } * (lens.focal / lens.depth_of(tree))
  box_of(Area { middle, half })
}

test "in any window, the buttons and a long caption keep off the nest, the view and each other" {
  set_time_limit(5m)
  var her = Rambler(4242, has_touch: each(false, true))
  her.reach_nest()
  her.press_each([("e", 0.2), ("e", 0.2), ("f", 0.0), ("e", 7.0), ("e", 1.2)])
  her.pause()
  expect her.tab.has_text(css("footer"), "Stung! You’re too sore to cut. Leave the bird a comb.")
  crowded = window_sizes().filter(((width, height)) => {
    her.tab.resize(width, height)
    lens = Camera(her.twin.her.pose, F64(width), F64(height))
    clear = [clear_box(lens), nest_box(lens, her.twin.plan.nest.tree)]
    parts = her.tab.bounding_boxes(css(".bar .paper, .chores button, .discovery p"))
    (parts + [her.tab.bounding_box(css("footer"))]).any(
      part => part.x < 0.0
        or part.x + part.width > lens.width
        or clear.any(box => box.overlaps(part))
    ) or parts.any(part => parts.count(other => other.overlaps(part)) > 1)
  })

  expect crowded == []
}

type Presser = finger | mouse | space_bar | enter_key

fn press_back(tab: BrowserTab, presser: Presser) {
  match presser {
    :finger => tab.finger_down("Back", 20.0, 15.0)
    :mouse => {
      tab.hover("Back")
      tab.pointer_down()
    }
    :space_bar | :enter_key => {
      tab.focus("Back")
      tab.key_down(if presser == :space_bar { "space" } else { "enter" })
    }
  }
}

fn let_go(tab: BrowserTab, presser: Presser) {
  match presser {
    :finger => tab.finger_up()
    :mouse => tab.pointer_up()
    :space_bar | :enter_key => {
      key = if presser == :space_bar { "space" } else { "enter" }
      tab.key_repeat(key)
      tab.key_up(key)
    }
  }
}

fn expect_in_step(edit her: Rambler) {
  her.stand(1.0)
  expect text_of(her.tab, "#walked") == words.meters(her.twin.her.meters_walked)
}

test "however Back is held it's the down arrow, and letting go as the comb goes leaves no other" {
  set_time_limit(10m)
  presser = each(Presser.all)
  var her = Rambler(4242)
  her.reach_nest()
  her.cut_two_and_leave_one()
  her.press("b")
  tab = her.tab
  her.resize_window(small_window)
  expect enabled_buttons(tab) == ""
  her.press("b")
  press_back(tab, presser)
  her.pass_frames(19, Intent { walk: -1.0 })
  if presser == :mouse { tab.point_at(css(".scenery"), 320.0, 250.0) }
  let_go(tab, presser)
  expect_in_step(edit her)
  while her.twin.haul.now - her.twin.landed_at < 3800 { her.stand(0.2) }

  // This press is short enough to count as a tap.
  expect tab.has_text(role(:alert), "It’s eating.")
  press_back(tab, presser)
  her.pass_frames(1, Intent { walk: -1.0 })
  expect enabled_buttons(tab) == "Leave"
  let_go(tab, presser)
  expect_in_step(edit her)
  expect enabled_buttons(tab) == "Leave" and text_of(tab, "#supplies").starts_with("1 comb ")

  // Back is no longer held when there's another comb to back away from.
  tab.press_in("Leave", "enter")
  her.stand(2.0)
  expect_in_step(edit her)
  expect enabled_buttons(tab) == "Back"
}
