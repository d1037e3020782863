// A whole harvest on a phone, with nothing but a finger. A twin of the outing makes the same moves.
import test_tabs { BoundingBox, BrowserTab, css, open_blank_tab, role, wait }
import ./player { show_in, text_of }
import ./rules/growth
import ./rules/outing { Chore, Outing }
import ./rules/stage { phone }
import ./rules/vector { Vector }
import ./rules/walker { Intent }
import ./scene/area { Area }
import ./scene/hive
import ./scene/wax
import ./spotter
import ./words

with test_tabs

data Thumb { tab: BrowserTab, twin: Outing }

fn Thumb.pass(edit self, frames: Int, intent: Intent = Intent {}) {
  wait(200ms * frames)
  was_found = @twin.is_nest_found
  for _ in 0..4 * frames {
    @twin.advance(if @twin.is_nest_found == was_found { intent } else { Intent {} }, phone, 0.05)
  }
}

// Holds the picture this many pixels to the right of its middle. From 156 she turns on the spot.
fn Thumb.hold(edit self, pixels: F64, frames: Int) {
  across = pixels.round() / 195.0
  @tab.finger_down(css(".scenery"), 195.0 + pixels.round(), 400.0)
  @pass(frames, intent: Intent { walk: ((0.8 - across.abs()) * 4.0).clamp(0.0, 1.0), turn: across })
  @tab.finger_up()
}

fn Thumb.tap(edit self, label: Str, chore: Chore) {
  @tab.tap(label)
  @twin.do(chore, phone)
}

fn Thumb.expect_uncovered(self, wanted: Area) {
  (corner, size) = (wanted.middle - wanted.half, wanted.half * 2.0)
  box = BoundingBox { x: corner.x, y: corner.y, width: size.x, height: size.y }
  expect box.x > 0.0 and box.x + box.width < phone.width
  expect not @tab.bounding_boxes(css(".paper, button, .floating-panel"))
    .any(part => part.overlaps(box))
}

fn Thumb.new(number: Int) -> Thumb {
  tab = open_blank_tab()
  tab.add_touch_screen()
  show_in(tab, phone)
  tab.visit("/?woodland={number}")
  tab.set_frame_rate(5)
  tab.tap("Follow the bird")
  wait(200ms)
  var her = Thumb { tab, twin: Outing(growth.grow(number)) }
  her.pass(1)
  her
}

test "by touch alone she can note a badger through the binoculars, and can't walk until they're down" {
  set_time_limit(3m)
  var her = Thumb(7)
  tab = her.tab
  her.hold(190.0, 2)
  her.pass(10)
  expect text_of(tab, ".count") == "0"
  tab.tap("Binoculars")
  wait(1s)
  expect text_of(tab, ".count") == "1"
  for walked in ["0 m", "5 m"] {
    tab.finger_down(css(".scenery"), 195.0, 400.0)
    wait(2s)
    tab.finger_up()
    expect text_of(tab, "#walked") == walked
    tab.tap("Binoculars")
  }

  tab.tap("Journal")
  expect text_of(tab, ".sightings strong, .sightings small")
    == "1. Honey badger | At 0:03, 24 m northwest, through binoculars"
}

test "by touch alone she can cut comb, back away and watch the bird eat it, with nothing in the way" {
  set_time_limit(10m)
  var her = Thumb(77)
  tab = her.tab
  tree = her.twin.plan.nest.tree
  while not her.twin.is_nest_found and her.twin.seconds < 200.0 {
    her.hold(
      (her.twin.her.pose.turn_to(her.twin.guide.pick.perch.place) * 128.0).clamp(-104.0, 104.0),
      5,
    )
  }

  her.pass(5)
  while her.twin.her.pose.place.distance_to(tree) > 5.1 { her.hold(0.0, 1) }
  her.pass(3)
  her.tap("Smoke", :puff)
  her.tap("Cut", :cut)
  her.pass(15)
  expect spotter.count_combs(tab, phone.camera(her.twin.her.pose), tree) == 3
  her.expect_uncovered(hive.area_of(phone.camera(her.twin.her.pose), tree))

  her.tap("Cut", :cut)
  her.pass(15)
  her.tap("Leave", :leave_wax)
  (comb, left_at) = (her.twin.her.pose.place, her.twin.seconds)
  expect tab.texts(css(".chores button")) == ["Smoke", "Cut", "Back", "Sketch the map"]
  tab.finger_down("Back", 20.0, 15.0)
  while not tab.has_text(role(:alert), "Here it comes.") {
    her.pass(1, intent: Intent { walk: -1.0 })
  }

  tab.finger_up()
  expect (her.twin.seconds - left_at).is_near(4.0, 0.5)
  while not tab.has_text(role(:alert), "It’s eating.") { her.pass(1) }
  lens = phone.camera(her.twin.her.pose)
  expect spotter.sights_on_ground(tab, lens, comb) == "comb, bird"
  size = lens.bird_size(lens.depth_of(comb))
  her.expect_uncovered(wax.area_of(lens, comb))
  her.expect_uncovered(Area {
    middle: lens.bird_middle(comb, 0.0),
    half: Vector { x: size, y: size } * 0.7,
  })

  // She holds Back for the last second of the meal, and for two seconds after it.
  her.pass(15)
  tab.finger_down("Back", 20.0, 15.0)
  before = her.twin.her.meters_walked
  while her.twin.haul.wax is not none { her.pass(1, intent: Intent { walk: -1.0 }) }
  her.pass(10)
  tab.finger_up()
  her.pass(2)
  expect her.twin.her.meters_walked > before + 1.0
  expect text_of(tab, "#walked") == words.meters(her.twin.her.meters_walked)
  expect tab.is_enabled("Leave") and text_of(tab, "#supplies").starts_with("1 comb ")

  // A fresh tap does leave the other.
  her.tap("Leave", :leave_wax)
  expect tab.is_enabled("Back")
  for button in ["Sketch the map", "Draw the map"] { tab.tap(button) }
  expect text_of(tab, "h1, .haul dd") == "All of it for the bird | 0 combs | 1 comb | 0"
  expect text_of(tab, "#memory") == "Your next nest has 5 combs. You’ve brought home 0 in all."
}
