// A whole harvest on a phone, with nothing but a finger.
import test_tabs { BrowserTab, css, role, wait }
import ./player { box_of, end_outing, set_out, text_of }
import ./rambler { Rambler, ramble_in }
import ./rules/stage { phone }
import ./rules/vector { Vector }
import ./rules/walker { Intent }
import ./scene/area { Area }
import ./scene/hive
import ./scene/wax
import ./spotter
import ./words

with test_tabs

fn expect_uncovered(tab: BrowserTab, wanted: Area) {
  box = box_of(wanted)
  expect box.x > 0.0 and box.x + box.width < phone.width
  expect not tab.bounding_boxes(css(".paper, button, .floating-panel"))
    .any(part => part.overlaps(box))
}

fn set_out_on_phone(number: Int) -> Rambler {
  ramble_in(set_out(number: number, screen: phone, has_touch: true), number, screen: phone)
}

test "by touch alone she can note a badger through the binoculars, and can't walk until they're down" {
  set_time_limit(3m)
  var her = set_out_on_phone(7)
  tab = her.tab
  her.touch_picture(190.0, 2)  // From 156 pixels, she turns on the spot.
  her.stand(2.0)
  expect text_of(tab, ".count") == "0"
  tab.tap("Binoculars")
  wait(1s)
  expect text_of(tab, ".count") == "1"
  for walked in ["0 m", "5 m"] {
    tab.finger_down(css(".scenery"), 195.0, 400.0)
    wait(2s)
    tab.finger_up()
    expect text_of(tab, "#walked") == walked
    tab.tap("Binoculars")
  }

  tab.tap("Journal")
  expect text_of(tab, ".sightings strong, .sightings small")
    == "1. Honey badger | At 0:03, 24 m northwest, through binoculars"
}

test "by touch alone she can cut comb, back away and watch the bird eat it, with nothing in the way" {
  set_time_limit(10m)
  var her = set_out_on_phone(77)
  tab = her.tab
  tree = her.twin.plan.nest.tree
  while not her.twin.is_nest_found and her.twin.seconds < 200.0 {
    turn = her.twin.her.pose.turn_to(her.twin.guide.pick.perch.place)
    her.touch_picture((turn * 128.0).round().clamp(-104.0, 104.0), 5)
  }

  her.stand(1.0)
  while her.twin.her.pose.place.distance_to(tree) > 5.1 { her.touch_picture(0.0, 1) }
  her.stand(0.6)
  her.tap("Smoke")
  her.tap("Cut")
  her.stand(3.0)
  expect spotter.count_combs(tab, phone.camera(her.twin.her.pose), tree) == 3
  expect_uncovered(tab, hive.area_of(phone.camera(her.twin.her.pose), tree))

  her.tap("Cut")
  her.stand(3.0)
  her.tap("Leave")
  (comb, left_at) = (her.twin.her.pose.place, her.twin.seconds)
  expect tab.texts(css(".chores button")) == ["Smoke", "Cut", "Back", "Sketch the map"]
  tab.finger_down("Back", 20.0, 15.0)
  while not tab.has_text(role(:alert), "Here it comes.") {
    her.pass_frames(1, Intent { walk: -1.0 })
  }

  tab.finger_up()
  expect (her.twin.seconds - left_at).is_near(4.0, 0.5)
  while not tab.has_text(role(:alert), "It’s eating.") { her.stand(0.2) }
  lens = phone.camera(her.twin.her.pose)
  expect spotter.sights_on_ground(tab, lens, comb) == "comb, bird"
  size = lens.bird_size(lens.depth_of(comb))
  expect_uncovered(tab, wax.area_of(lens, comb))
  expect_uncovered(tab, Area {
    middle: lens.bird_middle(comb, 0.0),
    half: Vector { x: size, y: size } * 0.7,
  })

  // She holds Back for the last second of the meal, and for two seconds after it.
  her.stand(3.0)
  tab.finger_down("Back", 20.0, 15.0)
  before = her.twin.her.meters_walked
  while her.twin.haul.wax is not none { her.pass_frames(1, Intent { walk: -1.0 }) }
  her.stand(2.0)
  tab.finger_up()
  her.stand(0.4)
  expect her.twin.her.meters_walked > before + 1.0
  expect text_of(tab, "#walked") == words.meters(her.twin.her.meters_walked)
  expect tab.is_enabled("Leave") and text_of(tab, "#supplies").starts_with("1 comb ")

  // A fresh tap does leave the other.
  her.tap("Leave")
  expect tab.is_enabled("Back")
  end_outing(tab, "Sketch the map", by_touch: true)
  expect text_of(tab, "h1, .haul dd") == "All of it for the bird | 0 combs | 1 comb | 0"
  expect text_of(tab, "#memory") == "Your next nest has 5 combs. You’ve brought home 0 in all."
}
