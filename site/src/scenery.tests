import test_tabs { BrowserTab, TestColor, css, wait }
import ./player { hold, set_out }
import ./rules/growth
import ./rules/outing { Outing }
import ./rules/walker { Intent }

with test_tabs

const belly = TestColor { r: 0xf1, g: 0xea, b: 0xdb, a: 255 }
const badge = TestColor { r: 0x9a, g: 0x4a, b: 0x1c, a: 255 }

// Whether a color is on the canvas within 12 pixels to either side of a point.
fn shows_near(tab: BrowserTab, color: TestColor, x: F64, y: F64) -> Bool {
  for offset in -12..=12 {
    if tab.color_at(css(".scenery"), x + F64(offset), y) == color { return true }
  }

  false
}

test "the bird is painted on its first perch, straight ahead and with nothing over it" {
  number = each(1, 2, 15)
  trip = Outing(growth.grow(number))
  feet = Camera(trip.her.pose, 640.0, 400.0).pixel(trip.guide.place(), height: trip.guide.height())
  expect shows_near(set_out(number: number), belly, 320.0, feet.y - 7.0)
}

test "when she turns away, a badge on the other side points back to the bird" {
  (key, badge_x, other_x) = each(("right", 16.0, 624.0), ("left", 624.0, 16.0))
  tab = set_out()
  expect not shows_near(tab, badge, badge_x, 198.0)
  hold(tab, key, 1s)
  wait(200ms)
  expect shows_near(tab, badge, badge_x, 198.0) and not shows_near(tab, badge, other_x, 198.0)
}

test "the animal that goes into the journal is there to be seen on the canvas" {
  tab = set_out()
  wait(1s)
  expect tab.texts(css(".count")) == ["1"]

  var twin = Outing(growth.grow(15))
  for _ in 0..24 { twin.advance(Intent {}, 0.05) }
  impala = twin.notes.sightings[0].animal
  back = Camera(twin.her.pose, 640.0, 400.0).pixel(impala.place_at(twin.seconds), height: 1.02)

  // Its coat is much redder than the turf behind it.
  coat = tab.color_at(css(".scenery"), back.x, back.y)
  expect impala.species == :impala and coat.r > coat.g + 55
}
