// Ending the outing, and the question that may come first.
import test_tabs { BrowserTab, css, role, wait }
import ./player { end_outing, hold, set_out, show_in, small_window, text_of, window_sizes }
import ./rambler { Rambler }
import ./rules/stage { phone }

with test_tabs

fn is_asking(tab: BrowserTab) -> Bool { tab.count(css("dialog.confirm")) == 1 }

fn is_uncounted(tab: BrowserTab) -> Bool {
  tab.count(css(".ending")) == 0 and tab.stored(:local, "honeyguide") is none
}

fn expect_ending(tab: BrowserTab, heading: Str, next_nest: Int, total: Int) {
  expect text_of(tab, "h1, #memory")
    == "{heading} | Your next nest has {next_nest} combs. You’ve brought home {total} in all."
}

fn tap_at(tab: BrowserTab, x: F64, y: F64) {
  // A step can't name anything that's behind a dialog.
  layer = css(if is_asking(tab) { "dialog" } else { "html" })
  corner = tab.bounding_box(layer)
  tab.finger_down(layer, x - corner.x, y - corner.y)
  tab.finger_up()
  wait(600ms)
}

test "heading home early asks first, and the clock stops while she decides" {
  set_time_limit(120s)
  tab = set_out()
  hold(tab, "up", 2s)
  tab.click("Head home")
  wait(2s)
  tab.click("Keep following")
  tab.click("Call")
  wait(4s)
  end_outing(tab, "Head home")
  expect text_of(tab, "h1") == "The bees can wait"
  expect text_of(tab, ".figures dd") == "0:06 | 6 m | 3 | 1 time"
}

test "Escape declines to head home, so nothing is stored and she can walk on" {
  tab = set_out(number: 15)
  tab.click("Head home")
  expect tab.is_visible("Head home without the honey?")
  expect tab.is_visible("You’ll still get a map of how far you came.")
  tab.press("escape")
  expect is_uncounted(tab) and not is_asking(tab)
  hold(tab, "up", 1s)
  wait(600ms)
  expect text_of(tab, "#walked") == "3 m"
}

test "at the find, neither Space twice nor two taps on one spot ends the outing" {
  set_time_limit(5m)
  var her = Rambler(77, has_touch: true)
  her.find_bees()
  her.resize_window(phone)
  tab = her.tab
  for _ in 0..2 {
    tab.press("space")
    expect is_uncounted(tab)
  }

  button = tab.bounding_box("Sketch the map")
  for _ in 0..2 {
    tap_at(tab, button.x + button.width / 2.0, button.y + button.height / 2.0)
    expect is_uncounted(tab) and is_asking(tab)
  }

  tab.tap("Draw the map")
  expect_ending(tab, "You found the bees", 4, 0)
}

test "sketching the map during the bird's meal asks first, and the meal waits for her answer" {
  set_time_limit(5m)
  var her = Rambler(77)
  her.reach_nest()
  her.cut_two_and_leave_one()
  her.lure_bird()
  tab = her.tab
  show_in(tab, small_window)
  expect tab.has_text(role(:alert), "It’s eating.")
  tab.click("Sketch the map")
  expect is_uncounted(tab) and is_asking(tab)
  expect tab.has_text(css("dialog"), "your next nest will have 3 combs instead of 5.")
  wait(10s)
  tab.click("Stay")
  wait(600ms)
  expect tab.has_text(role(:alert), "It’s eating.")

  if each(true, false) {
    wait(4s)
    end_outing(tab, "Sketch the map", is_asked: false)
    expect_ending(tab, "Honey for you, wax for the bird", 5, 1)
  } else {
    end_outing(tab, "Sketch the map")
    expect_ending(tab, "Honey for you, nothing for the bird", 3, 1)
  }
}

// The windows in which the button that confirms is off the screen, or lies over one that asks.
fn unsafe_windows(tab: BrowserTab) -> List<(Int, Int)> {
  window_sizes().filter(((width, height)) => {
    tab.resize(width, height)
    yes = tab.bounding_box("Draw the map")
    askers = tab.bounding_boxes(css("[aria-label='Head home'], .chores .primary"))
    expect askers.size == 2
    yes.y + yes.height > F64(height) or askers.any(asker => asker.overlaps(yes))
  })
}

test "no repeated press answers either question, by either button, in any window" {
  set_time_limit(10m)
  var her = Rambler(77, has_touch: each(false, true))
  her.reach_nest()
  tab = her.tab
  for chores in [List<Text>(), ["f", "e", "l"]] {
    for key in chores { her.press_each([(key, 3.0)]) }
    show_in(tab, small_window)
    for button in ["Sketch the map", "Head home"] {
      for key in ["space", "enter"] {
        tab.focus(button)
        for _ in 0..4 { tab.press(key) }
        tab.key_down(key)
        for _ in 0..3 { tab.key_repeat(key) }
        tab.key_up(key)
        expect is_uncounted(tab) and is_asking(tab)
        tab.press("escape")
      }
    }

    tab.double_click("Head home")
    expect is_uncounted(tab) and unsafe_windows(tab) == []
    tab.press("escape")
    show_in(tab, her.screen)
  }
}
