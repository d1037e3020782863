import test_tabs { css, open_tab, role, wait }
import ./player { end_outing, hold, open_page, set_out, start_outing, text_of }
import ./rambler { ramble_in }

with test_tabs

test "the first screen has blue sky above golden ground" {
  tab = open_tab("/?woodland=15")
  wait(100ms)
  (above, below) =
    (tab.color_at(css(".scenery"), 640.0, 5.0), tab.color_at(css(".scenery"), 640.0, 790.0))
  expect above.b > above.r and below.r > below.b
}

test "README.md's example goes as it says" {
  set_time_limit(120s)
  tab = open_page(15)
  tab.press("enter")
  wait(2s)
  expect tab.texts(role(:status)) == ["Walk toward the bird, and it will lead you on."]
  hold(tab, "up", 2s)
  wait(10s)
  expect tab.texts(role(:status)) == ["It has doubled back for you. Walk toward it."]
  tab.press("j")
  expect text_of(tab, ".sightings strong") == "1. Impala"
  tab.press("escape")
  expect tab.is_enabled("Call")
}

test "an address that names no woodland is given one" {
  tab = open_tab(each("/", "/?woodland=oak"))
  number = tab.address().strip_prefix("/?woodland=")?.to_int() else panic("it has no number")
  expect text_of(tab, ".eyebrow").lower_ascii() == "woodland no. {number}"
}

test "a woodland's number can be zero or negative, and the bird still leads to its bees" {
  set_time_limit(5m)
  number = each(0, -3)
  tab = open_page(number)
  expect tab.address() == "/?woodland={number}"
  expect text_of(tab, ".welcome .eyebrow").lower_ascii() == "woodland no. {number}"
  start_outing(tab, "Follow the bird")
  var her = ramble_in(tab, number)
  her.shrink_window()
  her.find_bees()
  expect tab.has_text(role(:alert), "You found the bees!")
    and tab.address() == "/?woodland={number}"
}

test "the walk's buttons and the ending fit on a small phone" {
  tab = set_out()
  tab.resize(340, 600)
  tools = tab.bounding_box(css(".tools"))
  expect tools.x + tools.width <= 340.0 and not tools.overlaps(tab.bounding_box(css(".progress")))
  end_outing(tab, "Head home")
  expect not tab.overflows_horizontally(css("html"))
}

test "clicking and pressing at random breaks nothing" {
  set_time_limit(5m)
  expect set_out().run_random_steps(25) succeeds
}

test "the welcome card says how an animal is noted, and mentions the binoculars" {
  tab = open_tab("/")
  expect tab.has_text(css(".welcome"), "To note an animal, turn to face it.")
  expect tab.has_text(css(".welcome"), "Binoculars B bring far-off animals closer.")
}

test "the welcome card's button shows without scrolling, on a phone that's held sideways" {
  tab = open_tab("/")
  tab.resize(844, 390)
  (card, button) = (tab.bounding_box(css(".welcome")), tab.bounding_box("Follow the bird"))
  expect button.y + button.height <= card.y + card.height
}
