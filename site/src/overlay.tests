import test_tabs { BrowserTab, css, wait }
import ./player { clear_box, hold, set_out, text_of, window_sizes }
import ./rambler { Rambler, heading_for }
import ./rules/stage { facing_north }
import ./rules/camera { Camera }

with test_tabs

test "the line under the caption says where the bird is, and that it's hidden" {
  set_time_limit(120s)
  tab = set_out(number: 7)
  hold(tab, "up", 7s)
  expect text_of(tab, "#whereabouts") == "Honeyguide: 14 m to your left, hidden"
}

test "an animal goes into the journal once, however often she looks at it" {
  set_time_limit(120s)
  tab = set_out()
  tab.click("Journal")
  expect text_of(tab, ".tally").starts_with("No animals noticed.")
  tab.click("Walk on")
  wait(1400ms)
  expect text_of(tab, ".count") == "1"
  hold(tab, "left", 600ms)
  hold(tab, "right", 600ms)
  wait(1400ms)
  tab.press("j")
  expect text_of(tab, ".sightings strong") == "1. Impala"
  expect text_of(tab, ".tally") == "You noticed 1 of the 10 animals that live here."
}

test "opening the journal in mid-stride stops her, and she's still stopped when it's closed" {
  set_time_limit(120s)
  tab = set_out()
  tab.key_down("up")
  wait(1s)
  tab.press("j")
  wait(1s)
  tab.key_up("up")
  tab.press("escape")
  wait(2s)
  expect text_of(tab, "#walked") == "3 m"
}

test "the sound is turned off by its button and on again by its key" {
  tab = set_out()
  tab.click("Mute")
  expect tab.is_visible("Unmute")
  tab.press("m")
  expect tab.is_visible("Mute")
}

test "holding M turns the sound off, and leaves it off" {
  tab = set_out()
  tab.key_down("m")
  tab.key_repeat("m")
  tab.key_up("m")
  expect tab.is_visible("Unmute")
}

// What the page shows after a key has been down for three seconds.
fn after_holding(key: Str, repeats: Int) -> Text {
  tab = set_out()
  tab.key_down(key)
  wait(3s)
  for _ in 0..repeats { tab.key_repeat(key) }
  tab.key_up(key)
  shown = tab.screen()
  tab.close()
  shown
}

test "a key's repeats add nothing to its first press" {
  set_time_limit(3m)
  key = each("c", "j", "m", "up")
  expect after_holding(key, 3) == after_holding(key, 0)
}

// The windows in which a panel lies over the camera's clear area, or the caption is higher than the
// rules allow for.
fn covered_windows(tab: BrowserTab) -> List<(Int, Int)> {
  window_sizes().filter(((width, height)) => {
    tab.resize(width, height)
    lens = Camera(facing_north(0.0, 0.0), F64(width), F64(height))
    clear = clear_box(lens)
    panels = tab.bounding_boxes(css(".paper"))
    expect panels.size == 3
    (panels + tab.bounding_boxes(css("button:not(dialog *)"))).any(panel => panel.overlaps(clear))
      or tab.bounding_box(css("footer")).y < lens.caption_limit()
  })
}

test "the buttons and the longest caption keep off the clear area, and so does the last" {
  set_time_limit(5m)
  (nest_number, caption, has_touch) = each(
    (2, "There are bees here too", false),
    (0, "You found the bees!", false),
    (0, "You found the bees! Lower the binoculars to walk or work.", true),
  )
  var her = Rambler(12, has_touch: has_touch)
  nest = her.twin.plan.wood.nests[nest_number]
  if nest == her.twin.plan.nest { her.follow_bird() }
  while not her.twin.sees_bees_at(nest, her.screen) and her.twin.seconds < 200.0 {
    her.play_frame(heading_for(her.twin, nest.tree))
  }

  if caption.contains("binoculars") { her.press("b") }
  her.pause()
  expect her.tab.has_text(css("footer"), caption)
  expect covered_windows(her.tab) == []
}

// The turns are 10.3 and 24.9 degrees, which leave the giraffe 33 and then 8 degrees to her right.
test "an animal at the side of a wide picture isn't noted until she turns to face it" {
  set_time_limit(120s)
  tab = set_out(number: 4242)
  tab.resize(1280, 800)
  for (turning, noted) in [(120ms, ""), (290ms, "1. Giraffe")] {
    tab.set_frame_rate(100)
    wait(200ms)
    hold(tab, "right", turning)
    tab.set_frame_rate(5)
    wait(3s)
    tab.click("Journal")
    expect text_of(tab, ".sightings strong") == noted
    tab.click("Walk on")
  }
}
