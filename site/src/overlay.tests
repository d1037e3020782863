import test_tabs { role, wait }
import ./player { hold, set_out, text_of }

with test_tabs

const leading = "It flits ahead, and looks back to see that you’re coming."
const returned = "It has doubled back for you. Walk toward it."

test "the bird leads when she sets off, and doubles back when she stops" {
  set_time_limit(120s)
  tab = set_out()
  expect tab.texts(role(:status)) == ["Walk toward the bird, and it will lead you on."]
  expect text_of(tab, "#whereabouts") == "Honeyguide: 9 m ahead"
  hold(tab, "up", 2s)
  wait(4s)
  expect tab.texts(role(:status)) == [leading]
  wait(8s)
  expect tab.texts(role(:status)) == [returned]
}

test "a call brings the bird back, by its button or its key" {
  tab = set_out()
  hold(tab, "up", 2s)
  each(tab.click("Call"), tab.press("c"))
  expect tab.texts(role(:status)) == ["“Brrrr-hm!” you call."]
  wait(3s)
  expect tab.texts(role(:status)) == [returned]
}

test "an animal goes into the journal once, however often she looks at it" {
  tab = set_out()
  tab.click("Journal")
  expect text_of(tab, ".tally").starts_with("No animals noticed.")
  tab.click("Walk on")
  wait(1400ms)
  expect text_of(tab, ".count") == "1"
  hold(tab, "left", 600ms)
  hold(tab, "right", 600ms)
  wait(1400ms)
  tab.press("j")
  expect text_of(tab, ".sightings strong") == "1. Impala"
  expect text_of(tab, ".tally") == "You noticed 1 of the 10 animals that live here."
}

test "opening the journal in mid-stride stops her, and she's still stopped when it's closed" {
  tab = set_out()
  tab.key_down("up")
  wait(1s)
  tab.press("j")
  wait(1s)
  tab.key_up("up")
  tab.press("escape")
  wait(2s)
  expect text_of(tab, "#walked") == "3 m"
}

test "the sound is turned off by its button and on again by its key" {
  tab = set_out()
  tab.click("Mute")
  expect tab.is_visible("Unmute")
  tab.press("m")
  expect tab.is_visible("Mute")
}
