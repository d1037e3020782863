// The bird as it behaves on the page.
import test_tabs { css, role, wait }
import ./player { end_outing, hold, set_out, show_in, small_window, text_of }
import ./rambler { Rambler, heading_for }
import ./rules/walker { Intent }

with test_tabs

const leading = "It flits ahead, and looks back to see that you’re coming."
const returned = "It has doubled back for you. Walk toward it."

test "the bird leads when she sets off, and doubles back when she stops" {
  set_time_limit(120s)
  tab = set_out()
  expect tab.texts(role(:status)) == ["Walk toward the bird, and it will lead you on."]
  expect text_of(tab, "#whereabouts") == "Honeyguide: 9 m ahead"
  hold(tab, "up", 2s)
  wait(4s)
  expect tab.texts(role(:status)) == [leading]
  wait(8s)
  expect tab.texts(role(:status)) == [returned]
}

// After 0.4 seconds of turning, the bird is 33 degrees to her left, which only the wide window
// shows. There it waits until she has come no closer for 8 seconds.
test "the bird doesn't take her to have lost it while it's on the screen" {
  set_time_limit(120s)
  (width, turning, whereabouts, patience) = each(
    (1280, 400ms, "12 m ahead, to the left", 10.9s),
    (390, 400ms, "12 m ahead, to the left", 7.4s),
    (1280, 1s, "12 m to your left", 7.4s),
  )
  tab = set_out(number: 4242)
  tab.resize(width, 800)
  hold(tab, "up", 2s)
  wait(1s)
  hold(tab, "right", turning)
  wait(patience - 3s - turning - 300ms)
  expect text_of(tab, ".caption p") == "{leading} | Honeyguide: {whereabouts}"
  wait(600ms)
  expect tab.texts(role(:status)) == [returned]
}

test "a call brings the bird back, by its button or its key" {
  set_time_limit(120s)
  tab = set_out()
  hold(tab, "up", 2s)
  each(tab.click("Call"), tab.press("c"))
  expect tab.texts(role(:status)) == ["“Brrrr-hm!” you call."]
  wait(3s)
  expect tab.texts(role(:status)) == [returned]
}

// She leaves the bird for the tree, and so finds the bees before it's on their branch.
test "a bird that's off its branch at the find doesn't come after her when she backs away" {
  set_time_limit(10m)
  var her = Rambler(each(72, 86, 90, 132))
  tree = her.twin.plan.nest.tree
  her.follow_bird(until_within: 25.0)
  while not her.twin.is_nest_found { her.play_frame(heading_for(her.twin, tree)) }
  her.stand(2.0)
  for _ in 0..5 * 60 { her.play_frame(Intent { walk: -1.0 }) }
  her.pause()
  her.resume()
  show_in(her.tab, small_window)
  end_outing(her.tab, "Sketch the map")
  expect her.tab.texts(css(".figures dd"))[2..] == ["{her.twin.perches.size}", "0 times"]
  expect her.twin.guide.place().distance_to(tree) <= 15.0
}
