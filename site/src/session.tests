// What the browser remembers, from one outing to the next.
import test_tabs { BrowserTab, css, wait }
import ./player { end_outing, open_page, show_in, small_window, start_outing, text_of }
import ./rambler { Rambler, ramble_in }
import ./rules/harvest { NestSize }
import ./spotter
import ./rules/walker

with test_tabs

fn written(next_nest: Int, total: Int) -> Text { "\{\"next_nest\":{next_nest},\"total\":{total}}" }

fn expect_standing(tab: BrowserTab, next_nest: Int, total: Int) {
  expect text_of(tab, "#memory")
    == "Your next nest has {next_nest} combs. You’ve brought home {total} in all."
}

// Presses a button that starts an outing, and follows the bird to a nest that has this many combs.
fn go_to_nest(tab: BrowserTab, button: Str, combs: NestSize, number: Int = 4242) -> Rambler {
  start_outing(tab, button)
  var her = ramble_in(tab, number, combs: combs)
  her.shrink_window()
  her.reach_nest()
  expect_combs(edit her, combs)
  her
}

fn expect_combs(edit her: Rambler, combs: Int) {
  her.pause()
  her.tab.resize(1280, 800)
  wait(200ms)
  lens = Screen { width: 1280.0, height: 800.0 }.camera(her.twin.her.pose)
  expect spotter.count_combs(her.tab, lens, her.twin.plan.nest.tree) == combs
  her.resume()
}

// Each puff is good for two cuts, and for some of a third.
fn cut(edit her: Rambler, combs: Int) {
  for frame in 0..15 * combs {
    if frame % 37 == 0 { her.press("f") }
    if frame % 15 == 0 { her.press("e") }
    her.play_frame(walker.Intent {})
  }

  her.catch_up()
}

fn feed_bird(edit her: Rambler) {
  her.press("l")
  her.lure_bird()
  her.stand(5.0)
}

test "the welcome card gives the record, with a comma in a large total" {
  tab = open_page(4242, record: written(6, 1234))
  expect text_of(tab, ".welcome #memory")
    == "Your next nest has 6 combs. You’ve brought home 1,234 in all."
}

test "a missing or damaged record makes her a newcomer" {
  set_time_limit(3m)
  tab = open_page(4242)
  expect_standing(tab, 4, 0)
  damaged = [
    "nonsense", "", "null", "[5, 1]", "\{}", `{"total":9}`, `{"next_nest":5}`,
    `{"next_nest":5.5,"total":9}`, `{"next_nest":"5","total":9}`, `{"next_nest":5,"total":1e99}`,
  ]
  for saved in damaged.map(text => Text(text)) + [written(8, 9), written(1, 9), written(5, -1)] {
    tab.store(:local, "honeyguide", saved)
    tab.reload()
    expect_standing(tab, 4, 0)
  }
}

test "a bird that was fed remembers it after a reload, and in another woodland" {
  set_time_limit(5m)
  tab = open_page(4242, record: "nonsense")
  var her = go_to_nest(tab, "Follow the bird", 4)
  cut(edit her, 2)
  feed_bird(edit her)
  her.resize_window(small_window)
  end_outing(tab, "Sketch the map", is_asked: false)
  expect_standing(tab, 5, 1)
  tab.reload()
  expect_standing(tab, 5, 1)

  // An outing that's dropped before its map counts for nothing.
  tab.visit("/?woodland=77")
  var later = go_to_nest(tab, "Follow the bird", 5, number: 77)
  cut(edit later, 1)
  expect tab.has_text(css("#supplies"), "1 comb")
  show_in(tab, small_window)
  tab.reload()
  expect_standing(tab, 5, 1)
}

test "the largest nest can be emptied, and grows no larger" {
  set_time_limit(5m)
  tab = open_page(4242, record: written(7, 20))
  expect_standing(tab, 7, 20)
  var her = go_to_nest(tab, "Follow the bird", 7)
  cut(edit her, 7)
  expect_combs(edit her, 0)
  expect tab.is_disabled("Cut") and tab.has_text(css("footer"), "The nest is empty.")
  feed_bird(edit her)
  her.resize_window(small_window)
  end_outing(tab, "Sketch the map", is_asked: false)
  expect_standing(tab, 7, 26)
}

test "heading home without finding the bees changes neither number" {
  tab = open_page(4242, record: written(6, 20))
  tab.click("Follow the bird")
  end_outing(tab, "Head home")
  expect_standing(tab, 6, 20)
  expect tab.stored(:local, "honeyguide") == written(6, 20)
}

test "an outing goes by another tab's record as it starts, and counts once on top of a later one" {
  set_time_limit(5m)
  tab = open_page(4242)
  tab.store(:local, "honeyguide", written(2, 10), is_heard: false)
  var her = go_to_nest(tab, "Follow the bird", 2)
  cut(edit her, 2)
  tab.store(:local, "honeyguide", written(6, 30), is_heard: false)
  show_in(tab, small_window)
  tab.double_click("Sketch the map")
  expect_standing(tab, 5, 32)

  // The map is painted afresh for a window of another size.
  tab.resize(390, 800)
  expect tab.stored(:local, "honeyguide") == written(5, 32)
}

test "if nothing can be stored, the numbers add up until the page closes" {
  set_time_limit(5m)
  tab = open_page(4242, record: written(5, 10))
  tab.set_storage_full(true)
  for (button, combs, total) in [
    ("Follow the bird", NestSize(5), 11), ("Walk it again", NestSize(4), 12),
  ] {
    var her = go_to_nest(tab, button, combs)
    cut(edit her, 1)
    her.resize_window(small_window)
    end_outing(tab, "Sketch the map", is_asked: false)
    expect_standing(tab, combs - 1, total)
  }

  tab.reload()
  expect_standing(tab, 5, 10)
}
