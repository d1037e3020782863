// Helpers that use the page as a player would.
import test_tabs { BrowserTab, css, open_blank_tab, wait }

// A small window and few frames keep the tests quick. In woodland 15, she starts out facing west.
pub fn set_out(number: Int = 15) -> BrowserTab {
  tab = open_blank_tab()
  tab.resize(640, 400)
  tab.visit("/?woodland={number}")
  tab.set_frame_rate(5)
  tab.click("Follow the bird")
  wait(400ms)
  tab
}

pub fn hold(tab: BrowserTab, key: Str, time: Duration) {
  tab.key_down(key)
  wait(time)
  tab.key_up(key)
}

pub fn text_of(tab: BrowserTab, selector: Str) -> Text { tab.texts(css(selector)).join(" | ") }
