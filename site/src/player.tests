// Helpers that use the page as a player would.
import test_tabs { BrowserTab, css, open_blank_tab, wait }
import ./map/layout { Layout }
import ./rules/camera { Screen }
import ./rules/outing { Outing }

pub const small_window = Screen { width: 640.0, height: 400.0 }

pub fn show_in(tab: BrowserTab, screen: Screen) {
  tab.resize(screen.width.to_int_clamped(), screen.height.to_int_clamped())
}

// A small window and few frames keep the tests quick. In woodland 15, she starts out facing west.
pub fn set_out(number: Int = 15, has_touch: Bool = false) -> BrowserTab {
  tab = open_blank_tab()
  if has_touch { tab.add_touch_screen() }
  show_in(tab, small_window)
  tab.visit("/?woodland={number}")
  tab.set_frame_rate(5)
  tab.click("Follow the bird")
  wait(400ms)
  tab
}

pub fn hold(tab: BrowserTab, key: Str, time: Duration) {
  tab.key_down(key)
  wait(time)
  tab.key_up(key)
}

// Ends an outing on which she has something to lose, such as the honey of an untouched nest.
pub fn sketch_anyway(tab: BrowserTab) {
  tab.click("Sketch the map")
  tab.click("Draw the map")
}

// The layout of the map that the tab is showing, for a twin of its outing.
pub fn map_of(tab: BrowserTab, twin: Outing) -> Layout {
  Layout(twin, tab.bounding_box(css("#map")).width.to_int_clamped())
}

pub fn text_of(tab: BrowserTab, selector: Str) -> Text { tab.texts(css(selector)).join(" | ") }

// These run from a small phone, held either way, to a large screen, by each side of the style
// sheet's limits.
pub fn window_sizes() -> List<(Int, Int)> {
  heights = [320, 360, 400, 480, 560, 561, 600, 700, 701, 800, 1080]
  [320, 390, 480, 560, 561, 640, 760, 900, 1280, 1920]
    .flat_map(width => heights.map(height => (width, height)))
    .filter(((width, height)) => max(width, height) >= 560)
}
