// Helpers that use the page as a player would.
import test_tabs { BoundingBox, BrowserTab, TestColor, css, open_blank_tab, wait }
import ./map/layout { Layout }
import ./rules/camera { Camera, ClearArea, Screen }
import ./rules/outing { Outing }
import ./rules/vector { Vector }
import ./scene/area { Area }

pub const small_window = Screen { width: 640.0, height: 400.0 }

pub fn show_in(tab: BrowserTab, screen: Screen) {
  tab.resize(screen.width.to_int_clamped(), screen.height.to_int_clamped())
}

// Opens the page at its welcome card. A small window and few frames keep the tests quick.
pub fn open_page(
  number: Int,
  screen: Screen = small_window,
  has_touch: Bool = false,
  record: Str? = none,
) -> BrowserTab {
  tab = open_blank_tab()
  if has_touch { tab.add_touch_screen() }
  tab.store(:local, "honeyguide", record)
  show_in(tab, screen)
  tab.visit("/?woodland={number}")
  tab.set_frame_rate(5)
  tab
}

fn press_button(tab: BrowserTab, label: Str, by_touch: Bool) {
  if by_touch { tab.tap(label) } else { tab.click(label) }
}

// Presses a button that starts an outing. The page's first frame only sets its clock, so this
// leaves the outing one frame old.
pub fn start_outing(tab: BrowserTab, button: Str, by_touch: Bool = false) {
  press_button(tab, button, by_touch)
  wait(400ms)
}

// In woodland 15, she starts out facing west.
pub fn set_out(
  number: Int = 15,
  screen: Screen = small_window,
  has_touch: Bool = false,
) -> BrowserTab {
  tab = open_page(number, screen: screen, has_touch: has_touch)
  start_outing(tab, "Follow the bird", by_touch: has_touch)
  tab
}

pub fn hold(tab: BrowserTab, key: Str, time: Duration) {
  tab.key_down(key)
  wait(time)
  tab.key_up(key)
}

// Ends the outing by this button. `is_asked` says whether the page should ask first, as it does
// while she has something to lose.
pub fn end_outing(tab: BrowserTab, button: Str, is_asked: Bool = true, by_touch: Bool = false) {
  press_button(tab, button, by_touch)
  if is_asked { press_button(tab, "Draw the map", by_touch) }
  expect tab.count(css(".ending")) == 1
}

// The layout of the map that the tab is showing, for a twin of its outing.
pub fn map_of(tab: BrowserTab, twin: Outing) -> Layout {
  Layout(twin, tab.bounding_box(css("#map")).width.to_int_clamped())
}

// The map on the page, which is read by points on its sheet. `scale` is the pixels to each unit.
pub data MapCanvas { tab: BrowserTab, scale: F64 }

pub fn MapCanvas.new(tab: BrowserTab) -> MapCanvas {
  MapCanvas { tab, scale: tab.bounding_box(css("#map")).width / layout.sheet_width }
}

pub fn MapCanvas.color_at(self, point: Vector) -> TestColor {
  @tab.color_at(css("#map"), point.x * @scale, point.y * @scale)
}

pub fn colors_on_map(tab: BrowserTab, points: [Vector]) -> List<TestColor> {
  canvas = MapCanvas(tab)
  points.map(point => canvas.color_at(point))
}

pub fn box_of(part: Area) -> BoundingBox {
  (corner, size) = (part.middle - part.half, part.half * 2.0)
  BoundingBox { x: corner.x, y: corner.y, width: size.x, height: size.y }
}

// The part of the picture that nothing may be laid over.
pub fn clear_box(lens: Camera) -> BoundingBox {
  ClearArea { left, top, right, bottom } = lens.clear_area()
  BoundingBox { x: left, y: top, width: right - left, height: bottom - top }
}

pub fn text_of(tab: BrowserTab, selector: Str) -> Text { tab.texts(css(selector)).join(" | ") }

// These run from a small phone, held either way, to a large screen, by each side of the style
// sheet's limits.
pub fn window_sizes() -> List<(Int, Int)> {
  heights = [320, 360, 400, 480, 560, 561, 600, 700, 701, 800, 1080]
  [320, 390, 480, 560, 561, 640, 760, 900, 1280, 1920]
    .flat_map(width => heights.map(height => (width, height)))
    .filter(((width, height)) => max(width, height) >= 560)
}
