// The browser's own zoom, as by a pinch, which leaves only part of the page on the screen.
import browser

// The middle of that part in CSS pixels, and its share of the page's width.
pub data Zoom { x: F64, y: F64, share: F64 }

// This is none if the whole page is on the screen.
pub fn measure() -> Zoom? {
  shown = try window.visual_viewport
  page_width = F64(document.element("html").client_width)

  // The page's width is rounded to a whole pixel.
  if shown.width > page_width - 1.0 { return none }
  Zoom {
    x: shown.offset_left + shown.width / 2.0,
    y: shown.offset_top + shown.height / 2.0,
    share: shown.width / page_width,
  }
}
