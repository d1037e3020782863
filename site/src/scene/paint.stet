// Colors, haze, and small helpers for a canvas.
import browser
import math { tau }
import ../rules/vector { Vector }

pub type Pen = CanvasRenderingContext2D

// Red, green and blue, written as 0xrrggbb.
pub type Color = u32

// These match the page's style sheet.
pub const paper = "#f8efd9"
pub const ink = "#3d2c22"
pub const rust = "#9a4a1c"

pub const typeface =
  "'Iowan Old Style', 'Palatino Linotype', Palatino, Georgia, 'Liberation Serif', serif"

pub const haze: Color = 0xeee0b8

// How much of a thing's color the haze has replaced, at a depth in meters.
pub fn haziness(depth: F64) -> F64 { 1.0 - (-(max(depth, 0.0) / 60.0).pow(1.9)).exp() }

pub fn css(color: Color, opacity: F64 = 1.0, hazy: F64 = 0.0) -> Text {
  channels = [16, 8, 0].map(shift => {
    (own, hazed) = (F64((color >> shift) & 0xff), F64((haze >> shift) & 0xff))
    (own + (hazed - own) * hazy).round()
  })

  "rgba({channels[0]}, {channels[1]}, {channels[2]}, {opacity.round_to(3)})"
}

// A number from 0 to 1 that looks random, and is always the same for the same arguments.
pub fn noise(x: F64, y: F64) -> F64 {
  scrambled = (x * 12.9898 + y * 78.233).sin() * 43758.5453
  scrambled - scrambled.floor()
}

// The corners of a roughly round patch.
pub fn blotch(middle: Vector, radius: F64, corners: Size = 18) -> List<Vector> {
  twist = tau * noise(middle.x, middle.y)
  List.filled_by(corners, i => {
    angle = tau * F64(i) / F64(corners)
    bulge = 0.14 * (3.0 * angle + twist).sin() + 0.1 * (5.0 * angle - 2.0 * twist).sin()
    middle + vector.along(angle) * (radius * (1.0 + bulge))
  })
}

// Adds a line through the points to the pen's path.
pub fn add_line(pen: Pen, points: [Vector]) {
  for i, point in points {
    if i == 0 { pen.move_to(point.x, point.y) } else { pen.line_to(point.x, point.y) }
  }
}

pub fn fill_shape(pen: Pen, corners: [Vector], color: Str) {
  pen.fill_style = color
  pen.begin_path()
  add_line(pen, corners)
  pen.fill()
}

pub fn stroke_line(pen: Pen, points: [Vector], color: Str, width: F64) {
  pen.stroke_style = color
  pen.line_width = width
  pen.begin_path()
  add_line(pen, points)
  pen.stroke()
}

pub fn fill_oval(pen: Pen, middle: Vector, across: F64, down: F64, color: Str) {
  pen.fill_style = color
  pen.begin_path()
  pen.ellipse(middle.x, middle.y, across, down, 0, 0, tau)
  pen.fill()
}
