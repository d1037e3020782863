// Marks that look as if they were made by hand.
import browser
import ../rules/vector { Vector }
import ../scene/paint { Pen, noise }
import ../scene/picture { at }
import ./layout

// Draws a slightly unsteady line through the points.
pub fn line(pen: Pen, points: [Vector], color: Str = paint.ink, width: F64 = 1.4) {
  shaken = points.map(
    point => point + at(noise(point.x, point.y) - 0.5, noise(point.y, point.x) - 0.5) * 1.5
  )
  paint.stroke_line(pen, shaken, color, width)
}

// Outlines a shape, over a wash of color that doesn't quite keep inside it.
pub fn washed_shape(pen: Pen, corners: [Vector], wash: Str, width: F64 = 0.9) {
  paint.fill_shape(pen, corners.map(corner => corner + at(1.2, 1.0)), wash)
  line(pen, corners + [corners[0]], width: width)
}

// Writes with a rim of clean paper, so the words can be read over a drawing.
pub fn write(pen: Pen, text: Str, place: Vector, size: Int = 19, align: CanvasTextAlign = :center) {
  pen.font = "italic {size}px {paint.typeface}"
  pen.text_align = align
  pen.stroke_style = paint.paper
  pen.line_width = max(6, size / 2 - 5)
  room = layout.text_width(text, size)
  pen.stroke_text(text, place.x, place.y, max_width: room)
  pen.fill_style = paint.ink
  pen.fill_text(text, place.x, place.y, max_width: room)
}
