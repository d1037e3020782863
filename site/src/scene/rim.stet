// The dark rim of the binoculars.
import browser
import ../rules/camera { Camera, Opening }
import ./paint { Pen, css }

const color = 0x14100d

pub fn draw(pen: Pen, lens: Camera) {
  Opening { inset, radius } = lens.opening()
  pen.begin_path()
  pen.round_rect(inset, inset, lens.width - 2.0 * inset, lens.height - 2.0 * inset, radius)

  // A faint shade softens its edge.
  pen.stroke_style = css(color, opacity: 0.07)
  for quarters in 1..=8 {
    pen.line_width = inset * F64(quarters) / 4.0
    pen.stroke()
  }

  pen.rect(0, 0, lens.width, lens.height)
  pen.fill_style = css(color)
  pen.fill(:evenodd)
}
