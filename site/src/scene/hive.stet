// The hollow in a baobab, with its comb and its bees.
import browser
import ../rules/vector { Vector }
import ../rules/camera { Camera }
import ../rules/woodland { nest_height }
import ./paint { Pen, css, fill_oval, noise }
import ./picture { at }

pub fn draw(pen: Pen, lens: Camera, tree: Vector, clock: F64) {
  depth = lens.depth_of(tree)
  (middle, scale, hazy) =
    (lens.pixel(tree, height: nest_height), lens.focal / depth, paint.haziness(depth))
  pen.save()
  pen.transform(scale, 0, 0, -scale, middle.x, middle.y)

  // The bees don't give their tree away from far off.
  pen.global_alpha = ((30.0 - depth) / 10.0).clamp(0.0, 1.0)
  fill_oval(pen, at(0.0, 0.0), 0.6, 0.9, css(0x6e5551, hazy: hazy))
  fill_oval(pen, at(0.0, 0.0), 0.48, 0.76, css(0x2a1a16, hazy: hazy))
  for (x, length) in [(-0.24, 0.38), (0.23, 0.42), (0.0, 0.58)] {
    fill_oval(pen, at(x, 0.14), 0.15, length, css(0xc9821c, hazy: hazy))
    fill_oval(pen, at(x + 0.02, 0.16), 0.12, length - 0.04, css(0xf6bd3c, hazy: hazy))
    for row in -4..=4 {
      cell = at(x + (if row % 2 == 0 { -0.015 } else { 0.055 }), 0.16 + F64(row) * length * 0.15)
      fill_oval(pen, cell, 0.028, 0.032, css(0xc9821c, hazy: hazy))
    }
  }

  for bee in 0..44 { draw_bee(pen, F64(bee), clock) }
  pen.restore()
}

fn draw_bee(pen: Pen, number: F64, clock: F64) {
  (range, turn) =
    (0.4 + 1.5 * noise(number, 1.0), clock * (1.0 + 1.6 * noise(number, 2.0)) + number)
  place = at(turn.sin(), 0.7 * (turn * 1.37 + number).cos()) * range
  fill_oval(pen, place + at(0.0, 0.03), 0.02, 0.028, "#fdf8e6")
  fill_oval(pen, place, 0.042, 0.026, "#f2b32c")
  fill_oval(pen, place, 0.012, 0.026, "#2a1a16")
}
