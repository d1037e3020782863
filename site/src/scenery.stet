// The canvas that shows what she sees.
import browser
import ./rules/camera { Camera }
import ./scene/paint { Pen }
import ./scene/scene { Painter }
import ./session
import ./steering

// A canvas with more pixels than this is slow to paint, and looks little better.
const most_pixels = 3_000_000.0

// Once frames take this many milliseconds, a sharp screen gets a coarser picture.
const slow_frame = 36.0

pub view Scenery() {
  <canvas
    class="scenery"
    class.pinched={session.pinch is not none}
    role="img"
    aria-label="The woodland ahead"
    on.pointerdown={steering.press_pointer(event)}
    on.pointermove={steering.move_pointer(event)}
    on.pointerup={steering.release_pointer(event)}
    on.pointercancel={steering.release_pointer(event)}
    on.contextmenu={event.prevent_default()}
    on.mount={await animate(element)}
  ></canvas>
}

fn animate(canvas: HTMLCanvasElement) {
  pen = canvas.get_context("2d", alpha: false) else return
  painter = Painter()
  var last_frame = await Window.next_frame(), usual_gap = 16.0, is_struggling = false
  loop {
    now = await Window.next_frame()
    usual_gap += (min(now - last_frame, 100.0) - usual_gap) / 30.0
    last_frame = now
    if usual_gap > slow_frame { is_struggling = true }
    density = if is_struggling { 1.0 } else { window.device_pixel_ratio }
    painter.draw(pen, fit(canvas, pen, density), session.trip, now / 1000.0)
  }
}

// Sizes the canvas to the window, and sets the pen to draw in CSS pixels.
fn fit(canvas: HTMLCanvasElement, pen: Pen, best_density: F64) -> Camera {
  (width, height) = (F64(max(canvas.client_width, 1)), F64(max(canvas.client_height, 1)))
  density = min(best_density, (most_pixels / (width * height)).sqrt())
  (columns, rows) = ((width * density).to_int_clamped(), (height * density).to_int_clamped())
  if canvas.width != columns { canvas.width = columns }
  if canvas.height != rows { canvas.height = rows }
  pen.set_transform(density, 0, 0, density, 0, 0)
  pen.line_cap = :round
  pen.line_join = :round
  Camera(session.trip.her.pose, width, height)
}
