// The last screen: the sketch map, and the journal beside it.
import browser
import extra/zoomable { Zoomable }
import ./map/layout { Pixels }
import ./map/sketch
import ./notebook { Sightings }
import ./session
import ./words

pub view Ending() {
  <div class="ending">
    <div class="map">
      <Zoomable label="Sketch map"><SketchMap/></Zoomable>
    </div>
    <section class="paper report">
      <p class="eyebrow">"Woodland no. {session.number}"</p>
      <h1 tabindex="-1" autofocus>{words.verdict(session.trip)}</h1>
      <dl class="haul">
        <div><dt>"Brought home"</dt><dd>{words.combs(session.trip.haul.in_bag)}</dd></div>
        <div><dt>"The bird ate"</dt><dd>{words.combs(session.trip.haul.meals.size)}</dd></div>
        <div><dt>"Stings"</dt><dd>"{session.trip.haul.stings.size}"</dd></div>
      </dl>
      <dl class="figures">
        <div><dt>"Time"</dt><dd>{words.minutes_and_seconds(session.trip.seconds)}</dd></div>
        <div><dt>"You walked"</dt><dd>{words.meters(session.trip.her.meters_walked)}</dd></div>
        <div><dt>"Perches"</dt><dd>"{session.trip.perches.size}"</dd></div>
        <div>
          <dt>"It came back"</dt>
          <dd>{session.trip.guide.times_doubled_back.with_noun("time", "times")}</dd>
        </div>
      </dl>
      <p id="memory">{words.standing(session.remembered)}</p>
      <Sightings/>
      <div class="row">
        <button class="primary" on.click={session.begin_elsewhere()}>"New woodland"</button>
        <button on.click={session.begin(session.number)}>"Walk it again"</button>
        <button on.click={await save_map()}>"Save map"</button>
      </div>
    </section>
  </div>
}

view SketchMap() {
  var painted_size: Int? = none

  // It's painted afresh only when its width calls for another size of type.
  fn fit(canvas: HTMLCanvasElement, width: F64) {
    shown = Pixels.of(width.to_int_clamped()) else return
    if @painted_size == layout.smallest_type(shown) { return }
    @painted_size = layout.smallest_type(shown)
    paint_map(canvas, pixels_for(canvas), shown)
  }

  <canvas
    id="map"
    width="1000"
    height="1000"
    role="img"
    aria-label="Your path, the bird’s path, anywhere that it fed, and the animals that you noticed"
    on.mount={ResizeObserver(seen => fit(element, seen[0].content_rect.width)).observe(element)}
  ></canvas>
}

// The map has twice the pixels that the screen needs, for zooming in and for saving.
fn pixels_for(canvas: Element) -> Int {
  wanted = F64(canvas.client_width) * window.device_pixel_ratio * 2.0
  wanted.to_int_clamped(low: 1000, high: 2400)
}

fn paint_map(canvas: HTMLCanvasElement, pixels: Int, shown: Pixels) {
  canvas.width = pixels
  canvas.height = pixels
  pen = canvas.get_context("2d") else return
  sketch.draw(pen, session.trip, "Woodland no. {session.number}", shown)
}

// A saved map is laid out for its own size, and not for the screen's.
fn save_map() {
  // On a sheet of 600 pixels or more, every animal has its name.
  claim before paint_map(_, _, shown) { shown >= 600 }

  name = "honeyguide-{session.number}.png"
  (canvas, pixels) = (document.create_element("canvas"), pixels_for(document.element("canvas#map")))
  paint_map(canvas, pixels, pixels)
  if await canvas.blob("image/png") is some(image) {
    Files.download(File([image], name, type: "image/png"))
  }
}
