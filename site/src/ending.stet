// The last screen: the sketch map, and the journal beside it.
import browser
import extra/zoomable { Zoomable }
import ./map/sketch
import ./notebook { Sightings }
import ./session
import ./words

pub view Ending() {
  <div class="ending">
    <div class="map">
      <Zoomable label="Sketch map">
        <canvas
          id="map"
          role="img"
          aria-label="Your path, the bird’s path, and the animals that you noticed"
          on.mount={paint_map(element)}
        ></canvas>
      </Zoomable>
    </div>
    <section class="paper report">
      <p class="eyebrow">"Woodland no. {session.number}"</p>
      <h1 tabindex="-1" autofocus>
        if session.trip.is_nest_found {
          "Honey for you, wax for the bird"
        } else {
          "The bees can wait"
        }
      </h1>
      <dl class="figures">
        <div><dt>"Time"</dt><dd>{words.minutes_and_seconds(session.trip.seconds)}</dd></div>
        <div><dt>"You walked"</dt><dd>{words.meters(session.trip.her.meters_walked)}</dd></div>
        <div><dt>"Perches"</dt><dd>"{session.trip.perches.size}"</dd></div>
        <div>
          <dt>"It came back"</dt>
          <dd>{session.trip.guide.times_doubled_back.with_noun("time", "times")}</dd>
        </div>
      </dl>
      <Sightings/>
      <div class="row">
        <button class="primary" on.click={session.begin_elsewhere()}>"New woodland"</button>
        <button on.click={session.begin(session.number)}>"Walk it again"</button>
        <button on.click={await save_map()}>"Save map"</button>
      </div>
    </section>
  </div>
}

// The map has twice the pixels that the screen needs, for zooming in and for saving.
fn paint_map(canvas: HTMLCanvasElement) {
  pixels = (F64(canvas.client_width) * window.device_pixel_ratio * 2.0).clamp(1000.0, 2400.0)
  canvas.width = pixels
  canvas.height = pixels
  pen = canvas.get_context("2d") else return
  sketch.draw(pen, session.trip, "Woodland no. {session.number}", max(canvas.client_width, 1))
}

fn save_map() {
  name = "honeyguide-{session.number}.png"
  canvas = document.element("canvas#map")
  if await canvas.blob("image/png") is some(image) {
    Files.download(File([image], name, type: "image/png"))
  }
}
