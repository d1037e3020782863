// What's laid over the picture while she walks.
import ./session
import ./words

pub view Overlay() {
  live heading = words.compass_point(session.trip.her.pose.heading)
  live walked = words.meters(session.trip.her.meters_walked)

  <header class="bar">
    <h1 class="sr-only">"Follow the Honeyguide"</h1>
    <p class="paper progress">
      <strong id="walked">{@walked}</strong>
      <span id="heading">"facing {@heading}"</span>
    </p>
  </header>
}
