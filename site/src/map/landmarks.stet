// The map's countryside. It fades out away from her path, since she can only sketch what she
// passed.
import browser
import ../rules/outing { Outing }
import ../rules/river { River }
import ../rules/vector { Vector }
import ../rules/woodland { Obstacle }
import ../scene/cutout { Cutout }
import ../scene/flora
import ../scene/paint { Pen, blotch, css }
import ../scene/picture { at }
import ./layout { Frame }
import ./pencil

// How many meters from her path the sketch reaches.
const reach = 72.0

pub fn draw(pen: Pen, trip: Outing, frame: Frame) {
  waypoints = trip.her_path.chunks(8).map(stretch => stretch[0])
  draw_river(pen, trip.plan.wood.river, frame, waypoints)
  for obstacle in trip.plan.wood.obstacles {
    pen.global_alpha = 0.55 * strength(obstacle.place, frame, waypoints)
    if pen.global_alpha > 0.0 { draw_symbol(pen, obstacle, frame) }
  }

  pen.global_alpha = 1
}

// How boldly to draw what's at a place, from 0 to 1. The sheet's margins are left clean.
fn strength(place: Vector, frame: Frame, waypoints: [Vector]) -> F64 {
  from_path = waypoints.map(waypoint => waypoint.distance_to(place)).min() else reach
  point = frame.point(place)
  from_margin = min(455.0 - (point.x - 500.0).abs(), 385.0 - (point.y - 515.0).abs())
  min((reach - from_path) / 25.0, from_margin / 30.0).clamp(0.0, 1.0)
}

fn draw_river(pen: Pen, water: River, frame: Frame, waypoints: [Vector]) {
  for meters in -150..150 {
    stations = [F64(meters), F64(meters + 1)]
    pen.global_alpha = strength(water.place_at(stations[0]), frame, waypoints)
    left = stations.map(
      station => frame.point(water.place_at(station, aside: -water.water_reach_at(station)))
    )
    right = stations.map(
      station => frame.point(water.place_at(station, aside: water.water_reach_at(station)))
    )
    if left == right { continue }
    paint.fill_shape(pen, left + right.reversed(), "#9ccacb")
    for bank in [left, right] { pencil.line(pen, bank, color: "#3f7880") }
  }
}

fn draw_symbol(pen: Pen, obstacle: Obstacle, frame: Frame) {
  (foot, size) = (frame.point(obstacle.place), obstacle.size * (4.2 + 0.7 * frame.scale))
  match obstacle.kind {
    :msasa | :acacia => {
      pencil.line(pen, [foot, foot - at(0.0, size)])
      crown = blotch(foot, size)
        .map(corner => at(corner.x, foot.y - 1.4 * size + (corner.y - foot.y) * 0.65))
      pencil.washed_shape(pen, crown, css(flora.leaf_tones(obstacle.kind, Int(obstacle.look))[2]))
    }
    :thicket => pencil.washed_shape(pen, blotch(foot, size * 0.8), "#7f9c66")
    :boulder => pencil.washed_shape(pen, blotch(foot, size * 0.7, corners: 5), "#b4a89e")
    :mound => {
      corners = [at(-0.6, 0.0), at(0.0, -1.6), at(0.6, 0.0)].map(corner => foot + corner * size)
      pencil.washed_shape(pen, corners, "#c98352")
    }
    :baobab => draw_baobab(pen, foot, 3.0)
  }
}

pub fn draw_baobab(pen: Pen, foot: Vector, scale: F64) {
  pen.save()
  pen.transform(scale, 0, 0, -scale, foot.x, foot.y)
  Cutout(flora.picture_of(:baobab, 0)).draw(pen)
  pen.restore()
}
