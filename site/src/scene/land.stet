// Everything that lies flat: the earth, the river and the shadows.
import browser
import ../rules/river { River }
import ../rules/sight
import ../rules/vector { Vector }
import ../rules/woodland { Woodland }
import ../rules/camera { Camera }
import ./paint { Pen, blotch, css, noise }
import ./sky

pub fn draw(pen: Pen, lens: Camera, wood: Woodland, seconds: F64) {
  pen.fill_style = "#d3a852"
  pen.fill_rect(0, lens.horizon, lens.width, lens.height - lens.horizon)
  draw_patches(pen, lens, wood)
  draw_river(pen, lens, wood.river, seconds)
  draw_shadows(pen, lens, wood, seconds)
  draw_haze(pen, lens)
}

// There's red earth or leaf litter round whatever stands, and green turf where an animal grazes.
fn draw_patches(pen: Pen, lens: Camera, wood: Woodland) {
  for obstacle in wood.obstacles {
    depth = lens.seeming(lens.depth_of(obstacle.place))
    if not lens.might_show(obstacle.place, 5.0) or depth > 50.0 { continue }
    color = match obstacle.kind {
      :msasa | :boulder => "#c9924a"
      :mound | :baobab => "#c58049"
      :acacia | :thicket => "#bba54e"
    }

    paint.fill_shape(
      pen,
      lens.outline(blotch(obstacle.place, obstacle.radius() + 2.0, corners: 30)),
      color,
    )
  }

  for animal in wood.animals {
    if not lens.might_show(animal.home, 9.0) { continue }
    paint.fill_shape(
      pen,
      lens.outline(blotch(animal.home, animal.patch_radius() + 2.5, corners: 40)),
      "#bfb05a",
    )
  }
}

fn draw_river(pen: Pen, lens: Camera, water: River, seconds: F64) {
  if lens.seeming(water.distance_to(lens.pose.place)) > camera.far + 30.0 { return }
  paint.fill_shape(pen, lens.outline(water.banks(_ => river.bed_reach)), "#ecd39a")
  paint.fill_shape(
    pen,
    lens.outline(water.banks(station => water.water_reach_at(station))),
    "#8fbfb4",
  )
  deep = water.banks(station => max(water.water_reach_at(station) - 1.1, 0.0))
  paint.fill_shape(pen, lens.outline(deep), "#62a5ad")

  for i in -200..200 {
    station = F64(i) * 0.7
    reach = water.water_reach_at(station) - 1.0
    place = water.place_at(station, aside: reach * (2.0 * noise(station, 2.0) - 1.0))
    if reach < 0.0 or not lens.might_show(place, 0.0) { continue }
    glint = lens.focal / lens.depth_of(place) * 0.4 * (seconds * 0.9 + F64(i * i)).sin().abs()
    paint.fill_oval(pen, lens.pixel(place), glint, glint * 0.035, "#dcefe6")
  }
}

// The shadows are filled as one shape, so they're no darker where they overlap.
fn draw_shadows(pen: Pen, lens: Camera, wood: Woodland, seconds: F64) {
  pen.begin_path()
  for obstacle in wood.obstacles {
    depth = lens.seeming(lens.depth_of(obstacle.place))
    if not lens.might_show(obstacle.place, 9.0) or depth > 60.0 { continue }
    add_shadow(pen, lens, obstacle.place, obstacle.radius() * 0.3, obstacle.radius() * 1.05)
    if obstacle.kind is :msasa | :acacia | :baobab {
      add_shadow(pen, lens, obstacle.place, 2.8 * obstacle.size, 2.5 * obstacle.size)
    }
  }

  for animal in wood.animals {
    add_shadow(pen, lens, animal.place_at(seconds), 0.1, animal.species.reach * 0.7)
  }

  pen.fill_style = "rgba(84, 52, 48, 0.24)"
  pen.fill()
}

fn add_shadow(pen: Pen, lens: Camera, owner: Vector, offset: F64, radius: F64) {
  paint.add_line(
    pen,
    lens.outline(blotch(owner - vector.along(sky.sun_bearing) * offset, radius, corners: 30)),
  )
}

// Each row of pixels shows ground at one depth, so a single gradient hazes all of it.
fn draw_haze(pen: Pen, lens: Camera) {
  nearest = 5.0
  rows = lens.focal * sight.eye_height / (nearest * lens.pose.optics.range)
  veil = pen.create_linear_gradient(0, lens.horizon, 0, lens.horizon + rows)
  veil.add_color_stop(0, css(paint.haze))
  for depth in [120.0, 80.0, 55.0, 40.0, 28.0, 18.0, 10.0] {
    veil.add_color_stop(nearest / depth, css(paint.haze, opacity: paint.haziness(depth)))
  }

  veil.add_color_stop(1, css(paint.haze, opacity: 0.0))
  pen.fill_style = veil
  pen.fill_rect(0, lens.horizon - 1.0, lens.width, rows)
}
