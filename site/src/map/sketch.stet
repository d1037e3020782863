// Draws the sketch map of an outing.
import browser
import math { tau }
import ../rules/outing { Outing }
import ../rules/vector { Vector }
import ../scene/menagerie
import ../scene/paint { Pen, fill_oval, noise }
import ../scene/picture { at }
import ../words
import ./landmarks
import ./layout { Frame, Label, Layout, Pixels, sheet_width }
import ./pencil { write }

const her_ink = "#24476b"
const bird_ink = "#d2491b"

pub fn draw(pen: Pen, trip: Outing, title: Str, shown: Pixels) {
  // Each path is drawn in its owner's style.
  claim draw_her_path(path: Layout(trip, shown).her_path) called
  claim draw_bird_path(
    path: Layout(trip, shown).bird_path,
    perches: Layout(trip, shown).perches,
  ) called

  // Each place where the bird fed is marked.
  claim draw_meals(meals: Layout(trip, shown).meals) called

  // The layout's animals are drawn once, and no others.
  claim draw_animals(sheet: Layout(trip, shown)) called and draw_animals.calls.size == 1
  claim never uses menagerie.draw_portrait except [draw_animals]

  // However crowded the sheet is, no animal or label is drawn over a path.
  claim before draw_animals(_, _) { draw_her_path never called and draw_bird_path never called }
  claim before draw_labels(_, _) { draw_her_path never called and draw_bird_path never called }

  sheet = Layout(trip, shown)
  density = F64(pen.canvas.width) / sheet_width
  pen.set_transform(density, 0, 0, density, 0, 0)
  pen.line_cap = :round
  pen.line_join = :round

  draw_paper(pen)
  landmarks.draw(pen, trip, sheet.frame)
  if sheet.nest is some(nest) { draw_nest(pen, nest) }
  paint.stroke_line(pen, sheet.her_path, paint.paper, 11.0)
  draw_animals(pen, sheet)
  draw_meals(pen, sheet.meals)
  draw_labels(pen, sheet.labels)
  draw_her_path(pen, sheet.her_path)
  draw_bird_path(pen, sheet.bird_path, sheet.perches)
  draw_ends(pen, sheet.her_path)

  write(pen, title, at(56.0, 84.0), size: 38, align: :left)
  write(pen, "as the honeyguide showed it to me", at(58.0, 113.0), align: :left)
  draw_compass(pen, at(920.0, 96.0))
  draw_key(pen, at(60.0, 940.0))
  if not sheet.meals.is_empty() { draw_key_to_meals(pen, at(812.0, 940.0)) }
  draw_scale(pen, at(770.0, 946.0), sheet.frame)
}

fn draw_paper(pen: Pen) {
  pen.fill_style = paint.paper
  pen.fill_rect(0, 0, sheet_width, sheet_width)
  for i in 0..1500 {
    fleck = at(noise(F64(i), 1.0), noise(F64(i), 2.0)) * sheet_width
    fill_oval(pen, fleck, 0.5 + 1.6 * noise(F64(i), 3.0), 0.6, "rgba(140, 100, 50, 0.13)")
  }

  // Each side of the border overshoots its corners, as a ruled line does.
  for side in [24.0, sheet_width - 24.0] {
    pencil.line(pen, List.filled_by(25, i => at(14.0 + 40.5 * F64(i), side)))
    pencil.line(pen, List.filled_by(25, i => at(side, 14.0 + 40.5 * F64(i))))
  }
}

fn draw_her_path(pen: Pen, path: [Vector]) {
  pen.set_line_dash([5, 8])
  paint.stroke_line(pen, path, her_ink, 4.5)
  pen.set_line_dash(List<Int>())
}

fn draw_bird_path(pen: Pen, path: [Vector], perches: [Vector]) {
  paint.stroke_line(pen, path, bird_ink, 2.4)
  for perch in perches {
    fill_oval(pen, perch, 4.2, 4.2, bird_ink)
    fill_oval(pen, perch, 2.0, 2.0, paint.paper)
  }
}

fn draw_nest(pen: Pen, middle: Vector) {
  paint.fill_shape(
    pen,
    paint.blotch(middle - at(0.0, 14.0), 46.0, corners: 60),
    "rgba(246, 196, 72, 0.5)",
  )
  landmarks.draw_baobab(pen, middle + at(0.0, 18.0), 5.0)
  fill_oval(pen, middle, 4.0, 6.0, "#f6bd3c")
}

// Each is a cell of comb, and the ring of the bird's perch goes in its middle.
fn draw_meals(pen: Pen, meals: [Vector]) {
  for meal in meals {
    corners = List.filled_by(6, i => meal + vector.along(tau * F64(i) / 6.0) * layout.meal_radius)
    pencil.washed_shape(pen, corners, "#ffd21f", width: 2.2)
  }
}

fn draw_ends(pen: Pen, path: [Vector]) {
  for point in [path[0], path[path.size - 1]] { fill_oval(pen, point, 6.5, 6.5, her_ink) }
}

fn draw_labels(pen: Pen, labels: [Label]) {
  claim every label in labels { write(text: label.text, size: label.size) called }

  for label in labels { write(pen, label.text, label.baseline(), size: label.size) }
}

fn draw_animals(pen: Pen, sheet: Layout) {
  claim every callout in sheet.callouts { menagerie.draw_portrait(species: callout.species) called }
  claim menagerie.draw_portrait.calls.size == sheet.callouts.size
  claim every callout in sheet.callouts { write(text: callout.text, size: callout.size) called }

  for callout in sheet.callouts {
    pencil.line(pen, [callout.seen_at, callout.picture_at])
    paint.fill_shape(pen, paint.blotch(callout.picture_at, 37.0, corners: 60), "#e6d29c")
  }

  for callout in sheet.callouts {
    menagerie.draw_portrait(pen, callout.species, callout.picture_at - at(0.0, 5.0), 58.0)
    write(pen, callout.text, callout.baseline(), size: callout.size)
    fill_oval(pen, callout.seen_at, 3.5, 3.5, paint.ink)
  }
}

fn draw_compass(pen: Pen, middle: Vector) {
  for (side, wash) in [(-11.0, paint.ink), (11.0, paint.paper)] {
    corners = [at(0.0, -26.0), at(side, 22.0), at(0.0, 13.0)]
    pencil.washed_shape(pen, corners.map(corner => middle + corner), wash, width: 1.4)
  }

  write(pen, "N", middle - at(0.0, 34.0), size: 22)
}

fn draw_key(pen: Pen, left: Vector) {
  draw_her_path(pen, [left, left + at(46.0, 0.0)])
  write(pen, "my path", left + at(58.0, 6.0), align: :left)
  hop = [left + at(165.0, 0.0), left + at(210.0, 0.0)]
  draw_bird_path(pen, hop, hop)
  write(pen, "the bird’s, and its perches", left + at(224.0, 6.0), align: :left)
}

fn draw_key_to_meals(pen: Pen, left: Vector) {
  draw_meals(pen, [left])
  write(pen, "where it fed", left + at(20.0, 6.0), align: :left)
}

fn draw_scale(pen: Pen, right: Vector, frame: Frame) {
  (left, tick) = (right - at(frame.bar_meters() * frame.scale, 0.0), at(0.0, -8.0))
  write(pen, words.meters(frame.bar_meters()), left.toward(right, 0.5) + tick)
  pencil.line(pen, [left + tick, left, right, right + tick])
}
