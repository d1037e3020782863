// Draws the animals as they amble about, and names each as she notices it.
import browser
import math { tau }
import ../rules/outing { Outing }
import ../rules/vector { Vector }
import ../rules/wildlife { Animal, Species }
import ../rules/camera { Camera }
import ./cutout { Cutout }
import ./fauna
import ./paint { Pen }
import ./picture { at }

const frames_in_stride = 16

// How many seconds an animal's name stays over it.
const label_time = 4.0

const label_height = 28.0

// In a short window, the buttons for the harvest would hide a name that was any higher than this.
const below_discovery = 114.0

pub type Menagerie { frames: List<List<Cutout>> }

pub fn Menagerie.new() -> Menagerie {
  strides = List.filled_by(frames_in_stride, i => (tau * F64(i) / F64(frames_in_stride)).sin())
  Menagerie {
    frames: Species.all.map(
      species => strides.map(stride => Cutout(fauna.picture_of(species, stride)))
    ),
  }
}

pub fn Menagerie.draw(self, pen: Pen, lens: Camera, animal: Animal, seconds: F64) {
  place = animal.place_at(seconds)

  // The legs keep time with the ground covered, so they're still when the animal is.
  paces = place.distance_to(animal.home) / animal.species.reach
  frame = (paces * F64(frames_in_stride)).to_int_clamped() % frames_in_stride

  is_going_left = lens.pixel(place).x < lens.pixel(place - animal.course_at(seconds)).x
  @frames[Int(animal.species)][frame].stand(
    pen,
    lens,
    place,
    facing: if is_going_left { -1.0 } else { 1.0 },
  )
}

pub fn draw_labels(pen: Pen, lens: Camera, trip: Outing) {
  for sighting in trip.notes.sightings {
    (age, place) = (trip.seconds - sighting.seconds, sighting.animal.place_at(trip.seconds))
    if age > label_time or not lens.might_show(place, 0.0) { continue }
    species = sighting.animal.species
    top = lens.pixel(place, height: wildlife.height_of(species))
    var middle = label_middle(lens, top)
    if trip.is_nest_found { middle.y = max(middle.y, below_discovery) }
    pen.font = "italic 17px {paint.typeface}"
    pen.text_align = :center
    half = at(pen.measure_text(species.title).width / 2.0, 0.0)
    pen.global_alpha = min(age * 4.0, label_time - age).clamp(0.0, 1.0)
    paint.stroke_line(pen, [middle, top - at(0.0, 5.0)], paint.paper, 1.5)
    paint.stroke_line(pen, [middle - half, middle + half], paint.paper, label_height)
    pen.fill_style = paint.ink
    pen.fill_text(species.title, middle.x, middle.y + 5.5)
    pen.global_alpha = 1
  }
}

// A name stands over its animal and below the buttons, and high enough not to cover the bird.
fn label_middle(lens: Camera, top: Vector) -> Vector {
  at(top.x, min(max(top.y - 34.0, 90.0), lens.clear_area().top - label_height / 2.0))
}

// Draws an animal to fit a square of this size in pixels.
pub fn draw_portrait(pen: Pen, species: Species, middle: Vector, size: F64) {
  height = wildlife.height_of(species)
  scale = size / max(height, 2.0 * species.reach)
  pen.save()
  pen.transform(scale, 0, 0, -scale, middle.x, middle.y + scale * height / 2.0)
  pen.line_cap = :round
  Cutout(fauna.picture_of(species, 0.0)).draw(pen)
  pen.restore()
}
