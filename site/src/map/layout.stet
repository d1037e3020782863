// Where things go on the sketch map, which is a square sheet with north at the top.
import math { tau }
import ../rules/outing { Outing }
import ../rules/sighting { Sighting }
import ../rules/vector { Vector }
import ../rules/wildlife { Species }
import ../scene/area { Area }
import ../scene/picture { at }

pub const sheet_width = 1000.0

// How many pixels wide the sheet is shown.
pub type Pixels = Int where it >= 1

// The outing fits in a square this wide, which leaves room for the title and the key.
const inner_width = 680.0

// Even a very short outing gets a map of this many meters.
const least_span = 70.0

const sheet_middle = Vector { x: 500.0, y: 505.0 }

// The size of the mark where the bird fed.
pub const meal_radius = 12.0

// What every sheet has: its title, its compass, and its key with the scale.
const furniture = [
  Area { middle: at(450.0, 84.0), half: at(400.0, 35.0) },
  Area { middle: at(920.0, 82.0), half: at(14.0, 38.0) },
  Area { middle: at(415.0, 938.0), half: at(360.0, 16.0) },
]

// `scale` is how many units of the sheet stand for a meter.
pub data Frame { middle: Vector, scale: F64 }

pub fn Frame.point(self, place: Vector) -> Vector { sheet_middle + (place - @middle) * @scale }

// The longest round number of meters that makes a bar of modest length.
pub fn Frame.bar_meters(self) -> F64 {
  [100.0, 50.0, 20.0].first_where(meters => meters * @scale <= 200.0) else 10.0
}

// An animal is marked at `seen_at`, and its picture goes wherever there's room nearby.
pub data Callout { species: Species, text: Text, size: Int, seen_at: Vector, picture_at: Vector }

// The picture, with its text under it. Larger type makes it deeper.
pub fn Callout.area(self) -> Area {
  extra = F64(@size - name_size) / 2.0
  Area {
    middle: @picture_at + at(0.0, extra),
    half: at(max(text_width(@text, @size) / 2.0, 46.0), 46.0 + extra),
  }
}

pub fn Callout.baseline(self) -> Vector { @picture_at + at(0.0, 27.25 + 0.75 * F64(@size)) }

// The words that name a place on the map.
pub data Label { text: Text, size: Int, middle: Vector }

pub fn Label.area(self) -> Area {
  Area { middle: @middle, half: at(text_width(@text, @size) / 2.0, F64(@size) / 2.0 + 2.0) }
}

pub fn Label.baseline(self) -> Vector { @middle + at(0.0, F64(@size) / 4.0 + 0.5) }

// The sizes of type on a large sheet, in its units.
const name_size = 17
const label_size = 22

// On a small sheet they grow, so that they're never under this many pixels.
const least_type_pixels = 10

// The room that some words are given. In a wider typeface, they're squeezed to fit.
pub fn text_width(text: Str, size: Int) -> F64 { F64((text.char_count() + 1) * size) / 2.0 }

// All of these are points on the sheet.
pub data Layout {
  frame: Frame,
  her_path: List<Vector>,
  bird_path: List<Vector>,
  perches: List<Vector>,
  // Where the bird ate each comb.
  meals: List<Vector>,
  // She can't map a nest that she didn't find.
  nest: Vector?,
  labels: List<Label> = [],
  callouts: List<Callout> = [],
}

// The room that's taken by all but the paths.
pub fn Layout.areas(self) -> List<Area> {
  var taken = List<Area>()
  if @nest is some(nest) {
    taken.push(Area { middle: nest - at(0.0, 12.0), half: at(36.0, 32.0) })
  }

  taken.append(@meals.map(meal => Area { middle: meal, half: at(meal_radius, meal_radius) }))
  taken + furniture + @labels.map(label => label.area()) + @callouts.map(callout => callout.area())
}

pub fn Layout.new(trip: Outing, shown: Pixels) -> Layout {
  // Both paths and the perches are there in full, and all to one scale.
  claim identical(result.her_path, trip.her_path.map(place => result.frame.point(place)))
  claim identical(result.bird_path, trip.bird_path.map(place => result.frame.point(place)))
  claim identical(result.perches, trip.perches.map(place => result.frame.point(place)))

  // So is each place where the bird fed.
  claim identical(result.meals, trip.haul.meals.map(place => result.frame.point(place)))

  // The bird's nest is there if she found it, and only then.
  claim (result.nest is not none) == trip.is_nest_found
  claim if result.nest is some(point) { identical(point, result.frame.point(trip.plan.nest.tree)) }

  // It has each animal of the journal once, where she saw it, and no other.
  claim marks(result.callouts, trip.notes.sightings, result.frame)
  claim every later in 0..result.callouts.size {
    every earlier in 0..later {
      result.callouts[earlier].species != result.callouts[later].species
    }
  }

  // Whatever names a place or an animal is in type of at least 10 pixels.
  claim every label in result.labels { is_legible(label.size, shown) }
  claim every callout in result.callouts { is_legible(callout.size, shown) }

  // Each animal has its name, or on a sheet of under 600 pixels, its number from the journal.
  claim every i, callout in result.callouts {
    callout.text == callout.species.title or (shown < 600 and callout.text == "{i + 1}")
  }

  frame = frame_round(trip)
  var sheet = Layout {
    frame,
    her_path: trip.her_path.map(place => frame.point(place)),
    bird_path: trip.bird_path.map(place => frame.point(place)),
    perches: trip.perches.map(place => frame.point(place)),
    meals: trip.haul.meals.map(place => frame.point(place)),
    nest: if trip.is_nest_found { frame.point(trip.plan.nest.tree) } else { none },
  }

  spots =
    sheet.her_path + sheet.bird_path + trip.notes.sightings.map(seen => frame.point(seen.place()))
  size = smallest_type(shown)
  sheet.add_labels(max(label_size, size), spots)

  // Names are tried first. If it's larger type that leaves them no room, numbers take their place.
  var named = copy sheet
  has_room = named.add_callouts(trip.notes.sightings, :name, size, spots)
  if has_room or size == name_size { return named }
  _ = sheet.add_callouts(trip.notes.sightings, :number, size, spots)
  sheet
}

// The size of the animals' names. The sheet's width affects its layout only by way of this.
pub fn smallest_type(shown: Pixels) -> Int {
  max(name_size, (least_type_pixels * sheet_width.to_int_clamped()).ceil_div(shown))
}

fn Layout.add_labels(edit self, size: Int, spots: [Vector]) {
  // A label has no line to lead to its place, so it has to stay close.
  furthest = 120.0 * F64(size) / F64(label_size)
  for label in @named_places(size) {
    @labels.push(Label { ..label, middle: @room_for(label.area(), spots, furthest) })
  }
}

type Naming = name | number

// Returns false if any of them found no clear room.
fn Layout.add_callouts(
  edit self,
  sightings: [Sighting],
  naming: Naming,
  size: Int,
  spots: [Vector],
) -> Bool {
  var has_room = true
  for i, sighting in sightings {
    (species, seen_at) = (sighting.animal.species, @frame.point(sighting.place()))
    text: Text = if naming == :name { species.title } else { "{i + 1}" }
    callout = Callout { species, text, size, seen_at, picture_at: seen_at }
    wanted = callout.area()
    middle = @room_for(wanted, spots, 360.0)
    if crowding(Area { ..wanted, middle }, @areas(), spots) > 0.0 { has_room = false }
    @callouts.push(Callout { ..callout, picture_at: middle - (wanted.middle - seen_at) })
  }

  has_room
}

// The sheet is a thousand units wide.
spec fn is_legible(size: Int, shown: Int) -> Bool { size * shown >= 10 * 1000 }

spec fn marks(callouts: [Callout], sightings: [Sighting], frame: Frame) -> Bool {
  callouts.size == sightings.size and every i, callout in callouts {
    callout.species == sightings[i].animal.species
      and identical(callout.seen_at, frame.point(sightings[i].place()))
  }
}

fn frame_round(trip: Outing) -> Frame {
  var places = trip.her_path + trip.bird_path + trip.notes.sightings.map(seen => seen.place())
  if trip.is_nest_found { places.push(trip.plan.nest.tree) }
  bounds = area.around(places)
  span = max(2.0 * max(bounds.half.x, bounds.half.y), least_span)
  Frame { middle: bounds.middle, scale: inner_width / span }
}

// The places that get a label, and their words.
fn Layout.named_places(self, size: Int) -> List<Label> {
  (start, end) = (@her_path[0], @her_path[@her_path.size - 1])
  var named: List<Label> = [Label { text: "Set out", size, middle: start }]
  if @nest is some(nest) {
    named.push(Label { text: "The bees!", size, middle: nest })
  } else if end.distance_to(start) > 60.0 {
    named.push(Label { text: "Turned back", size, middle: end })
  }

  if @meals.last() is some(meal) {
    named.push(Label { text: "Fed the bird", size, middle: meal })
  }

  named
}

// The nearest place to move an area to, where it covers as little as can be. `spots` are the points
// to keep clear.
fn Layout.room_for(self, wanted: Area, spots: [Vector], furthest: F64) -> Vector {
  taken = @areas()
  radii = List.filled_by(20, i => 25.0 * 1.15.powi(i))
  choices = radii
    .filter(radius => radius <= furthest)
    .flat_map(
      radius => List.filled_by(16, i => wanted.middle + vector.along(tau * F64(i) / 16.0) * radius)
    )
  best = choices.min_by(
    middle => 1000.0 * crowding(Area { ..wanted, middle }, taken, spots)
      + middle.distance_to(wanted.middle)
  )
  best else panic("there's always a choice")
}

// How far an area would intrude on the other areas, the spots and the margins.
fn crowding(choice: Area, taken: [Area], spots: [Vector]) -> F64 {
  nearest_spot = spots.map(spot => choice.gap_to(Area { middle: spot })).min() else 0.0
  offset = choice.middle - sheet_middle
  taken.sum(other => max(2.0 - choice.gap_to(other), 0.0))
    + max(8.0 - nearest_spot, 0.0)
    + max(offset.x.abs() + choice.half.x - 450.0, 0.0)
    + max(offset.y.abs() + choice.half.y - 400.0, 0.0)
}
