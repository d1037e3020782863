// Where things go on the sketch map, which is a square sheet with north at the top.
import math { tau }
import ../rules/outing { Outing }
import ../rules/sighting { Sighting }
import ../rules/vector { Vector }
import ../rules/wildlife { Species }
import ../scene/area { Area }
import ../scene/picture { at }

pub const sheet_width = 1000.0

// The outing fits in a square this wide, which leaves room for the title and the key.
const inner_width = 680.0

// Even a very short outing gets a map of this many meters.
const least_span = 70.0

const sheet_middle = Vector { x: 500.0, y: 505.0 }

// What every sheet has: its title, its compass, and its key with the scale.
const furniture = [
  Area { middle: at(450.0, 84.0), half: at(400.0, 35.0) },
  Area { middle: at(920.0, 82.0), half: at(14.0, 38.0) },
  Area { middle: at(415.0, 938.0), half: at(360.0, 16.0) },
]

// `scale` is how many units of the sheet stand for a meter.
pub data Frame { middle: Vector, scale: F64 }

pub fn Frame.point(self, place: Vector) -> Vector { sheet_middle + (place - @middle) * @scale }

// The longest round number of meters that makes a bar of modest length.
pub fn Frame.bar_meters(self) -> F64 {
  [100.0, 50.0, 20.0].first_where(meters => meters * @scale <= 200.0) else 10.0
}

// An animal is marked at `seen_at`, and its picture goes wherever there's room nearby.
pub data Callout { species: Species, seen_at: Vector, picture_at: Vector }

// The picture, with the animal's name under it.
pub fn Callout.area(self) -> Area {
  Area {
    middle: @picture_at,
    half: at(max(text_width(@species.title, name_size) / 2.0, 46.0), 46.0),
  }
}

// The words that name a place on the map.
pub data Label { text: Text, middle: Vector }

pub fn Label.area(self) -> Area {
  Area { middle: @middle, half: at(text_width(@text, label_size) / 2.0, 13.0) }
}

pub const name_size = 17
pub const label_size = 22

// The room that some words are given. In a wider typeface, they're squeezed to fit.
pub fn text_width(text: Str, size: Int) -> F64 { 0.5 * F64(text.char_count() * size) }

// All of these are points on the sheet.
pub data Layout {
  frame: Frame,
  her_path: List<Vector>,
  bird_path: List<Vector>,
  perches: List<Vector>,
  // She can't map a nest that she didn't find.
  nest: Vector?,
  labels: List<Label> = [],
  callouts: List<Callout> = [],
}

// The room that's taken by all but the paths. The nest's baobab comes first, if it's there.
pub fn Layout.areas(self) -> List<Area> {
  var taken = List<Area>()
  if @nest is some(nest) {
    taken.push(Area { middle: nest - at(0.0, 12.0), half: at(36.0, 32.0) })
  }

  taken + furniture + @labels.map(label => label.area()) + @callouts.map(callout => callout.area())
}

pub fn Layout.new(trip: Outing) -> Layout {
  // Both paths and the perches are there in full, and all to one scale.
  claim identical(result.her_path, trip.her_path.map(place => result.frame.point(place)))
  claim identical(result.bird_path, trip.bird_path.map(place => result.frame.point(place)))
  claim identical(result.perches, trip.perches.map(place => result.frame.point(place)))

  // The bird's nest is there if she found it, and only then.
  claim (result.nest is not none) == trip.is_nest_found
  claim if result.nest is some(point) { identical(point, result.frame.point(trip.plan.nest.tree)) }

  // It has each animal of the journal once, where she saw it, and no other.
  claim marks(result.callouts, trip.notes.sightings, result.frame)
  claim every later in 0..result.callouts.size {
    every earlier in 0..later {
      result.callouts[earlier].species != result.callouts[later].species
    }
  }

  frame = frame_round(trip)
  var sheet = Layout {
    frame,
    her_path: trip.her_path.map(place => frame.point(place)),
    bird_path: trip.bird_path.map(place => frame.point(place)),
    perches: trip.perches.map(place => frame.point(place)),
    nest: if trip.is_nest_found { frame.point(trip.plan.nest.tree) } else { none },
  }

  sheet.labels = sheet.labels_for_ends()
  for sighting in trip.notes.sightings {
    seen_at = frame.point(sighting.place())
    picture_at = sheet.room_near(seen_at)
    sheet.callouts.push(Callout { species: sighting.animal.species, seen_at, picture_at })
  }

  sheet
}

spec fn marks(callouts: [Callout], sightings: [Sighting], frame: Frame) -> Bool {
  callouts.size == sightings.size and every i, callout in callouts {
    callout.species == sightings[i].animal.species
      and identical(callout.seen_at, frame.point(sightings[i].place()))
  }
}

fn frame_round(trip: Outing) -> Frame {
  var low = trip.plan.start, high = trip.plan.start
  for place in trip.her_path + trip.bird_path + trip.notes.sightings.map(seen => seen.place()) {
    low = Vector { x: min(low.x, place.x), y: min(low.y, place.y) }
    high = Vector { x: max(high.x, place.x), y: max(high.y, place.y) }
  }

  span = max(max(high.x - low.x, high.y - low.y), least_span)
  Frame { middle: low.toward(high, 0.5), scale: inner_width / span }
}

// Each label goes on the side that's away from the rest of the walk.
fn Layout.labels_for_ends(self) -> List<Label> {
  (start, end) = (@her_path[0], @her_path[@her_path.size - 1])
  is_northward = end.y < start.y
  var labels: List<Label> = [
    Label { text: "Set out", middle: start + at(0.0, if is_northward { 24.0 } else { -22.0 }) },
  ]
  if @nest is some(nest) {
    labels.push(Label {
      text: "The bees!",
      middle: nest + at(0.0, if is_northward { -60.0 } else { 38.0 }),
    })
  } else if end.distance_to(start) > 60.0 {
    labels.push(Label {
      text: "Turned back",
      middle: end + at(0.0, if is_northward { -22.0 } else { 24.0 }),
    })
  }

  labels
}

fn Layout.room_near(self, point: Vector) -> Vector {
  choices = [58.0, 85.0, 120.0, 160.0].flat_map(
    radius => List.filled_by(16, i => point + vector.along(tau * F64(i) / 16.0) * radius)
  )
  choices.min_by(choice => 10.0 * @crowding(choice) + choice.distance_to(point)) else point
}

// How far a picture here would intrude on the paths, the other pictures and the margins.
fn Layout.crowding(self, point: Vector) -> F64 {
  pictures = @callouts.map(callout => callout.picture_at) + [@her_path[0], @nest else @her_path[0]]
  offset = point - sheet_middle
  intrusion(point, @her_path, 58.0)
    + intrusion(point, @bird_path, 58.0)
    + intrusion(point, pictures, 110.0)
    + max(offset.x.abs() - 400.0, 0.0)
    + max(offset.y.abs() - 340.0, 0.0)
}

fn intrusion(point: Vector, others: [Vector], room: F64) -> F64 {
  nearest = others.map(other => other.distance_to(point)).min() else room
  max(room - nearest, 0.0)
}
