// Paints all that she sees, from back to front.
import browser
import ../rules/outing { Outing }
import ../rules/vector { Vector }
import ../rules/wildlife { Animal }
import ../rules/woodland { Kind, Obstacle, Perch }
import ../rules/camera { Camera }
import ./cutout { Cutout }
import ./flora
import ./grass { Tuft }
import ./hive
import ./honeyguide { Puppet }
import ./land
import ./menagerie { Menagerie }
import ./paint { Pen }
import ./rim
import ./sky
import ./twigs
import ./wax

// How many meters a tree's boughs may reach from its trunk.
const widest_crown = 6.0

pub type Painter {
  obstacles: List<List<Cutout>>,
  tufts: List<Cutout>,
  bird: Puppet,
  animals: Menagerie,
}

pub fn Painter.new() -> Painter {
  Painter {
    obstacles: Kind.all.map(
      kind => List.filled_by(flora.variety, i => Cutout(flora.picture_of(kind, i)))
    ),
    tufts: List.filled_by(flora.variety, i => Cutout(flora.tuft(i))),
    bird: Puppet(),
    animals: Menagerie(),
  }
}

type Subject = obstacle(Obstacle) | tuft(Tuft) | perch(Perch) | animal(Animal) | wax | bird

// Something that stands up from the ground, and so may cover what's behind it.
data Figure { place: Vector, subject: Subject }

// `clock` is in seconds, and keeps the wind blowing while the outing is paused.
pub fn Painter.draw(self, pen: Pen, lens: Camera, trip: Outing, clock: F64) {
  sky.draw(pen, lens, clock)
  land.draw(pen, lens, trip.plan.wood, trip.seconds)
  for figure in figures(lens, trip) {
    match figure.subject {
      :obstacle(obstacle) => {
        shape = @obstacles[Int(obstacle.kind)][Int(obstacle.look) % flora.variety]
        shape.stand(pen, lens, obstacle.place, size: obstacle.size)
        if obstacle.kind == :baobab { hive.draw(pen, lens, obstacle.place, trip, clock) }
      }
      :perch(perch) => twigs.draw(pen, lens, perch, trip)
      :animal(animal) => @animals.draw(pen, lens, animal, trip.seconds)
      :wax => wax.draw(pen, lens, figure.place)
      :bird => @bird.draw(pen, lens, trip, clock)
      :tuft(tuft) => {
        wind = 0.12 * (clock * 1.7 + tuft.place.x * 0.5 + tuft.place.y * 0.3).sin()
        @tufts[tuft.look % flora.variety].stand(pen, lens, tuft.place, size: tuft.size, lean: wind)
      }
    }
  }

  if lens.pose.has_binoculars_up() { rim.draw(pen, lens) }
  hive.draw_sting(pen, lens, trip.haul)
  menagerie.draw_labels(pen, lens, trip)
  if not trip.is_nest_found { @bird.draw_pointer(pen, lens, trip, clock) }
}

// The figures in the picture, furthest first.
fn figures(lens: Camera, trip: Outing) -> List<Figure> {
  wood = trip.plan.wood
  var found =
    grass.in_sight(lens, trip).map(tuft => Figure { place: tuft.place, subject: :tuft(tuft) })
  for obstacle in wood.obstacles {
    if lens.might_show(obstacle.place, widest_crown) {
      found.push(Figure { place: obstacle.place, subject: :obstacle(obstacle) })
    }
  }

  for animal in wood.animals {
    place = animal.place_at(trip.seconds)
    if lens.might_show(place, animal.species.reach) {
      found.push(Figure { place, subject: :animal(animal) })
    }
  }

  for perch in twigs.in_sight(lens, trip) {
    found.push(Figure { place: perch.place, subject: :perch(perch) })
  }

  if trip.haul.wax is some(place) { found.push(Figure { place, subject: :wax }) }
  found.push(Figure { place: trip.guide.place(), subject: :bird })
  found.retain(figure => lens.depth_of(figure.place) > camera.near)
  found.sort_by(figure => -lens.depth_of(figure.place))
  found
}
