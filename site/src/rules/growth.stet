// Grows a woodland from a number. The same number always gives the same woodland.
import math { pi, tau }
import random { Rng }
import ./ground { cell_at }
import ./perching
import ./quest { Quest }
import ./river { River }
import ./vector { Vector, along }
import ./wildlife { Animal, Species }
import ./woodland { Kind, Nest, Obstacle, Perch, Woodland, center }

// The land is divided into square plots this wide, and at most one obstacle stands in each.
const plot_width = 7

// A round space in which nothing is planted.
data Clearing { middle: Vector, radius: F64 }

pub fn grow(number: Int) -> Quest {
  var rng = random.new(number)

  // It's possible for thickets to cut the nest off, and then the woodland is grown again.
  loop {
    if attempt(edit rng) is some(grown) { return grown }
  }
}

// She starts on one side of the river. The bird's nest is on the other, and there are two more that
// it has no interest in.
fn attempt(edit rng: Rng) -> Quest? {
  outward = between(edit rng, 0.0, tau)

  // The nearer ford and the nest are on the same side, so that one way is clearly the shortest.
  side = if rng.chance(0.5) { 1.0 } else { -1.0 }
  water = River {
    middle: center,
    downstream: along(outward).turned_right(),
    phase: between(edit rng, 0.0, tau),
    fords: [side * between(edit rng, 45.0, 65.0), -side * between(edit rng, 95.0, 110.0)],
  }

  start = center - along(outward) * 112.0
  bearings = [side * between(edit rng, 0.05, 0.25), -side * 0.8, pi + side * 0.8]
  ford = water.place_at(water.fords[0])
  nests = bearings.map(bearing => nest_at(center + along(outward + bearing) * 108.0, ford))

  clearings = [Clearing { middle: start, radius: 9.0 }]
    + nests.map(nest => Clearing { middle: nest.tree, radius: 13.0 })
  var wood = Woodland(water, nests, plant(edit rng, water, clearings) + hedge(edit rng), [])
  wood.perches = find_perches(edit rng, wood)

  animals = settle_animals(edit rng, try Quest(wood, start))
  Quest(with_glades(wood, animals), start)
}

fn between(edit rng: Rng, low: F64, high: F64) -> F64 { low + (high - low) * rng.float() }

fn somewhere_around(edit rng: Rng, place: Vector, nearest: F64, furthest: F64) -> Vector {
  place + along(between(edit rng, 0.0, tau)) * between(edit rng, nearest, furthest)
}

// The low branch points a little aside from where she'll come from, so that she sees the bird and
// the bees together.
fn nest_at(tree: Vector, approach: Vector) -> Nest {
  place = cell_at(tree + along((approach - tree).bearing() + 0.3) * 4.0).middle()
  Nest { tree, perch: Perch { place, height: 1.8, support: :branch(tree) } }
}

// Spreads the animals along her likely way. Some are close beside it, and she'll only notice the
// others if she looks around.
fn settle_animals(edit rng: Rng, plan: Quest) -> List<Animal> {
  way = likely_way(plan)
  landmarks = [plan.start] + plan.wood.nests.map(nest => nest.tree)
  var animals = List<Animal>()
  for i, species in rng.sample(Species.all, Species.all.size) {
    beside = way[way.size * (2 * i + 3) / (2 * Species.all.size + 4)]
    var home = beside, furthest = species.range * 0.6
    loop {
      home = somewhere_around(edit rng, beside, 6.0, furthest)
      has_room = plan.wood.river.distance_to(home) > 10.0
        and home.distance_to(center) < woodland.radius - 12.0
        and landmarks.all(place => place.distance_to(home) > 16.0)
        and animals.all(other => other.home.distance_to(home) > 16.0)
      if has_room { break }
      furthest += 1.0
    }

    animals.push(Animal { species, home, bearing: between(edit rng, 0.0, tau) })
  }

  animals
}

// The places that she'd pass if she walked from each of the bird's perches to the next.
fn likely_way(plan: Quest) -> List<Vector> {
  var way: List<Vector> = [plan.start], place = plan.start
  while place != plan.nest.perch.place and perching.choose(plan, place, 22.0) is some(perch) {
    way.append(ground.beeline(place, perch.place).map(cell => cell.middle()))
    place = perch.place
  }

  way
}

// The same woodland with animals in it, and a glade cleared round each.
fn with_glades(wood: Woodland, animals: [Animal]) -> Woodland {
  standing = wood.obstacles.filter(
    obstacle => obstacle.kind != :baobab and not is_in_glade(obstacle.place, animals)
  )
  var cleared = Woodland(wood.river, wood.nests, standing, animals)
  cleared.perches = wood.perches.filter(perch => not is_in_glade(perch.root(), animals))
  cleared
}

fn is_in_glade(place: Vector, animals: [Animal]) -> Bool {
  animals.any(animal => animal.has_in_glade(place))
}

// Obstacles stand at the corners of cells, where they block the fewest.
fn plant(edit rng: Rng, water: River, clearings: [Clearing]) -> List<Obstacle> {
  var obstacles = List<Obstacle>()
  for y in 0..ground.width by plot_width {
    for x in 0..ground.width by plot_width {
      place = Vector {
        x: F64(x + rng.below(plot_width - 1)),
        y: F64(y + rng.below(plot_width - 1)),
      }

      is_clear = place.distance_to(center) > woodland.radius + 8.0
        or water.distance_to(place) < river.bed_reach + 3.0
        or clearings.any(clearing => place.distance_to(clearing.middle) < clearing.radius)
      if is_clear { continue }
      kind = kind_for(water.distance_to(place) < 30.0, u8(rng.below(100))) else continue
      obstacles.push(Obstacle {
        kind,
        place,
        size: between(edit rng, woodland.smallest_size, 1.3),
        look: u8(rng.below(256)),
      })
    }
  }

  obstacles
}

table kind_for(is_by_river: Bool, percentile: u8) -> Kind? {
  true  | 0..=29  => Kind.acacia
  false | 0..=3   => Kind.acacia
  false | 4..=51  => Kind.msasa
  _     | 52..=66 => Kind.thicket
  _     | 67..=69 => Kind.boulder
  _     | 70..=73 => Kind.mound
  _     | _       => none
}

// A ring of thickets shows where the woodland ends.
fn hedge(edit rng: Rng) -> List<Obstacle> {
  count = 240
  List.filled_by(count, i => Obstacle {
    kind: :thicket,
    place: center + along(tau * F64(i) / F64(count)) * woodland.radius,
    size: between(edit rng, 1.2, 1.6),
    look: u8(rng.below(256)),
  })
}

// Half the trees have a low branch. Dead saplings stand everywhere, and thickest around the
// baobabs, where the bird needs them for its short hops.
fn find_perches(edit rng: Rng, wood: Woodland) -> List<Perch> {
  var perches = List<Perch>()
  for obstacle in wood.obstacles {
    if obstacle.kind is :msasa | :acacia and rng.chance(0.5) {
      place = somewhere_around(edit rng, obstacle.place, 1.4, 1.7)
      perches.push(Perch {
        place,
        height: between(edit rng, 2.0, 2.5),
        support: :branch(obstacle.place),
      })
    }

    perches.push(sapling_around(edit rng, obstacle.place, 5.5, 8.0))
  }

  for nest in wood.nests {
    for _ in 0..20 { perches.push(sapling_around(edit rng, nest.tree, 7.0, 22.0)) }
  }

  perches.filter(perch => wood.ground.is_open(cell_at(perch.place)))
}

fn sapling_around(edit rng: Rng, middle: Vector, nearest: F64, furthest: F64) -> Perch {
  place = somewhere_around(edit rng, middle, nearest, furthest)
  Perch { place, height: between(edit rng, 1.2, 2.1), support: :sapling }
}
