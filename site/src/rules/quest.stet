import ./ground { cell_at }
import ./routes { Routes }
import ./vector { Vector }
import ./woodland { Nest, Woodland }

// All that's settled before an outing begins: the woodland, the one nest that the bird has in mind,
// and the routes to it.
pub type Quest {
  pub readonly wood: Woodland,
  pub readonly start: Vector,
  pub readonly nest: Nest,
  pub readonly routes: Routes,
}
  claim identical(@routes.ground, @wood.ground) and @routes.goal == cell_at(@nest.perch.place)
  claim @wood.ground.is_open(cell_at(@start))
  // The bird's nest is one of the woodland's.
  claim any nest in @wood.nests { identical(nest, @nest) }

// The bird's nest is the woodland's first. This is none if she couldn't walk to it from the start.
pub fn Quest.new(take wood: Woodland, start: Vector) -> Quest? {
  claim if result is some(made) { made.length_from(made.start) is not none }

  nest = try wood.nests.first()
  goal = cell_at(nest.perch.place)
  if not wood.ground.is_open(goal) { return none }
  ways = Routes(wood.ground, goal)
  if ways.length_from(cell_at(start)) is none { return none }
  Quest { wood, start, nest, routes: ways }
}

// How far it is to walk to the nest, in decimeters. It's none if there's no way.
pub fn Quest.length_from(self, place: Vector) -> Int? { @routes.length_from(cell_at(place)) }
