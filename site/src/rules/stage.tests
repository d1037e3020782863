// Helpers for setting a scene by hand, in the middle of a woodland that's otherwise bare.
import ./camera { Screen }
import ./outing { Outing }
import ./quest { Quest }
import ./river { River }
import ./vector { Pose, Vector }
import ./walker { Intent }
import ./wildlife { Animal }
import ./woodland { Nest, Obstacle, Perch, Woodland }

pub const desktop = Screen { width: 1280.0, height: 800.0 }
pub const phone = Screen { width: 390.0, height: 800.0 }

// The place that's so many meters east and north of the woodland's center.
pub fn spot(east: F64, north: F64) -> Vector { woodland.center + Vector { x: east, y: -north } }

pub fn facing_north(east: F64, north: F64) -> Pose {
  Pose { place: spot(east, north), heading: 0.0 }
}

// The river runs east through `spot(0, river_north)`, and has a ford 40 meters to each side.
// The bird's nest is due north.
pub fn bare_woodland(
  obstacles: [Obstacle] = [],
  take animals: List<Animal> = [],
  other_nests: [Nest] = [],
  river_north: F64 = 500.0,
) -> Woodland {
  water = River {
    middle: spot(0.0, river_north),
    downstream: Vector { x: 1.0 },
    phase: 0.0,
    fords: [-40.0, 40.0],
  }

  tree = spot(0.0, 134.0)
  nest = Nest { tree, perch: Perch { place: spot(0.0, 130.0), support: :branch(tree) } }
  Woodland(water, [nest] + other_nests, obstacles, animals)
}

// She starts at `spot(0, 0)`.
pub fn quest_north(take wood: Woodland) -> Quest {
  Quest(wood, spot(0.0, 0.0)) else panic("the stage has no way to its nest")
}

// What a trusting player does: turn to the bird, and walk straight at it.
pub fn following(trip: Outing) -> Intent {
  target = if trip.guide.is_at_nest(trip.plan) {
    trip.plan.nest.tree
  } else {
    trip.guide.pick.perch.place
  }

  turn = trip.her.pose.turn_to(target)
  Intent { walk: if turn.abs() < 0.4 { 1.0 } else { 0.0 }, turn: turn * 4.0 }
}

pub fn follow_to_nest(edit trip: Outing) {
  deadline = trip.seconds + 300.0
  while not trip.is_nest_found and trip.seconds < deadline {
    trip.advance(following(trip), phone, 0.05)
  }
}
