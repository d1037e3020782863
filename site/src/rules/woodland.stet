// A woodland: what stands in it, where she can walk, and what she can see.
import ./ground { Cell, Ground, cell_at, is_near_grid, reaches_into }
import ./river { River }
import ./sight { Circle, point_at }
import ./vector { Vector }
import ./wildlife { Animal }

// The woodland is round, and thickets close it in.
pub const center = Vector { x: 150.0, y: 150.0 }
pub const radius = 140.0

// Her eyes, the perches and the animals' bodies are all below this height, and boughs are above it.
// So sight can be judged on the ground plan, where each obstacle is a circle.
pub const headroom = 3.0

// She keeps at least this far from an obstacle.
const elbow_room = 0.3

// Up to the headroom, the picture of an obstacle has to stay within its radius.
pub table Kind | radius: F64 {
  msasa        | 0.5
  acacia       | 0.5
  baobab       | 2.4
  thicket      | 2.0
  boulder      | 1.6
  mound        | 1.1
}

pub const smallest_size = 0.85

// `size` scales the obstacle, and `look` chooses among the pictures of its kind.
pub data Obstacle { kind: Kind, place: Vector, size: F64 = 1.0, look: u8 = 0 }

pub fn Obstacle.radius(self) -> F64 { @kind.radius * @size }
pub fn Obstacle.circle(self) -> Circle { Circle(@place, @radius()) }

// What holds a perch up. None of these is thick enough to hide anything or to block the way.
pub type Support = branch(trunk: Vector) | sapling | grass | ground

pub data Perch { place: Vector, height: F64 = 1.1, support: Support = :grass }

// Where the perch's support comes out of the ground.
pub fn Perch.root(self) -> Vector {
  if @support is :branch(trunk) { trunk } else { @place }
}

// Bees nest in a baobab, and the bird shows which by settling on its low branch.
pub data Nest { tree: Vector, perch: Perch }

// A nest is drawn on whichever side of the trunk faces her, with its middle this many meters up.
pub const nest_height = 2.9

pub type Woodland {
  pub readonly river: River,
  pub readonly ground: Ground,
  pub readonly obstacles: List<Obstacle>,
  pub readonly animals: List<Animal>,
  pub readonly nests: List<Nest>,
  pub perches: List<Perch> = [],
  circles: List<Circle>,
}
  claim @circles == @obstacles.map(obstacle => obstacle.circle())
  // Each nest is in a baobab that really stands there.
  claim every nest in @nests {
    any tree in @obstacles { tree.kind == :baobab and identical(tree.place, nest.tree) }
  }
  // The open cells are just those that are dry, and clear of every obstacle and animal's patch.
  claim every cell: Cell {
    @ground.is_open(cell) == is_free(cell, @river, @obstacles, @animals)
  }

spec fn is_free(cell: Cell, water: River, obstacles: [Obstacle], animals: [Animal]) -> Bool {
  cell.is_on_grid()
    and cell.middle().distance_to(center) < radius
    and not water.is_wet(cell.middle())
    and (every obstacle in obstacles {
      not reaches_into(obstacle.place, obstacle.radius() + elbow_room, cell)
    })
    and every animal in animals {
      not reaches_into(animal.home, animal.patch_radius() + elbow_room, cell)
    }
}

// Wherever in an open cell she stands, she's outside every obstacle and every animal's patch.
pub proof fn open_ground_is_clear(wood: Woodland, place: Vector) {
  require is_near_grid(place) and wood.ground.is_open(cell_at(place))
  claim every obstacle in wood.obstacles {
    if is_near_grid(obstacle.place) and 0.0 <= obstacle.radius() <= 1000.0 {
      obstacle.place.distance_to(place) > obstacle.radius()
    }
  } by {
    ground.stays_outside(obstacle.place, obstacle.radius(), obstacle.radius() + elbow_room, place)
  }

  claim every animal in wood.animals {
    if is_near_grid(animal.home) { animal.home.distance_to(place) > animal.patch_radius() }
  } by {
    ground.stays_outside(
      animal.home,
      animal.patch_radius(),
      animal.patch_radius() + elbow_room,
      place,
    )
  }
}

// Each nest is given its baobab. She can walk anywhere but in water, in an obstacle or on an
// animal's patch.
pub fn Woodland.new(
  take water: River,
  take nests: List<Nest>,
  other_obstacles: [Obstacle],
  take animals: List<Animal>,
) -> Woodland {
  obstacles = nests.map(nest => Obstacle { kind: :baobab, place: nest.tree }) + other_obstacles
  var land =
    Ground(cell => cell.middle().distance_to(center) < radius and not water.is_wet(cell.middle()))
  for i, obstacle in obstacles {
    invariant every cell: Cell {
      land.is_open(cell) == is_free(cell, water, obstacles[..i], [])
    }

    land.block(obstacle.place, obstacle.radius() + elbow_room)
  }

  for i, animal in animals {
    invariant every cell: Cell {
      land.is_open(cell) == is_free(cell, water, obstacles, animals[..i])
    }

    land.block(animal.home, animal.patch_radius() + elbow_room)
  }

  circles = obstacles.map(obstacle => obstacle.circle())
  Woodland { river: water, ground: land, obstacles, animals, nests, circles }
}

// Whether she'd see a place if she faced it.
pub fn Woodland.is_visible(self, eye: Vector, target: Vector) -> Bool {
  claim result
    == every obstacle in @obstacles { not obstacle.circle().hides(point_at(eye), point_at(target)) }

  (from, to) = (point_at(eye), point_at(target))
  @circles.all(circle => not circle.hides(from, to))
}
