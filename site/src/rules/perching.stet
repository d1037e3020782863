// How the bird picks its next perch.
import ./ground { Cell, cell_at }
import ./quest { Quest }
import ./vector { Vector }
import ./woodland { Perch }

// The bird moves on when she comes within this many meters.
pub const shy_distance = 5.0

// How far from her the bird may perch when she has `remaining` to walk. Both are in decimeters.
pub fn longest_hop(remaining: Int) -> Int { (60 + remaining / 6).clamp(90, 260) }

pub proof fn hops_shorten_near_the_nest(nearer: Int, further: Int) {
  require nearer <= further
  claim longest_hop(nearer) <= longest_hop(further)
  claim if nearer <= 180 and further >= 1200 {
    longest_hop(nearer) == 90 and longest_hop(further) == 260
  }
}

// The brief's rule: she can see the perch, and it lies along a walkable route to the nest.
pub spec fn is_fair(plan: Quest, her: Vector, perch: Vector) -> Bool {
  plan.wood.is_visible(her, perch)
    and joins(plan, ground.beeline(her, perch), her, perch)
    and joins(plan, plan.routes.route_from(cell_at(perch)), perch, plan.nest.perch.place)
}

// Whether she could walk this route from one place to the other.
spec fn joins(plan: Quest, route: [Cell], from: Vector, to: Vector) -> Bool {
  route.size > 0
    and route[0] == cell_at(from)
    and route[route.size - 1] == cell_at(to)
    and every i in 1..route.size { plan.wood.ground.can_step(route[i - 1], route[i]) }
}

// Whether there's less left to walk from `to` than from `from`, or else nothing at all.
pub fn is_progress(plan: Quest, from: Vector, to: Vector) -> Bool {
  (some(before), some(after)) = (plan.length_from(from), plan.length_from(to)) else return false
  after < before or after == 0
}

// Picks the best perch within `reach` meters of her.
pub fn choose(plan: Quest, her: Vector, reach: F64) -> Perch? {
  claim if result is some(perch) { is_fair(plan, her, perch.place) }

  // The bird never lures her away from the nest, nor goes further than it was meant to.
  claim if result is some(perch) {
    is_progress(plan, her, perch.place) and her.distance_to(perch.place) <= reach
  }

  candidates(plan, her, reach).first_where(
    perch => her.distance_to(perch.place) <= reach and can_lead(plan, her, perch.place)
  )
}

// Whether a bird on this perch would be a good guide. She has to be able to walk straight at it,
// since that's what anyone who follows a bird will do.
pub fn can_lead(plan: Quest, her: Vector, perch: Vector) -> Bool {
  is_progress(plan, her, perch)
    and plan.wood.ground.can_walk(ground.beeline(her, perch))
    and plan.wood.is_visible(her, perch)
}

// The perches to try, best first: the one at the nest, then the branches and saplings that take her
// furthest, and last the grass stems along her shortest route.
fn candidates(plan: Quest, her: Vector, reach: F64) -> List<Perch> {
  nearby = plan.wood.perches.filter(perch => {
    distance = her.distance_to(perch.place)
    shy_distance + 1.0 < distance <= reach and gain(plan, her, perch.place) > 0.7 * distance
  })

  route = plan.routes.steps_from(cell_at(her), reach.to_int_clamped() - 1)
  stems = route.map(cell => Perch { place: cell.middle() })
  [plan.nest.perch] + nearby.sorted_by(perch => -gain(plan, her, perch.place)) + stems.reversed()
}

// How many meters less there are to walk from `to` than from `from`.
pub fn gain(plan: Quest, from: Vector, to: Vector) -> F64 {
  (some(before), some(after)) = (plan.length_from(from), plan.length_from(to)) else return 0.0
  F64(before - after) / 10.0
}
