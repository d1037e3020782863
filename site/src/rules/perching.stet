// How the bird picks its next perch.
import math { tau }
import ./ground { Cell, cell_at }
import ./quest { Quest }
import ./sight
import ./vector { Vector }
import ./woodland { Perch }

// The bird moves on when she comes within this many meters.
pub const shy_distance = 5.0

// How far from her the bird may perch when she has `remaining` to walk. Both are in decimeters.
pub fn longest_hop(remaining: Int) -> Int { (60 + remaining / 6).clamp(90, 260) }

pub proof fn hops_shorten_near_the_nest(nearer: Int, further: Int) {
  require nearer <= further
  claim longest_hop(nearer) <= longest_hop(further)
  claim if nearer <= 180 and further >= 1200 {
    longest_hop(nearer) == 90 and longest_hop(further) == 260
  }
}

// The brief's rule: she can see the perch, and it lies along a walkable route to the nest.
pub spec fn is_fair(plan: Quest, her: Vector, perch: Perch) -> Bool {
  place = perch.place
  plan.wood.is_visible(her, place)
    and sight.fits_if_faced(her.distance_to(place), perch.height)
    and joins(plan, ground.beeline(her, place), her, place)
    and joins(plan, plan.routes.route_from(cell_at(place)), place, plan.nest.perch.place)
}

// Whether she could walk this route from one place to the other.
spec fn joins(plan: Quest, route: [Cell], from: Vector, to: Vector) -> Bool {
  route.size > 0
    and route[0] == cell_at(from)
    and route[route.size - 1] == cell_at(to)
    and every i in 1..route.size { plan.wood.ground.can_step(route[i - 1], route[i]) }
}

// Whether there's less left to walk from `to` than from `from`, or else nothing at all.
pub fn is_progress(plan: Quest, from: Vector, to: Vector) -> Bool {
  (some(before), some(after)) = (plan.length_from(from), plan.length_from(to)) else return false
  after < before or after == 0
}

// Picks the best perch within `reach` meters of her.
pub fn choose(plan: Quest, her: Vector, reach: F64) -> Perch? {
  claim if result is some(perch) { is_fair(plan, her, perch) }

  // The bird never lures her away from the nest, nor goes further than it was meant to.
  claim if result is some(perch) {
    is_progress(plan, her, perch.place) and her.distance_to(perch.place) <= reach
  }

  candidates(plan, her, reach)
    .first_where(perch => her.distance_to(perch.place) <= reach and can_lead(plan, her, perch))
}

// Whether she's too close to the nest's branch to see a bird on it.
pub fn is_under_branch(plan: Quest, her: Vector) -> Bool {
  not sight.fits_if_faced(her.distance_to(plan.nest.perch.place), plan.nest.perch.height)
}

// Picks a perch to come back to. Under the nest's branch there's nowhere left to lead her, so it's
// enough that she can see it.
pub fn choose_at_hand(plan: Quest, her: Vector, reach: F64) -> Perch? {
  claim if result is some(perch) {
    is_fair(plan, her, perch)
      and her.distance_to(perch.place) <= reach
      and (is_progress(plan, her, perch.place) or is_under_branch(plan, her))
  }

  if not is_under_branch(plan, her) { return choose(plan, her, reach) }
  (plan.wood.perches + stems_around(her, reach).reversed()).first_where(
    perch => her.distance_to(perch.place) <= reach and can_follow(plan, her, perch)
  )
}

// The perch of a bird that's eating a comb.
pub fn on_ground(wax: Vector) -> Perch {
  claim identical(result.place, wax) and result.height == 0.0 and result.support == :ground

  Perch { place: wax, height: 0.0, support: :ground }
}

// Picks a perch to fly up to from the wax, which needn't be any nearer to the nest. One that's
// close to the wax is likely to be in her picture already.
pub fn choose_refuge(plan: Quest, her: Vector, wax: Vector, reach: F64) -> Perch? {
  claim if result is some(perch) {
    is_fair(plan, her, perch) and her.distance_to(perch.place) <= reach
  }

  woody = plan.wood.perches.filter(perch => her.distance_to(perch.place) <= reach)
  best = (woody + stems_around(her, reach))
    .sorted_by(perch => (her.distance_to(perch.place) < shy_distance, wax.distance_to(perch.place)))
    .first_where(perch => her.distance_to(perch.place) <= reach and can_follow(plan, her, perch))
  if best is none { choose_at_hand(plan, her, reach) } else { best }
}

// Whether a bird on this perch would be a good guide.
pub fn can_lead(plan: Quest, her: Vector, perch: Perch) -> Bool {
  is_progress(plan, her, perch.place) and can_follow(plan, her, perch)
}

// She has to be able to see the bird and walk straight at it, since that's what anyone who follows
// a bird will do.
pub fn can_follow(plan: Quest, her: Vector, perch: Perch) -> Bool {
  plan.length_from(perch.place) is not none
    and sight.fits_if_faced(her.distance_to(perch.place), perch.height)
    and plan.wood.ground.can_walk(ground.beeline(her, perch.place))
    and plan.wood.is_visible(her, perch.place)
}

// The perches to try, best first. The one at the nest beats all the others. The last resort is the
// grass on the next few cells of her route, which gets her out of any corner.
fn candidates(plan: Quest, her: Vector, reach: F64) -> List<Perch> {
  woody = plan.wood.perches.filter(perch => her.distance_to(perch.place) <= reach)
  ahead = (woody + stems_around(her, reach)).filter(perch => {
    distance = her.distance_to(perch.place)
    distance > shy_distance + 1.0 and gain(plan, her, perch.place) > 0.7 * distance
  })

  // These may be at arm's length, where she'd see only what's near the level of her eyes.
  route = plan.routes.steps_from(cell_at(her), 6)
    .map(cell => Perch { place: cell.middle(), height: sight.eye_height - 0.1 })
  [plan.nest.perch] + ahead.sorted_by(perch => -appeal(plan, her, perch)) + route.reversed()
}

// Tall grass grows everywhere, so these are just a few rings of places to try.
fn stems_around(her: Vector, reach: F64) -> List<Perch> {
  [0.95, 0.75, 0.55, 0.35].flat_map(share => List.filled_by(36, i => Perch {
    place: her + vector.along(tau * F64(i) / 36.0) * (reach * share),
  }))
}

// The bird likes a perch that takes her a long way, and likes wood better than grass.
fn appeal(plan: Quest, her: Vector, perch: Perch) -> F64 {
  gain(plan, her, perch.place) * (if perch.support == :grass { 0.5 } else { 1.0 })
}

// How many meters less there are to walk from `to` than from `from`.
pub fn gain(plan: Quest, from: Vector, to: Vector) -> F64 {
  (some(before), some(after)) = (plan.length_from(from), plan.length_from(to)) else return 0.0
  F64(before - after) / 10.0
}
