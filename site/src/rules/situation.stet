// Her situation, as the caption tells it. This works out what to say, and words.stet phrases it.
import ./bird
import ./camera { Screen }
import ./harvest { Harvest }
import ./outing { Outing }
import ./vector { Vector }

// A sting is news for this many milliseconds.
const news_time = 3000

// How the search for the bees is going.
pub type Progress =
  | bird_at_nest
  | other_bees
  | doubled_back
  | setting_out
  | near_nest
  | river_ahead
  | following

pub fn progress(trip: Outing, screen: Screen) -> Progress {
  (plan, place) = (trip.plan, trip.her.pose.place)
  if trip.guide.is_at_nest(plan) { return :bird_at_nest }
  if plan.wood.nests.any(nest => nest != plan.nest and trip.sees_bees_at(nest, screen)) {
    return :other_bees
  }

  if trip.guide.errand == :doubling_back { return :doubled_back }
  if trip.her.meters_walked < 3.0 { return :setting_out }
  if plan.length_from(place) is some(decimeters) and decimeters < 450 { return :near_nest }
  water = plan.wood.river
  if water.distance_to(place) < 25.0 and water.lies_between(place, plan.nest.tree) {
    return :river_ahead
  }

  :following
}

// What has just happened at the nest.
pub type News = found_bees | stung | took_fright | all_eaten | nothing

pub fn news(trip: Outing) -> News {
  haul = trip.haul
  if haul.is_untouched() { return :found_bees }
  is_smarting = haul.stings.last() is some(sting) and haul.now - sting < news_time
  if is_smarting and not haul.is_calm() { return :stung }
  is_flying_up = not trip.guide.is_perched() and trip.guide.takeoff.support == :ground
  if not is_flying_up { return :nothing }
  if haul.wax == trip.guide.takeoff.place { :took_fright } else { :all_eaten }
}

// What she should do next, once she has found the bees.
pub type Advice =
  | cutting(Calm)
  | lower_binoculars
  | wax_on_ground(Wait)
  | more_to_cut(Step, Debt)
  | no_more_to_cut(Reason, Debt)

pub fn advice(trip: Outing, screen: Screen) -> Advice {
  haul = trip.haul
  if haul.cut is some(began) { return :cutting(calm_for_cut(haul, began)) }
  if trip.her.pose.has_binoculars_up() and trip.guide.errand != :feeding {
    return :lower_binoculars
  }

  if haul.wax is some(wax) { return :wax_on_ground(wait_for_bird(trip, wax)) }
  debt = debt_to_bird(trip, screen)
  if next_step(trip, screen) is some(step) { return :more_to_cut(step, debt) }
  :no_more_to_cut(reason_to_stop(haul), debt)
}

// Whether the bees will be calm to the end of a cut.
pub type Calm = lasts | needs_puff | runs_out

fn calm_for_cut(haul: Harvest, began: Int) -> Calm {
  if haul.is_calm_at(began + harvest.cut_time) { return :lasts }
  if haul.can_puff() { :needs_puff } else { :runs_out }
}

// How it stands with a comb that's on the ground.
pub type Wait = too_near | too_far | blocked | well_placed | bird_coming | bird_eating

fn wait_for_bird(trip: Outing, wax: Vector) -> Wait {
  her = trip.her.pose.place
  if trip.guide.errand == :feeding {
    return if trip.guide.is_perched() { :bird_eating } else { :bird_coming }
  }

  if her.distance_to(wax) < bird.nearest_wait { return :too_near }
  if her.distance_to(wax) > bird.furthest_wait { return :too_far }
  if bird.would_come_down(trip.plan, her, wax) { :well_placed } else { :blocked }
}

// She owes the bird a comb if she has one, and it has eaten none.
pub type Debt = nothing_owed | payable_here | payable_nearer

fn debt_to_bird(trip: Outing, screen: Screen) -> Debt {
  if trip.haul.in_bag == 0 or not trip.haul.meals.is_empty() { return :nothing_owed }
  if trip.can_do(:leave_wax, screen) { :payable_here } else { :payable_nearer }
}

pub type Step = approach | face_nest | smoke | cut

// The next step toward another comb, if she can still have one without a sting.
fn next_step(trip: Outing, screen: Screen) -> Step? {
  haul = trip.haul
  has_time = haul.is_calm_at(haul.now + harvest.cut_time)
  if not (haul.can_cut() and (has_time or haul.can_puff())) { return none }
  if trip.her.pose.place.distance_to(trip.plan.nest.tree) > outing.work_range {
    return Step.approach
  }

  if not trip.can_do(:cut, screen) { return Step.face_nest }
  if has_time { Step.cut } else { Step.smoke }
}

pub type Reason = nest_empty | too_sore | smoke_spent

fn reason_to_stop(haul: Harvest) -> Reason {
  if haul.in_nest == 0 { return :nest_empty }
  if haul.is_too_sore() { :too_sore } else { :smoke_spent }
}
