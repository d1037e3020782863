// What the page says about an outing.
import math { tau }
import ./rules/bird
import ./rules/camera { Screen }
import ./rules/harvest { Harvest }
import ./rules/memory { Memory }
import ./rules/outing { Outing }
import ./rules/sighting { Sighting }
import ./rules/stakes { Loss }
import ./rules/vector { Vector }

// A sting is news for this many milliseconds.
const news_time = 3000

const compass_points = [
  "north", "northeast", "east", "southeast", "south", "southwest", "west", "northwest",
]

pub fn compass_point(bearing: F64) -> Str {
  compass_points[(bearing / tau * 8.0).round().to_int_clamped().floor_mod(8)]
}

pub fn meters(distance: F64) -> Text { "{distance.to_fixed(0)} m" }

pub fn minutes_and_seconds(seconds: F64) -> Text {
  whole = seconds.to_int_clamped()
  "{whole / 60}:{(whole % 60).zero_pad(2)}"
}

// What's going on. A screen reader speaks this, so it changes seldom.
pub fn story(trip: Outing, screen: Screen) -> Text {
  (plan, place) = (trip.plan, trip.her.pose.place)
  if trip.guide.is_at_nest(plan) {
    return "The bird has fallen silent. {on_foot(trip, "Walk up to the baobab.")}"
  }

  if plan.wood.nests.any(nest => nest != plan.nest and trip.sees_bees_at(nest, screen)) {
    return "There are bees here too, but the bird has another nest in mind."
  }

  if trip.guide.errand == :doubling_back {
    return "It has doubled back for you. {on_foot(trip, "Walk toward it.")}"
  }

  if trip.her.meters_walked < 3.0 {
    return on_foot(trip, "Walk toward the bird, and it will lead you on.")
  }

  if plan.length_from(place) is some(decimeters) and decimeters < 450 {
    return "Its hops are getting shorter. The nest must be near."
  }

  water = plan.wood.river
  if water.distance_to(place) < 25.0 and water.lies_between(place, plan.nest.tree) {
    return "There’s a river to cross, and the bird knows a ford."
  }

  "It flits ahead, and looks back to see that you’re coming."
}

// A sentence that tells her to walk gives way while she can't.
fn on_foot(trip: Outing, sentence: Str) -> Text {
  if trip.her.pose.has_binoculars_up() { "Lower the binoculars to walk." } else { sentence }
}

// Where the bird is, in enough detail to follow it without the picture.
pub fn whereabouts(trip: Outing) -> Text {
  (pose, place) = (trip.her.pose, trip.guide.place())
  hidden = if trip.plan.wood.is_visible(pose.place, place) { "" } else { ", hidden" }
  "Honeyguide: {meters(pose.place.distance_to(place))} {direction(pose.turn_to(place))}{hidden}"
}

fn direction(turn: F64) -> Text {
  side = if turn < 0.0 { "left" } else { "right" }
  match turn.abs().to_degrees().to_int_clamped() {
    0..=11 => "ahead"
    12..=39 => "ahead, to the {side}"
    40..=134 => "to your {side}"
    else => "behind you"
  }
}

// What has just happened at the nest, if anything.
pub fn news(trip: Outing) -> Str {
  haul = trip.haul
  if haul.is_untouched() { return "You found the bees!" }
  is_smarting = haul.stings.last() is some(sting) and haul.now - sting < news_time
  if is_smarting and not haul.is_calm() { return "Stung!" }
  is_flying_up = not trip.guide.is_perched() and trip.guide.takeoff.support == :ground
  if not is_flying_up { return "" }
  if haul.wax == trip.guide.takeoff.place { "It took fright." } else { "All eaten!" }
}

// What to do next, once she has found the bees.
pub fn advice(trip: Outing, screen: Screen) -> Text {
  haul = trip.haul
  if haul.cut is some(began) {
    if haul.is_calm_at(began + harvest.cut_time) { return "Cutting. Stay where you are." }
    return if haul.can_puff() {
      "The calm won’t last. Puff again!"
    } else {
      "The calm won’t last. Back away!"
    }
  }

  if trip.her.pose.has_binoculars_up() and trip.guide.errand != :feeding {
    return "Lower the binoculars to walk or work."
  }

  if haul.wax is some(wax) { return advice_on_wax(trip, wax) }
  is_owed = haul.in_bag > 0 and haul.meals.is_empty()
  if next_cut(trip, screen) is some(step) {
    return if is_owed and trip.can_do(:leave_wax, screen) {
      "{step}, or leave wax for the bird."
    } else {
      "{step}."
    }
  }

  reason = if haul.in_nest == 0 {
    "The nest is empty"
  } else if haul.is_too_sore() {
    "You’re too sore to cut"
  } else {
    "The smoke is spent"
  }

  if not is_owed { return "{reason}. Sketch the map." }
  if trip.can_do(:leave_wax, screen) {
    "{reason}. Leave the bird a comb."
  } else {
    "Go back toward the tree, to leave the bird a comb."
  }
}

// The next step toward another comb, if she can still have one without a sting.
fn next_cut(trip: Outing, screen: Screen) -> Str? {
  haul = trip.haul
  has_time = haul.is_calm_at(haul.now + harvest.cut_time)
  if not (haul.can_cut() and (has_time or haul.can_puff())) { return none }
  if trip.her.pose.place.distance_to(trip.plan.nest.tree) > outing.work_range {
    return "Walk up to the tree"
  }

  if not trip.can_do(:cut, screen) { return "Face the nest" }
  if has_time { "Cut a comb" } else { "Smoke the bees" }
}

fn advice_on_wax(trip: Outing, wax: Vector) -> Str {
  her = trip.her.pose.place
  if trip.guide.errand == :feeding {
    if not trip.guide.is_perched() { return "Here it comes. Face the comb, and wait." }
    return "It’s eating. Keep more than 3 m away."
  }

  if her.distance_to(wax) < bird.nearest_wait { return "Move 6 to 9 m away from the comb." }
  if her.distance_to(wax) > bird.furthest_wait { return "Come back to within 9 m of the comb." }
  if bird.would_come_down(trip.plan, her, wax) {
    "Wait here for the bird."
  } else {
    "Find a clear way straight to the comb."
  }
}

pub fn combs(count: Int) -> Text { count.with_noun("comb", "combs") }

pub fn supplies(haul: Harvest) -> Text {
  puffs = haul.puffs_left().with_noun("puff", "puffs")
  stings = haul.stings.size.with_noun("sting", "stings")
  "{combs(haul.in_bag)} · {puffs} · {haul.calm_left().ceil_div(1000)} s of calm · {stings}"
}

pub data Question { title: Text, detail: Text, decline: Text }

// What she's asked before she ends an outing with something to lose.
pub fn last_question(loss: Loss) -> Question {
  match loss {
    :unfound_nest => Question {
      title: "Head home without the honey?",
      detail: "You’ll still get a map of how far you came.",
      decline: "Keep following",
    }
    :untouched_nest(count) => Question {
      title: "Head home without the honey?",
      detail: "You haven’t touched the nest, and will leave its {combs(count)} behind.",
      decline: "Stay",
    }
    :comb_on_ground(if_gone, if_fed) => Question {
      title: "Go before the bird has eaten?",
      detail: cost_of_meal(if_gone, if_fed),
      decline: "Stay",
    }
  }
}

fn cost_of_meal(if_gone: Int, if_fed: Int) -> Text {
  lost = "The comb on the ground will be lost"
  if if_gone == if_fed { return "{lost}." }
  "{lost}, and your next nest will have {combs(if_gone)} instead of {if_fed}."
}

pub fn verdict(trip: Outing) -> Str {
  if not trip.is_nest_found { return "The bees can wait" }
  verdict_on(trip.haul.in_bag > 0, not trip.haul.meals.is_empty())
}

table verdict_on(has_honey: Bool, is_bird_fed: Bool) -> Str {
  true  | true  => "Honey for you, wax for the bird"
  true  | false => "Honey for you, nothing for the bird"
  false | true  => "All of it for the bird"
  false | false => "You found the bees"
}

pub fn standing(remembered: Memory) -> Text {
  "Your next nest has {combs(remembered.next_nest)}. You’ve brought home {remembered.total.with_commas()} in all."
}

// When, where and how she noticed an animal.
pub fn circumstances(sighting: Sighting) -> Text {
  bearing = (sighting.place() - sighting.pose.place).bearing()
  position = "{meters(sighting.distance())} {compass_point(bearing)}"
  means = if sighting.pose.has_binoculars_up() { ", through binoculars" } else { "" }
  "At {minutes_and_seconds(sighting.seconds)}, {position}{means}"
}
