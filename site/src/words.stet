// What the page says about an outing. Which caption or question applies is decided in
// rules/situation.stet and rules/stakes.stet, so any of this can be reworded freely.
import math { tau }
import ./rules/camera { Screen }
import ./rules/harvest { Harvest }
import ./rules/memory { Memory }
import ./rules/outing { Outing }
import ./rules/sighting { Sighting }
import ./rules/situation { Reason, Step }
import ./rules/stakes { Loss }

const compass_points = [
  "north", "northeast", "east", "southeast", "south", "southwest", "west", "northwest",
]

pub fn compass_point(bearing: F64) -> Str {
  compass_points[(bearing / tau * 8.0).round().to_int_clamped().floor_mod(8)]
}

pub fn meters(distance: F64) -> Text { "{distance.to_fixed(0)} m" }

pub fn minutes_and_seconds(seconds: F64) -> Text {
  whole = seconds.to_int_clamped()
  "{whole / 60}:{(whole % 60).zero_pad(2)}"
}

// What's going on. A screen reader speaks this, so it changes seldom.
pub fn story(trip: Outing, screen: Screen) -> Text {
  match situation.progress(trip, screen) {
    :setting_out => on_foot(trip, "Walk toward the bird, and it will lead you on.")
    :following => "It flits ahead, and looks back to see that you’re coming."
    :doubled_back => "It has doubled back for you. {on_foot(trip, "Walk toward it.")}"
    :river_ahead => "There’s a river to cross, and the bird knows a ford."
    :other_bees => "There are bees here too, but the bird has another nest in mind."
    :near_nest => "Its hops are getting shorter. The nest must be near."
    :bird_at_nest => "The bird has fallen silent. {on_foot(trip, "Walk up to the baobab.")}"
  }
}

// A sentence that tells her to walk gives way while she can't.
fn on_foot(trip: Outing, sentence: Str) -> Text {
  if trip.her.pose.has_binoculars_up() { "Lower the binoculars to walk." } else { sentence }
}

// Where the bird is, in enough detail to follow it without the picture.
pub fn whereabouts(trip: Outing) -> Text {
  (pose, place) = (trip.her.pose, trip.guide.place())
  hidden = if trip.plan.wood.is_visible(pose.place, place) { "" } else { ", hidden" }
  "Honeyguide: {meters(pose.place.distance_to(place))} {direction(pose.turn_to(place))}{hidden}"
}

fn direction(turn: F64) -> Text {
  side = if turn < 0.0 { "left" } else { "right" }
  match turn.abs().to_degrees().to_int_clamped() {
    0..=11 => "ahead"
    12..=39 => "ahead, to the {side}"
    40..=134 => "to your {side}"
    else => "behind you"
  }
}

// What has just happened at the nest, if anything.
pub fn news(trip: Outing) -> Str {
  match situation.news(trip) {
    :found_bees => "You found the bees!"
    :stung => "Stung!"
    :took_fright => "It took fright."
    :all_eaten => "All eaten!"
    :nothing => ""
  }
}

// What to do next, once she has found the bees.
pub fn advice(trip: Outing, screen: Screen) -> Text {
  match situation.advice(trip, screen) {
    :cutting(:lasts) => "Cutting. Stay where you are."
    :cutting(:needs_puff) => "The calm won’t last. Puff again!"
    :cutting(:runs_out) => "The calm won’t last. Back away!"
    :lower_binoculars => "Lower the binoculars to walk or work."
    :wax_on_ground(:too_near) => "Move 6 to 9 m away from the comb."
    :wax_on_ground(:too_far) => "Come back to within 9 m of the comb."
    :wax_on_ground(:blocked) => "Find a clear way straight to the comb."
    :wax_on_ground(:well_placed) => "Wait here for the bird."
    :wax_on_ground(:bird_coming) => "Here it comes. Face the comb, and wait."
    :wax_on_ground(:bird_eating) => "It’s eating. Keep more than 3 m away."
    :more_to_cut(step, :payable_here) => "{instruction(step)}, or leave wax for the bird."
    :more_to_cut(step, _) => "{instruction(step)}."
    :no_more_to_cut(reason, :nothing_owed) => "{explanation(reason)}. Sketch the map."
    :no_more_to_cut(reason, :payable_here) => "{explanation(reason)}. Leave the bird a comb."
    :no_more_to_cut(_, :payable_nearer) => "Go back toward the tree, to leave the bird a comb."
  }
}

table instruction(step: Step) -> Str {
  :approach  => "Walk up to the tree"
  :face_nest => "Face the nest"
  :smoke     => "Smoke the bees"
  :cut       => "Cut a comb"
}

table explanation(reason: Reason) -> Str {
  :nest_empty  => "The nest is empty"
  :too_sore    => "You’re too sore to cut"
  :smoke_spent => "The smoke is spent"
}

pub fn combs(count: Int) -> Text { count.with_noun("comb", "combs") }

pub fn supplies(haul: Harvest) -> Text {
  puffs = haul.puffs_left().with_noun("puff", "puffs")
  stings = haul.stings.size.with_noun("sting", "stings")
  "{combs(haul.in_bag)} · {puffs} · {haul.calm_left().ceil_div(1000)} s of calm · {stings}"
}

pub data Question { title: Text, detail: Text, decline: Text }

// What she's asked before she ends an outing with something to lose.
pub fn last_question(loss: Loss) -> Question {
  match loss {
    :unfound_nest => Question {
      title: "Head home without the honey?",
      detail: "You’ll still get a map of how far you came.",
      decline: "Keep following",
    }
    :untouched_nest(count) => Question {
      title: "Head home without the honey?",
      detail: "You haven’t touched the nest, and will leave its {combs(count)} behind.",
      decline: "Stay",
    }
    :comb_on_ground(if_gone, if_fed) => Question {
      title: "Go before the bird has eaten?",
      detail: cost_of_meal(if_gone, if_fed),
      decline: "Stay",
    }
  }
}

fn cost_of_meal(if_gone: Int, if_fed: Int) -> Text {
  lost = "The comb on the ground will be lost"
  if if_gone == if_fed { return "{lost}." }
  "{lost}, and your next nest will have {combs(if_gone)} instead of {if_fed}."
}

pub fn verdict(trip: Outing) -> Str {
  if not trip.is_nest_found { return "The bees can wait" }
  verdict_on(trip.haul.in_bag > 0, not trip.haul.meals.is_empty())
}

table verdict_on(has_honey: Bool, is_bird_fed: Bool) -> Str {
  true  | true  => "Honey for you, wax for the bird"
  true  | false => "Honey for you, nothing for the bird"
  false | true  => "All of it for the bird"
  false | false => "You found the bees"
}

pub fn standing(remembered: Memory) -> Text {
  "Your next nest has {combs(remembered.next_nest)}. You’ve brought home {remembered.total.with_commas()} in all."
}

// When, where and how she noticed an animal.
pub fn circumstances(sighting: Sighting) -> Text {
  bearing = (sighting.place() - sighting.pose.place).bearing()
  position = "{meters(sighting.distance())} {compass_point(bearing)}"
  means = if sighting.pose.has_binoculars_up() { ", through binoculars" } else { "" }
  "At {minutes_and_seconds(sighting.seconds)}, {position}{means}"
}
