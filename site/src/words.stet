// What the page says about an outing.
import math { tau }
import ./rules/camera { Screen }
import ./rules/outing { Outing }
import ./rules/sighting { Sighting }

const compass_points = [
  "north", "northeast", "east", "southeast", "south", "southwest", "west", "northwest",
]

pub fn compass_point(bearing: F64) -> Str {
  compass_points[(bearing / tau * 8.0).round().to_int_clamped().floor_mod(8)]
}

pub fn meters(distance: F64) -> Text { "{distance.to_fixed(0)} m" }

pub fn minutes_and_seconds(seconds: F64) -> Text {
  whole = seconds.to_int_clamped()
  "{whole / 60}:{(whole % 60).zero_pad(2)}"
}

// What's going on. A screen reader speaks this, so it changes seldom.
pub fn story(trip: Outing, screen: Screen) -> Text {
  (plan, place) = (trip.plan, trip.her.pose.place)
  if trip.guide.is_at_nest(plan) { return "The bird has fallen silent. Walk up to the baobab." }
  if plan.wood.nests.any(nest => nest != plan.nest and trip.sees_bees_at(nest, screen)) {
    return "There are bees here too, but the bird has another nest in mind."
  }

  if trip.guide.errand == :doubling_back { return "It has doubled back for you. Walk toward it." }
  if trip.her.meters_walked < 3.0 { return "Walk toward the bird, and it will lead you on." }
  if plan.length_from(place) is some(decimeters) and decimeters < 450 {
    return "Its hops are getting shorter. The nest must be near."
  }

  water = plan.wood.river
  if water.distance_to(place) < 25.0 and water.lies_between(place, plan.nest.tree) {
    return "There’s a river to cross, and the bird knows a ford."
  }

  "It flits ahead, and looks back to see that you’re coming."
}

// Where the bird is, in enough detail to follow it without the picture.
pub fn whereabouts(trip: Outing) -> Text {
  (pose, place) = (trip.her.pose, trip.guide.place())
  hidden = if trip.plan.wood.is_visible(pose.place, place) { "" } else { ", hidden" }
  "Honeyguide: {meters(pose.place.distance_to(place))} {direction(pose.turn_to(place))}{hidden}"
}

fn direction(turn: F64) -> Text {
  side = if turn < 0.0 { "left" } else { "right" }
  match turn.abs().to_degrees().to_int_clamped() {
    0..=11 => "ahead"
    12..=39 => "ahead, to the {side}"
    40..=134 => "to your {side}"
    else => "behind you"
  }
}

// When and where she noticed an animal.
pub fn circumstances(sighting: Sighting) -> Text {
  bearing = (sighting.place() - sighting.pose.place).bearing()
  "At {minutes_and_seconds(sighting.seconds)}, {meters(sighting.distance())} {compass_point(bearing)}"
}
