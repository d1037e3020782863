// What the page says about an outing.
import math { tau }

const compass_points = [
  "north", "northeast", "east", "southeast", "south", "southwest", "west", "northwest",
]

pub fn compass_point(bearing: F64) -> Str {
  compass_points[(bearing / tau * 8.0).round().to_int_clamped().floor_mod(8)]
}

pub fn meters(distance: F64) -> Text { "{distance.to_fixed(0)} m" }
