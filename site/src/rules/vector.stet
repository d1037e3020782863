import math { pi, tau }
import ./optics { Optics }

// A place or an offset on the ground, in meters. As on a map, x runs east and y runs south.
pub data Vector { x: F64 = 0.0, y: F64 = 0.0 }
pub Vector is vector

// One meter along a compass bearing, which is in radians clockwise from north.
pub fn along(bearing: F64) -> Vector { Vector { x: bearing.sin(), y: -bearing.cos() } }

pub fn Vector.bearing(self) -> F64 { @x.atan2(-@y) }
pub fn Vector.dot(self, other: Vector) -> F64 { @x * other.x + @y * other.y }
pub fn Vector.length(self) -> F64 { @dot(self).sqrt() }
pub fn Vector.distance_to(self, other: Vector) -> F64 { (other - self).length() }
pub fn Vector.turned_right(self) -> Vector { Vector { x: -@y, y: @x } }
pub fn Vector.toward(self, other: Vector, share: F64) -> Vector { self + (other - self) * share }

// Where someone stands, the bearing that she faces, and what she's looking through.
pub data Pose { place: Vector, heading: F64, optics: Optics = :eyes }

pub fn Pose.has_binoculars_up(self) -> Bool { @optics == :binoculars }

// How far she'd have to turn to face a place, from -pi to pi. A turn to the right is positive.
pub fn Pose.turn_to(self, target: Vector) -> F64 {
  ((target - @place).bearing() - @heading + pi).floor_mod(tau) - pi
}
