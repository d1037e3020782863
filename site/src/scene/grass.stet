// Where the tufts of grass are. They're only decoration, so they're found afresh for each frame.
import ../rules/outing { Outing }
import ../rules/river
import ../rules/vector { Vector }
import ../rules/camera { Camera }
import ./paint { noise }
import ./wax
import ./area { Area }

// Grass is slow to paint, so it thins out with distance, and there's none beyond this many meters.
const reach = 26

// No tuft of size 1 is taller than this many meters, or reaches further to either side.
const tuft_extent = 0.55

pub data Tuft { place: Vector, size: F64, look: Int }

pub fn in_sight(lens: Camera, trip: Outing) -> List<Tuft> {
  wood = trip.plan.wood
  var tufts = List<Tuft>()
  for row in -reach..=reach {
    for column in -reach..=reach {
      (x, y) = (lens.pose.place.x.floor() + F64(column), lens.pose.place.y.floor() + F64(row))
      if not lens.might_show(Vector { x, y }, 1.5) { continue }
      place = Vector { x: x + noise(x, y), y: y + noise(y, x + 0.5) }
      range = F64(reach) * (0.45 + 0.55 * noise(y + 0.9, x).powi(2))
      size =
        min((range - lens.pose.place.distance_to(place)) / 4.0, 0.55 + 0.55 * noise(x + 0.3, y))
      if size <= 0.0 or wood.river.distance_to(place) < river.bed_reach { continue }
      is_grazed = wood.animals.any(animal => animal.has_in_glade(place))
      look = (noise(x, y + 0.7) * 100.0).to_int_clamped()
      var tuft = Tuft { place, size: if is_grazed { size * 0.35 } else { size }, look }
      if trip.haul.wax is some(comb) { tuft.size = min(tuft.size, room_before(lens, place, comb)) }
      tufts.push(tuft)
    }
  }

  tufts
}

// The largest size at which a tuft here would cover none of the wax. The rules take grass to hide
// nothing, so it lies low as it comes in front.
fn room_before(lens: Camera, place: Vector, comb: Vector) -> F64 {
  depth = lens.depth_of(place)
  if not (camera.near < depth < lens.depth_of(comb)) { return F64.infinity() }
  gap = wax.area_of(lens, comb).gap_to(Area { middle: lens.pixel(place) })
  max(gap, 0.0) * depth / lens.focal / tuft_extent
}
