// A river in the dry season. It has shrunk to three long pools, with a sandy ford between each two.
import ./vector { Vector }

// Half the width of the sandy bed, and of the water in it.
pub const bed_reach = 6.0
const water_reach = 3.8

// Half the length of a ford.
const ford_reach = 3.0

// The river winds about a line through `middle`. A station is a distance along that line.
pub data River { middle: Vector, downstream: Vector, phase: F64, fords: [F64; 2] }

// The place at a station that's `aside` meters to the right of midstream.
pub fn River.place_at(self, station: F64, aside: F64 = 0.0) -> Vector {
  winding = 12.0 * (station / 31.0 + @phase).sin() + 3.5 * (station / 13.0 + 2.0 * @phase).sin()
  @middle + @downstream * station + @downstream.turned_right() * (winding + aside)
}

// Half the width of the water at a station, which is zero at a ford.
pub fn River.water_reach_at(self, station: F64) -> F64 {
  from_ford = min((station - @fords[0]).abs(), (station - @fords[1]).abs())
  water_reach * ((from_ford - ford_reach) / 6.0).clamp(0.0, 1.0).sqrt()
}

fn River.station_of(self, place: Vector) -> F64 { (place - @middle).dot(@downstream) }

// How far a place is to the right of midstream.
fn River.aside_of(self, place: Vector) -> F64 {
  (place - @place_at(@station_of(place))).dot(@downstream.turned_right())
}

pub fn River.distance_to(self, place: Vector) -> F64 { @aside_of(place).abs() }
pub fn River.lies_between(self, a: Vector, b: Vector) -> Bool { @aside_of(a) * @aside_of(b) < 0.0 }

pub fn River.is_wet(self, place: Vector) -> Bool {
  @distance_to(place) < @water_reach_at(@station_of(place))
}

// The corners of a strip that follows the river from end to end, given its half width.
pub fn River.banks(self, reach_at: fn(F64) -> F64) -> List<Vector> {
  stations = List.filled_by(321, i => F64(i - 160))
  stations.map(station => @place_at(station, aside: reach_at(station)))
    + stations.reversed().map(station => @place_at(station, aside: -reach_at(station)))
}
