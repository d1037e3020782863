// The animals. A woodland has one of each species, which ambles about a small patch of its own.
import ./vector { Vector }

// `reach` is half the animal's length, and `range` is how far off it can be made out, in meters.
pub table Species | title: Str        | reach: F64 | range: F64 | note: Str {
  elephant        | "Elephant"        | 2.7        | 45.0       | "Fanning its ears in the heat."
  giraffe         | "Giraffe"         | 2.1        | 45.0       | "It saw you long before you saw it."
  zebra           | "Zebra"           | 1.5        | 36.0       | "No other has quite these stripes."
  kudu            | "Greater kudu"    | 1.4        | 34.0       | "The gray ghost, with corkscrew horns."
  sable           | "Sable antelope"  | 1.4        | 34.0       | "Black and white, with horns like sickles."
  impala          | "Impala"          | 1.1        | 30.0       | "Ready to leap at the first wrong sound."
  warthog         | "Warthog"         | 1.0        | 26.0       | "Trotting with its tail straight up."
  baboon          | "Yellow baboon"   | 1.0        | 26.0       | "Turning over leaves for something to eat."
  hornbill        | "Ground hornbill" | 0.8        | 24.0       | "A bird that would much rather walk."
  badger          | "Honey badger"    | 0.8        | 20.0       | "Someone else who’s fond of honey."
}

// How many meters tall the picture is, with any horns.
pub table height_of(species: Species) -> F64 {
  :elephant                        => 3.3
  :giraffe                         => 5.2
  :zebra                           => 2.1
  :kudu or :sable                  => 2.9
  :impala                          => 2.2
  :warthog or :baboon or :hornbill => 1.3
  :badger                          => 0.65
}

// How far an animal strays from the middle of its patch.
const roaming = 1.2

pub data Animal { species: Species, home: Vector, bearing: F64 = 0.0 }

pub fn Animal.patch_radius(self) -> F64 { roaming + @species.reach }

// Around its patch is a glade, where nothing stands and the grass is short.
pub fn Animal.has_in_glade(self, place: Vector) -> Bool {
  place.distance_to(@home) < @patch_radius() + 4.0
}

// It walks to one end of its patch, stands a while, and walks back.
pub fn Animal.place_at(self, seconds: F64) -> Vector {
  swing = (1.8 * @phase_at(seconds).sin()).clamp(-1.0, 1.0)
  @home + vector.along(@bearing) * (roaming * swing)
}

// One meter in the direction that it faces.
pub fn Animal.course_at(self, seconds: F64) -> Vector {
  vector.along(@bearing) * @phase_at(seconds).cos().sign()
}

fn Animal.phase_at(self, seconds: F64) -> F64 { seconds * 0.25 + @bearing * 5.0 }
