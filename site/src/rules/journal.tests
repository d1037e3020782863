import ./stage { bare_woodland, spot }
import ./wildlife { Animal }

fn pasture() -> Woodland {
  bare_woodland(animals: [
    Animal { species: :kudu, home: spot(0.0, -20.0) },
    Animal { species: :zebra, home: spot(0.0, 20.0) },
  ])
}

// The species that she has noticed after facing each of these ways, a quarter of a second apart.
fn noticed(headings: [F64]) -> List<Species> {
  wood = pasture()
  var notes = Journal()
  for i, heading in headings {
    notes.look(
      wood,
      Pose { place: spot(0.0, 0.0), heading },
      stage.desktop,
      spot(-9.0, 0.0),
      F64(i) / 4.0,
    )
  }

  notes.sightings.map(sighting => sighting.animal.species)
}

test "she notices the animal in front of her, and not the one behind" {
  expect noticed([0.0; 4]) == [Species.zebra]
}

test "glimpses don't add up to a sighting" {
  expect noticed([0.0, 0.0, 0.0, 1.5, 0.0, 0.0, 0.0]).is_empty()
}

test "animals are listed in the order that she saw them, and a second look adds nothing" {
  expect noticed([0.0, 3.1, 0.0, 3.1].flat_map(heading => [heading; 5]))
    == [Species.zebra, Species.kudu]
}
