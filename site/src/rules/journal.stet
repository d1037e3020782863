// The animals that she has noticed.
import ./camera { Screen }
import ./sighting { Sighting }
import ./vector { Pose, Vector }
import ./wildlife { Species }
import ./woodland { Woodland }

// An animal has to stay in view for this many seconds, so one that flashes past doesn't count.
const time_to_notice = 0.6

pub type Journal { pub readonly sightings: List<Sighting>, in_view_since: Map<Species, F64> }
  // No animal appears twice.
  claim every later in 0..@sightings.size {
    every earlier in 0..later {
      @sightings[earlier].animal.species != @sightings[later].animal.species
    }
  }

pub fn Journal.new() -> Journal { Journal { sightings: [], in_view_since: Map() } }

// Whether every animal in the journal lives in this woodland, and was really in view.
pub spec fn Journal.is_true_of(self, wood: Woodland) -> Bool {
  every sighting in @sightings {
    sighting.is_real(wood) and any animal in wood.animals { identical(animal, sighting.animal) }
  }
}

pub fn Journal.look(
  edit self,
  wood: Woodland,
  pose: Pose,
  screen: Screen,
  bird: Vector,
  seconds: F64,
) {
  claim if old @is_true_of(wood) { @is_true_of(wood) }
  claim grows_from(old @sightings, @sightings, pose, screen, bird, seconds)

  for animal in wood.animals {
    if @sightings.any(sighting => sighting.animal.species == animal.species) { continue }
    glimpse = Sighting { animal, pose, screen, bird, seconds }
    if not glimpse.is_real(wood) {
      _ = @in_view_since.swap_remove(animal.species)
    } else if seconds - @in_view_since.get_or_insert(animal.species, seconds) >= time_to_notice {
      @sightings.push(glimpse)
    }
  }
}

// Whether the old entries are untouched, and each new one has this moment as its evidence.
pub spec fn grows_from(
  before: [Sighting],
  after: [Sighting],
  pose: Pose,
  screen: Screen,
  bird: Vector,
  seconds: F64,
) -> Bool {
  before.size <= after.size
    and (every i in 0..before.size { identical(after[i], before[i]) })
    and every i in before.size..after.size {
      identical(after[i].pose, pose)
        and identical(after[i].screen, screen)
        and identical(after[i].bird, bird)
        and identical(after[i].seconds, seconds)
    }
}
