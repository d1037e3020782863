// What it takes for an animal to count as seen.
import ./camera { Screen }
import ./optics { Optics }
import ./sight { Circle, point_at }
import ./vector { Pose, Vector }
import ./wildlife { Animal }
import ./woodland { Woodland }

// An animal's length is judged in slices, each too narrow for an obstacle to fit between its edges.
const slice_count = 8
const most_slices_hidden = 2

// A sighting keeps its evidence: where she stood, which way she faced and through what, the size of
// the window, where the bird was, and when.
pub data Sighting { animal: Animal, pose: Pose, screen: Screen, bird: Vector, seconds: F64 }

pub fn Sighting.place(self) -> Vector { @animal.place_at(@seconds) }
pub fn Sighting.distance(self) -> F64 { @pose.place.distance_to(@place()) }

pub fn Sighting.is_real(self, wood: Woodland) -> Bool {
  // The animal is at a distance where she can make it out, and she sees its middle.
  claim if result { can_make_out(self) and is_seen(@place(), self, wood) }

  // She sees three quarters of its length, which is all but two of its eighths.
  claim if result {
    any first: Int {
      any second: Int { is_seen_except(first, second, self, wood) }
    }
  }

  // One that's in range and wholly in view always counts.
  claim if can_make_out(self)
      and is_seen(@place(), self, wood)
      and is_seen_except(-1, -1, self, wood) {
    result
  }

  if not (@is_in_range() and @shows(wood, @place())) { return false }
  var hidden = List<Int>()
  for i in 0..slice_count {
    invariant every done in 0..i { hidden.has(done) or is_eighth_seen(done, self, wood) }
    invariant if is_seen_except(-1, -1, self, wood) { hidden.is_empty() }

    is_clear = @shows(wood, @edge(i)) and @shows(wood, @edge(i + 1))
    prove is_clear == is_eighth_seen(i, self, wood)
    if not is_clear { hidden.push(i) }
  }

  if hidden.size > most_slices_hidden { return false }
  prove is_seen_except(hidden.get(0) else 0, hidden.get(1) else 0, self, wood)
  true
}

// Through binoculars, an animal that's close by may be below the picture or above it. It has to be
// nearly level with her eyes, or else all there.
fn Sighting.is_in_range(self) -> Bool {
  claim result == can_make_out(self)

  (species, distance) = (@animal.species, @distance())
  if not @pose.has_binoculars_up() { return sight.nearest_in_view <= distance <= species.range }
  sight.nearest_in_view <= distance <= species.range * Optics.binoculars.range
    and @is_middle_uncovered()
    and (sight.fits_if_faced(distance / Optics.binoculars.power, wildlife.height_of(species) / 2.0)
      or @is_whole())
}

fn Sighting.is_middle_uncovered(self) -> Bool {
  lens = @screen.camera(@pose)
  middle = lens.pixel(@place(), height: wildlife.height_of(@animal.species) / 2.0)
  lens.shows(@place(), middle) and middle.y <= lens.caption_limit()
}

// Whether all of the animal is in the picture.
fn Sighting.is_whole(self) -> Bool {
  lens = @screen.camera(@pose)
  [@edge(0), @edge(slice_count)].all(end => {
    lens.shows(end, lens.pixel(end))
      and lens.shows(end, lens.pixel(end, height: wildlife.height_of(@animal.species)))
  })
}

// A near elephant fits in the binoculars' picture, but is longer than their wedge is wide. So for
// an animal that's all there, the wedge is never narrower than it is long.
fn Sighting.is_in_wider_wedge(self, point: Vector) -> Bool {
  @pose.has_binoculars_up()
    and @screen.camera(@pose).relative(point).x.abs() <= @animal.species.reach
    and @is_whole()
}

// The limits are written out as README.md gives them.
spec fn can_make_out(sighting: Sighting) -> Bool {
  (species, distance) = (sighting.animal.species, sighting.distance())
  if sighting.pose.optics == :binoculars {
    (screen, pose, level) = (sighting.screen, sighting.pose, wildlife.height_of(species) / 2.0)
    middle = screen.camera(pose).pixel(sighting.place(), height: level)
    5.0 <= distance <= species.range * 2.0
      and camera.is_in_picture(screen, pose, sighting.place(), middle)
      and middle.y <= max(screen.height - 150.0, screen.camera(pose).clear_area().bottom)
      and (sight.fits_if_faced(distance / 3.0, level) or sighting.is_whole())
  } else {
    5.0 <= distance <= species.range
  }
}

// An animal is always drawn side on, so its length lies square to the way that she faces.
fn Sighting.edge(self, slice: Int) -> Vector {
  claim identical(result, eighths_along(self, slice))

  share = F64(slice) / F64(slice_count / 2) - 1.0
  @place() + vector.along(@pose.heading).turned_right() * (@animal.species.reach * share)
}

fn Sighting.shows(self, wood: Woodland, point: Vector) -> Bool {
  claim result == is_seen(point, self, wood)

  (eye, target) = (point_at(@pose.place), point_at(point))
  (sight.is_ahead(@pose, point) or @is_in_wider_wedge(point))
    and wood.is_visible(@pose.place, point)
    and not sight.bird_circle(@pose.place, @bird).hides(eye, target)
    and wood.animals.all(
      other => other.species == @animal.species
        or not Circle(other.home, other.patch_radius()).hides(eye, target)
    )
}

// Whether a point is in front of her, and not behind an obstacle, the bird or another animal's
// patch.
spec fn is_seen(point: Vector, sighting: Sighting, wood: Woodland) -> Bool {
  (eye, target) = (point_at(sighting.pose.place), point_at(point))
  (sight.is_ahead(sighting.pose, point) or sighting.is_in_wider_wedge(point))
    and wood.is_visible(sighting.pose.place, point)
    and not sight.bird_circle(sighting.pose.place, sighting.bird).hides(eye, target)
    and every other in wood.animals {
      other.species == sighting.animal.species
        or not Circle(other.home, other.patch_radius()).hides(eye, target)
    }
}

spec fn is_seen_except(first: Int, second: Int, sighting: Sighting, wood: Woodland) -> Bool {
  every i in 0..8 {
    i == first or i == second or is_eighth_seen(i, sighting, wood)
  }
}

spec fn is_eighth_seen(i: Int, sighting: Sighting, wood: Woodland) -> Bool {
  opaque

  is_seen(eighths_along(sighting, i), sighting, wood)
    and is_seen(eighths_along(sighting, i + 1), sighting, wood)
}

spec fn eighths_along(sighting: Sighting, eighths: Int) -> Vector {
  across = vector.along(sighting.pose.heading).turned_right()
  sighting.place() + across * (sighting.animal.species.reach * (F64(eighths) / 4.0 - 1.0))
}
