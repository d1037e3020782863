// What it takes for an animal to count as seen.
import ./camera { Screen }
import ./optics { Optics }
import ./sight { Circle, point_at }
import ./vector { Pose, Vector }
import ./wildlife { Animal }
import ./woodland { Woodland }

// An animal's length is judged in slices, each too narrow for an obstacle to fit between its edges.
const slice_count = 8
const most_slices_hidden = 2

// A sighting keeps its evidence: where she stood, which way she faced and through what, the size of
// the window, where the bird was, and when.
pub data Sighting { animal: Animal, pose: Pose, screen: Screen, bird: Vector, seconds: F64 }

pub fn Sighting.place(self) -> Vector { @animal.place_at(@seconds) }
pub fn Sighting.distance(self) -> F64 { @pose.place.distance_to(@place()) }

pub fn Sighting.is_real(self, wood: Woodland) -> Bool {
  // The animal is at a distance where she can make it out, and she sees its middle.
  claim if result { can_make_out(self) and is_seen(@place(), self, wood) }

  // She sees three quarters of its length, which is all but two of its eighths.
  claim if result {
    any first: Int {
      any second: Int { is_seen_except(first, second, self, wood) }
    }
  }

  // One that's in range and wholly in view always counts.
  claim if can_make_out(self)
      and is_seen(@place(), self, wood)
      and is_seen_except(-1, -1, self, wood) {
    result
  }

  if not @is_in_range() { return false }
  framing = @framing() else return false
  if not @sees(@place(), framing, wood) { return false }
  var hidden = List<Int>()
  for i in 0..slice_count {
    invariant every done in 0..i { hidden.has(done) or is_eighth_seen(done, self, wood) }
    invariant if is_seen_except(-1, -1, self, wood) { hidden.is_empty() }

    is_clear = @sees(@edge(i), framing, wood) and @sees(@edge(i + 1), framing, wood)
    prove is_clear == is_eighth_seen(i, self, wood)
    if not is_clear { hidden.push(i) }
  }

  if hidden.size > most_slices_hidden { return false }
  prove is_seen_except(hidden.get(0) else 0, hidden.get(1) else 0, self, wood)
  true
}

fn Sighting.is_in_range(self) -> Bool {
  claim result == is_at_fair_distance(self)

  (range, distance) = (@animal.species.range, @distance())
  if not @pose.has_binoculars_up() { return sight.nearest_in_view <= distance <= range }
  sight.nearest_in_view <= distance <= range * Optics.binoculars.range
}

// How an animal sits in the picture. `whole` is only for one that the binoculars show all of.
type Framing = usual | whole

// Her naked eye takes in any animal that's in range. But she can't look up or down, so through
// binoculars a near one may be above or below the picture, and then this is none. Its middle has to
// be inside the rim and above the caption, and it has to be all there, or else nearly level with
// her eyes.
fn Sighting.framing(self) -> Framing? {
  claim (result is not none) == is_framed(self)
  claim if result is some(found) { (found == :whole) == is_whole_in_binoculars(self) }

  if not @pose.has_binoculars_up() { return Framing.usual }
  (lens, place, height) = (@screen.camera(@pose), @place(), wildlife.height_of(@animal.species))
  middle = lens.pixel(place, height: height / 2.0)
  if not (lens.shows(place, middle) and middle.y <= lens.caption_limit()) { return none }

  is_whole = [@edge(0), @edge(slice_count)].all(
    end => lens.shows(end, lens.pixel(end)) and lens.shows(end, lens.pixel(end, height: height))
  )
  if is_whole { return Framing.whole }

  // It stands in their picture as it would to her naked eye from a third of the distance.
  is_level = sight.fits_if_faced(@distance() / Optics.binoculars.power, height / 2.0)
  if is_level { Framing.usual } else { none }
}

// An animal is always drawn side on, so its length lies square to the way that she faces.
fn Sighting.edge(self, slice: Int) -> Vector {
  claim identical(result, eighths_along(self, slice))

  share = F64(slice) / F64(slice_count / 2) - 1.0
  @place() + vector.along(@pose.heading).turned_right() * (@animal.species.reach * share)
}

// Whether she sees one point of the animal.
fn Sighting.sees(self, point: Vector, framing: Framing, wood: Woodland) -> Bool {
  proved require (framing == :whole) == is_whole_in_binoculars(self)
  claim result == is_seen(point, self, wood)

  // A near elephant fits in the binoculars' picture, but is longer than their wedge is wide. So for
  // an animal that's all there, the wedge is never narrower than it is long.
  is_in_wedge = sight.is_ahead(@pose, point)
    or (framing == :whole and sight.aside(@pose, point) <= @animal.species.reach)
  (eye, target) = (point_at(@pose.place), point_at(point))
  is_in_wedge
    and wood.is_visible(@pose.place, point)
    and not sight.bird_circle(@pose.place, @bird).hides(eye, target)
    and wood.animals.all(
      other => other.species == @animal.species
        or not Circle(other.home, other.patch_radius()).hides(eye, target)
    )
}

// The limits in these are written out as README.md gives them.
spec fn can_make_out(sighting: Sighting) -> Bool {
  is_at_fair_distance(sighting) and is_framed(sighting)
}

spec fn is_at_fair_distance(sighting: Sighting) -> Bool {
  (range, distance) = (sighting.animal.species.range, sighting.distance())
  if sighting.pose.optics == :binoculars {
    5.0 <= distance <= range * 2.0
  } else {
    5.0 <= distance <= range
  }
}

spec fn is_framed(sighting: Sighting) -> Bool {
  opaque

  (screen, pose, place) = (sighting.screen, sighting.pose, sighting.place())
  level = wildlife.height_of(sighting.animal.species) / 2.0
  middle = screen.camera(pose).pixel(place, height: level)
  if pose.optics == :binoculars {
    camera.is_in_picture(screen, pose, place, middle)
      and middle.y <= max(screen.height - 150.0, screen.camera(pose).clear_area().bottom)
      and (sight.fits_if_faced(sighting.distance() / 3.0, level)
        or is_whole_in_binoculars(sighting))
  }
}

// Whether they're up, and the animal's four corners are in their picture.
spec fn is_whole_in_binoculars(sighting: Sighting) -> Bool {
  opaque

  (screen, pose) = (sighting.screen, sighting.pose)
  (lens, height) = (screen.camera(pose), wildlife.height_of(sighting.animal.species))
  (left, right) = (eighths_along(sighting, 0), eighths_along(sighting, 8))
  pose.optics == :binoculars
    and camera.is_in_picture(screen, pose, left, lens.pixel(left))
    and camera.is_in_picture(screen, pose, left, lens.pixel(left, height: height))
    and camera.is_in_picture(screen, pose, right, lens.pixel(right))
    and camera.is_in_picture(screen, pose, right, lens.pixel(right, height: height))
}

// Whether a point is in front of her, and not behind an obstacle, the bird or another animal's
// patch.
spec fn is_seen(point: Vector, sighting: Sighting, wood: Woodland) -> Bool {
  opaque

  (eye, target) = (point_at(sighting.pose.place), point_at(point))
  is_in_wider_wedge = is_whole_in_binoculars(sighting)
    and sighting.screen.camera(sighting.pose).relative(point).x.abs()
      <= sighting.animal.species.reach
  (sight.is_ahead(sighting.pose, point) or is_in_wider_wedge)
    and wood.is_visible(sighting.pose.place, point)
    and not sight.bird_circle(sighting.pose.place, sighting.bird).hides(eye, target)
    and every other in wood.animals {
      other.species == sighting.animal.species
        or not Circle(other.home, other.patch_radius()).hides(eye, target)
    }
}

spec fn is_seen_except(first: Int, second: Int, sighting: Sighting, wood: Woodland) -> Bool {
  every i in 0..8 {
    i == first or i == second or is_eighth_seen(i, sighting, wood)
  }
}

spec fn is_eighth_seen(i: Int, sighting: Sighting, wood: Woodland) -> Bool {
  opaque

  is_seen(eighths_along(sighting, i), sighting, wood)
    and is_seen(eighths_along(sighting, i + 1), sighting, wood)
}

spec fn eighths_along(sighting: Sighting, eighths: Int) -> Vector {
  across = vector.along(sighting.pose.heading).turned_right()
  sighting.place() + across * (sighting.animal.species.reach * (F64(eighths) / 4.0 - 1.0))
}
