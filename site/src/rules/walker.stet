// The person who follows the bird.
import math { tau }
import ./ground { Ground, cell_at }
import ./vector { Pose, Vector }

// In meters and radians a second.
const top_speed = 2.8
const turning_speed = 1.5

// A turn that she makes by herself takes this many seconds, however far it is.
const own_turn_time = 0.8

// When something's in her way, she tries each of these turns to edge round it. She looks this many
// meters ahead, or she'd be caught in the corners of the cells round a thicket.
const sidesteps = [
  0.0, 0.25, -0.25, 0.5, -0.5, 0.8, -0.8, 1.1, -1.1, 1.4, -1.4, 1.7, -1.7, 2.0, -2.0,
]

const foresight = 1.1

// She's getting nowhere if she has walked `least_shuffle` meters on one course, and
// `shuffle_per_meter` more for each meter across the ground that they covered.
//
// The 5 gives her a few seconds to feel her way out of a corner, where she covers almost no ground.
// The 2.25 is a little over the 2 that it takes to walk into a dead end and out again, so she may
// do that once, but can't pace up and down. Neither can be much larger: at 8 or at 3, the distance
// rises for longer on one spot than walker.tests allows.
const least_shuffle = 5.0
const shuffle_per_meter = 2.25

// A sidestep of this many radians or more gains her little ground, or none.
const wide_sidestep = 1.1

// A turn of this many radians is a new course.
const new_course = 0.5

// Her trail gets a footprint each time that she has walked this many meters.
const footprint_spacing = 0.25

// What the player asks of her. Each is from -1 to 1, where 1 is forward or to the right.
pub data Intent { walk: F64 = 0.0, turn: F64 = 0.0 }

// A turn that she makes by herself, to face something that has caught her eye.
pub data OwnTurn { target: Vector, seconds_left: F64 = own_turn_time }

// Where she has walked since she last changed course.
pub data Trail { course: Vector = Vector {}, footprints: List<Footprint> = [] }
pub data Footprint { place: Vector, meters_walked: F64 }

pub data Walker {
  pose: Pose,
  speed: F64 = 0.0,
  spin: F64 = 0.0,
  last_sidestep: F64 = 0.0,
  meters_walked: F64 = 0.0,
  trail: Trail = Trail {},
  own_turn: OwnTurn? = none,
}

pub fn Walker.begin_turn_to(edit self, target: Vector) { @own_turn = OwnTurn { target } }

pub fn Walker.raise_binoculars(edit self) {
  @pose.optics = :binoculars
  @speed = 0.0
  @spin = 0.0
  @own_turn = none
}

pub fn Walker.lower_binoculars(edit self) { @pose.optics = :eyes }

pub fn Walker.advance(edit self, land: Ground, intent: Intent, seconds: F64) {
  // She obeys the same rule as the bird's routes, so she never passes through anything.
  claim identical(@pose.place, old @pose.place)
    or land.can_step(cell_at(old @pose.place), cell_at(@pose.place))

  // Any steering ends a turn of her own.
  claim if old @own_turn is none or intent != Intent {} { @own_turn is none }

  // She never walks while the binoculars are up.
  claim @pose.optics == old @pose.optics
  claim if @pose.has_binoculars_up() { stands_still(old self, self) }

  @turn(intent, seconds)
  if @pose.has_binoculars_up() { return }
  @gather_speed(intent, seconds)
  @keep_trail()
  stride = @find_stride(land, seconds) else return
  if not @would_rather_rest(stride) { @take_stride(stride) }
}

pub spec fn stands_still(before: Walker, after: Walker) -> Bool {
  identical(after.pose.place, before.pose.place)
    and identical(after.meters_walked, before.meters_walked)
}

// She eases toward the speed that's asked of her, by this share of the gap in one step.
fn easing(seconds: F64) -> F64 { min(seconds * 9.0, 1.0) }

fn Walker.turn(edit self, intent: Intent, seconds: F64) {
  if intent == Intent {} { @go_on_turning(seconds) } else { @own_turn = none }
  wanted = intent.turn.clamp(-1.0, 1.0) * turning_speed / @pose.optics.power
  @spin += (wanted - @spin) * easing(seconds)
  @pose.heading = (@pose.heading + @spin * seconds).floor_mod(tau)
}

// Each step takes its share of the angle that's left, so she ends up facing the target even if she
// was still moving when she began.
fn Walker.go_on_turning(edit self, seconds: F64) {
  turn = @own_turn else return
  seconds_left = max(turn.seconds_left - seconds, 0.0)
  share = 1.0 - share_to_turn(seconds_left) / share_to_turn(turn.seconds_left)
  @pose.heading += @pose.turn_to(turn.target) * share
  @own_turn = if seconds_left > 0.0 { OwnTurn { target: turn.target, seconds_left } } else { none }
}

// This falls from 1 to 0 in the course of a turn, and gently at both ends.
fn share_to_turn(seconds_left: F64) -> F64 {
  time = seconds_left / own_turn_time
  time * time * (3.0 - 2.0 * time)
}

fn Walker.gather_speed(edit self, intent: Intent, seconds: F64) {
  @speed += (intent.walk.clamp(-0.6, 1.0) * top_speed - @speed) * easing(seconds)
}

// One step's worth of walking. `sidestep` is how far it's turned from the way that she faces.
data Stride { sidestep: F64, to: Vector, meters: F64 }

// The straightest stride that has clear ground ahead of it, if there's any.
fn Walker.find_stride(self, land: Ground, seconds: F64) -> Stride? {
  // Once she has started round one side she prefers it, so that she doesn't dither.
  turns = sidesteps.sorted_by(sidestep => sidestep * @last_sidestep < 0.0)
  for sidestep in turns {
    course = vector.along(@pose.heading + sidestep)
    length = @speed * seconds * (0.55 + 0.45 * sidestep.cos())
    to = @pose.place + course * length
    way = ground.beeline(@pose.place, @pose.place + course * (foresight * @speed.sign()))
    if land.can_step(cell_at(@pose.place), cell_at(to)) and land.can_walk(way) {
      return Stride { sidestep, to, meters: length.abs() }
    }
  }

  none
}

fn Walker.take_stride(edit self, stride: Stride) {
  @pose.place = stride.to
  @last_sidestep = stride.sidestep
  @meters_walked += stride.meters
}

// She comes to rest rather than take a wide sidestep while she's getting nowhere. The narrower ones
// all gain ground, so they can't keep her shuffling.
fn Walker.would_rather_rest(self, stride: Stride) -> Bool {
  stride.sidestep.abs() >= wide_sidestep and @trail.is_getting_nowhere()
}

fn Walker.keep_trail(edit self) {
  here = Footprint { place: @pose.place, meters_walked: @meters_walked }
  @trail.follow(vector.along(@pose.heading) * @speed.sign(), here)
}

fn Trail.follow(edit self, course: Vector, here: Footprint) {
  if course.dot(@course) < new_course.cos() { self = Trail { course } }
  if @footprints.last() is some(last)
      and here.meters_walked - last.meters_walked < footprint_spacing {
    return
  }

  @footprints.push(here)
}

// This tries every stretch that ends where she is, so it finds pacing as well as shuffling.
fn Trail.is_getting_nowhere(self) -> Bool {
  last = @footprints.last() else return false
  var low = last.place, high = last.place
  for Footprint { place, meters_walked } in reverse @footprints {
    low = Vector { x: min(low.x, place.x), y: min(low.y, place.y) }
    high = Vector { x: max(high.x, place.x), y: max(high.y, place.y) }
    if last.meters_walked - meters_walked
        > least_shuffle + shuffle_per_meter * low.distance_to(high) {
      return true
    }
  }

  false
}
