// A player who steers by the keys. The same moves are made in a twin of the page's outing, which
// tells a test where everything is, and so what the page should show.
import test_tabs { BrowserTab, wait }
import ./player { set_out, show_in, small_window, text_of }
import ./rules/camera { Screen }
import ./rules/growth
import ./rules/harvest { NestSize }
import ./rules/outing { Chore, Outing }
import ./rules/sighting { Sighting }
import ./rules/vector { Pose, Vector }
import ./rules/walker { Intent }
import ./rules/wildlife { Animal }
import ./words

// One long wait is much quicker than many short ones, so the page lags until a key changes.
pub data Rambler {
  tab: BrowserTab,
  twin: Outing,
  screen: Screen = tiny_window,
  held: List<Text> = [],
  lag: Duration = 0s,
  has_walked_on: Bool = false,
}

pub fn Rambler.new(number: Int) -> Rambler { ramble_in(set_out(number: number), number) }

// Takes over a tab that has just set out.
pub fn ramble_in(tab: BrowserTab, number: Int, combs: NestSize = 4) -> Rambler {
  var twin = Outing(growth.grow(number), combs: combs)
  pass_frame(edit twin, Intent {}, small_window)
  show_in(tab, tiny_window)
  Rambler { tab, twin }
}

// Frames are painted fastest in a tiny window.
pub const tiny_window = Screen { width: 40.0, height: 40.0 }

// The sight of the bees stops her, and a Rambler goes no further until she lets go of her keys.
fn pass_frame(edit trip: Outing, intent: Intent, screen: Screen, has_walked_on: Bool = false) {
  for _ in 0..4 {
    trip.advance(
      if trip.is_nest_found and not has_walked_on { Intent {} } else { intent },
      screen,
      0.05,
    )
  }
}

// The way to a place, for someone whose keys are either down or up.
pub fn heading_for(trip: Outing, place: Vector) -> Intent {
  turn = trip.her.pose.turn_to(place)
  Intent {
    walk: if turn.abs() < 0.5 { 1.0 } else { 0.0 },
    turn: if turn.abs() > 0.25 { turn.sign() } else { 0.0 },
  }
}

// The same for someone who walks there backward.
pub fn backing_toward(trip: Outing, place: Vector) -> Intent {
  away = heading_for(trip, place.toward(trip.her.pose.place, 2.0))
  Intent { walk: -away.walk, turn: away.turn }
}

pub fn is_in_view(animal: Animal, trip: Outing, pose: Pose) -> Bool {
  Sighting {
    animal,
    pose,
    screen: tiny_window,
    bird: trip.guide.place(),
    seconds: trip.seconds,
  }.is_real(trip.plan.wood)
}

// She follows the bird, but stops to look at any new animal that she could see by turning. She
// looks for a second more than it takes, since the page's clock rounds differently from the twin's.
pub fn sightseeing(trip: Outing) -> Intent {
  here = trip.her.pose.place
  for animal in trip.plan.wood.animals {
    is_done =
      trip.notes.sightings.any(seen => seen.animal == animal and seen.seconds + 1.0 < trip.seconds)
    if is_done { continue }
    place = animal.place_at(trip.seconds)
    if is_in_view(animal, trip, Pose { place: here, heading: (place - here).bearing() }) {
      return Intent { turn: heading_for(trip, place).turn }
    }
  }

  heading_for(trip, trip.guide.pick.perch.place)
}

pub fn Rambler.play_frame(edit self, intent: Intent) {
  var keys = List<Text>()
  if intent.walk != 0.0 {
    keys.push(if intent.walk < 0.0 { "down" } else { "up" })
  }

  if intent.turn != 0.0 {
    keys.push(if intent.turn < 0.0 { "left" } else { "right" })
  }

  if keys != @held { @hold_only(keys) }
  @lag += 200ms
  pass_frame(edit @twin, intent, @screen, has_walked_on: @has_walked_on)
}

pub fn Rambler.catch_up(edit self) { wait(replace(edit @lag, 0s)) }

pub fn Rambler.walk_on_in(edit self, screen: Screen) {
  @catch_up()
  @screen = screen
  show_in(@tab, screen)
}

fn Rambler.hold_only(edit self, take keys: List<Text>) {
  @catch_up()
  for key in @held.filter(key => not keys.has(key)) { @tab.key_up(key) }
  for key in keys.filter(key => not @held.has(key)) { @tab.key_down(key) }
  @held = keys
}

// The open journal holds the outing still, while the canvas and the caption stay up behind it.
pub fn Rambler.pause(edit self) {
  @hold_only([])
  @tab.press("j")
  (walked, facing) =
    (words.meters(@twin.her.meters_walked), words.compass_point(@twin.her.pose.heading))
  expect text_of(@tab, "#walked, #heading") == "{walked} | facing {facing}"
}

pub fn Rambler.resume(self) {
  show_in(@tab, @screen)
  @tab.press("escape")
}

pub fn Rambler.call(edit self) {
  @hold_only([])
  @tab.press("c")
  @twin.call_bird()
}

pub fn Rambler.stand(edit self, seconds: F64) {
  for _ in 0..(seconds * 5.0).round().to_int_clamped() { @play_frame(Intent {}) }
  @catch_up()
}

pub fn Rambler.find_bees(edit self) {
  while not @twin.is_nest_found {
    @play_frame(heading_for(@twin, @twin.guide.pick.perch.place))
  }

  @stand(1.0)
  @has_walked_on = true
}

// She walks straight ahead or straight back, to within about half a meter of this far from a place.
pub fn Rambler.walk_until(edit self, place: Vector, meters: F64) {
  is_nearing = @twin.her.pose.place.distance_to(place) > meters
  walk = if is_nearing == (@twin.her.pose.turn_to(place).abs() < 1.5) { 1.0 } else { -1.0 }
  margin = if is_nearing { 0.5 } else { -0.3 }
  while (@twin.her.pose.place.distance_to(place) > meters + margin) == is_nearing {
    @play_frame(Intent { walk })
  }

  @stand(0.6)
}

pub fn Rambler.reach_nest(edit self) {
  @find_bees()
  tree = @twin.plan.nest.tree
  @walk_until(tree, 4.7)
}

pub fn Rambler.press(edit self, key: Str) {
  @catch_up()
  @tab.press(key)
  if key == "b" { @twin.toggle_binoculars() } else { @twin.do(chore_for(key), @screen) }
}

table chore_for(key: Str) -> Chore {
  "f"  => Chore.puff
  "e"  => Chore.cut
  else => Chore.leave_wax
}
