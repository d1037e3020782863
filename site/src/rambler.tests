// The one player of the page tests, who steers by the keys, the mouse or a finger. The same moves
// are made in a twin of the page's outing, which tells a test where everything is, and so what the
// page should show.
import test_tabs { BrowserTab, css, wait }
import ./player { set_out, show_in, small_window, text_of }
import ./rules/camera { Screen }
import ./rules/growth
import ./rules/harvest { NestSize }
import ./rules/outing { Outing }
import ./rules/sighting { Sighting }
import ./rules/vector { Pose, Vector }
import ./rules/walker { Intent }
import ./rules/wildlife { Animal }
import ./words

// Frames are painted fastest in a tiny window.
const tiny_window = Screen { width: 40.0, height: 40.0 }

pub data Rambler {
  tab: BrowserTab,
  twin: Outing,
  screen: Screen,
  held_keys: List<Text> = [],
  // How far the page is behind the twin. One long wait is much quicker than many short ones, so it
  // lags until a key changes.
  lag: Duration = 0s,
  // The sight of the bees stops her, and she goes no further until she has let go of everything.
  is_stopped_by_find: Bool = false,
}

// She sets out, and walks in a tiny window.
pub fn Rambler.new(number: Int, has_touch: Bool = false) -> Rambler {
  var her = ramble_in(set_out(number: number, has_touch: has_touch), number)
  her.shrink_window()
  her
}

// Takes over a tab that has just set out, in a window of this size.
pub fn ramble_in(
  tab: BrowserTab,
  number: Int,
  screen: Screen = small_window,
  combs: NestSize = 4,
) -> Rambler {
  var her = Rambler { tab, twin: Outing(growth.grow(number), combs: combs), screen }
  her.step_twin(Intent {})
  her
}

// The page takes four steps in each frame, which is a fifth of a second.
fn Rambler.step_twin(edit self, intent: Intent) {
  for _ in 0..4 {
    was_found = @twin.is_nest_found
    @twin.advance(if @is_stopped_by_find { Intent {} } else { intent }, @screen, 0.05)
    if @twin.is_nest_found and not was_found { @is_stopped_by_find = true }
  }
}

// The way to a place, for someone whose keys are either down or up.
pub fn heading_for(trip: Outing, place: Vector) -> Intent {
  turn = trip.her.pose.turn_to(place)
  Intent {
    walk: if turn.abs() < 0.5 { 1.0 } else { 0.0 },
    turn: if turn.abs() > 0.25 { turn.sign() } else { 0.0 },
  }
}

// The same for someone who walks there backward.
pub fn backing_toward(trip: Outing, place: Vector) -> Intent {
  away = heading_for(trip, place.toward(trip.her.pose.place, 2.0))
  Intent { walk: -away.walk, turn: away.turn }
}

pub fn is_in_view(animal: Animal, trip: Outing, pose: Pose) -> Bool {
  Sighting {
    animal,
    pose,
    screen: tiny_window,
    bird: trip.guide.place(),
    seconds: trip.seconds,
  }.is_real(trip.plan.wood)
}

// She follows the bird, but stops to look at any new animal that she could see by turning. She
// looks for a second more than it takes, since the page's clock rounds differently from the twin's.
pub fn sightseeing(trip: Outing) -> Intent {
  here = trip.her.pose.place
  for animal in trip.plan.wood.animals {
    is_done =
      trip.notes.sightings.any(seen => seen.animal == animal and seen.seconds + 1.0 < trip.seconds)
    if is_done { continue }
    place = animal.place_at(trip.seconds)
    if is_in_view(animal, trip, Pose { place: here, heading: (place - here).bearing() }) {
      return Intent { turn: heading_for(trip, place).turn }
    }
  }

  heading_for(trip, trip.guide.pick.perch.place)
}

// She holds the arrow keys that this calls for, for one frame.
pub fn Rambler.play_frame(edit self, intent: Intent) {
  var keys = List<Text>()
  if intent.walk != 0.0 {
    keys.push(if intent.walk < 0.0 { "down" } else { "up" })
  }

  if intent.turn != 0.0 {
    keys.push(if intent.turn < 0.0 { "left" } else { "right" })
  }

  if keys != @held_keys { @hold_only(keys) }
  @lag += 200ms
  @step_twin(intent)
}

// Lets some frames pass, while something other than an arrow key is asking this of her.
pub fn Rambler.pass_frames(edit self, frames: Int, intent: Intent) {
  for _ in 0..frames { @step_twin(intent) }
  @lag += 200ms * frames
  @catch_up()
}

// What a pointer asks of her when it's held this many pixels to the right of the picture's middle.
pub fn Rambler.pointing(self, pixels: F64) -> Intent {
  across = pixels / (@screen.width / 2.0)
  Intent { walk: ((0.8 - across.abs()) * 4.0).clamp(0.0, 1.0), turn: across }
}

// Holds a finger there for some frames.
pub fn Rambler.touch_picture(edit self, pixels: F64, frames: Int) {
  @catch_up()
  @tab.finger_down(css(".scenery"), @screen.width / 2.0 + pixels, @screen.height / 2.0)
  @pass_frames(frames, @pointing(pixels))
  @tab.finger_up()
  @is_stopped_by_find = false
}

pub fn Rambler.catch_up(edit self) { wait(replace(edit @lag, 0s)) }

pub fn Rambler.resize_window(edit self, screen: Screen) {
  @catch_up()
  @screen = screen
  show_in(@tab, screen)
}

pub fn Rambler.shrink_window(edit self) { @resize_window(tiny_window) }

fn Rambler.hold_only(edit self, take keys: List<Text>) {
  @catch_up()
  for key in @held_keys.filter(key => not keys.has(key)) { @tab.key_up(key) }
  for key in keys.filter(key => not @held_keys.has(key)) { @tab.key_down(key) }
  if keys.is_empty() { @is_stopped_by_find = false }
  @held_keys = keys
}

// The open journal holds the outing still, while the canvas and the caption stay up behind it.
pub fn Rambler.pause(edit self) {
  @hold_only([])
  @tab.press("j")
  (walked, facing) =
    (words.meters(@twin.her.meters_walked), words.compass_point(@twin.her.pose.heading))
  expect text_of(@tab, "#walked, #heading") == "{walked} | facing {facing}"
}

pub fn Rambler.resume(self) {
  show_in(@tab, @screen)
  @tab.press("escape")
}

pub fn Rambler.call(edit self) {
  @hold_only([])
  @tab.press("c")
  @twin.call_bird()
}

pub fn Rambler.stand(edit self, seconds: F64) {
  for _ in 0..(seconds * 5.0).round().to_int_clamped() { @play_frame(Intent {}) }
  @catch_up()
}

// She follows the bird until she finds the bees. She may stop sooner, at a time on the outing's
// clock or within some meters of their tree.
pub fn Rambler.follow_bird(edit self, until_seconds: F64 = 200.0, until_within: F64 = 0.0) {
  while not @twin.is_nest_found
      and @twin.seconds < until_seconds
      and @twin.her.pose.place.distance_to(@twin.plan.nest.tree) > until_within {
    @play_frame(heading_for(@twin, @twin.guide.pick.perch.place))
  }
}

pub fn Rambler.find_bees(edit self) {
  @follow_bird()
  expect @twin.is_nest_found
  @stand(1.0)
}

// She walks straight ahead or straight back, to within about half a meter of this far from a place.
pub fn Rambler.walk_until(edit self, place: Vector, meters: F64) {
  is_nearing = @twin.her.pose.place.distance_to(place) > meters
  walk = if is_nearing == (@twin.her.pose.turn_to(place).abs() < 1.5) { 1.0 } else { -1.0 }
  margin = if is_nearing { 0.5 } else { -0.3 }
  while (@twin.her.pose.place.distance_to(place) > meters + margin) == is_nearing {
    @play_frame(Intent { walk })
  }

  @stand(0.6)
}

pub fn Rambler.reach_nest(edit self) {
  @find_bees()
  tree = @twin.plan.nest.tree
  @walk_until(tree, 4.7)
}

pub fn Rambler.press(edit self, key: Str) {
  @catch_up()
  @tab.press(key)
  @work_twin(key)
}

// Presses each key in turn, and then stands for its seconds.
pub fn Rambler.press_each(edit self, keys: [(Str, F64)]) {
  for (key, seconds) in keys {
    @press(key)
    @stand(seconds)
  }
}

pub fn Rambler.cut_two_and_leave_one(edit self) {
  @press_each([("f", 0.0), ("e", 3.0), ("e", 3.0), ("l", 0.0)])
}

// She backs away from the comb that she has left, until the bird has come down to it.
pub fn Rambler.lure_bird(edit self) {
  wax = @twin.haul.wax else panic("she has left none")
  @walk_until(wax, 6.5)
  @stand(1.0)
}

pub fn Rambler.tap(edit self, button: Str) {
  @catch_up()
  @tab.tap(button)
  @work_twin(button)
}

fn Rambler.work_twin(edit self, control: Str) {
  match control {
    "b" => @twin.toggle_binoculars()
    "f" | "Smoke" => @twin.do(:puff, @screen)
    "e" | "Cut" => @twin.do(:cut, @screen)
    "l" | "Leave" => @twin.do(:leave_wax, @screen)
    else => panic("the twin has no such key or button")
  }
}
