// The page's state: which woodland this is, and how the outing in it is going.
import router
import storage
import widgets/dialog
import ./rules/camera { Screen }
import ./rules/growth
import ./rules/harvest { Harvest }
import ./rules/memory
import ./rules/outing { Chore, Outing }
import ./rules/quest { Quest }
import ./rules/stakes
import ./scene/honeyguide
import ./sound
import ./steering
import ./words { Question }
import ./zoom { Zoom }

// The outing moves on by at most this many seconds at a time, however slow the frames are.
const longest_step = 0.05

pub type Phase = welcome | walking | reading_journal | deciding | ended

pub var phase = Phase.welcome

live record = storage.slot("honeyguide", memory.newcomer, shows_notice: false)
pub live remembered = @record.value

// An address such as "?woodland=12" names a woodland, so that one can be shared.
pub var number = (router.query("woodland") else "").to_int() else any_number()
pub var trip = Outing(growth.grow(@number))

// The picture fills the window, whose size is read afresh for each frame of the walk.
pub var screen = measure_window()

// So is the browser's zoom. The walk waits while that keeps any of the picture off the screen.
pub var pinch: Zoom? = none
pub live is_running = @phase == :walking and @pinch is none

fn any_number() -> Int { 1 + Random.below(9999) }

fn measure_window() -> Screen {
  (width, height) = Window.size()
  Screen { width: F64(width), height: F64(height) }
}

// The outing stands still in every phase but `walking`.
pub fn enter(next: Phase) {
  steering.release_all()
  sound.wake()
  @pinch = zoom.measure()
  @phase = next
}

pub action call_bird() {
  skip if running

  if @trip.is_nest_found { return }
  @trip.call_bird()
  sound.call()
  await sleep(1200ms)
}

pub fn can_do(chore: Chore) -> Bool { @is_running and @trip.can_do(chore, @screen) }

pub fn do(chore: Chore) {
  if can_do(chore) { @trip.do(chore, @screen) }
}

pub fn can_go_back() -> Bool {
  @is_running and @trip.haul.wax is not none and not @trip.her.pose.has_binoculars_up()
}

pub fn can_use_binoculars() -> Bool { @is_running and @trip.can_use_binoculars() }

pub fn toggle_binoculars() {
  if can_use_binoculars() { @trip.toggle_binoculars() }
}

// Ends the outing, but asks first if she has something to lose.
pub action head_home() {
  skip if running

  loss = stakes.loss_by_going(@trip, @remembered) else return draw_map(@trip.haul)
  Question { title, detail, decline } = words.last_question(loss)
  enter(:deciding)
  is_sure = await dialog.confirm(title, detail: detail, accept: "Draw the map", decline: decline)
  if is_sure { draw_map(@trip.haul) } else { enter(:walking) }
}

// An outing counts once, on top of whatever is recorded by now.
fn draw_map(take haul: Harvest) {
  if @phase == :ended { return }
  @record.change(it => it.count(haul))
  enter(:ended)
}

// The nest is stocked only now, since another tab may have changed the record meanwhile.
fn set_out_on(take plan: Quest) {
  @record.read_again()
  @trip = Outing(plan, combs: @remembered.next_nest)
  enter(:walking)
}

pub fn set_out() { set_out_on(@trip.plan.value) }

pub fn begin(woodland_number: Int) {
  @number = woodland_number
  set_out_on(growth.grow(woodland_number))
}

pub fn begin_elsewhere() {
  var next = any_number()
  while next == @number { next = any_number() }
  begin(next)
}

task show_number_in_address {
  restart on @number

  router.replace("?woodland={@number}")
}

task walk {
  run while @phase == :walking

  var last_frame = await Window.next_frame()
  loop {
    now = await Window.next_frame()
    @screen = measure_window()
    @pinch = zoom.measure()
    if @is_running {
      // A hidden tab gets no frames, so a long gap counts as a short one.
      pass_time(((now - last_frame) / 1000.0).clamp(0.0, 0.25))
      if calls_by(now) != calls_by(last_frame) { sound_the_woodland() }
    } else {
      steering.release_all()
    }

    last_frame = now
  }
}

fn pass_time(seconds: F64) {
  steps = (seconds / longest_step).ceil()
  for _ in 0..steps.to_int_clamped() { step(seconds / steps) }
}

fn step(seconds: F64) {
  (was_found, noticed) = (@trip.is_nest_found, @trip.notes.sightings.size)
  @trip.advance(steering.intent(), @screen, seconds)
  if @trip.notes.sightings.size > noticed { sound.chime([587.0, 880.0]) }

  // A button that has gone, or is disabled, never hears that it's let go.
  if not can_go_back() { steering.release_back() }

  // The sight of the bees stops her in her tracks, before she walks into their tree. So any
  // steering after this is fresh, and ends her turn toward them.
  if @trip.is_nest_found and not was_found {
    steering.release_all()
    sound.chime([440.0, 587.0, 740.0, 880.0, 1175.0])
  }
}

// The bird is drawn by the frames' clock, so this keeps its voice in time with its picture.
fn calls_by(frame_time: F64) -> F64 { (frame_time / 1000.0 / honeyguide.call_period).floor() }

fn sound_the_woodland() {
  (pose, bird) = (@trip.her.pose, @trip.guide.place())
  if @trip.is_bird_calling() {
    sound.chatter(pose.place.distance_to(bird), pose.turn_to(bird).sin())
  }

  for nest in @trip.plan.wood.nests {
    sound.hum(pose.place.distance_to(nest.tree), pose.turn_to(nest.tree).sin())
  }
}
