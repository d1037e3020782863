// One outing, from her first step to the map. The page can change it only by the methods here.
import ./bird { Bird }
import ./camera { Screen }
import ./ground { cell_at }
import ./harvest { Harvest, NestSize }
import ./journal { Journal }
import ./perching
import ./quest { Quest }
import ./vector { Pose, Vector }
import ./walker { Intent, Walker }
import ./woodland { Kind, Nest }

// She can see bees from this many meters from the middle of their tree.
const bee_range = 8.5

// She can work at the nest from this many, and leave wax within this many.
pub const work_range = 5.0
const wax_range = 15.0

// A path gets a new point whenever its owner has gone this many meters from the last.
const path_spacing = 0.75

pub type Chore = puff | cut | leave_wax

pub type Outing {
  pub readonly plan: Frozen<Quest>,
  pub readonly her: Walker,
  pub readonly guide: Bird,
  pub readonly notes: Journal = Journal(),
  pub readonly seconds: F64 = 0.0,
  pub readonly her_path: List<Vector>,
  pub readonly bird_path: List<Vector>,
  // Everywhere that the bird has perched, in order.
  pub readonly perches: List<Vector>,
  // When it last landed, in milliseconds.
  pub readonly landed_at: Int = 0,
  pub readonly is_nest_found: Bool = false,
  pub readonly haul: Harvest,
}
  // The bird's perch was visible when it was picked, and is on a walkable route to the nest.
  claim @guide.is_honest(@plan)
  // She's always on open ground.
  claim @plan.wood.ground.is_open(cell_at(@her.pose.place))
  // Every animal in the journal was really in view.
  claim @notes.is_true_of(@plan.wood)
  // Each path has kept up with its owner.
  claim leads_to(@her_path, @her.pose.place) and leads_to(@bird_path, @guide.place())
  // Nothing happens at the nest until she has found it.
  claim @is_nest_found or (@haul.is_untouched() and @guide.errand is :leading | :doubling_back)
  // The binoculars take both hands, and she doesn't turn by herself while they're up.
  claim if @her.pose.has_binoculars_up() { @haul.cut is none and @her.own_turn is none }
  // A feeding bird is on the wax or on its way there, and set off while she was 6 to 9 meters from
  // it.
  claim if @guide.errand == :feeding {
    @haul.wax is some(wax)
      and identical(@guide.pick.perch, perching.on_ground(wax))
      and 6.0 <= @guide.pick.seen_from.distance_to(wax) <= 9.0
  }

// She begins by facing the bird.
pub fn Outing.new(take plan: Quest, combs: NestSize = harvest.first_nest) -> Outing {
  claim result.haul.in_nest == combs and not result.her.pose.has_binoculars_up()
  claim identical(result.guide.pick.seen_from, result.her.pose.place)
  claim result.notes.sightings.is_empty() and not result.is_nest_found
  claim identical(result.her_path, [result.her.pose.place])
  claim identical(result.bird_path, [result.guide.place()])
    and identical(result.perches, result.bird_path)

  guide = Bird(plan) else panic("there's a perch for every place that has a way to the nest")
  start = plan.start
  Outing {
    plan: Frozen.of(plan),
    her: Walker { pose: Pose { place: start, heading: (guide.place() - start).bearing() } },
    guide,
    her_path: [start],
    bird_path: [guide.place()],
    perches: [guide.place()],
    haul: Harvest(combs),
  }
}

// One step of the outing. `screen` is the window as it is at this moment. Each of its parts is
// below, followed by the rule that's claimed of it here.
pub fn Outing.advance(edit self, intent: Intent, screen: Screen, seconds: F64) {
  // The bird keeps to one nest.
  claim identical(@plan, old @plan)

  claim walks_on(old self, self)
  claim cuts_on(old self, self, screen)
  claim keeps_course(old self, self, seconds)
  claim minds_wax(old self, self)
  claim bird.guides(
    @plan,
    gaze(old self, self),
    screen,
    seconds,
    old @is_nest_found,
    old @guide,
    @guide,
  )
  claim notes_from_here(old self, self, screen)
  claim finds_bees(old self, self, intent, screen)

  @seconds += seconds
  @walk(intent, seconds)
  @go_on_cutting(screen)
  @move_bird(screen, seconds)
  @look_for_animals(screen)
  @look_for_bees(screen)
}

// She sees from where a step ends, but through what she began it with, since a find lowers the
// binoculars.
spec fn gaze(before: Outing, after: Outing) -> Pose {
  Pose { ..after.her.pose, optics: before.her.pose.optics }
}

fn Outing.walk(edit self, intent: Intent, seconds: F64) {
  @her.advance(@plan.wood.ground, intent, seconds)
  extend_path(edit @her_path, @her.pose.place)
}

// She walks on the same ground as the bird's routes, and never while the binoculars are up. Her
// path is where she went.
spec fn walks_on(before: Outing, after: Outing) -> Bool {
  (from, to) = (before.her.pose.place, after.her.pose.place)
  after.plan.wood.ground.can_step(cell_at(from), cell_at(to))
    and traces(before.her_path, after.her_path, to)
    and if before.her.pose.has_binoculars_up() { walker.stands_still(before.her, after.her) }
}

fn Outing.go_on_cutting(edit self, screen: Screen) {
  @haul.advance_to(milliseconds(@seconds), is_in_position(@plan, @her.pose, screen))
}

// It's the whole time that's rounded, and not each step, so the errors don't add up.
fn milliseconds(seconds: F64) -> Int { (seconds * 1000.0).round().to_int_clamped() }

// A cut keeps to the outing's clock, and goes on only while she's in position. Time alone never
// takes a comb from her bag, and never stings her unless she's cutting.
spec fn cuts_on(before: Outing, after: Outing, screen: Screen) -> Bool {
  is_working = is_at_work(after.plan, gaze(before, after), screen)
  harvest.works_on(before.haul, after.haul, milliseconds(after.seconds), is_working)
    and after.haul.in_bag >= before.haul.in_bag
    and if before.haul.cut is none { after.haul.stings.size == before.haul.stings.size }
}

// The bird makes its own choices, in `Bird.decide`. This keeps the record of them.
fn Outing.move_bird(edit self, screen: Screen, seconds: F64) {
  if not @guide.is_perched() {
    @guide.fly(seconds)
    if @guide.is_perched() {
      @perches.push(@guide.place())
      @landed_at = @haul.now
    }
  }

  if @guide.has_eaten(@her.pose.place, @haul.now - @landed_at) { @haul.feed_bird() }
  if @guide.is_perched() {
    @guide.decide(@plan, @her.pose, screen, seconds, @haul.wax, @is_nest_found)
  }

  extend_path(edit @bird_path, @guide.place())
}

// A bird in the air flies on to the perch that it picked, and lands there before it picks again.
// Each landing is recorded, and nothing else is. Its path is where it went.
spec fn keeps_course(before: Outing, after: Outing, seconds: F64) -> Bool {
  is_recorded = if before.guide.is_perched() {
    identical(after.perches, before.perches) and after.landed_at == before.landed_at
  } else {
    is_still_flying(before, after, seconds) or has_landed(before, after)
  }

  is_recorded and traces(before.bird_path, after.bird_path, after.guide.place())
}

spec fn is_still_flying(before: Outing, after: Outing, seconds: F64) -> Bool {
  not after.guide.is_perched()
    and bird.flies_on(before.guide, after.guide, seconds)
    and identical(after.perches, before.perches)
}

// It may have taken off again at once.
spec fn has_landed(before: Outing, after: Outing) -> Bool {
  is_there = after.guide.is_perched() and identical(after.guide.pick, before.guide.pick)
  (is_there or bird.takes_off(before.guide, after.guide))
    and identical(after.perches, before.perches + [before.guide.pick.perch.place])
    and after.landed_at == after.haul.now
}

// It comes down to the wax, eats it or takes fright, and flies up again, each just when it should.
// The limits are written out as README.md gives them.
spec fn minds_wax(before: Outing, after: Outing) -> Bool {
  (plan, her) = (before.plan, after.her.pose.place)
  is_uneaten =
    identical(after.haul.wax, before.haul.wax) and identical(after.haul.meals, before.haul.meals)
  if not before.guide.is_perched() {
    is_uneaten
  } else if before.guide.errand == :feeding {
    wax = before.haul.wax else return false
    if her.distance_to(wax) <= 3.0 {
      is_uneaten and bird.rests(plan, her, before.guide, after.guide)
    } else if after.haul.now >= before.landed_at + 4000 {
      after.haul.wax is none
        and identical(after.haul.meals, before.haul.meals + [wax])
        and bird.rests(plan, her, before.guide, after.guide)
    } else {
      is_uneaten and identical(after.guide, before.guide)
    }
  } else if before.haul.wax is some(wax) and bird.is_invited(plan, her, wax) {
    is_uneaten and bird.comes_down(her, wax, before.guide, after.guide)
  } else if before.guide.errand == :resting {
    is_uneaten and bird.rests(plan, her, before.guide, after.guide)
  } else {
    is_uneaten and after.guide.errand != :feeding
  }
}

fn Outing.look_for_animals(edit self, screen: Screen) {
  @notes.look(@plan.wood, @her.pose, screen, @guide.place(), @seconds)
}

// A new sighting is made from where she really is, and the old ones are untouched.
spec fn notes_from_here(before: Outing, after: Outing, screen: Screen) -> Bool {
  (earlier, later, her) = (before.notes.sightings, after.notes.sightings, gaze(before, after))
  journal.grows_from(earlier, later, her, screen, after.guide.place(), after.seconds)
}

fn Outing.look_for_bees(edit self, screen: Screen) {
  if @is_nest_found or not @sees_bees_at(@plan.nest, screen) { return }
  @is_nest_found = true
  @her.lower_binoculars()
  @her.begin_turn_to(@plan.nest.tree)
}

spec fn finds_bees(before: Outing, after: Outing, intent: Intent, screen: Screen) -> Bool {
  (plan, her) = (after.plan, gaze(before, after))

  // Only the sight of the bird's own bees ends the search.
  are_found = before.is_nest_found or are_bees_on_show(plan, plan.nest, her, screen)
  is_the_find = are_found and not before.is_nest_found

  // Only the find lowers the binoculars, and nothing raises them.
  are_up = before.her.pose.has_binoculars_up() and not is_the_find

  // She turns by herself only at the find, toward that nest, and any steering ends the turn.
  is_turn_right = if is_the_find {
    after.her.own_turn is some(turn) and identical(turn.target, plan.nest.tree)
  } else if before.her.own_turn is none or intent != Intent {} {
    after.her.own_turn is none
  }

  after.is_nest_found == are_found
    and after.her.pose.has_binoculars_up() == are_up
    and is_turn_right
}

pub fn Outing.sees_bees_at(self, nest: Nest, screen: Screen) -> Bool {
  claim result == are_bees_on_show(@plan, nest, @her.pose, screen)

  distance = @her.pose.place.distance_to(nest.tree)
  near_side = nest.tree.toward(@her.pose.place, (Kind.baobab.radius + 0.1) / distance)
  lens = screen.camera(@her.pose)
  distance <= bee_range
    and lens.shows(nest.tree, lens.pixel(nest.tree, height: woodland.nest_height))
    and @plan.wood.is_visible(@her.pose.place, near_side)
}

// Whether she's within 8.5 meters of a nest's tree, has the nest's middle in the picture, and has a
// clear line to the bark in front of it.
spec fn are_bees_on_show(plan: Quest, nest: Nest, her: Pose, screen: Screen) -> Bool {
  opaque

  distance = her.place.distance_to(nest.tree)
  middle = screen.camera(her).pixel(nest.tree, height: woodland.nest_height)
  bark = nest.tree.toward(her.place, (Kind.baobab.radius + 0.1) / distance)
  distance <= 8.5
    and camera.is_in_picture(screen, her, nest.tree, middle)
    and plan.wood.is_visible(her.place, bark)
}

pub fn Outing.call_bird(edit self) {
  claim identical(self, Outing { ..old self, guide: @guide })
    and identical(@guide.pick, old @guide.pick)
  claim bird.hears_call(old @guide, @guide)

  @guide.hear_call()
}

pub fn Outing.can_use_binoculars(self) -> Bool { @haul.cut is none }

pub fn Outing.toggle_binoculars(edit self) {
  // She can always lower them, and can raise them unless she's cutting.
  claim @her.pose.has_binoculars_up()
    == (not old @her.pose.has_binoculars_up() and old @haul.cut is none)
  claim if old @haul.cut is not none { identical(self, old self) }

  // Raising them stops her where she is, and nothing but she is changed.
  claim if @her.pose.has_binoculars_up() { @her.speed == 0.0 and @her.spin == 0.0 }
  claim walker.stands_still(old @her, @her) and identical(@her.pose.heading, old @her.pose.heading)
  claim identical(self, Outing { ..old self, her: @her })

  if not @can_use_binoculars() { return }
  if @her.pose.has_binoculars_up() { @her.lower_binoculars() } else { @her.raise_binoculars() }
}

pub fn Outing.can_do(self, chore: Chore, screen: Screen) -> Bool {
  spec can_work = @is_nest_found and is_at_work(@plan, @her.pose, screen)
  claim result
    == (@her.pose.optics == :eyes and match chore {
      :puff => can_work and @haul.can_puff()
      :cut => can_work and @haul.can_cut()
      :leave_wax => @haul.can_leave_wax() and @her.pose.place.distance_to(@plan.nest.tree) <= 15.0
    })

  @is_nest_found and not @her.pose.has_binoculars_up() and match chore {
    :puff => @haul.can_puff() and is_in_position(@plan, @her.pose, screen)
    :cut => @haul.can_cut() and is_in_position(@plan, @her.pose, screen)
    :leave_wax =>
      @haul.can_leave_wax() and @her.pose.place.distance_to(@plan.nest.tree) <= wax_range
  }
}

pub fn Outing.do(edit self, chore: Chore, screen: Screen) {
  // A chore does nothing just when `can_do` says so, and never touches anything but the harvest.
  claim identical(@haul, old @haul) == not old @can_do(chore, screen)
  claim identical(self, Outing { ..old self, haul: @haul })
  claim if old @can_do(chore, screen) {
    match chore {
      :puff => harvest.puffs_smoke(old @haul, @haul)
      :cut => harvest.begins_cut(old @haul, @haul)
      :leave_wax => harvest.leaves_wax(old @haul, @haul, @her.pose.place)
    }
  }

  if not @can_do(chore, screen) { return }
  match chore {
    :puff => @haul.puff()
    :cut => @haul.begin_cut()
    :leave_wax => @haul.leave_wax(@her.pose.place)
  }
}

pub fn is_in_position(plan: Quest, her: Pose, screen: Screen) -> Bool {
  claim result == is_at_work(plan, her, screen)

  (tree, lens) = (plan.nest.tree, screen.camera(her))
  her.place.distance_to(tree) <= work_range
    and lens.shows(tree, lens.pixel(tree, height: woodland.nest_height))
}

// Whether she's within 5 meters of the bird's own tree, with its nest's middle in the picture.
spec fn is_at_work(plan: Quest, her: Pose, screen: Screen) -> Bool {
  opaque

  tree = plan.nest.tree
  middle = screen.camera(her).pixel(tree, height: woodland.nest_height)
  her.place.distance_to(tree) <= 5.0 and camera.is_in_picture(screen, her, tree, middle)
}

// A honeyguide chatters all the way, and falls silent at the nest.
pub fn Outing.is_bird_calling(self) -> Bool { not @is_nest_found and not @guide.is_at_nest(@plan) }

// Whether a path ends at a place, or within 75 centimeters of it.
spec fn leads_to(path: [Vector], place: Vector) -> Bool {
  path.last() is some(last) and (identical(last, place) or last.distance_to(place) < 0.75)
}

// Whether a path has kept all its points, and gained none but this place.
spec fn traces(before: [Vector], after: [Vector], place: Vector) -> Bool {
  identical(after, before) or identical(after, before + [place])
}

fn extend_path(edit path: List<Vector>, place: Vector) {
  claim traces(old path, path, place) and leads_to(path, place)

  if path.last() is some(last) and last.distance_to(place) < path_spacing { return }
  path.push(place)
}
