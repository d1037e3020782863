// The honeyguide, which leads, waits, and comes back for her.
import math { pi }
import ./camera { Screen }
import ./perching { is_fair }
import ./quest { Quest }
import ./sight
import ./vector { Pose, Vector }
import ./woodland { Perch }

const flying_speed = 9.0

// She has fallen behind if she's this many meters off, if she hasn't seen the bird for this many
// seconds, or if she has come no closer for this many.
const too_far = 32.0
const too_long_unseen = 4.0
const too_long_stalled = 8.0

// When it doubles back, it perches within this many meters of her.
const return_reach = 9.0

// It comes down to the wax while she's between these many meters from it.
pub const nearest_wait = 6.0
pub const furthest_wait = 9.0

// It takes this many milliseconds to eat a comb, unless she comes within this many meters.
const meal_time = 4000
const fright_distance = 3.0

// Once it has been down to the wax, it's only ever feeding or resting.
pub type Errand = leading | doubling_back | feeding | resting

// A perch that the bird has picked, and where she stood when it did.
pub data Pick { perch: Perch, seen_from: Vector }

// Whether it was picked only because she was too close to see the nest's branch.
fn Pick.is_stopgap(self, plan: Quest) -> Bool { perching.is_under_branch(plan, @seen_from) }

// Whether a bird on this perch may wait there for her, if it's near enough.
fn Pick.still_serves(self, plan: Quest, her: Vector) -> Bool {
  if @is_stopgap(plan) and perching.is_under_branch(plan, her) {
    perching.can_follow(plan, her, @perch)
  } else {
    perching.can_lead(plan, her, @perch)
  }
}

// What the bird has noticed about her since it landed.
data Watch {
  unseen: F64 = 0.0,
  stalled: F64 = 0.0,
  closest: F64 = too_far,
  is_called: Bool = false,
}

pub type Bird {
  pub readonly pick: Pick,
  pub readonly takeoff: Perch,
  // The share of the flight from `takeoff` that's over.
  pub readonly flown: F64 = 1.0,
  pub readonly errand: Errand = :leading,
  pub readonly times_doubled_back: Int = 0,
  watch: Watch = Watch {},
}

// The bird begins on a perch close to her.
pub fn Bird.new(plan: Quest) -> Bird? {
  claim if result is some(made) {
    made.is_honest(plan) and identical(made.pick.seen_from, plan.start)
  }

  perch = try perching.choose(plan, plan.start, return_reach)
  Bird { pick: Pick { perch, seen_from: plan.start }, takeoff: perch }
}

pub spec fn Bird.is_honest(self, plan: Quest) -> Bool {
  is_fair(plan, @pick.seen_from, @pick.perch)
}

pub fn Bird.is_perched(self) -> Bool { @flown >= 1.0 }

pub fn Bird.is_at_nest(self, plan: Quest) -> Bool {
  @is_perched() and @pick.perch == plan.nest.perch
}

// A flight bows a little to the right, so the way out and the way back are different lines.
pub fn Bird.place(self) -> Vector {
  // It lands on the perch that it picked.
  claim if @is_perched() { identical(result, @pick.perch.place) }

  if @is_perched() { return @pick.perch.place }
  course = @pick.perch.place - @takeoff.place
  @takeoff.place + course * @flown + course.turned_right() * (0.1 * (pi * @flown).sin())
}

// A honeyguide flies in bounds, as a woodpecker does.
pub fn Bird.height(self) -> F64 {
  claim if @is_perched() { identical(result, @pick.perch.height) }

  if @is_perched() { return @pick.perch.height }
  level = @takeoff.height + (@pick.perch.height - @takeoff.height) * @flown
  level + (pi * @flown).sin() * (0.6 + 0.3 * (@flown * @flight_length() * 1.1).sin())
}

fn Bird.flight_length(self) -> F64 { @takeoff.place.distance_to(@pick.perch.place) }

// Taking off and landing add a little to the time of any flight.
pub fn Bird.fly(edit self, seconds: F64) {
  claim flies_on(old self, self, seconds)

  @flown = min(@flown + seconds / (0.4 + @flight_length() / flying_speed), 1.0)
}

// Whether it has kept its course, and has landed or flown at least a tenth of the way for each
// second. That pace is only promised for flights of up to 80 meters, and steps of a sensible
// length.
pub spec fn flies_on(before: Bird, after: Bird, seconds: F64) -> Bool {
  is_usual = before.flight_length() <= 80.0 and before.flown >= 0.0 and 0.0001 <= seconds <= 1.0
  identical(after, Bird { ..before, flown: after.flown })
    and (not is_usual or after.is_perched() or after.flown >= before.flown + seconds / 10.0)
}

// It answers a call by coming back, as soon as it has landed.
pub fn Bird.hear_call(edit self) { @watch.is_called = true }

pub spec fn hears_call(before: Bird, after: Bird) -> Bool {
  identical(after, Bird { ..before, watch: Watch { ..before.watch, is_called: true } })
}

// All that a perched bird does next is decided here. `wax` is the comb on the ground, if any.
pub fn Bird.decide(
  edit self,
  plan: Quest,
  her: Pose,
  screen: Screen,
  seconds: F64,
  wax: Vector?,
  is_nest_found: Bool,
) {
  proved require @is_perched()
  claim identical(@pick, old @pick) or (identical(@pick.seen_from, her.place) and @is_honest(plan))

  // It feeds only while there's wax, and sets off for it only when it's invited.
  claim if @errand == :feeding {
    wax is some(comb)
      and (identical(self, old self)
        or (is_invited(plan, her.place, comb) and comes_down(her.place, comb, old self, self)))
  }

  if @errand == :feeding {
    // The wax goes only by being eaten.
    if wax is none or @is_frightened(her.place) { @rest(plan, her.place) }
  } else if wax is some(comb) and would_come_down(plan, her.place, comb) {
    @come_down(plan, her.place, comb)
  } else if @errand == :resting {
    @rest(plan, her.place)
  } else if not is_nest_found {
    @lead_or_double_back(plan, her, screen, seconds)
  } else if @pick.perch != plan.nest.perch {
    @lead(plan, her.place)
  }
}

// What the bird does about her in one step of the outing. `is_nest_found` is as the step began.
pub spec fn guides(
  plan: Quest,
  her: Pose,
  screen: Screen,
  seconds: F64,
  is_nest_found: Bool,
  before: Bird,
  after: Bird,
) -> Bool {
  // A new perch is picked for where she really is.
  is_picked_for_her =
    identical(after.pick, before.pick) or identical(after.pick.seen_from, her.place)

  // Until she has found the bees, a perched bird doubles back if she has fallen behind. From then
  // on it never does, wax or no wax, and so never trails her away from the nest.
  doubles_back_rightly = if is_nest_found {
    not has_come_back(before, after)
      and (after.errand is :feeding | :resting or keeps_on(plan, before, after))
  } else {
    after.errand is :leading | :doubling_back
      and if before.is_perched() { looks_after(her, screen, plan, seconds, before, after) }
  }

  // It goes back to the nest's branch once she has stepped out from under it, bees or no bees. Only
  // the wax comes first.
  returns_to_branch = if before.is_perched()
      and is_due_back(plan, her.place, before.pick)
      and after.errand != :feeding {
    after.pick.perch == plan.nest.perch or identical(after.pick.perch, plan.nest.perch)
  }

  // From its first flight to the wax, it never leads again.
  stays_retired = if before.errand is :feeding | :resting { after.errand is :feeding | :resting }

  is_picked_for_her and doubles_back_rightly and returns_to_branch and stays_retired
}

// Until she has found the bees, it watches her as it leads, and comes back if she falls behind.
fn Bird.lead_or_double_back(edit self, plan: Quest, her: Pose, screen: Screen, seconds: F64) {
  // Any new perch is picked for where she is at this moment.
  claim identical(@pick, old @pick) or (identical(@pick.seen_from, her.place) and @is_honest(plan))

  // It never changes its mind in the air, and each flight starts from the perch that it last
  // picked.
  claim if not old @is_perched() { identical(self, old self) }
  claim stays_put(old self, self) or takes_off(old self, self)

  // It's never this that sends it to the wax.
  claim @errand == old @errand or @errand is :leading | :doubling_back

  // It doubles back if she has fallen behind, and only then.
  claim if old @is_perched() { looks_after(her, screen, plan, seconds, old self, self) }

  // While she can see it, it comes back only if she's far off, has stalled or has called.
  claim if is_on_show(plan, her, screen, old @pick.perch) and has_come_back(old self, self) {
    her.place.distance_to(old @pick.perch.place) > 32.0
      or old @watch.stalled + seconds > 8.0
      or old @watch.is_called
  }

  // It never lures her away from the nest, except by up to 9 meters while she's too close to see
  // the nest's branch. And it goes no further than a hop from there allows.
  claim identical(@pick, old @pick)
    or perching.is_progress(plan, her.place, @pick.perch.place)
    or (perching.is_under_branch(plan, her.place)
      and her.place.distance_to(@pick.perch.place) <= 9.0)
  claim identical(@pick, old @pick) or is_within_a_hop(plan, her.place, @pick.perch.place)

  // It goes back to that branch once she could see it there.
  claim if old @is_perched() and is_due_back(plan, her.place, old @pick) {
    takes_off(old self, self) and identical(@pick.perch, plan.nest.perch)
  }

  if not @is_perched() { return }
  distance = her.place.distance_to(@place())
  @watch.note(distance, is_seen_on(@pick.perch, plan, her, screen), seconds)
  @lead(plan, her.place)

  // If it couldn't lead on, she may still need it to come back, however near she is.
  if @is_perched() and (distance > too_far or @watch.is_out_of_patience()) {
    @double_back(plan, her.place)
  }
}

// It goes back to the nest's branch, or hops ahead if she has caught up. This never doubles back.
fn Bird.lead(edit self, plan: Quest, her: Vector) {
  proved require @is_perched()
  claim if old @is_honest(plan) { @is_honest(plan) }
  claim keeps_on(plan, old self, self) and not has_come_back(old self, self)
  claim identical(self, old self)
    or (takes_off(old self, self)
      and @errand == :leading
      and identical(@pick.seen_from, her)
      and @is_honest(plan))
  claim if is_due_back(plan, her, old @pick) {
    takes_off(old self, self) and identical(@pick.perch, plan.nest.perch)
  }

  if @can_return_to_branch(plan, her) {
    return @take_off(Pick { perch: plan.nest.perch, seen_from: her }, :leading)
  }

  has_caught_up = her.distance_to(@place()) < perching.shy_distance
    or not perching.is_progress(plan, her, @place())
  if has_caught_up { @hop_ahead(plan, her) }
}

fn Bird.can_return_to_branch(self, plan: Quest, her: Vector) -> Bool {
  @pick.is_stopgap(plan)
    and her.distance_to(plan.nest.perch.place) <= return_reach
    and perching.can_lead(plan, her, plan.nest.perch)
}

// Whether its perch was picked while she was under the nest's branch, and she's now within 9 meters
// of that branch, and could see it and walk to it.
spec fn is_due_back(plan: Quest, her: Vector, pick: Pick) -> Bool {
  branch = plan.nest.perch
  not sight.fits_if_faced(pick.seen_from.distance_to(branch.place), branch.height)
    and her.distance_to(branch.place) <= 9.0
    and perching.can_lead(plan, her, branch)
}

pub fn would_come_down(plan: Quest, her: Vector, wax: Vector) -> Bool {
  claim result == is_invited(plan, her, wax)

  nearest_wait <= her.distance_to(wax) <= furthest_wait
    and perching.can_follow(plan, her, perching.on_ground(wax))
}

// Whether she's 6 to 9 meters from the wax, and could see a bird on it and walk straight there.
pub spec fn is_invited(plan: Quest, her: Vector, wax: Vector) -> Bool {
  opaque

  6.0 <= her.distance_to(wax) <= 9.0 and perching.can_follow(plan, her, perching.on_ground(wax))
}

fn Bird.come_down(edit self, plan: Quest, her: Vector, wax: Vector) {
  proved require is_invited(plan, her, wax)
  claim @is_honest(plan) and comes_down(her, wax, old self, self)

  @take_off(Pick { perch: perching.on_ground(wax), seen_from: her }, :feeding)
}

pub spec fn comes_down(her: Vector, wax: Vector, before: Bird, after: Bird) -> Bool {
  takes_off(before, after)
    and identical(after.pick, Pick { perch: perching.on_ground(wax), seen_from: her })
    and after.errand == :feeding
    and not has_come_back(before, after)
}

fn Bird.is_frightened(self, her: Vector) -> Bool { her.distance_to(@place()) <= fright_distance }

// Whether it has eaten the wax, this many milliseconds after it last landed.
pub fn Bird.has_eaten(self, her: Vector, since_landing: Int) -> Bool {
  @is_perched() and @errand == :feeding and not @is_frightened(her) and since_landing >= meal_time
}

// A bird that has been fed or frightened has nowhere left to lead her. It gets off the ground, and
// then waits until she could see it on the nest's branch.
fn Bird.rest(edit self, plan: Quest, her: Vector) {
  claim identical(@pick, old @pick) or (identical(@pick.seen_from, her) and @is_honest(plan))
  claim rests(plan, her, old self, self)

  @errand = :resting
  branch = plan.nest.perch
  if @pick.perch == branch { return }
  if her.distance_to(branch.place) <= return_reach and perching.can_follow(plan, her, branch) {
    return @take_off(Pick { perch: branch, seen_from: her }, :resting)
  }

  if @pick.perch.support != :ground { return }
  perch = perching.choose_refuge(plan, her, @pick.perch.place, return_reach) else return
  @take_off(Pick { perch, seen_from: her }, :resting)
}

pub spec fn rests(plan: Quest, her: Vector, before: Bird, after: Bird) -> Bool {
  opaque

  (perch, branch) = (before.pick.perch, plan.nest.perch)
  stays = identical(after, Bird { ..before, errand: :resting })
  is_right = if perch == branch {
    stays
  } else if her.distance_to(branch.place) <= 9.0 and perching.can_follow(plan, her, branch) {
    takes_off(before, after) and identical(after.pick.perch, branch)
  } else if perch.support == :ground
      and perching.choose_refuge(plan, her, perch.place, 9.0) is not none {
    takes_off(before, after) and her.distance_to(after.pick.perch.place) <= 9.0
  } else {
    stays
  }

  is_right and after.errand == :resting and not has_come_back(before, after)
}

fn is_seen_on(perch: Perch, plan: Quest, her: Pose, screen: Screen) -> Bool {
  claim result == is_on_show(plan, her, screen, perch)

  lens = screen.camera(her)
  lens.shows(perch.place, lens.bird_middle(perch.place, perch.height))
    and plan.wood.is_visible(her.place, perch.place)
}

spec fn is_within_a_hop(plan: Quest, her: Vector, perch: Vector) -> Bool {
  remaining = plan.length_from(her) else return true
  her.distance_to(perch) <= F64(perching.longest_hop(remaining)) / 10.0
}

// Whether it has kept its perch, or is leading on to the nest's branch or to one that's nearer.
spec fn keeps_on(plan: Quest, before: Bird, after: Bird) -> Bool {
  perch = after.pick.perch
  is_onward = identical(perch, plan.nest.perch)
    or perching.is_progress(plan, before.pick.perch.place, perch.place)
  identical(after.pick, before.pick) or (after.errand == :leading and is_onward)
}

pub spec fn stays_put(before: Bird, after: Bird) -> Bool {
  identical(after, Bird { ..before, watch: after.watch })
}

pub spec fn takes_off(before: Bird, after: Bird) -> Bool {
  identical(after.takeoff, before.pick.perch)
    and after.flown == 0.0
    and identical(after.watch, Watch {})
}

// The brief's rule for doubling back. Its limits are written out as README.md gives them, so that
// changing a constant can't change the rule unnoticed.
spec fn looks_after(
  her: Pose,
  screen: Screen,
  plan: Quest,
  seconds: F64,
  before: Bird,
  after: Bird,
) -> Bool {
  perch = before.pick.perch.place
  distance = her.place.distance_to(perch)
  is_seen = is_on_show(plan, her, screen, before.pick.perch)
  is_closer = distance < before.watch.closest - 0.5
  watch = Watch {
    unseen: if is_seen { 0.0 } else { before.watch.unseen + seconds },
    stalled: if is_closer { 0.0 } else { before.watch.stalled + seconds },
    closest: if is_closer { distance } else { before.watch.closest },
    is_called: before.watch.is_called,
  }

  if takes_off(before, after) and after.errand == :leading {
    // It only leads on once she has come up to it, has less left to walk than it has, or has
    // stepped out from under the nest's branch.
    distance < 5.0
      or not perching.is_progress(plan, her.place, perch)
      or is_due_back(plan, her.place, before.pick)
  } else if not (distance > 32.0 or watch.unseen > 4.0 or watch.stalled > 8.0 or watch.is_called) {
    stays_put(before, after) and identical(after.watch, watch)
  } else if distance <= 9.0 and before.pick.still_serves(plan, her.place) {
    stays_put(before, after) and is_fair(plan, her.place, before.pick.perch)
  } else {
    comes_back(her.place, before, after) or perching.choose_at_hand(plan, her.place, 9.0) is none
  }
}

// Whether a bird on this perch has its middle in the picture, and isn't hidden.
spec fn is_on_show(plan: Quest, her: Pose, screen: Screen, perch: Perch) -> Bool {
  opaque

  middle = screen.camera(her).bird_middle(perch.place, perch.height)
  camera.is_in_picture(screen, her, perch.place, middle)
    and plan.wood.is_visible(her.place, perch.place)
}

spec fn has_come_back(before: Bird, after: Bird) -> Bool {
  after.times_doubled_back != before.times_doubled_back
}

spec fn comes_back(her: Vector, before: Bird, after: Bird) -> Bool {
  takes_off(before, after)
    and her.distance_to(after.pick.perch.place) <= 9.0
    and after.times_doubled_back == before.times_doubled_back + 1
}

fn Watch.note(edit self, distance: F64, is_seen: Bool, seconds: F64) {
  @unseen = if is_seen { 0.0 } else { @unseen + seconds }
  @stalled += seconds
  if distance < @closest - 0.5 {
    @closest = distance
    @stalled = 0.0
  }
}

fn Watch.is_out_of_patience(self) -> Bool {
  @is_called or @unseen > too_long_unseen or @stalled > too_long_stalled
}

fn Bird.hop_ahead(edit self, plan: Quest, her: Vector) {
  claim identical(@pick, old @pick) or is_within_a_hop(plan, her, @pick.perch.place)

  if perching.is_under_branch(plan, her) { return }
  remaining = plan.length_from(her) else return
  reach = F64(perching.longest_hop(remaining)) / 10.0
  perch = perching.choose(plan, her, reach) else return
  if perch == @pick.perch or not perching.is_progress(plan, @place(), perch.place) { return }

  // A short hop tells her that the nest is near. So where it's only that her view is poor, the bird
  // sits tight for as long as it can, in the hope of a longer one.
  is_cramped = perch != plan.nest.perch and her.distance_to(perch.place) < reach / 2.0
  can_wait = her.distance_to(@place()) > 2.5 and perching.can_lead(plan, her, @pick.perch)
  if not (is_cramped and can_wait) { @take_off(Pick { perch, seen_from: her }, :leading) }
}

fn Bird.double_back(edit self, plan: Quest, her: Vector) {
  claim identical(@pick, old @pick) or is_within_a_hop(plan, her, @pick.perch.place)

  @watch = Watch {}
  is_at_hand = her.distance_to(@place()) <= return_reach and @pick.still_serves(plan, her)
  if is_at_hand { return }
  perch = perching.choose_at_hand(plan, her, return_reach) else return
  @times_doubled_back += 1
  @take_off(Pick { perch, seen_from: her }, :doubling_back)
}

fn Bird.take_off(edit self, take pick: Pick, errand: Errand) {
  @takeoff = @pick.perch
  @pick = pick
  @flown = 0.0
  @errand = errand
  @watch = Watch {}
}
