// Her work at the bird's nest, and where its combs have gone. Times are whole milliseconds on the
// outing's clock, so that a tie really is one.
import ./vector { Vector }

pub const calm_time = 8000
pub const cut_time = 3000

const puffs_carried = 3
const most_stings = 3

// How many combs a nest has to begin with.
pub type NestSize = Int where smallest_nest <= it <= largest_nest

pub const smallest_nest = 2
pub const largest_nest = 7
pub const first_nest: NestSize = 4

pub type Harvest {
  pub readonly nest_size: NestSize,
  pub readonly in_nest: Size,
  pub readonly in_bag: Size = 0,
  // Where the comb on the ground lies, and where the bird ate each of the others.
  pub readonly wax: Vector? = none,
  pub readonly meals: List<Vector> = [],
  pub readonly now: Int = 0,
  // When each puff and each sting came, and when each cut that gave a comb began.
  pub readonly puffs: List<Int> = [],
  pub readonly stings: List<Int> = [],
  pub readonly whole_cuts: List<Int> = [],
  // When the cut that's under way began.
  pub readonly cut: Int? = none,
}
  // Each comb is in exactly one place.
  claim @in_nest + @in_bag + (if @wax is none { 0 } else { 1 }) + @meals.size == @nest_size
  // Each comb that has left the nest had 3 seconds of cutting to itself, with the bees calm for
  // every moment of them.
  claim @in_nest + @whole_cuts.size == @nest_size
  claim every began in @whole_cuts {
    began + 3000 <= (@cut else @now) and was_calm(@puffs, began, began + 3000)
  }
  claim every i in 1..@whole_cuts.size { @whole_cuts[i - 1] + 3000 <= @whole_cuts[i] }
  // No cut goes on for too long, among angry bees, in an empty nest or after her third sting.
  claim if @cut is some(began) {
    began <= @now < began + 3000
      and was_calm(@puffs, began, @now)
      and @is_calm()
      and @in_nest > 0
      and @stings.size < 3
  }
  claim @puffs.size <= 3 and @stings.size <= 3
  claim every puff in @puffs { puff <= @now }

// Whether every moment from the first to the last came within 8 seconds after some puff.
spec fn was_calm(puffs: [Int], first: Int, last: Int) -> Bool {
  every moment in first..last + 1 {
    any puff in puffs { puff <= moment <= puff + 8000 }
  }
}

pub fn Harvest.new(nest_size: NestSize) -> Harvest {
  claim result.nest_size == nest_size and result.is_untouched()

  Harvest { nest_size, in_nest: nest_size }
}

pub fn Harvest.is_untouched(self) -> Bool {
  @in_nest == @nest_size and @puffs.is_empty() and @stings.is_empty() and @cut is none
}

pub fn Harvest.puffs_left(self) -> Int { puffs_carried - @puffs.size }

// The bees are still calm at the very last moment, which gives her every tie.
pub fn Harvest.is_calm_at(self, moment: Int) -> Bool {
  claim result == (@puffs.last() is some(puff) and moment <= puff + 8000)

  @puffs.last() is some(puff) and moment <= puff + calm_time
}

pub fn Harvest.is_calm(self) -> Bool { @is_calm_at(@now) }

// How much longer they'll be calm.
pub fn Harvest.calm_left(self) -> Int {
  puff = @puffs.last() else return 0
  max(puff + calm_time - @now, 0)
}

pub fn Harvest.is_too_sore(self) -> Bool { @stings.size >= most_stings }

pub fn Harvest.can_puff(self) -> Bool {
  claim result == (@puffs.size < 3 and @stings.size < 3)

  @puffs_left() > 0 and not @is_too_sore()
}

pub fn Harvest.can_cut(self) -> Bool {
  claim result == (@cut is none and @in_nest > 0 and @stings.size < 3)

  @cut is none and @in_nest > 0 and not @is_too_sore()
}

pub fn Harvest.puff(edit self) {
  proved require @can_puff()
  claim puffs_smoke(old self, self)

  @puffs.push(@now)
}

pub spec fn puffs_smoke(before: Harvest, after: Harvest) -> Bool {
  after.puffs == before.puffs + [before.now]
    and identical(after, Harvest { ..before, puffs: after.puffs })
}

pub fn Harvest.begin_cut(edit self) {
  proved require @can_cut()
  claim begins_cut(old self, self)

  if @is_calm() { @cut = @now } else { @stings.push(@now) }
}

// Without smoke, she's stung at once.
pub spec fn begins_cut(before: Harvest, after: Harvest) -> Bool {
  if before.is_calm() {
    after.cut == before.now and identical(after, Harvest { ..before, cut: after.cut })
  } else {
    after.stings == before.stings + [before.now]
      and identical(after, Harvest { ..before, stings: after.stings })
  }
}

pub fn Harvest.can_leave_wax(self) -> Bool {
  claim result == (@in_bag > 0 and @wax is none)

  @in_bag > 0 and @wax is none
}

pub fn Harvest.leave_wax(edit self, place: Vector) {
  proved require @can_leave_wax()
  claim leaves_wax(old self, self, place)

  @in_bag -= 1
  @wax = place
}

pub spec fn leaves_wax(before: Harvest, after: Harvest, place: Vector) -> Bool {
  after.in_bag == before.in_bag - 1
    and identical(after, Harvest { ..before, in_bag: after.in_bag, wax: place })
}

pub fn Harvest.feed_bird(edit self) {
  if @wax.take() is some(place) { @meals.push(place) }
}

pub fn Harvest.advance_to(edit self, now: Int, is_in_position: Bool) {
  require now >= @now
  claim works_on(old self, self, now, is_in_position)

  if @cut is some(began) {
    end = began + cut_time
    if not is_in_position {
      @cut = none
    } else if not @is_calm_at(min(now, end)) {
      @cut = none
      @stings.push(now)
    } else if now >= end {
      @cut = none
      @whole_cuts.push(began)
      @in_nest -= 1
      @in_bag += 1
    }
  }

  @now = now
}

// What time does to a cut. It ends in a comb or a sting, whichever is due first, and in neither if
// she's out of position.
pub spec fn works_on(before: Harvest, after: Harvest, now: Int, is_in_position: Bool) -> Bool {
  (combs, stings) = (after.in_bag - before.in_bag, after.stings.size - before.stings.size)
  is_right = if is_in_position and before.cut is some(began) and before.puffs.last() is some(puff) {
    if began + 3000 <= min(now, puff + 8000) {
      after.cut is none and combs == 1 and stings == 0
    } else if now > puff + 8000 {
      after.cut is none and combs == 0 and stings == 1
    } else {
      after.cut == began and combs == 0 and stings == 0
    }
  } else {
    after.cut is none and combs == 0 and stings == 0
  }

  is_right
    and after.now == now
    and after.puffs == before.puffs
    and after.in_nest == before.in_nest - combs
    and after.nest_size == before.nest_size
}
