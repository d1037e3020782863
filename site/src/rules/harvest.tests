import ./growth
import ./outing { Chore, Outing, set_down }
import ./stage { at_the_find, at_the_nest, desktop, expect_nothing_to_do, stand, walk_until }
import ./vector { Pose }
import ./walker { Intent, Walker }

// Does each chore at its second, and says when each comb and each sting came.
fn play(edit trip: Outing, script: [(F64, Chore)], seconds: F64, rate: F64 = 100.0) -> Text {
  var story = List<Text>()
  for frame in 0..(seconds * rate).to_int_clamped() {
    (combs, stings, time) = (trip.haul.in_bag, trip.haul.stings.size, F64(frame) / rate)
    if frame > 0 { trip.advance(Intent {}, desktop, 1.0 / rate) }
    for (due, chore) in script {
      if (due * rate).round() == F64(frame) { trip.do(chore, desktop) }
    }

    if trip.haul.in_bag > combs { story.push("comb at {time.to_fixed(1)}") }
    if trip.haul.stings.size > stings { story.push("sting at {time.to_fixed(1)}") }
  }

  story.join(", ")
}

fn tally(haul: Harvest) -> Text {
  "nest {haul.in_nest}, bag {haul.in_bag}, puffs {haul.puffs_left()}, stings {haul.stings.size}"
}

test "at the find she's too far off to do anything" {
  trip = at_the_find()
  expect 8.0 < trip.her.pose.place.distance_to(trip.plan.nest.tree) < 8.5
  expect_nothing_to_do(trip)
}

test "she can't work at another nest, before or after she has found the bird's" {
  var trip = each(Outing(growth.grow(4242)), at_the_find())
  other = trip.plan.wood.nests[each(1, 2)]
  place = other.tree.toward(other.perch.place, 4.8 / other.tree.distance_to(other.perch.place))
  set_down(edit trip, Walker { pose: Pose { place, heading: (other.tree - place).bearing() } })
  stand(edit trip, 1.0)
  expect trip.sees_bees_at(other, desktop)
  expect_nothing_to_do(trip)
}

test "one puff is good for two cuts, and the third ends in a sting" {
  var trip = at_the_nest()
  expect tally(trip.haul) == "nest 4, bag 0, puffs 3, stings 0"
  expect play(edit trip, [(0.0, :puff), (0.2, :cut), (1.0, :cut), (3.5, :cut), (7.0, :cut)], 12.0)
    == "comb at 3.2, comb at 6.5, sting at 8.0"
  expect tally(trip.haul) == "nest 2, bag 2, puffs 2, stings 1"
}

test "calm runs from the latest puff, and backing away from a cut is harmless" {
  var trip = at_the_nest()
  expect play(edit trip, [(0.0, :puff), (5.0, :puff), (7.0, :cut), (11.0, :cut)], 15.0)
    == "comb at 10.0, sting at 13.0"
  trip.do(:puff, desktop)
  trip.do(:cut, desktop)
  expect trip.haul.cut is not none
  tree = trip.plan.nest.tree
  walk_until(edit trip, tree, 7.0)
  stand(edit trip, 10.0)
  expect tally(trip.haul) == "nest 3, bag 1, puffs 0, stings 1"
}

test "turning away abandons a cut, and turning back doesn't take it up again" {
  var trip = at_the_nest()
  trip.do(:puff, desktop)
  trip.do(:cut, desktop)
  for turn in [1.0, -1.0] {
    for _ in 0..16 { trip.advance(Intent { turn }, desktop, 0.05) }
  }

  stand(edit trip, 10.0)
  expect trip.can_do(:cut, desktop) and tally(trip.haul) == "nest 4, bag 0, puffs 2, stings 0"
}

test "without smoke each cut stings at once, and three stings end her work" {
  var trip = at_the_nest()
  expect play(edit trip, [(0.0, :cut), (1.0, :cut), (2.0, :cut)], 6.0)
    == "sting at 0.0, sting at 1.0, sting at 2.0"
  expect_nothing_to_do(trip)
}

test "a tie goes to her at any frame rate, and one frame later it doesn't" {
  (start, rate) = (at_the_nest(), each(20.0, 60.0, 144.0))
  late = 1.0 / rate
  (script, combs, stings) = each(
    ([(0.0, Chore.puff), (5.0, Chore.cut), (20.0, Chore.puff)], 1, 0),
    ([(0.0, Chore.puff), (5.0 + late, Chore.cut), (20.0, Chore.puff)], 0, 1),
    ([(0.0, Chore.puff), (7.0, Chore.cut), (8.0, Chore.puff)], 1, 0),
    ([(0.0, Chore.puff), (7.0, Chore.cut), (8.0 + late, Chore.puff)], 0, 1),
  )
  var trip = copy start
  _ = play(edit trip, script, 11.0, rate: rate)
  expect (trip.haul.in_bag, trip.haul.stings.size) == (combs, stings)
}

test "three puffs are enough for the largest nest" {
  var trip = at_the_nest(combs: 7)
  puffs = [(0.0, Chore.puff), (7.5, Chore.puff), (15.0, Chore.puff)]
  cuts = List.filled_by(7, i => (0.1 + 3.1 * F64(i), Chore.cut))
  expect play(edit trip, puffs + cuts, 21.8).ends_with("comb at 18.6, comb at 21.7")
  expect tally(trip.haul) == "nest 0, bag 7, puffs 0, stings 0" and trip.haul.is_calm()
  expect not trip.can_do(:cut, desktop)
}

type Move = puff | cut | step_out | wait(tenths: u8)

// The model looks at every tenth of a second, and counts down. The harvest takes a wait in one go.
test "any run of puffs, cuts and waits goes as it does in a slow model" (
  size: NestSize,
  moves: List<Move>,
) {
  var haul = Harvest(size), nest: Int = size, puffs = 3, stings = 0, calm = -1, cutting = 0
  for move in moves {
    match move {
      :puff => {
        if haul.can_puff() { haul.puff() }
        if puffs > 0 and stings < 3 { (puffs, calm) = (puffs - 1, 80) }
      }
      :cut => {
        if haul.can_cut() { haul.begin_cut() }
        if cutting == 0 and nest > 0 and stings < 3 {
          if calm >= 0 { cutting = 30 } else { stings += 1 }
        }
      }
      :step_out => {
        haul.advance_to(haul.now, false)
        cutting = 0
      }
      :wait(tenths) => {
        haul.advance_to(haul.now + 100 * Int(tenths % 64), true)
        for _ in 0..tenths % 64 {
          calm -= 1
          if cutting == 0 { continue }
          if calm < 0 { (cutting, stings) = (0, stings + 1) } else { cutting -= 1 }
          if calm >= 0 and cutting == 0 { nest -= 1 }
        }
      }
    }

    expect tally(haul) == "nest {nest}, bag {size - nest}, puffs {puffs}, stings {stings}"
  }
}
