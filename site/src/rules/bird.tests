import ./stage { bare_woodland, facing_north, quest_north, spot }
import ./woodland { Obstacle }

fn pass_time(edit guide: Bird, plan: Quest, her: Pose, seconds: F64) {
  for _ in 0..(seconds * 10.0).round().to_int_clamped() {
    guide.fly(0.1)
    guide.check_on(plan, her, 0.1)
  }
}

// A bird that has just landed 25 meters north of her, while she stands at `spot(0, 4)`.
fn bird_ahead(plan: Quest) -> Bird {
  var guide = Bird(plan) else panic("it found no first perch")
  pass_time(edit guide, plan, facing_north(0.0, 4.0), 2.9)  // The flight takes 2.7 seconds.
  guide
}

test "it waits while she's a little way off, and flits ahead when she comes near" {
  plan = quest_north(bare_woodland())
  var guide = Bird(plan) else panic("it found no first perch")
  pass_time(edit guide, plan, facing_north(0.0, 0.0), 30.0)
  expect guide.place().distance_to(spot(0.0, 8.55)) < 0.01 and guide.times_doubled_back == 0
  expect bird_ahead(plan).place().distance_to(spot(0.0, 4.0)).is_near(24.7, 0.01)
}

test "it doubles back if she dawdles, looks away, is hidden or strays, and no sooner" {
  plan =
    quest_north(bare_woodland(obstacles: [Obstacle { kind: :thicket, place: spot(6.0, 10.0) }]))
  (her, patience) = each(
    (facing_north(0.0, 4.0), 8.0),
    (Pose { place: spot(0.0, 4.0), heading: 1.0 }, 4.0),
    (facing_north(7.0, 5.0), 4.0),
    (facing_north(0.0, -5.0), 0.3),
  )
  var guide = bird_ahead(plan)
  pass_time(edit guide, plan, her, patience - 0.3)
  expect guide.times_doubled_back == 0
  pass_time(edit guide, plan, her, 0.6)
  expect guide.errand == :doubling_back and not guide.is_perched()
  pass_time(edit guide, plan, her, 30.0)
  expect guide.times_doubled_back == 1 and guide.place().distance_to(her.place) <= 9.0
}

test "it comes back at once when she calls" {
  plan = quest_north(bare_woodland())
  var guide = bird_ahead(plan)
  guide.hear_call()
  pass_time(edit guide, plan, facing_north(0.0, 4.0), 3.0)
  expect guide.place().distance_to(spot(0.0, 12.55)) < 0.01 and guide.times_doubled_back == 1
}

test "if she overtakes it, it goes on ahead and doesn't bring her back" {
  plan = quest_north(bare_woodland())
  var guide = bird_ahead(plan)
  pass_time(edit guide, plan, facing_north(15.0, 50.0), 7.0)
  expect guide.place().y < spot(0.0, 60.0).y and guide.times_doubled_back == 0
}
