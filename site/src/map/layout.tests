import ../rambler { heading_for, sightseeing }
import ../rules/growth
import ../rules/stage { bare_woodland, follow_to_nest, phone, quest_north, spot }
import ../rules/walker { Intent }
import ../rules/wildlife { Animal }

// The sheet's width in pixels on a desktop.
const large = 700

test "a walk due north goes up the sheet, and an animal to its east is on the right" {
  zebra = Animal { species: :zebra, home: spot(10.0, 60.0) }
  var trip = Outing(quest_north(bare_woodland(animals: [zebra])))
  expect Layout(trip, large).nest is none
  follow_to_nest(edit trip)
  sheet = Layout(trip, large)

  // The nest is 134 meters from her start, and that fills 680 units.
  expect sheet.frame.scale.is_near(5.07, 0.04) and sheet.frame.bar_meters() == 20.0
  expect sheet.her_path[0].y.is_near(845.0, 0.1) and sheet.perches[0].y.is_near(801.6, 1.0)
  expect (sheet.nest?.y else 0.0).is_near(165.0, 0.1)
  expect sheet.callouts.map(callout => callout.species) == [Species.zebra]
  expect (sheet.callouts[0].seen_at - sheet.her_path[0]).distance_to(Vector { x: 51.0, y: -304.0 })
    < 8.0
}

test "both paths fit on the sheet, and no animal's picture covers another or her path" {
  var trip = Outing(growth.grow(each(1..=30)))
  follow_to_nest(edit trip)
  sheet = Layout(trip, large)
  for point in sheet.her_path
      + sheet.bird_path
      + sheet.callouts.map(callout => callout.picture_at) {
    expect 80.0 < point.x < 920.0 and 140.0 < point.y < 870.0
  }

  for i, callout in sheet.callouts {
    expect sheet.callouts[..i].all(other => other.picture_at.distance_to(callout.picture_at) > 90.0)
    expect sheet.her_path.all(point => point.distance_to(callout.picture_at) > 45.0)
  }
}

test "the paths and the animals are on the sheet after a ramble, or after no steps at all" {
  var trip = Outing(growth.grow(each(1..=8)))
  for step in 0..each(0, 40, 3000) {
    trip.advance(Intent { walk: 1.0, turn: 0.3 * (F64(step) / 90.0).sin() }, phone, 0.05)
  }

  sheet = Layout(trip, large)
  animals = sheet.callouts.flat_map(callout => [callout.seen_at, callout.picture_at])
  for point in sheet.her_path + sheet.bird_path + sheet.perches + animals {
    expect 80.0 < point.x < 920.0 and 140.0 < point.y < 870.0
  }
}

test "the place where she turned back has a label only if it's clear of the start" {
  (seconds, labels) = each((0, "Set out"), (1, "Set out"), (4, "Set out, Turned back"))
  var trip = Outing(growth.grow(15))
  for _ in 0..20 * seconds { trip.advance(Intent { walk: 1.0 }, phone, 0.05) }
  expect Layout(trip, 700).labels.map(label => label.text).join(", ") == labels
}

type Walk = to_the_nest | turning_back | there_and_back

fn outing_in(number: Int, walk: Walk) -> Outing {
  var trip = Outing(growth.grow(number))
  deadline = if walk == :turning_back { F64(5 + number * 3) } else { 200.0 }
  while not trip.is_nest_found and trip.seconds < deadline {
    trip.advance(sightseeing(trip), phone, 0.1)
  }

  if walk == :there_and_back {
    for _ in 0..300 { trip.advance(heading_for(trip, trip.plan.start), phone, 0.1) }
  }

  trip
}

test "at any size, words can be read, and keep off each other, the paths and the animals' spots" {
  set_time_limit(3m)

  // In the last three woodlands, the tenth animal or the nest's label is short of room.
  numbers = List.filled_by(30, i => i + 1) + [78, 143, 354]
  trip = outing_in(each(numbers), each(Walk.all))

  // These run from a desktop to a small phone on its side.
  for shown in [large, 480, 366, 254] { expect_readable(Layout(trip, shown), shown) }
}

test "animals that were noted from far off are on the sheet too, and their words find room" {
  set_time_limit(3m)
  trip = stage.scanning_outing(each(1..=10))
  for shown in [large, 480, 366, 254] { expect_readable(Layout(trip, shown), shown) }
}

fn expect_readable(sheet: Layout, shown: Pixels) {
  sizes = sheet.labels.map(label => label.size) + sheet.callouts.map(callout => callout.size)
  expect sizes.all(size => F64(size * shown) / sheet_width >= 10.0)

  areas = sheet.areas()
  for i, taken in areas {
    expect areas[..i].all(other => other.gap_to(taken) >= 0.0)
    offset = taken.middle - at(500.0, 500.0)
    expect offset.x.abs() + taken.half.x < 476.0 and offset.y.abs() + taken.half.y < 476.0
  }

  // The paths do lead up to the baobab.
  lettered = sheet.labels.map(label => label.area()) + sheet.callouts.map(callout => callout.area())
  for point in sheet.her_path + sheet.bird_path + sheet.callouts.map(callout => callout.seen_at) {
    expect lettered.all(taken => taken.gap_to(Area { middle: point }) > 0.0)
  }
}

test "the animals keep their names where there's room, and else have their numbers" {
  trip = outing_in(15, :to_the_nest)
  names = trip.notes.sightings.map(seen => seen.animal.species.title).join(", ")
  (shown, texts) = each((1000, names), (366, names), (254, "1, 2, 3, 4, 5, 6, 7, 8, 9, 10"))
  expect Layout(trip, shown).callouts.map(callout => callout.text).join(", ") == texts
}

test "each place where the bird fed is marked, and its words find room at any size" {
  set_time_limit(3m)
  var trip = stage.with_two_combs(number: each(1..=20))
  expect Layout(trip, large).meals.is_empty()
  stage.feed_bird(edit trip)
  for shown in [large, 480, 366, 254] {
    sheet = Layout(trip, shown)
    expect sheet.meals == [sheet.perches[sheet.perches.size - 2]]
    expect sheet.labels.map(label => label.text) == ["Set out", "The bees!", "Fed the bird"]
    expect_readable(Layout { ..sheet, meals: [] }, shown)
    mark = Area { middle: sheet.meals[0], half: at(meal_radius, meal_radius) }
    expect sheet.labels.all(label => label.area().gap_to(mark) >= 0.0)
  }
}
