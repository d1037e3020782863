import ./rules/growth
import ./rules/harvest { NestSize }
import ./rules/outing { Chore, move_her }
import ./rules/stage { desktop, facing_north, following, phone, spot }
import ./rules/walker { Intent }
import ./rules/wildlife { Animal }

test "a bearing is named for the nearest point of the compass" {
  names = [0.0, 0.5, 1.6, 3.2, 4.7, 6.2, -0.8].map(bearing => compass_point(bearing))
  expect names.join(" ") == "north northeast east south west north northwest"
}

test "directions are given from where she stands" {
  expect [0.1, -0.4, 1.5, -3.0].map(turn => direction(turn)).join("; ")
    == "ahead; ahead, to the left; to your right; behind you"
}

test "a sighting says when it was, and how far off and which way the animal stood" {
  zebra = Animal { species: :zebra, home: spot(-20.0, 0.0) }
  sighting = Sighting {
    animal: zebra,
    pose: facing_north(0.0, 0.0),
    screen: phone,
    bird: spot(0.0, 9.0),
    seconds: 65.9,
  }

  expect circumstances(sighting) == "At 1:05, 20 m west"

  var magnified = copy sighting
  magnified.pose.optics = :binoculars
  expect circumstances(magnified) == "At 1:05, 20 m west, through binoculars"
}

test "the story of a good outing goes by the ford to the short hops" {
  var trip = Outing(growth.grow(15)), told = List<Text>()
  while not trip.is_nest_found {
    if told.last() != story(trip, phone) { told.push(story(trip, phone)) }
    trip.advance(following(trip), phone, 0.05)
  }

  expect told == [
    "Walk toward the bird, and it will lead you on.",
    "It flits ahead, and looks back to see that you’re coming.",
    "There’s a river to cross, and the bird knows a ford.",
    "It flits ahead, and looks back to see that you’re coming.",
    "Its hops are getting shorter. The nest must be near.",
    "The bird has fallen silent. Walk up to the baobab.",
  ]
}

fn caption(trip: Outing) -> Text { "{news(trip)} {advice(trip, desktop)}".trim() }

test "the caption says what to do about a nest that's out of the picture, or a calm that won't last" {
  var trip = stage.at_the_nest()
  for _ in 0..3 { trip.do(:puff, desktop) }
  stage.stand(edit trip, 5.0)
  expect caption(trip) == "Cut a comb."
  stage.stand(edit trip, 0.05)
  expect caption(trip) == "The smoke is spent. Sketch the map."
  trip.do(:cut, desktop)
  expect caption(trip) == "The calm won’t last. Back away!"
  var fresh = stage.at_the_nest()
  for _ in 0..16 { fresh.advance(Intent { turn: 1.0 }, desktop, 0.05) }
  expect caption(fresh) == "You found the bees! Face the nest."
}

test "the caption follows the bird down to the wax and up again" {
  var trip = stage.with_two_combs(), told = List<Text>()
  stage.stand(edit trip, 3.0)
  trip.do(:leave_wax, desktop)
  for (walk, seconds) in [(-1.0, 4), (0.0, 1), (1.0, 2), (-1.0, 4), (0.0, 8)] {
    for _ in 0..20 * seconds {
      if told.last() != caption(trip) { told.push(caption(trip)) }
      trip.advance(Intent { walk }, desktop, 0.05)
    }
  }

  expect told == [
    "Move 6 to 9 m away from the comb.",
    "Here it comes. Face the comb, and wait.",
    "It’s eating. Keep more than 3 m away.",
    "It took fright. Move 6 to 9 m away from the comb.",
    "Move 6 to 9 m away from the comb.",
    "Here it comes. Face the comb, and wait.",
    "It’s eating. Keep more than 3 m away.",
    "All eaten! Walk up to the tree.",
    "Walk up to the tree.",
  ]
}

// The comb is 4.8 m from the tree's middle, so from 8.5 m the other way it's behind the trunk.
test "the caption says why the bird isn't coming down to the wax" {
  (meters, wanted) = each(
    (9.1, "Come back to within 9 m of the comb."),
    (-8.5, "Find a clear way straight to the comb."),
  )
  var trip = stage.with_two_combs(number: 4242)
  trip.do(:leave_wax, desktop)
  (wax, tree) = (trip.her.pose.place, trip.plan.nest.tree)
  expect wax.distance_to(tree).is_near(4.8, 0.05)
  move_her(edit trip, wax.toward(tree, -meters / wax.distance_to(tree)))
  stage.stand(edit trip, 3.0)
  expect trip.guide.is_at_nest(trip.plan) and caption(trip) == wanted
}

test "the caption has her wait if she's well placed, and the bird has yet to set off" {
  var trip = stage.with_two_combs()
  stage.stand(edit trip, 3.0)
  trip.do(:leave_wax, desktop)
  move_her(edit trip, trip.her.pose.place.toward(trip.plan.nest.tree, -1.5))
  expect caption(trip) == "Wait here for the bird."
}

test "once the nest is empty, the caption has her leave a comb, from near enough to the tree" {
  var trip = stage.at_the_nest(number: 4242, combs: 2)
  trip.do(:puff, desktop)
  for _ in 0..2 {
    trip.do(:cut, desktop)
    stage.stand(edit trip, 3.0)
  }

  tree = trip.plan.nest.tree
  stage.walk_until(edit trip, tree, 14.0)
  expect caption(trip) == "The nest is empty. Leave the bird a comb."
  stage.walk_until(edit trip, tree, 16.0)
  expect caption(trip) == "Go back toward the tree, to leave the bird a comb."
}

test "while the binoculars are up, the caption asks for nothing that she can't do" {
  var trip = stage.with_two_combs()
  stage.stand(edit trip, 3.0)
  trip.toggle_binoculars()
  expect caption(trip) == "Lower the binoculars to walk or work."
  trip.toggle_binoculars()
  trip.do(:leave_wax, desktop)
  wax = trip.her.pose.place
  stage.lure(edit trip, wax)
  trip.toggle_binoculars()
  expect caption(trip) == "It’s eating. Keep more than 3 m away."
}

test "the heading says who got any comb, and one that's left on the ground is nobody's" {
  var trip = stage.with_two_combs()
  expect verdict(Outing(growth.grow(15))) == "The bees can wait"
  expect verdict(stage.at_the_find()) == "You found the bees"
  expect verdict(trip) == "Honey for you, nothing for the bird"

  var left = copy trip
  left.do(:leave_wax, desktop)
  expect verdict(left) == "Honey for you, nothing for the bird"
  stage.feed_bird(edit trip)
  expect verdict(trip) == "Honey for you, wax for the bird"
  trip.do(:leave_wax, desktop)
  expect verdict(trip) == "All of it for the bird"
}

fn warning(trip: Outing, next_nest: NestSize = 4) -> Text? {
  loss = try stakes.loss_by_going(trip, Memory { next_nest, total: 0 })
  last_question(loss).detail
}

test "the last question says what she'd lose, and isn't asked once she has smoked or been stung" {
  var trip = stage.at_the_nest(combs: 6)
  expect warning(trip) == "You haven’t touched the nest, and will leave its 6 combs behind."
  trip.do(each(Chore.puff, Chore.cut), desktop)
  expect warning(trip) is none
}

test "a comb on the ground is said to cost her the next nest only if it would" {
  lost = "The comb on the ground will be lost"
  var trip = stage.with_two_combs()
  var left = copy trip
  left.do(:leave_wax, desktop)
  expect warning(left) == "{lost}, and your next nest will have 3 combs instead of 5."
  expect warning(left, next_nest: 2) == "{lost}, and your next nest will have 2 combs instead of 3."
  stage.feed_bird(edit trip)
  expect warning(trip) is none
  trip.do(:leave_wax, desktop)
  expect warning(trip) == "{lost}."
}

// She dawdles for 10 seconds in every 30, so that the bird doubles back.
test "before the find, the binoculars replace each sentence that tells her to walk, and no other" {
  var told = Set<Text>()
  for number in [12, 15, 20] {
    var trip = Outing(growth.grow(number))
    while not trip.is_nest_found {
      var gazing = copy trip
      gazing.toggle_binoculars()
      sentences = story(trip, phone).split_text(". ").list().map(sentence => {
        if sentence.lower_ascii().contains("walk") {
          Text("Lower the binoculars to walk.")
        } else {
          Text(sentence)
        }
      })

      expect story(gazing, phone) == sentences.join(". ")
      told.add(story(gazing, phone))
      for _ in 0..5 {
        trip.advance(
          if trip.seconds % 30.0 > 20.0 { Intent {} } else { following(trip) },
          phone,
          0.05,
        )
      }
    }
  }

  expect told.has("It has doubled back for you. Lower the binoculars to walk.")
  expect told.has("The bird has fallen silent. Lower the binoculars to walk.")
}
