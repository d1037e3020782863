import ./stage { at_the_nest, desktop, feed_bird, stand, with_two_combs }

fn after(next_nest: NestSize, haul: Harvest) -> (Int, Int) {
  var remembered = Memory { next_nest, total: 20 }
  remembered.count(haul)
  (remembered.next_nest, remembered.total)
}

test "the next nest grows if the bird ate, and shrinks if only she did, within its limits" {
  var trip = with_two_combs()
  expect after(4, trip.haul) == (3, 22) and after(2, trip.haul) == (2, 22)
  feed_bird(edit trip)
  expect after(4, trip.haul) == (5, 21) and after(7, trip.haul) == (7, 21)
  trip.do(:leave_wax, desktop)
  expect after(4, trip.haul) == (5, 20)
}

test "stings count for nothing, and nor does a comb that's left uneaten" {
  var trip = at_the_nest()
  trip.do(:cut, desktop)
  expect after(4, trip.haul) == (4, 20)
  trip.do(:puff, desktop)
  trip.do(:cut, desktop)
  stand(edit trip, 3.0)
  trip.do(:leave_wax, desktop)
  expect trip.haul.wax is not none and after(4, trip.haul) == (4, 20)
}

test "a total that can't get any larger stays as it is" {
  var remembered = Memory { next_nest: 4, total: Int.max_value() }
  remembered.count(with_two_combs().haul)
  expect remembered == Memory { next_nest: 3, total: Int.max_value() }
}
