test "a number always grows the same woodland, and the next grows another" {
  expect grow(7).wood.obstacles == grow(7).wood.obstacles
  expect grow(7).wood.obstacles != grow(8).wood.obstacles
}

test "a woodland has a fair walk, three nests, and one of each animal with room to roam" {
  grown = grow(each(1..=30))
  expect 2000 < (grown.length_from(grown.start) else 0) < 3200
  expect grown.wood.nests.size == 3 and grown.wood.nests.has(grown.nest)
  expect grown.wood.obstacles.count(obstacle => obstacle.kind == :baobab) == 3
  expect grown.wood.nests.all(nest => nest.perch.place.distance_to(nest.tree) < 5.0)
  perches = grown.wood.perches + grown.wood.nests.map(nest => nest.perch)
  expect perches.all(perch => 1.0 < perch.height <= woodland.headroom - 0.5)
  for species in Species.all {
    expect grown.wood.animals.count(animal => animal.species == species) == 1
  }

  for animal in grown.wood.animals {
    expect animal.home.distance_to(center) < woodland.radius
    for obstacle in grown.wood.obstacles {
      expect obstacle.place.distance_to(animal.home) > obstacle.radius() + animal.patch_radius()
    }
  }
}
