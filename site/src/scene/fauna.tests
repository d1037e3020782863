// The rules take an animal to cover no more than its reach, when they ask if it hides another.
test "no animal's picture is longer than its reach, or taller than its height" {
  species = each(Species.all)
  for layer in picture_of(species, 1.0) {
    for shape in layer.shapes {
      :outline(path) = shape else continue
      for word in path.split(' ') {
        (x, some(y)) = word.cut(',') else continue
        expect (x.to_float() else panic("not a number")).abs() <= species.reach * 100.0
        expect (y.to_float() else panic("not a number"))
          <= wildlife.height_of(species) * 100.0 + 5.0
      }
    }
  }
}
