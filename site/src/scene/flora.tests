import ../rules/woodland

// The rules judge sight by circles. They only tell the truth about the screen if this holds.
test "below the headroom, no picture is wider than its obstacle's circle" {
  kind = each(Kind.all)
  for layer in picture_of(kind, each(0..variety)) {
    for shape in layer.shapes {
      corners = match shape {
        :polygon(points) | :rounded(points) => points
        :outline(_) => panic("an obstacle has to be made of shapes that can be measured")
      }

      for i, corner in corners {
        for tenth in 0..10 {
          point = corner.toward(corners[(i + 1) % corners.size], F64(tenth) / 10.0)
          expect point.x.abs() <= kind.radius
            or point.y * woodland.smallest_size > woodland.headroom
        }
      }
    }
  }
}
