import ../rules/stage { facing_north }

type Pixels = Int where 320 <= it <= 8000

test "the badge covers nothing that's in view, and its middle is below the buttons" (
  width: Pixels,
  height: Pixels,
) {
  lens = Camera(facing_north(0.0, 0.0), F64(width), F64(height))
  (low, high) = lens.clear_area()
  for side in [-1.0, 1.0] {
    middle = badge_middle(lens, side)
    gap = max(max(low.x - middle.x, middle.x - high.x), low.y - middle.y)
    expect gap > badge_radius - 0.01 and middle.y > 60.0
  }
}

test "the bird is big enough to follow, and no bigger than the rules allow for" (
  width: Pixels,
  height: Pixels,
) {
  lens = Camera(facing_north(0.0, 0.0), F64(width), F64(height))
  for depth in [0.5, 2.0, 5.0, 9.0, 26.0, 60.0] {
    expect size_at(lens, depth) > 33.0
    expect size_at(lens, depth) / lens.focal * depth < sight.bird_length(depth) + 0.001
  }
}
