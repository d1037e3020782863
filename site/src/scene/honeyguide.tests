import ../rules/stage { facing_north }

type Pixels = Int where 320 <= it <= 8000

test "the badge covers nothing that's in view, and its middle is below the buttons" (
  width: Pixels,
  height: Pixels,
) {
  lens = Camera(facing_north(0.0, 0.0), F64(width), F64(height))
  (low, high) = lens.clear_area()
  for side in [-1.0, 1.0] {
    middle = badge_middle(lens, side)
    gap = max(max(low.x - middle.x, middle.x - high.x), low.y - middle.y)
    expect gap > badge_radius - 0.01 and middle.y > 60.0
  }
}
