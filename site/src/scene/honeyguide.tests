import ../rules/stage { facing_north }

type Pixels = Int where 320 <= it <= 8000

test "the badge keeps off the clear area, and its middle is below the buttons" (
  width: Pixels,
  height: Pixels,
) {
  lens = Camera(facing_north(0.0, 0.0), F64(width), F64(height))
  clear = lens.clear_area()
  for side in [-1.0, 1.0] {
    middle = badge_middle(lens, side)
    gap = max(max(clear.left - middle.x, middle.x - clear.right), clear.top - middle.y)
    expect gap > badge_radius - 0.01 and middle.y > 60.0
  }
}

// In woodland 37, her way to the nest passes right under the bird.
test "the bird fades only where it would hide the combs that she's working on" {
  (trip, wanted) = each(
    (stage.at_the_nest(number: 37), faintest),
    (stage.at_the_find(number: 37), 1.0),
    (stage.at_the_nest(number: 4242), 1.0),
  )
  expect opacity(stage.desktop.camera(trip.her.pose), trip) == wanted
}
