import ../rules/stage { facing_north }

type Pixels = Int where 320 <= it <= 8000

test "an animal's name is below the buttons, and above the clear area" (
  width: Pixels,
  height: Pixels,
  top: i16,
) {
  lens = Camera(facing_north(0.0, 0.0), F64(width), F64(height))
  row = label_middle(lens, at(0.0, F64(top))).y
  expect row - label_height / 2.0 > 60.0 and row <= lens.clear_area().top - label_height / 2.0
}
