// The rules ask `is_wet`, and the picture and the map are drawn from `place_at` and the reach.
test "what's wet is just what lies between the banks that are drawn" (turn: u8, phase: u8) {
  water = River {
    middle: Vector { x: 150.0, y: 150.0 },
    downstream: vector.along(F64(turn)),
    phase: F64(phase),
    fords: [50.0, -100.0],
  }

  inside = water.banks(station => water.water_reach_at(station) * 0.99)
  outside = water.banks(station => water.water_reach_at(station) + 0.01)
  expect not outside.any(place => water.is_wet(place))

  // Each bank has a corner every meter, so five to seven of them are on each six-meter ford.
  expect 20 <= inside.count(place => not water.is_wet(place)) <= 28
}
