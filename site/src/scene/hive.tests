// The trunk's picture is at least 1.78 m to each side of its middle, from the ground up to 5.4 m.
test "smoke stays within the trunk's outline, and is there for as long as the bees are calm" {
  for age in 0..8000 by 20 {
    expect billows(age).any(billow => billow.opacity > 0.0)
    for billow in billows(age) {
      expect billow.middle.x.abs() + billow.radius < 1.78
      expect billow.radius < nest_height + billow.middle.y < 5.4 - billow.radius
    }
  }

  expect billows(8000).is_empty()
}
