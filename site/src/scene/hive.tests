import ../rules/optics { Optics }
import ../rules/stage { desktop, spot }
import ../rules/vector { Pose }

// The trunk's picture is at least 1.78 m to each side of its middle, from the ground up to 5.4 m.
test "smoke stays within the trunk's outline, and is there for as long as the bees are calm" {
  for age in 0..8000 by 20 {
    expect billows(age).any(billow => billow.opacity > 0.0)
    for billow in billows(age) {
      expect billow.middle.x.abs() + billow.radius < 1.78
      expect billow.radius < nest_height + billow.middle.y < 5.4 - billow.radius
    }
  }

  expect billows(8000).is_empty()
}

test "a nest fades from sight between 20 and 30 meters, with or without binoculars" {
  lens = desktop.camera(Pose { place: spot(0.0, 0.0), heading: 0.0, optics: each(Optics.all) })
  expect [20.0, 25.0, 30.0, 50.0].map(north => opacity(lens, spot(0.0, north)))
    == [1.0, 0.5, 0.0, 0.0]
}
