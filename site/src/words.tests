test "a bearing is named for the nearest point of the compass" {
  names = [0.0, 0.5, 1.6, 3.2, 4.7, 6.2, -0.8].map(bearing => compass_point(bearing))
  expect names.join(" ") == "north northeast east south west north northwest"
}
