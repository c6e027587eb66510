test "a fish is urged along a stream and away from a crowd, until the water settles" {
  var wake = Wake()
  (at, east) = (vec2(50, 50), vec2(1, 0))
  for _ in 0..10 {
    wake.stir(at + east * 2, east)
    wake.stir(at + vec2(0, 3), east)
  }

  expect wake.urge(at, east).x > 0.5 and wake.urge(at, east).y < -0.1
  for _ in 0..30 { wake.fade() }
  expect wake.urge(at, east).length() < 0.01
}
