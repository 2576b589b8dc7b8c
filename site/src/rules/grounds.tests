test "a bush hides what's behind it, and nothing that's beside it or before it" {
  here = point(-300.0, 0.0)
  expect not is_in_sight(here, point(-50.0, 0.0))
  expect is_in_sight(here, point(-230.0, 0.0))
  expect is_in_sight(here, point(-400.0, 0.0))
  expect not is_in_sight(point(-300.0, 43.0), point(-50.0, 43.0))
  expect is_in_sight(point(-300.0, 45.0), point(-50.0, 45.0))
}

test "two dogs on one spot see each other, even in a bush" {
  expect is_in_sight(point(165.0, 0.0), point(165.0, 0.0))
}

expect on_lawn(point(900.0, -900.0)) == point(416.0, -256.0)
expect on_lawn(point(10.0, 20.0)) == point(10.0, 20.0)
