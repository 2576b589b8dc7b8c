test "a wide canvas has the park in its middle" {
  camera = Camera { width: 1000.0, height: 360.0 }
  expect camera.to_screen(point(440.0, -280.0)) == point(720.0, 40.0)
  expect camera.to_park(point(720.0, 40.0)) == point(440.0, -280.0)
}

test "a tall canvas stands the park on end" {
  camera = Camera { width: 360.0, height: 600.0 }
  expect camera.to_screen(point(440.0, -280.0)) == point(40.0, 520.0)
  expect camera.to_park(point(40.0, 520.0)) == point(440.0, -280.0)
}
