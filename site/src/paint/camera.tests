test "a wide canvas has the park in its middle" {
  camera = Camera { width: 1000.0, height: 360.0 }
  expect camera.to_screen(point(440.0, -280.0)) == point(720.0, 40.0)
  expect camera.to_park(point(720.0, 40.0)) == point(440.0, -280.0)
}

test "a tall canvas stands the park on end" {
  camera = Camera { width: 360.0, height: 600.0 }
  expect camera.to_screen(point(440.0, -280.0)) == point(40.0, 520.0)
  expect camera.to_park(point(40.0, 520.0)) == point(440.0, -280.0)
}

test "the smallest lettering is at least ten of the page's pixels high, however small the park" {
  (width, height, density) = each((520.0, 342.0, 1.0), (640.0, 800.0, 2.0), (300.0, 200.0, 1.0))
  camera = Camera { width, height, density }
  expect 10.0 <= camera.legible(10.5) * camera.upright_zoom() / density < 10.5
  expect Camera { width: 2080.0, height: 1440.0 }.legible(10.5) == 10.5
}
