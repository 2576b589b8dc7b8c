import ./arrows { Arrow, arrows_in }
import ./grounds { point }
import ./samples { park_of }

test "a dog runs straight at its target, at its own speed" {
  var park = park_of([(:biscuit, :noodle, -300.0, -250.0), (:noodle, :biscuit, -396.0, -122.0)])
  park.advance(0.1)

  // They're 160 apart, along the long side of a 3-4-5 triangle, and run 12.4 and 11.4.
  expect distance(park.body(:biscuit).spot, point(-307.44, -240.08)) < 0.001
  expect distance(park.body(:noodle).spot, point(-389.16, -131.12)) < 0.001
}

test "a dog passes over a best friend who is behind a bush, and its arrow says so" {
  park = park_of([
    (:biscuit, :noodle, -300.0, 0.0),
    (:noodle, :pepper, -50.0, 0.0),
    (:pepper, :biscuit, -300.0, 200.0),
  ])
  (biscuit, noodle, pepper) = (point(-300.0, 0.0), point(-50.0, 0.0), point(-300.0, 200.0))
  expect arrows_in(park) == [
    Arrow { dog: :biscuit, target: :dog(:pepper), from: biscuit, to: pepper },
    Arrow { dog: :noodle, target: :dog(:pepper), from: noodle, to: pepper },
    Arrow { dog: :pepper, target: :dog(:biscuit), from: pepper, to: biscuit },
  ]
}

test "a dog leaves its tail when a friend comes into view, and keeps after one who hides" {
  var park = park_of([(:biscuit, :noodle, -300.0, 0.0), (:noodle, :biscuit, -50.0, 0.0)])
  park.advance(0.1)
  expect park.pack.target_of(:biscuit) == :tail and park.body(:biscuit).speed == 0.0
  park.body(:noodle).spot = point(-50.0, 200.0)
  park.advance(0.1)
  expect park.pack.target_of(:biscuit) == :dog(:noodle)
  park.body(:noodle).spot = point(-50.0, 0.0)
  park.advance(0.1)
  expect park.pack.target_of(:biscuit) == :dog(:noodle)
}
