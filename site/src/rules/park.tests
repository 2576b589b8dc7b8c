import ./arrows { Arrow, arrows_in }
import ./grounds { point }
import ./samples { park_of }
import ./tools { use_lure }

test "a dog runs straight at its target, at its own speed" {
  var park = park_of([(:biscuit, :noodle, -300.0, -250.0), (:noodle, :biscuit, -396.0, -122.0)])
  park.advance(0.1)

  // They're 160 apart, along the long side of a 3-4-5 triangle, and run 12.4 and 11.4.
  expect distance(park.body(:biscuit).spot, point(-307.44, -240.08)) < 0.001
  expect distance(park.body(:noodle).spot, point(-389.16, -131.12)) < 0.001
}

test "a dog passes over a best friend who is behind a bush, and its arrow says so" {
  park = park_of([
    (:biscuit, :noodle, -300.0, 0.0),
    (:noodle, :pepper, -50.0, 0.0),
    (:pepper, :biscuit, -300.0, 200.0),
  ])
  (biscuit, noodle, pepper) = (point(-300.0, 0.0), point(-50.0, 0.0), point(-300.0, 200.0))
  expect arrows_in(park) == [
    Arrow { dog: :biscuit, target: :dog(:pepper), from: biscuit, to: pepper },
    Arrow { dog: :noodle, target: :dog(:pepper), from: noodle, to: pepper },
    Arrow { dog: :pepper, target: :dog(:biscuit), from: pepper, to: biscuit },
  ]
}

test "only a park's own bushes hide a dog" {
  park = park_of(
    [
      (:biscuit, :noodle, -300.0, 0.0), (:noodle, :pepper, -50.0, 0.0),
      (:pepper, :biscuit, -300.0, 200.0),
    ],
    bushes: [Bush { center: point(-300.0, 100.0), radius: 30.0 }],
  )
  expect park.sight().hidden == [(:biscuit, :pepper), (:pepper, :biscuit)]
  expect park.pack.targets.values() == [:dog(:noodle), :dog(:pepper), :dog(:noodle)]
}

test "a dog leaves its tail when a friend comes into view, and keeps after one who hides" {
  var park = park_of([(:biscuit, :noodle, -300.0, 0.0), (:noodle, :biscuit, -50.0, 0.0)])
  park.advance(0.1)
  expect park.pack.target_of(:biscuit) == :tail and park.body(:biscuit).speed == 0.0
  park.body(:noodle).spot = point(-50.0, 200.0)
  park.advance(0.1)
  expect park.pack.target_of(:biscuit) == :dog(:noodle)
  park.body(:noodle).spot = point(-50.0, 0.0)
  park.advance(0.1)
  expect park.pack.target_of(:biscuit) == :dog(:noodle)
}

test "arrows end at the ball in mid-flight, at the keeper, and at each dog's own owner" {
  var park = park_of([
    (:biscuit, :noodle, -300.0, 0.0), (:noodle, :pepper, 0.0, 0.0), (:pepper, :biscuit, 300.0, 0.0),
  ])
  expect arrows_in(park).all(arrow => arrow.target == :tail and arrow.to == arrow.from)

  expect park.pack.admit_owner(:biscuit, :mill) and park.pack.admit_owner(:pepper, :bell)
  use_lure(edit park, :noodle, :ball(point(100.0, -200.0)))
  park.advance(0.3)
  expect arrows_in(park).map(arrow => arrow.to)
    == [point(230.0, -280.0), point(50.0, -100.0), point(-230.0, 280.0)]

  // The keeper has gone 0.078 radians along the path.
  use_lure(edit park, :noodle, :whistle)
  expect distance(arrows_in(park)[1].to, point(24.16, 21.75)) < 0.01
}
