import ./samples { park_of, run_for }

// A loop of three round the middle of the lawn, with Mochi a long way behind it.
fn spiral() -> Park {
  park_of([
    (:biscuit, :noodle, 0.0, -80.0),
    (:noodle, :pepper, 70.0, 40.0),
    (:pepper, :biscuit, -70.0, 40.0),
    (:mochi, :noodle, 250.0, 230.0),
  ])
}

test "a loop collapses into a heap in its middle, and a dog that's chasing it dives in" {
  var park = spiral()
  run_for(edit park, 1.0)
  expect park.heaps.map(heap => heap.dogs) == [[:biscuit, :noodle, :pepper]]
  expect park.heaps[0].center.length() < 10.0 and park.puddles.size == 1
  expect park.body(:biscuit).mud > 0.0 and park.body(:mochi).mud == 0.0
  run_for(edit park, 2.5)
  expect park.heaps[0].dogs.has(:mochi)
}

test "a heap that's left alone bursts, with the same targets, and forms again" {
  var park = spiral()
  run_for(edit park, 4.7)
  expect park.heaps.is_empty() and park.pack == spiral().pack
  expect park.bodies.all((_, body) => body.spot.length() > 100.0)
  expect park.body(:biscuit).mud.is_near(0.175, 0.005)
  run_for(edit park, 2.5)
  expect park.heaps.size == 1 and park.puddles.size == 2
}

test "luring one dog of the loop unwinds the whole heap" {
  var park = spiral()
  run_for(edit park, 1.0)
  park.pack.redirect(:noodle, :dog(:mochi))
  run_for(edit park, 0.1)
  expect park.heaps.is_empty() and park.bodies.all((dog, _) => park.is_on_feet(dog))
}
