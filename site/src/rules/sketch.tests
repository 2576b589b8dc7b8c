import ./samples { park_of }

// Two dogs run head on along the top of the lawn, and collide after about three seconds.
fn sketch_after(seconds: Int) -> Sketch {
  var park = park_of([(:biscuit, :noodle, -400.0, -240.0), (:noodle, :biscuit, 400.0, -240.0)])
  var sketch = Sketch()
  for _ in 0..seconds * 50 {
    sketch.record(park)
    park.advance(0.02)
  }

  sketch
}

test "each dog's curve follows where it ran" {
  sketch = sketch_after(2)
  expect sketch.curves.map(curve => (curve.dog, curve.points[0].x))
    == [(:biscuit, -400.0), (:noodle, 400.0)]
  expect sketch.curves.all(curve => curve.points.all(spot => spot.y == -240.0))

  // They have run 248 and 228 units, of which the last few aren't drawn yet.
  expect sketch.latest(:biscuit, 1)[0].x.is_near(-156.0, 4.0)
  expect sketch.latest(:noodle, 1)[0].x.is_near(176.0, 4.0)
  expect sketch.meters_run() == 24
}

test "the pen lifts for a heap, and the earlier curves are kept" {
  expect sketch_after(6).curves == sketch_after(4).curves
  expect sketch_after(8).curves.count(curve => curve.dog == :biscuit) == 2
  expect sketch_after(8).curves.size == 4
  expect sketch_after(8).curves[..2] == sketch_after(5).curves
}
