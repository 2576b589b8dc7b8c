fn sees(from: Point, to: Point) -> Bool { is_in_sight(from, to, outing_bushes) }

test "a bush hides what's behind it, and nothing that's beside it or before it" {
  here = point(-300.0, 0.0)
  expect not sees(here, point(-50.0, 0.0))
  expect sees(here, point(-230.0, 0.0))
  expect sees(here, point(-400.0, 0.0))
  expect not sees(point(-300.0, 43.0), point(-50.0, 43.0))
  expect sees(point(-300.0, 45.0), point(-50.0, 45.0))
}

test "two dogs on one spot see each other, even in a bush" {
  expect sees(point(165.0, 0.0), point(165.0, 0.0))
}

test "a dog inside a bush is hidden only from those on the far side of the bush's middle" {
  (near_half, far_half, outside) = (point(-164.0, 0.0), point(-166.0, 0.0), point(0.0, 0.0))
  expect sees(outside, near_half) and sees(near_half, outside)
  expect not sees(outside, far_half) and not sees(far_half, outside)
  expect not sees(near_half, far_half)
}

// How far a walk from one spot to the other gets into a bush, found by taking small steps.
fn deepest_in_bush(from: Point, to: Point) -> F64 {
  var deepest = -F64.infinity()
  for step in 0..=400 {
    spot = from.mix(to, F64(step) / 400.0)
    for bush in outing_bushes {
      deepest = max(deepest, bush.radius - distance(spot, bush.center))
    }
  }

  deepest
}

test "all over the lawn, a dog is hidden just when a walk to it would go through a bush" {
  spots = List
    .filled_by(70, i => point(-409.0 + 91.0 * F64(i % 10), -251.0 + 83.0 * F64(i / 10)))
    .filter(spot => deepest_in_bush(spot, spot) < 0.0)
  for from in spots {
    for to in spots {
      depth = deepest_in_bush(from, to)

      // A line that only grazes a bush may do so between two steps.
      if depth > 0.0 or depth < -0.05 { expect sees(from, to) == (depth < 0.0) }
    }
  }
}

expect on_lawn(point(900.0, -900.0)) == point(416.0, -256.0)
expect on_lawn(point(10.0, 20.0)) == point(10.0, 20.0)
