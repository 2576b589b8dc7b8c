import ../rules/grounds { distance, on_lawn }

type Width = Int where 280 <= it <= 2000
type Height = Int where 260 <= it <= 2000

fn expect_signs_clear(width: Int, height: Int) {
  camera = Camera { width: F64(width), height: F64(height) }
  shouts =
    Gate.all.map(gate => shout_patch(camera, gate, point(3.2, 0.8) * camera.legible(shout_size)))
  signs =
    Gate.all.map(gate => sign_patch(camera, gate, point(2.2, 0.8) * camera.legible(sign_size)))
  expect not shouts.any(shout => signs.any(sign => shout.overlaps(sign)))
  expect signs.all(sign => signs.count(other => other.overlaps(sign)) == 1)
  for patch in shouts + signs {
    (near, far) = (patch.center - patch.half, camera.upright_size() - patch.center - patch.half)
    expect [near.x, near.y, far.x, far.y].all(margin => margin > -0.001)
  }
}

test "no shout or sign covers a sign or leaves the canvas, on any screen" (
  width: Width,
  height: Height,
) {
  expect_signs_clear(width, height)
}

test "the signs are clear on the smallest phones, either way up" {
  for (width, height) in [(300, 260), (296, 272), (320, 330), (320, 444)] {
    expect_signs_clear(width, height)
  }
}

// A face has a radius of about 7 and is 20 above its owner's spot, and the ball has a radius of 10.
test "wherever the ball lands it's clear of every owner's face, on any screen" (
  width: Width,
  height: Height,
) {
  camera = Camera { width: F64(width), height: F64(height) }
  for gate in Gate.all {
    face = camera.upright(owner_spot(camera, gate)) - point(0.0, 20.0)
    nearest = on_lawn(camera.to_park(face * camera.upright_zoom()))
    expect distance(face, camera.upright(nearest)) > 17.2
  }
}
