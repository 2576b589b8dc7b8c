// All that never moves. It's painted once for each park, on a canvas that lies under the dogs'.
import browser
import math { tau }
import random { Rng }
import ../rules/grounds { Bush, Gate, Point, direction, distance, fence_x, fence_y, point }
import ./brush { Brush, paper }
import ./patch { Patch }
import ./signs { sign_patch, sign_size }

const gravel = "#eadfb8"
const timber = "#8a6240"
const shade = "rgb(30 70 40 / 0.18)"
const gate_half_width = 36.0

pub fn paint_scenery(brush: Brush, bushes: [Bush]) {
  // The seed is fixed, so that the trees stay put when the window changes size.
  var rng = random.new(7)
  brush.clear("#8fbd72")
  paint_lawn(brush, edit rng)
  paint_paths(brush)
  paint_woods(brush, edit rng)
  paint_fence(brush)
  for gate in Gate.all { paint_gate(brush, gate) }
  for bush in bushes { paint_bush(brush, bush, edit rng) }
}

fn between(edit rng: Rng, low: F64, high: F64) -> F64 { low + (high - low) * rng.float() }

fn paint_lawn(brush: Brush, edit rng: Rng) {
  brush.box(-fence_x, -fence_y, 2.0 * fence_x, 2.0 * fence_y, 0.0, "#c3df97")
  stripe = fence_x / 8.0
  for i in 0..8 {
    brush.box(F64(2 * i) * stripe - fence_x, -fence_y, stripe, 2.0 * fence_y, 0.0, "#bddb90")
  }

  for i in 0..170 {
    spot = point(between(edit rng, -fence_x, fence_x), between(edit rng, -fence_y, fence_y))
    brush.upright_at(spot * 0.97, () => if i % 4 == 0 {
      paint_daisy(brush)
    } else {
      paint_tuft(brush)
    })
  }
}

fn paint_daisy(brush: Brush) {
  for petal in 0..5 {
    brush.dot(direction(tau * F64(petal) / 5.0) * 2.2, 1.5, "#f7fbea")
  }

  brush.dot(point(0.0, 0.0), 1.2, "#f0c95a")
}

fn paint_tuft(brush: Brush) {
  for lean in [-3.0, 0.0, 3.0] {
    brush.line([point(lean / 2.0, 0.0), point(lean, lean.abs() / 2.0 - 6.0)], 1.2, "#a5cb7b")
  }
}

fn paint_paths(brush: Brush) {
  lap = List.filled_by(121, i => grounds.on_path(tau * F64(i) / 120.0))
  brush.line(lap, 24.0, "#d3dca0")
  brush.line(lap, 18.0, "#e0e1ae")
  for gate in Gate.all {
    lane = [gate.spot() + gate.outward() * 14.0, gate.spot() + gate.outward() * 1200.0]
    brush.line(lane, 2.0 * gate_half_width, "#d9cb9c")
    brush.line(lane, 2.0 * gate_half_width - 8.0, gravel)
  }
}

// The woods go on well past the fence, to fill a window of any shape.
fn paint_woods(brush: Brush, edit rng: Rng) {
  for row in -11..=11 {
    for column in -16..=16 {
      jitter = direction(rng.float() * tau) * 18.0
      spot = point(F64(column) * 76.0, F64(row) * 74.0) + jitter
      (radius, hue) = (between(edit rng, 34.0, 50.0), between(edit rng, 88.0, 145.0))
      is_in_park = spot.x.abs() < fence_x + 70.0 and spot.y.abs() < fence_y + 70.0
      if not is_in_park and not is_on_lane(spot) { paint_foliage(brush, spot, radius, hue) }
    }
  }
}

fn is_on_lane(spot: Point) -> Bool {
  Gate.all.any(gate => {
    offset = spot - gate.spot()
    offset.dot(gate.outward()) > 0.0 and offset.cross(gate.outward()).abs() < 78.0
  })
}

fn paint_foliage(brush: Brush, center: Point, radius: F64, hue: F64, lightness: Int = 36) {
  brush.dot(center + point(5.0, 5.0), radius, shade)
  for (size, light) in [(1.0, 0), (0.78, 6), (0.46, 12)] {
    middle = center - point(0.25, 0.25) * (radius * (1.0 - size))
    color = "hsl({hue} 34% {lightness + light}%)"
    brush.dot(middle, radius * size * 0.7, color)
    for lobe in 0..8 {
      out = direction(hue * size + tau * F64(lobe) / 8.0) * (radius * size)
      brush.dot(middle + out * 0.68, radius * size * 0.36, color)
    }
  }
}

fn paint_bush(brush: Brush, bush: Bush, edit rng: Rng) {
  paint_foliage(brush, bush.center, bush.radius, 112.0, lightness: 46)
  for i in 1..=14 {
    out = direction(F64(i) * 2.4) * (bush.radius * (F64(i) / 19.0).sqrt())
    brush.dot(bush.center + out, between(edit rng, 1.8, 3.2), "#fbd9e2")
  }
}

fn paint_fence(brush: Brush) {
  signs = [point(-1.0, -1.0), point(1.0, -1.0), point(1.0, 1.0), point(-1.0, 1.0)]
  corners = signs.map(sign => sign.times(point(fence_x, fence_y)))
  for side, start in corners {
    end = corners[(side + 1) % 4]
    rails = (distance(start, end) / 10.0).to_int_clamped(1)
    for rail in 0..rails {
      from = start.mix(end, F64(rail) / F64(rails))
      to = start.mix(end, F64(rail + 1) / F64(rails))
      if Gate.all.any(gate => distance(gate.spot(), from.mix(to, 0.5)) < gate_half_width) {
        continue
      }

      brush.line([from, to], 4.0, "#b98d5f")
      if rail % 4 == 0 {
        brush.upright_at(from, () => brush.box(-3.0, -9.0, 6.0, 14.0, 2.0, timber))
      }
    }
  }
}

fn paint_gate(brush: Brush, gate: Gate) {
  along = gate.outward().perpendicular()
  for side in [-40.0, 40.0] {
    brush.upright_at(gate.spot() + along * side, () => {
      brush.oval(2.0, 6.0, 9.0, 4.0, shade)
      brush.box(-6.0, -14.0, 12.0, 21.0, 2.0, "#b9b2a2")
      brush.dot(point(0.0, -16.0), 6.0, "#dcd6c6")
    })
  }

  center = sign_for(brush, gate).center - brush.camera.upright(gate.spot())
  brush.upright_at(
    gate.spot(),
    () => brush.tag(gate.name.upper_ascii(), center, sign_size, paper, "#6d4a2e"),
  )
}

pub fn sign_for(brush: Brush, gate: Gate) -> Patch {
  sign_patch(brush.camera, gate, brush.measure_tag(gate.name.upper_ascii(), sign_size))
}
