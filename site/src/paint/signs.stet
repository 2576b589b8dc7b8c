// Where a gate's sign goes, and the shout of whoever waits there, so that neither covers the other.
// All of it is in upright units.
import ../rules/grounds { Gate, Point, point }
import ./camera { Camera }
import ./patch { Patch }

pub const sign_size = 12.0
pub const shout_size = 16.0

const step_back = 24.0

// No shout is wider than this many times the size of its letters.
const widest_shout = 6.6

// At the foot of the park an owner's head would be over the lawn, just where a ball that's thrown
// to them lands. So there they stand back. Like the gate's own spot, this is in the park's units.
pub fn owner_spot(camera: Camera, gate: Gate) -> Point {
  if is_at_foot(camera, gate) { gate.spot() + gate.outward() * step_back } else { gate.spot() }
}

fn is_at_foot(camera: Camera, gate: Gate) -> Bool { camera.turn(gate.outward()).y > 0.0 }

// At the foot of the park a shout goes below its speaker, where it won't cover the dogs.
pub fn shout_patch(camera: Camera, gate: Gate, half: Point) -> Patch {
  rise = if is_at_foot(camera, gate) { 29.0 + half.y } else { -40.0 - half.y }
  Patch { center: camera.upright(owner_spot(camera, gate)) + point(0.0, rise), half }.kept_within(
    camera.upright_size()
  )
}

// At the sides of the park a sign goes below its gate. Elsewhere it goes to the left of the shout,
// or just inside the fence if there's no room for that.
pub fn sign_patch(camera: Camera, gate: Gate, half: Point) -> Patch {
  (outward, size) = (camera.turn(gate.outward()), camera.upright_size())
  lane = camera.upright(gate.spot() + gate.outward() * 36.0)
  if outward.y == 0.0 {
    return Patch { center: lane + point(0.0, 56.0 + half.y), half }.kept_within(size)
  }

  widest = point(widest_shout / 2.0, 0.8) * camera.legible(shout_size)
  beside = Patch { center: lane - point(widest.x + half.x + 2.0, 0.0), half }.kept_within(size)
  if not Gate.all.any(other => shout_patch(camera, other, widest).overlaps(beside)) {
    return beside
  }

  inside = camera.upright(gate.spot()) - point(20.0 + half.x, outward.y * (12.0 + half.y))
  Patch { center: inside, half }.kept_within(size)
}

// The page puts its "Paused" button over this corner of the canvas.
pub fn paused_corner(camera: Camera) -> Patch {
  half = point(80.0, 36.0) * (camera.density / camera.upright_zoom())
  Patch { center: point(camera.upright_size().x, 0.0), half }
}
