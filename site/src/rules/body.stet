// Where one dog is, and how it moves.
import ./grounds { Point, distance, on_lawn, point }

// A dog stops this far short of its target, and eases off over the stretch before that. So a train
// strings out while it runs, and bunches up when its leader stops.
const nose_length = 10.0
const braking_distance = 60.0

// `heading` has a length of 1, and `distance_run` times the legs.
pub data Body {
  spot: Point,
  heading: Point = point(1.0, 0.0),
  speed: F64 = 0.0,
  distance_run: F64 = 0.0,
}

pub fn Body.face(edit self, goal: Point) { @heading = (goal - @spot).normalize() else @heading }

pub fn Body.run_at(edit self, goal: Point, top_speed: F64, seconds: F64) {
  @face(goal)
  room = distance(@spot, goal) - nose_length
  @speed = top_speed * (room / braking_distance).clamp(0.0, 1.0)
  @spot = on_lawn(@spot + @heading * (@speed * seconds))
  @distance_run += @speed * seconds
}
