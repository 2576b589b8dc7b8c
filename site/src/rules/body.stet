// Where one dog is, and how it moves.
import ./grounds { Point, distance, on_lawn, point }

// A dog stops this far short of its target, and eases off over the stretch before that. So a train
// strings out while it runs, and bunches up when its leader stops.
const nose_length = 4.0
const braking_distance = 72.0

const tumble_rate = 4.5
const landing_slack = 10.0

// Running shakes the mud off, at this much for each unit of distance.
const mud_shed = 0.00003

// `heading` has a length of 1, `distance_run` times the legs, and `mud` is from 0 to 1. A dog has a
// `landing` while it's flying out of a heap.
pub data Body {
  spot: Point,
  heading: Point = point(1.0, 0.0),
  speed: F64 = 0.0,
  distance_run: F64 = 0.0,
  mud: F64 = 0.0,
  landing: Point? = none,
}

pub fn Body.run_at(edit self, goal: Point, top_speed: F64, brakes: Bool, seconds: F64) {
  @heading = (goal - @spot).normalize() else @heading
  room = distance(@spot, goal) - nose_length
  @speed = if brakes { top_speed * (room / braking_distance).clamp(0.0, 1.0) } else { top_speed }
  @spot = on_lawn(@spot + @heading * (@speed * seconds))
  @distance_run += @speed * seconds
  @mud = max(@mud - mud_shed * @speed * seconds, 0.0)
}

pub fn Body.tumble(edit self, seconds: F64) {
  end = @landing else return
  @spot = @spot.mix(end, min(tumble_rate * seconds, 1.0))
  if distance(@spot, end) < landing_slack { @landing = none }
}
