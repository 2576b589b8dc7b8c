// Finds room for a label among all that's on the lawn. It works in upright units.
import ../rules/grounds { Point, point }
import ./patch { Patch }

// Half of a dog's width and height.
pub const dog_half = point(21.0, 19.0)

// A label's slots go round its dog in these directions, the likeliest first, at each of these gaps.
const bearings: List<Point> = [
  point(0.0, -1.0), point(0.0, 1.0), point(1.0, 0.0), point(-1.0, 0.0),
  point(0.6, -1.0), point(-0.6, -1.0), point(0.6, 1.0), point(-0.6, 1.0),
  point(1.0, -0.8), point(-1.0, -0.8), point(1.0, 0.8), point(-1.0, 0.8),
]

const gaps: List<F64> = [1.0, 20.0, 45.0, 75.0, 110.0, 150.0, 200.0, 260.0, 330.0]

// A label would rather be this much further from its dog than cover these, or than move.
const body_cost = 120.0
const shaft_cost = 30.0
const moving_cost = 25.0

// A label that isn't needed is left out if it would cost more than this.
const most_worth_paying = 40.0

pub type Need = if_room | always | always_clear_of_shafts

// No label goes over anything `solid`. It avoids the bodies and the shafts if it can.
pub data Clutter {
  size: Point,
  solid: List<Patch>,
  bodies: List<Patch>,
  shafts: List<(Point, Point)>,
}

pub data Room { slot: Size, patch: Patch }

pub fn Room.is_next_to_dog(self) -> Bool { @slot < bearings.size }

pub fn Clutter.room_for(self, anchor: Point, half: Point, need: Need, last_slot: Size?) -> Room? {
  claim if result is some(room) {
    room.patch.is_within(@size) and every other in @solid { not other.overlaps(room.patch) }
  }

  var best: Room? = none
  var lowest = if need == :if_room { most_worth_paying } else { F64.infinity() }
  for slot in 0..gaps.size * bearings.size {
    (gap, rank) = (gaps[slot / bearings.size], slot % bearings.size)
    distance_cost = gap + F64(rank) / 2.0 - (if slot == last_slot { moving_cost } else { 0.0 })
    if distance_cost >= lowest { continue }

    center = anchor + bearings[rank].times(half + dog_half + point(gap, gap))
    patch = Patch { center, half }.kept_within(@size)
    if not patch.is_within(@size) or @solid.any(other => other.overlaps(patch)) { continue }

    shafts = @shafts.count(((from, to)) => patch.is_crossed_by(from, to))
    if need == :always_clear_of_shafts and shafts > 0 { continue }

    bodies = @bodies.count(body => body.overlaps(patch))
    cost = distance_cost + shaft_cost * F64(shafts) + body_cost * F64(bodies)
    if cost < lowest {
      best = Room { slot, patch }
      lowest = cost
    }
  }

  best
}
