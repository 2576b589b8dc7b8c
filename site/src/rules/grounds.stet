// The lie of the land. The origin is the middle of the lawn, and y points down.
import vectors { Vec2 }

pub type Point = Vec2<F64>

pub fn point(x: F64, y: F64) -> Point { vectors.vec2(x, y) }
pub fn distance(a: Point, b: Point) -> F64 { (b - a).length() }
pub fn direction(angle: F64) -> Point { point(angle.cos(), angle.sin()) }

// The fence is this far from the middle.
pub const fence_x = 440.0
pub const fence_y = 280.0

pub table Gate | title: Str  | x: F64   | y: F64 {
  oak          | "Oak Gate"  | -230.0   | -fence_y
  mill         | "Mill Gate" | 230.0    | -fence_y
  rose         | "Rose Gate" | fence_x  | 0.0
  pond         | "Pond Gate" | 230.0    | fence_y
  bell         | "Bell Gate" | -230.0   | fence_y
  ivy          | "Ivy Gate"  | -fence_x | 0.0
}

// An owner can get a leash on a dog that's this near to the gate.
pub const leash_reach = 110.0

pub fn Gate.spot(self) -> Point { point(@x, @y) }

pub fn Gate.outward(self) -> Point {
  if @x.abs() == fence_x { point(@x.sign(), 0.0) } else { point(0.0, @y.sign()) }
}

// The nearest point to `spot` that's at least `margin` inside the fence.
pub fn on_lawn(spot: Point, margin: F64 = 24.0) -> Point {
  corner = point(fence_x - margin, fence_y - margin)
  point(spot.x.clamp(-corner.x, corner.x), spot.y.clamp(-corner.y, corner.y))
}

// A dog crashes straight through a bush, but can't see what's on its far side.
pub data Bush { center: Point, radius: F64 }

pub const outing_bushes: List<Bush> = [
  Bush { center: point(-165.0, 0.0), radius: 44.0 },
  Bush { center: point(165.0, 0.0), radius: 44.0 },
  Bush { center: point(0.0, -160.0), radius: 32.0 },
  Bush { center: point(0.0, 160.0), radius: 32.0 },
]

fn Bush.is_between(self, a: Point, b: Point) -> Bool {
  line = b - a
  along = (@center - a).dot(line)
  0.0 < along < line.length_squared() and (@center - a).cross(line).abs() < @radius * line.length()
}

pub fn is_in_sight(from: Point, to: Point, bushes: [Bush]) -> Bool {
  not bushes.any(bush => bush.is_between(from, to))
}

// The keeper's path is a figure of eight round an outing's two large bushes. One lap is a turn of
// `angle`.
pub fn on_path(angle: F64) -> Point { point(310.0 * angle.sin(), 140.0 * (2.0 * angle).sin()) }
