// The rectangle that a label covers.
import ../rules/grounds { Point, point }

pub data Patch { center: Point, half: Point }

pub fn Patch.overlaps(self, other: Patch) -> Bool {
  (@center.x - other.center.x).abs() < @half.x + other.half.x
    and (@center.y - other.center.y).abs() < @half.y + other.half.y
}

// The nearest patch that's all on a canvas of this size.
pub fn Patch.kept_within(self, size: Point) -> Patch {
  x = max(min(@center.x, size.x - @half.x), @half.x)
  y = max(min(@center.y, size.y - @half.y), @half.y)
  Patch { center: point(x, y), half: @half }
}

pub fn Patch.is_within(self, size: Point) -> Bool {
  @half.x <= @center.x <= size.x - @half.x and @half.y <= @center.y <= size.y - @half.y
}

pub fn Patch.is_crossed_by(self, from: Point, to: Point) -> Bool {
  (middle, line) = (from.mix(to, 0.5), to - from)
  @overlaps(Patch { center: middle, half: point(line.x.abs(), line.y.abs()) / 2.0 })
    and line.cross(@center - middle).abs() < @half.x * line.y.abs() + @half.y * line.x.abs()
}
