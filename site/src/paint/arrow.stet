import browser
import ../rules/arrows { Arrow }
import ../rules/grounds { Point, direction, distance }
import ./brush { Brush }

// An arrow stops this far short of the middle of its target.
const clearance = 25.0
const tail_circle = 29.0

// No part of a head is further than this from the end of its shaft.
pub const head_reach = 12.0

// The shaft goes under the dogs and the head over them, so that a crowd never hides a head.
pub fn paint_shaft(brush: Brush, arrow: Arrow) { brush.line(shaft_of(arrow), 2.6, arrow.dog.color) }

pub fn paint_arrowhead(brush: Brush, arrow: Arrow) {
  shaft = shaft_of(arrow)
  end = shaft[shaft.size - 1]

  // In a huddle the heads are smaller, so that they don't bury the dogs.
  size = if arrow.target == :tail {
    1.0
  } else {
    (distance(arrow.from, arrow.to) / 60.0).clamp(0.6, 1.0)
  }

  way = (end - shaft[shaft.size - 2]).normalize_or_zero() * size
  barb = way.perpendicular() * 6.5
  brush.trace([end + way * 6.0, end - way * 8.0 + barb, end - way * 5.0, end - way * 8.0 - barb])
  brush.pen.close_path()
  brush.stroke(2.5, "white")
  brush.fill(arrow.dog.color)
}

pub fn shaft_of(arrow: Arrow) -> List<Point> {
  if arrow.target == :tail {
    return List.filled_by(24, i => arrow.from + direction(F64(i) * 0.23) * tail_circle)
  }

  gap = distance(arrow.from, arrow.to)
  length = max(gap - clearance, gap * 0.6)
  [arrow.from, arrow.from + (arrow.to - arrow.from).normalize_or_zero() * length]
}
