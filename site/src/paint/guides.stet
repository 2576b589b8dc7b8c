// What's drawn while the player aims. None of it has an arrowhead, since those are for true
// targets.
import browser
import math { tau }
import ../rules/grounds { Point, point }
import ../rules/park { Park }
import ../rules/tools { Tool }
import ./attention { Spotlight }
import ./brush { Brush, ink }
import ./props { paint_tool }
import ./signs { owner_spot }

// Rings a dog, and lights the grass under each one that would follow it.
pub fn paint_spotlight(brush: Brush, park: Park, spotlight: Spotlight) {
  dog = spotlight.dog
  brush.pen.global_composite_operation = :destination_over
  for lit in spotlight.followers + [dog] {
    brush.dot(park.body(lit).spot, 28.0, "rgb(255 255 255 / 0.55)")
  }

  brush.pen.global_composite_operation = :source_over

  paint_ring(brush, park.body(dog).spot, 7.0, "white")
  paint_ring(brush, park.body(dog).spot, 3.5, dog.color)
}

// Frames a dog's next pick, and crosses out the higher favorites that it can't see. No line joins
// them to the dog, so none of it can be taken for an arrow.
pub fn paint_next_pick(brush: Brush, park: Park, spotlight: Spotlight) {
  dog = spotlight.dog
  pick = spotlight.next_pick else return
  for other in pick.hidden {
    brush.upright_at(park.body(other).spot, () => {
      strokes = [-1.0, 1.0].map(side => [-11.0, 11.0].map(end => point(end, end * side)))
      paint_mark(brush, strokes, "#2f6b45")
    })
  }

  // An owner who is just about to come has no place yet.
  framed = match pick.choice {
    :dog(other) => park.body(other).spot
    :owner if park.pack.wanted.get(dog) is some(gate) => owner_spot(brush.camera, gate)
    else => park.body(dog).spot
  }

  corners = [point(-1.0, -1.0), point(1.0, -1.0), point(1.0, 1.0), point(-1.0, 1.0)].map(
    corner => [point(27.0, 14.0), point(27.0, 27.0), point(14.0, 27.0)].map(it => it.times(corner))
  )
  brush.upright_at(framed, () => paint_mark(brush, corners, dog.color))
}

fn paint_mark(brush: Brush, strokes: [List<Point>], color: Str) {
  for stroke in strokes { brush.line(stroke, 7.0, "white") }
  for stroke in strokes { brush.line(stroke, 4.0, color) }
}

pub fn paint_throw(brush: Brush, tool: Tool, from: Point, to: Point) {
  brush.dotted(() => brush.line([from, to], 3.5, ink))
  brush.dotted(() => paint_ring(brush, to, 3.5, ink))
  brush.upright_at(to, () => paint_tool(brush, tool))
}

// Acts out a throw, over and over. The words that go with it are on the dog's name.
pub fn paint_example(brush: Brush, from: Point, to: Point, seconds: F64) {
  hand = from.mix(to, (seconds.floor_mod(2.4) - 0.5).clamp(0.0, 1.0))
  paint_ring(brush, from, 3.5, ink)
  brush.faded(0.6, () => paint_throw(brush, :ball, from, hand))
}

fn paint_ring(brush: Brush, center: Point, width: F64, color: Str) {
  brush.upright_at(center, () => {
    brush.pen.begin_path()
    brush.pen.arc(0, 0, 25, 0, tau)
    brush.stroke(width, color)
  })
}
