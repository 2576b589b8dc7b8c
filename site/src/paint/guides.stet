// What's drawn while the player aims. None of it has an arrowhead, since those are for true
// targets.
import browser
import math { tau }
import ../rules/chains { followers }
import ../rules/dogs { Dog }
import ../rules/grounds { Point }
import ../rules/park { Park }
import ../rules/tools { Tool }
import ./brush { Brush, ink }
import ./props { paint_tool }

// Rings a dog, and lights the grass under each one that would follow it.
pub fn paint_spotlight(brush: Brush, park: Park, dog: Dog) {
  brush.pen.global_composite_operation = :destination_over
  for lit in followers(park.pack, dog) + [dog] {
    brush.dot(park.body(lit).spot, 28.0, "rgb(255 255 255 / 0.55)")
  }

  brush.pen.global_composite_operation = :source_over

  paint_ring(brush, park.body(dog).spot, 7.0, "white")
  paint_ring(brush, park.body(dog).spot, 3.5, dog.color)
}

pub fn paint_throw(brush: Brush, tool: Tool, from: Point, to: Point) {
  brush.dotted(() => brush.line([from, to], 3.5, ink))
  brush.dotted(() => paint_ring(brush, to, 3.5, ink))
  brush.upright_at(to, () => paint_tool(brush, tool))
}

// Acts out a throw, over and over. The words that go with it are on the dog's name.
pub fn paint_example(brush: Brush, from: Point, to: Point, seconds: F64) {
  hand = from.mix(to, (seconds.floor_mod(2.4) - 0.5).clamp(0.0, 1.0))
  paint_ring(brush, from, 3.5, ink)
  brush.faded(0.6, () => paint_throw(brush, :ball, from, hand))
}

fn paint_ring(brush: Brush, center: Point, width: F64, color: Str) {
  brush.upright_at(center, () => {
    brush.pen.begin_path()
    brush.pen.arc(0, 0, 25, 0, tau)
    brush.stroke(width, color)
  })
}
