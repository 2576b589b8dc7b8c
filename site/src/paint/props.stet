// The ball, the toy and the whistle, both as pictures and in use.
import browser
import math { pi, tau }
import ../rules/grounds { Point, point }
import ../rules/park { Park }
import ../rules/tools { Flight, Tool }
import ./brush { Brush, ink }

const toy_seconds = 3.0

pub fn paint_tool(brush: Brush, tool: Tool) {
  match tool {
    :ball => paint_ball(brush)
    :toy => paint_duck(brush)
    :whistle => paint_whistle(brush)
  }
}

fn paint_ball(brush: Brush) {
  brush.dot(point(0.0, 0.0), 10.0, "#5f7010")
  brush.dot(point(0.0, 0.0), 8.8, "#dcee2a")
  for side in [-1.0, 1.0] {
    brush.trace([point(side * 5.6, -6.0)])
    brush.pen.quadratic_curve_to(0, 0, side * 5.6, 6)
    brush.stroke(1.5, "white")
  }
}

fn paint_duck(brush: Brush) {
  brush.oval(9.0, -4.0, 4.0, 2.0, "#f2641c")
  for (edge, color) in [(1.1, "#a86a00"), (0.0, "#ffd027")] {
    brush.line([point(-9.0, -1.0), point(-5.0, 4.0)], 4.0 + 2.0 * edge, color)
    brush.oval(-1.0, 4.0, 8.5 + edge, 5.5 + edge, color)
    brush.dot(point(3.0, -5.0), 5.0 + edge, color)
  }

  brush.oval(-2.0, 4.0, 4.0, 2.2, "#f0ae12", tilt: 0.3)
  brush.dot(point(4.5, -6.0), 1.1, ink)
}

fn paint_whistle(brush: Brush) {
  for (edge, color) in [(1.1, "#46525e"), (0.0, "#c3ced8")] {
    brush.dot(point(-4.0, 1.5), 7.0 + edge, color)
    brush.box(-4.0, -5.5 - edge, 15.0 + edge, 5.0 + 2.0 * edge, 1.5, color)
  }

  brush.dot(point(-4.0, 1.5), 2.6, "#7c8a97")
  brush.box(0.0, -6.0, 3.0, 2.6, 0.5, "#46525e")
}

pub fn paint_tools_in_use(brush: Brush, park: Park) {
  kit = park.kit
  if park.pack.chaser_of(:ball) is not none {
    if kit.ball.spent > 0.0 { paint_timer(brush, kit.ball.landing, 17.0, kit.ball.spent) }

    paint_flight(brush, :ball, kit.ball.flight, kit.ball.landing)
  }

  if kit.toy.holder is some(holder) and park.pack.is_loose(holder) {
    body = park.body(holder)
    brush.faded(
      toy_seconds - kit.toy.flight.age,
      () => paint_flight(brush, :toy, kit.toy.flight, body.spot + body.heading * 26.0),
    )
  }

  if park.pack.chaser_of(:keeper) is not none {
    paint_timer(brush, park.keeper_spot(), 30.0, kit.whistle.spent)
  }
}

fn paint_flight(brush: Brush, tool: Tool, flight: Flight, landing: Point) {
  part = flight.progress()
  brush.upright_at(flight.from.mix(landing, part), () => {
    brush.oval(0.0, 9.0, 9.0, 3.0, "rgb(40 60 30 / 0.25)")
    brush.pen.translate(0, -320.0 * part * (1.0 - part))
    brush.pen.rotate(part * tau)
    paint_tool(brush, tool)
  })
}

// A ring that runs down as `spent` goes from 0 to 1.
fn paint_timer(brush: Brush, center: Point, radius: F64, spent: F64) {
  brush.upright_at(center, () => {
    brush.pen.begin_path()
    brush.pen.arc(0, 0, radius, spent * tau - pi / 2.0, pi * 1.5)
    brush.stroke(6.0, "#2f6b45")
    brush.stroke(3.0, "white")
  })
}
