// The drawing that a game leaves: every curve that the dogs ran, in colored ink on paper.
import browser
import ../rules/grounds { Gate, fence_x, fence_y, point }
import ../rules/session { Session }
import ../rules/sketch { Curve, Sketch }
import ../words
import ./brush { Brush, ink, paper }
import ./dog { Pose, paint_dog }
import ./mud { paint_puddle }

const pencil = "#cdbf9f"

pub fn paint_poster(brush: Brush, session: Session) {
  // No curve is left out, whether or not its dog is still in the park.
  claim every curve in session.sketch.curves {
    any paint_curve(_, painted) returned _ { identical(painted, curve) }
  }

  brush.clear(paper)
  brush.pen.translate(0, -34)
  paint_frame(brush)
  for puddle in session.park.puddles { brush.faded(0.2, () => paint_puddle(brush, puddle)) }
  paint_curves(brush, session.sketch)

  // A dot marks where each dog was put on its leash.
  for reunion in session.reunions {
    brush.dot(session.park.body(reunion.dog).spot, 6.5, paper)
    brush.dot(session.park.body(reunion.dog).spot, 4.5, reunion.dog.color)
  }

  paint_caption(brush, words.caption(session))
  paint_parade(brush, session)
}

fn paint_frame(brush: Brush) {
  brush.pen.begin_path()
  brush.pen.rect(-fence_x, -fence_y, 2.0 * fence_x, 2.0 * fence_y)
  brush.stroke(1.0, pencil)
  for gate in Gate.all {
    posts = [-30.0, 30.0].map(side => gate.spot() + gate.outward().perpendicular() * side)
    brush.line(posts, 4.0, paper)
    for post in posts { brush.dot(post, 2.5, pencil) }
  }
}

fn paint_curves(brush: Brush, sketch: Sketch) {
  brush.faded(0.3, () => {
    for thread in sketch.threads { brush.line([thread.from, thread.to], 0.5, thread.dog.color) }
  })

  brush.faded(0.85, () => {
    for curve in sketch.curves { paint_curve(brush, curve) }
  })
}

fn paint_curve(brush: Brush, curve: Curve) { brush.line(curve.points, 1.5, curve.dog.color) }

fn paint_caption(brush: Brush, caption: Str) {
  brush.pen.fill_style = ink
  brush.pen.font = "italic 700 26px Georgia, 'Times New Roman', serif"
  brush.pen.fill_text("Who Is Chasing Whom", -fence_x, fence_y + 48.0)
  brush.pen.font = "italic 14px Georgia, 'Times New Roman', serif"
  brush.pen.fill_text(caption, -fence_x, fence_y + 74.0)
}

// The dogs run along the foot of the page, as a key to the colors.
fn paint_parade(brush: Brush, session: Session) {
  for place, dog in session.occasion.dogs() {
    brush.pen.save()
    brush.pen.translate(fence_x - 18.0 - F64(place) * 41.0, fence_y + 42.0)
    brush.pen.scale(0.7, 0.7)
    brush.pen.shadow_color = "rgb(51 41 31 / 0.5)"
    brush.pen.shadow_blur = 2
    paint_dog(brush, dog, Pose {
      stride: F64(place) * 2.0,
      effort: 1.0,
      mud: session.park.body(dog).mud,
    })

    brush.pen.restore()
  }
}
