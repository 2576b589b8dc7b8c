// All that moves, but for the names. It's painted afresh for each frame.
import browser
import ../rules/arrows { arrows_in }
import ../rules/dogs { Dog }
import ../rules/park { Park }
import ../rules/session { Session }
import ../rules/sketch { Sketch }
import ./arrow { paint_arrowhead, paint_shaft }
import ./attention { Attention }
import ./brush { Brush }
import ./dog { Pose, paint_dog, paint_shadow }
import ./guides { paint_next_pick, paint_spotlight }
import ./mud { paint_puddle, paint_scuffle }
import ./people { paint_goodbye, paint_keeper, paint_keeper_head, paint_owner, paint_reach }
import ./props { paint_tools_in_use }

const drying_seconds = 40.0

pub fn paint_scene(brush: Brush, session: Session, attention: Attention) {
  // Every arrow that's painted is a true one, and every loose dog has both a shaft and a head.
  claim before paint_shaft(_, arrow) { arrow.is_true_in(session.park) }
  claim before paint_arrowhead(_, arrow) { arrow.is_true_in(session.park) }
  claim every dog, _ in session.park.pack.targets {
    any paint_shaft(_, arrow) returned _ { arrow.dog == dog }
  }

  claim every dog, _ in session.park.pack.targets {
    any paint_arrowhead(_, arrow) returned _ { arrow.dog == dog }
  }

  park = session.park
  arrows = arrows_in(park)

  // A dog that the player is looking for is never buried under another.
  back_to_front = park.pack.targets.keys()
    .sorted_by(dog => (attention.features(dog), brush.camera.turn(park.body(dog).spot).y))

  brush.clear()
  for dog in back_to_front { paint_trail(brush, session.sketch, dog) }
  paint_mud(brush, park)
  for dog, gate in park.pack.wanted { paint_reach(brush, dog, gate) }
  for arrow in arrows { paint_shaft(brush, arrow) }
  paint_keeper(brush, park)
  for dog in back_to_front { paint_loose_dog(brush, park, dog) }
  if attention.spotlight is some(spotlight) { paint_spotlight(brush, park, spotlight) }

  // The ball passes behind every face.
  paint_tools_in_use(brush, park)
  paint_keeper_head(brush, park)
  for dog, gate in park.pack.wanted { paint_owner(brush, dog, gate, session.wait_for(dog)) }
  for reunion in session.reunions {
    paint_goodbye(brush, reunion, park.seconds, session.puzzle() is none)
  }

  if attention.spotlight is some(spotlight) { paint_next_pick(brush, park, spotlight) }
  for arrow in arrows { paint_arrowhead(brush, arrow) }
}

// Shorter strokes are laid over longer ones, so a trail fades toward its far end.
fn paint_trail(brush: Brush, sketch: Sketch, dog: Dog) {
  brush.faded(0.06, () => {
    for layer in 1..=5 {
      brush.line(sketch.latest(dog, 16 * layer), 9.0 - F64(layer), dog.color)
    }
  })
}

fn paint_mud(brush: Brush, park: Park) {
  for puddle in park.puddles {
    wetness = 1.0 - (park.seconds - puddle.made_at) / drying_seconds
    if wetness > 0.0 {
      brush.faded(0.4 * wetness, () => paint_puddle(brush, puddle))
    }
  }

  for heap in park.heaps { paint_scuffle(brush, heap) }
}

fn paint_loose_dog(brush: Brush, park: Park, dog: Dog) {
  body = park.body(dog)
  heading = brush.camera.turn(body.heading)
  pose = Pose {
    stride: if park.is_on_feet(dog) { body.distance_run / 7.0 } else { park.seconds * 20.0 },
    wag: park.seconds * 16.0 + F64(Int(dog)),
    effort: body.speed / dog.speed,
    mud: body.mud,
  }

  brush.upright_at(body.spot, () => {
    paint_shadow(brush, dog)
    if not park.is_on_feet(dog) {
      brush.pen.rotate(park.seconds * 7.0 + F64(Int(dog)) * 2.4)
    } else if park.pack.target_of(dog) == :tail {
      brush.pen.scale((park.seconds * 9.0).cos().cbrt(), 1)
    } else {
      brush.pen.scale(if heading.x < 0.0 { -1.0 } else { 1.0 }, 1)
      brush.pen.rotate(heading.y * 0.6)
    }

    brush.pen.translate(0, -2.0 * pose.effort * pose.stride.sin())
    paint_dog(brush, dog, pose)
  })
}
