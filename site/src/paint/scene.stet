// All that moves. It's painted afresh for each frame.
import browser
import ../rules/arrows { arrows_in }
import ../rules/dogs { Dog }
import ../rules/grounds { point }
import ../rules/park { Park }
import ./arrow { paint_arrowhead, paint_shaft }
import ./brush { Brush, ink }
import ./dog { Pose, paint_dog, paint_shadow }

pub fn paint_scene(brush: Brush, park: Park) {
  arrows = arrows_in(park)
  back_to_front =
    park.pack.targets.keys().sorted_by(dog => brush.camera.turn(park.body(dog).spot).y)

  brush.clear()
  for arrow in arrows { paint_shaft(brush, arrow) }
  for dog in back_to_front { paint_loose_dog(brush, park, dog) }
  for dog in back_to_front { paint_name(brush, park, dog) }
  for arrow in arrows { paint_arrowhead(brush, arrow) }
}

fn paint_loose_dog(brush: Brush, park: Park, dog: Dog) {
  body = park.body(dog)
  heading = brush.camera.turn(body.heading)
  pose = Pose {
    stride: body.distance_run / 7.0,
    wag: park.seconds * 16.0 + F64(Int(dog)),
    effort: body.speed / dog.speed,
  }

  brush.upright_at(body.spot, () => {
    paint_shadow(brush, dog)
    if park.pack.target_of(dog) == :tail {
      brush.pen.scale((park.seconds * 9.0).cos().cbrt(), 1)
    } else {
      brush.pen.scale(if heading.x < 0.0 { -1.0 } else { 1.0 }, 1)
      brush.pen.rotate(heading.y * 0.6)
    }

    brush.pen.translate(0, -2.0 * pose.effort * pose.stride.sin())
    paint_dog(brush, dog, pose)
  })
}

fn paint_name(brush: Brush, park: Park, dog: Dog) {
  brush.upright_at(park.body(dog).spot, () => {
    brush.tag(dog.title, point(0.0, -29.0), 10.5, ink, "rgb(253 247 232 / 0.75)")
  })
}
