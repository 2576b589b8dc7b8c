// The keeper, and the owners as they arrive, wait and walk home.
import browser
import math { pi }
import ../rules/dogs { Dog }
import ../rules/grounds { Gate, leash_reach, point }
import ../rules/park { Park }
import ../rules/tips { Reunion }
import ./brush { Brush, ink, paper }
import ./dog { Pose, paint_dog }
import ./patch { Patch }
import ./signs { owner_spot, shout_patch, shout_size }

const skins: List<Text> = ["#f3cdaa", "#8d5a3a", "#dba678", "#b57a4e"]
const hairs: List<Text> = ["#a8552a", "#231b18", "#d9d4cc", "#3b2a20", "#dfb552"]
const uniform = "#2f6b45"
const keeper_looks = 3
const goodbye_seconds = 3.5

// Each `number` has its own looks. `step` swings the legs, and `wave` is the angle of one arm.
fn paint_person(brush: Brush, coat: Str, number: Int, step: F64, wave: F64) {
  paint_body(brush, coat, number, step, wave)
  paint_head(brush, number)
}

fn paint_body(brush: Brush, coat: Str, number: Int, step: F64, wave: F64) {
  hand = point(7.0, -10.0) + grounds.direction(wave) * 14.0
  brush.oval(0.0, 19.0, 13.0, 4.0, "rgb(40 60 30 / 0.22)")
  for side in [-1.0, 1.0] {
    brush.line(
      [point(side * 3.5, 4.0), point(side * 4.0, 15.0 + side * step * 2.5)],
      5.5,
      "#3f4756",
    )
  }

  brush.line([point(-11.0, 2.0), point(-7.0, -10.0), point(7.0, -10.0), hand], 5.0, coat)
  brush.box(-8.5, -14.0, 17.0, 22.0, 5.0, coat)
  brush.dot(hand, 3.0, skins[number % skins.size])
}

fn paint_head(brush: Brush, number: Int) {
  brush.dot(point(0.0, -23.0), 9.2, hairs[number % hairs.size])
  brush.oval(0.0, -20.0, 7.2, 6.8, skins[number % skins.size])
  for side in [-2.8, 2.8] { brush.dot(point(side, -20.5), 1.1, ink) }
}

pub fn keeper_tag(brush: Brush, park: Park) -> Patch {
  half = brush.measure_tag("You", 10.5)
  Patch { center: brush.camera.upright(park.keeper_spot()) - point(0.0, 38.5 + half.y), half }
}

pub fn paint_keeper(brush: Brush, park: Park) {
  center = keeper_tag(brush, park).center - brush.camera.upright(park.keeper_spot())
  brush.upright_at(park.keeper_spot(), () => {
    paint_body(brush, uniform, keeper_looks, (park.seconds * 10.0).sin(), 1.2)
    brush.tag("You", center, 10.5, paper, uniform)
  })
}

// It's painted apart from the rest of the keeper, so that it can go over the ball.
pub fn paint_keeper_head(brush: Brush, park: Park) {
  brush.upright_at(park.keeper_spot(), () => {
    paint_head(brush, keeper_looks)
    brush.oval(0.0, -26.0, 13.0, 3.4, "#c99a4e")
    brush.box(-7.0, -35.0, 14.0, 9.0, 3.5, "#e0b566")
  })
}

// The half circle in which an owner can get a leash on their dog.
pub fn paint_reach(brush: Brush, dog: Dog, gate: Gate) {
  outward = gate.outward().y.atan2(gate.outward().x)
  brush.pen.begin_path()
  brush.pen.arc(gate.x, gate.y, leash_reach, outward + pi / 2.0, outward + pi * 1.5)
  brush.fill("rgb(255 255 255 / 0.4)")
  brush.dotted(() => brush.stroke(4.5, dog.color))
}

pub fn paint_owner(brush: Brush, dog: Dog, gate: Gate, waited: F64) {
  to_go = max(1.0 - waited / 0.7, 0.0)
  brush.upright_at(owner_spot(brush.camera, gate) + gate.outward() * (to_go * to_go * 90.0), () => {
    brush.faded(1.0 - to_go * to_go, () => {
      paint_person(
        brush,
        dog.color,
        Int(dog),
        to_go * (waited * 20.0).sin(),
        -0.9 + 0.45 * (waited * 7.0).sin(),
      )
      brush.pen.translate(0, 2.0 * (waited * 4.0).sin())
      paint_shout(brush, dog, gate)
    })
  })
}

pub fn shout_for(brush: Brush, dog: Dog, gate: Gate) -> Patch {
  shout_patch(brush.camera, gate, brush.measure_tag("{dog.title}!", shout_size))
}

fn paint_shout(brush: Brush, dog: Dog, gate: Gate) {
  center = shout_for(brush, dog, gate).center - brush.camera.upright(owner_spot(brush.camera, gate))
  tip = point(0.0, if center.y > 0.0 { 21.0 } else { -34.0 })
  brush.trace([center - point(12.0, 0.0), center + point(12.0, 0.0), tip])
  brush.fill("white")
  brush.tag("{dog.title}!", center, shout_size, ink, "white")
}

// An owner walks off with their dog, while their thanks float up from the gate.
pub fn paint_goodbye(brush: Brush, reunion: Reunion, now: F64, is_tipping: Bool) {
  age = now - reunion.at
  if age > goodbye_seconds { return }

  (dog, gate) = (reunion.dog, reunion.gate)
  brush.faded(goodbye_seconds - age, () => {
    brush.upright_at(owner_spot(brush.camera, gate) + gate.outward() * (age * age * 9.0), () => {
      brush.line([point(12.0, 2.0), point(26.0, 2.0)], 1.5, ink)
      paint_person(brush, dog.color, Int(dog), (age * 10.0).sin(), 1.1)
      brush.pen.translate(36, 6.0 - 7.0 * (age * 7.0).sin().abs())
      brush.pen.scale(-1, 1)
      paint_dog(brush, dog, Pose { wag: age * 30.0 })
    })

    brush.upright_at(gate.spot() - gate.outward() * 50.0, () => {
      thanks = if is_tipping { "♥ ${reunion.tip()}" } else { "♥" }
      brush.tag(thanks, point(0.0, -age * 12.0), 20.0, ink, "#ffd95e")
    })
  })
}
