// A dog, seen from the side. It faces right, with the middle of its back at the origin.
import browser
import ../rules/dogs { Dog }
import ../rules/grounds { Point, direction, point }
import ./brush { Brush, ink }

pub const mud_color = "#6b4a2b"

type Ears = floppy | pricked
type Fur = smooth | spotted | fluffy

// `length` is half the back's, `girth` is half the body's height, and `trim` is the ears' color.
data Breed {
  coat: Literal,
  trim: Literal,
  length: F64,
  girth: F64,
  legs: F64,
  snout: F64,
  ears: Ears,
  fur: Fur,
}

fn breed(coat: Literal, trim: Literal, build: [F64; 4], ears: Ears, fur: Fur) -> Breed {
  [length, girth, legs, snout] = build
  Breed { coat, trim, length, girth, legs, snout, ears, fur }
}

table breed_of(dog: Dog) -> Breed {
  :biscuit => breed("#e8ac55", "#bf7c2c", [12.0, 7.0, 9.0, 6.0], :floppy, :smooth)
  :noodle  => breed("#a4552a", "#6c3317", [16.0, 5.5, 4.0, 7.5], :floppy, :smooth)
  :pepper  => breed("#fffdf7", "#2b2726", [12.0, 6.5, 11.0, 6.0], :floppy, :spotted)
  :mochi   => breed("#fff8ea", "#ecc9a4", [9.0, 7.5, 5.0, 4.0], :pricked, :fluffy)
  :ziggy   => breed("#8d96a3", "#626b78", [12.0, 5.0, 14.0, 8.0], :floppy, :smooth)
  :waffles => breed("#ee9440", "#cf7422", [13.0, 7.0, 4.0, 5.5], :pricked, :smooth)
  :bruno   => breed("#6a4430", "#432a1d", [13.0, 8.5, 9.0, 6.0], :floppy, :smooth)
  :fifi    => breed("#fbe3d4", "#f2bfa8", [10.0, 5.5, 13.0, 6.5], :floppy, :fluffy)
  :scout   => breed("#c9924e", "#3b302a", [13.0, 7.0, 10.0, 7.0], :pricked, :smooth)
  :olive   => breed("#faf1df", "#9a552b", [11.0, 6.5, 7.0, 5.5], :floppy, :spotted)
  :tank    => breed("#e6c99b", "#4a3a30", [9.0, 8.5, 5.0, 3.0], :floppy, :smooth)
  :luna    => breed("#e4e9ef", "#66727f", [12.0, 7.0, 10.0, 6.0], :pricked, :smooth)
  :pip     => breed("#d9a877", "#b37f4d", [8.0, 5.0, 6.0, 4.0], :pricked, :smooth)
  :rufus   => breed("#c8552b", "#963718", [12.0, 6.5, 10.0, 6.5], :floppy, :fluffy)
}

// `stride` and `wag` are angles that go round and round. `effort` and `mud` are from 0 to 1.
pub data Pose { stride: F64 = 0.0, wag: F64 = 0.0, effort: F64 = 0.0, mud: F64 = 0.0 }

pub fn paint_shadow(brush: Brush, dog: Dog) {
  look = breed_of(dog)
  brush.oval(0.0, look.girth + look.legs, look.length + 7.0, 4.0, "rgb(40 70 30 / 0.2)")
}

pub fn paint_dog(brush: Brush, dog: Dog, pose: Pose) {
  look = breed_of(dog)
  paint_legs(brush, look, pose.stride + 0.9, pose.effort, look.trim)
  paint_tail(brush, look, pose.wag)
  paint_legs(
    brush,
    look,
    pose.stride,
    pose.effort,
    if pose.mud > 0.5 { mud_color } else { look.coat },
  )
  paint_trunk(brush, look, dog.color)
  paint_spots(brush, look, (pose.mud * 10.0).to_int_clamped(0, 10), 2.4, mud_color)
  paint_head(brush, look, pose)
}

fn paint_legs(brush: Brush, look: Breed, stride: F64, effort: F64, color: Str) {
  for end in [-1.0, 1.0] {
    hip = point(end * (look.length - 3.0), look.girth - 3.0)
    swing = end * effort * (0.35 + 0.8 * stride.sin())
    brush.line([hip, hip + point(swing.sin(), swing.cos()) * (look.legs + 2.0)], 3.8, color)
  }
}

fn paint_tail(brush: Brush, look: Breed, wag: F64) {
  root = point(-look.length - 1.0, -2.0)
  tip = root + direction(-2.3 + 0.4 * wag.sin()) * 11.0
  brush.line([root, tip], 3.4, look.coat)
  brush.dot(tip, if look.fur == :fluffy { 4.6 } else { 1.9 }, look.trim)
}

fn paint_trunk(brush: Brush, look: Breed, jacket: Str) {
  (length, girth) = (look.length + 3.0, look.girth)
  brush.box(-length, -girth, 2.0 * length, 2.0 * girth, girth, look.coat)
  match look.fur {
    :smooth => {}
    :spotted => paint_spots(brush, look, 12, 1.5, look.trim)
    :fluffy => for end in [-1.0, 1.0] {
      brush.dot(point(end * (length - 5.0), 0.0), girth + 1.5, look.coat)
    }
  }

  brush.box(-length * 0.5, -girth - 0.8, length, 2.0 * girth + 0.4, 3.0, jacket)
}

fn paint_spots(brush: Brush, look: Breed, count: Int, radius: F64, color: Str) {
  for i in 1..=count {
    spot = point((F64(i) * 2.1).sin() * look.length, (F64(i) * 5.3).cos() * (look.girth - 2.0))
    brush.dot(spot, radius, color)
  }
}

fn paint_head(brush: Brush, look: Breed, pose: Pose) {
  head = point(look.length + 2.0, -look.girth - 1.0)
  nose = head + point(look.snout + 3.0, 2.0)
  if pose.effort > 0.3 {
    brush.line([nose + point(-2.0, 3.0), nose + point(-4.0, 6.5)], 3.0, "#f0708a")
  }

  brush.dot(head, 7.2, look.coat)
  brush.line([head + point(2.0, 2.0), nose], 6.6, look.coat)
  brush.dot(nose + point(2.2, -1.2), 2.0, ink)
  brush.dot(head + point(2.8, -1.8), 2.1, "white")
  brush.dot(head + point(3.3, -1.8), 1.4, ink)
  paint_ear(brush, look, head, pose.effort * (0.9 + 0.4 * pose.stride.cos()))
}

// `lift` is the angle by which the wind has blown the ear back.
fn paint_ear(brush: Brush, look: Breed, head: Point, lift: F64) {
  match look.ears {
    :floppy => {
      root = head + point(-3.0, -4.0)
      brush.line([root, root + direction(1.8 + lift) * 7.5], 5.6, look.trim)
    }
    :pricked => {
      brush.trace([
        head + point(-7.0, -2.0),
        head + point(-4.0 - 3.0 * lift, -15.0),
        head + point(1.5, -6.0),
      ])
      brush.fill(look.trim)
    }
  }
}
