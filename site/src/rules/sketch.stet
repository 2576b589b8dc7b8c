// The record of where the dogs have run, from which the drawing is made.
import ./arrows { Arrow, arrows_in }
import ./dogs { Dog }
import ./grounds { Point, distance }
import ./park { Park }

const point_spacing = 6.0
const seconds_between_threads = 0.15
const units_in_a_meter = 20.0

// One unbroken run. The pen lifts while a dog is in a heap, or flying out of one.
pub data Curve { dog: Dog, points: List<Point> }

// The threads are the arrows between dogs, kept a few times a second. Each touches its dog's curve.
pub type Sketch {
  pub readonly curves: List<Curve> = [],
  pub readonly threads: List<Arrow> = [],
  open_curves: Map<Dog, Int> = Map(),
  threaded_at: F64 = 0.0,
}
  // No dog ever draws on another's curve.
  claim every dog, index in @open_curves { 0 <= index < @curves.size and @curves[index].dog == dog }

pub fn Sketch.new() -> Sketch { Sketch {} }

// Whether each curve of `earlier` is still there, for the same dog and with all of its points.
pub spec fn Sketch.keeps(self, earlier: Sketch) -> Bool {
  earlier.curves.size <= @curves.size and every index, curve in earlier.curves {
    @curves[index].dog == curve.dog
      and curve.points.size <= @curves[index].points.size
      and every at, spot in curve.points { identical(@curves[index].points[at], spot) }
  }
}

// Whether the dog's curve ends at `spot`, or too near it to need another point.
pub spec fn Sketch.reaches(self, dog: Dog, spot: Point) -> Bool {
  @open_curves.get(dog) is some(index)
    and @curves[index].points.last() is some(end)
    and (identical(end, spot) or not (distance(end, spot) >= point_spacing))
}

pub fn Sketch.record(edit self, park: Park) {
  claim @keeps(old self)
  claim every dog, body in park.bodies {
    if park.pack.is_loose(dog) and park.is_on_feet(dog) { @reaches(dog, body.spot) }
  }

  for dog, body in park.bodies {
    invariant @keeps(old self)
    invariant every other, its in park.bodies {
      if not _rest.has(other) and park.pack.is_loose(other) and park.is_on_feet(other) {
        @reaches(other, its.spot)
      }
    }

    if park.pack.is_loose(dog) and park.is_on_feet(dog) {
      @extend(dog, body.spot)
    } else {
      _ = @open_curves.swap_remove(dog)
    }
  }

  if park.seconds - @threaded_at < seconds_between_threads { return }
  @threaded_at = park.seconds
  @threads.append(
    arrows_in(park).filter(arrow => arrow.target is :dog(_) and park.is_on_feet(arrow.dog))
  )
}

fn Sketch.extend(edit self, dog: Dog, spot: Point) {
  claim @keeps(old self) and @reaches(dog, spot)
  claim every other: Dog {
    every place: Point {
      if other != dog and (old self).reaches(other, place) { @reaches(other, place) }
    }
  }

  if @open_curves.get(dog) is some(index) {
    edit points = @curves[index].points
    if distance(points[points.size - 1], spot) >= point_spacing { points.push(spot) }
  } else {
    @open_curves[dog] = @curves.size
    @curves.push(Curve { dog, points: [spot] })
  }
}

// Up to `count` points from the end of a dog's newest curve.
pub fn Sketch.latest(self, dog: Dog, count: Size) -> [Point] {
  index = @curves.find_last_where(curve => curve.dog == dog) else return []
  points = @curves[index].points
  points[max(points.size - count, 0)..]
}

pub fn Sketch.meters_run(self) -> Int {
  var total = 0.0
  for curve in @curves {
    for i in 1..curve.points.size { total += distance(curve.points[i - 1], curve.points[i]) }
  }

  (total / units_in_a_meter).round().to_int_clamped()
}
