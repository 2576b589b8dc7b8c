// Fits the park to a canvas of any shape.
import ../rules/grounds { Point, point }

// This much of the world always shows: the lawn, and room for the owners outside its fence.
const long_side = 1040.0
const short_side = 720.0

pub data Camera { width: F64, height: F64 }

// On a canvas that's taller than it's wide, x and y change places, so that the park fills a phone.
pub fn Camera.is_turned(self) -> Bool { @height > @width }

pub fn Camera.zoom(self) -> F64 {
  min(max(@width, @height) / long_side, min(@width, @height) / short_side)
}

// Takes a direction in the park to one on the screen, or the other way about.
pub fn Camera.turn(self, way: Point) -> Point {
  if @is_turned() { point(way.y, way.x) } else { way }
}

pub fn Camera.to_screen(self, spot: Point) -> Point {
  @turn(spot) * @zoom() + point(@width, @height) / 2.0
}

pub fn Camera.to_park(self, pixel: Point) -> Point {
  @turn(pixel - point(@width, @height) / 2.0) / @zoom()
}
