// Fits the park to a canvas of any shape.
import ../rules/grounds { Point, point }

// This much of the world always shows: the lawn, and room for the owners outside its fence.
const long_side = 1040.0
const short_side = 720.0

// The size is in the canvas's pixels, and `density` of those make one of the page's.
pub data Camera { width: F64, height: F64, density: F64 = 1.0 }

// On a canvas that's taller than it's wide, x and y change places, so that the park fills a phone.
pub fn Camera.is_turned(self) -> Bool { @height > @width }

pub fn Camera.zoom(self) -> F64 {
  min(max(@width, @height) / long_side, min(@width, @height) / short_side)
}

// Takes a direction in the park to one on the screen, or the other way about.
pub fn Camera.turn(self, way: Point) -> Point {
  if @is_turned() { point(way.y, way.x) } else { way }
}

pub fn Camera.to_screen(self, spot: Point) -> Point {
  @turn(spot) * @zoom() + point(@width, @height) / 2.0
}

pub fn Camera.to_park(self, pixel: Point) -> Point {
  @turn(pixel - point(@width, @height) / 2.0) / @zoom()
}

// Things that stand up are drawn larger than life in a park that's on end, since that's usually on
// a small screen. Their units are called upright ones.
pub fn Camera.upright_zoom(self) -> F64 {
  @zoom() * (if @is_turned() { 1.25 } else { 1.0 })
}

// Where a spot is, in upright units from the canvas's top left corner.
pub fn Camera.upright(self, spot: Point) -> Point { @to_screen(spot) / @upright_zoom() }

pub fn Camera.upright_size(self) -> Point { point(@width, @height) / @upright_zoom() }

// Lettering shrinks with the park only until it would be hard to read. Both sizes are upright ones.
pub fn Camera.legible(self, size: F64) -> F64 {
  max(size, (6.0 + 0.4 * size) * @density / @upright_zoom())
}
