// A canvas's pen that works in the park's units, with the few shapes that every picture is made of.
import browser
import math { tau }
import ../rules/grounds { Point, point }
import ./camera { Camera }

pub const ink = "#33291f"
pub const paper = "#fdf7e8"

pub data Brush { pen: CanvasRenderingContext2D, camera: Camera }

pub fn camera_of(canvas: HTMLCanvasElement) -> Camera {
  Camera { width: F64(canvas.width), height: F64(canvas.height), density: density() }
}

fn density() -> F64 { min(window.device_pixel_ratio, 2.0) }

pub fn Brush.on(canvas: HTMLCanvasElement) -> Brush? {
  pen = try canvas.get_context("2d")
  camera = camera_of(canvas)
  (along, across) = if camera.is_turned() { (0.0, camera.zoom()) } else { (camera.zoom(), 0.0) }
  pen.set_transform(along, across, across, along, camera.width / 2.0, camera.height / 2.0)
  pen.line_cap = :round
  pen.line_join = :round
  Brush { pen, camera }
}

// A brush for one small picture, which is `span` units wide and has the origin in its middle.
pub fn Brush.close_up(canvas: HTMLCanvasElement, span: F64) -> Brush? {
  brush = try Brush.on(canvas)
  (width, height) = (brush.camera.width, brush.camera.height)
  brush.pen.set_transform(width / span, 0, 0, width / span, width / 2.0, height / 2.0)
  brush
}

// Gives a canvas a pixel for each of the screen's. Returns true if that changed it, and so wiped
// it.
pub fn fit_to_screen(canvas: HTMLCanvasElement) -> Bool {
  width = (F64(canvas.client_width) * density()).to_int_clamped(1)
  height = (F64(canvas.client_height) * density()).to_int_clamped(1)
  if canvas.width == width and canvas.height == height { return false }
  canvas.width = width
  canvas.height = height
  true
}

// Runs `draw` with the origin at `spot` and y pointing down the screen, for things that stand up.
pub fn Brush.upright_at(self, spot: Point, draw: fn()) {
  pixel = @camera.to_screen(spot)
  zoom = @camera.upright_zoom()
  @pen.save()
  @pen.set_transform(zoom, 0, 0, zoom, pixel.x, pixel.y)
  draw()
  @pen.restore()
}

pub fn Brush.faded(self, opacity: F64, draw: fn()) {
  @pen.save()
  @pen.global_alpha = @pen.global_alpha * opacity.clamp(0.0, 1.0)
  draw()
  @pen.restore()
}

pub fn Brush.dotted(self, draw: fn()) {
  @pen.save()
  @pen.set_line_dash([0.5, 8.0])
  draw()
  @pen.restore()
}

// Empties the canvas, or floods it with a color.
pub fn Brush.clear(self, color: Str? = none) {
  @pen.save()
  @pen.reset_transform()
  @pen.clear_rect(0, 0, @camera.width, @camera.height)
  if color is some(flood) { @box(0.0, 0.0, @camera.width, @camera.height, 0.0, flood) }
  @pen.restore()
}

pub fn Brush.oval(self, x: F64, y: F64, across: F64, down: F64, color: Str, tilt: F64 = 0.0) {
  @pen.begin_path()
  @pen.ellipse(x, y, across, down, tilt, 0, tau)
  @fill(color)
}

pub fn Brush.dot(self, center: Point, radius: F64, color: Str) {
  @oval(center.x, center.y, radius, radius, color)
}

pub fn Brush.box(self, x: F64, y: F64, width: F64, height: F64, corner: F64, color: Str) {
  @pen.begin_path()
  @pen.round_rect(x, y, width, height, corner)
  @fill(color)
}

pub fn Brush.line(self, points: [Point], width: F64, color: Str) {
  @trace(points)
  @stroke(width, color)
}

pub fn Brush.trace(self, points: [Point]) {
  @pen.begin_path()
  for spot in points { @pen.line_to(spot.x, spot.y) }
}

pub fn Brush.fill(self, color: Str) {
  @pen.fill_style = color
  @pen.fill()
}

pub fn Brush.stroke(self, width: F64, color: Str) {
  @pen.line_width = width
  @pen.stroke_style = color
  @pen.stroke()
}

// Sets the font for a tag, and returns half of its width and height.
pub fn Brush.measure_tag(self, text: Str, size: F64) -> Point {
  legible = @camera.legible(size)
  @pen.font = "700 {legible}px ui-rounded, 'Trebuchet MS', system-ui, sans-serif"
  point((@pen.measure_text(text).width + legible) / 2.0, legible * 0.8)
}

pub fn Brush.plate(self, center: Point, half: Point, color: Str) {
  @box(center.x - half.x, center.y - half.y, 2.0 * half.x, 2.0 * half.y, half.y * 0.75, color)
}

// Writes on an upright, rounded tag whose middle is at `center`.
pub fn Brush.tag(self, text: Str, center: Point, size: F64, color: Str, background: Str) {
  half = @measure_tag(text, size)
  @plate(center, half, background)
  @pen.text_align = :center
  @pen.fill_style = color
  @pen.fill_text(text, center.x, center.y + half.y * 0.44)
}
