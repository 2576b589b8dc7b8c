// Tells a click from a drag, and notices the second click of a double click. It hears the whole
// page, since the first may have been on a badge or a sheet that has gone by the second.
import browser
import ./rules/grounds { Point, distance, point }

// This is in the window's pixels, so that a hand may shake as much on any screen.
const slack = 12.0
const double_click_ms = 500.0

data Stroke { from: Point, to: Point, ended_at: F64 }

var last: Stroke? = none
var pressed_pixel = point(0.0, 0.0)
var was_repeat = false

pub fn position_of(event: PointerEvent) -> Point { point(event.client_x, event.client_y) }

pub fn is_click(from: Point, to: Point) -> Bool { distance(from, to) < slack }

// Whether a press comes soon after the one before, and near to where that ended or, if it was a
// click, began.
pub fn begins_repeat(press: PointerEvent) -> Bool {
  before = @last else return false
  pixel = position_of(press)
  is_near = distance(before.to, pixel) <= slack
    or (is_click(before.from, before.to) and distance(before.from, pixel) <= slack)
  is_near and press.time_stamp - before.ended_at <= double_click_ms
}

// Whether a button's click came of such a press. One that a key makes has a count of 0.
pub fn is_repeat(click: PointerEvent) -> Bool { click.click_count > 0 and @was_repeat }

// A press doesn't bubble out of a dialog, so where it was is caught on its way in.
pub fn follow_presses() {
  document.on_pointerdown(
    event => @pressed_pixel = point(event.client_x, event.client_y),
    capture: true,
  )
}

pub fn note_press(event: PointerEvent) { @was_repeat = begins_repeat(event) }

pub fn note_release(event: PointerEvent) {
  if event.button != 0 { return }
  @last = Stroke { from: @pressed_pixel, to: position_of(event), ended_at: event.time_stamp }
}
