// Tells a click from a drag, and notices the second click of a double click. It hears the whole
// page, since the first may have been on a badge or a sheet that has gone by the second. What a
// click then does is decided by `click` in aim.stet.
import browser
import ./rules/grounds { Point, distance, point }

// This is in the window's pixels, so that a hand may shake as much on any screen.
const slack = 12.0
const double_click_ms = 500.0

// `is_repeat` says that if it turns out to be a click, it's the second of a double click.
pub data Press { pixel: Point, is_repeat: Bool }

data FinishedPress { press: Press, end: Point, ended_at: F64 }

var latest = Press { pixel: point(0.0, 0.0), is_repeat: false }
var last_finished: FinishedPress? = none

pub fn position_of(event: PointerEvent) -> Point { point(event.client_x, event.client_y) }

pub fn Press.new(event: PointerEvent) -> Press {
  Press {
    pixel: position_of(event),
    is_repeat: @last_finished is some(before) and before.is_repeated_by(event),
  }
}

// A press that slides less than the slack is a click, and any other is a drag.
pub fn Press.is_click(self, end: Point) -> Bool { distance(@pixel, end) < slack }

// Whether a button's click is the second of a double click. One that a key makes has a count of 0.
pub fn is_repeat(click: PointerEvent) -> Bool { click.click_count > 0 and @latest.is_repeat }

// A press doesn't bubble out of a dialog, so where it was is caught on its way in. Its time isn't
// read here, since in a test the browser's own events aren't on the page's clock.
pub fn follow_presses() {
  document.on_pointerdown(
    event => @latest.pixel = point(event.client_x, event.client_y),
    capture: true,
  )
}

pub fn note_press(event: PointerEvent) { @latest = Press(event) }

pub fn note_release(event: PointerEvent) {
  if event.button != 0 { return }
  @last_finished = FinishedPress {
    press: @latest,
    end: position_of(event),
    ended_at: event.time_stamp,
  }
}

// Whether the next press comes soon after this one, and near to where it ended or, if it was a
// click, began.
fn FinishedPress.is_repeated_by(self, next: PointerEvent) -> Bool {
  pixel = position_of(next)
  is_near = distance(@end, pixel) <= slack
    or (@press.is_click(@end) and distance(@press.pixel, pixel) <= slack)
  is_near and next.time_stamp - @ended_at <= double_click_ms
}
