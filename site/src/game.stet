// The outing that's being played, and its clock.
import router
import ./aim
import ./rules/dogs { Dog }
import ./rules/session { Session }
import ./rules/tools { Lure }

// A slow frame is played as several short steps, so that the curves are the same on any screen.
const longest_step = 0.02

// A hidden tab gets no frames, so a longer gap than this isn't made up.
const longest_frame = 0.25

// Time runs at this rate while the player aims.
const slow_motion = 0.12

pub type Sheet = | drawing

pub var session = new_session()
pub var is_paused = false

// The game waits while a sheet is open over it.
pub var sheet: Sheet? = none

// An address such as /?park=7 deals the same dogs each time.
fn new_session() -> Session {
  Session(:morning, router.query("park")?.to_int() else Random.below(100_000))
}

pub fn toggle_pause() { @is_paused = not @is_paused }

pub fn open_sheet(wanted: Sheet) {
  aim.cancel()
  @sheet = wanted
}

pub fn close_sheet() { @sheet = none }

pub fn use_lure(dog: Dog, lure: Lure) { tools.use_lure(edit @session.park, dog, lure) }

task run_clock {
  run while not @is_paused and @sheet is none

  var last_frame = await Window.next_frame()
  loop {
    now = await Window.next_frame()
    rate = if aim.leader is none { 1.0 } else { slow_motion }
    advance(rate * min((now - last_frame) / 1000.0, longest_frame))
    last_frame = now
  }
}

fn advance(seconds: F64) {
  steps = (seconds / longest_step).ceil().to_int_clamped(1)
  for _ in 0..steps { @session.advance(seconds / F64(steps)) }
}
