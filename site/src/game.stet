// The outing or puzzle that's being played, its clock, and the sheet that's open over it.
import router
import ./aim
import ./records
import ./rules/dogs { Dog }
import ./rules/outings { Outing }
import ./rules/puzzles { Puzzle }
import ./rules/session { Session }
import ./rules/tools { Lure, Tool }
import ./sound { Sound }

// A hidden tab gets no frames, so a longer gap than this isn't made up.
const longest_frame = 0.25

// Time runs at this rate while the player aims.
const slow_motion = 0.12

// The sketch grows for as long as the dogs run. So the demo starts over after this many seconds,
// and a game that has been left alone for as long pauses itself.
const idle_seconds = 90.0

pub type Sheet = menu | help | drawing | results

// The demo is a pack that runs by itself behind the menu.
pub var session = new_demo()
pub var is_demo = true
pub var is_paused = false

// A real game waits while a sheet is open over it.
pub var sheet: Sheet? = :menu

var last_active_at = 0.0
var has_thrown = false

// A newcomer is shown how to throw the ball, until they have done it. It's part of the advice, so
// a puzzle doesn't show it.
pub live needs_showing = not @is_demo and not @has_thrown and @session.puzzle() is none

fn random_park() -> Int { 1 + Random.below(9999) }

fn new_demo() -> Session { Session(:evening, random_park()) }

// An address such as /?park=7 deals the same dogs each time.
pub fn start(outing: Outing) {
  play(Session(outing, router.query("park")?.to_int() else random_park()))
}

pub fn start_puzzle(puzzle: Puzzle) {
  play(Session.of_puzzle(puzzle))
  @is_paused = true
}

pub fn show_solution(puzzle: Puzzle) { play(Session.of_puzzle(puzzle, is_shown: true)) }

pub fn replay() {
  match @session.occasion {
    :outing(outing, seed) => play(Session(outing, seed))
    :puzzle(puzzle) => start_puzzle(puzzle)
  }
}

fn play(take fresh: Session) {
  @session = fresh
  @is_demo = false
  @is_paused = false
  @sheet = none
  @last_active_at = 0.0
  aim.take_up(:ball)

  // A row that was disabled or removed may not have said that it lost the focus.
  aim.focus_row(none)
}

pub fn toggle_pause() {
  @is_paused = not @is_paused
  @last_active_at = @session.park.seconds
}

pub fn open_sheet(wanted: Sheet) {
  aim.cancel()
  @sheet = wanted
}

// A finished game is kept until another starts, so that its drawing can still be saved.
pub fn close_sheet() {
  if @is_demo {
    start(:morning)
  } else if @sheet == Sheet.results {
    @sheet = :menu
  } else if @session.is_over() {
    @sheet = :results
  } else {
    @sheet = none
  }
}

pub fn make_move(dog: Dog, lure: Lure) {
  @last_active_at = @session.park.seconds
  @session.make_move(dog, lure)
  if lure is :ball(_) { @has_thrown = true }
  sound.play(sound_of(lure.tool()))
}

pub fn take_back() {
  @session.take_back()
  @last_active_at = @session.park.seconds
}

table sound_of(tool: Tool) -> Sound {
  :ball    => :throw
  :toy     => :squeak
  :whistle => :whistle
}

task run_clock {
  run while @is_demo or (not @is_paused and @sheet is none)

  var last_frame = await Window.next_frame()
  loop {
    now = await Window.next_frame()
    rate = if aim.leader is none { 1.0 } else { slow_motion }
    advance(rate * min((now - last_frame) / 1000.0, longest_frame))
    rest_if_idle()
    last_frame = now
  }
}

fn advance(seconds: F64) {
  (arrivals, reunions, heaps) =
    (@session.arrived_at.size, @session.reunions.size, @session.park.puddles.size)
  moves = @session.moves.size
  @session.play(seconds)

  if @is_demo { return }
  for move in @session.moves[moves..] { sound.play(sound_of(move.tool)) }
  if @session.arrived_at.size > arrivals { sound.play(:call) }
  if @session.reunions.size > reunions { sound.play(:chime) }
  if @session.park.puddles.size > heaps { sound.play(:splat) }
}

fn rest_if_idle() {
  if @is_demo {
    if @session.park.seconds > idle_seconds { @session = new_demo() }
  } else if @session.park.seconds > @last_active_at + idle_seconds {
    @is_paused = true
  }
}

task finish {
  run while @session.is_over() and not @is_demo

  match @session.occasion {
    :outing(outing, _) => records.submit_tips(outing, @session.total_tips())
    :puzzle(puzzle) => if @session.puzzle_stars() is some(earned) {
      records.submit_stars(puzzle, earned)
    }
  }

  // The last owner gets a moment to walk off.
  if @session.is_everyone_home() { await sleep(2s) }
  open_sheet(:results)
}
