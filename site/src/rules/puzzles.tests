import ./chains { chain_from }
import ./grounds { on_lawn }
import ./pack { Refusal }
import ./samples { each_puzzle, play_for, take_advice }
import ./session { Session, ToolRefusal }
import ./tools { Tool }

fn uses_left(session: Session) -> List<Int?> { Tool.all.map(tool => session.uses_left(tool)) }

fn throw_until_home(edit session: Session, gate: Gate, dog: Dog) {
  session.make_move(:biscuit, :ball(gate.spot()))
  while session.park.pack.is_loose(dog) and session.park.seconds < 60.0 { session.play(0.02) }
}

test "Two pairs earns three stars in four moves, and two in five" {
  (wastes_a_whistle, stars) = each((false, 3), (true, 2))
  var session = Session.of_puzzle(:two_pairs)
  if wastes_a_whistle { session.make_move(:biscuit, :whistle) }
  session.make_move(:pepper, :toy(:noodle))
  throw_until_home(edit session, :oak, :pepper)
  expect session.park.seconds < 6.0 and session.queue() == [:mochi, :noodle]
  throw_until_home(edit session, :ivy, :mochi)
  expect session.queue() == [:noodle]
  throw_until_home(edit session, :pond, :noodle)
  expect session.queue() == [:biscuit] and session.park.pack.target_of(:biscuit) == :ball
  expect session.puzzle_stars() is none
  play_for(edit session, 45)
  expect session.is_over() and not session.is_stuck() and session.puzzle_stars() == stars
}

expect [0, 4, 5, 6, 9].map(moves => Int(two_pairs.stars_for_moves(moves))) == [3, 3, 2, 1, 1]

test "a move spends one use, a refused one spends none, and a spent tool is refused" {
  var session = Session.of_puzzle(:two_pairs)
  expect session.make_move(:pepper, :ball(point(0.0, 0.0))) fails Refusal.knows_the_trick
  expect session.make_move(:pepper, :toy(:pepper)) fails Refusal.chasing_itself
  expect uses_left(session) == [3, 1, 1]
  session.make_move(:noodle, :whistle)
  expect session.make_move(:biscuit, :whistle) fails ToolRefusal.none_left(:whistle)
  expect uses_left(session) == [3, 1, 0] and session.park.pack.chaser_of(:keeper) == Dog.noodle
  expect uses_left(Session(:morning, 7)) == [none, none, none]
}

// Spends every tool but the toy.
fn squandered() -> Session {
  var session = Session.of_puzzle(:two_pairs)
  for _ in 0..3 { session.make_move(:biscuit, :ball(point(-300.0, 0.0))) }
  session.make_move(:noodle, :whistle)
  session
}

test "a puzzle ends unsolved 30 seconds after its last tool is spent, and then stands still" {
  var session = squandered()
  play_for(edit session, each(0, 35))
  expect not session.is_over()
  session.make_move(:pepper, :toy(:mochi))
  play_for(edit session, 29)
  expect not session.is_over()
  play_for(edit session, 2)
  expect session.is_stuck() and session.reunions.is_empty() and session.puzzle_stars() is none

  session.park.body(:pepper).spot = point(-230.0, -250.0)
  play_for(edit session, 1)
  expect session.is_stuck() and session.reunions.is_empty()
}

test "a dog that goes home starts the 30 seconds again" {
  var session = squandered()
  session.make_move(:pepper, :toy(:mochi))
  play_for(edit session, 20)
  session.park.body(:pepper).spot = point(-230.0, -250.0)
  play_for(edit session, 29)
  expect session.reunions.size == 1 and not session.is_over()
  play_for(edit session, 2)
  expect session.is_stuck()
}

test "Show me solves every puzzle at par, at any frame rate, and earns nothing" {
  (puzzle, frame_rate) = (each_puzzle(), each(4, 30, 50, 60, 75, 120, 144))
  var session = Session.of_puzzle(puzzle, is_shown: true)
  expect session.make_move(puzzle.layout().dogs()[3], :whistle) fails ToolRefusal.being_shown
  while not session.is_over() and session.park.seconds < 60.0 {
    session.play(1.0 / F64(frame_rate))
  }

  expect session.is_everyone_home() and session.moves.size == puzzle.layout().par
  expect session.puzzle_stars() is none
}

// Makes the solution's moves as a player would, each late by its own number of seconds.
fn expect_solved_at_par(puzzle: Puzzle, delays: [F64], frame: F64) {
  var session = Session.of_puzzle(puzzle)
  for place, cue in puzzle.layout().solution {
    while session.park.seconds < cue.at + delays[place] { session.play(frame) }
    session.make_move(cue.dog, cue.lure)
  }

  while not session.is_over() and session.park.seconds < 60.0 { session.play(frame) }
  expect session.moves.size == puzzle.layout().par and session.puzzle_stars() == 3
}

test "every puzzle is solved at par, whichever of its moves are half a second late" {
  puzzle = each_puzzle()
  expect_solved_at_par(puzzle, puzzle.layout().solution.map(_ => each(0.0, 0.5)), 0.02)
}

test "every puzzle is solved at par with each move late by anything up to half a second" (
  puzzle: Puzzle,
  lateness: [u8; 5],
  frame_rate: u8,
) {
  expect_solved_at_par(puzzle, lateness.map(it => F64(it) / 510.0), 1.0 / (20.0 + F64(frame_rate)))
}

test "in every puzzle each dog has one part, starts on the lawn, and ranks all the others" {
  layout = each_puzzle().layout()
  expect Set.of(layout.dogs()).size == layout.cast.size
  for part in layout.cast {
    expect on_lawn(part.spot) == part.spot
    expect (part.favorites + [part.dog]).sorted_by(dog => Int(dog))
      == layout.dogs().sorted_by(dog => Int(dog))
  }
}

fn opening_loops(puzzle: Puzzle) -> Int {
  pack = Session.of_puzzle(puzzle).park.pack
  pack.targets.count((dog, _) => {
    chain = chain_from(pack, dog)
    chain.is_loop() and chain.ahead.all(other => Int(other) > Int(dog))
  })
}

expect Puzzle.all.map(opening_loops) == [2, 2, 2, 1, 2, 3, 1, 4]

test "doing nothing for ten minutes brings no dog home, in any puzzle" {
  set_time_limit(120s)
  var session = Session.of_puzzle(each_puzzle())
  play_for(edit session, 600)
  expect session.reunions.is_empty() and not session.is_over()
}

test "obeying the outings' advice, quickly or slowly, solves only the first puzzle" {
  set_time_limit(120s)
  (puzzle, steps_between) = (each_puzzle(), each(1, 50, 150, 400))
  var session = Session.of_puzzle(puzzle)
  for step in 0..6000 {
    if step % steps_between == 0 { take_advice(edit session) }
    session.play(0.02)
  }

  expect session.is_everyone_home() == (puzzle == :two_pairs)
}

// Plays a solution, leaving out any move that's refused.
fn is_solved_by(take session: Session, cues: [Cue]) -> Bool {
  for cue in cues {
    while session.park.seconds < cue.at { session.play(0.02) }
    session.make_move(cue.dog, cue.lure) catch _ {}
  }

  play_for(edit session, 30)
  session.is_everyone_home()
}

test "two puzzles turn on a bush that hides a favorite, and two on the whistle" {
  for puzzle in [Puzzle.hide_and_seek, Puzzle.closing_time] {
    var bare = Session.of_puzzle(puzzle)
    bare.park.bushes = []
    expect not is_solved_by(bare, puzzle.layout().solution)
  }

  for puzzle in [Puzzle.to_heel, Puzzle.closing_time] {
    cues = puzzle.layout().solution
    expect is_solved_by(Session.of_puzzle(puzzle), cues)
    expect not is_solved_by(Session.of_puzzle(puzzle), cues.filter(cue => cue.lure != :whistle))
  }
}
