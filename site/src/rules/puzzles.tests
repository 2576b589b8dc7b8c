import ./pack { Refusal }
import ./samples { play_for }
import ./session { Session }
import ./tools { Tool }

fn uses_left(session: Session) -> List<Int?> { Tool.all.map(tool => session.uses_left(tool)) }

fn throw_until_home(edit session: Session, gate: Gate, dog: Dog) {
  session.make_move(:biscuit, :ball(gate.spot()))
  while session.park.pack.is_loose(dog) and session.park.seconds < 60.0 { session.play(0.02) }
}

test "Two pairs earns three stars in four moves, and two in five" {
  (wastes_a_whistle, stars) = each((false, 3), (true, 2))
  var session = Session.of_puzzle(:two_pairs)
  if wastes_a_whistle { session.make_move(:biscuit, :whistle) }
  session.make_move(:pepper, :toy(:noodle))
  throw_until_home(edit session, :oak, :pepper)
  expect session.park.seconds < 6.0 and session.queue() == [:mochi, :noodle]
  throw_until_home(edit session, :ivy, :mochi)
  expect session.queue() == [:noodle]
  throw_until_home(edit session, :pond, :noodle)
  expect session.queue() == [:biscuit] and session.park.pack.target_of(:biscuit) == :ball
  expect session.puzzle_stars() is none
  play_for(edit session, 45)
  expect session.is_over() and not session.is_stuck() and session.puzzle_stars() == stars
}

expect [0, 4, 5, 6, 9].map(moves => Int(two_pairs.stars_for(moves))) == [3, 3, 2, 1, 1]

test "a move spends one use, a refused one spends none, and a spent tool is refused" {
  var session = Session.of_puzzle(:two_pairs)
  expect session.make_move(:pepper, :ball(point(0.0, 0.0))) fails Refusal.knows_the_trick
  expect session.make_move(:pepper, :toy(:pepper)) fails Refusal.chasing_itself
  expect uses_left(session) == [3, 1, 1]
  session.make_move(:noodle, :whistle)
  expect session.make_move(:biscuit, :whistle) fails Refusal.none_left(:whistle)
  expect uses_left(session) == [3, 1, 0] and session.park.pack.chaser_of(:keeper) == Dog.noodle
  expect uses_left(Session(:morning, 7)) == [none, none, none]
}

// Spends every tool but the toy.
fn squandered() -> Session {
  var session = Session.of_puzzle(:two_pairs)
  for _ in 0..3 { session.make_move(:biscuit, :ball(point(-300.0, 0.0))) }
  session.make_move(:noodle, :whistle)
  session
}

test "a puzzle ends unsolved 30 seconds after its last tool is spent, and then stands still" {
  var session = squandered()
  play_for(edit session, each(0, 35))
  expect not session.is_over()
  session.make_move(:pepper, :toy(:mochi))
  play_for(edit session, 29)
  expect not session.is_over()
  play_for(edit session, 2)
  expect session.is_stuck() and session.reunions.is_empty() and session.puzzle_stars() is none

  session.park.body(:pepper).spot = point(-230.0, -250.0)
  play_for(edit session, 1)
  expect session.is_stuck() and session.reunions.is_empty()
}

test "a dog that goes home starts the 30 seconds again" {
  var session = squandered()
  session.make_move(:pepper, :toy(:mochi))
  play_for(edit session, 20)
  session.park.body(:pepper).spot = point(-230.0, -250.0)
  play_for(edit session, 29)
  expect session.reunions.size == 1 and not session.is_over()
  play_for(edit session, 2)
  expect session.is_stuck()
}
