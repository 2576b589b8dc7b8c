import ./grounds { point }
import ./puzzles { Puzzle }
import ./samples { Deed, perform, play_for, send_home }
import ./session { NoTakeBack, Session }
import ./tools { Tool }

// An outing in the park of "Two pairs", since only an outing's move can be taken back later.
fn outing_of_two_pairs() -> Session {
  puzzle = Session.of_puzzle(:two_pairs)
  var session = Session(:morning, 7)
  session.park = puzzle.park
  session.arrived_at = puzzle.arrived_at
  session
}

fn tools_used(session: Session) -> List<Tool> { session.moves.map(move => move.tool) }

test "only the last move that was made is taken back, once, and its use comes back" {
  var session = Session.of_puzzle(:two_pairs)
  expect session.take_back() fails NoTakeBack.no_move
  session.make_move(:pepper, :toy(:noodle))
  session.make_move(:noodle, :whistle)
  expect session.make_move(:pepper, :ball(point(0.0, 0.0))) fails _
  session.take_back()
  expect session.take_back() fails NoTakeBack.only_one
  expect session.park.pack.targets.values()
    == [:dog(:noodle), :dog(:pepper), :dog(:biscuit), :dog(:noodle)]
  expect Tool.all.map(tool => session.uses_left(tool)) == [3, 0, 1]
  expect tools_used(session) == [:toy]
}

test "a dog gets the ball back where it was, whichever move took it, in the air or half chewed" {
  var session = outing_of_two_pairs()
  session.make_move(:biscuit, :ball(point(-300.0, -100.0)))
  session.play(each(0.3, 2.0))
  before = copy session.park.kit
  (dog, lure) = each(
    (Dog.noodle, Lure.ball(point(0.0, 200.0))),
    (Dog.biscuit, Lure.ball(point(0.0, 200.0))),
    (Dog.biscuit, Lure.toy(:mochi)),
    (Dog.biscuit, Lure.whistle),
  )
  session.make_move(dog, lure)
  play_for(edit session, each(1, 12))
  session.take_back()
  expect session.park.pack.chaser_of(:ball) == Dog.biscuit
  expect session.park.goal_of(:biscuit) == before.ball.spot()
  expect session.park.kit.ball.spent == before.ball.spent
}

test "a move that takes a dog from heel to another dog's ball is taken back for both" {
  var session = outing_of_two_pairs()
  session.make_move(:biscuit, :ball(point(-300.0, -100.0)))
  session.make_move(:noodle, :whistle)
  play_for(edit session, 2)
  session.make_move(:noodle, :ball(point(0.0, 200.0)))
  play_for(edit session, 1)
  session.take_back()
  expect session.park.pack.chaser_of(:ball) == Dog.biscuit
  session.play(7.9)
  expect session.park.pack.target_of(:noodle) == :keeper
  session.play(0.2)
  expect session.park.pack.target_of(:noodle) != :keeper
}

test "the ball and the whistle aren't wound back for dogs that the move left alone" {
  var session = outing_of_two_pairs()
  session.make_move(:biscuit, :ball(point(-300.0, -100.0)))
  session.make_move(:noodle, :whistle)
  session.make_move(:pepper, :toy(:noodle))
  play_for(edit session, 2)
  before = copy session.park.kit
  session.take_back()
  expect Kit { ..session.park.kit, toy: before.toy } == before
}

test "a dog whose old target has gone home picks the highest favorite that it can see" {
  var session = outing_of_two_pairs()
  session.make_move(:pepper, :toy(:noodle))
  send_home(edit session, :mochi)
  session.take_back()

  // Noodle is higher on her list, but is behind the bush.
  expect session.park.pack.target_of(:pepper) == :dog(:biscuit) and session.reunions.size == 1
}

test "taking back a toy that changed no target changes none, though its dog has picked since" {
  var session = outing_of_two_pairs()
  session.make_move(:pepper, :toy(:mochi))
  send_home(edit session, :mochi)
  session.park.bushes = []
  session.take_back()
  expect session.park.pack.target_of(:pepper) == :dog(:biscuit) and session.moves.is_empty()
}

test "a dog gets the whistle back though its owner has come, but not once it has gone home" {
  var session = outing_of_two_pairs()
  session.make_move(:noodle, :whistle)
  session.make_move(:noodle, :toy(:mochi))
  send_home(edit session, :pepper)
  expect session.park.pack.admit_owner(:noodle, :pond)
  session.arrived_at[:noodle] = 0.0
  if each(false, true) {
    send_home(edit session, :noodle)
    before = copy session
    expect session.take_back() fails NoTakeBack.gone_home(:noodle)
    expect session.park == before.park and session.moves == before.moves
  } else {
    session.take_back()
    expect session.park.pack.target_of(:noodle) == :keeper
  }
}

test "nobody gets the ball back if the dog that lost it has gone home" {
  var session = outing_of_two_pairs()
  for dog in [Dog.noodle, Dog.biscuit] { session.make_move(dog, :ball(point(0.0, 200.0))) }
  expect session.park.pack.admit_owner(:noodle, :pond)
  session.arrived_at[:noodle] = 0.0
  for dog in [Dog.pepper, Dog.noodle] { send_home(edit session, dog) }
  session.take_back()
  expect session.park.pack.chaser_of(:ball) is none and tools_used(session) == [:ball]
}

test "a puzzle's last use can be taken back until the park runs, and not after" {
  var session = Session.of_puzzle(:two_pairs)
  for _ in 0..3 { session.make_move(:biscuit, :ball(point(-300.0, 0.0))) }
  session.make_move(:noodle, :whistle)
  session.make_move(:pepper, :toy(:mochi))
  var late = copy session
  session.take_back()
  play_for(edit session, 40)
  expect not session.is_over()

  late.play(0.001)
  expect late.take_back() fails NoTakeBack.park_has_run
  play_for(edit late, 31)
  expect late.take_back() fails NoTakeBack.game_over
  expect late.is_stuck()
}

// Some good moves come first, so that dogs are on their way home.
fn game_after(puzzle: Puzzle?, seed: u16, deeds: [Deed]) -> Session {
  var session = if puzzle is some(it) { Session.of_puzzle(it) } else { Session(:morning, seed) }
  for deed in List.filled(seed % 16, Deed.advised) + deeds {
    perform(edit session, deed)
    perform(edit session, :wait(10))
  }

  session
}

test "a move that's taken back at once leaves the game to play out as if it had never been made" (
  puzzle: Puzzle?,
  seed: u16,
  earlier: [Deed; 4],
  slips: [Deed; 3],
  later: [Deed; 4],
) {
  var plain = game_after(puzzle, seed, earlier)
  var slipped = copy plain
  for slip in slips {
    if slip is not :wait(_) { perform(edit slipped, slip) }
    if slipped.moves.size > plain.moves.size { slipped.take_back() }
  }

  for deed in later[..] + [Deed.advised, Deed.wait(79)] {
    perform(edit plain, deed)
    perform(edit slipped, deed)
    expect slipped.park == plain.park and slipped.sketch == plain.sketch
    expect slipped.reunions == plain.reunions and slipped.moves == plain.moves
    expect slipped.is_over() == plain.is_over()
  }
}

test "taking a move back later changes only the targets that it changed, and winds nothing back" (
  puzzle: Puzzle?,
  seed: u16,
  earlier: [Deed; 4],
  slip: Deed,
  tenths: u8,
) {
  before = game_after(each(puzzle, none), seed, earlier[..each(0, 4)])
  var moved = copy before
  perform(edit moved, slip)
  if moved.moves.size == before.moves.size { return }

  var later = copy moved
  later.play(F64(tenths) / 10.0)
  var undone = copy later
  is_final = later.puzzle() is not none and tenths > 0
  undone.take_back() catch reason {
    expect match reason {
      :gone_home(dog) => not later.park.pack.is_loose(dog)
      :park_has_run => is_final
      else => later.is_over()
    }

    expect undone.park == later.park and undone.moves == later.moves
    return
  }

  expect not is_final
  for dog, target in undone.park.pack.targets {
    former = before.park.pack.target_of(dog)
    is_given_again =
      (former, tools_used(moved).last()) is (:ball, some(:ball)) | (:keeper, some(:whistle))
    if moved.park.pack.target_of(dog) == former and not is_given_again {
      expect target == later.park.pack.target_of(dog)
    } else if former is :dog(other) and not later.park.pack.is_loose(other) {
      expect target != former
    } else {
      expect target == former
    }
  }

  expect Park { ..undone.park, pack: later.park.pack, kit: later.park.kit } == later.park
  expect undone.park.pack.wanted == later.park.pack.wanted and undone.moves == before.moves
  expect undone.sketch == later.sketch and undone.reunions == later.reunions
}
