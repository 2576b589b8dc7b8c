import ./grounds { is_in_sight, point }
import ./outings { Outing }
import ./samples { each_puzzle, play_for, send_home, take_advice }

fn pick_of(choice: Target, hidden: [Dog] = []) -> NextPick { NextPick { choice, hidden } }

test "the next picks in Two pairs pass over the favorites behind the bush, and come true" {
  var session = Session.of_puzzle(:two_pairs)
  expect next_pick(session, :biscuit) == pick_of(:dog(:pepper), hidden: [:mochi])
  expect next_pick(session, :pepper) == pick_of(:dog(:biscuit), hidden: [:noodle])
  expect next_pick(session, :noodle) == pick_of(:dog(:mochi))
  expect next_pick(session, :mochi) == pick_of(:dog(:noodle))

  session.make_move(:biscuit, :ball(point(0.0, -200.0)))
  expect next_pick(session, :biscuit) == pick_of(:dog(:noodle))
  session.make_move(:noodle, :ball(point(0.0, 200.0)))
  expect session.park.pack.target_of(:biscuit) == :dog(:noodle)
}

test "a wanted dog that sees nobody will pick its owner, and then has no next pick" {
  var session = Session.of_puzzle(:hide_and_seek, is_shown: true)
  play_for(edit session, 5)
  expect next_pick(session, :luna) == pick_of(:owner, hidden: [:pip, :rufus])
  expect next_pick(session, :tank) is none
  play_for(edit session, 2)
  expect session.park.pack.target_of(:luna) == :owner and next_pick(session, :luna) is none
}

test "a dog whose owner will come as its target leaves is shown to pick them, and not its tail" {
  var session = Session.of_puzzle(:two_pairs)
  for dog in [Dog.pepper, Dog.mochi] { send_home(edit session, dog) }
  expect session.queue() == [:noodle] and next_pick(session, :biscuit) == pick_of(:owner)
  send_home(edit session, :noodle)
  session.advance(0.02)
  expect session.park.pack.target_of(:biscuit) == :owner and session.park.body(:biscuit).speed > 0.0
}

test "in an outing the last owner comes later, so that dog is shown to pick its tail" {
  var session = Session(:morning, 7)
  while session.park.pack.targets.size > 2 or session.queue().is_empty() {
    take_advice(edit session)
    session.advance(0.02)
  }

  leaving = session.queue()[0]
  last = session.park.pack.targets.keys().filter(dog => dog != leaving)[0]
  session.make_move(last, :toy(leaving))
  expect next_pick(session, last) == pick_of(:tail)
  send_home(edit session, leaving)
  play_for(edit session, 1)
  expect session.park.pack.target_of(last) == :tail and next_pick(session, last) is none
}

// The favorites above `choice` that are staying and behind a bush.
fn hidden_above(session: Session, dog: Dog, choice: Target) -> List<Dog> {
  park = session.park
  var hidden = List<Dog>()
  for other in park.pack.favorites_of(dog) {
    if choice == :dog(other) { break }
    is_staying = park.pack.is_loose(other) and park.pack.target_of(dog) != :dog(other)
    if is_staying and not is_in_sight(park.body(dog).spot, park.body(other).spot, park.bushes) {
      hidden.push(other)
    }
  }

  hidden
}

// Really takes each dog's target away, in a copy of the game, and sees what the dog does.
fn expect_picks_come_true(session: Session) {
  // This leaves the game in a state that a step of no time won't change.
  var now = copy session
  for _ in 0..12 { now.advance(0.0) }

  for dog, target in now.park.pack.targets {
    pick = next_pick(now, dog) else continue
    expect pick.hidden == hidden_above(now, dog, pick.choice)

    var after = copy now
    match target {
      :dog(other) if now.park.pack.wanted.has(other) => send_home(edit after, other)
      :ball => after.park.kit.ball.spent = 1.0
      :keeper => after.park.kit.whistle.spent = 1.0
      else => continue
    }

    after.advance(0.0)

    // A dog may be led home in the same moment, or its pick may be.
    if pick.choice is :dog(chosen) and not after.park.pack.is_loose(chosen) { continue }
    if after.park.pack.is_loose(dog) { expect after.park.pack.target_of(dog) == pick.choice }
  }
}

test "all through every puzzle, each next pick is the one that the dog really makes" {
  var session = Session.of_puzzle(each_puzzle(), is_shown: true)
  while not session.is_over() {
    expect_picks_come_true(session)
    session.play(0.5)
  }
}

test "all through an outing, each next pick is the one that the dog really makes" (
  outing: Outing,
  seed: u16,
) {
  var session = Session(outing, seed)
  for _ in 0..30 {
    take_advice(edit session)
    session.play(2.0)
    expect_picks_come_true(session)
  }
}
