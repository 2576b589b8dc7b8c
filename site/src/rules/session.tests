import ./grounds { on_lawn, point }
import ./pack { Refusal }
import ./samples { Deed, park_of, perform, play_for, take_advice }
import ./tools { use_lure }

fn play_well(edit session: Session) {
  while not session.is_over() and session.park.seconds < 900.0 {
    take_advice(edit session)
    play_for(edit session, 3)
  }
}

test "an owner lets two strangers run up, and takes the third dog of the train" {
  var session = Session(:morning, 1)
  session.park = park_of([
    (:biscuit, :pepper, -230.0, -100.0),
    (:noodle, :biscuit, -300.0, -60.0),
    (:pepper, :noodle, -380.0, 0.0),
  ])
  expect session.park.pack.admit_owner(:pepper, :oak)
  session.arrived_at[:pepper] = -10.0
  use_lure(edit session.park, :biscuit, :ball(Gate.oak.spot()))
  play_for(edit session, 4)
  expect session.park.pack.targets.keys() == [:biscuit, :noodle]
  expect session.reunions.map(it => (it.dog, it.gate, it.dogs_ahead, it.coat))
    == [(:pepper, :oak, 2, :spotless)]
  expect session.total_tips() == 1 + 2 + 5 + 3
}

test "an owner waits for as long as it takes" {
  var session = Session(:morning, 1)
  play_for(edit session, 3)
  waiting = copy session.park.pack.wanted
  play_for(edit session, 60)
  expect waiting.size == 1 and session.park.pack.wanted == waiting
}

type Blunder = Deed where it is not :advised | :wait(_)

fn expect_in_order(session: Session) {
  park = session.park
  expect park.pack.wanted.size <= session.occasion.owners_at_once()
  expect park.pack.targets.count((_, target) => target == :ball) <= 1
  expect park.pack.targets.count((_, target) => target == :keeper) <= 1
  for dog, body in park.bodies {
    expect distance(body.spot, on_lawn(body.spot)) < 0.001 and 0.0 <= body.mud <= 1.0
    expect park.heaps.count(heap => heap.dogs.has(dog)) <= 1
    expect session.reunions.count(it => it.dog == dog)
      == (if park.pack.is_loose(dog) { 0 } else { 1 })
  }
}

fn expect_recovery(outing: Outing, seed: u16, blunders: [Blunder; 8]) {
  var session = Session(outing, seed)
  for blunder in blunders {
    perform(edit session, blunder)
    play_for(edit session, 2)
    expect_in_order(session)
  }

  play_well(edit session)
  expect_in_order(session)
  expect session.is_over() and session.reunions.size == outing.dog_count
}

test "whatever mess is made, the advice brings every dog home" (
  outing: Outing,
  seed: u16,
  blunders: [Blunder; 8],
) {
  expect_recovery(outing, seed, blunders)
}

test "a crowd of followers can't keep its leader from the ball" {
  throw = Deed.ball(:biscuit, 0, 0)
  expect_recovery(:evening, 56784, [
    :toy(:olive, :ziggy),
    :whistle(:noodle),
    throw,
    throw,
    throw,
    throw,
    :ball(:pepper, 0, 0),
    :toy(:tank, :pepper),
  ])
}

test "each owner comes to a different gate from the last, away from their dog" {
  var session = Session(:evening, each(0..5))
  var gates = List<Gate>()
  for step in 0..9000 {
    if step % 100 == 0 { take_advice(edit session) }
    session.advance(0.02)
    if session.arrived_at.size == gates.size { continue }
    dog = session.queue().last() else panic("an owner has just come")
    gate = session.park.pack.wanted[dog]
    expect gates.last() != gate and distance(session.park.body(dog).spot, gate.spot()) > 200.0
    gates.push(gate)
  }

  expect gates.size == 14
}

test "a dog that a loop carries past its owner earns nothing for a train" {
  var session = Session(:morning, 1)
  session.park = park_of([(:biscuit, :noodle, -400.0, -240.0), (:noodle, :biscuit, 400.0, -240.0)])
  expect session.park.pack.admit_owner(:biscuit, :oak)
  session.arrived_at[:biscuit] = 0.0
  play_for(edit session, 1)
  expect session.reunions.map(it => (it.dog, it.dogs_ahead)) == [(:biscuit, 0)]
}

test "when a dog goes home, its chaser passes over a favorite who is behind a bush" {
  var session = Session(:morning, 1)
  session.park = park_of([
    (:biscuit, :mochi, -300.0, 0.0),
    (:noodle, :pepper, -50.0, 0.0),
    (:pepper, :noodle, -300.0, 200.0),
    (:mochi, :biscuit, -400.0, 0.0),
  ])
  expect session.park.pack.admit_owner(:mochi, :ivy)
  session.arrived_at[:mochi] = 0.0
  session.advance(0.02)
  expect session.park.pack.target_of(:biscuit) == :dog(:pepper)
}

test "a dog whose two favorites go home in one step picks its third, even if it has just lost the ball" {
  var session = Session(:noon, 1)
  session.park = park_of([
    (:biscuit, :mochi, -300.0, 0.0),
    (:noodle, :biscuit, -230.0, -240.0),
    (:pepper, :biscuit, -300.0, 200.0),
    (:ziggy, :biscuit, -350.0, 200.0),
    (:mochi, :biscuit, -400.0, 0.0),
  ])
  owners: List<(Dog, Gate)> = [(:mochi, :ivy), (:noodle, :oak)]
  for (dog, gate) in each(owners, owners.reversed()) {
    expect session.park.pack.admit_owner(dog, gate)
    session.arrived_at[dog] = 0.0
  }

  if each(false, true) {
    use_lure(edit session.park, :biscuit, :ball(point(-300.0, 0.0)))
    session.park.kit.ball.spent = 1.0
  }

  session.advance(0.02)
  expect session.reunions.size == 2 and session.park.pack.target_of(:biscuit) == :dog(:pepper)
}

test "the last dog stays at heel while its owner waits, and goes to them when the whistle wears off" {
  var session = Session(:morning, 7)
  while session.park.pack.targets.size > 1 {
    take_advice(edit session)
    session.advance(0.02)
  }

  dog = session.park.pack.targets.keys()[0]
  use_lure(edit session.park, dog, :whistle)
  play_for(edit session, 9)
  expect session.park.pack.target_of(dog) == :keeper and session.wait_for(dog) > 7.0

  // The player can't keep it from its owner for any longer.
  expect use_lure(edit session.park, dog, :whistle) fails Refusal.knows_the_trick
  for _ in 0..55 { session.advance(0.02) }

  expect session.park.pack.target_of(dog) == :owner
  play_for(edit session, 8)
  expect session.is_over()
}

test "a dog that's after the ball keeps on when its owner comes, until the ball is used up" {
  var session = Session(:morning, 1)
  session.park = park_of([(:biscuit, :noodle, 0.0, -240.0), (:noodle, :biscuit, -80.0, -240.0)])
  use_lure(edit session.park, :biscuit, :ball(point(300.0, -240.0)))
  expect session.park.pack.admit_owner(:biscuit, :bell)
  session.arrived_at[:biscuit] = 0.0
  play_for(edit session, 5)
  expect session.park.pack.target_of(:biscuit) == :ball
  expect distance(session.park.body(:biscuit).spot, point(300.0, -240.0)) < 10.0

  // She takes a little over 2.5 seconds to get there, and chews for 3.5.
  play_for(edit session, 2)
  expect session.park.pack.target_of(:biscuit) == :dog(:noodle)
}
