import ../words
import ./grounds { point }
import ./samples { park_of }
import ./tools { use_lure }
import ./outings { Outing }

fn loop_of_three(wanted: [(Dog, Gate)]) -> Session {
  var session = Session(:noon, 1)
  session.park = park_of([
    (:biscuit, :noodle, 0.0, -80.0),
    (:noodle, :pepper, 70.0, 40.0),
    (:pepper, :biscuit, -70.0, 40.0),
  ])
  for order, (dog, gate) in wanted {
    expect session.park.pack.admit_owner(dog, gate)
    session.arrived_at[dog] = F64(order)
  }

  session
}

test "with nobody waiting, the advice is to open a loop if there is one" {
  var session = loop_of_three([])
  expect advice_for(session) == :open_loop
  use_lure(edit session.park, :noodle, :whistle)
  expect advice_for(session) == :wait
}

test "the advice names the head of the chain, until the ball is at the right gate" {
  var session = loop_of_three([(:biscuit, :oak)])
  use_lure(edit session.park, :pepper, :ball(Gate.ivy.spot()))
  expect advice_for(session) == :throw_ball(:biscuit, :oak, :pepper)
  use_lure(edit session.park, :pepper, :ball(Gate.oak.spot()))
  expect advice_for(session) == :on_the_way(:biscuit, :oak)
}

test "two wanted dogs that chase each other need the toy, and the longer wait comes first" {
  var session = loop_of_three([(:noodle, :ivy), (:biscuit, :oak)])
  use_lure(edit session.park, :noodle, :toy(:biscuit))
  expect advice_for(session) == :toss_toy(:noodle, :pepper)
}

test "one throw as advised is enough for the first owner of a crowded park" {
  var session = after_first_owner(each(Outing.noon, Outing.evening), each(0..10))
  :throw_ball(dog, gate, leader) = advice_for(session) else panic("the first advice is a throw")
  use_lure(edit session.park, leader, :ball(gate.spot()))
  expect advice_for(session) == :on_the_way(dog, gate)
  play_out_throw(edit session)
  expect not session.park.pack.is_loose(dog)
}

fn after_first_owner(outing: Outing, seed: Int) -> Session {
  var session = Session(outing, seed)
  for _ in 0..150 { session.advance(0.02) }

  session
}

fn play_out_throw(edit session: Session) {
  while session.park.pack.chaser_of(:ball) is not none { session.advance(0.02) }
}

test "a dog whose train will stop outside its owner's half circle isn't said to be on the way" {
  var session = after_first_owner(:morning, 7)
  use_lure(edit session.park, :waffles, :ball(point(-230.0, 180.0)))
  sentence = words.advice(advice_for(session))
  play_out_throw(edit session)
  expect session.park.pack.is_loose(:pepper)
  expect sentence
    == "Pepper is coming, but may stop short of Cleo. To be sure, throw the ball nearer to Bell Gate."
}

test "wherever the ball lands near the first owner, a dog that's said to be on the way gets home" (
  outing: Outing,
  seed: u16,
  place_in_chain: u8,
  x: i8,
  y: i8,
) {
  var session = after_first_owner(outing, seed)
  dog = session.queue()[0]
  gate = session.park.pack.wanted[dog]
  ahead = chain_from(session.park.pack, dog).ahead
  spot = gate.spot() + point(F64(x), F64(y))
  use_lure(edit session.park, ahead[place_in_chain % ahead.size], :ball(spot))

  is_promised = advice_for(session) == :on_the_way(dog, gate)
  play_out_throw(edit session)
  expect not (is_promised and session.park.pack.is_loose(dog))
}

// The ball has been out at the first owner's gate for a while, with their dog called away, when
// the toy sets that dog on the one that has it.
fn after_late_hitch(outing: Outing, seed: Int, place: Int, tenths: Int) -> Session? {
  var session = after_first_owner(outing, seed)
  dog = session.queue()[0]
  others = session.park.pack.targets.keys().filter(other => other != dog)
  leader = others[place % others.size]
  use_lure(edit session.park, session.park.pack.favorites_of(dog)[0], :whistle)
  use_lure(edit session.park, leader, :ball(session.park.pack.wanted[dog].spot()))
  session.play(F64(tenths) / 10.0)
  if not session.park.pack.is_loose(dog) or session.park.pack.chaser_of(:ball) != leader {
    return none
  }

  use_lure(edit session.park, dog, :toy(leader))
  session
}

// It plays the throw out to see how long it lasts, with no dog going home or leaving your heel.
fn seconds_to_spare(take park: Park, dog: Dog) -> F64 {
  park.kit.whistle.spent = 0.0
  needed = (distance(park.body(dog).spot, park.pack.wanted[dog].spot()) - leash_reach) / dog.speed
  start = park.seconds
  while park.pack.chaser_of(:ball) is not none { park.advance(0.02) }

  park.seconds - start - needed
}

test "a dog is said to be coming only if it could get there while the ball lasts" (
  outing: Outing,
  seed: u16,
  place: u8,
) {
  set_time_limit(120s)
  session = after_late_hitch(outing, seed, place, each(0, 20, 35, 50, 65, 80)) else return
  dog = session.queue()[0]
  spare = seconds_to_spare(session.park, dog)
  if advice_about(session.park, dog) is :on_the_way(_, _) | :may_stop_short(_, _) {
    expect spare >= 0.0
  } else {
    // A dog that has yet to catch the ball takes a little longer than it would in a straight run.
    expect spare < (if session.park.kit.ball.spent > 0.0 { 0.05 } else { 1.5 })
  }
}

test "a throw that won't last is advised again before an owner who has waited longer is served" {
  var session = loop_of_three([(:noodle, :ivy), (:biscuit, :oak)])
  use_lure(edit session.park, :pepper, :ball(Gate.oak.spot()))
  session.park.body(:pepper).spot = session.park.kit.ball.landing
  session.park.kit.ball.flight.age = 1.0

  // Biscuit has 195 to run, which takes 1.57 seconds, and a whole chew before two dogs takes 4.
  session.park.kit.ball.spent = 0.6
  expect advice_for(session) == :on_the_way(:biscuit, :oak)
  session.park.kit.ball.spent = 0.62
  expect advice_for(session) == :throw_again(:biscuit, :oak, :pepper)
}
