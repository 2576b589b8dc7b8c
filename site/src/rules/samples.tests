// Small packs and parks, and ways to play them, for the tests to share.
import ./advice { advice_for }
import ./dogs { Dog }
import ./grounds { Bush, outing_bushes, point }
import ./outings { Deal }
import ./pack { Pack, Sight }
import ./park { Park }
import ./puzzles { Puzzle }
import ./session { Session }
import ./tools { Lure }

// In each pair, the second dog tops the first's list. The others follow in the pairs' order.
fn favorites_from(chases: [(Dog, Dog)]) -> Map<Dog, List<Dog>> {
  dogs = chases.map(chase => chase.0)
  Map.of(chases, ((dog, best)) => (dog, [best] + dogs.filter(it => it != dog and it != best)))
}

pub fn pack_of(chases: [(Dog, Dog)]) -> Pack { Pack(favorites_from(chases), Sight {}) }

// Each row has a dog, its best friend, and where it stands.
pub fn park_of(rows: [(Dog, Dog, F64, F64)], bushes: [Bush] = outing_bushes) -> Park {
  Park(Deal {
    favorites: favorites_from(rows.map(row => (row.0, row.1))),
    spots: Map.of(rows, row => (row.0, point(row.2, row.3))),
    bushes,
  })
}

// The test runs once for every puzzle.
pub fn each_puzzle() -> Puzzle { Puzzle.all[each(0..Puzzle.all.size)] }

pub fn run_for(edit park: Park, seconds: F64) {
  for _ in 0..(seconds / 0.02).round().to_int_clamped() { park.advance(0.02) }
}

pub fn play_for(edit session: Session, seconds: Int) {
  for _ in 0..seconds * 50 { session.play(0.02) }
}

// Sends a dog home from where its owner is, and leaves the others where they stand.
pub fn send_home(edit session: Session, dog: Dog) {
  session.park.body(dog).spot = session.park.pack.wanted[dog].spot()
  session.advance(0.0)
  expect not session.park.pack.is_loose(dog)
}

// Makes the move that an outing would advise, unless its tool is spent.
pub fn take_advice(edit session: Session) {
  match advice_for(session) {
    :throw_ball(_, gate, leader) | :throw_again(_, gate, leader) => if session.uses_left(:ball)
        != 0 {
      session.make_move(leader, :ball(gate.spot()))
    }
    :toss_toy(dog, leader) => if session.uses_left(:toy) != 0 {
      session.make_move(dog, :toy(leader))
    }
    :wait | :open_loop | :on_the_way(_, _) | :may_stop_short(_, _) => {}
  }
}

// One thing that a player might do. A ball's spot is in fives of the park's units.
pub type Deed = ball(Dog, i8, i8) | toy(Dog, Dog) | whistle(Dog) | advised | wait(tenths: u8)

// A dog that isn't in the park stands for one that is, so that few generated moves are wasted.
fn stand_in_for(session: Session, dog: Dog) -> Dog {
  loose = session.park.pack.targets.keys()
  if loose.has(dog) { dog } else { loose[Int(dog) % loose.size] }
}

// A move that's refused is left out.
pub fn perform(edit session: Session, deed: Deed) {
  if session.is_over() { return }
  (dog, lure): (Dog, Lure) = match deed {
    :ball(chaser, x, y) => (chaser, :ball(point(F64(x), F64(y)) * 5.0))
    :toy(chaser, holder) => (chaser, :toy(stand_in_for(session, holder)))
    :whistle(chaser) => (chaser, :whistle)
    :advised => return take_advice(edit session)
    :wait(tenths) => return session.play(F64(tenths % 80) / 10.0)
  }

  session.make_move(stand_in_for(session, dog), lure) catch _ {}
}
