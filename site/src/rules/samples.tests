// Small packs and parks for the tests to share.
import ./advice { advice_for }
import ./dogs { Dog }
import ./grounds { Bush, outing_bushes, point }
import ./outings { Deal }
import ./pack { Pack, Sight }
import ./park { Park }
import ./session { Session }

// In each pair, the second dog tops the first's list. The others follow in the pairs' order.
fn favorites_from(chases: [(Dog, Dog)]) -> Map<Dog, List<Dog>> {
  dogs = chases.map(chase => chase.0)
  Map.of(chases, ((dog, best)) => (dog, [best] + dogs.filter(it => it != dog and it != best)))
}

pub fn pack_of(chases: [(Dog, Dog)]) -> Pack { Pack(favorites_from(chases), Sight {}) }

// Each row has a dog, its best friend, and where it stands.
pub fn park_of(rows: [(Dog, Dog, F64, F64)], bushes: [Bush] = outing_bushes) -> Park {
  Park(Deal {
    favorites: favorites_from(rows.map(row => (row.0, row.1))),
    spots: Map.of(rows, row => (row.0, point(row.2, row.3))),
    bushes,
  })
}

pub fn run_for(edit park: Park, seconds: F64) {
  for _ in 0..(seconds / 0.02).round().to_int_clamped() { park.advance(0.02) }
}

pub fn play_for(edit session: Session, seconds: Int) {
  for _ in 0..seconds * 50 { session.play(0.02) }
}

// Makes the move that an outing would advise, unless its tool is spent.
pub fn take_advice(edit session: Session) {
  match advice_for(session) {
    :throw_ball(_, gate, leader) | :throw_again(_, gate, leader) => if session.uses_left(:ball)
        != 0 {
      session.make_move(leader, :ball(gate.spot()))
    }
    :toss_toy(dog, leader) => if session.uses_left(:toy) != 0 {
      session.make_move(dog, :toy(leader))
    }
    :wait | :open_loop | :on_the_way(_, _) | :may_stop_short(_, _) => {}
  }
}
