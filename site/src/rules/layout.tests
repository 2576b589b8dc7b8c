import ./grounds { point }
import ./pack { Sight }
import ./puzzles { Puzzle }
import ./session { Session }

const queue: List<(Dog, Gate)> = [
  (:pip, :oak), (:luna, :oak), (:tank, :ivy), (:fifi, :rose), (:olive, :bell), (:scout, :mill),
]

fn six_dogs(owners_at_once: Size) -> Layout {
  cast = queue.map(((dog, gate)) => Part { dog, gate, spot: point(0.0, 0.0), favorites: [] })
  Layout { ..Puzzle.two_pairs.layout(), cast, owners_at_once }
}

// Who is waiting at first, and after each of these dogs has gone home.
fn waiting_after(layout: Layout, departures: [Dog]) -> List<List<Dog>> {
  var pack = Pack(layout.deal().favorites, Sight {}), history = List<List<Dog>>()
  for gone in 0..=departures.size {
    if gone > 0 {
      dog = departures[gone - 1]
      expect pack.hand_over(dog, Map.of(queue, it => it)[dog], Sight {})
    }

    layout.admit_owners(edit pack)
    history.push(layout.dogs().filter(dog => pack.wanted.has(dog)))
  }

  history
}

test "owners come in order when there's room and their gate is free, and the last holds back" {
  expect waiting_after(six_dogs(3), [:pip, :tank, :luna, :olive, :fifi, :scout]) == [
    [:pip],
    [:luna, :tank, :fifi],
    [:luna, :fifi, :olive],
    [:fifi, :olive],
    [:fifi],
    [:scout],
    [],
  ]
  expect waiting_after(six_dogs(1), [:pip, :luna]) == [[:pip], [:luna], [:tank]]
}

test "a puzzle opens with its first owners waiting, and the next comes at once however near their dog is" {
  var session = Session.of_puzzle(:two_pairs)
  expect session.queue() == [:pepper, :mochi]
  expect session.park.pack.targets.values()
    == [:dog(:mochi), :dog(:pepper), :dog(:biscuit), :dog(:noodle)]

  session.park.body(:pepper).spot = point(-230.0, -250.0)
  session.park.body(:noodle).spot = point(230.0, 250.0)
  session.advance(0.02)
  expect session.queue() == [:mochi, :noodle]
  session.advance(0.02)
  expect session.reunions.map(it => (it.dog, it.gate)) == [(:pepper, :oak), (:noodle, :pond)]
}
