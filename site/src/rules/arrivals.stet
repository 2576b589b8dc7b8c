// When the owners come, and to which gates. An outing's come by chance, and a puzzle's in turn.
import random { Rng }
import ./grounds { Gate, distance, leash_reach }
import ./park { Park }
import ./puzzles { Puzzle }

// These are in seconds.
const first_arrival = 2.0
const between_arrivals = 6.0
const after_departure = 1.5

pub type Arrivals = by_chance(Lottery) | in_turn(Puzzle)

// No owner is drawn before the park's time comes to `next_at`.
pub type Lottery {
  owners_at_once: Size,
  rng: Rng,
  next_at: F64 = first_arrival,
  last_gate: Gate? = none,
}

pub fn Lottery.new(owners_at_once: Size, take rng: Rng) -> Lottery {
  Lottery { owners_at_once, rng }
}

// Lets in whoever is due.
pub fn Arrivals.admit_due(edit self, edit park: Park) {
  match edit self {
    :by_chance(lottery) => if lottery.is_due(park) { lottery.draw_owner(edit park) }
    :in_turn(puzzle) => puzzle.layout().admit_owners(edit park.pack)
  }
}

// Once an owner has left an outing, the player gets a breather, but is never left for long with
// nobody to serve.
pub fn Arrivals.note_departure(edit self, park: Park) {
  if edit self is :by_chance(lottery) {
    soon = park.seconds + after_departure
    lottery.next_at = if park.pack.wanted.is_empty() { soon } else { max(lottery.next_at, soon) }
  }
}

fn Lottery.is_due(self, park: Park) -> Bool {
  park.pack.wanted.size < @owners_at_once and park.seconds >= @next_at
}

// An owner never uses the gate that the last one did, nor one that their dog is already near.
fn Lottery.draw_owner(edit self, edit park: Park) {
  var dogs = park.pack.targets.keys(), gates = Gate.all.filter(gate => gate != @last_gate)
  @rng.shuffle(edit dogs)
  @rng.shuffle(edit gates)

  // The dog that's leading a train is left to it, if another will do.
  dogs.sort_by(dog => park.pack.target_of(dog) is :ball | :keeper)
  for dog in dogs {
    for gate in gates {
      is_far = distance(park.body(dog).spot, gate.spot()) > 2.0 * leash_reach
      if not is_far or not park.pack.admit_owner(dog, gate) { continue }
      @last_gate = gate
      @next_at = park.seconds + between_arrivals
      return
    }
  }
}
