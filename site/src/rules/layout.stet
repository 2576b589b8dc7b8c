// What a puzzle fixes, and how its owners take their turns.
import ./dogs { Dog }
import ./grounds { Bush, Gate, Point }
import ./outings { Deal }
import ./pack { Pack }
import ./tools { Lure, Tool }

// One dog of a puzzle, and the gate that its owner comes to.
pub data Part { dog: Dog, gate: Gate, spot: Point, favorites: List<Dog> }

pub data Ration { balls: Size, toys: Size, whistles: Size }

pub fn Ration.allows(self, tool: Tool) -> Size {
  match tool {
    :ball => @balls
    :toy => @toys
    :whistle => @whistles
  }
}

// A move of a solution, which is made when the park's time comes to `at`.
pub data Cue { at: F64, dog: Dog, lure: Lure }

// The cast is in the order in which the owners come.
pub data Layout {
  hint: Text,
  cast: List<Part>,
  bushes: List<Bush>,
  owners_at_once: Size,
  ration: Ration,
  par: Size,
  solution: List<Cue>,
}

pub fn Layout.dogs(self) -> List<Dog> { @cast.map(part => part.dog) }

pub fn Layout.deal(self) -> Deal {
  Deal {
    favorites: Map.of(@cast, part => (part.dog, part.favorites)),
    spots: Map.of(@cast, part => (part.dog, part.spot)),
    bushes: @bushes,
  }
}

pub type StarCount = Int where 1 <= it <= 3

// What it earns to bring every dog home in this many moves.
pub fn Layout.stars_for_moves(self, moves: Size) -> StarCount {
  if moves <= @par { 3 } else if moves == @par + 1 { 2 } else { 1 }
}

fn Part.is_to_come(self, pack: Pack) -> Bool { pack.is_loose(@dog) and not pack.wanted.has(@dog) }

pub fn Layout.still_to_come(self, pack: Pack) -> List<Part> {
  @cast.filter(part => part.is_to_come(pack))
}

// Lets in each owner whose turn it is. Nobody passes one who can't come yet.
pub fn Layout.admit_owners(self, edit pack: Pack) {
  claim pack.has_only_gained_owners(old pack)

  // An owner who comes has room, and is at their own gate, and all those before them have come.
  claim pack.wanted.size <= max(old pack.wanted.size, @owners_at_once)
  claim every dog, gate in pack.wanted {
    (old pack.wanted).has(dog) or any turn, part in @cast {
      part.dog == dog
        and part.gate == gate
        and every earlier in 0..turn { not @cast[earlier].is_to_come(pack) }
    }
  }

  // While there's a dog to take home, somebody is waiting.
  claim if @owners_at_once > 0 and any part in @cast { pack.is_loose(part.dog) } {
    pack.wanted.size > 0
  }

  for place, part in @cast {
    invariant every earlier in 0..place { not @cast[earlier].is_to_come(pack) }
    invariant every dog, gate in pack.wanted {
      (old pack.wanted).has(dog)
        or any turn in 0..place { @cast[turn].dog == dog and @cast[turn].gate == gate }
    }

    if not part.is_to_come(pack) { continue }
    if pack.wanted.size >= @owners_at_once or not pack.admit_owner(part.dog, part.gate) { return }
  }
}
