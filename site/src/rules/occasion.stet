// What's being played.
import ./dogs { Dog }
import ./outings { Outing }
import ./puzzles { Puzzle }

// An outing is dealt from a seed, and a puzzle leaves nothing to chance.
pub type Occasion = outing(Outing, seed: Int) | puzzle(Puzzle)

pub fn Occasion.dogs(self) -> List<Dog> {
  match self {
    :outing(outing, _) => outing.dogs()
    :puzzle(puzzle) => puzzle.layout().dogs()
  }
}

pub fn Occasion.owners_at_once(self) -> Size {
  match self {
    :outing(outing, _) => outing.owners_at_once
    :puzzle(puzzle) => puzzle.layout().owners_at_once
  }
}
