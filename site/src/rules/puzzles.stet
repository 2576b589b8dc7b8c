// The puzzles, easiest first.
import ./dogs { Dog }
import ./grounds { Bush, Gate, point }
import ./layout { Cue, Layout, Part, Ration }
import ./tools { Lure }

pub table Puzzle | title: Str {
  two_pairs      | "Two pairs"
}

pub fn Puzzle.layout(self) -> read Layout {
  match self {
    :two_pairs => two_pairs
  }
}

fn part(dog: Dog, gate: Gate, x: F64, y: F64, favorites: [Dog]) -> Part {
  Part { dog, gate, spot: point(x, y), favorites }
}

fn bush(x: F64, y: F64, radius: F64) -> Bush { Bush { center: point(x, y), radius } }

fn cue(at: F64, dog: Dog, lure: Lure) -> Cue { Cue { at, dog, lure } }

const two_pairs = Layout {
  hint: "Pepper and Mochi are wanted, so they won't fetch. Hitch them to the other pair with the toy.",
  cast: [
    part(:pepper, :oak, 300.0, -150.0, [:mochi, :noodle, :biscuit]),
    part(:mochi, :ivy, 300.0, 150.0, [:pepper, :noodle, :biscuit]),
    part(:noodle, :pond, -300.0, 150.0, [:biscuit, :mochi, :pepper]),
    part(:biscuit, :mill, -300.0, -150.0, [:noodle, :mochi, :pepper]),
  ],
  bushes: [bush(0.0, 0.0, 70.0)],
  owners_at_once: 2,
  ration: Ration { balls: 3, toys: 1, whistles: 1 },
  par: 4,
  solution: [
    cue(0.5, :pepper, :toy(:noodle)),
    cue(1.5, :biscuit, :ball(Gate.oak.spot())),
    cue(7.0, :biscuit, :ball(Gate.ivy.spot())),
    cue(12.5, :biscuit, :ball(Gate.pond.spot())),
  ],
}
