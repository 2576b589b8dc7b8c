// The puzzles, easiest first. Their saved stars go by the names in the first column.
import ./dogs { Dog }
import ./grounds { Bush, Gate, point }
import ./layout { Cue, Layout, Part, Ration }
import ./tools { Lure }

pub table Puzzle  | title: Str {
  two_pairs       | "Two pairs"
  all_aboard      | "All aboard"
  hide_and_seek   | "Hide and seek"
  round_the_fence | "Round the fence"
  to_heel         | "To heel"
  three_rings     | "Three rings"
  weak_links      | "Weak links"
  closing_time    | "Closing time"
}

pub fn Puzzle.layout(self) -> read Layout {
  match self {
    :two_pairs => two_pairs
    :all_aboard => all_aboard
    :hide_and_seek => hide_and_seek
    :round_the_fence => round_the_fence
    :to_heel => to_heel
    :three_rings => three_rings
    :weak_links => weak_links
    :closing_time => closing_time
  }
}

fn part(dog: Dog, gate: Gate, x: F64, y: F64, favorites: [Dog]) -> Part {
  Part { dog, gate, spot: point(x, y), favorites }
}

fn bush(x: F64, y: F64, radius: F64) -> Bush { Bush { center: point(x, y), radius } }

fn cue(at: F64, dog: Dog, lure: Lure) -> Cue { Cue { at, dog, lure } }

const two_pairs = Layout {
  hint: "Pepper and Mochi are wanted, so they won't fetch. Hitch them to the other pair with the toy.",
  cast: [
    part(:pepper, :oak, 300.0, -150.0, [:mochi, :noodle, :biscuit]),
    part(:mochi, :ivy, 300.0, 150.0, [:pepper, :noodle, :biscuit]),
    part(:noodle, :pond, -300.0, 150.0, [:biscuit, :mochi, :pepper]),
    part(:biscuit, :mill, -300.0, -150.0, [:noodle, :mochi, :pepper]),
  ],
  bushes: [bush(0.0, 0.0, 70.0)],
  owners_at_once: 2,
  ration: Ration { balls: 3, toys: 1, whistles: 1 },
  par: 4,
  solution: [
    cue(0.5, :pepper, :toy(:noodle)),
    cue(1.5, :biscuit, :ball(Gate.oak.spot())),
    cue(7.0, :biscuit, :ball(Gate.ivy.spot())),
    cue(12.5, :biscuit, :ball(Gate.pond.spot())),
  ],
}

const all_aboard = Layout {
  hint: "Two rings, one gate, one ball. Make them one train before you throw it.",
  cast: [
    part(:ziggy, :pond, -240.0, -170.0, [:waffles, :bruno, :fifi, :scout, :olive]),
    part(:fifi, :pond, 240.0, 170.0, [:scout, :olive, :waffles, :bruno, :ziggy]),
    part(:waffles, :pond, -90.0, 80.0, [:bruno, :ziggy, :scout, :olive, :fifi]),
    part(:scout, :pond, 90.0, -80.0, [:olive, :fifi, :bruno, :ziggy, :waffles]),
    part(:bruno, :pond, -390.0, 80.0, [:ziggy, :waffles, :olive, :fifi, :scout]),
    part(:olive, :pond, 390.0, -80.0, [:fifi, :scout, :ziggy, :waffles, :bruno]),
  ],
  bushes: [bush(0.0, -170.0, 40.0), bush(0.0, 170.0, 40.0)],
  owners_at_once: 1,
  ration: Ration { balls: 1, toys: 2, whistles: 1 },
  par: 2,
  solution: [cue(1.0, :bruno, :toy(:fifi)), cue(3.0, :olive, :ball(Gate.pond.spot()))],
}

const hide_and_seek = Layout {
  hint: "A wanted dog that sees no favorite runs to its owner. Where should Luna finish her ball?",
  cast: [
    part(:tank, :ivy, -150.0, 200.0, [:luna, :pip, :rufus]),
    part(:luna, :rose, -150.0, -200.0, [:tank, :pip, :rufus]),
    part(:pip, :pond, 300.0, -190.0, [:rufus, :tank, :luna]),
    part(:rufus, :oak, 120.0, 60.0, [:pip, :tank, :luna]),
  ],
  bushes: [bush(-325.0, -70.0, 45.0), bush(60.0, 170.0, 36.0)],
  owners_at_once: 1,
  ration: Ration { balls: 2, toys: 0, whistles: 2 },
  par: 2,
  solution: [
    cue(0.5, :luna, :ball(point(-390.0, -65.0))),
    cue(12.0, :rufus, :ball(Gate.pond.spot())),
  ],
}

const round_the_fence = Layout {
  hint: "A dog only has to pass through its half circle. Throw past a gate, and on to the corner.",
  cast: [
    part(:biscuit, :bell, 330.0, 210.0, [:waffles, :ziggy, :olive, :pip]),
    part(:waffles, :ivy, 170.0, 230.0, [:ziggy, :olive, :pip, :biscuit]),
    part(:ziggy, :oak, 120.0, 110.0, [:olive, :pip, :biscuit, :waffles]),
    part(:olive, :mill, 250.0, 20.0, [:pip, :biscuit, :waffles, :ziggy]),
    part(:pip, :rose, 380.0, 70.0, [:biscuit, :waffles, :ziggy, :olive]),
  ],
  bushes: [bush(-40.0, 40.0, 56.0), bush(90.0, -50.0, 40.0)],
  owners_at_once: 2,
  ration: Ration { balls: 3, toys: 1, whistles: 1 },
  par: 3,
  solution: [
    cue(0.5, :pip, :ball(point(-410.0, 250.0))),
    cue(9.0, :pip, :ball(point(-400.0, -250.0))),
    cue(15.0, :pip, :ball(point(410.0, -250.0))),
  ],
}

const to_heel = Layout {
  hint: "The hedge hides one dog's best friend. Whistle, and walk that dog to where it can see.",
  cast: [
    part(:noodle, :bell, -380.0, -60.0, [:mochi, :scout, :luna, :bruno, :fifi]),
    part(:luna, :bell, 380.0, 60.0, [:bruno, :fifi, :mochi, :scout, :noodle]),
    part(:mochi, :mill, -260.0, 120.0, [:scout, :noodle, :bruno, :fifi, :luna]),
    part(:bruno, :mill, 260.0, -120.0, [:fifi, :luna, :scout, :noodle, :mochi]),
    part(:scout, :mill, -170.0, -200.0, [:bruno, :noodle, :mochi, :fifi, :luna]),
    part(:fifi, :ivy, 170.0, 200.0, [:luna, :bruno, :noodle, :mochi, :scout]),
  ],
  bushes: [
    bush(0.0, -200.0, 52.0), bush(0.0, -105.0, 46.0), bush(0.0, 105.0, 46.0),
    bush(0.0, 200.0, 52.0),
  ],
  owners_at_once: 1,
  ration: Ration { balls: 2, toys: 0, whistles: 2 },
  par: 3,
  solution: [
    cue(0.5, :scout, :whistle),
    cue(12.0, :fifi, :ball(Gate.bell.spot())),
    cue(22.0, :fifi, :ball(Gate.mill.spot())),
  ],
}

const three_rings = Layout {
  hint: "Two dogs have a hidden best friend in another ring. Let each fetch, then wait for its pick.",
  cast: [
    part(:pepper, :oak, -380.0, -60.0, [
      :ziggy, :waffles, :olive, :pip, :noodle, :rufus, :bruno, :scout,
    ]),
    part(:ziggy, :rose, -300.0, 140.0, [
      :pip, :waffles, :pepper, :olive, :noodle, :rufus, :bruno, :scout,
    ]),
    part(:olive, :rose, 120.0, -220.0, [
      :pip, :rufus, :waffles, :noodle, :bruno, :scout, :pepper, :ziggy,
    ]),
    part(:waffles, :bell, -180.0, -40.0, [
      :pepper, :ziggy, :pip, :rufus, :noodle, :bruno, :scout, :olive,
    ]),
    part(:pip, :bell, 340.0, -190.0, [
      :bruno, :rufus, :olive, :noodle, :scout, :pepper, :ziggy, :waffles,
    ]),
    part(:noodle, :bell, -60.0, 220.0, [
      :bruno, :scout, :rufus, :pepper, :ziggy, :olive, :waffles, :pip,
    ]),
    part(:rufus, :bell, 210.0, -30.0, [
      :olive, :pip, :waffles, :bruno, :scout, :pepper, :ziggy, :noodle,
    ]),
    part(:bruno, :bell, 180.0, 230.0, [
      :scout, :noodle, :pepper, :ziggy, :olive, :waffles, :pip, :rufus,
    ]),
    part(:scout, :mill, 70.0, 60.0, [
      :noodle, :bruno, :pepper, :ziggy, :olive, :waffles, :pip, :rufus,
    ]),
  ],
  bushes: [bush(-40.0, -10.0, 44.0), bush(322.0, -105.0, 34.0)],
  owners_at_once: 1,
  ration: Ration { balls: 3, toys: 0, whistles: 2 },
  par: 3,
  solution: [
    cue(0.5, :ziggy, :ball(Gate.oak.spot())),
    cue(11.0, :pip, :ball(Gate.rose.spot())),
    cue(23.0, :scout, :ball(Gate.bell.spot())),
  ],
}

const weak_links = Layout {
  hint: "A train can snap when a dog goes home. Look at the next picks before you choose who leads.",
  cast: [
    part(:noodle, :ivy, 330.0, 150.0, [
      :pepper, :ziggy, :scout, :bruno, :fifi, :tank, :mochi, :olive, :biscuit,
    ]),
    part(:fifi, :ivy, -330.0, 150.0, [
      :scout, :noodle, :bruno, :pepper, :olive, :mochi, :tank, :ziggy, :biscuit,
    ]),
    part(:mochi, :mill, 330.0, -150.0, [
      :ziggy, :noodle, :olive, :tank, :bruno, :pepper, :scout, :biscuit, :fifi,
    ]),
    part(:scout, :mill, -400.0, 0.0, [
      :olive, :ziggy, :noodle, :fifi, :bruno, :biscuit, :tank, :pepper, :mochi,
    ]),
    part(:biscuit, :mill, 110.0, 110.0, [
      :noodle, :tank, :scout, :pepper, :fifi, :olive, :mochi, :ziggy, :bruno,
    ]),
    part(:tank, :bell, -110.0, -110.0, [
      :biscuit, :mochi, :ziggy, :olive, :scout, :pepper, :fifi, :noodle, :bruno,
    ]),
    part(:pepper, :bell, 400.0, 0.0, [
      :mochi, :noodle, :bruno, :scout, :fifi, :biscuit, :ziggy, :olive, :tank,
    ]),
    part(:bruno, :rose, -110.0, 110.0, [
      :fifi, :ziggy, :pepper, :scout, :tank, :mochi, :noodle, :biscuit, :olive,
    ]),
    part(:ziggy, :rose, 110.0, -110.0, [
      :bruno, :tank, :olive, :mochi, :pepper, :noodle, :fifi, :biscuit, :scout,
    ]),
    part(:olive, :oak, -330.0, -150.0, [
      :tank, :pepper, :fifi, :scout, :bruno, :ziggy, :biscuit, :noodle, :mochi,
    ]),
  ],
  bushes: [bush(-250.0, 0.0, 46.0), bush(250.0, 0.0, 46.0)],
  owners_at_once: 2,
  ration: Ration { balls: 4, toys: 2, whistles: 1 },
  par: 4,
  solution: [
    cue(0.5, :pepper, :ball(Gate.ivy.spot())),
    cue(13.0, :ziggy, :ball(Gate.mill.spot())),
    cue(23.0, :ziggy, :ball(Gate.bell.spot())),
    cue(31.0, :ziggy, :ball(Gate.rose.spot())),
  ],
}

const closing_time = Layout {
  hint: "Hide the others from Fifi, and she'll take herself home. Then make three pairs into one train.",
  cast: [
    part(:tank, :ivy, -180.0, 210.0, [:fifi, :mochi, :pepper, :pip, :scout, :luna, :biscuit]),
    part(:fifi, :mill, -220.0, -40.0, [:tank, :mochi, :pepper, :pip, :scout, :luna, :biscuit]),
    part(:mochi, :bell, 100.0, -40.0, [:pip, :pepper, :scout, :luna, :biscuit, :tank, :fifi]),
    part(:pepper, :bell, -380.0, -170.0, [:scout, :pip, :luna, :biscuit, :tank, :fifi, :mochi]),
    part(:pip, :pond, 330.0, 80.0, [:mochi, :scout, :luna, :biscuit, :tank, :fifi, :pepper]),
    part(:scout, :pond, -110.0, -230.0, [:luna, :pepper, :biscuit, :tank, :fifi, :mochi, :pip]),
    part(:luna, :pond, 390.0, -130.0, [:biscuit, :tank, :fifi, :mochi, :pepper, :pip, :scout]),
    part(:biscuit, :oak, 170.0, -240.0, [:luna, :tank, :fifi, :mochi, :pepper, :pip, :scout]),
  ],
  bushes: [bush(-325.0, 70.0, 45.0), bush(30.0, -190.0, 56.0), bush(60.0, 170.0, 44.0)],
  owners_at_once: 1,
  ration: Ration { balls: 3, toys: 1, whistles: 2 },
  par: 5,
  solution: [
    cue(0.5, :scout, :whistle),
    cue(1.5, :fifi, :ball(point(-390.0, 65.0))),
    cue(3.0, :pip, :toy(:biscuit)),
    cue(14.0, :biscuit, :ball(Gate.bell.spot())),
    cue(22.0, :biscuit, :ball(point(416.0, 256.0))),
  ],
}
