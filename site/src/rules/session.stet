// One outing or puzzle from start to finish. This file has what a game holds, how it starts and
// when it's over, and its parts have what happens in between.
import random
import ./arrivals { Arrivals, Lottery }
import ./chains { chain_from }
import ./dogs { Dog }
import ./forecasts { is_left_by_throw, pack_after_throw }
import ./grounds { Gate, Point, distance, leash_reach }
import ./layout { StarCount }
import ./moves { Move, undo, undoing_at_once_restores }
import ./occasion { Occasion }
import ./outings { Outing }
import ./pack {
  Pack, Refusal, Target, choice_is_unique, choice_outlasts_arrivals, order_is_ignored,
}
import ./park { Park }
import ./puzzles { Puzzle }
import ./sketch { Sketch }
import ./tips { Reunion, coat_with }
import ./tools { Lure, Tool, use_lure }

part session/making_moves, session/taking_back, session/time, session/owners, session/proofs

// A puzzle whose tools are spent ends after this many seconds with no move and no dog going home.
const patience = 30.0

// A puzzle's first owners came at this time, so they've finished walking in when it opens.
const before_opening = -1.0

pub type Session {
  pub readonly occasion: Occasion,
  pub park: Park,
  arrivals: Arrivals,
  pub arrived_at: Map<Dog, F64> = Map(),
  pub readonly reunions: List<Reunion> = [],
  pub readonly sketch: Sketch,
  // Those that were taken back are left out.
  pub readonly moves: List<Use> = [],
  last_move: LastMove = :unmade,
  // Whether a puzzle is playing its own solution, for "Show me".
  pub readonly is_shown: Bool = false,
}
  // The moves that stand never use a tool more often than its ration allows.
  claim if @occasion is :puzzle(puzzle) {
    every tool: Tool {
      @moves.count(it => it.tool == tool) <= puzzle.layout().ration.allows(tool)
    }
  }
  claim if @last_move is :made(move) { @moves.last()?.tool == move.lure.tool() }
  // Only a move that's made becomes the last move, and only time makes it final.
  claim every method except [make_move, spend, take_back, play, advance, show_move_if_due] {
    identical(@last_move, old @last_move)
  }
  // A game never turns into another, and no move is forgotten unless it's taken back.
  claim every method { @occasion == old @occasion and @is_shown == old @is_shown }
  claim every method except [take_back] {
    every tool: Tool {
      @moves.count(it => it.tool == tool) >= (old @moves).count(it => it.tool == tool)
    }
  }
  // A move that's final counts for good, against its tool's ration and against par.
  claim every method {
    settled = final_count(old @moves, old @last_move)
    final_count(@moves, @last_move) >= settled
      and every at in 0..settled { identical(@moves[at], (old @moves)[at]) }
  }

pub fn Session.new(outing: Outing, seed: Int) -> Session {
  // All the outing's dogs are loose, and no others.
  claim every dog: Dog {
    result.park.pack.is_loose(dog) == (Int(dog) < outing.dog_count)
  }

  // Each dog ranks all the others, and sets off after the highest that it can see.
  claim every dog, target in result.park.pack.targets {
    result.park.pack.is_best_choice(dog, target, :tail, result.park.sight())
      and every other, _ in result.park.pack.targets {
        other == dog or result.park.pack.favorites_of(dog).has(other)
      }
  }

  // Its curve begins where it stands.
  claim every dog, body in result.park.bodies {
    if result.park.pack.is_loose(dog) and result.park.is_on_feet(dog) {
      result.sketch.reaches(dog, body.spot)
    }
  }

  var rng = random.new(seed), sketch = Sketch()
  park = Park(outing.deal(edit rng))
  sketch.record(park)
  arrivals = Arrivals.by_chance(Lottery(outing.owners_at_once, rng))
  Session { occasion: :outing(outing, seed), park, arrivals, sketch }
}

pub fn Session.of_puzzle(puzzle: Puzzle, is_shown: Bool = false) -> Session {
  claim result.occasion == :puzzle(puzzle)
    and result.moves.is_empty()
    and result.is_shown == is_shown

  // Its own dogs are loose among its own bushes, each after the highest favorite that it can see.
  claim result.park.pack.has_favorites(puzzle.layout().deal().favorites)
  claim identical(result.park.bushes, puzzle.layout().deal().bushes)
  claim every dog: Dog {
    result.park.pack.is_loose(dog) == puzzle.layout().deal().favorites.has(dog)
  }

  claim every dog, target in result.park.pack.targets {
    result.park.pack.is_best_choice(dog, target, :tail, result.park.sight())
      // It picked its tail just before its owner came, and sees them in the first step.
      or (target == :tail
        and result.park.pack.is_best_choice(dog, Target.owner, :tail, result.park.sight()))
  }

  // Each curve begins where its dog stands.
  claim every dog, body in result.park.bodies {
    if result.park.pack.is_loose(dog) and result.park.is_on_feet(dog) {
      result.sketch.reaches(dog, body.spot)
    }
  }

  var session = Session {
    occasion: :puzzle(puzzle),
    park: Park(puzzle.layout().deal()),
    arrivals: :in_turn(puzzle),
    sketch: Sketch(),
    is_shown,
  }

  session.sketch.record(session.park)
  spec alone = session.park.pack
  session.bring_owners(before_opening)
  prove every dog, target in session.park.pack.targets {
    session.park.pack.is_best_choice(dog, target, :tail, session.park.sight())
      or (target == :tail
        and session.park.pack.is_best_choice(dog, Target.owner, :tail, session.park.sight()))
  } by {
    choice_outlasts_arrivals(alone, session.park.pack, dog, target, :tail, session.park.sight())
  }

  session
}

pub fn Session.puzzle(self) -> Puzzle? {
  if @occasion is :puzzle(puzzle) { puzzle } else { none }
}

pub fn Session.is_everyone_home(self) -> Bool { @park.pack.targets.is_empty() }

// Whether a puzzle has ended unsolved: its tools are spent, and nothing has come of them for too
// long.
pub fn Session.is_stuck(self) -> Bool {
  quiet_since = max(@moves.last()?.at else 0.0, @reunions.last()?.at else 0.0)
  not @is_everyone_home()
    and @park.seconds - quiet_since >= patience
    and Tool.all.all(tool => @uses_left(tool) == 0)
}

pub fn Session.is_over(self) -> Bool { @is_everyone_home() or @is_stuck() }

// What a puzzle has earned, once the player has solved it.
pub fn Session.puzzle_stars(self) -> StarCount? {
  // Watching a solution earns nothing, and nor does leaving a dog in the park.
  claim (result is not none)
    == (@occasion is :puzzle(_) and not @is_shown and @park.pack.targets.size == 0)

  puzzle = try @puzzle()
  if @is_shown or not @is_everyone_home() { return none }
  puzzle.layout().stars_for_moves(@moves.size)
}

pub fn Session.total_tips(self) -> Int { @reunions.sum(reunion => reunion.tip()) }
