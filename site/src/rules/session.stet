// One outing or puzzle from start to finish: the owners come to the gates, and take their dogs
// home.
import random
import ./arrivals { Arrivals, Lottery }
import ./chains { chain_from }
import ./dogs { Dog }
import ./forecasts { is_left_by_throw, pack_after_throw }
import ./grounds { Gate, Point, distance, leash_reach }
import ./layout { StarCount }
import ./moves { Move, undo, undoing_at_once_restores }
import ./occasion { Occasion }
import ./outings { Outing }
import ./pack {
  Pack, Refusal, Target, choice_is_unique, choice_outlasts_arrivals, order_is_ignored,
}
import ./park { Park }
import ./puzzles { Puzzle }
import ./sketch { Sketch }
import ./tips { Reunion, coat_with }
import ./tools { Lure, Tool, use_lure }

// A puzzle whose tools are spent ends after this many seconds with no move and no dog going home.
const patience = 30.0

// A slow frame is played as several short steps, so that the curves are smooth on any screen.
const longest_step = 0.02

// A puzzle's first owners came at this time, so they've finished walking in when it opens.
const before_opening = -1.0

// A move that stands: its tool, and the park's time when it was made.
pub data Use { tool: Tool, at: F64 }

// A puzzle's last move is final once the park has run.
type LastMove = unmade | made(Move) | taken_back | final

// Why there's no move to take back.
pub type NoTakeBack = no_move | only_one | park_has_run | gone_home(Dog) | being_shown | game_over

pub type Session {
  pub readonly occasion: Occasion,
  pub park: Park,
  arrivals: Arrivals,
  pub arrived_at: Map<Dog, F64> = Map(),
  pub readonly reunions: List<Reunion> = [],
  pub readonly sketch: Sketch,
  // Those that were taken back are left out.
  pub readonly moves: List<Use> = [],
  last_move: LastMove = :unmade,
  // Whether a puzzle is playing its own solution, for "Show me".
  pub readonly is_shown: Bool = false,
}
  // The moves that stand never use a tool more often than its ration allows.
  claim if @occasion is :puzzle(puzzle) {
    every tool: Tool {
      @moves.count(it => it.tool == tool) <= puzzle.layout().ration.allows(tool)
    }
  }
  claim if @last_move is :made(move) { @moves.last()?.tool == move.lure.tool() }
  // Only a move that's made becomes the last move, and only time makes it final.
  claim every method except [make_move, spend, take_back, play, advance, show_move_if_due] {
    identical(@last_move, old @last_move)
  }
  // A game never turns into another, and no move is forgotten unless it's taken back.
  claim every method { @occasion == old @occasion and @is_shown == old @is_shown }
  claim every method except [take_back] {
    every tool: Tool {
      @moves.count(it => it.tool == tool) >= (old @moves).count(it => it.tool == tool)
    }
  }
  // A move that's final counts for good, against its tool's ration and against par.
  claim every method {
    settled = final_count(old @moves, old @last_move)
    final_count(@moves, @last_move) >= settled
      and every at in 0..settled { identical(@moves[at], (old @moves)[at]) }
  }

// How many of the moves, from the first, are past taking back.
spec fn final_count(moves: [Use], last: LastMove) -> Int {
  if last is :made(_) { moves.size - 1 } else { moves.size }
}

pub fn Session.new(outing: Outing, seed: Int) -> Session {
  // All the outing's dogs are loose, and no others.
  claim every dog: Dog {
    result.park.pack.is_loose(dog) == (Int(dog) < outing.dog_count)
  }

  // Each dog ranks all the others, and sets off after the highest that it can see.
  claim every dog, target in result.park.pack.targets {
    result.park.pack.is_best_choice(dog, target, :tail, result.park.sight())
      and every other, _ in result.park.pack.targets {
        other == dog or result.park.pack.favorites_of(dog).has(other)
      }
  }

  // Its curve begins where it stands.
  claim every dog, body in result.park.bodies {
    if result.park.pack.is_loose(dog) and result.park.is_on_feet(dog) {
      result.sketch.reaches(dog, body.spot)
    }
  }

  var rng = random.new(seed), sketch = Sketch()
  park = Park(outing.deal(edit rng))
  sketch.record(park)
  arrivals = Arrivals.by_chance(Lottery(outing.owners_at_once, rng))
  Session { occasion: :outing(outing, seed), park, arrivals, sketch }
}

pub fn Session.of_puzzle(puzzle: Puzzle, is_shown: Bool = false) -> Session {
  claim result.occasion == :puzzle(puzzle)
    and result.moves.is_empty()
    and result.is_shown == is_shown

  // Its own dogs are loose among its own bushes, each after the highest favorite that it can see.
  claim result.park.pack.has_favorites(puzzle.layout().deal().favorites)
  claim identical(result.park.bushes, puzzle.layout().deal().bushes)
  claim every dog: Dog {
    result.park.pack.is_loose(dog) == puzzle.layout().deal().favorites.has(dog)
  }

  claim every dog, target in result.park.pack.targets {
    result.park.pack.is_best_choice(dog, target, :tail, result.park.sight())
      // It picked its tail just before its owner came, and sees them in the first step.
      or (target == :tail
        and result.park.pack.is_best_choice(dog, Target.owner, :tail, result.park.sight()))
  }

  // Each curve begins where its dog stands.
  claim every dog, body in result.park.bodies {
    if result.park.pack.is_loose(dog) and result.park.is_on_feet(dog) {
      result.sketch.reaches(dog, body.spot)
    }
  }

  var session = Session {
    occasion: :puzzle(puzzle),
    park: Park(puzzle.layout().deal()),
    arrivals: :in_turn(puzzle),
    sketch: Sketch(),
    is_shown,
  }

  session.sketch.record(session.park)
  spec alone = session.park.pack
  session.bring_owners(before_opening)
  prove every dog, target in session.park.pack.targets {
    session.park.pack.is_best_choice(dog, target, :tail, session.park.sight())
      or (target == :tail
        and session.park.pack.is_best_choice(dog, Target.owner, :tail, session.park.sight()))
  } by {
    choice_outlasts_arrivals(alone, session.park.pack, dog, target, :tail, session.park.sight())
  }

  session
}

pub fn Session.puzzle(self) -> Puzzle? {
  if @occasion is :puzzle(puzzle) { puzzle } else { none }
}

// It's none in an outing, which has no ration.
pub fn Session.uses_left(self, tool: Tool) -> Int? {
  puzzle = try @puzzle()
  puzzle.layout().ration.allows(tool) - @moves.count(it => it.tool == tool)
}

// Why the player can't use the tool on any dog.
pub fn Session.tool_refusal(self, tool: Tool) -> Refusal? {
  // A tool is called spent, which trying again would mend, exactly when the player has used it up.
  claim (result == Refusal.none_left(tool))
    == (not @is_shown and @uses_left(tool) == 0 and @moves.count(it => it.tool == tool) > 0)

  if @is_shown { return :being_shown }
  if @puzzle()?.layout().ration.allows(tool) == 0 { return :not_in_ration(tool) }
  if @uses_left(tool) == 0 { :none_left(tool) } else { none }
}

// Whether the moves are the `earlier` ones, and then one that's made now with this lure.
spec fn Session.has_one_more_move(self, earlier: [Use], lure: Lure) -> Bool {
  identical(@moves, earlier + [Use { tool: lure.tool(), at: @park.seconds }])
}

pub fn Session.make_move(edit self, dog: Dog, lure: Lure) {
  // A move is made if there's a use left and the dog will take it, and then spends that one use.
  claim succeeds
    == (not @is_shown
      and (old self).uses_left(lure.tool()) != 0
      and (old @park.pack).refusal(dog, lure.target()) is none)
  claim if fails { identical(self, old self) } else { @has_one_more_move(old @moves, lure) }
  claim if succeeds { @park.pack.targets.get(dog) == lure.target() }
  claim if succeeds and lure is :ball(_) { is_left_by_throw(@park.pack, old @park, dog) }

  // It's now the last move, and what's remembered of it is what it really changed.
  claim if succeeds {
    @last_move is :made(move) and move.dog == dog and move.led_from(old @park, @park)
  }

  claim @park.pack.targets.keys() == (old @park.pack.targets).keys()

  if @tool_refusal(lure.tool()) is some(reason) { fail reason }
  @spend(dog, lure)
}

// Every move goes through here, whether it's the player's or a solution's.
pub fn Session.spend(edit self, dog: Dog, lure: Lure) {
  proved require @uses_left(lure.tool()) != 0
  claim use_lure.calls.size <= 1
  claim if succeeds { @last_move is :made(move) and move.is_latest_in(@park.pack) }

  claim if fails { identical(self, old self) } else { @has_one_more_move(old @moves, lure) }

  move = Move.about_to_be_made(@park, dog, lure) else fail Refusal.gone_home
  use_lure(edit @park, dog, lure)
  @moves.push(Use { tool: lure.tool(), at: @park.seconds })
  @last_move = :made(move)
}

pub fn Session.take_back(edit self) {
  claim succeeds
    == (not @is_shown
      and not (old self).is_over()
      and old @last_move is :made(move)
      and (old @park.pack).is_loose(move.dog))

  // It goes back one move, and gives back that one use.
  claim if fails { identical(self, old self) } else { @last_move is :taken_back }
  claim if succeeds and old @last_move is :made(move) {
    old @moves.last() is some(last)
      and last.tool == move.lure.tool()
      and identical(@moves + [last], old @moves)
  }

  claim if succeeds and old @last_move is :made(move) {
    move.has_dogs_put_back(old @park, @park) and move.has_tools_put_back(old @park.kit, @park.kit)
  }

  // It changes the targets of no dogs but those that the move changed.
  claim every dog: Dog {
    @park.pack.targets.get(dog) == (old @park.pack.targets).get(dog)
      or (old @last_move is :made(move) and move.changed(dog))
  }

  // No dog moves, comes or goes, and the clock, the owners, the tips and the drawing stay.
  claim @park.pack.has_same_company(old @park.pack)
  claim @park.pack.targets.keys() == (old @park.pack.targets).keys()
  claim identical(@park, Park { ..old @park, pack: @park.pack, kit: @park.kit })
  claim identical(self, Session { ..old self, park: @park, moves: @moves, last_move: @last_move })

  if @is_shown { fail NoTakeBack.being_shown }
  if @is_over() { fail NoTakeBack.game_over }
  move = match @last_move {
    :unmade => fail NoTakeBack.no_move
    :taken_back => fail NoTakeBack.only_one
    :final => fail NoTakeBack.park_has_run
    :made(last) => last
  }

  if not @park.pack.is_loose(move.dog) { fail NoTakeBack.gone_home(move.dog) }
  undo(edit @park, move)
  _ = @moves.pop()
  @last_move = :taken_back
}

// Nothing calls this. Its claim is that any move can be taken back at once, and that all that the
// game goes on from is then as it was, down to the order in which the dogs take their steps.
pub fn slip_leaves_no_trace(before: Session, dog: Dog, lure: Lure) -> ProofOnly<Bool> {
  claim succeeds and result

  var after = copy before
  after.make_move(dog, lure) catch _ { return proof_only(identical(after, before)) }
  prove not after.is_everyone_home()
  prove not after.is_stuck()
  moved = copy after
  after.take_back()
  if moved.last_move is :made(move) {
    proof undoing_at_once_restores(move, before.park, moved.park, after.park)
  }

  (now, then) = (after.park.pack, before.park.pack)
  proof_only(
    now.targets == then.targets
      and now.targets.keys() == then.targets.keys()
      and now.has_same_company(then)
      and identical(after.park, Park { ..before.park, pack: now })
      and identical(after.moves, before.moves)
      and identical(after, Session {
        ..before,
        park: after.park,
        moves: after.moves,
        last_move: after.last_move,
      })
  )
}

// Nothing calls this either. Its claim is that a throw's followers are counted in the very pack
// that there is once it's made, wherever the ball lands, and in none if the dog refuses it.
pub fn throw_is_as_foretold(before: Session, dog: Dog, spot: Point) -> ProofOnly<Bool> {
  claim succeeds and result

  foretold = pack_after_throw(before.park, dog)
  var after = copy before
  after.make_move(dog, :ball(spot)) catch _ {
    return proof_only(foretold is none or before.tool_refusal(:ball) is not none)
  }

  pack = foretold else return proof_only(false)
  now = after.park.pack

  // A dog that loses the ball picks by the same rule in both, and that leaves it only one choice.
  prove every other: Dog { pack.targets.get(other) == now.targets.get(other) } by {
    choice_is_unique(
      before.park.pack,
      other,
      pack.targets.get(other),
      now.targets.get(other),
      :ball,
      before.park.sight(),
    )
  }

  proof_only(pack.targets == now.targets)
}

fn Session.show_move_if_due(edit self) {
  cue = @puzzle()?.layout().solution.get(@moves.size) else return
  if @park.seconds < cue.at { return }
  if @uses_left(cue.lure.tool()) == 0 { panic("a solution keeps to the ration") }
  @spend(cue.dog, cue.lure) catch _ { panic("no move of a solution is refused") }
}

pub fn Session.is_everyone_home(self) -> Bool { @park.pack.targets.is_empty() }

// Whether a puzzle has ended unsolved: its tools are spent, and nothing has come of them for too
// long.
pub fn Session.is_stuck(self) -> Bool {
  quiet_since = max(@moves.last()?.at else 0.0, @reunions.last()?.at else 0.0)
  not @is_everyone_home()
    and @park.seconds - quiet_since >= patience
    and Tool.all.all(tool => @uses_left(tool) == 0)
}

pub fn Session.is_over(self) -> Bool { @is_everyone_home() or @is_stuck() }

// What a puzzle has earned, once the player has solved it.
pub fn Session.puzzle_stars(self) -> StarCount? {
  // Watching a solution earns nothing, and nor does leaving a dog in the park.
  claim (result is not none)
    == (@occasion is :puzzle(_) and not @is_shown and @park.pack.targets.size == 0)

  puzzle = try @puzzle()
  if @is_everyone_home() and not @is_shown { puzzle.layout().stars_for(@moves.size) } else { none }
}

// Plays one frame. The park stops when a puzzle is stuck, so no dog strays home after the end.
pub fn Session.play(edit self, seconds: F64) {
  // Time alone spends nothing.
  claim @is_shown or (identical(@moves, old @moves) and use_lure never called)
  claim @is_shown
    or identical(@last_move, old @last_move)
    or (@occasion is :puzzle(_) and old @last_move is :made(_) and @last_move is :final)

  steps = (seconds / longest_step).ceil().to_int_clamped(0)
  for _ in 0..steps {
    if @is_stuck() { return }
    if @is_shown { @show_move_if_due() }
    @advance(seconds / F64(steps))
  }
}

pub fn Session.total_tips(self) -> Int { @reunions.sum(reunion => reunion.tip()) }

// The seconds since a wanted dog's owner came.
pub fn Session.wait_for(self, dog: Dog) -> F64 { @park.seconds - @arrived_at[dog] }

// The wanted dogs, beginning with the one whose owner has waited longest.
pub fn Session.queue(self) -> List<Dog> {
  // Several of a puzzle's owners may come at once, and then they keep their order.
  dogs = if @occasion is :puzzle(puzzle) {
    puzzle.layout().dogs()
  } else {
    @park.pack.wanted.keys()
  }

  dogs.filter(dog => @park.pack.wanted.has(dog)).sorted_by(dog => @arrived_at[dog])
}

spec fn Session.is_within_reach(self, dog: Dog, gate: Gate) -> Bool {
  @park.bodies.get(dog) is some(body) and distance(body.spot, gate.spot()) <= leash_reach
}

// Whether, since `before`, a dog and its owner have either both stayed, or left together from
// within reach of the owner's gate.
spec fn Session.is_accounted_for(self, dog: Dog, before: Pack) -> Bool {
  if before.wanted.get(dog) is some(gate) {
    @park.pack.wanted.get(dog) == gate
      or (not @park.pack.is_loose(dog) and @is_within_reach(dog, gate))
  } else {
    @park.pack.is_loose(dog) == before.is_loose(dog)
  }
}

// Whether the earlier reunions are kept, and there's one more for each dog that has left since
// `before`, at its own owner's gate.
spec fn Session.has_reunions_since(self, before: Pack, earlier: [Reunion]) -> Bool {
  earlier.size <= @reunions.size
    and every at, reunion in @reunions {
      if at < earlier.size {
        identical(reunion, earlier[at])
      } else {
        before.wanted.get(reunion.dog) == reunion.gate
      }
    }
    and every dog: Dog {
      @reunions.count(it => it.dog == dog) - earlier.count(it => it.dog == dog)
        == (if before.is_loose(dog) and not @park.pack.is_loose(dog) { 1 } else { 0 })
    }
}

// Whether a dog that ran at `chased` has the right target once the owners have come and gone. If it
// has had to pick again, that was by what it sees from where it now stands.
spec fn Session.has_right_target(self, dog: Dog, chased: Target, before: Pack) -> Bool {
  pack = @park.pack
  pack.carries_on(dog, chased, @park.sight())
    // A dog that picked its tail just before its owner came sees them in the next step.
    or (chased is :dog(other)
      and not pack.is_loose(other)
      and pack.targets.get(dog) == Target.tail
      and not before.wanted.has(dog)
      and pack.is_best_choice(dog, Target.owner, chased, @park.sight()))
}

pub fn Session.advance(edit self, seconds: F64) {
  // No owner leaves without their dog, and no dog leaves without its owner.
  claim every dog: Dog { @is_accounted_for(dog, old @park.pack) }
  claim @park.pack.has_same_favorites(old @park.pack)

  // No waiting owner lets their dog run past.
  claim every dog, gate in old @park.pack.wanted {
    if @is_within_reach(dog, gate) { not @park.pack.is_loose(dog) }
  }

  // The score, the results and the picture of each goodbye are all made from the reunions.
  claim @has_reunions_since(old @park.pack, old @reunions)

  // A dog may pick twice in one step: before it runs, and again if what it ran at goes home.
  claim every dog, _ in @park.pack.targets {
    any chased: Target {
      (old @park).sends(dog, chased, @park.kit) and @has_right_target(dog, chased, old @park.pack)
    }
  }

  // No dog gives up on a target that's still there, whoever comes or goes. So one that's after the
  // ball or at heel keeps on when its owner comes.
  claim every dog, target in old @park.pack.targets {
    if @park.pack.is_loose(dog) and @park.still_offers(target) {
      @park.pack.targets.get(dog) == target
    }
  }

  // In a puzzle, every move that the park has run on is final. An outing's last move never is.
  claim if @occasion is :puzzle(_) { final_count(@moves, @last_move) == @moves.size }
  claim identical(@last_move, old @last_move)
    or (@occasion is :puzzle(_) and old @last_move is :made(_) and @last_move is :final)

  // Time alone gives no other dog what taking back the last move would have to return.
  claim if @last_move is :made(move) and move.is_latest_in(old @park.pack) {
    move.is_latest_in(@park.pack)
  }

  // The drawing loses nothing, and has every running dog's latest step, even if that took it home.
  claim @sketch.keeps(old @sketch)
  claim every dog, body in @park.bodies {
    if (old @park.pack).is_loose(dog) and @park.is_on_feet(dog) { @sketch.reaches(dog, body.spot) }
  }

  if @occasion is :puzzle(_) and @last_move is :made(_) { @last_move = :final }
  @park.advance(seconds)
  spec running = @park.pack
  @sketch.record(@park)
  @leash_dogs()

  spec settled = @park.pack
  @bring_owners(@park.seconds)

  prove every dog, chased in running.targets {
    if @park.pack.is_loose(dog) {
      (old @park).sends(dog, chased, @park.kit) and @has_right_target(dog, chased, old @park.pack)
    }
  } by {
    choice_outlasts_arrivals(
      settled,
      @park.pack,
      dog,
      settled.targets.get(dog),
      chased,
      @park.sight(),
    )
  }
}

fn Session.leash_dogs(edit self) {
  claim identical(@park, Park { ..old @park, pack: @park.pack })
  claim @park.pack.has_same_favorites(old @park.pack)
  claim every dog: Dog { @is_accounted_for(dog, old @park.pack) }
  claim every dog, _ in @park.pack.wanted { (old @park.pack).wanted.has(dog) }
  claim every dog, chased in old @park.pack.targets {
    if @park.pack.is_loose(dog) { @park.pack.carries_on(dog, chased, @park.sight()) }
  }

  claim every dog, gate in old @park.pack.wanted {
    if @is_within_reach(dog, gate) { not @park.pack.is_loose(dog) }
  }

  claim @has_reunions_since(old @park.pack, old @reunions)

  wanted = @park.pack.wanted.keys()
  for place, dog in wanted {
    invariant @has_reunions_since(old @park.pack, old @reunions)
    invariant every earlier in 0..place {
      if @park.pack.wanted.get(wanted[earlier]) is some(gate) {
        not @is_within_reach(wanted[earlier], gate)
      }
    }

    invariant identical(@park, Park { ..old @park, pack: @park.pack })
    invariant every other: Dog { @is_accounted_for(other, old @park.pack) }
    invariant every other, chased in old @park.pack.targets {
      if @park.pack.is_loose(other) { @park.pack.carries_on(other, chased, @park.sight()) }
    }

    @leash_if_near(dog)
  }
}

fn Session.leash_if_near(edit self, dog: Dog) {
  // The dog goes exactly when it's within reach of the gate where its own owner is waiting.
  spec is_near = old (@park.pack.wanted.get(dog) is some(own) and @is_within_reach(dog, own))
  claim @has_reunions_since(old @park.pack, old @reunions)
  claim if is_near { not @park.pack.is_loose(dog) } else { identical(self, old self) }
  claim identical(@park, Park { ..old @park, pack: @park.pack })
  claim @park.pack.has_same_favorites(old @park.pack)
  claim every other: Dog {
    other == dog
      or (@park.pack.is_loose(other) == (old @park.pack).is_loose(other)
        and @park.pack.wanted.get(other) == (old @park.pack).wanted.get(other))
  }

  claim every other: Dog {
    every chased: Target {
      if other != dog and (old @park.pack).carries_on(other, chased, @park.sight()) {
        @park.pack.carries_on(other, chased, @park.sight())
      }
    }
  }

  gate = @park.pack.wanted.get(dog) else return
  if not (distance(@park.body(dog).spot, gate.spot()) <= leash_reach) { return }

  reunion = @reunion_of(dog, gate)
  if @park.pack.hand_over(dog, gate, @park.sight()) { @reunions.push(reunion) }
  proof order_is_ignored(old @park.pack, @park.pack, dog, @park.sight())
  @arrivals.note_departure(@park)
}

fn Session.reunion_of(self, dog: Dog, gate: Gate) -> Reunion {
  chain = chain_from(@park.pack, dog)
  Reunion {
    dog,
    gate,
    at: @park.seconds,
    waited: @wait_for(dog).to_int_clamped(),
    coat: coat_with(@park.body(dog).mud),
    train: if chain.is_led() { chain.ahead.size } else { 0 },
  }
}

// Those who come are said to have waited since `now`.
fn Session.bring_owners(edit self, now: F64) {
  waiting = @park.pack.wanted.size
  @arrivals.admit_due(edit @park)
  if @park.pack.wanted.size == waiting { return }

  for dog, _ in @park.pack.wanted {
    if not @arrived_at.has(dog) { @arrived_at[dog] = now }
  }
}
