// The passing of time: a frame is cut into steps, in each of which the dogs run, and then the
// owners go and come.
part of session

// A slow frame is played as several short steps, so that the curves are smooth on any screen.
const longest_step = 0.02

// Plays one frame. The park stops when a puzzle is stuck, so no dog strays home after the end.
pub fn Session.play(edit self, seconds: F64) {
  // Time alone spends nothing.
  claim @is_shown or (identical(@moves, old @moves) and use_lure never called)
  claim @is_shown
    or identical(@last_move, old @last_move)
    or (@occasion is :puzzle(_) and old @last_move is :made(_) and @last_move is :final)

  steps = (seconds / longest_step).ceil().to_int_clamped(0)
  for _ in 0..steps {
    if @is_stuck() { return }
    if @is_shown { @show_move_if_due() }
    @advance(seconds / F64(steps))
  }
}

// Whether a dog that ran at `chased` has the right target once the owners have come and gone. If it
// has had to pick again, that was by what it sees from where it now stands.
spec fn Session.has_right_target(self, dog: Dog, chased: Target, before: Pack) -> Bool {
  pack = @park.pack
  pack.carries_on(dog, chased, @park.sight())
    // A dog that picked its tail just before its owner came sees them in the next step.
    or (chased is :dog(other)
      and not pack.is_loose(other)
      and pack.targets.get(dog) == Target.tail
      and not before.wanted.has(dog)
      and pack.is_best_choice(dog, Target.owner, chased, @park.sight()))
}

pub fn Session.advance(edit self, seconds: F64) {
  // No owner leaves without their dog, and no dog leaves without its owner.
  claim every dog: Dog { @is_accounted_for(dog, old @park.pack) }
  claim @park.pack.has_same_favorites(old @park.pack)

  // No waiting owner lets their dog run past.
  claim every dog, gate in old @park.pack.wanted {
    if @is_within_reach(dog, gate) { not @park.pack.is_loose(dog) }
  }

  // The score, the results and the picture of each goodbye are all made from the reunions.
  claim @has_reunions_since(old @park.pack, old @reunions)

  // A dog may pick twice in one step: before it runs, and again if what it ran at goes home.
  claim every dog, _ in @park.pack.targets {
    any chased: Target {
      (old @park).sends(dog, chased, @park.kit) and @has_right_target(dog, chased, old @park.pack)
    }
  }

  // No dog gives up on a target that's still there, whoever comes or goes. So one that's after the
  // ball or at heel keeps on when its owner comes.
  claim every dog, target in old @park.pack.targets {
    if @park.pack.is_loose(dog) and @park.still_offers(target) {
      @park.pack.targets.get(dog) == target
    }
  }

  // In a puzzle, every move that the park has run on is final. An outing's last move never is.
  claim if @occasion is :puzzle(_) { final_count(@moves, @last_move) == @moves.size }
  claim identical(@last_move, old @last_move)
    or (@occasion is :puzzle(_) and old @last_move is :made(_) and @last_move is :final)

  // Time alone gives no other dog what taking back the last move would have to return.
  claim if @last_move is :made(move) and move.is_latest_in(old @park.pack) {
    move.is_latest_in(@park.pack)
  }

  // The drawing loses nothing, and has every running dog's latest step, even if that took it home.
  claim @sketch.keeps(old @sketch)
  claim every dog, body in @park.bodies {
    if (old @park.pack).is_loose(dog) and @park.is_on_feet(dog) { @sketch.reaches(dog, body.spot) }
  }

  if @occasion is :puzzle(_) and @last_move is :made(_) { @last_move = :final }
  @park.advance(seconds)
  spec running = @park.pack
  @sketch.record(@park)
  @leash_dogs()

  spec settled = @park.pack
  @bring_owners(@park.seconds)

  prove every dog, chased in running.targets {
    if @park.pack.is_loose(dog) {
      (old @park).sends(dog, chased, @park.kit) and @has_right_target(dog, chased, old @park.pack)
    }
  } by {
    choice_outlasts_arrivals(
      settled,
      @park.pack,
      dog,
      settled.targets.get(dog),
      chased,
      @park.sight(),
    )
  }
}
