// What would happen if a dog's target left now, or if the ball were thrown. Both are tried on a
// copy, so neither changes the game.
import ./dogs { Dog }
import ./pack { NextPick, Pack, Target }
import ./park { Park }
import ./session { Session }
import ./tools { use_lure }

pub fn next_pick(session: Session, dog: Dog) -> NextPick? {
  // It's the pack's answer, from where the dogs stand now, but for one case in a puzzle.
  spec plain = session.park.pack.next_pick(dog, session.park.sight())
  claim result == plain
    or (session.occasion is :puzzle(_)
      and plain is some(pick)
      and pick.choice == :tail
      and result == NextPick { choice: :owner, hidden: pick.hidden })

  var pick = try session.park.pack.next_pick(dog, session.park.sight())
  if pick.choice == :tail and is_owner_next_after_target(session, dog) { pick.choice = :owner }
  pick
}

// In a puzzle, an owner may come at the very moment that their dog's target goes home. A dog that
// sees no favorite then runs straight to them, and never gets to chase its tail.
fn is_owner_next_after_target(session: Session, dog: Dog) -> Bool {
  :puzzle(puzzle) = session.occasion else return false
  :dog(leaving) = session.park.pack.target_of(dog) else return false
  gate = session.park.pack.wanted.get(leaving) else return false

  var afterward = copy session.park.pack
  _ = afterward.hand_over(leaving, gate, session.park.sight())
  puzzle.layout().admit_owners(edit afterward)
  afterward.wanted.has(dog)
}

// Who would be chasing whom if the ball were thrown for `dog` now, or none if it won't fetch.
pub fn pack_after_throw(park: Park, dog: Dog) -> Pack? {
  claim (result is none) == (park.pack.refusal(dog, :ball) is not none)
  claim if result is some(pack) { is_left_by_throw(pack, park, dog) }

  var afterward = copy park
  use_lure(edit afterward, dog, :ball(park.kit.ball.landing)) catch _ { return none }
  afterward.pack
}

// Whether `dog` is after the ball, any other that had it has picked again, and the rest carry on.
pub spec fn is_left_by_throw(pack: Pack, before: Park, dog: Dog) -> Bool {
  every other: Dog {
    (former, now) = (before.pack.targets.get(other), pack.targets.get(other))
    if other == dog {
      now == Target.ball
    } else if former == Target.ball {
      before.pack.is_best_choice(other, now, :ball, before.sight())
    } else {
      now == former
    }
  }
}
