// Rules that compare several calls. Nothing calls these functions, which are here to be proved.
part of session

// Any move can be taken back at once, and all that the game goes on from is then as it was, down to
// the order in which the dogs take their steps.
pub fn slip_leaves_no_trace(before: Session, dog: Dog, lure: Lure) -> ProofOnly<Bool> {
  claim succeeds and result

  var after = copy before
  after.make_move(dog, lure) catch _ { return proof_only(identical(after, before)) }
  prove not after.is_everyone_home()
  prove not after.is_stuck()
  moved = copy after
  after.take_back()
  if moved.last_move is :made(move) {
    proof undoing_at_once_restores(move, before.park, moved.park, after.park)
  }

  (now, then) = (after.park.pack, before.park.pack)
  proof_only(
    now.targets == then.targets
      and now.targets.keys() == then.targets.keys()
      and now.has_same_company(then)
      and identical(after.park, Park { ..before.park, pack: now })
      and identical(after.moves, before.moves)
      and identical(after, Session {
        ..before,
        park: after.park,
        moves: after.moves,
        last_move: after.last_move,
      })
  )
}

// A throw's followers are counted in the very pack that there is once it's made, wherever the ball
// lands, and in none if the dog refuses it.
pub fn throw_is_as_foretold(before: Session, dog: Dog, spot: Point) -> ProofOnly<Bool> {
  claim succeeds and result

  foretold = pack_after_throw(before.park, dog)
  var after = copy before
  after.make_move(dog, :ball(spot)) catch _ {
    return proof_only(foretold is none or before.tool_refusal(:ball) is not none)
  }

  pack = foretold else return proof_only(false)
  now = after.park.pack

  // A dog that loses the ball picks by the same rule in both, and that leaves it only one choice.
  prove every other: Dog { pack.targets.get(other) == now.targets.get(other) } by {
    choice_is_unique(
      before.park.pack,
      other,
      pack.targets.get(other),
      now.targets.get(other),
      :ball,
      before.park.sight(),
    )
  }

  proof_only(pack.targets == now.targets)
}
