// Taking back the last move. What's remembered of it, and how that's undone, is in ../moves.stet.
part of session

// A puzzle's last move is final once the park has run.
type LastMove = unmade | made(Move) | taken_back | final

// Why there's no move to take back.
pub type NoTakeBack = no_move | only_one | park_has_run | gone_home(Dog) | being_shown | game_over

// How many of the moves, from the first, are past taking back.
spec fn final_count(moves: [Use], last: LastMove) -> Int {
  if last is :made(_) { moves.size - 1 } else { moves.size }
}

pub fn Session.take_back(edit self) {
  claim succeeds
    == (not @is_shown
      and not (old self).is_over()
      and old @last_move is :made(move)
      and (old @park.pack).is_loose(move.dog))

  // It goes back one move, and gives back that one use.
  claim if fails { identical(self, old self) } else { @last_move is :taken_back }
  claim if succeeds and old @last_move is :made(move) {
    old @moves.last() is some(last)
      and last.tool == move.lure.tool()
      and identical(@moves + [last], old @moves)
  }

  claim if succeeds and old @last_move is :made(move) {
    move.has_dogs_put_back(old @park, @park) and move.has_tools_put_back(old @park.kit, @park.kit)
  }

  // It changes the targets of no dogs but those that the move changed.
  claim every dog: Dog {
    @park.pack.targets.get(dog) == (old @park.pack.targets).get(dog)
      or (old @last_move is :made(move) and move.changed(dog))
  }

  // No dog moves, comes or goes, and the clock, the owners, the tips and the drawing stay.
  claim @park.pack.has_same_company(old @park.pack)
  claim @park.pack.targets.keys() == (old @park.pack.targets).keys()
  claim identical(@park, Park { ..old @park, pack: @park.pack, kit: @park.kit })
  claim identical(self, Session { ..old self, park: @park, moves: @moves, last_move: @last_move })

  if @is_shown { fail NoTakeBack.being_shown }
  if @is_over() { fail NoTakeBack.game_over }
  move = match @last_move {
    :unmade => fail NoTakeBack.no_move
    :taken_back => fail NoTakeBack.only_one
    :final => fail NoTakeBack.park_has_run
    :made(last) => last
  }

  if not @park.pack.is_loose(move.dog) { fail NoTakeBack.gone_home(move.dog) }
  undo(edit @park, move)
  _ = @moves.pop()
  @last_move = :taken_back
}
