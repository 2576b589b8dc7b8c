// What has to be remembered of a move to take it back.
import ./dogs { Dog }
import ./pack { Pack, Target }
import ./park { Park }
import ./tools { Kit, Lure }

// Before the move, `dog` was after `chased`, the tools were as in `kit`, and `taken_from` had the
// ball or the whistle that the move used.
pub data Move { dog: Dog, lure: Lure, chased: Target, taken_from: Dog?, kit: Kit }
  where (taken_from is none or lure is not :toy(_))
    and (taken_from is none or (taken_from == dog) == (chased == lure.target()))

// Notes a move that's about to be made. It's none if the dog isn't in the park.
pub fn Move.about_to_be_made(park: Park, dog: Dog, lure: Lure) -> Move? {
  Move {
    dog,
    lure,
    chased: try park.pack.targets.get(dog),
    taken_from: if lure is :toy(_) { none } else { park.pack.chaser_of(lure.target()) },
    kit: park.kit,
  }
}

// The toy changes nothing if it's tossed to the dog that was being chased already.
fn Move.changed_nothing(self) -> Bool { @lure is :toy(holder) and @chased == :dog(holder) }

// Whether what the move's dog left is still its own to go back to: its owner hasn't left without
// it, and no other dog has been given a ball or a whistle that would have to be returned.
pub fn Move.is_latest_in(self, pack: Pack) -> Bool {
  @chased != :dog(@dog)
    and (@chased != :owner or pack.wanted.has(@dog) or not pack.is_loose(@dog))
    and pack.targets.all(
      (dog, held) => dog == @dog
        or held is not :ball | :keeper
        or (held != @chased and held != @lure.target())
    )
}

// Whether the move gave this dog a new target. A fresh throw or whistle counts as one.
pub spec fn Move.changed(self, dog: Dog) -> Bool {
  @taken_from == dog or (@dog == dog and (@chased != @lure.target() or @chased is :ball | :keeper))
}

// Whether this is a true note of the move that took the park from `before` to `after`.
pub spec fn Move.led_from(self, before: Park, after: Park) -> Bool {
  identical(@kit, before.kit)
    and @has_tools_put_back(after.kit, before.kit)
    and after.pack.has_same_company(before.pack)
    and before.pack.targets.get(@dog) == @chased
    and after.pack.targets.get(@dog) == @lure.target()
    and every dog: Dog {
      former = before.pack.targets.get(dog)
      had_lure = former == @lure.target() and former is some(:ball | :keeper)
      (@taken_from == dog) == had_lure
        and @changed(dog) == (had_lure or after.pack.targets.get(dog) != former)
    }
}

// Whether the move was made with the ball or the whistle that `target` names, or drew a dog off it.
pub spec fn Move.disturbed(self, target: Target) -> Bool {
  @lure.target() == target or @chased == target
}

// Whether each dog that the move changed has gone back to what it was chasing, or picked again if
// that has gone home, and every other has kept its target.
pub spec fn Move.has_dogs_put_back(self, before: Park, after: Park) -> Bool {
  every dog, target in before.pack.targets {
    now = after.pack.targets.get(dog)
    if not @changed(dog) {
      now == target
    } else if @taken_from == dog {
      now == @lure.target()
    } else {
      before.pack.returns_to(dog, now, @chased, before.sight())
    }
  }
}

// Whether each tool that the move disturbed is as it was before the move, and the rest have run on.
pub spec fn Move.has_tools_put_back(self, before: Kit, after: Kit) -> Bool {
  identical(after, Kit {
    ball: if @disturbed(:ball) { @kit.ball } else { before.ball },
    toy: if @lure is :toy(_) { @kit.toy } else { before.toy },
    whistle: if @disturbed(:keeper) { @kit.whistle } else { before.whistle },
  })
}

pub proof fn undoing_at_once_restores(move: Move, before: Park, moved: Park, undone: Park) {
  require move.led_from(before, moved) and undone.pack.has_same_company(moved.pack)
  require move.has_dogs_put_back(moved, undone) and move.has_tools_put_back(moved.kit, undone.kit)
  claim every dog: Dog { undone.pack.targets.get(dog) == before.pack.targets.get(dog) }
  claim identical(undone.kit, before.kit)
}

pub fn undo(edit park: Park, move: Move) {
  require park.pack.is_loose(move.dog) and move.is_latest_in(park.pack)
  claim move.has_dogs_put_back(old park, park) and move.has_tools_put_back(old park.kit, park.kit)
  claim park.pack.has_same_company(old park.pack)
  claim park.pack.targets.keys() == (old park.pack.targets).keys()
  claim identical(park, Park { ..old park, pack: park.pack, kit: park.kit })

  // The move's own dog goes first, so that it has let go of what the other gets back.
  if not move.changed_nothing() { park.pack.put_back(move.dog, move.chased, park.sight()) }
  if move.taken_from is some(other) and park.pack.is_loose(other) {
    park.pack.put_back(other, move.lure.target(), park.sight())
  }

  // A tool that the move had nothing to do with runs on, since some other dog may be after it.
  if move.lure is :ball(_) or move.chased == :ball { park.kit.ball = move.kit.ball }
  if move.lure is :toy(_) { park.kit.toy = move.kit.toy }
  if move.lure is :whistle or move.chased == :keeper { park.kit.whistle = move.kit.whistle }
}
