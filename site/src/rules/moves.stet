// What has to be remembered of a move to take it back.
import ./dogs { Dog }
import ./pack { Target }
import ./park { Park }
import ./tools { Kit, Lure }

// Before the move, `dog` was after `chased`, the tools were as in `kit`, and `taken_from` had the
// ball or the whistle that the move used.
pub data Move { dog: Dog, lure: Lure, chased: Target, taken_from: Dog?, kit: Kit }

// Notes a move that's about to be made. It's none if the dog isn't in the park.
pub fn Move.about_to_be_made(park: Park, dog: Dog, lure: Lure) -> Move? {
  Move {
    dog,
    lure,
    chased: try park.pack.targets.get(dog),
    taken_from: if lure is :toy(_) { none } else { park.pack.chaser_of(lure.target()) },
    kit: park.kit,
  }
}

// The toy changes nothing if it's tossed to the dog that was being chased already.
fn Move.changed_nothing(self) -> Bool { @lure is :toy(holder) and @chased == :dog(holder) }

pub fn undo(edit park: Park, move: Move) {
  // The move's own dog goes first, so that it has let go of what the other gets back.
  if not move.changed_nothing() { park.pack.put_back(move.dog, move.chased, park.sight()) }
  if move.taken_from is some(other) and park.pack.is_loose(other) {
    park.pack.put_back(other, move.lure.target(), park.sight())
  }

  // A tool that the move had nothing to do with runs on, since some other dog may be after it.
  if move.lure is :ball(_) or move.chased == :ball {
    park.kit.ball = move.kit.ball
    park.kit.ball_landing = move.kit.ball_landing
    park.kit.ball_spent = move.kit.ball_spent
  }

  if move.lure is :whistle or move.chased == :keeper {
    park.kit.whistle_spent = move.kit.whistle_spent
  }

  if move.lure is :toy(_) {
    park.kit.toy = move.kit.toy
    park.kit.toy_holder = move.kit.toy_holder
  }
}
