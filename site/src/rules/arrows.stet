// The arrows are worked out afresh for each frame, so there's no copy of a target to go stale.
import ./dogs { Dog }
import ./grounds { Point }
import ./pack { Target }
import ./park { Park }

pub data Arrow { dog: Dog, target: Target, from: Point, to: Point }

// Whether it names its dog's target, and runs from that dog to where the target is now.
pub spec fn Arrow.is_true_in(self, park: Park) -> Bool {
  ends_at_target = match @target {
    :dog(other) => identical(@to, park.body(other).spot)
    :ball => identical(@to, park.kit.ball.spot())
    :keeper => identical(@to, park.keeper_spot())
    :owner => park.pack.wanted.get(@dog) is some(gate) and identical(@to, gate.spot())
    :tail => identical(@to, @from)
  }

  park.pack.targets.get(@dog) == @target
    and identical(@from, park.body(@dog).spot)
    and ends_at_target
}

pub fn arrows_in(park: Park) -> List<Arrow> {
  // There's one for each loose dog, and it goes from that dog to what the dog is running at.
  claim result.map(arrow => arrow.dog) == park.pack.targets.keys()
  claim every arrow in result {
    arrow.is_true_in(park) and identical(arrow.to, park.goal_of(arrow.dog))
  }

  // None sends the player after a dog that has gone.
  claim every arrow in result {
    if arrow.target is :dog(other) { park.pack.is_loose(other) }
  }

  park.pack.targets.keys().map(dog => Arrow {
    dog,
    target: park.pack.target_of(dog),
    from: park.body(dog).spot,
    to: park.goal_of(dog),
  })
}
