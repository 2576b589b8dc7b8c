// The arrows are worked out afresh for each frame, so there's no copy of a target to go stale.
import ./dogs { Dog }
import ./grounds { Point }
import ./pack { Target }
import ./park { Park }

pub data Arrow { dog: Dog, target: Target, from: Point, to: Point }

pub fn arrows_in(park: Park) -> List<Arrow> {
  // There's one for each loose dog, and it goes from that dog to what the dog is running at.
  claim result.map(arrow => arrow.dog) == park.pack.targets.keys()
  claim every arrow in result {
    park.pack.targets.get(arrow.dog) == arrow.target
      and identical(arrow.from, park.body(arrow.dog).spot)
      and identical(arrow.to, park.goal_of(arrow.dog))
  }

  // None sends the player after a dog that has gone.
  claim every arrow in result {
    if arrow.target is :dog(other) { park.pack.is_loose(other) }
  }

  park.pack.targets.keys().map(dog => Arrow {
    dog,
    target: park.pack.target_of(dog),
    from: park.body(dog).spot,
    to: park.goal_of(dog),
  })
}
