// The three sizes of game, and how each one is dealt.
import math { tau }
import random { Rng }
import ./dogs { Dog }
import ./grounds { Bush, Point, direction, outing_bushes, point }

// `owners_at_once` is how many may be waiting together.
pub table Outing | title: Str      | dog_count: Size | owners_at_once: Size {
  morning        | "Early morning" | 6               | 1
  noon           | "Lunch hour"    | 10              | 2
  evening        | "Evening rush"  | 14              | 3
}

pub fn Outing.dogs(self) -> List<Dog> {
  claim every dog: Dog { result.has(dog) == (Int(dog) < @dog_count) }

  Dog.all.filter(dog => Int(dog) < @dog_count)
}

pub data Deal { favorites: Map<Dog, List<Dog>>, spots: Map<Dog, Point>, bushes: List<Bush> }

// The dogs stand round the lawn, and each one's best friend is the next, so every outing opens with
// one wide spiral. The rest of each list is shuffled.
pub fn Outing.deal(self, edit rng: Rng) -> Deal {
  claim every dog: Dog { result.favorites.has(dog) == (Int(dog) < @dog_count) }

  // Each dog ranks all the others, so none that it can see is passed over for its tail.
  claim every dog, list in result.favorites {
    every other, _ in result.favorites { other == dog or list.has(other) }
  }

  var ring = @dogs()
  rng.shuffle(edit ring)

  var deal = Deal { favorites: Map(), spots: Map(), bushes: outing_bushes }
  for place, dog in ring {
    invariant every earlier in 0..place { deal.favorites.has(ring[earlier]) }
    invariant every dealt, list in deal.favorites {
      ring.has(dealt) and every other in ring { other == dealt or list.has(other) }
    }

    best_friend = ring[(place + 1) % ring.size]
    var others = ring.filter(other => other != dog and other != best_friend)
    rng.shuffle(edit others)
    deal.favorites[dog] = [best_friend] + others
    deal.spots[dog] = direction(tau * F64(place) / F64(ring.size)).times(point(380.0, 245.0))
  }

  deal
}
