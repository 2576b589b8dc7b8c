// The dogs that the player is looking at, or being told about. The scene and the names both make
// them stand out.
import ../rules/dogs { Dog }
import ../rules/pack { NextPick }

// The one dog that's ringed, with those that would follow it.
pub data Spotlight { dog: Dog, followers: List<Dog>, next_pick: NextPick? }

// `pointed` is under the pointer, even while another dog has the spotlight. `named` has those that
// the line under the park names, and `example` is the one that a newcomer is being shown how to
// drag.
pub data Attention {
  spotlight: Spotlight? = none,
  pointed: Dog? = none,
  named: List<Dog> = [],
  example: Dog? = none,
}

// A featured dog is painted over the rest, and always has its name. The lower its rank, the sooner
// that name gets its choice of places. Any other dog has no rank.
pub fn Attention.rank_of(self, dog: Dog) -> Int? {
  if @spotlight?.dog == dog { return 0 }
  if @pointed == dog { return 1 }
  @named.find(dog).map(place => 2 + place)
}

pub fn Attention.features(self, dog: Dog) -> Bool { @rank_of(dog) is not none }
