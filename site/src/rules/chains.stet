// The trains and loops that the dogs' targets add up to.
import ./dogs { Dog }
import ./pack { Pack, Target }

// What you find by following the arrows from `dog`. `ahead` has each other dog on the way, nearest
// first, and `end` is the target of the last. If that's a dog, the chain has closed on itself.
pub data Chain { dog: Dog, ahead: List<Dog>, end: Target }

pub fn chain_from(pack: Pack, dog: Dog) -> Chain {
  var ahead = List<Dog>(), end = pack.target_of(dog)
  while end is :dog(next) and next != dog and not ahead.has(next) {
    ahead.push(next)
    end = pack.target_of(next)
  }

  Chain { dog, ahead, end }
}

// Whether the dog is part of a loop, and not just running after one.
pub fn Chain.is_loop(self) -> Bool { @end == :dog(@dog) }

// Whether the player is at the head of it, with the ball or the whistle.
pub fn Chain.is_led(self) -> Bool { @end is :ball | :keeper }

// The dogs that would swing in behind `leader`, wherever it went.
pub fn followers(pack: Pack, leader: Dog) -> List<Dog> {
  pack.targets.keys().filter(dog => chain_from(pack, dog).ahead.has(leader))
}
