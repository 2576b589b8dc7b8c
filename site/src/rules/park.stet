// The pack on the lawn: where everything is, and what each dog can see and is running at.
import ./body { Body }
import ./chains { chain_from }
import ./dogs { Dog }
import ./grounds { Bush, Point, distance, is_in_sight, on_lawn, on_path }
import ./heaps { Heap, Puddle }
import ./outings { Deal }
import ./pack { Pack, Sight, Target }
import ./tools { Kit }

// The keeper's pace, in radians of the path a second.
const keeper_pace = 0.26

// Dogs that are nearer than this shoulder each other aside, so that each can be seen and picked.
// They press in closer round a ball that has been caught, which brings a train's tail to the gate.
const elbow_room = 46.0
const huddling_room = 28.0
const shove_rate = 3.0

// It's generous, since the dogs don't hold still.
const picking_distance = 60.0

// A dog that has gone home keeps its body, where it was last seen.
pub data Park {
  pack: Pack,
  bodies: Map<Dog, Body>,
  bushes: List<Bush>,
  kit: Kit = Kit {},
  heaps: List<Heap> = [],
  puddles: List<Puddle> = [],
  seconds: F64 = 0.0,
}

pub fn Park.new(deal: Deal) -> Park {
  // Each dog has the list that it was dealt, and sets off after the highest on it that it can see.
  claim result.pack.has_favorites(deal.favorites) and identical(result.bushes, deal.bushes)
  claim every dog: Dog { result.pack.is_loose(dog) == deal.favorites.has(dog) }
  claim every dog, target in result.pack.targets {
    result.pack.is_best_choice(dog, target, :tail, result.sight())
  }

  var bodies = Map<Dog, Body>()
  for dog, spot in deal.spots { bodies[dog] = Body { spot } }

  Park { pack: Pack(deal.favorites, sight_among(bodies, deal.bushes)), bodies, bushes: deal.bushes }
}

pub fn Park.body(self, dog: Dog) -> edit Body {
  @bodies.get(dog) else panic("every dog of the outing has a body")
}

pub fn Park.is_in_heap(self, dog: Dog) -> Bool { @heaps.any(heap => heap.dogs.has(dog)) }

pub fn Park.is_on_feet(self, dog: Dog) -> Bool {
  @body(dog).landing is none and not @is_in_heap(dog)
}

// The loose dog that a click at `spot` is meant for.
pub fn Park.dog_near(self, spot: Point, except: Dog? = none) -> Dog? {
  candidates = @pack.targets.keys().filter(dog => dog != except)
  nearest = try candidates.min_by(dog => distance(@body(dog).spot, spot))
  if distance(@body(nearest).spot, spot) <= picking_distance { nearest } else { none }
}

// One dog is hidden from another exactly when there's a bush between the spots where they stand.
spec fn is_view_among(sight: Sight, bodies: Map<Dog, Body>, bushes: [Bush]) -> Bool {
  every looker, from in bodies {
    every other, to in bodies {
      sight.hidden.has((looker, other)) == not is_in_sight(from.spot, to.spot, bushes)
    }
  }
}

spec fn hides_only_by_bushes(sight: Sight, bodies: Map<Dog, Body>, bushes: [Bush]) -> Bool {
  every pair in sight.hidden {
    bodies.get(pair.0) is some(from)
      and bodies.get(pair.1) is some(to)
      and not is_in_sight(from.spot, to.spot, bushes)
  }
}

pub fn Park.sight(self) -> Sight {
  claim is_view_among(result, @bodies, @bushes)

  sight_among(@bodies, @bushes)
}

fn sight_among(bodies: Map<Dog, Body>, bushes: [Bush]) -> Sight {
  claim is_view_among(result, bodies, bushes)

  var sight = Sight {}
  for looker, from in bodies {
    invariant hides_only_by_bushes(sight, bodies, bushes)

    for other, to in bodies {
      if not is_in_sight(from.spot, to.spot, bushes) { sight.hidden.push((looker, other)) }
    }
  }

  sight
}

pub fn keeper_spot_at(seconds: F64) -> Point { on_path(seconds * keeper_pace) }

pub fn Park.keeper_spot(self) -> Point { keeper_spot_at(@seconds) }

// Where a loose dog's target is. The dog runs at this point, and its arrow is drawn to it.
pub fn Park.goal_of(self, dog: Dog) -> Point {
  claim if @pack.target_of(dog) is :dog(other) { identical(result, @body(other).spot) }

  match @pack.target_of(dog) {
    :dog(other) => @body(other).spot
    :ball => @kit.ball.spot()
    :keeper => @keeper_spot()
    :owner => (@pack.wanted.get(dog) else panic("the owner is at a gate")).spot()
    :tail => @body(dog).spot
  }
}

// Whether there's still such a target to run at. A tail is only ever a stopgap.
pub spec fn Park.still_offers(self, target: Target) -> Bool {
  match target {
    :dog(other) => @pack.is_loose(other)
    :ball | :keeper => not @kit.is_used_up(target)
    :owner => true
    :tail => false
  }
}

// Whether `choice` is what a loose dog has to run at in the next step, which leaves the tools as
// `kit` has them. It picks again if its lure is used up, or if it only has its tail.
pub spec fn Park.sends(self, dog: Dog, choice: Target?, kit: Kit) -> Bool {
  target = @pack.targets.get(dog) else return false
  if target == :tail or kit.is_used_up(target) {
    @pack.is_best_choice(dog, choice, target, @sight())
  } else {
    choice == target
  }
}

pub fn Park.advance(edit self, seconds: F64) {
  claim @pack.has_same_company(old @pack)
  claim every dog, target in @pack.targets { (old self).sends(dog, target, @kit) }

  // A dog never gives up on another by itself, whether for a heap, a bush or a better friend.
  claim every dog, target in old @pack.targets {
    if target is :dog(_) { @pack.targets.get(dog) == target }
  }

  @seconds += seconds
  tools.advance(edit self, seconds)

  // A dog chases its tail only until there's something better to see.
  if @pack.targets.any((_, target) => target == :tail) { @pack.withdraw(:tail, @sight()) }

  @run(seconds)
  heaps.advance(edit self, seconds)
}

fn Park.run(edit self, seconds: F64) {
  claim identical(self, Park { ..old self, bodies: @bodies })

  // Every goal is read before anyone moves, so that no dog gains by its place in the map.
  runners = @pack.targets.keys().filter(dog => @is_on_feet(dog))
  plans = runners.map(dog => (dog, @goal_of(dog), @shove_on(dog), @is_careful(dog)))
  for (dog, goal, shove, is_careful) in plans {
    edit body = @body(dog)
    body.run_at(goal, dog.speed, is_careful, seconds)
    if is_careful { body.spot = on_lawn(body.spot + shove * seconds) }
  }

  for dog in @pack.targets.keys() { @body(dog).tumble(seconds) }
}

// A dog keeps its distance, unless it's caught up in a loop or has a heap to dive into.
fn Park.is_careful(self, dog: Dog) -> Bool {
  not chain_from(@pack, dog).is_loop() and not @heaps.any(heap => heap.has_target_of(@pack, dog))
}

// The head of a train stands its ground, or its own followers could keep it from the ball for ever.
fn Park.shove_on(self, dog: Dog) -> Point {
  var shove = grounds.point(0.0, 0.0)
  if @pack.target_of(dog) is not :dog(_) { return shove }

  is_huddling = @kit.ball.spent > 0.0 and chain_from(@pack, dog).end == :ball
  room = if is_huddling { huddling_room } else { elbow_room }
  here = @body(dog).spot
  for other, _ in @pack.targets {
    there = @body(other).spot
    overlap = room - distance(here, there)
    if overlap > 0.0 {
      shove += (here - there).normalize_or_zero() * (overlap * shove_rate)
    }
  }

  shove
}
