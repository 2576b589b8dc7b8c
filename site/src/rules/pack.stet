// Who is chasing whom, and whose owner is waiting. The brief's rules are kept here. This file knows
// nothing of positions, so its callers say who can see whom.
import ./dogs { Dog }
import ./grounds { Gate }

// The keeper is the player. A dog's `owner` and `tail` are always its own.
pub type Target = dog(Dog) | ball | keeper | owner | tail

// The pairs of dogs in which the first can't see the second.
pub data Sight { hidden: List<(Dog, Dog)> = [] }

pub fn Sight.shows(self, looker: Dog, other: Dog) -> Bool { not @hidden.has((looker, other)) }

pub type Pack {
  // Each list begins with the best friend.
  favorites: Map<Dog, List<Dog>>,
  // A dog is loose for as long as it's in this map, so a loose dog has exactly one target.
  pub readonly targets: Map<Dog, Target>,
  // The dogs whose owners have come for them, with the gate where each owner waits.
  pub readonly wanted: Map<Dog, Gate> = Map(),
}
  // No dog chases itself, a dog that has gone home, or an owner who isn't there.
  claim every dog, target in @targets {
    if target is :dog(other) { other != dog and @targets.has(other) }
  }
  claim every dog, target in @targets {
    if target == :owner { @wanted.has(dog) }
  }
  // Only one dog at a time is after the ball, and only one is at heel.
  claim every a, target in @targets {
    every b, other in @targets { a == b or target != other or target is not :ball | :keeper }
  }
  // Nobody waits for a dog that has gone, and no two owners share a gate.
  claim every dog, _ in @wanted { @targets.has(dog) }
  claim every a, gate in @wanted {
    every b, other in @wanted { a == b or gate != other }
  }
  // A wanted dog can only be led by another, so unless it's alone, there's one left to lead it.
  claim @targets.size <= 1 or any dog, _ in @targets { not @wanted.has(dog) }
  // The lists stay as they were dealt.
  claim every method { identical(@favorites, old @favorites) }

// Lets the dogs loose, each after the first of its favorites that it can see.
pub fn Pack.new(take favorites: Map<Dog, List<Dog>>, sight: Sight) -> Pack {
  claim result.wanted.is_empty() and every dog: Dog { result.is_loose(dog) == favorites.has(dog) }
  claim result.has_favorites(favorites)
  claim every dog, target in result.targets { result.is_best_choice(dog, target, :tail, sight) }

  var targets = Map<Dog, Target>()
  for dog, _ in favorites {
    invariant every other, target in targets { favorites.has(other) and target == :tail }

    targets[dog] = :tail
  }

  var pack = Pack { favorites, targets }
  spec idle = pack
  pack.withdraw(:tail, sight)
  prove every dog, target in pack.targets { pack.is_best_choice(dog, target, :tail, sight) } by {
    choice_ignores_targets(idle, pack, dog, target, :tail, :tail, sight)
  }

  pack
}

pub fn Pack.is_loose(self, dog: Dog) -> Bool { @targets.has(dog) }

pub spec fn Pack.has_favorites(self, dealt: Map<Dog, List<Dog>>) -> Bool {
  identical(@favorites, dealt)
}

pub spec fn Pack.has_same_favorites(self, other: Pack) -> Bool { @has_favorites(other.favorites) }

// Whether the same dogs are loose, with the same favorites, and the same owners are waiting at the
// same gates.
pub spec fn Pack.has_same_company(self, other: Pack) -> Bool {
  @has_same_favorites(other)
    and identical(@wanted, other.wanted)
    and every dog: Dog { @is_loose(dog) == other.is_loose(dog) }
}

// Whether nothing has changed since `before`, except that more owners may have come.
pub spec fn Pack.has_only_gained_owners(self, before: Pack) -> Bool {
  @has_same_favorites(before)
    and identical(@targets, before.targets)
    and every dog, gate in before.wanted { @wanted.get(dog) == gate }
}

pub fn Pack.target_of(self, dog: Dog) -> Target {
  @targets.get(dog) else panic("only a loose dog has a target")
}

pub fn Pack.chaser_of(self, lure: Target) -> Dog? {
  claim if result is some(dog) {
    @targets.get(dog) == lure
  } else {
    every _, target in @targets { target != lure }
  }

  @targets.keys().first_where(dog => @target_of(dog) == lure)
}

pub fn Pack.favorites_of(self, dog: Dog) -> List<Dog> { @favorites.get(dog) else [] }

// The brief's rule for a dog whose target is leaving: `choice` is the highest of its favorites
// that's staying and in sight. Below the dogs on every list come its owner, and then its tail.
pub spec fn Pack.is_best_choice(
  self,
  dog: Dog,
  choice: Target?,
  leaving: Target,
  sight: Sight,
) -> Bool {
  opaque

  claim if result { choice is some(:dog(_) | :owner | :tail) }

  list = @favorites.get(dog) else []
  if choice is some(:dog(chosen)) {
    any rank in 0..list.size {
      list[rank] == chosen
        and @is_visible(dog, chosen, leaving, sight)
        and every higher in 0..rank { not @is_visible(dog, list[higher], leaving, sight) }
    }
  } else {
    choice == some(if @wanted.has(dog) { Target.owner } else { Target.tail })
      and every other in list { not @is_visible(dog, other, leaving, sight) }
  }
}

spec fn Pack.is_visible(self, dog: Dog, other: Dog, leaving: Target, sight: Sight) -> Bool {
  other != dog
    and @targets.has(other)
    and leaving != :dog(other)
    and not sight.hidden.has((dog, other))
}

// Whether a dog that was after `chased` still is, or has picked again because that dog has gone
// home.
pub spec fn Pack.carries_on(self, dog: Dog, chased: Target, sight: Sight) -> Bool {
  if chased is :dog(other) and not @is_loose(other) {
    @is_best_choice(dog, @targets.get(dog), chased, sight)
  } else {
    @targets.get(dog) == chased
  }
}

// A dog's choice doesn't depend on what the others are chasing, or on which lure it has lost.
pub proof fn choice_ignores_targets(
  a: Pack,
  b: Pack,
  dog: Dog,
  choice: Target?,
  lost_in_a: Target,
  lost_in_b: Target,
  sight: Sight,
) {
  about a.is_best_choice(dog, choice, lost_in_a, sight),
    b.is_best_choice(dog, choice, lost_in_b, sight)
  claim if a.has_same_company(b)
      and lost_in_a is not :dog(_)
      and lost_in_b is not :dog(_)
      and a.is_best_choice(dog, choice, lost_in_a, sight) {
    b.is_best_choice(dog, choice, lost_in_b, sight)
  }
}

// The rule leaves a dog only one choice.
pub proof fn choice_is_unique(
  pack: Pack,
  dog: Dog,
  a: Target?,
  b: Target?,
  leaving: Target,
  sight: Sight,
) {
  about pack.is_best_choice(dog, a, leaving, sight), pack.is_best_choice(dog, b, leaving, sight)
  claim if pack.is_best_choice(dog, a, leaving, sight)
      and pack.is_best_choice(dog, b, leaving, sight) {
    a == b
  }
}

// An owner's coming makes no difference to a choice, unless it was their own dog's tail.
pub proof fn choice_outlasts_arrivals(
  before: Pack,
  after: Pack,
  dog: Dog,
  choice: Target?,
  leaving: Target,
  sight: Sight,
) {
  require after.has_only_gained_owners(before)
  claim if before.is_best_choice(dog, choice, leaving, sight) {
    after.is_best_choice(dog, choice, leaving, sight)
      or (choice == Target.tail
        and not before.wanted.has(dog)
        and after.is_best_choice(dog, Target.owner, leaving, sight))
  }
}

// If several dogs go home at once, the order in which they go makes no difference to what the rest
// end up chasing.
pub proof fn order_is_ignored(before: Pack, after: Pack, gone: Dog, sight: Sight) {
  require after.has_same_favorites(before)
  require every dog: Dog {
    after.is_loose(dog) == (before.is_loose(dog) and dog != gone)
  }

  require every dog: Dog {
    dog == gone or after.wanted.get(dog) == before.wanted.get(dog)
  }

  require every dog, target in before.targets {
    if target == :dog(gone) {
      before.is_best_choice(dog, after.targets.get(dog), target, sight)
    } else {
      dog == gone or after.targets.get(dog) == target
    }
  }

  claim every dog: Dog {
    every chased: Target {
      if dog != gone and before.carries_on(dog, chased, sight) {
        after.carries_on(dog, chased, sight)
      }
    }
  } by {
    if before.targets.get(dog) == Target.dog(gone) {
      prove before.is_best_choice(dog, after.targets.get(dog), :dog(gone), sight)
      prove chased is :dog(other) and not after.is_loose(other)
      prove after.is_best_choice(dog, after.targets.get(dog), chased, sight)
    } else if chased is :dog(other) and not before.is_loose(other) {
      prove after.targets.get(dog) == before.targets.get(dog)
      prove after.is_best_choice(dog, after.targets.get(dog), chased, sight)
    }
  }
}

fn Pack.next_target(self, dog: Dog, leaving: Target, sight: Sight) -> Target {
  claim @is_best_choice(dog, result, leaving, sight)
  claim if result is :dog(other) { @is_visible(dog, other, leaving, sight) }

  for other in @favorites_of(dog) {
    is_staying = @is_loose(other) and leaving != :dog(other)
    if other != dog and is_staying and sight.shows(dog, other) { return :dog(other) }
  }

  if @wanted.has(dog) { :owner } else { :tail }
}

// Whom a dog would choose if its target left now, and the higher favorites that it would pass over
// because it can't see them.
pub data NextPick { choice: Target, hidden: List<Dog> }

// Whether that place on the dog's list comes before `choice`.
spec fn Pack.is_above(self, dog: Dog, rank: Int, choice: Target) -> Bool {
  every earlier, favorite in @favorites_of(dog) { earlier > rank or choice != :dog(favorite) }
}

pub fn Pack.next_pick(self, dog: Dog, sight: Sight) -> NextPick? {
  claim (result is none) == (@targets.get(dog) is none | some(:owner | :tail))

  // It's the one and only choice that meets the rule by which every real pick is made.
  claim if result is some(pick) and @targets.get(dog) is some(target) {
    every choice: Target {
      @is_best_choice(dog, choice, target, sight) == (choice == pick.choice)
    }
  }

  // A dog that's said to be hidden is a higher favorite who is staying, and is out of sight.
  claim if result is some(pick) {
    every other in pick.hidden {
      (any rank, favorite in @favorites_of(dog) {
        favorite == other and @is_above(dog, rank, pick.choice)
      })
        and @is_loose(other)
        and @targets.get(dog) != Target.dog(other)
        and not sight.shows(dog, other)
    }
  }

  // None that it would rather have is left out.
  claim if result is some(pick) {
    every rank, other in @favorites_of(dog) {
      is_staying = other != dog and @is_loose(other) and @targets.get(dog) != Target.dog(other)
      if @is_above(dog, rank, pick.choice) and is_staying { pick.hidden.has(other) }
    }
  }

  target = try @targets.get(dog)
  if target is :owner | :tail { return none }

  choice = @next_target(dog, target, sight)
  list = @favorites_of(dog)
  higher = list[..(list.find_where(other => choice == :dog(other)) else list.size)]
  NextPick {
    choice,
    hidden: higher.filter(other => other != dog and @is_loose(other) and target != :dog(other)),
  }
}

fn Pack.targets_without(self, leaving: Target, sight: Sight) -> Map<Dog, Target> {
  claim result.keys() == @targets.keys()
  claim result.size == @targets.size and every dog: Dog { result.has(dog) == @is_loose(dog) }
  claim every dog, target in @targets {
    if target == leaving {
      @is_best_choice(dog, result.get(dog), leaving, sight)
    } else {
      result.get(dog) == target
    }
  }

  claim every dog, target in result {
    if target is :dog(other) { other != dog and @is_loose(other) and target != leaving }
  }

  claim every dog, target in result {
    if target == :owner { @wanted.has(dog) }
  }

  // Only the player gives out the ball and the whistle.
  claim every dog, target in result {
    if target is :ball | :keeper { @targets.get(dog) == target and target != leaving }
  }

  var targets = Map<Dog, Target>()
  for dog, target in @targets {
    targets[dog] = if target == leaving { @next_target(dog, leaving, sight) } else { target }
  }

  targets
}

// Has each dog that was after `lure` pick again, as when the ball is back in the keeper's pocket.
pub fn Pack.withdraw(edit self, lure: Target, sight: Sight) {
  require lure is not :dog(_)
  claim @targets.keys() == (old @targets).keys()
  claim identical(self, Pack { ..old self, targets: @targets })
  claim every dog: Dog { @is_loose(dog) == (old self).is_loose(dog) }
  claim every dog, target in old @targets {
    if target == lure {
      (old self).is_best_choice(dog, @targets.get(dog), lure, sight)
    } else {
      @targets.get(dog) == target
    }
  }

  claim if lure is :ball | :keeper {
    every _, target in @targets { target != lure }
  }

  @targets = @targets_without(lure, sight)
}

pub type Refusal = gone_home | chasing_itself | knows_the_trick | not_a_lure

// Why the player can't give `dog` this target. A dog that has seen its owner knows what the ball
// and the whistle are for.
pub fn Pack.refusal(self, dog: Dog, target: Target) -> Refusal? {
  // The player is never left without a move: any loose dog can be set on any other, and one that
  // isn't wanted will always fetch.
  claim if @is_loose(dog) and target is :dog(other) and other != dog and @is_loose(other) {
    result is none
  }

  claim if @is_loose(dog) and target is :ball | :keeper { (result is none) == not @wanted.has(dog) }

  if not @is_loose(dog) { return :gone_home }
  match target {
    :dog(other) if other == dog => :chasing_itself
    :dog(other) => if @is_loose(other) { none } else { :gone_home }
    :ball | :keeper => if @wanted.has(dog) { :knows_the_trick } else { none }
    :owner | :tail => :not_a_lure
  }
}

// Changes one dog's target, and nobody else's.
pub fn Pack.redirect(edit self, dog: Dog, target: Target) {
  // The ball or the whistle has to be withdrawn from one dog before it's given to the next.
  proved require if target is :ball | :keeper {
    every _, held in @targets { held != target }
  }

  claim succeeds == ((old self).refusal(dog, target) is none)
  claim if fails { identical(self, old self) } else { @targets.get(dog) == target }
  claim every other: Dog {
    other == dog or @targets.get(other) == (old @targets).get(other)
  }

  claim identical(self, Pack { ..old self, targets: @targets })

  // No move brings a dog back from home.
  claim @is_loose(dog) == (old self).is_loose(dog)

  if @refusal(dog, target) is some(reason) { fail reason }
  @targets[dog] = target
}

// Whether a loose dog could have had `target` earlier, with nobody else after it now if it's the
// ball or the whistle.
pub spec fn Pack.can_put_back(self, dog: Dog, target: Target) -> Bool {
  @is_loose(dog) and match target {
    :dog(other) => other != dog
    :ball | :keeper => every other, held in @targets { other == dog or held != target }
    :owner => @wanted.has(dog)
    :tail => true
  }
}

// Whether `choice` is the dog's former target, or its best choice if that one has gone home.
pub spec fn Pack.returns_to(self, dog: Dog, choice: Target?, former: Target, sight: Sight) -> Bool {
  if former is :dog(other) and not @is_loose(other) {
    @is_best_choice(dog, choice, former, sight)
  } else {
    choice == former
  }
}

// Returns a dog to a target that it had before a move, or has it pick again if that one has gone
// home. It's no new throw or whistle, so a wanted dog takes those back too.
pub fn Pack.put_back(edit self, dog: Dog, target: Target, sight: Sight) {
  proved require @can_put_back(dog, target)
  claim (old self).returns_to(dog, @targets.get(dog), target, sight)
  claim every other: Dog {
    other == dog or @targets.get(other) == (old @targets).get(other)
  }

  claim @targets.keys() == (old @targets).keys()
  claim identical(self, Pack { ..old self, targets: @targets })

  has_left = target is :dog(other) and not @is_loose(other)
  @targets[dog] = if has_left { @next_target(dog, target, sight) } else { target }
}

// Has a dog's owner come to a gate. Returns false if it's too soon for that.
pub fn Pack.admit_owner(edit self, dog: Dog, gate: Gate) -> Bool {
  claim if result { @wanted.get(dog) == gate } else { identical(self, old self) }
  claim every other, place in old @wanted { @wanted.get(other) == place }
  claim identical(self, Pack { ..old self, wanted: @wanted })

  if not @is_loose(dog) or @wanted.any((other, place) => other == dog or place == gate) {
    return false
  }

  has_leader = @targets.any((other, _) => other != dog and not @wanted.has(other))
  if @targets.size > 1 and not has_leader { return false }
  @wanted[dog] = gate
  true
}

// Offers a dog to whoever waits at a gate. Returns true if it's theirs, and the two have left.
pub fn Pack.hand_over(edit self, dog: Dog, gate: Gate, sight: Sight) -> Bool {
  claim result == ((old @wanted).get(dog) == gate)
  claim if result { not @is_loose(dog) and not @wanted.has(dog) } else { identical(self, old self) }

  // Nobody else's dog goes missing, and no other owner leaves.
  claim every other: Dog {
    other == dog or @is_loose(other) == (old self).is_loose(other)
  }

  claim every other: Dog {
    other == dog or @wanted.get(other) == (old @wanted).get(other)
  }

  // The dogs that were chasing it pick again, and the rest carry on.
  claim every other, target in old @targets {
    if result and target == :dog(dog) {
      (old self).is_best_choice(other, @targets.get(other), target, sight)
    } else {
      other == dog or @targets.get(other) == target
    }
  }

  if @wanted.get(dog) != gate { return false }
  @targets = @targets_without(:dog(dog), sight)
  _ = @targets.swap_remove(dog)
  _ = @wanted.swap_remove(dog)
  true
}
