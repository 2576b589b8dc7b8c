// The owners at the gates: their coming, their wait, and their going home with their dogs.
part of session

// The seconds since a wanted dog's owner came.
pub fn Session.wait_for(self, dog: Dog) -> F64 { @park.seconds - @arrived_at[dog] }

// The wanted dogs, beginning with the one whose owner has waited longest.
pub fn Session.queue(self) -> List<Dog> {
  // Several of a puzzle's owners may come at once, and then they keep their order.
  dogs = if @occasion is :puzzle(puzzle) {
    puzzle.layout().dogs()
  } else {
    @park.pack.wanted.keys()
  }

  dogs.filter(dog => @park.pack.wanted.has(dog)).sorted_by(dog => @arrived_at[dog])
}

// Those who come are said to have waited since `now`.
fn Session.bring_owners(edit self, now: F64) {
  claim identical(@park, Park { ..old @park, pack: @park.pack })
  claim @park.pack.has_only_gained_owners(old @park.pack)

  waiting = @park.pack.wanted.size
  @arrivals.admit_due(edit @park)
  if @park.pack.wanted.size == waiting { return }

  for dog, _ in @park.pack.wanted {
    if not @arrived_at.has(dog) { @arrived_at[dog] = now }
  }
}

spec fn Session.is_within_reach(self, dog: Dog, gate: Gate) -> Bool {
  @park.bodies.get(dog) is some(body) and distance(body.spot, gate.spot()) <= leash_reach
}

// Whether, since `before`, a dog and its owner have either both stayed, or left together from
// within reach of the owner's gate.
spec fn Session.is_accounted_for(self, dog: Dog, before: Pack) -> Bool {
  if before.wanted.get(dog) is some(gate) {
    @park.pack.wanted.get(dog) == gate
      or (not @park.pack.is_loose(dog) and @is_within_reach(dog, gate))
  } else {
    @park.pack.is_loose(dog) == before.is_loose(dog)
  }
}

// Whether the earlier reunions are kept, and there's one more for each dog that has left since
// `before`, at its own owner's gate.
spec fn Session.has_reunions_since(self, before: Pack, earlier: [Reunion]) -> Bool {
  earlier.size <= @reunions.size
    and every at, reunion in @reunions {
      if at < earlier.size {
        identical(reunion, earlier[at])
      } else {
        before.wanted.get(reunion.dog) == reunion.gate
      }
    }
    and every dog: Dog {
      @reunions.count(it => it.dog == dog) - earlier.count(it => it.dog == dog)
        == (if before.is_loose(dog) and not @park.pack.is_loose(dog) { 1 } else { 0 })
    }
}

fn Session.leash_dogs(edit self) {
  claim identical(@park, Park { ..old @park, pack: @park.pack })
  claim @park.pack.has_same_favorites(old @park.pack)
  claim every dog: Dog { @is_accounted_for(dog, old @park.pack) }
  claim every dog, _ in @park.pack.wanted { (old @park.pack).wanted.has(dog) }
  claim every dog, chased in old @park.pack.targets {
    if @park.pack.is_loose(dog) { @park.pack.carries_on(dog, chased, @park.sight()) }
  }

  claim every dog, gate in old @park.pack.wanted {
    if @is_within_reach(dog, gate) { not @park.pack.is_loose(dog) }
  }

  claim @has_reunions_since(old @park.pack, old @reunions)

  wanted = @park.pack.wanted.keys()
  for place, dog in wanted {
    invariant @has_reunions_since(old @park.pack, old @reunions)
    invariant every earlier in 0..place {
      if @park.pack.wanted.get(wanted[earlier]) is some(gate) {
        not @is_within_reach(wanted[earlier], gate)
      }
    }

    invariant identical(@park, Park { ..old @park, pack: @park.pack })
    invariant every other: Dog { @is_accounted_for(other, old @park.pack) }
    invariant every other, chased in old @park.pack.targets {
      if @park.pack.is_loose(other) { @park.pack.carries_on(other, chased, @park.sight()) }
    }

    @leash_if_near(dog)
  }
}

fn Session.leash_if_near(edit self, dog: Dog) {
  // The dog goes exactly when it's within reach of the gate where its own owner is waiting.
  spec is_near = old (@park.pack.wanted.get(dog) is some(own) and @is_within_reach(dog, own))
  claim @has_reunions_since(old @park.pack, old @reunions)
  claim if is_near { not @park.pack.is_loose(dog) } else { identical(self, old self) }
  claim identical(@park, Park { ..old @park, pack: @park.pack })
  claim @park.pack.has_same_favorites(old @park.pack)
  claim every other: Dog {
    other == dog
      or (@park.pack.is_loose(other) == (old @park.pack).is_loose(other)
        and @park.pack.wanted.get(other) == (old @park.pack).wanted.get(other))
  }

  claim every other: Dog {
    every chased: Target {
      if other != dog and (old @park.pack).carries_on(other, chased, @park.sight()) {
        @park.pack.carries_on(other, chased, @park.sight())
      }
    }
  }

  gate = @park.pack.wanted.get(dog) else return
  if not (distance(@park.body(dog).spot, gate.spot()) <= leash_reach) { return }

  reunion = @reunion_of(dog, gate)
  if @park.pack.hand_over(dog, gate, @park.sight()) { @reunions.push(reunion) }
  proof order_is_ignored(old @park.pack, @park.pack, dog, @park.sight())
  @arrivals.note_departure(@park)
}

fn Session.reunion_of(self, dog: Dog, gate: Gate) -> Reunion {
  chain = chain_from(@park.pack, dog)
  Reunion {
    dog,
    gate,
    at: @park.seconds,
    waited: @wait_for(dog).to_int_clamped(),
    coat: coat_with(@park.body(dog).mud),
    dogs_ahead: if chain.is_led() { chain.ahead.size } else { 0 },
  }
}
