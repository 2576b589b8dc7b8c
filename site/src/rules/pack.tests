// Biscuit and Pepper begin by chasing Noodle, who chases Mochi, who chases Biscuit.
fn four_dogs() -> Pack {
  var favorites = Map<Dog, List<Dog>>()
  favorites[:biscuit] = [:noodle, :mochi, :pepper]
  favorites[:noodle] = [:mochi, :pepper, :biscuit]
  favorites[:pepper] = [:noodle, :biscuit, :mochi]
  favorites[:mochi] = [:biscuit, :pepper, :noodle]
  Pack(favorites, Sight {})
}

test "when a dog goes home, each of its chasers picks the highest favorite that it can see" {
  var pack = four_dogs()
  expect pack.admit_owner(:noodle, :oak)
  expect pack.hand_over(:noodle, :oak, Sight { hidden: [(:biscuit, :mochi)] })
  expect pack.targets.get(:biscuit) == Target.dog(:pepper)
  expect pack.targets.get(:pepper) == Target.dog(:biscuit)
  expect not pack.is_loose(:noodle)
}

test "a dog that sees no favorite chases its tail, or its owner if they have come" {
  blind = Sight { hidden: [(:mochi, :biscuit), (:mochi, :pepper), (:mochi, :noodle)] }
  var pack = four_dogs()
  pack.redirect(:mochi, :ball)
  pack.withdraw(:ball, blind)
  expect pack.targets.get(:mochi) == Target.tail
  expect pack.admit_owner(:mochi, :ivy)
  pack.withdraw(:tail, blind)
  expect pack.targets.get(:mochi) == Target.owner
}

test "an owner takes neither a stranger's dog nor one that's wanted at another gate" {
  var pack = four_dogs()
  expect pack.admit_owner(:noodle, :oak) and pack.admit_owner(:pepper, :ivy)
  expect not pack.hand_over(:biscuit, :oak, Sight {})
  expect not pack.hand_over(:pepper, :oak, Sight {})
  expect pack.targets.size == 4 and pack.wanted.size == 2
}

test "a wanted dog ignores the ball and the whistle, but will still chase another dog" {
  var pack = four_dogs()
  expect pack.admit_owner(:noodle, :oak)
  expect pack.redirect(:noodle, :ball) fails Refusal.knows_the_trick
  expect pack.redirect(:noodle, :keeper) fails Refusal.knows_the_trick
  expect pack.redirect(:noodle, :dog(:noodle)) fails Refusal.chasing_itself
  pack.redirect(:noodle, :dog(:biscuit))
  expect pack.targets.get(:noodle) == Target.dog(:biscuit)
}

test "the last owner stays away until the other dogs are home" {
  var pack = four_dogs()
  early: List<(Dog, Gate)> = [(:biscuit, :oak), (:noodle, :ivy), (:pepper, :rose)]
  for (dog, gate) in early { expect pack.admit_owner(dog, gate) }
  for (dog, gate) in early {
    expect not pack.admit_owner(:mochi, :mill)
    expect pack.hand_over(dog, gate, Sight {})
  }

  expect pack.admit_owner(:mochi, :mill)
}
