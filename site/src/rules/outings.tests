import ./chains { chain_from }
import ./park { Park }

test "every outing opens as one loop, and each dog ranks all the others" (
  outing: Outing,
  seed: u32,
) {
  var rng = random.new(seed)
  pack = Park(outing.deal(edit rng)).pack
  expect pack.targets.size == outing.dog_count
  for dog, _ in pack.targets {
    chain = chain_from(pack, dog)
    expect chain.is_loop() and chain.ahead.size == outing.dog_count - 1
    expect Set.of(pack.favorites_of(dog)) == Set.of(chain.ahead)
  }
}
