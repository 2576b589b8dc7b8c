// Small packs for the tests to share.
import ./dogs { Dog }
import ./pack { Pack, Sight }

// In each pair, the second dog tops the first's list. The others follow in the pairs' order.
pub fn favorites_from(chases: [(Dog, Dog)]) -> Map<Dog, List<Dog>> {
  dogs = chases.map(chase => chase.0)
  Map.of(chases, ((dog, best)) => (dog, [best] + dogs.filter(it => it != dog and it != best)))
}

pub fn pack_of(chases: [(Dog, Dog)]) -> Pack { Pack(favorites_from(chases), Sight {}) }
