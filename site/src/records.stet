// The most that has been earned on each outing, which the browser keeps.
import json { Json }
import storage
import ./rules/outings { Outing }

// The keys are the outings' names.
data Bests { tips: Map<Text, Int> = Map() }
Bests is Json

live bests = storage.slot("bests", Bests {})

pub fn best_for(outing: Outing) -> Int? { @bests.value.tips.get(outing.name) }

pub fn submit(outing: Outing, total: Int) {
  @bests.change(it => it.tips[outing.name] = max(it.tips.get(outing.name) else 0, total))
}
