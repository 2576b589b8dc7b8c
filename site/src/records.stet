// The most that has been earned on each outing, which the browser keeps.
import storage
import ./rules/outings { Outing }

live totals = storage.slot("best-tips", Map<Text, Int>())

pub fn best_for(outing: Outing) -> Int? { @totals.value.get(outing.name) }

pub fn submit(outing: Outing, total: Int) {
  @totals.change(it => it[outing.name] = max(it.get(outing.name) else 0, total))
}
