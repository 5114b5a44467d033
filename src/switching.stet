// A path can't start a charger if that takes power from a van with nowhere else to go, even where
// the charger's own van would then leave it more in another quarter. So where chargers have
// minimums, the search also starts and stops them at random, and then shares out the power again.
import random { Rng }
import ./allocation { Allocation }
import ./depot { Depot }

// Stops a van's charger in one quarter, starts it in another, or both. Returns the other vans that
// lost power by it.
pub fn switch(
  depot: Depot,
  edit allocation: Allocation,
  van: Int,
  target: Int,
  prices: [Int],
  edit rng: Rng,
) -> List<Int> {
  quarters = List.filled_by(depot.quarters.size, quarter => quarter)
  load = allocation.loads[van]
  stop = rng.choice(quarters.filter(quarter => load.slots[quarter].watts > 0))
  start = rng.choice(quarters.filter(quarter => {
    load.slots[quarter].watts == 0
      and 0 < load.ratings[quarter].min_watts <= depot.headroom(quarter)
  }))

  if stop is some(quarter) and rng.chance(0.7) { allocation.switch_off(van, quarter) }
  quarter = start else return []
  if rng.chance(0.2) or not allocation.loads[van].openings()[quarter] { return [] }
  var rivals = List
    .filled_by(depot.vans.size, other => other)
    .filter(other => allocation.loads[other].slots[quarter].watts > 0)
  rng.shuffle(edit rivals)
  allocation.switch_on(van, quarter, rivals, target, prices)
}
