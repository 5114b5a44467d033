// A van that takes all the power it can may leave too little for another's charger to run, or use
// up weak quarters and then be forced to buy too much. So where chargers have minimums, the search
// also tries holding some power back from each van, until the others have had their turn.
import random { Rng }
import ./allocation { Allocation }
import ./battery { Watts }
import ./depot { Span }

type Restraint = leave_room | skip_weak_quarters | skip_quarters

// How much of the spare power to keep from `van` in each quarter. `waiting` are charged after it.
pub fn power_to_hold(
  allocation: Allocation,
  van: Int,
  target: Int,
  waiting: [Int],
  edit rng: Rng,
) -> List<Watts> {
  span = random_span(allocation.spare.size, edit rng)
  restraint = Restraint.all[rng.below(Restraint.all.size)]
  List.filled_by(allocation.spare.size, quarter => {
    spare = allocation.spare[quarter]
    min_watts = allocation.loads[van].ratings[quarter].min_watts
    match restraint {
      :leave_room => {
        var held = 0
        for other in waiting {
          needed = allocation.loads[other].ratings[quarter].min_watts
          if min_watts + held + needed <= spare { held += needed }
        }

        if span.has(quarter) { held } else { 0 }
      }
      :skip_weak_quarters => if is_weak(spare, min_watts, target) { spare } else { 0 }
      :skip_quarters => if span.has(quarter) and rng.chance(0.5) { spare } else { 0 }
    }
  })
}

// Quarters with this much power would only reach `target` if there were so many that their minimums
// went beyond it.
fn is_weak(watts: Int, min_watts: Int, target: Int) -> Bool {
  min_watts > 0 and target >= min_watts and target / min_watts * watts < target
}

// It often runs from the start of the night, or to its end.
fn random_span(quarters: Int, edit rng: Rng) -> Span {
  start = if rng.chance(0.5) { 0 } else { rng.below(quarters) }
  Span { start, end: if rng.chance(0.5) { quarters } else { rng.between(start + 1, quarters) } }
}
