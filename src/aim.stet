// What a stage of planning has to keep and is trying to reach, and how well a draft does at that.
import ./depot { Depot }
import ./draft { Draft }

// `floors` and `targets` are in watt-quarters for each van. No van may fall below its floor.
pub data Aim { floors: List<Int>, targets: List<Int>, prices: List<Int> }

// Aims for the routes, and lets any van lose charge for another's sake.
pub fn Aim.for_routes(depot: Depot, prices: [Int]) -> Aim {
  Aim {
    floors: List.filled(depot.vans.size, 0),
    targets: depot.vans.map(van => van.route_draw()),
    prices,
  }
}

// Aims for the routes, and has each van keep what `draft` gives it toward its own.
pub fn Aim.keeping_routes(depot: Depot, prices: [Int], draft: Draft) -> Aim {
  var aim = Aim.for_routes(depot, prices)
  for van, load in draft.allocation.loads { aim.floors[van] = min(load.drawn, aim.targets[van]) }
  aim
}

// Aims for the routes and the reserves, and has each van keep what `draft` gives it toward both.
pub fn Aim.keeping_reserves(depot: Depot, prices: [Int], draft: Draft) -> Aim {
  Aim {
    floors: List.filled_by(
      depot.vans.size,
      van => depot.worth_keeping(van, draft.allocation.loads[van].drawn),
    ),
    targets: depot.vans.map(van => van.goal_draw()),
    prices,
  }
}

// Lower is better, and each field outranks all that follow it.
pub data Score {
  short_priority_vans: Int = 0,
  short_vans: Int = 0,
  missing_wh: Int = 0,
  below_target: Int = 0,
  cost: i128 = 0,
  changes: Int,
  surplus: Int = 0,  // what the minimums force beyond the targets
}

pub Score is Ordered

// Returns none if a van is below its floor.
pub fn Aim.score(self, depot: Depot, draft: Draft) -> Score? {
  var score = Score { changes: draft.rota.change_count() }
  for position, van in depot.vans {
    load = draft.allocation.loads[position]
    if load.drawn < @floors[position] { return none }
    if van.is_short(load.drawn) {
      if van.has_priority { score.short_priority_vans += 1 }
      score.short_vans += 1
      score.missing_wh += van.route_wh - van.battery.charge_after(load.drawn)
    }

    for quarter, slot in load.slots { score.cost += i128(slot.watts) * @prices[quarter] }
    surplus = load.drawn - @targets[position]
    if surplus <= 0 {
      score.below_target -= surplus
    } else {
      // A surplus earns nothing, or a negative price would buy more than is needed.
      score.surplus += surplus
      score.cost -= i128(surplus) * min(load.lowest_forced_price(@prices) else 0, 0)
    }
  }

  score
}
