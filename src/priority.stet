// The night as it would be without the vans that have no priority. Those can crowd a search, and
// use up its effort, so that it misses a plan that it finds for the priority vans alone.
import ./depot { Charger, Depot, Van }
import ./draft { Draft }
import ./flat_out
import ./plugs { Plugs }
import ./rota { Rota }
import ./schedule { Schedule }

// `positions` has where each of its vans is in the whole depot.
pub type Part { pub readonly depot: Depot, positions: List<Size> }

// A van that a replan finds on a charger still has to be unplugged, so it stays, but needs nothing.
pub fn Part.new(whole: Depot) -> Part {
  found = Set.of(whole.chargers.filter_map(charger => charger.first_van))
  positions = List
    .filled_by(whole.vans.size, van => Size(van))
    .filter(van => whole.vans[van].has_priority or found.has(van))
  vans = positions.map(position => {
    van = whole.vans[position]
    Van { ..van, route_wh: if van.has_priority { van.route_wh } else { 0 } }
  })

  chargers = whole.chargers.map(charger => Charger {
    ..charger,
    first_van: if charger.first_van is some(van) { positions.find(van) } else { none },
  })

  Part { depot: Depot { ..whole, vans, chargers }, positions }
}

// Turns the part's plan into a draft for the whole depot, with nothing for the other vans.
pub fn Part.widen(self, whole: Depot, planned: Schedule) -> Draft {
  holders = planned.plugs.vans.map(row => row.map(holder => holder.map(van => @positions[van])))
  var draft = Draft(whole, Rota.from_plugs(whole, Plugs { vans: holders }))
  for van, position in @positions {
    draft.allocation.add(position, planned.steps.map(step => step.watts[van]))
  }

  draft
}

// How many priority vans are short, if the vans have drawn this much.
pub fn short_priority_count(depot: Depot, drawn: [Int]) -> Int {
  List
    .filled_by(depot.vans.size, van => van)
    .count(van => depot.vans[van].has_priority and depot.vans[van].is_short(drawn[van]))
}

// How many priority vans would be short even with the site's power and its best charger to
// themselves. Minimums are ignored, since a weaker charger's may be lower, and a van that could be
// ready must never be counted.
pub fn hopeless_count(depot: Depot) -> Int {
  best_watts = depot.chargers.map(charger => charger.max_watts).max() else 0
  short_priority_count(depot, depot.vans.map(van => {
    curve = van.battery.curve()
    var drawn = 0
    for quarter in van.chargeable.start..van.chargeable.end {
      drawn += flat_out.ignoring_minimum(curve, drawn, best_watts, depot.headroom(quarter))
    }

    drawn
  }))
}
