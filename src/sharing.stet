// Decides in what order a draft's vans get power, and how much. The plugs stay as they are, and
// allocation.stet finds the quarters.
import ./aim { Aim }
import ./depot { Depot }
import ./draft { Draft }
import ./flat_out

// Gives out all the power that's still of use, first to the vans that lack the least. It repeats
// because a battery that fills sooner frees power later on.
pub fn top_up(depot: Depot, aim: Aim, edit draft: Draft) {
  loop {
    before = draft.totals()
    vans = List.filled_by(before.size, van => van).sorted_by(van => aim.targets[van] - before[van])
    charge_in_turn(depot, aim, edit draft, vans)
    if draft.totals() == before { return }
  }
}

// No van gains any reserve until each has had its chance to cover its route.
pub fn charge_in_turn(depot: Depot, aim: Aim, edit draft: Draft, vans: [Int]) {
  for van in vans { draft.allocation.charge(van, aim.floors[van], aim.prices) }
  for van in vans {
    draft.allocation.charge(van, depot.vans[van].route_draw(), aim.prices)
  }

  for van in vans {
    if is_crowded_out(depot, draft, van) { make_way_for(depot, aim, edit draft, van) }
  }

  for van in vans { draft.allocation.charge(van, aim.targets[van], aim.prices) }
}

// It's a priority van that's short, but wouldn't be if no other van drew any power.
fn is_crowded_out(depot: Depot, draft: Draft, position: Int) -> Bool {
  van = depot.vans[position]
  load = draft.allocation.loads[position]
  if not (van.has_priority and van.is_short(load.drawn)) { return false }
  var drawn = 0
  for quarter, rating in load.ratings {
    drawn += flat_out.up_to_ceiling(load.curve, drawn, rating, depot.headroom(quarter))
  }

  not van.is_short(drawn)
}

// A priority van may need the power of many others at once, which no small move would give it.
fn make_way_for(depot: Depot, aim: Aim, edit draft: Draft, van: Int) {
  floors = List.filled_by(depot.vans.size, position => {
    other = depot.vans[position]
    keeps_route = other.has_priority and not other.is_short(draft.allocation.loads[position].drawn)
    if keeps_route { max(aim.floors[position], other.route_draw()) } else { aim.floors[position] }
  })

  donors = draft.allocation.preempt(van, depot.vans[van].route_draw(), floors, aim.prices)
  for donor in donors.sorted_by(donor => depot.vans[donor].route_draw()) {
    draft.allocation.charge(donor, depot.vans[donor].route_draw(), aim.prices)
  }
}
