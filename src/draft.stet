// A plan that's still being worked on: who has which charger when, and how the power is shared.
import ./allocation { Allocation }
import ./depot { Depot }
import ./rota { Rota }
import ./schedule { Schedule }

pub data Draft { rota: Rota, allocation: Allocation }

// No van draws anything yet.
pub fn Draft.new(depot: Depot, take rota: Rota) -> Draft {
  var allocation = Allocation.new(depot)
  for van, ratings in rota.ratings(depot) { allocation.replug(van, ratings) }
  Draft { rota, allocation }
}

// Takes on a schedule's plugs and settings.
pub fn Draft.adopt(edit self, depot: Depot, planned: Schedule) {
  if planned.plugs != @rota.plugs(depot) { @rota = Rota.from_plugs(depot, planned.plugs) }
  @allocation = Allocation.new(depot)
  for van, ratings in @rota.ratings(depot) {
    @allocation.replug(van, ratings)
    @allocation.add(van, planned.steps.map(step => step.watts[van]))
  }
}

// Brings the allocation into line with a changed rota. Each van whose plugs have changed, and each
// of the `chosen`, is left drawing nothing. Returns them all, so that they can be charged again.
pub fn Draft.reset_moved_vans(edit self, depot: Depot, chosen: [Int]) -> List<Int> {
  var vans = List<Int>()
  for van, ratings in @rota.ratings(depot) {
    if ratings == @allocation.loads[van].ratings.value and not chosen.has(van) { continue }
    @allocation.replug(van, ratings)
    vans.push(van)
  }

  vans
}

pub fn Draft.totals(self) -> List<Int> { @allocation.loads.map(load => load.drawn) }
