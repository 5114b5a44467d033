// Which van is on which charger, and whether the people at the depot could make it so.
import ./depot { Depot }

// `vans[quarter][charger]` is the van that holds that charger's plug.
pub data Plugs { vans: List<List<Size?>> }

fn Plugs.van_before(self, quarter: Int, charger: Int) -> Size? {
  if quarter == 0 { none } else { @vans[quarter - 1][charger] }
}

// One job for the attendant: to take a charger's plug out of a van, put it into one, or both.
pub data Change { charger: Int, unplug: Size?, plug_in: Size? }

// The attendant's part in what happens to a plug as a quarter starts. Drivers do the rest.
fn Plugs.change(self, depot: Depot, quarter: Int, charger: Int) -> Change? {
  claim (result is none) == @needs_only_drivers(depot, quarter, charger)

  var unplug = @van_before(quarter, charger), plug_in = @vans[quarter][charger]
  if unplug == plug_in { return none }
  if unplug is some(van) and depot.vans[van].parked.end == quarter { unplug = none }
  if plug_in is some(van) and depot.vans[van].parked.start == quarter { plug_in = none }
  if unplug is none and plug_in is none { return none }
  Change { charger, unplug, plug_in }
}

// The plug stays put, or else any van that loses it has just left, and any that gets it is just
// back.
spec fn Plugs.needs_only_drivers(self, depot: Depot, quarter: Int, charger: Int) -> Bool {
  earlier = @holder(quarter - 1, charger)
  later = @holder(quarter, charger)
  has_left = if earlier is some(van) { depot.vans.get(van)?.parked.end == quarter } else { true }
  is_back = if later is some(van) { depot.vans.get(van)?.parked.start == quarter } else { true }
  earlier == later or (has_left and is_back)
}

spec fn Plugs.holder(self, quarter: Int, charger: Int) -> Size? {
  holders = @vans.get(quarter) else return none
  holders.get(charger) else none
}

pub fn Plugs.changes(self, depot: Depot, quarter: Int) -> List<Change> {
  claim if result.is_empty() {
    every charger in 0..depot.chargers.size { @needs_only_drivers(depot, quarter, charger) }
  }

  var changes = List<Change>()
  for charger in 0..depot.chargers.size {
    if @change(depot, quarter, charger) is some(change) { changes.push(change) }
  }

  changes
}

// Whether every van on a charger is at the depot and on no other, and the attendant is there for
// every change and has agreed to that many.
pub fn Plugs.are_workable(self, depot: Depot) -> Bool {
  claim if result { @move_only_by_hand(depot) }

  if @vans.size != depot.quarters.size { return false }
  var total = 0
  for quarter in 0..depot.quarters.size {
    if not are_present_once(@vans[quarter], depot, quarter) { return false }
    count = @changes(depot, quarter).size
    if count > 0 and not depot.quarters[quarter].is_attended { return false }
    if count > depot.attendant.max_changes_per_quarter { return false }
    total += count
  }

  total <= depot.attendant.max_changes
}

pub spec fn Plugs.move_only_by_hand(self, depot: Depot) -> Bool {
  every quarter in 0..depot.quarters.size {
    depot.quarters[quarter].is_attended
      or every charger in 0..depot.chargers.size { @needs_only_drivers(depot, quarter, charger) }
  }
}

fn are_present_once(holders: [Size?], depot: Depot, quarter: Int) -> Bool {
  vans = holders.filter_map(holder => holder)
  holders.size == depot.chargers.size
    and Set.of(vans).size == vans.size
    and vans.all(van => van < depot.vans.size and depot.vans[van].parked.has(quarter))
}
