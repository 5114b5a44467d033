// Works out a schedule's new plugs and settings, if a short van takes an idle charger.
import ./battery { Watts }
import ./depot { Depot, Span }
import ./flat_out
import ./plugs { Plugs }
import ./schedule { Schedule }

// A charger for a van to have while it's parked within `span`, with the most that it could draw in
// each quarter.
pub data Offer { van: Size, charger: Size, span: Span, watts: List<Watts> }

// The van leaves any other charger. Those that it displaces are never plugged in if they draw
// nothing, and otherwise lose just this charger. So the attendant has at most one more change, and
// another if the van has to come off the charger that it was found on.
pub fn Offer.plugs(self, depot: Depot, planned: Schedule) -> Plugs {
  start = max(@span.start, depot.vans[@van].parked.start)
  end = min(@span.end, depot.vans[@van].parked.end)
  displaced = Set.of(planned.plugs.vans[start..end].filter_map(row => row[@charger]))
  first_stay_ends = @first_stay_ends(depot, planned)
  var plugs = planned.plugs
  for quarter, edit holders in plugs.vans {
    for charger, edit holder in holders {
      van = holder else continue
      if quarter < first_stay_ends[charger] { continue }
      is_unused = planned.drawn[van] == 0 or (charger == @charger and quarter >= start)
      if van == @van or (is_unused and displaced.has(van)) { holder = none }
    }

    if start <= quarter < end { holders[@charger] = @van }
  }

  plugs
}

// For each charger, when the van that was found on it comes off. Such a stay can't be undone, so if
// it's in the offer's way, the attendant ends it at the last chance.
fn Offer.first_stay_ends(self, depot: Depot, planned: Schedule) -> List<Int> {
  start = max(@span.start, depot.vans[@van].parked.start)
  has_time = planned.plugs.spare_times(depot)
  can_do_both =
    planned.plugs.changes(depot, start).size + 2 <= depot.attendant.max_changes_per_quarter
  List.filled_by(depot.chargers.size, charger => {
    end = planned.plugs.first_stay_end(depot, charger)
    if end <= start { return end }
    latest = match (depot.chargers[charger].first_van == @van, charger == @charger) {
      (false, false) => return end
      (true, true) => return start
      (false, true) => start
      (true, false) => if can_do_both { start } else { start - 1 }
    }

    has_time[..latest + 1].find_last_where(each => each)
      else panic("an offer leaves time to unplug")
  })
}

// The watts for each quarter and van. This van takes what its route needs, and no other changes.
pub fn Offer.settings(self, depot: Depot, planned: Schedule) -> List<List<Watts>> {
  found_on = depot.chargers.find_where(charger => charger.first_van == @van)
  first_stay_end = if found_on is some(charger) {
    @first_stay_ends(depot, planned)[charger]
  } else {
    0
  }

  // What the van draws before it's moved may leave it too full for this charger's minimum.
  var own = @settings_after(depot, planned.steps[..first_stay_end].map(step => step.watts[@van]))
  if own.sum() < min(@watts.sum(), depot.vans[@van].route_draw()) {
    own = @settings_after(depot, [])
  }

  var settings = planned.steps.map(step => step.watts)
  for quarter, watts in own { settings[quarter][@van] = watts }
  settings
}

// The van's watts for each quarter, if it keeps these for the first few.
fn Offer.settings_after(self, depot: Depot, take own: List<Watts>) -> List<Watts> {
  van = depot.vans[@van]
  var drawn = own.sum()
  for quarter in own.size..@watts.size {
    rating = depot.chargers[@charger].rating_in(quarter)
    most = flat_out.setting(van.battery.curve(), drawn, rating, @watts[quarter])
    lacking = van.route_draw() - drawn
    watts = if lacking > 0 { min(most, max(lacking, rating.min_watts)) } else { 0 }
    own.push(watts)
    drawn += watts
  }

  own
}
