// Which van is on which charger, and whether the people at the depot could make it so.
import ./depot { Depot }

// `vans[quarter][charger]` is the van that holds that charger's plug.
pub data Plugs { vans: List<List<Size?>> }

fn Plugs.van_before(self, depot: Depot, quarter: Int, charger: Int) -> Size? {
  if quarter == 0 { depot.chargers[charger].first_van } else { @vans[quarter - 1][charger] }
}

// One job for the attendant: to take a charger's plug out of a van, put it into one, or both.
pub data Change { charger: Int, unplug: Size?, plug_in: Size? }

// The attendant's part in what happens to a plug as a quarter starts. Drivers do the rest.
fn Plugs.change(self, depot: Depot, quarter: Int, charger: Int) -> Change? {
  claim (result is none) == @needs_only_drivers(depot, quarter, charger)
  claim if result is some(change) {
    change.charger == charger and @is_needed(depot, quarter, change)
  }

  var unplug = @van_before(depot, quarter, charger), plug_in = @vans[quarter][charger]
  if unplug == plug_in { return none }
  if unplug is some(van) and depot.vans[van].parked.end == quarter { unplug = none }
  if plug_in is some(van) and depot.vans[van].returns_in(quarter) { plug_in = none }
  if unplug is none and plug_in is none { return none }
  Change { charger, unplug, plug_in }
}

// The plug stays put, or else any van that loses it has just left, and any that gets it is just
// back.
pub spec fn Plugs.needs_only_drivers(self, depot: Depot, quarter: Int, charger: Int) -> Bool {
  earlier = @holder_before(depot, quarter, charger)
  later = @holder(quarter, charger)
  has_left = if earlier is some(van) { depot.vans.get(van)?.parked.end == quarter } else { true }
  is_back = if later is some(van) { is_just_back(depot, van, quarter) } else { true }
  earlier == later or (has_left and is_back)
}

spec fn is_just_back(depot: Depot, van: Size, quarter: Int) -> Bool {
  depot.vans.get(van) is some(own) and own.parked.start == quarter and not own.is_already_back
}

// Who has the plug as a quarter starts, before any change. At first, that's as the manager gave it.
pub spec fn Plugs.holder_before(self, depot: Depot, quarter: Int, charger: Int) -> Size? {
  if quarter != 0 { return @holder(quarter - 1, charger) }
  own = depot.chargers.get(charger) else return none
  own.first_van
}

pub spec fn Plugs.holder(self, quarter: Int, charger: Int) -> Size? {
  holders = @vans.get(quarter) else return none
  holders.get(charger) else none
}

// The change takes out the van that had the plug unless it has just left, and puts in the van that
// has it next unless that's just back.
spec fn Plugs.is_needed(self, depot: Depot, quarter: Int, change: Change) -> Bool {
  earlier = @holder_before(depot, quarter, change.charger)
  later = @holder(quarter, change.charger)
  has_left = earlier is some(van) and depot.vans.get(van)?.parked.end == quarter
  is_back = later is some(van) and is_just_back(depot, van, quarter)
  not @needs_only_drivers(depot, quarter, change.charger)
    and (if has_left { change.unplug is none } else { change.unplug == earlier })
    and (if is_back { change.plug_in is none } else { change.plug_in == later })
}

// How many plugs the attendant has to change as this quarter starts.
spec fn Plugs.workload(self, depot: Depot, quarter: Int) -> Int {
  range_list(0, depot.chargers.size)
    .count(charger => not @needs_only_drivers(depot, quarter, charger))
}

spec fn Plugs.workload_before(self, depot: Depot, end: Int) -> Int {
  range_list(0, end).sum(quarter => @workload(depot, quarter))
}

// The attendant is there as this quarter starts, and could make one more change.
pub spec fn Plugs.leave_time_at(self, depot: Depot, quarter: Int) -> Bool {
  depot.quarters.get(quarter)?.is_attended == true
    and @workload(depot, quarter) < depot.attendant.max_changes_per_quarter
    and @workload_before(depot, depot.quarters.size) < depot.attendant.max_changes
}

// To move a van between chargers takes two changes. The attendant could make one as this quarter
// starts, and the other then or earlier.
pub spec fn Plugs.leave_time_to_move_at(self, depot: Depot, quarter: Int) -> Bool {
  can_start_earlier = any earlier in 0..quarter { @leave_time_at(depot, earlier) }
  can_do_both = @workload(depot, quarter) + 2 <= depot.attendant.max_changes_per_quarter
  @leave_time_at(depot, quarter)
    and (can_do_both or can_start_earlier)
    and @workload_before(depot, depot.quarters.size) + 2 <= depot.attendant.max_changes
}

// The van that a replan found on this charger hasn't come off it by this quarter.
pub spec fn Plugs.keep_first_van(self, depot: Depot, charger: Int, quarter: Int) -> Bool {
  first = @holder_before(depot, 0, charger)
  first is not none and every earlier in 0..=quarter { @holder(earlier, charger) == first }
}

// When the van that a replan found on this charger comes off it, or 0 if there was none.
pub fn Plugs.first_stay_end(self, depot: Depot, charger: Size) -> Size {
  claim every quarter: Size {
    (quarter < result) == @keep_first_van(depot, charger, quarter)
  }

  van = depot.chargers[charger].first_van else return 0
  @vans.find_where(holders => holders[charger] != van) else @vans.size
}

pub fn Plugs.changes(self, depot: Depot, quarter: Int) -> List<Change> {
  claim result.size == @workload(depot, quarter)
  claim every change in result { @is_needed(depot, quarter, change) }
  claim every charger in 0..depot.chargers.size {
    @needs_only_drivers(depot, quarter, charger)
      or any change in result { change.charger == charger }
  }

  var changes = List<Change>()
  for charger in 0..depot.chargers.size {
    if @change(depot, quarter, charger) is some(change) { changes.push(change) }
  }

  changes
}

pub data Swap { quarter: Int, change: Change }

// Every change of the night that the drivers don't make, and no other, in order of time.
pub fn Plugs.swaps(self, depot: Depot) -> List<Swap> {
  claim result.size == @workload_before(depot, depot.quarters.size)
  claim every line in result { @is_needed(depot, line.quarter, line.change) }
  claim every at in 1..result.size { result[at - 1].quarter <= result[at].quarter }
  claim every quarter in 0..depot.quarters.size {
    every charger in 0..depot.chargers.size {
      @needs_only_drivers(depot, quarter, charger)
        or any line in result { line.quarter == quarter and line.change.charger == charger }
    }
  }

  var swaps = List<Swap>()
  for quarter in 0..depot.quarters.size {
    swaps += @changes(depot, quarter).map(change => Swap { quarter, change })
  }

  swaps
}

// For each quarter, whether the attendant could make one more change as it starts.
pub fn Plugs.spare_times(self, depot: Depot) -> List<Bool> {
  claim result.size == depot.quarters.size
  claim every quarter, has_time in result { has_time == @leave_time_at(depot, quarter) }

  has_change_left = @swaps(depot).size < depot.attendant.max_changes
  List.filled_by(depot.quarters.size, quarter => {
    has_change_left
      and depot.quarters[quarter].is_attended
      and @changes(depot, quarter).size < depot.attendant.max_changes_per_quarter
  })
}

// For each quarter, whether the attendant could finish moving a van between chargers as it starts.
pub fn Plugs.times_to_move(self, depot: Depot) -> List<Bool> {
  claim result.size == depot.quarters.size
  claim every quarter, can_move in result { can_move == @leave_time_to_move_at(depot, quarter) }

  has_time = @spare_times(depot)
  has_two_left = @swaps(depot).size + 2 <= depot.attendant.max_changes
  first_spare = has_time.find(true) else has_time.size
  List.filled_by(depot.quarters.size, quarter => {
    can_do_both = @changes(depot, quarter).size + 2 <= depot.attendant.max_changes_per_quarter
    has_two_left and has_time[quarter] and (can_do_both or first_spare < quarter)
  })
}

// Whether every van on a charger is at the depot and on no other, and the attendant is there for
// every change, finds its vans there and has agreed to that many.
pub fn Plugs.are_workable(self, depot: Depot) -> Bool {
  claim result
    == (@hold_parked_vans_once(depot)
      and @move_only_by_hand(depot)
      and @wait_for_returns(depot)
      and @keep_change_limits(depot))

  if @vans.size != depot.quarters.size { return false }
  var total = 0
  for quarter in 0..depot.quarters.size {
    if not are_present_once(@vans[quarter], depot, quarter) { return false }
    count = @changes(depot, quarter).size
    if count > 0 and not depot.quarters[quarter].is_attended { return false }
    if count > depot.attendant.max_changes_per_quarter { return false }
    total += count
  }

  total <= depot.attendant.max_changes and @move_no_awaited_van(depot)
}

pub spec fn Plugs.move_only_by_hand(self, depot: Depot) -> Bool {
  every quarter in 0..depot.quarters.size {
    depot.quarters[quarter].is_attended
      or every charger in 0..depot.chargers.size { @needs_only_drivers(depot, quarter, charger) }
  }
}

// No van gets or loses a plug while it may or may not be back.
pub spec fn Plugs.wait_for_returns(self, depot: Depot) -> Bool {
  every position, van in depot.vans {
    every quarter in van.parked.start + 1..van.chargeable.start {
      every charger in 0..depot.chargers.size {
        (@holder_before(depot, quarter, charger) == position)
          == (@holder(quarter, charger) == position)
      }
    }
  }
}

fn Plugs.move_no_awaited_van(self, depot: Depot) -> Bool {
  claim result == @wait_for_returns(depot)

  for position, van in depot.vans {
    for quarter in van.parked.start + 1..van.chargeable.start {
      for charger in 0..depot.chargers.size {
        had_it = @van_before(depot, quarter, charger) == position
        if had_it != (@vans[quarter][charger] == position) { return false }
      }
    }
  }

  true
}

pub spec fn Plugs.keep_change_limits(self, depot: Depot) -> Bool {
  @workload_before(depot, depot.quarters.size) <= depot.attendant.max_changes
    and every quarter in 0..depot.quarters.size {
      @workload(depot, quarter) <= depot.attendant.max_changes_per_quarter
    }
}

pub spec fn Plugs.hold_parked_vans_once(self, depot: Depot) -> Bool {
  @vans.size == depot.quarters.size
    and every quarter, holders in @vans { are_parked_once(holders, depot, quarter) }
}

spec fn are_parked_once(holders: [Size?], depot: Depot, quarter: Int) -> Bool {
  holders.size == depot.chargers.size and every charger, holder in holders {
    if holder is some(van) {
      van < depot.vans.size
        and depot.vans[van].parked.start <= quarter < depot.vans[van].parked.end
        and every other in 0..charger { holders[other] != holder }
    }
  }
}

fn are_present_once(holders: [Size?], depot: Depot, quarter: Int) -> Bool {
  claim result == are_parked_once(holders, depot, quarter)

  vans = holders.filter_map(holder => holder)
  holders.size == depot.chargers.size
    and Set.of(vans).size == vans.size
    and vans.all(van => van < depot.vans.size and depot.vans[van].parked.has(quarter))
}
