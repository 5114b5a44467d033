// States the rule that no charger stands idle while a van goes short. Nothing here runs, and it
// uses none of the code in idle.stet, which is proved against it.
import ./battery { max_draw }
import ./depot { Depot }
import ./schedule { Schedule }

// A van that leaves short, and not full, would have got no more by taking an idle charger at its
// first chance, or by borrowing an empty one for as long as it could, on the power that the other
// vans leave.
pub spec fn wastes_no_charger(depot: Depot, planned: Schedule) -> Bool {
  every van in 0..depot.vans.size {
    if depot.vans[van].needs_more(planned.drawn[van]) { misses_no_charger(depot, planned, van) }
  }
}

pub spec fn misses_no_charger(depot: Depot, planned: Schedule, van: Size) -> Bool {
  every charger in 0..depot.chargers.size { gains_nothing_from(depot, planned, van, charger) }
}

spec fn gains_nothing_from(depot: Depot, planned: Schedule, van: Size, charger: Size) -> Bool {
  by_taking = every start in 0..depot.quarters.size {
    if is_first_chance(depot, planned, van, charger, start) {
      planned.drawn[van] >= draw_alone(depot, planned, van, charger, start, depot.quarters.size)
    }
  }

  by_borrowing = every end in 0..depot.quarters.size {
    if is_longest_loan(depot, planned, van, charger, end) {
      planned.drawn[van] >= draw_alone(depot, planned, van, charger, 0, end)
    }
  }

  by_taking and by_borrowing
}

pub spec fn is_longest_loan(
  depot: Depot,
  planned: Schedule,
  van: Size,
  charger: Size,
  end: Size,
) -> Bool {
  is_loan(depot, planned, van, charger, end) and every later in end + 1..depot.quarters.size {
    not is_loan(depot, planned, van, charger, later)
  }
}

// No other van is on the charger from this one's return until `end`, when the attendant could free
// it. A van that's already back can only keep the charger that it was found on.
spec fn is_loan(depot: Depot, planned: Schedule, van: Size, charger: Size, end: Size) -> Bool {
  parked = depot.vans[van].parked
  parked.start < end < parked.end
    and (not depot.vans[van].is_already_back or was_found_on(depot, van, charger))
    and not depot.vans[van].is_awaited(end)
    and planned.plugs.leave_time_at(depot, end)
    and every quarter in parked.start..end {
      (planned.plugs.holder(quarter, charger) else van) == van
    }
}

pub spec fn was_found_on(depot: Depot, van: Size, charger: Size) -> Bool {
  depot.chargers.get(charger) is some(own) and own.first_van == van
}

pub spec fn is_first_chance(
  depot: Depot,
  planned: Schedule,
  van: Size,
  charger: Size,
  start: Size,
) -> Bool {
  is_chance(depot, planned, van, charger, start)
    and every earlier in 0..start { not is_chance(depot, planned, van, charger, earlier) }
}

// The driver or the attendant could give the van this charger from `start` until it leaves.
spec fn is_chance(depot: Depot, planned: Schedule, van: Size, charger: Size, start: Size) -> Bool {
  parked = depot.vans[van].parked
  is_for_whole_stay = start == parked.start
    and can_begin_on(depot, planned, van, charger)
    and stands_idle(depot, planned, van, charger)
  is_for_attendant = parked.start <= start < parked.end
    and not depot.vans[van].is_awaited(start)
    and planned.plugs.leave_time_at(depot, start)
    and (was_found_on(depot, van, charger) or can_be_moved(depot, planned, van, start))
    and has_finished(depot, planned, van, charger, start)
  is_for_whole_stay or is_for_attendant
}

// The van was found on this charger, or else its driver could plug in, once the attendant has taken
// off any van that was.
pub spec fn can_begin_on(depot: Depot, planned: Schedule, van: Size, charger: Size) -> Bool {
  if depot.vans[van].is_already_back { return was_found_on(depot, van, charger) }
  start = depot.vans[van].parked.start
  not planned.plugs.keep_first_van(depot, charger, start)
    or any quarter in 0..=start { planned.plugs.leave_time_at(depot, quarter) }
}

// If the van is still on the charger that it was found on, the attendant could take it off too.
pub spec fn can_be_moved(depot: Depot, planned: Schedule, van: Size, quarter: Size) -> Bool {
  planned.plugs.leave_time_to_move_at(depot, quarter) or every charger in 0..depot.chargers.size {
    not (was_found_on(depot, van, charger)
      and planned.plugs.keep_first_van(depot, charger, quarter))
  }
}

// Any other van that's on the charger from `start` until this one leaves has all its charge by
// then.
pub spec fn has_finished(
  depot: Depot,
  planned: Schedule,
  van: Size,
  charger: Size,
  start: Size,
) -> Bool {
  every quarter in start..depot.vans[van].parked.end {
    if planned.plugs.holder(quarter, charger) is some(other) {
      other == van or planned.drawn.get(other) == planned.steps[start].drawn.get(other)
    }
  }
}

// Any other van that's on the charger during this van's stay draws nothing all night.
pub spec fn stands_idle(depot: Depot, planned: Schedule, van: Size, charger: Size) -> Bool {
  every quarter in depot.vans[van].parked.start..depot.vans[van].parked.end {
    if planned.plugs.holder(quarter, charger) is some(other) {
      other == van or planned.drawn.get(other) == 0
    }
  }
}

// What the van would draw before the quarter `end`, if it had this charger from `start` and took
// all that it could in each quarter.
pub spec fn draw_alone(
  depot: Depot,
  planned: Schedule,
  van: Size,
  charger: Size,
  start: Size,
  end: Size,
) -> Int {
  claim 0 <= result <= max_draw

  if end == 0 { return 0 }
  before = draw_alone(depot, planned, van, charger, start, end - 1)
  own = depot.vans.get(van) else return before
  if end <= start or not own.chargeable.has(end - 1) { return before }
  max_watts = depot.chargers.get(charger)?.max_watts_in(end - 1) else 0
  most = min(
    min(max_watts, power_left(depot, planned, van, end - 1)),
    own.battery.curve().intake(before),
  )
  if most < (depot.chargers.get(charger)?.min_watts else 0) { before } else { before + most }
}

spec fn power_left(depot: Depot, planned: Schedule, van: Size, quarter: Size) -> Int {
  step = planned.steps.get(quarter) else return 0
  others = step.watts.sum() - (step.watts.get(van) else 0)
  max(depot.limit_watts - (depot.quarters.get(quarter)?.building_watts else 0) - others, 0)
}

// A plan that charges nobody breaks the rule, unless no van that needs power could have had any.
pub proof fn somebody_is_charged(
  depot: Depot,
  planned: Schedule,
  van: Size,
  charger: Size,
  quarter: Size,
) {
  require planned.is_safe(depot), planned.adds_up(depot), wastes_no_charger(depot, planned)
  require planned.plugs.hold_parked_vans_once(depot)
  require van < depot.vans.size, charger < depot.chargers.size, quarter < depot.quarters.size
  require depot.vans[van].needs_more(0), depot.vans[van].battery.curve().intake(0) > 0
  require depot.vans[van].chargeable.has(quarter), depot.chargers[charger].max_watts_in(quarter) > 0
  require 0 <= depot.vans[van].parked.start <= quarter, can_begin_on(depot, planned, van, charger)
  require depot.quarters[quarter].building_watts < depot.limit_watts

  spec min_watts = depot.chargers[charger].min_watts

  require min_watts <= depot.chargers[charger].max_watts
  require min_watts <= depot.vans[van].battery.curve().intake(0)
  require depot.quarters[quarter].building_watts + min_watts <= depot.limit_watts

  claim any drawn in planned.drawn { drawn > 0 }

  if any drawn in planned.drawn { drawn > 0 } { return }
  prove every drawn in planned.drawn { drawn == 0 }
  prove every other in 0..depot.vans.size {
    planned.steps[quarter].watts[other] <= planned.drawn[other]
  }

  prove planned.steps[quarter].watts.sum() == 0
  start = depot.vans[van].parked.start
  prove is_first_chance(depot, planned, van, charger, start)
  prove every end in quarter + 1..=depot.quarters.size {
    draw_alone(depot, planned, van, charger, start, end) > 0
  }
}
