// The rules in NOTES.md, stated of the manager's own form and minute by minute. They join what
// night.stet proves of the quarter hours to what planner.stet proves of the schedule.
import ./battery { Watts }
import ./depot { Depot }
import ./form { Form }
import ./night { Night, has_given_times, vans_to_plan }
import ./schedule { Schedule }
import ./soundness { is_sound }

// Only a replan leaves a van out, or starts with one that's back or on a charger.
pub proof fn a_plan_starts_afresh(given: Form, night: Night) {
  require night.is_true_to(given), given.now is none
  claim vans_to_plan(given, night.timeline) == given.vans
  claim every van in night.depot.vans { not van.is_already_back }
  claim every charger in night.depot.chargers { charger.first_van is none }
}

// Whichever of the building's entries the clock is in, it and the chargers keep the site's limit.
pub proof fn site_keeps_its_limit(
  given: Form,
  night: Night,
  planned: Schedule,
  minute: Size,
  entry: Size,
) {
  require night.is_true_to(given), is_sound(night.depot, planned)
  require minute / 15 < planned.steps.size
  require entry < given.building.size
  require night.timeline.readings[minute] >= night.timeline.beginning(given.building[entry].from)
    or entry == 0
  require if given.building.get(entry + 1) is some(next) {
    night.timeline.readings[minute] < night.timeline.beginning(next.from)
  }

  claim given.building[entry].watts + planned.steps[minute / 15].watts.sum()
    <= given.site_limit_watts
}

// The clock is within a shift at each change that the drivers don't make.
pub proof fn attendant_is_there(
  given: Form,
  night: Night,
  planned: Schedule,
  quarter: Size,
  charger: Size,
) {
  require night.is_true_to(given), is_sound(night.depot, planned)
  require quarter < planned.steps.size, charger < given.chargers.size
  require not planned.plugs.needs_only_drivers(night.depot, quarter, charger)
  claim any shift in given.attendant.hours {
    night.timeline.beginning(shift.from)
      <= night.timeline.readings[15 * quarter]
      < night.timeline.ending(shift.to)
  }
}

// The swap list and the changes already made stay within what was agreed, unless the list is empty.
pub proof fn attendant_has_changes_left(given: Form, night: Night, planned: Schedule) {
  require night.is_true_to(given), is_sound(night.depot, planned)
  claim planned.plugs.swaps(night.depot).size == 0
    or planned.plugs.swaps(night.depot).size + (given.now?.changes_made else 0)
      <= given.attendant.max_changes
}

// Nothing is left to a driver who has gone home. Until such a van leaves, it only gets or loses a
// plug by a line of the swap list, even as the replan starts.
pub proof fn only_the_attendant_moves_a_parked_van(
  depot: Depot,
  planned: Schedule,
  quarter: Size,
  charger: Size,
  van: Size,
) {
  require quarter < depot.quarters.size, charger < depot.chargers.size, van < depot.vans.size
  require depot.vans[van].is_already_back, quarter < depot.vans[van].parked.end
  require (planned.plugs.holder_before(depot, quarter, charger) == van)
    != (planned.plugs.holder(quarter, charger) == van)
  claim if planned.plugs.swaps(depot) returns lines {
    any line in lines {
      line.quarter == quarter
        and line.change.charger == charger
        and (line.change.unplug == van or line.change.plug_in == van)
    }
  }
}

// A van that gets or loses a plug after its driver's turn is back by then, however its time was
// meant.
pub proof fn van_is_back(
  given: Form,
  night: Night,
  planned: Schedule,
  quarter: Size,
  charger: Size,
  van: Size,
) {
  require night.is_true_to(given), is_sound(night.depot, planned)
  require quarter < planned.steps.size, charger < given.chargers.size, van < night.depot.vans.size
  require (planned.plugs.holder_before(night.depot, quarter, charger) == van)
    != (planned.plugs.holder(quarter, charger) == van)
  require quarter > night.depot.vans[van].parked.start
  claim night.timeline.has_reached(
    night.timeline.beginning(vans_to_plan(given, night.timeline)[van].returns),
    15 * quarter,
  )
}

// At each minute that a van draws power, the clock is between its return and its departure.
pub proof fn van_is_there(given: Form, night: Night, planned: Schedule, minute: Size, van: Size) {
  require night.is_true_to(given), is_sound(night.depot, planned)
  require minute / 15 < planned.steps.size, van < night.depot.vans.size
  require planned.steps[minute / 15].watts[van] > 0
  claim night.timeline.beginning(vans_to_plan(given, night.timeline)[van].returns)
    <= night.timeline.readings[minute]
    < night.timeline.ending(vans_to_plan(given, night.timeline)[van].leaves)

  quarter = minute / 15
  line = night.timeline
  prove has_given_times(line, vans_to_plan(given, line)[van], night.depot.vans[van], quarter)
}

// While the clock is between a van's return and its departure, the plan never takes it to be away,
// and its plug to be free. That goes for both showings of a time that comes twice.
pub proof fn van_is_not_taken_for_away(given: Form, night: Night, minute: Size, van: Size) {
  require night.is_true_to(given),
    minute < night.timeline.readings.size,
    van < night.depot.vans.size
  require night.timeline.beginning(vans_to_plan(given, night.timeline)[van].returns)
    <= night.timeline.readings[minute]
    < night.timeline.ending(vans_to_plan(given, night.timeline)[van].leaves)
  claim night.depot.vans[van].parked.start <= minute / 15 < night.depot.vans[van].parked.end

  quarter = minute / 15
  line = night.timeline
  prove has_given_times(
    line,
    vans_to_plan(given, night.timeline)[van],
    night.depot.vans[van],
    quarter,
  )
}

// A van that draws power is on a charger that can supply it, and its battery can take it.
pub proof fn van_can_take_it(
  depot: Depot,
  planned: Schedule,
  quarter: Size,
  van: Size,
  watts: Watts,
) {
  require is_sound(depot, planned), quarter < planned.steps.size, van < depot.vans.size
  require watts == planned.steps[quarter].watts[van], watts > 0
  claim any position, charger in depot.chargers {
    planned.plugs.holder(quarter, position) == van and watts <= charger.max_watts
  }

  claim depot.vans[van].battery.can_take(planned.steps[quarter].drawn[van], watts)

  battery.intake_is_safe(depot.vans[van].battery, planned.steps[quarter].drawn[van], watts)
}

// A charger is off, or at least at the minimum that the manager gave it.
pub proof fn no_charger_is_set_too_low(
  given: Form,
  night: Night,
  planned: Schedule,
  quarter: Size,
  charger: Size,
  van: Size,
) {
  require night.is_true_to(given), is_sound(night.depot, planned)
  require quarter < planned.steps.size, charger < given.chargers.size
  require planned.plugs.holder(quarter, charger) == van

  spec watts = planned.steps[quarter].watts[van]
  claim watts == 0 or watts >= given.chargers[charger].min_watts
}

// On a night with minimums, any lower setting that a charger could run at, or 0 W, would leave its
// van without all of its route and reserve.
pub proof fn nothing_could_be_turned_down(
  depot: Depot,
  planned: Schedule,
  quarter: Size,
  charger: Size,
  van: Size,
  lower: Watts,
) {
  require is_sound(depot, planned), any each in depot.chargers { each.min_watts > 0 }
  require quarter < planned.steps.size, charger < depot.chargers.size, van < depot.vans.size
  require planned.plugs.holder(quarter, charger) == van
  require lower < planned.steps[quarter].watts[van]
  require lower == 0 or lower >= depot.chargers[charger].min_watts

  spec own = depot.vans[van]
  claim own.battery.holds(planned.drawn[van] - planned.steps[quarter].watts[van] + lower)
    < own.route_wh + own.reserve_wh
}

// A van that ends up beyond its route and reserve does so by less than a quarter hour at the
// minimum of any charger that it draws from.
pub proof fn surplus_is_less_than_a_minimum(
  depot: Depot,
  planned: Schedule,
  quarter: Size,
  charger: Size,
  van: Size,
) {
  require is_sound(depot, planned), quarter < planned.steps.size
  require charger < depot.chargers.size, depot.chargers[charger].min_watts > 0
  require van < depot.vans.size, planned.plugs.holder(quarter, charger) == van
  require planned.steps[quarter].watts[van] > 0

  spec own = depot.vans[van]
  claim own.battery.holds(planned.drawn[van] - depot.chargers[charger].min_watts)
    < own.route_wh + own.reserve_wh
}

// While the clock is within one of a charger's periods out of service, the van on it draws nothing.
// That goes for both showings of a time that comes twice.
pub proof fn no_power_while_out_of_service(
  given: Form,
  night: Night,
  planned: Schedule,
  minute: Size,
  charger: Size,
  period: Size,
  van: Size,
) {
  require night.is_true_to(given), is_sound(night.depot, planned)
  require minute / 15 < planned.steps.size, charger < given.chargers.size
  require period < given.chargers[charger].out_of_service.size
  require night.timeline.beginning(given.chargers[charger].out_of_service[period].from)
    <= night.timeline.readings[minute]
    < night.timeline.ending(given.chargers[charger].out_of_service[period].to)
  require planned.plugs.holder(minute / 15, charger) == van
  claim planned.steps[minute / 15].watts[van] == 0
}

// While a van that leaves short and not full is plugged in, only the site's limit, its charger or
// its battery holds it back, or else they leave less than the charger's minimum. No price does.
// If its battery ends up taking less than the minimum of a charger that it drew from, this covers
// just the quarters from its last draw on.
pub proof fn short_van_is_not_held_back(
  depot: Depot,
  planned: Schedule,
  quarter: Size,
  charger: Size,
  van: Size,
) {
  require is_sound(depot, planned), planned.plugs.holder(quarter, charger) == van
  require quarter < planned.steps.size, charger < depot.chargers.size, van < depot.vans.size
  require depot.vans[van].chargeable.start <= quarter < depot.vans[van].chargeable.end
  require depot.vans[van].battery.holds(planned.drawn[van])
    < min(depot.vans[van].route_wh, depot.vans[van].battery.capacity_wh)

  spec takes_every_minimum = every used, each in planned.steps {
    every position, own in depot.chargers {
      if planned.plugs.holder(used, position) == van and each.watts[van] > 0 {
        own.min_watts <= depot.vans[van].battery.curve().intake(planned.drawn[van])
      }
    }
  }

  require takes_every_minimum
    or every later in quarter + 1..planned.steps.size { planned.steps[later].watts[van] == 0 }

  spec step = planned.steps[quarter]
  spec spare = depot.limit_watts - depot.quarters[quarter].building_watts - step.watts.sum()
  spec intake = depot.vans[van].battery.curve().intake(step.drawn[van])
  claim spare == 0
    or step.watts[van] == depot.chargers[charger].max_watts_in(quarter)
    or depot.vans[van].battery.takes_no_more(step.drawn[van], step.watts[van])
    or (step.watts[van] == 0
      and min(min(spare, intake), depot.chargers[charger].max_watts_in(quarter))
        < depot.chargers[charger].min_watts)

  prove planned.is_owed_power(depot, van, quarter)
  battery.intake_is_the_most(depot.vans[van].battery, step.drawn[van], intake)
}
