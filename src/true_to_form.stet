// What a night in quarter hours has to keep of the manager's form. These rules are stated by the
// depot's clock, and use none of the code that rounds it.
part of night

pub spec fn Night.is_true_to(self, given: Form) -> Bool {
  vans = vans_to_plan(given, @timeline)
  @has_given_start(given)
    and @has_given_limits(given)
    and @has_given_quarters(given)
    and are_given_chargers(given, @timeline, @depot.chargers)
    and are_given_plugs(given, vans, @depot.chargers.map(charger => charger.first_van))
    and are_given_vans(given, @timeline, vans, @depot.vans)
    and are_given_visits(@timeline, vans, @visits)
    and every visit in @visits { visit.end <= first_minute(@depot.quarters.size) }
}

// The form's vans that haven't left as the plan starts. The depot has them in this order.
pub spec fn vans_to_plan(given: Form, line: Timeline) -> [form.Van] {
  given.vans.filter(van => line.readings[0] < line.ending(van.leaves))
}

spec fn Night.has_given_start(self, given: Form) -> Bool {
  if given.now is some(now) {
    @timeline.last_past < @timeline.readings[0]
      and @timeline.readings[0] == @timeline.beginning(now.time)
  } else {
    Int(@timeline.last_past) < 0 and Int(@timeline.readings[0]) == 0
  }
}

spec fn Night.has_given_limits(self, given: Form) -> Bool {
  agreed = given.attendant
  @depot.limit_watts == given.site_limit_watts
    and @depot.attendant.max_changes
      == max(agreed.max_changes - (given.now?.changes_made else 0), 0)
    and @depot.attendant.max_changes_per_quarter
      == (agreed.max_changes_per_quarter else agreed.max_changes)
}

spec fn are_given_chargers(given: Form, line: Timeline, chargers: [Charger]) -> Bool {
  chargers.size == given.chargers.size and every position, charger in chargers {
    is_given_charger(line, given.chargers[position], charger)
  }
}

spec fn is_given_charger(line: Timeline, written: form.Charger, charger: Charger) -> Bool {
  charger.name == written.name
    and charger.max_watts == written.max_watts
    and charger.min_watts == written.min_watts
    and charger.outages.size == written.out_of_service.size
    and every position, outage in charger.outages {
      is_given_outage(line, written.out_of_service[position], outage)
    }
}

// An outage has just the quarters that the period may take up any of.
spec fn is_given_outage(line: Timeline, period: Period, outage: Span) -> Bool {
  every quarter in 0..max_quarters {
    (outage.start <= quarter < outage.end)
      == (not line.is_before(line.beginning(period.from), last_minute(quarter))
        and not line.has_reached(line.ending(period.to), first_minute(quarter)))
  }
}

spec fn Night.has_given_quarters(self, given: Form) -> Bool {
  @depot.quarters.size <= max_quarters
    and covers_the_start(given, @timeline)
    and every quarter, each in @depot.quarters {
      is_highest_use(given, @timeline, quarter, each.building_watts)
        and each.is_attended == starts_in_a_shift(given, @timeline, quarter)
    }
}

// Each van that's listed on a charger starts on it, and no other van starts on one.
spec fn are_given_plugs(given: Form, vans: [form.Van], holders: [Size?]) -> Bool {
  has_each = every entry in given.parked_vans() {
    entry.charger is none
      or any charger, holder in holders { is_plug_of(given, vans, entry, charger, holder) }
  }

  has_no_other = every charger, holder in holders {
    holder is none
      or any entry in given.parked_vans() { is_plug_of(given, vans, entry, charger, holder) }
  }

  holders.size == given.chargers.size and has_each and has_no_other
}

spec fn is_plug_of(
  given: Form,
  vans: [form.Van],
  entry: ParkedVan,
  charger: Int,
  holder: Size?,
) -> Bool {
  name = entry.charger else return false
  van = holder else return false
  0 <= charger < given.chargers.size
    and van < vans.size
    and is_same_name(given.chargers[charger].name, name)
    and is_same_name(vans[van].name, entry.name)
}

spec fn are_given_vans(given: Form, line: Timeline, written: [form.Van], vans: [Van]) -> Bool {
  vans.size == written.size and every position, van in vans {
    van.name == written[position].name
      and van.has_priority == written[position].priority
      and van.is_already_back == (line.beginning(written[position].returns) <= line.last_past)
      and has_given_energy(given, written[position], van)
      and has_given_charge(given, written[position], van)
      and every quarter in 0..max_quarters {
        has_given_times(line, written[position], van, quarter)
      }
  }
}

spec fn first_minute(quarter: Int) -> Int { 15 * quarter }
spec fn last_minute(quarter: Int) -> Int { 15 * quarter + 14 }

// A van can charge in the quarters that it's surely there for all of, and holds its plug in those
// that it may be there for any of.
pub spec fn has_given_times(line: Timeline, written: form.Van, van: Van, quarter: Int) -> Bool {
  arrival = line.beginning(written.returns)
  departure = line.ending(written.leaves)
  is_there_for_all = line.has_reached(arrival, first_minute(quarter))
    and line.is_before(departure, last_minute(quarter))
  may_be_there = not line.is_before(arrival, last_minute(quarter))
    and not line.has_reached(departure, first_minute(quarter))
  (van.chargeable.start <= quarter < van.chargeable.end) == is_there_for_all
    and (van.parked.start <= quarter < van.parked.end) == may_be_there
    and (van.chargeable.start <= quarter) == line.has_reached(arrival, first_minute(quarter))
}

// A van that's already back starts with the charge that's listed for it now, and any other with its
// charge on return.
spec fn has_given_charge(given: Form, written: form.Van, van: Van) -> Bool {
  if not van.is_already_back { return starts_at(van.battery, written.battery_percent) }
  any entry in given.parked_vans() {
    is_same_name(written.name, entry.name) and starts_at(van.battery, entry.battery_percent)
  }
}

// The charge is rounded down to a watt-hour.
spec fn starts_at(own: Battery, percent: Percent) -> Bool {
  0 <= own.capacity_wh * percent.units - own.start_wh * 10_000 < 10_000
}

// The battery is its model's. The route and reserve are rounded up to a watt-hour.
spec fn has_given_energy(given: Form, written: form.Van, van: Van) -> Bool {
  any model in given.models {
    capacity_wh = model.battery_kwh.units
    is_same_name(model.name, written.model)
      and van.battery.capacity_wh == capacity_wh
      and van.battery.max_watts == model.max_watts
      and van.battery.watts_when_full == (model.watts_when_full else (model.max_watts + 9) / 10)
      and van.battery.efficiency_percent == model.efficiency_percent
      and 0
        <= capacity_wh * model.slows_at_percent.units - van.battery.slows_at_wh * 10_000
        < 10_000
      and 0 <= van.route_wh * 1_000 - written.route_km.units * model.wh_per_km < 1_000
      and 0 <= van.reserve_wh * 10_000 - capacity_wh * given.reserve_percent.units < 10_000
  }
}

spec fn starts_in_a_shift(given: Form, line: Timeline, quarter: Int) -> Bool {
  any shift in given.attendant.hours {
    line.has_reached(line.beginning(shift.from), first_minute(quarter))
      and line.is_before(line.ending(shift.to), first_minute(quarter))
  }
}

spec fn covers_the_start(given: Form, line: Timeline) -> Bool {
  given.building.first() is some(entry) and Int(line.beginning(entry.from)) == 0
}

spec fn is_highest_use(given: Form, line: Timeline, quarter: Int, watts: Int) -> Bool {
  is_enough = every position, entry in given.building {
    if may_apply(given, line, position, quarter) { entry.watts <= watts }
  }

  is_used = any position, entry in given.building {
    may_apply(given, line, position, quarter) and entry.watts == watts
  }

  is_enough and (is_used or watts == 0)
}

// The building's entry may have begun by the quarter's end, and may not be over by its start.
spec fn may_apply(given: Form, line: Timeline, position: Int, quarter: Int) -> Bool {
  entry = given.building.get(position) else return false
  is_over = given.building.get(position + 1) is some(next)
    and line.has_reached(line.beginning(next.from), first_minute(quarter))
  not line.is_before(line.beginning(entry.from), last_minute(quarter)) and not is_over
}

// These are the minutes between two times, whichever way a time that comes twice was meant.
spec fn Minutes.is_surely_between(self, line: Timeline, from: ClockTime, to: ClockTime) -> Bool {
  @start >= 0 and 0 <= @end < line.readings.size and every minute: Size {
    (minute >= @start) == line.has_reached(line.beginning(from), minute)
      and (minute < @end) == line.is_before(line.ending(to), minute)
  }
}

spec fn are_periods_of(line: Timeline, times: [ClockTime], periods: [Minutes]) -> Bool {
  periods.size == times.size and every position, period in periods {
    period.start >= 0 and period.end >= 0 and every minute: Size {
      (minute < period.start) == line.is_before(line.beginning(times[position]), minute)
        and (minute >= period.end)
          == (times.get(position + 1) is some(next)
            and line.has_reached(line.beginning(next), minute))
    }
  }
}

spec fn are_given_shifts(given: Form, line: Timeline, shifts: [Minutes]) -> Bool {
  shifts.size == given.attendant.hours.size and every position, shift in given.attendant.hours {
    shifts[position].is_surely_between(line, shift.from, shift.to)
  }
}

spec fn are_given_visits(line: Timeline, vans: [form.Van], visits: [Minutes]) -> Bool {
  visits.size == vans.size and every position, van in vans {
    visits[position].is_surely_between(line, van.returns, van.leaves)
  }
}
