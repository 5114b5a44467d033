// Reads the manager's file, and puts it into quarter hours. Wherever that takes rounding, it's
// toward less time, less power and less charge, so the real night is never worse than the planned
// one.
part replan, true_to_form

import json
import scan
import tzdata
import unicode
import ./battery { Battery, Watts }
import ./depot { Attendant, Charger, Depot, Quarter, Span, Van }
import ./form { Form, ParkedVan, Percent, Period, Price }
import ./timeline { ClockTime, Timeline, max_quarters, minutes_per_quarter }

pub data Night {
  depot: Depot,
  timeline: Timeline,
  prices: List<Price>,    // for each quarter
  visits: List<Minutes>,  // for each van, when it's surely at the depot
  is_replan: Bool,
}

pub data Refusal { message: Text }

fn refusal(field: Str, reason: Str) -> Refusal { Refusal { message: "\"{field}\": {reason}" } }

// Adds the line, unless the library's message already has it.
fn json_refusal(text: Str, error: json.Error) -> Refusal {
  message = "{error}"
  if error.offset is some(offset) and not message.contains("line ") {
    return Refusal { message: "line {scan.position(text, offset).line}: {message}" }
  }

  Refusal { message }
}

// Real minutes from the start, up to but not including `end`.
pub data Minutes { start: Int, end: Int }

fn Minutes.touched_quarters(self) -> Span {
  Span { start: @start / minutes_per_quarter, end: @end.ceil_div(minutes_per_quarter) }
}

fn Minutes.whole_quarters(self) -> Span {
  Span { start: @start.ceil_div(minutes_per_quarter), end: @end / minutes_per_quarter }
}

pub fn Night.read(text: Str) -> Night {
  claim if succeeds and json.decode_strict<Form>(text) returns written {
    result.is_true_to(written)
  }

  given = json.decode_strict<Form>(text) catch e { fail json_refusal(text, e) }
  Night.from_form(given)
}

pub fn Night.from_form(given: Form) -> Night {
  claim if succeeds { result.is_true_to(given) }

  local_zone = tzdata.load(given.time_zone)
    else fail refusal("time_zone", "must name a time zone, such as Europe/London")
  whole_night = Timeline.new(local_zone, given.start)
    else fail refusal("start", "is skipped when the clocks change")
  check_names("chargers", given.chargers.map(charger => charger.name))
  check_names("models", given.models.map(model => model.name))
  check_names("vans", given.vans.map(van => van.name))
  check_visits(given, whole_night)

  line = part_to_plan(given, whole_night)
  vans = staying_vans(given, line)
  visits = read_visits(line, vans)
  longest_visits = vans.map(van => longest_between(line, van.returns, van.leaves))
  prove every position, visit in visits { visit.end <= longest_visits[position].end }
  quarter_count = quarters_to_cover(longest_visits)
  check_parked_vans(given, line)
  Night {
    depot: Depot {
      limit_watts: given.site_limit_watts,
      quarters: read_quarters(given, line, quarter_count),
      chargers: read_chargers(given, line, vans),
      vans: read_vans(given, line, vans),
      attendant: Attendant {
        max_changes: max(given.attendant.max_changes - (given.now?.changes_made else 0), 0),
        max_changes_per_quarter: given.attendant.max_changes_per_quarter
          else given.attendant.max_changes,
      },
    },
    prices: read_prices(given, line, quarter_count),
    visits,
    timeline: line,
    is_replan: given.now is not none,
  }
}

fn is_same_name(first: Str, second: Str) -> Bool {
  unicode.name_key(first) == unicode.name_key(second)
}

fn check_names(field: Str, names: [Text]) {
  var seen = Set<Text>()
  for position, name in names {
    if not seen.add(unicode.name_key(name)) {
      fail refusal("{field}[{position}].name", "is used twice")
    }
  }
}

fn check_visits(given: Form, whole_night: Timeline) {
  for position, visit in read_visits(whole_night, given.vans) {
    if visit.end <= visit.start {
      fail refusal("vans[{position}]", "must return and then leave within 24 hours after the start")
    }
  }
}

fn read_visits(line: Timeline, vans: [form.Van]) -> List<Minutes> {
  claim are_given_visits(line, vans, result)

  vans.map(van => shortest_between(line, van.returns, van.leaves))
}

// A van holds its plug, and a charger is out of service, through both showings of a time that comes
// twice.
fn longest_between(line: Timeline, from: ClockTime, to: ClockTime) -> Minutes {
  claim not line.is_before(line.ending(to), result.end) or result.end == line.readings.size

  Minutes { start: line.earliest(line.beginning(from)), end: line.latest(line.ending(to)) }
}

fn quarters_to_cover(visits: [Minutes]) -> Int {
  claim every visit in visits { visit.end <= first_minute(result) }
  claim result == 0 or any visit in visits { visit.end > first_minute(result - 1) }

  visits.map(visit => visit.touched_quarters().end).max() else 0
}

fn read_vans(given: Form, line: Timeline, staying: [form.Van]) -> List<Van> {
  claim if succeeds { are_given_vans(given, line, staying, result) }

  for position, van in given.vans {
    if not given.models.any(model => is_same_name(model.name, van.model)) {
      fail refusal("vans[{position}].model", "isn't one of the models")
    }
  }

  var vans = List<Van>()
  for van in staying { vans.push(read_van(given, line, van)) }
  vans
}

fn read_van(given: Form, line: Timeline, van: form.Van) -> Van {
  claim if succeeds {
    every quarter in 0..max_quarters { has_given_times(line, van, result, quarter) }
  }

  claim if succeeds {
    result.name == van.name
      and result.has_priority == van.priority
      and result.is_already_back == has_returned(line, van)
  }

  claim if succeeds {
    has_given_energy(given, van, result) and has_given_charge(given, van, result)
  }

  model = given.models.first_where(each => is_same_name(each.name, van.model))
    else panic("each van's model has been checked")
  percent = if has_returned(line, van) { percent_now(given, van) } else { van.battery_percent }

  // The decimals' units are watt-hours, hundredths of a percent and meters.
  capacity_wh = model.battery_kwh.units
  Van {
    name: van.name,
    battery: Battery {
      capacity_wh,
      start_wh: capacity_wh * percent.units / 10_000,
      slows_at_wh: capacity_wh * model.slows_at_percent.units / 10_000,
      max_watts: model.max_watts,
      watts_when_full: model.watts_when_full else model.max_watts.ceil_div(10),
      efficiency_percent: model.efficiency_percent,
    },
    route_wh: (van.route_km.units * model.wh_per_km).ceil_div(1_000),
    reserve_wh: (capacity_wh * given.reserve_percent.units).ceil_div(10_000),
    has_priority: van.priority,
    parked: longest_between(line, van.returns, van.leaves).touched_quarters(),
    chargeable: shortest_between(line, van.returns, van.leaves).whole_quarters(),
    is_already_back: has_returned(line, van),
  }
}

fn read_chargers(given: Form, line: Timeline, vans: [form.Van]) -> List<Charger> {
  claim if succeeds { are_given_chargers(given, line, result) }
  claim if succeeds {
    are_given_plugs(given, vans, result.map(charger => charger.first_van))
  }

  first_vans = read_plugs(given, vans)
  var chargers = List<Charger>()
  for position, charger in given.chargers {
    check_periods("chargers[{position}].out_of_service", line, charger.out_of_service)
    chargers.push(Charger {
      name: charger.name,
      max_watts: charger.max_watts,
      min_watts: charger.min_watts,
      outages: charger.out_of_service.map(period => read_outage(line, period)),
      first_van: first_vans[position],
    })
  }

  chargers
}

fn read_outage(line: Timeline, period: Period) -> Span {
  claim is_given_outage(line, period, result)

  longest_between(line, period.from, period.to).touched_quarters()
}

// Each entry of a list lasts until the next. Two overlap if their boundary comes twice on the
// clock.
fn read_periods(field: Str, line: Timeline, times: [ClockTime]) -> List<Minutes> {
  claim if succeeds { are_periods_of(line, times, result) }
  claim if succeeds { times.size > 0 and Int(line.beginning(times[0])) == 0 }

  readings = times.map(clock => line.beginning(clock))
  if readings.is_empty() or Int(readings[0]) != 0 {
    fail refusal(field, "must begin with an entry from the time of the start")
  }

  var periods = List<Minutes>()
  for position, reading in readings {
    var end = Int.max_value()
    if readings.get(position + 1) is some(next) {
      if next <= reading {
        fail refusal("{field}[{position + 1}].from", "must be later than the entry before it")
      }

      end = line.latest(next)
    }

    periods.push(Minutes { start: line.earliest(reading), end })
  }

  periods
}

fn read_prices(given: Form, line: Timeline, quarter_count: Int) -> List<Price> {
  periods = read_periods("prices", line, given.prices.map(rate => ClockTime(rate.from)))
  List.filled_by(quarter_count, quarter => {
    position = periods.find_last_where(period => period.touched_quarters().has(quarter))
      else panic("the periods cover the night")
    given.prices[position].per_kwh
  })
}

fn read_quarters(given: Form, line: Timeline, quarter_count: Int) -> List<Quarter> {
  proved require quarter_count <= max_quarters
  claim if succeeds {
    result.size == quarter_count and covers_the_start(given, line)
  }

  claim if succeeds {
    every quarter, each in result {
      is_highest_use(given, line, quarter, each.building_watts)
        and each.is_attended == starts_in_a_shift(given, line, quarter)
    }
  }

  periods = read_periods("building", line, given.building.map(entry => entry.from))
  shifts = read_shifts(given, line)
  List.filled_by(quarter_count, quarter => Quarter {
    building_watts: highest_use(given, line, periods, quarter),
    is_attended: is_attended(given, line, shifts, quarter),
  })
}

fn highest_use(given: Form, line: Timeline, periods: [Minutes], quarter: Size) -> Watts {
  proved require quarter < max_quarters
  proved require are_periods_of(line, given.building.map(entry => entry.from), periods)
  claim if succeeds { is_highest_use(given, line, quarter, result) }

  var highest = 0
  for position, entry in given.building {
    if not periods[position].touched_quarters().has(quarter) { continue }
    if entry.watts > given.site_limit_watts {
      fail refusal("building[{position}].watts", "is above the site's limit, with no van charging")
    }

    highest = max(highest, entry.watts)
  }

  highest
}

fn is_attended(given: Form, line: Timeline, shifts: [Minutes], quarter: Size) -> Bool {
  proved require quarter < max_quarters and are_given_shifts(given, line, shifts)
  claim result == starts_in_a_shift(given, line, quarter)

  minute = quarter * minutes_per_quarter
  shifts.any(shift => shift.start <= minute < shift.end)
}

fn read_shifts(given: Form, line: Timeline) -> List<Minutes> {
  claim if succeeds { are_given_shifts(given, line, result) }

  check_periods("attendant.hours", line, given.attendant.hours)
  given.attendant.hours.map(shift => shortest_between(line, shift.from, shift.to))
}

fn shortest_between(line: Timeline, from: ClockTime, to: ClockTime) -> Minutes {
  claim result.is_surely_between(line, from, to)

  Minutes { start: line.latest(line.beginning(from)), end: line.earliest(line.ending(to)) }
}

fn check_periods(field: Str, line: Timeline, periods: [Period]) {
  for position, period in periods {
    if line.ending(period.to) <= line.beginning(period.from) {
      fail refusal("{field}[{position}]", "must begin and then end within 24 hours after the start")
    }
  }
}
