// Reads the manager's file, and puts it into quarter hours. Wherever that takes rounding, it's
// toward less time, less power and less charge, so the real night is never worse than the planned
// one.
import json
import scan
import tzdata
import unicode
import ./battery { Battery }
import ./depot { Attendant, Charger, Depot, Quarter, Span, Van }
import ./form { Form, Price }
import ./timeline { ClockTime, Timeline, minutes_per_quarter }

pub data Night {
  depot: Depot,
  timeline: Timeline,
  prices: List<Price>,    // for each quarter
  visits: List<Minutes>,  // for each van, its time at the depot
}

pub data Refusal { message: Text }

fn refusal(field: Str, reason: Str) -> Refusal { Refusal { message: "\"{field}\": {reason}" } }

// Adds the line, unless the library's message already has it.
fn json_refusal(text: Str, error: json.Error) -> Refusal {
  message = "{error}"
  if error.offset is some(offset) and not message.contains("line ") {
    return Refusal { message: "line {scan.position(text, offset).line}: {message}" }
  }

  Refusal { message }
}

// Real minutes from the start, up to but not including `end`.
pub data Minutes { start: Int, end: Int }

fn Minutes.touched_quarters(self) -> Span {
  Span { start: @start / minutes_per_quarter, end: @end.ceil_div(minutes_per_quarter) }
}

fn Minutes.whole_quarters(self) -> Span {
  Span { start: @start.ceil_div(minutes_per_quarter), end: @end / minutes_per_quarter }
}

pub fn Night.read(text: Str) -> Night {
  given = json.decode_strict<Form>(text) catch e { fail json_refusal(text, e) }

  local_zone = tzdata.load(given.time_zone)
    else fail refusal("time_zone", "must name a time zone, such as Europe/London")
  line = Timeline.new(local_zone, given.start)
    else fail refusal("start", "is skipped when the clocks change")
  check_names("chargers", given.chargers.map(charger => charger.name))
  check_names("models", given.models.map(model => model.name))
  check_names("vans", given.vans.map(van => van.name))

  visits = List.filled_by(given.vans.size, van => read_visit(given, line, van))
  quarter_count = visits.map(visit => visit.touched_quarters().end).max() else 0
  Night {
    depot: Depot {
      limit_watts: given.site_limit_watts,
      quarters: read_quarters(given, line, quarter_count),
      chargers: given.chargers.map(each => Charger { name: each.name, max_watts: each.max_watts }),
      vans: List.filled_by(visits.size, van => read_van(given, van, visits[van])),
      attendant: Attendant {
        max_changes: given.attendant.max_changes,
        max_changes_per_quarter: given.attendant.max_changes_per_quarter
          else given.attendant.max_changes,
      },
    },
    prices: read_prices(given, line, quarter_count),
    visits,
    timeline: line,
  }
}

fn check_names(field: Str, names: [Text]) {
  var seen = Set<Text>()
  for position, name in names {
    if not seen.add(unicode.name_key(name)) {
      fail refusal("{field}[{position}].name", "is used twice")
    }
  }
}

fn read_visit(given: Form, line: Timeline, position: Int) -> Minutes {
  van = given.vans[position]
  start = line.latest(line.beginning(van.returns))
  end = line.earliest(line.ending(van.leaves))
  if end <= start {
    fail refusal("vans[{position}]", "must return and then leave within 24 hours after the start")
  }

  Minutes { start, end }
}

fn read_van(given: Form, position: Int, visit: Minutes) -> Van {
  van = given.vans[position]
  model = given.models.first_where(
    each => unicode.name_key(each.name) == unicode.name_key(van.model)
  ) else fail refusal("vans[{position}].model", "isn't one of the models")

  // The decimals' units are watt-hours, hundredths of a percent and meters.
  capacity_wh = model.battery_kwh.units
  Van {
    name: van.name,
    battery: Battery {
      capacity_wh,
      start_wh: capacity_wh * van.battery_percent.units / 10_000,
      slows_at_wh: capacity_wh * model.slows_at_percent.units / 10_000,
      max_watts: model.max_watts,
      watts_when_full: model.watts_when_full else model.max_watts.ceil_div(10),
      efficiency_percent: model.efficiency_percent,
    },
    route_wh: (van.route_km.units * model.wh_per_km).ceil_div(1_000),
    reserve_wh: (capacity_wh * given.reserve_percent.units).ceil_div(10_000),
    parked: visit.touched_quarters(),
    chargeable: visit.whole_quarters(),
  }
}

// Each entry of a list lasts until the next. Two overlap if their boundary comes twice on the
// clock.
fn read_periods(field: Str, line: Timeline, times: [ClockTime]) -> List<Minutes> {
  readings = times.map(clock => line.beginning(clock))
  if readings.is_empty() or Int(readings[0]) != 0 {
    fail refusal(field, "must begin with an entry from the time of the start")
  }

  var periods = List<Minutes>()
  for position, reading in readings {
    var end = Int.max_value()
    if readings.get(position + 1) is some(next) {
      if next <= reading {
        fail refusal("{field}[{position + 1}].from", "must be later than the entry before it")
      }

      end = line.latest(next)
    }

    periods.push(Minutes { start: line.earliest(reading), end })
  }

  periods
}

fn read_prices(given: Form, line: Timeline, quarter_count: Int) -> List<Price> {
  periods = read_periods("prices", line, given.prices.map(rate => ClockTime(rate.from)))
  List.filled_by(quarter_count, quarter => {
    position = periods.find_last_where(period => period.touched_quarters().has(quarter))
      else panic("the periods cover the night")
    given.prices[position].per_kwh
  })
}

fn read_quarters(given: Form, line: Timeline, quarter_count: Int) -> List<Quarter> {
  periods = read_periods("building", line, given.building.map(entry => entry.from))
  shifts = read_shifts(given, line)
  List.filled_by(quarter_count, quarter => {
    var building_watts = 0
    for position, entry in given.building {
      if not periods[position].touched_quarters().has(quarter) { continue }
      if entry.watts > given.site_limit_watts {
        fail refusal(
          "building[{position}].watts",
          "is above the site's limit, with no van charging",
        )
      }

      building_watts = max(building_watts, entry.watts)
    }

    minute = quarter * minutes_per_quarter
    Quarter { building_watts, is_attended: shifts.any(shift => shift.start <= minute < shift.end) }
  })
}

fn read_shifts(given: Form, line: Timeline) -> List<Minutes> {
  var shifts = List<Minutes>()
  for position, shift in given.attendant.hours {
    from = line.beginning(shift.from)
    to = line.ending(shift.to)
    if to <= from {
      fail refusal(
        "attendant.hours[{position}]",
        "must begin and then end within 24 hours after the start",
      )
    }

    shifts.push(Minutes { start: line.latest(from), end: line.earliest(to) })
  }

  shifts
}
