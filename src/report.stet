// Writes a schedule out for the manager, the attendant and the drivers.
import unicode { Align }
import ./battery { Watts, quarters_per_hour }
import ./depot { Depot, Van }
import ./night { Night }
import ./schedule { Schedule }
import ./soundness { is_sound }

type Hundredths = Decimal(2)

pub fn render(night: Night, planned: Schedule) -> Text {
  proved require is_sound(night.depot, planned)

  [
    summary(night, planned),
    charger_settings(night, planned),
    driver_list(night, planned),
    swap_list(night, planned),
    departures(night, planned),
  ].join("\n")
}

pub fn short_count(depot: Depot, planned: Schedule) -> Int {
  proved require planned.adds_up(depot)
  claim (result == 0) == every position, van in depot.vans {
    van.battery.charge_after(planned.drawn[position]) >= van.route_wh
  }

  claim result == range_list(0, depot.vans.size).count(van => ends_short(depot, planned, van))

  var count = 0
  for position, van in depot.vans {
    if van.is_short(planned.drawn[position]) { count += 1 }
  }

  count
}

spec fn ends_short(depot: Depot, planned: Schedule, position: Int) -> Bool {
  depot.vans.get(position) is some(van)
    and planned.drawn.get(position) is some(drawn)
    and van.battery.holds(drawn) < van.route_wh
}

fn summary(night: Night, planned: Schedule) -> Text {
  proved require planned.adds_up(night.depot)

  depot = night.depot
  var peak_watts = 0, cost = i128(0)
  for quarter, step in planned.steps {
    watts = step.watts.sum()
    peak_watts = max(peak_watts, depot.quarters[quarter].building_watts + watts)
    cost += i128(watts) * night.prices[quarter].units
  }

  short = short_count(depot, planned)
  ready = "{depot.vans.size - short} of {depot.vans.size}"
  rows: List<List<Text>> = [
    ["Vans ready", if short == 0 { ready } else { "{ready}, with {short} SHORT" }],
    ["Energy bought", kwh(planned.drawn.sum() / quarters_per_hour)],
    ["Cost", money(cost)],
    ["Peak draw", "{peak_watts} W of {depot.limit_watts} W, counting the building"],
  ]
  date = night.timeline.date_label().upper_ascii()
  from = if night.is_replan { ", FROM {night.timeline.label(0)}" } else { "" }
  "CHARGING PLAN FOR {date}{from}\n{unicode.format_table(rows, [])}"
}

// `cost` is in watt-quarters times millionths of the currency for each kWh.
fn money(cost: i128) -> Text {
  cents =
    cost.div_round(1_000 * quarters_per_hour * 10_000, :half_even) else panic("the divisor isn't 0")
  Hundredths.units(Int(cents)).text()
}

fn kwh(wh: Int, rounding: Round = :floor) -> Text {
  "{Hundredths.from_ratio(wh, 1_000, rounding) else panic("the divisor isn't 0")} kWh"
}

fn van_name(depot: Depot, van: Size?) -> Text {
  if van is some(position) { depot.vans[position].name } else { "-" }
}

// The first row holds the headings.
fn section(title: Str, rows: [List<Text>], alignments: [Align]) -> Text {
  if rows.size == 1 {
    "{title}\nNone\n"
  } else {
    "{title}\n{unicode.format_table(rows, alignments)}"
  }
}

data Setting { van: Size?, watts: Int }

fn setting_at(planned: Schedule, quarter: Int, charger: Int) -> Setting {
  require quarter < planned.steps.size
  claim result.van == planned.plugs.vans[quarter][charger]
  claim result.watts == watts_of(result.van, planned.steps[quarter].watts)

  van = planned.plugs.vans[quarter][charger] else return Setting { van: none, watts: 0 }
  Setting { van, watts: planned.steps[quarter].watts[van] }
}

spec fn watts_of(holder: Size?, watts: [Watts]) -> Int {
  if holder is some(van) { watts.get(van) else 0 } else { 0 }
}

// The schedule has watts for each van, but the manager is given them for each charger.
pub proof fn settings_keep_the_limit(depot: Depot, planned: Schedule, quarter: Size) {
  require is_sound(depot, planned), quarter < depot.quarters.size

  spec watts = planned.steps[quarter].watts
  claim depot.quarters[quarter].building_watts
      + planned.plugs.vans[quarter].sum(holder => watts_of(holder, watts))
    <= depot.limit_watts

  counts_no_van_twice(planned.plugs.vans[quarter], watts)
}

proof fn counts_no_van_twice(holders: [Size?], watts: [Watts]) {
  require every charger, holder in holders {
    holder is none or every other in 0..charger { holders[other] != holder }
  }

  claim holders.sum(holder => watts_of(holder, watts)) <= watts.sum()
  decreases holders.size

  if holders.size == 0 { return }
  rest = holders[..holders.size - 1]
  if holders[holders.size - 1] is some(van) and van < watts.size {
    others = watts.with_item_at(van, 0)
    counts_no_van_twice(rest, others)
  } else {
    counts_no_van_twice(rest, watts)
  }
}

// Quarters in a row that have the same setting share a line.
fn charger_settings(night: Night, planned: Schedule) -> Text {
  var rows: List<List<Text>> = [["Charger", "From", "To", "Watts", "Van"]]
  for position, charger in night.depot.chargers {
    var start = 0
    for end in 1..=planned.steps.size {
      setting = setting_at(planned, start, position)
      if end < planned.steps.size and setting_at(planned, end, position) == setting { continue }
      rows.push([
        charger.name,
        night.timeline.quarter_label(start),
        night.timeline.quarter_label(end),
        "{setting.watts}",
        van_name(night.depot, setting.van),
      ])
      start = end
    }
  }

  section("CHARGER SETTINGS", rows, [:left, :left, :left, :right])
}

fn driver_list(night: Night, planned: Schedule) -> Text {
  var rows: List<List<Text>> = [["Van", "Returns", "Plug into"]]
  for position, van in night.depot.vans {
    if van.is_already_back { continue }
    charger = planned.plugs.vans[van.parked.start].find(position)
    rows.push([
      van.name,
      night.timeline.label(night.visits[position].start),
      if charger is some(found) { night.depot.chargers[found].name } else { "-" },
    ])
  }

  section("DRIVERS ON RETURN", rows, [])
}

fn swap_list(night: Night, planned: Schedule) -> Text {
  var rows: List<List<Text>> = [["Time", "Charger", "Unplug", "Plug in"]]
  for line in planned.plugs.swaps(night.depot) {
    rows.push([
      night.timeline.quarter_label(line.quarter),
      night.depot.chargers[line.change.charger].name,
      van_name(night.depot, line.change.unplug),
      van_name(night.depot, line.change.plug_in),
    ])
  }

  section("ATTENDANT'S SWAP LIST", rows, [])
}

fn departures(night: Night, planned: Schedule) -> Text {
  var rows: List<List<Text>> = [["Van", "Leaves", "Battery", "Charge", "Route", "Status"]]
  for position, van in night.depot.vans {
    drawn = planned.drawn[position]
    charge_wh = van.battery.charge_after(drawn)
    rows.push([
      van.name,
      night.timeline.label(night.visits[position].end),
      "{charge_wh * 100 / van.battery.capacity_wh}%",
      kwh(charge_wh),
      kwh(van.route_wh),
      status(van, drawn),
    ])
  }

  section("CHARGE AT DEPARTURE", rows, [:left, :left, :right, :right, :right])
}

fn status(van: Van, drawn: Int) -> Text {
  claim if drawn >= 0 {
    result.starts_with("SHORT") == (van.battery.holds(drawn) < van.route_wh)
  }

  if not van.is_short(drawn) {
    return if drawn < van.goal_draw() { "ready (reserve not met)" } else { "ready" }
  }

  var short = "SHORT by {kwh(van.route_wh - van.battery.charge_after(drawn), :ceiling)}"
  if van.route_wh > van.battery.capacity_wh { short.add(" (battery too small)") }
  if van.has_priority { short.add(" (priority)") }
  short
}
