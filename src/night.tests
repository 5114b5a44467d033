import random
import ./samples { small_night }

test "times between quarter hours are rounded the safe way" {
  depot = Night.read(small_night).depot
  expect depot.vans[0].parked == Span { start: 0, end: 9 }
  expect depot.vans[0].chargeable == Span { start: 1, end: 8 }
  expect depot.quarters[..4].map(quarter => quarter.building_watts) == [5_000, 5_000, 5_000, 1_000]
  expect depot.quarters[2..6].map(quarter => quarter.is_attended) == [false, true, true, false]
}

test "prices, routes and batteries are read, with their defaults" {
  night = Night.read(small_night)
  expect night.prices[3..5] == [0.3, 0.1]
  expect night.depot.vans[1].route_wh == 17_000
  expect night.depot.vans[1].battery == Battery {
    capacity_wh: 50_000,
    start_wh: 10_000,
    slows_at_wh: 40_000,
    max_watts: 11_000,
    watts_when_full: 1_100,
    efficiency_percent: 90,
  }
}

test "a time that comes twice is read the safe way" {
  text = small_night
    .replace("01-08", "10-30")
    .replace("00:05", "01:15")
    .replace("01:40", "02:00")
    .replace("23:35", "01:00")
    .replace("00:45", "01:30")
  depot = Night.read(text).depot
  expect depot.vans.map(van => van.parked)
    == [Span { start: 6, end: 14 }, Span { start: 2, end: 12 }]
  expect depot.vans.map(van => van.chargeable)
    == [Span { start: 10, end: 14 }, Span { start: 2, end: 8 }]
  expect depot.quarters.count(quarter => quarter.building_watts == 5_000) == 11
  expect depot.quarters.count(quarter => quarter.is_attended) == 5
}

test "a minute's peak in the building counts for its whole quarter" {
  peak = `{"from": "00:29", "watts": 9000}, {"from": "00:30", "watts": 0}]`
  depot = Night.read(small_night.replace(`"watts": 1000}]`, `"watts": 1000}, ` + peak)).depot
  expect depot.quarters[2..5].map(quarter => quarter.building_watts) == [5_000, 9_000, 0]
}

test "a van that comes and goes within a quarter hour can't charge" {
  van = Night.read(small_night.replace("01:40", "23:40")).depot.vans[0]
  expect van.parked == Span { start: 0, end: 1 }
  expect not van.chargeable.has(each(0..8))
}

fn complaint(correct: Str, mistake: Str) -> Text {
  _ = Night.read(small_night.replace(correct, mistake)) catch e { return e.message }
  "none"
}

test "a mistake is refused, with its place" {
  expect complaint("London", "Ludlow")
    == `"time_zone": must name a time zone, such as Europe/London`
  expect complaint("01-08T23", "03-28T01") == `"start": is skipped when the clocks change`
  expect complaint("Elm", "ASH") == `"vans[1].name": is used twice`
  expect complaint("box", "Bus") == `"vans[1].model": isn't one of the models`
  expect complaint("23:35", "23:00")
    == `"vans[0]": must return and then leave within 24 hours after the start`
  expect complaint("00:10", "23:00")
    == `"attendant.hours[0]": must begin and then end within 24 hours after the start`
  expect complaint("T23:30", "T23:15")
    == `"building": must begin with an entry from the time of the start`
  expect complaint("00:30", "23:30") == `"prices[1].from": must be later than the entry before it`
  expect complaint("5000", "10001")
    == `"building[0].watts": is above the site's limit, with no van charging`
}

fn outages(date: Str, periods: Str) -> List<Span> {
  text = small_night.replace("01-08", date).replace("01:40", "04:00").replace("01:30", "04:00")
  Night.read(text.replace("8000", `8000, "out_of_service": ` + periods)).depot.chargers[0].outages
}

test "a charger is out of service in each quarter that a period touches, and periods may overlap" {
  expect outages("01-08", `[{"from": "23:59", "to": "00:16"}, {"from": "23:30", "to": "00:15"}]`)
    == [Span { start: 1, end: 4 }, Span { start: 0, end: 3 }]
  expect outages("01-08", `[{"from": "23:30", "to": "23:30"}]`) == [Span { start: 0, end: 96 }]
  expect complaint("8000", `8000, "out_of_service": [{"from": "01:00", "to": "01:00"}]`)
    == `"chargers[0].out_of_service[0]": must begin and then end within 24 hours after the start`
}

test "a period out of service is the longer one if it comes twice, and nothing if it's skipped" {
  period = `[{"from": "01:20", "to": "01:40"}]`
  expect outages("10-30", period) == [Span { start: 7, end: 13 }]
  expect outages("03-27", period) == [Span { start: 6, end: 6 }]
}

test "a charger's minimum is 0 if left out, and may be anything up to its rating" {
  expect Night.read(small_night).depot.chargers[0].min_watts == 0
  on_or_off = small_night.replace("8000", `8000, "min_watts": 8000`)
  expect Night.read(on_or_off).depot.chargers[0].min_watts == 8_000
  expect complaint("8000", `8000, "min_watts": 8001`)
    == `line 6: "chargers[0]": has a min_watts that's above its max_watts`
  expect complaint("8000", `8000, "min_watts": ` + each("-1", "1400.5"))
    .starts_with(`line 6: "chargers[0].min_watts": `)
}

test "a field that's misspelled or out of range is refused, with its line" {
  expect complaint("00:30", "00:31") == `line 4: "prices[1].from": must be on a quarter hour`
  expect complaint(": 20,", ": 101,") == `line 11: "vans[1].battery_percent": must be 0 to 100`
  expect complaint("attendant", "atendant")
    == "line 5: atendant isn't allowed here. Did you mean attendant?"
  expect complaint("11000", `11000, "watts_when_full": 11001`)
    == `line 7: "models[0]": has a watts_when_full that's above its max_watts`
}

// The tables print a dash where there's no van or no charger, and spaces can't be seen in them.
test "a name is refused just if it would look like an empty cell, or like the mark for none" {
  var rng = random.new(each(0..300))
  pieces = List.filled_by(rng.below(5), _ => ["-", "x", " ", "\u{a0}", "\u{200b}"][rng.below(5)])
  seen = pieces.filter(piece => piece is "-" | "x").join("")
  (name, field) = each((`"A"`, `"chargers[0].name"`), (`"Elm"`, `"vans[1].name"`))
  message = complaint(name, `"` + pieces.join("") + `"`)
  expect if seen is "" | "-" { message.contains(field) } else { message == "none" }
}

test "a damaged file is read or refused, and never crashes" (position: u16, new_byte: u8?) {
  var bytes = copy small_night.bytes
  at = Int(position) % bytes.size
  if new_byte is some(byte) { bytes[at] = byte } else { bytes.truncate(at) }
  _ = Night.read(bytes.utf8_lossy()) catch e { expect not e.message.is_empty() }
}

fn with_now(text: Str, now: Str) -> Text { text.replace(`"start"`, `"now": ` + now + `, "start"`) }

const both_back = `
  {"time": "00:15", "changes_made": 1, "vans": [
    {"name": "elm", "battery_percent": 30, "charger": "a"}, {"name": "Ash", "battery_percent": 12.5}]}
  `

test "a replan has the given plugs and charges, and the quarters and changes that are left" {
  night = Night.read(with_now(small_night.replace("5000", "99000"), both_back))
  depot = night.depot
  expect depot.chargers[0].first_van == 1
  expect depot.vans.map(van => van.battery.start_wh) == [6_250, 15_000]
  expect depot.vans.map(van => van.parked) == [Span { start: 0, end: 6 }, Span { start: 0, end: 5 }]
  expect depot.quarters.all(quarter => quarter.building_watts == 1_000)
  expect depot.quarters[..3].map(quarter => quarter.is_attended) == [true, true, false]
  expect night.prices[..2] == [0.3, 0.1]
  expect depot.attendant.max_changes == 1
}

// Each van that's left at `clock`, and whether its driver has gone. Only Ash is listed.
fn vans_at(text: Str, clock: Str) -> List<(Text, Bool)> {
  now = `{"time": "` + clock + `", "vans": [{"name": "Ash", "battery_percent": 10}]}`
  Night.read(with_now(text, now)).depot.vans.map(van => (van.name, van.is_already_back))
}

test "a van that returns at a replan's time has its driver, and one that leaves then has left" {
  expect vans_at(small_night, "00:00") == [("Ash", true), ("Elm", false)]
  expect vans_at(small_night, "01:30") == [("Ash", true)]

  // The clocks jump from 01:00 to 02:00, so 01:30 means 02:00.
  spring = small_night.replace("01-08", "03-27").replace("01:40", "04:00")
  expect vans_at(spring, "02:00") == [("Ash", true)]
  expect vans_at(spring.replace("01:30", "04:00").replace("00:00", "01:30"), "02:00")
    == [("Ash", true), ("Elm", false)]
}

test "a replan from the start is the whole night, and one after the last van leaves is empty" {
  expect Night.read(with_now(small_night, `{"time": "23:30", "vans": []}`)).depot
    == Night.read(small_night).depot
  depot = Night.read(with_now(small_night, `{"time": "23:15", "vans": []}`)).depot
  expect depot.vans.is_empty() and depot.quarters.is_empty()
}

fn replan_complaint(correct: Str, mistake: Str) -> Text {
  complaint(small_night, with_now(small_night, both_back.replace(correct, mistake)))
}

test "a mistake in how things stand is refused, with its place" {
  expect replan_complaint("00:15", "00:20").ends_with(`"now.time": must be on a quarter hour`)
  expect replan_complaint(": 1,", ": -1,").contains(`"now.changes_made"`)
  expect replan_complaint("Ash", "Oak") == `"now.vans[1].name": isn't one of the vans`
  expect replan_complaint("Ash", "ELM") == `"now.vans[1].name": is used twice`
  expect replan_complaint(`"a"`, `"B"`) == `"now.vans[0].charger": isn't one of the chargers`
  expect replan_complaint("12.5", `12.5, "charger": "A"`)
    == `"now.vans[1].charger": already has a van on it`
  expect replan_complaint("00:15", each("23:45", "00:00", "01:30"))
    == `"now.vans[0].name": Elm doesn't return before now.time and leave after it`
  expect replan_complaint(`, {"name": "Ash", "battery_percent": 12.5}`, "")
    == `"now.vans": must list Ash, which returns before now.time and leaves after it`

  changing = small_night.replace("01-08", each("03-27", "10-30"))
  expect complaint(small_night, with_now(changing, both_back.replace("00:15", "01:15")))
    == `"now.time": is skipped or comes twice when the clocks change`
}
