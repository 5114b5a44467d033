// Reads how things stand for a replan. What's left of the night is then planned as a night of its
// own, without the vans that have gone.
part of night

fn part_to_plan(given: Form, take whole_night: Timeline) -> Timeline {
  now = given.now else return whole_night
  whole_night.rest_from(now.time)
    else fail refusal("now.time", "is skipped or comes twice when the clocks change")
}

// A return that the clocks skip just before a replan's time is at that time, and not before it.
fn has_returned(line: Timeline, van: form.Van) -> Bool {
  line.beginning(van.returns) <= line.last_past
}

fn has_left(line: Timeline, van: form.Van) -> Bool { line.ending(van.leaves) <= line.readings[0] }

fn staying_vans(given: Form, line: Timeline) -> List<form.Van> {
  claim result == vans_to_plan(given, line)

  given.vans.filter(van => not has_left(line, van))
}

fn check_parked_vans(given: Form, line: Timeline) {
  check_names("now.vans", given.parked_vans().map(entry => entry.name))
  for position, entry in given.parked_vans() {
    field = "now.vans[{position}].name"
    van = given.vans.first_where(each => is_same_name(each.name, entry.name))
      else fail refusal(field, "isn't one of the vans")
    if not has_returned(line, van) or has_left(line, van) {
      fail refusal(field, "{van.name} doesn't return before now.time and leave after it")
    }
  }
}

fn percent_now(given: Form, van: form.Van) -> Percent {
  entry = given.parked_vans().first_where(each => is_same_name(van.name, each.name))
    else fail refusal(
      "now.vans",
      "must list {van.name}, which returns before now.time and leaves after it",
    )
  entry.battery_percent
}

// For each charger, which of `vans` is on it.
fn read_plugs(given: Form, vans: [form.Van]) -> List<Size?> {
  claim if succeeds { are_given_plugs(given, vans, result) }

  var holders: List<Size?> = List.filled(given.chargers.size, none)
  for position, entry in given.parked_vans() {
    name = entry.charger else continue
    field = "now.vans[{position}].charger"
    charger = given.chargers.find_where(each => is_same_name(each.name, name))
      else fail refusal(field, "isn't one of the chargers")
    if holders[charger] is not none { fail refusal(field, "already has a van on it") }
    van = vans.find_where(each => is_same_name(each.name, entry.name))
      else panic("each parked van has been checked")
    holders[charger] = van
  }

  holders
}
