import random
import ./depot { Van }
import ./plugs { Plugs }
import ./rota { Booking, Rota }
import ./samples {
  add_minimums, blur_return, drawn_plugs, find_back, plain_depot, plain_van, random_depot,
  random_replan,
}
import ./schedule { settle }

// Each van that's plugged in and short draws all that it can.
fn settled(depot: Depot, plugs: Plugs) -> Schedule {
  settle(depot, plugs, List.filled(depot.quarters.size, List.filled(depot.vans.size, Watts(0))))
}

fn offered_plugs(depot: Depot, drawing: Str) -> Plugs? {
  planned = settled(depot, drawn_plugs(drawing))
  find_offer(depot, planned)?.plugs(depot, planned)
}

test "a short van is offered a free charger, and takes just what its route needs" {
  depot = plain_depot("....", [plain_van(1, 4, 2)], spare_watts: 3_000)
  planned = settled(depot, drawn_plugs("...."))
  offer = find_offer(depot, planned) else panic("the charger is free")
  expect offer.plugs(depot, planned) == drawn_plugs(".000")
  expect offer.settings(depot, planned) == [[0], [3_000], [3_000], [2_000]]
}

test "a van that draws nothing makes way, but one that charges doesn't" {
  var depot = plain_depot("....", [plain_van(0, 4, 0), plain_van(1, 3, 1)])
  expect offered_plugs(depot, "0000") == drawn_plugs(".11.")

  depot.vans[0].route_wh = 1
  expect offered_plugs(depot, "0000") is none
}

test "a van that has finished makes way, if the attendant is there and has a change left" {
  vans: List<Van> = [plain_van(0, 4, 1), plain_van(0, 3, 1)]
  (shifts, max_changes, expected) =
    each(("aaaa", 1, "011."), ("a.aa", 1, "001."), ("a..a", 1, "0000"), ("aaaa", 0, "0000"))

  depot = plain_depot(shifts, vans, max_changes: max_changes)
  planned = settle(depot, drawn_plugs("0000"), [[4_000, 0], [0, 0], [0, 0], [0, 0]])
  plugs = find_offer(depot, planned)?.plugs(depot, planned) else planned.plugs
  expect plugs == drawn_plugs(expected)
}

test "a short van borrows an empty charger, until the attendant's last chance to free it" {
  vans: List<Van> = [plain_van(0, 4, 2), plain_van(3, 4, 1)]
  expect offered_plugs(plain_depot("aaa.", vans), "...1") == drawn_plugs("00.1")
  expect offered_plugs(plain_depot("a...", vans), "...1") is none
  expect offered_plugs(plain_depot("aaaa", vans, max_changes: 0), "...1") is none
}

test "a short van moves to a faster charger, if there's power for it" {
  var depot = plain_depot("..", [plain_van(0, 2, 2)], chargers: 2)
  depot.chargers[0].max_watts = 2_000
  expect offered_plugs(depot, "00 ..") == drawn_plugs(".. 00")

  depot.limit_watts = 3_000
  expect offered_plugs(depot, "00 ..") is none
}

test "a short van is offered the charger that comes back into service, and waits on it" {
  var depot = plain_depot("...", [plain_van(0, 3, 1)], chargers: 2)
  depot.chargers[0].outages = [Span { start: 0, end: 3 }]
  depot.chargers[1].outages = [Span { start: 0, end: 2 }]
  expect offered_plugs(depot, "000 ...") == drawn_plugs("... 000")
}

test "a van that's already back is offered a charger only by the attendant" {
  (shifts, expected) = each(("...", "..."), ("a..", "000"), (".a.", ".00"))
  var depot = plain_depot(shifts, [plain_van(0, 3, 1)])
  find_back(edit depot, van: 0, charger: none)
  expect (offered_plugs(depot, "...") else drawn_plugs("...")) == drawn_plugs(expected)
}

test "it takes two changes to move a van that's found on a failed charger" {
  (shifts, max_changes, per_quarter, expected) = each(
    (".a.", 2, 2, "0.. .00"),
    ("a.a", 2, 1, "... ..0"),
    (".a.", 2, 1, "000 ..."),
    ("aaa", 1, 2, "000 ..."),
  )

  var depot = plain_depot(shifts, [plain_van(0, 3, 1)], chargers: 2, max_changes: max_changes)
  depot.attendant.max_changes_per_quarter = per_quarter
  depot.chargers[0].outages = [Span { start: 0, end: 3 }]
  find_back(edit depot, van: 0, charger: 0)
  expect (offered_plugs(depot, "000 ...") else drawn_plugs("000 ...")) == drawn_plugs(expected)
}

test "a van that's found on a charger and needs nothing makes way only if the attendant unplugs it" {
  (shifts, expected) = each(("....", "0000"), ("aa..", "0.11"), ("...a", "0001"))
  var depot = plain_depot(shifts, [plain_van(0, 4, 0), plain_van(2, 4, 1)])
  find_back(edit depot, van: 0, charger: 0)
  expect (offered_plugs(depot, "0000") else drawn_plugs("0000")) == drawn_plugs(expected)
}

test "a priority van is offered a charger first, but only if that makes it ready" {
  (route_kwh, expected) = each((2, "11"), (3, "00"))
  var depot = plain_depot("..", [plain_van(0, 2, 1), plain_van(0, 2, route_kwh)])
  depot.vans[1].has_priority = true
  expect offered_plugs(depot, "..") == drawn_plugs(expected)
}

test "an offer rounds its last quarter up to the minimum, and isn't made if that's out of reach" {
  var depot = plain_depot("....", [plain_van(1, 4, 2)], spare_watts: 3_000)
  depot.chargers[0].min_watts = 2_500
  planned = settled(depot, drawn_plugs("...."))
  expect find_offer(depot, planned)?.settings(depot, planned) == [[0], [3_000], [3_000], [2_500]]

  depot.chargers[0].min_watts = 3_001
  expect offered_plugs(depot, "....") is none
}

test "a van gives up its first charger's power, if that would leave it too full for the offer" {
  var depot = plain_depot(".a", [plain_van(0, 2, 50)], chargers: 2)
  depot.vans[0].battery.start_wh = 49_000
  depot.chargers[0].max_watts = 1_000
  depot.chargers[1].min_watts = 4_000
  find_back(edit depot, van: 0, charger: 0)
  planned = settled(depot, drawn_plugs("00 .."))
  expect find_offer(depot, planned)?.settings(depot, planned) == [[0], [4_000]]
}

fn random_schedule(depot: Depot, edit rng: random.Rng) -> Schedule {
  bookings = List.filled_by(rng.below(7), _ => Booking {
    van: rng.below(4),
    charger: rng.below(3),
    quarter: rng.below(8),
  })

  settled(depot, (Rota.from_bookings(depot, bookings) else Rota.untouched(depot)).plugs(depot))
}

data TakenOffer { offer: Offer, before: Schedule, after: Schedule }

// Takes the offer for a drawn schedule, if it has one. Whatever the night, that has to be workable,
// give its van more and take from no other.
fn take_checked_offer(depot: Depot, edit rng: random.Rng) -> TakenOffer? {
  before = random_schedule(depot, edit rng)
  offer = try find_offer(depot, before)
  after = settle(depot, offer.plugs(depot, before), offer.settings(depot, before))
  expect after.plugs.are_workable(depot)
  expect after.drawn[offer.van] > before.drawn[offer.van]
  for van, drawn in before.drawn { expect after.drawn[van] >= drawn }
  TakenOffer { offer, before, after }
}

test "an offer gives its van more, takes from no other, and adds at most its own change" {
  var rng = random.new(each(0..1_000))
  var depot = random_depot(edit rng, vans: 4, chargers: 3, quarters: 8)
  blur_return(edit depot.vans[0], rng.below(3))
  TakenOffer { offer, before, after } = take_checked_offer(depot, edit rng) else return
  added = after.plugs.swaps(depot).size - before.plugs.swaps(depot).size
  expect added <= if stands_idle(depot, before, offer.van, offer.charger) { 0 } else { 1 }
}

test "in a replan too, an offer is workable, gives its van more and takes from no other" {
  var rng = random.new(each(0..5_000))
  var depot = random_replan(edit rng, vans: 4, chargers: 3, quarters: 8)
  if not depot.vans[0].is_already_back { blur_return(edit depot.vans[0], rng.below(3)) }
  TakenOffer { offer, after, .. } = take_checked_offer(depot, edit rng) else return
  expect after.drawn[offer.van] <= depot.vans[offer.van].route_draw()
}

test "with minimums too, an offer gives its van more and takes from no other" {
  var rng = random.new(each(0..5_000))
  var depot = random_replan(edit rng, vans: 4, chargers: 3, quarters: 8)
  add_minimums(edit rng, edit depot)
  _ = take_checked_offer(depot, edit rng)
}
