import random
import ./samples {
  blur_return, drawn_plugs, find_back, plain_depot, plain_van, random_depot, random_replan,
}

// Each booking is a van, a charger and a quarter.
fn plugs_for(depot: Depot, wishes: [(Int, Int, Int)]) -> Plugs? {
  bookings = wishes.map(((van, charger, quarter)) => Booking { van, charger, quarter })
  Rota.from_bookings(depot, bookings)?.plugs(depot)
}

test "a van keeps its charger until it's moved or displaced" {
  depot = plain_depot(".aa.", List.filled(2, plain_van(0, 4, 1)), chargers: 2)
  expect plugs_for(depot, [(1, 0, 2), (0, 0, on_return)]) == drawn_plugs("0011 ....")
  expect plugs_for(depot, [(0, 0, on_return), (0, 1, 1)]) == drawn_plugs("0... .000")
  expect plugs_for(depot, [(0, 0, on_return), (1, 0, 3)]) == drawn_plugs("0000 ....")
}

test "the attendant frees chargers, one at a time, for vans that return after the shift" {
  vans = List.filled(2, plain_van(0, 6, 1)) + List.filled(2, plain_van(4, 6, 1))
  var depot = plain_depot("aaa...", vans, chargers: 2)
  depot.attendant.max_changes_per_quarter = 1
  wishes = List.filled_by(4, van => (van, van % 2, on_return))
  expect plugs_for(depot, wishes) == drawn_plugs("00..22 1...33")

  depot.attendant.max_changes = 1
  expect plugs_for(depot, wishes) is none
}

test "a returning driver gets a charger that a replan finds taken only if the attendant frees it" {
  (shifts, expected) = each(("a...", "..11"), (".a..", "0.11"), ("...a", "0000"))
  var depot = plain_depot(shifts, [plain_van(0, 4, 1), plain_van(2, 4, 1)])
  find_back(edit depot, van: 0, charger: 0)
  expect plugs_for(depot, [(1, 0, on_return)]) == drawn_plugs(expected)
}

test "a van that's found on a charger is moved in two steps, if there's no time for both at once" {
  var depot = plain_depot(".aa.", [plain_van(0, 4, 1)], chargers: 2)
  depot.attendant.max_changes_per_quarter = 1
  find_back(edit depot, van: 0, charger: 0)
  expect plugs_for(depot, [(0, 1, 2)]) == drawn_plugs("0... ..00")
  expect plugs_for(depot, [(0, 1, 1)]) is none
}

test "any rota is workable, and counts the attendant's changes rightly" (seed: u32) {
  var rng = random.new(seed)
  var depot = random_depot(edit rng, vans: 4, chargers: 2, quarters: 8)
  blur_return(edit depot.vans[0], rng.below(3))
  check_random_rota(depot, edit rng)
}

test "so is any rota for a replan" {
  var rng = random.new(each(0..3_000))
  var depot = random_replan(edit rng, vans: 4, chargers: 2, quarters: 8)
  if not depot.vans[0].is_already_back { blur_return(edit depot.vans[0], rng.below(3)) }
  check_random_rota(depot, edit rng)
}

fn check_random_rota(depot: Depot, edit rng: random.Rng) {
  bookings = List.filled_by(rng.below(9), _ => Booking {
    van: rng.below(4),
    charger: rng.below(2),
    quarter: rng.below(8),
  })

  rota = Rota.from_bookings(depot, bookings) else return
  plugs = rota.plugs(depot)
  expect plugs.are_workable(depot)
  expect rota.change_count()
    == List.filled_by(8, quarter => plugs.changes(depot, quarter).size).sum()

  rebuilt = Rota.from_plugs(depot, plugs)
  expect rebuilt.plugs(depot) == plugs and rebuilt.change_count() == rota.change_count()
}
