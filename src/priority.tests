import ./samples { drawn_plugs, find_back, plain_depot, plain_van }
import ./schedule { settle }

test "the part keeps the priority vans and those found on chargers, and its plan fits the whole" {
  var depot = plain_depot(".a", List.filled(3, plain_van(0, 2, 1)))
  find_back(edit depot, van: 1, charger: 0)
  depot.vans[2].has_priority = true
  part = Part(depot)
  expect part.depot.vans.map(van => van.route_wh) == [0, 1_000]
  expect part.depot.chargers[0].first_van == 0

  draft = part.widen(depot, settle(part.depot, drawn_plugs("01"), [[0, 0], [0, 4_000]]))
  expect draft.rota.plugs(depot) == drawn_plugs("12") and draft.totals() == [0, 0, 4_000]
}

test "a priority van is hopeless only if its whole stay on the best charger is too little" {
  var depot =
    plain_depot("..", [plain_van(0, 2, 2), plain_van(1, 2, 2), plain_van(0, 2, 3)], chargers: 2)
  depot.chargers[0].max_watts = 1_000
  for edit van in depot.vans[..2] { van.has_priority = true }
  expect hopeless_count(depot) == 1
}
