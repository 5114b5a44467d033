import ./depot { Span }
import ./samples { drawn_plugs, find_back, plain_depot, plain_van }

test "vans that need charge take turns, as far as the attendant allows" {
  vans: List<Van> = [plain_van(1, 6, 1), plain_van(0, 6, 0), plain_van(0, 6, 2), plain_van(2, 6, 1)]
  depot = plain_depot(".a.aaa", vans)
  expect first_come_first_served(depot).plugs(depot) == drawn_plugs("222033")

  one_change = plain_depot(".a.aaa", vans, max_changes: 1)
  expect first_come_first_served(one_change).plugs(depot) == drawn_plugs("222000")
}

test "a priority van has the first turn, though it returns later" {
  var depot = plain_depot("..a.", [plain_van(0, 4, 1), plain_van(1, 4, 1)])
  depot.vans[1].has_priority = true
  expect first_come_first_served(depot).plugs(depot) == drawn_plugs(".100")
}

test "or else the van that leaves first has it, whichever has priority" {
  var depot = plain_depot("..a.", [plain_van(0, 4, 2), plain_van(1, 3, 1)])
  depot.vans[each(0, 1)].has_priority = true
  expect first_out_first_served(depot).plugs(depot) == drawn_plugs(".100")
}

test "a van that's found on a failed charger waits for one that's found on a working one" {
  var depot = plain_depot("aaaa", List.filled(2, plain_van(0, 4, 2)), chargers: 2)
  depot.chargers[0].outages = [Span { start: 0, end: 4 }]
  find_back(edit depot, van: 0, charger: 0)
  find_back(edit depot, van: 1, charger: 1)
  expect first_come_first_served(depot).plugs(depot) == drawn_plugs("00.. 1100")
}
