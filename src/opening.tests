import ./samples { drawn_plugs, plain_depot, plain_van }

test "vans that need charge take turns, as far as the attendant allows" {
  vans: List<Van> = [plain_van(1, 6, 1), plain_van(0, 6, 0), plain_van(0, 6, 2), plain_van(2, 6, 1)]
  depot = plain_depot(".a.aaa", vans)
  expect first_come_first_served(depot).plugs(depot) == drawn_plugs("222033")

  one_change = plain_depot(".a.aaa", vans, max_changes: 1)
  expect first_come_first_served(one_change).plugs(depot) == drawn_plugs("222000")
}
