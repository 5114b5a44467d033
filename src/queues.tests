import ./depot { Van }
import ./plugs { Plugs }
import ./samples { drawn_plugs, plain_depot, plain_van }

// Gives each way to fit van 1 in, where the others cover their routes on the plugs that are drawn.
fn ways(depot: Depot, drawing: Str) -> List<Plugs> {
  rota = Rota.from_plugs(depot, drawn_plugs(drawing))
  var allocation = Allocation.new(depot)
  for van, ratings in rota.ratings(depot) {
    allocation.replug(van, ratings)
    allocation.charge(van, depot.vans[van].route_draw(), List.filled(depot.quarters.size, 0))
  }

  lineups(depot, rota, allocation, van: 1)
    .filter_map(lineup => Rota.from_bookings(depot, lineup.bookings)?.plugs(depot))
}

test "a turn goes before, after or in the middle of another, with the fewest changes first" {
  depot = plain_depot("aaaa", [plain_van(0, 4, 2), plain_van(0, 4, 1)])
  expect ways(depot, "0000") == [drawn_plugs("1000"), drawn_plugs("0011"), drawn_plugs("0100")]
}

test "a turn needs the attendant's time and changes, and power to spare" {
  vans: List<Van> = [plain_van(0, 5, 3), plain_van(1, 3, 2)]
  expect ways(plain_depot("aaaaa", vans), "00000") == [drawn_plugs("01100")]
  expect ways(plain_depot("aaa.a", vans), "00000").is_empty()
  expect ways(plain_depot("aaaaa", vans, max_changes: 1), "00000").is_empty()
  expect ways(plain_depot("aaaaa", vans, spare_watts: 3_999), "00000").is_empty()
}

test "a van can take the place of one that then goes further back" {
  depot = plain_depot("aaa", [plain_van(0, 3, 1), plain_van(0, 1, 1), plain_van(1, 2, 1)])
  expect ways(depot, "02.") == [drawn_plugs("120")]
}
