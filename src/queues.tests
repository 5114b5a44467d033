import ./depot { Van }
import ./plugs { Plugs }
import ./samples { drawn_plugs, plain_depot, plain_van }

// Van 0 has the one charger from its return, and its route. Gives each way to fit van 1 in.
fn ways(depot: Depot) -> List<Plugs> {
  rota = Rota.from_bookings(depot, [Booking { van: 0, charger: 0, quarter: 0 }])
    else panic("a driver can")
  var allocation = Allocation.new(depot)
  allocation.replug(0, rota.ratings(depot)[0])
  allocation.charge(0, depot.vans[0].route_draw(), List.filled(depot.quarters.size, 0))
  lineups(depot, rota, allocation, van: 1)
    .filter_map(lineup => Rota.from_bookings(depot, lineup.bookings)?.plugs(depot))
}

test "a turn goes before, after or in the middle of another, with the fewest changes first" {
  depot = plain_depot("aaaa", [plain_van(0, 4, 2), plain_van(0, 4, 1)])
  expect ways(depot) == [drawn_plugs("1000"), drawn_plugs("0011"), drawn_plugs("0100")]
}

test "a turn needs the attendant's time and changes, and power to spare" {
  vans: List<Van> = [plain_van(0, 5, 3), plain_van(1, 3, 2)]
  expect ways(plain_depot("aaaaa", vans)) == [drawn_plugs("01100")]
  expect ways(plain_depot("aaa.a", vans)).is_empty()
  expect ways(plain_depot("aaaaa", vans, max_changes: 1)).is_empty()
  expect ways(plain_depot("aaaaa", vans, spare_watts: 3_999)).is_empty()
}
