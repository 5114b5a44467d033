import ./samples { drawn_plugs, plain_depot, plain_van }
import ./schedule { settle }

test "a swap is brought forward, if a van keeps the next one waiting for a cheap hour or a reserve" {
  var depot = plain_depot("aaaa", [plain_van(0, 3, 2), plain_van(0, 4, 2)], max_changes: 1)
  depot.vans[0].reserve_wh = 1_000
  first_watts = each(0, 4_000)
  left_by_search =
    settle(depot, drawn_plugs("0001"), [[first_watts, 0], [4_000, 0], [4_000, 0], [0, 4_000]])
  var draft = Draft(depot, Rota.untouched(depot))
  draft.adopt(depot, left_by_search)
  prices = [9, 1, 1, 1]
  planned = carry_out(depot, prices, put_routes_first(depot, prices, draft))
  expect planned.plugs == drawn_plugs("0011") and planned.drawn == [8_000, 8_000]
}
