import ./depot { Span, Van }
import ./samples { drawn_plugs, plain_depot, plain_van }

fn settings(schedule: Schedule) -> List<List<Watts>> { schedule.steps.map(step => step.watts) }

test "a sound proposal is followed" {
  depot = plain_depot("...", [plain_van(0, 3, 1)])
  schedule = settle(depot, drawn_plugs("000"), [[0], [3_000], [1_000]])
  expect settings(schedule) == [[0], [3_000], [1_000]]
  expect schedule.drawn == [4_000]
}

test "a proposal is held to the site's limit and to the chargers'" {
  depot = plain_depot(".", List.filled(2, plain_van(0, 1, 0)), chargers: 2, spare_watts: 5_001)
  expect settings(settle(depot, drawn_plugs("0 1"), [[9_000, 9_000]])) == [[4_000, 1_001]]
}

test "a van that would be short gets the spare power, but not another van's" {
  vans: List<Van> = [plain_van(0, 2, 9), plain_van(0, 2, 1)]
  depot = plain_depot("..", vans, chargers: 2, spare_watts: 5_000)
  expect settings(settle(depot, drawn_plugs("00 11"), [[0, 0], [0, 4_000]]))
    == [[4_000, 0], [1_000, 4_000]]
}

test "a van draws nothing while unplugged, or in a quarter that it's partly away for" {
  var van = plain_van(0, 3, 9)
  van.chargeable = Span { start: 1, end: 3 }
  schedule = settle(plain_depot("..a", [van]), drawn_plugs("00."), [[4_000], [4_000], [4_000]])
  expect settings(schedule) == [[0], [4_000], [0]]
}

test "a charger that's out of service gives nothing, even to a van that will be short" {
  var depot = plain_depot("...", [plain_van(0, 3, 9)])
  depot.chargers[0].outages = [Span { start: 1, end: 2 }]
  schedule = settle(depot, drawn_plugs("000"), [[4_000], [4_000], [4_000]])
  expect settings(schedule) == [[4_000], [0], [4_000]]
}

test "a charger gives nothing if the proposal or the site leaves it less than its minimum" {
  var depot = plain_depot("..", List.filled(2, plain_van(0, 2, 0)), chargers: 2, spare_watts: 5_000)
  for edit charger in depot.chargers { charger.min_watts = 2_000 }
  expect settings(settle(depot, drawn_plugs("00 11"), [[1_999, 2_000], [3_001, 2_000]]))
    == [[0, 2_000], [3_001, 0]]
}

test "a van that would be short gets no spare power that's below its charger's minimum" {
  vans: List<Van> = [plain_van(0, 2, 9), plain_van(0, 2, 1)]
  var depot = plain_depot("..", vans, chargers: 2, spare_watts: 4_000)
  depot.chargers[0].min_watts = 2_000
  expect settings(settle(depot, drawn_plugs("00 11"), [[0, 2_001], [0, 2_000]]))
    == [[0, 2_001], [2_000, 2_000]]
}

test "a short van isn't given spare power that would leave it too full for a later quarter" {
  var depot = plain_depot("..", [plain_van(0, 2, 50)])
  depot.vans[0].battery.start_wh = 48_500
  depot.chargers[0].min_watts = 2_900
  expect settings(settle(depot, drawn_plugs("00"), [[2_900], [2_900]])) == [[2_900], [3_100]]
  expect settings(settle(depot, drawn_plugs("00"), [[4_000], [2_900]])) == [[4_000], [0]]
}

test "a short van that's too full for one charger gets the spare power on the next" {
  var depot = plain_depot("aa", [plain_van(0, 2, 50)], chargers: 2)
  depot.vans[0].battery.start_wh = 48_500
  depot.chargers[0].min_watts = 2_900
  expect settings(settle(depot, drawn_plugs("0. .0"), [[4_000], [0]])) == [[4_000], [2_000]]
}
