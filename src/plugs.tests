import ./samples { drawn_plugs, find_back, plain_depot, plain_van }

test "drivers plug in when they return, and unplug when they leave" {
  depot = plain_depot("....", [plain_van(0, 2, 1), plain_van(2, 4, 1)])
  expect drawn_plugs("0011").are_workable(depot)
  expect not drawn_plugs(each(".011", "0.11", "001.", "00.1")).are_workable(depot)
}

test "a swap needs the attendant" {
  depot = plain_depot("..a.", [plain_van(0, 4, 1), plain_van(0, 4, 1)])
  expect drawn_plugs("0011").are_workable(depot)
  expect drawn_plugs("0011").changes(depot, 2) == [Change { charger: 0, unplug: 0, plug_in: 1 }]
  expect not drawn_plugs(each("0111", "0001")).are_workable(depot)
}

test "a returning driver doesn't unplug someone else's van" {
  depot = plain_depot("....", [plain_van(0, 4, 1), plain_van(2, 4, 1)])
  expect not drawn_plugs("0011").are_workable(depot)
  expect drawn_plugs("0011").changes(depot, 2) == [Change { charger: 0, unplug: 0, plug_in: none }]
}

test "the attendant leaves a van alone until it's surely back" {
  var depot = plain_depot("aaaa", [plain_van(0, 4, 1)])
  depot.vans[0].chargeable.start = 2
  expect drawn_plugs(each("0000", "..00", "00..")).are_workable(depot)
  expect not drawn_plugs(each(".000", "0...")).are_workable(depot)
}

test "the attendant's changes are limited for the night and for each quarter" {
  var depot = plain_depot("aaaa", List.filled(4, plain_van(0, 4, 1)), chargers: 2, max_changes: 2)
  expect drawn_plugs("0011 2233").are_workable(depot)
  expect not drawn_plugs("0110 2233").are_workable(depot)

  depot.attendant.max_changes_per_quarter = 1
  expect drawn_plugs("0111 2233").are_workable(depot)
  expect not drawn_plugs("0011 2233").are_workable(depot)
}

test "a van can't be away, unknown or on two chargers, and the plugs cover the night" {
  depot = plain_depot("aaaa", [plain_van(1, 3, 1)], chargers: 2)
  expect drawn_plugs(".0.. ..0.").are_workable(depot)
  wrong = each("000. ....", ".000 ....", ".1.. ....", ".00. ..0.", ".00.", ".00 ...")
  expect not drawn_plugs(wrong).are_workable(depot)
}

test "the swap list has both ends of a move to another charger" {
  depot = plain_depot("aaaa", [plain_van(0, 4, 1), plain_van(0, 3, 1)], chargers: 2)
  expect drawn_plugs("0.1. .000").swaps(depot) == [
    Swap { quarter: 1, change: Change { charger: 0, unplug: 0, plug_in: none } },
    Swap { quarter: 1, change: Change { charger: 1, unplug: none, plug_in: 0 } },
    Swap { quarter: 2, change: Change { charger: 0, unplug: none, plug_in: 1 } },
  ]
}

test "a van that's already back stays as it was found, until the attendant moves it" {
  var depot = plain_depot("..a.", List.filled(2, plain_van(0, 4, 1)), chargers: 2)
  find_back(edit depot, van: 0, charger: 0)
  find_back(edit depot, van: 1, charger: none)
  expect drawn_plugs("0000 ....").swaps(depot).is_empty()
  expect drawn_plugs(each("0000 ....", "0011 ....", "0000 ..11")).are_workable(depot)
  wrong = each(".... ....", ".... 0000", "1111 ....", "0000 1111")
  expect not drawn_plugs(wrong).are_workable(depot)
}

test "a change as a replan starts is listed and counted" {
  var depot = plain_depot("a.", List.filled(2, plain_van(0, 2, 1)), max_changes: 1)
  find_back(edit depot, van: 0, charger: 0)
  find_back(edit depot, van: 1, charger: none)
  expect drawn_plugs("11").changes(depot, 0) == [Change { charger: 0, unplug: 0, plug_in: 1 }]
  expect drawn_plugs("11").are_workable(depot)

  depot.attendant.max_changes = 0
  expect not drawn_plugs("11").are_workable(depot)
}
