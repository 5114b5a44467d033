import ./rota { Rota }
import ./samples { plain_depot, plain_van }

test "what an idle charger's minimum adds is taken off the dearest of the van's other quarters" {
  var depot = plain_depot("...", [plain_van(0, 3, 0)])
  depot.vans[0].route_wh = 2_625
  depot.chargers[0].min_watts = 3_000
  draft = Draft(depot, Rota.untouched(depot))
  expect carry_out(depot, [2, 1, 3], draft).steps.map(step => step.watts[0])
    == [3_500, 4_000, 3_000]
}
