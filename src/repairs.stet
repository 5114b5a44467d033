// Mends what a search has left undone, with nothing left to chance. A search that runs out of
// effort can leave power or a charger with a reserve, or with a van that's waiting for a cheap
// hour, where a short van could use it.
import ./aim { Aim }
import ./depot { Depot }
import ./draft { Draft }
import ./queues
import ./rota { Rota }
import ./sharing
import ./soundness { carry_out }

// Offers the short vans the reserves' power and a turn in each charger's queue. If any gains by
// that, the reserves get just what's left. If none does, the draft stays as it was.
pub fn put_routes_first(depot: Depot, prices: [Int], take draft: Draft) -> Draft {
  // This ends, since each turn gives one route more and no route less.
  loop {
    var bare = copy draft
    give_up_reserves(depot, prices, edit bare)
    admit_short_vans(depot, prices, edit bare)
    for_routes = carry_out(depot, prices, bare)
    if not depot.helps_a_route(for_routes.drawn, draft.totals()) { return draft }
    draft.adopt(depot, for_routes)
    sharing.top_up(depot, Aim.keeping_reserves(depot, prices, draft), edit draft)
  }
}

// Takes back every reserve, and gives the routes all that they can use of it on the same plugs.
fn give_up_reserves(depot: Depot, prices: [Int], edit draft: Draft) {
  aim = Aim.keeping_routes(depot, prices, draft)

  // A charger that's running for a reserve can take on part of its van's route, but once it has
  // stopped there may be no path that starts it again.
  if depot.has_minimums() {
    draft.allocation.turn_down_to_routes_without_stopping(depot)
    sharing.top_up(depot, aim, edit draft)
  }

  draft.allocation.turn_down_to_routes(depot)
  sharing.top_up(depot, aim, edit draft)
}

// Makes ready each short van that some charger's queue has room for, with no loss to any route.
// Priority vans go first, and then those that need the least.
fn admit_short_vans(depot: Depot, prices: [Int], edit draft: Draft) {
  vans = List
    .filled_by(depot.vans.size, van => van)
    .sorted_by(van => (not depot.vans[van].has_priority, depot.vans[van].route_draw()))
  for van in vans {
    if depot.vans[van].needs_more(draft.allocation.loads[van].drawn) {
      admit(depot, prices, edit draft, van)
    }
  }

  // A van that has moved may have left power to spare.
  sharing.top_up(depot, Aim.keeping_routes(depot, prices, draft), edit draft)
}

fn admit(depot: Depot, prices: [Int], edit draft: Draft, van: Int) {
  var aim = Aim.keeping_routes(depot, prices, draft)
  aim.floors[van] = aim.targets[van]
  for lineup in queues.lineups(depot, draft.rota, draft.allocation, van) {
    kept = draft.rota.bookings.filter(
      booking => booking.van != van and booking.charger != lineup.charger
    )
    rota = Rota.from_bookings(depot, kept + lineup.bookings) else continue
    var trial = Draft { rota, allocation: draft.allocation }
    moved = trial.reset_moved_vans(depot, [van])
    sharing.charge_in_turn(depot, aim, edit trial, moved)
    if aim.score(depot, trial) is none { continue }
    draft = trial
    return
  }
}
