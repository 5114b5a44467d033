// Turns a draft, which nothing is proved of, into a schedule that keeps every rule.
import ./battery { Watts }
import ./depot { Depot }
import ./draft { Draft }
import ./idle
import ./idle_rule { wastes_no_charger }
import ./schedule { Schedule, settle }

pub spec fn is_sound(depot: Depot, planned: Schedule) -> Bool {
  planned.is_safe(depot)
    and planned.adds_up(depot)
    and planned.holds_nothing_back(depot)
    and (not depot.has_minimums() or planned.buys_only_what_is_forced(depot))
    and wastes_no_charger(depot, planned)
    and planned.plugs.hold_parked_vans_once(depot)
    and planned.plugs.move_only_by_hand(depot)
    and planned.plugs.wait_for_returns(depot)
    and planned.plugs.keep_change_limits(depot)
}

// The search only proposes. Nothing that it says reaches the user except through this.
pub fn carry_out(depot: Depot, prices: [Int], draft: Draft) -> Schedule {
  claim is_sound(depot, result)

  var plugs = draft.rota.plugs(depot), settings = draft.allocation.settings()

  // This ends, since each offer gives one route more and no route less. A surplus only has to be
  // turned down again if a route has gained since.
  loop {
    if not plugs.are_workable(depot) { panic("the plan has plug changes that nobody can make") }
    planned = settle(depot, plugs, settings)
    if idle.find_offer(depot, planned) is some(offer) {
      plugs = offer.plugs(depot, planned)
      settings = offer.settings(depot, planned)
    } else if depot.has_minimums() and planned.could_be_turned_down(depot) {
      settings = settings_without_surplus(depot, prices, draft, planned)
    } else {
      return planned
    }
  }
}

fn settings_without_surplus(
  depot: Depot,
  prices: [Int],
  take draft: Draft,
  planned: Schedule,
) -> List<List<Watts>> {
  draft.adopt(depot, planned)
  draft.allocation.turn_down_to_goals(depot, prices)
  draft.allocation.settings()
}
