// Plans a night: first for the routes, next for the reserves, and only then for the price.
import ./depot { Depot }
import ./idle
import ./schedule { Schedule, settle }
import ./search { Draft, full_effort }

// `prices` has an item for each quarter, in any unit.
pub fn plan(depot: Depot, prices: [Int], max_effort: Int = full_effort) -> Schedule {
  require prices.size == depot.quarters.size
  claim is_sound(depot, result)

  // Looking at prices takes no charge from any van, so it can't be what leaves one short.
  claim every van in 0..depot.vans.size {
    result.drawn[van] >= plan_without_prices(depot, max_effort).drawn[van]
  }

  draft = draft_without_prices(depot, max_effort)
  baseline = carry_out(depot, draft)
  cheaper = cheaper_plan(depot, prices, draft, baseline, max_effort)
  for van in 0..depot.vans.size {
    if cheaper.drawn[van] < baseline.drawn[van] { return baseline }
  }

  cheaper
}

// `baseline` is what came of carrying out `draft`, and may give a van more. The search has to start
// from that, or its plan would be thrown away for giving less.
fn cheaper_plan(
  depot: Depot,
  prices: [Int],
  take draft: Draft,
  baseline: Schedule,
  max_effort: Int,
) -> Schedule {
  draft.adopt(depot, baseline)
  carry_out(depot, search.cut_cost(depot, prices, draft, max_effort))
}

fn draft_without_prices(depot: Depot, max_effort: Int) -> Draft {
  search.fill_reserves(depot, search.cover_routes(depot, max_effort), max_effort)
}

spec fn plan_without_prices(depot: Depot, max_effort: Int) -> Schedule {
  carry_out(depot, draft_without_prices(depot, max_effort))
}

pub spec fn is_sound(depot: Depot, planned: Schedule) -> Bool {
  planned.is_safe(depot)
    and planned.adds_up(depot)
    and planned.holds_nothing_back(depot)
    and idle.wastes_no_charger(depot, planned)
    and planned.plugs.hold_parked_vans_once(depot)
    and planned.plugs.move_only_by_hand(depot)
    and planned.plugs.keep_change_limits(depot)
}

// The search only proposes. Nothing that it says reaches the user except through this.
fn carry_out(depot: Depot, draft: Draft) -> Schedule {
  claim is_sound(depot, result)

  var plugs = draft.rota.plugs(depot), settings = draft.allocation.settings()

  // This ends, since each offer gives one van more and no van less.
  loop {
    if not plugs.are_workable(depot) { panic("the plan has plug changes that nobody can make") }
    planned = settle(depot, plugs, settings)
    offer = idle.find_offer(depot, planned) else return planned
    plugs = offer.plugs(depot, planned)
    settings = offer.settings(depot, planned)
  }
}
