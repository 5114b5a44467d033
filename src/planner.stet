// Plans a night in four stages. Only the last one sees the prices.
//
// 1. `cover_routes` gets as many vans ready as it can, as if there were no reserves.
// 2. `favor_priority_vans` plans the priority vans alone, if one is short that might not be. Where
//    that readies more of them, it fits the others in around that plan.
// 3. `add_reserves` charges the reserves, and takes nothing from any route.
// 4. `cut_cost` looks for a cheaper way to give every van as much.
//
// Each stage searches (search.stet) toward an aim (aim.stet), and then mends what the search left
// undone for short vans (repairs.stet). A draft is printed only after `carry_out` has checked it.
import ./aim { Aim }
import ./depot { Depot }
import ./draft { Draft }
import ./priority
import ./repairs { put_routes_first }
import ./schedule { Schedule }
import ./search { full_effort }
import ./soundness { carry_out, is_sound }

// `is_fallback` means that the cheaper plan was set aside, for the one made without prices.
pub data Plan { schedule: Schedule, is_fallback: Bool }

// `prices` has an item for each quarter, in any unit.
pub fn plan(depot: Depot, prices: [Int], max_effort: Int = full_effort) -> Plan {
  require prices.size == depot.quarters.size
  claim is_sound(depot, result.schedule)

  // Looking at prices takes nothing from any route, so it can't be what leaves a van short.
  claim serves_as_well(depot, result.schedule, plan_without_prices(depot, max_effort))

  claim if is_one_price(prices)
      and leaves_a_need(depot, plan_without_prices(depot, max_effort).drawn) {
    result.schedule.drawn == plan_without_prices(depot, max_effort).drawn
  }

  draft = draft_without_prices(depot, max_effort)
  baseline = carry_out(depot, one_price(depot), draft)

  // The routes have had a second search already. If a third were lucky at one price, a tariff could
  // leave a van short by comparison.
  if is_one_price(prices) and leaves_a_need(depot, baseline.drawn) {
    return Plan { schedule: baseline, is_fallback: false }
  }

  choose(depot, cut_cost(depot, prices, draft, baseline, max_effort), baseline)
}

fn draft_without_prices(depot: Depot, max_effort: Int) -> Draft {
  routes_only = depot.without_reserves()
  for_routes = cover_routes(routes_only, max_effort)
  for_priority = favor_priority_vans(routes_only, for_routes, max_effort)
  add_reserves(depot, for_priority, max_effort)
}

spec fn plan_without_prices(depot: Depot, max_effort: Int) -> Schedule {
  carry_out(depot, one_price(depot), draft_without_prices(depot, max_effort))
}

// Stage 1.
fn cover_routes(depot: Depot, max_effort: Int) -> Draft {
  aim = Aim.for_routes(depot, one_price(depot))
  put_routes_first(depot, aim.prices, search.from_scratch(depot, aim, max_effort))
}

// Stage 2. The score ranks priority vans first, so fitting the others in leaves no more of them
// short than when they were alone.
fn favor_priority_vans(depot: Depot, take draft: Draft, max_effort: Int) -> Draft {
  short = priority.short_priority_count(depot, draft.totals())
  part = priority.Part(depot)
  if short == priority.hopeless_count(depot) or part.depot == depot { return draft }

  prices = one_price(depot)
  alone = carry_out(part.depot, prices, cover_routes(part.depot, max_effort))
  if priority.short_priority_count(part.depot, alone.drawn) >= short { return draft }
  around = put_routes_first(depot, prices, part.widen(depot, alone))
  search_and_repair(depot, Aim.for_routes(depot, prices), around, max_effort)
}

// Stage 3.
fn add_reserves(depot: Depot, take draft: Draft, max_effort: Int) -> Draft {
  if depot.vans.all(van => van.reserve_wh == 0) { return draft }
  search_and_repair(depot, Aim.keeping_reserves(depot, one_price(depot), draft), draft, max_effort)
}

// Stage 4. `baseline` is what came of carrying out `draft`, and may give a van more. The search has
// to start from that, or its plan could give less.
fn cut_cost(
  depot: Depot,
  prices: [Int],
  take draft: Draft,
  baseline: Schedule,
  max_effort: Int,
) -> Schedule {
  draft.adopt(depot, baseline)
  aim = Aim.keeping_reserves(depot, prices, draft)
  carry_out(depot, prices, search_and_repair(depot, aim, draft, max_effort))
}

fn search_and_repair(depot: Depot, aim: Aim, take draft: Draft, max_effort: Int) -> Draft {
  put_routes_first(depot, aim.prices, search.improve(depot, aim, draft, max_effort))
}

// Stands in for the tariff until stage 4. It's above 0 so that a search still saves what it can of
// the surplus that a minimum forces a van to buy.
fn one_price(depot: Depot) -> List<Int> { List.filled(depot.quarters.size, 1) }

fn is_one_price(prices: [Int]) -> Bool { prices.all(price => price == prices[0] and price > 0) }

fn leaves_a_need(depot: Depot, drawn: [Int]) -> Bool {
  require drawn.size == depot.vans.size
  claim result == any position, van in depot.vans { drawn[position] < van.route_draw() }

  for position, van in depot.vans {
    if drawn[position] < van.route_draw() { return true }
  }

  false
}

// Only a bug should make the cheaper plan lose charge, but a dear plan is better than none.
fn choose(depot: Depot, take cheaper: Schedule, take baseline: Schedule) -> Plan {
  is_fallback = loses_charge(depot, cheaper, baseline)
  Plan { schedule: if is_fallback { baseline } else { cheaper }, is_fallback }
}

// No van gets less for its route, and none gets less of its reserve unless a short van gets more.
spec fn serves_as_well(depot: Depot, planned: Schedule, baseline: Schedule) -> Bool {
  is_for_a_route = any position, van in depot.vans {
    baseline.drawn[position] < min(planned.drawn[position], van.route_draw())
  }

  every position, van in depot.vans {
    planned.drawn[position] >= depot.worth_keeping(position, baseline.drawn[position])
      or (planned.drawn[position] >= van.route_draw() and is_for_a_route)
  }
}

fn loses_charge(depot: Depot, planned: Schedule, baseline: Schedule) -> Bool {
  require planned.drawn.size == depot.vans.size, baseline.drawn.size == depot.vans.size
  claim result != serves_as_well(depot, planned, baseline)

  may_lose_reserve = depot.helps_a_route(planned.drawn, baseline.drawn)
  for position, van in depot.vans {
    had = depot.worth_keeping(position, baseline.drawn[position])
    floor = if may_lose_reserve { min(had, van.route_draw()) } else { had }
    if planned.drawn[position] < floor { return true }
  }

  false
}

// Whatever the tariff, each van gets as much of its route as it would at one price all night.
pub proof fn no_tariff_costs_a_route(depot: Depot, prices: [Int], flat: [Int], van: Size) {
  require prices.size == depot.quarters.size, flat.size == depot.quarters.size
  require every price in flat { price == flat[0] and price > 0 }
  require van < depot.vans.size, depot.vans[van].reserve_wh >= 0
  claim if plan(depot, prices) returns priced
      and plan(depot, flat) returns plain
      and plan_without_prices(depot, full_effort) returns _ {
    priced.schedule.drawn[van] >= min(plain.schedule.drawn[van], depot.vans[van].route_draw())
  }

  prove is_one_price(flat)
  prove depot.vans[van].goal_draw() >= depot.vans[van].route_draw()
}
