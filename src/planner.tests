import graph
import random
import ./allocation { Allocation }
import ./battery { Battery, Watts }
import ./depot { Span, Van }
import ./idle
import ./plugs { Plugs }
import ./rota { Rota }
import ./samples {
  add_minimums, add_some_power, add_some_reserves, drawn_plugs, find_back, ordinary_depot,
  plain_depot, plain_van, random_depot, random_replan, solvable_depot,
}
import ./schedule { settle }

// No night in these tests should need the fallback.
fn priced_plan(depot: Depot, prices: [Int], max_effort: Int = full_effort) -> Schedule {
  chosen = plan(depot, prices, max_effort)
  expect not chosen.is_fallback
  chosen.schedule
}

fn site_draws(planned: Schedule) -> List<Int> { planned.steps.map(step => step.watts.sum()) }

// Nights that are made by hand.

test "a van takes the cheapest quarters, and dear ones only as its route needs" {
  prices = [900, 1, 5, -2]
  expect site_draws(priced_plan(plain_depot("....", [plain_van(0, 4, 2)]), prices))
    == [0, 4_000, 0, 4_000]
  expect site_draws(priced_plan(plain_depot("....", [plain_van(0, 4, 4)]), prices))
    == List.filled(4, 4_000)
}

test "a van whose route is beyond its battery is filled, and still in the cheap quarters" {
  var van = plain_van(0, 3, 60)
  van.battery.start_wh = 49_000
  expect site_draws(priced_plan(plain_depot("...", [van]), [900, 1, 900])) == [0, 4_000, 0]
}

test "a van charges at the dear rate if waiting would keep another off the charger" {
  depot = plain_depot("..a.", [plain_van(0, 4, 2), plain_van(1, 4, 2)])
  planned = priced_plan(depot, [900, 900, 1, 1])
  expect planned.plugs == drawn_plugs("0011")
  expect planned.drawn == [8_000, 8_000]
}

test "a van is plugged in again after making way for a brief visitor" {
  depot = plain_depot("aaaaaa", [plain_van(0, 6, 4), plain_van(2, 4, 2)])
  expect priced_plan(depot, List.filled(6, 1)).plugs == drawn_plugs("001100")
}

test "with too little power, one van goes short and not all three" {
  depot = plain_depot("....", List.filled(3, plain_van(0, 4, 2)), chargers: 3, spare_watts: 5_000)
  expect priced_plan(depot, [1, 2, 3, 4]).drawn.sorted() == [4_000, 8_000, 8_000]
}

test "reserves are bought at any price, but only after every route" {
  var vans = List.filled(3, plain_van(0, 4, 1))
  for edit van in vans { van.reserve_wh = 1_000 }
  expect priced_plan(plain_depot("....", vans, chargers: 3), [1, 900, 900, 900]).drawn
    == [8_000, 8_000, 8_000]

  vans[2].route_wh = 4_000
  tight = plain_depot("....", vans, chargers: 3, spare_watts: 6_000)
  expect priced_plan(tight, [1, 900, 900, 900]).drawn == [4_000, 4_000, 16_000]
}

test "a depot with no vans, chargers or power gets an empty plan" {
  vans = List.filled(1, plain_van(0, 2, 1))
  depot = each(
    plain_depot("aa", []),
    plain_depot("aa", vans, chargers: 0),
    plain_depot("aa", vans, spare_watts: 0),
  )
  expect site_draws(priced_plan(depot, [1, 1])) == [0, 0]
}

test "a cheaper plan that takes charge from a van gives way to the plan without prices" {
  depot = plain_depot("..", [plain_van(0, 2, 1)])
  baseline = settle(depot, drawn_plugs("00"), [[4_000], [0]])
  later = settle(depot, drawn_plugs("00"), [[0], [4_000]])
  unplugged = settle(depot, drawn_plugs(".."), [[0], [0]])
  expect choose(depot, later, baseline) == Plan { schedule: later, is_fallback: false }
  expect choose(depot, unplugged, baseline) == Plan { schedule: baseline, is_fallback: true }
}

test "a negative price doesn't draw a van to the charger that forces it to buy more" {
  var depot = plain_depot("..", [plain_van(0, 2, 0)], chargers: 2)
  depot.vans[0].route_wh = 250
  depot.chargers[each(0, 1)].min_watts = 4_000
  expect site_draws(priced_plan(depot, [5, each(-1, 0, 1)])) == [0, 1_000]
}

test "two vans share quarters, though either would leave the other less than its minimum" {
  var depot =
    plain_depot("....", List.filled(2, plain_van(0, 4, 3)), chargers: 2, spare_watts: 6_000)
  for edit charger in depot.chargers { charger.min_watts = 2_500 }
  expect priced_plan(depot, [1, 2, 3, 4]).drawn == [12_000, 12_000]
}

test "a van passes over weak quarters, if their minimums would make it buy too much" {
  var depot = plain_depot("....", [plain_van(0, 4, 1)], spare_watts: 4_000)
  depot.chargers[0].min_watts = 2_500
  for edit quarter in depot.quarters[..2] { quarter.building_watts = 2_000 }
  expect site_draws(priced_plan(depot, [1, 1, 1, 1])) == [0, 0, 4_000, 0]
}

// Drawn nights, with the full search. Each slow model comes just before its first use.

table PriceRange  | lowest: Int | highest: Int {
  wide            | 0           | 89_999
  narrow          | 0           | 49_999
  seldom_negative | -1_000      | 90_000
  often_negative  | -9_000      | 90_000
}

fn random_prices(edit rng: random.Rng, depot: Depot, range: PriceRange = :wide) -> List<Int> {
  List.filled_by(depot.quarters.size, _ => rng.between(range.lowest, range.highest))
}

test "with a charger and power for each van, each gets all that it could use, whatever the prices" {
  set_time_limit(120s)
  var rng = random.new(each(0..40))
  var depot = random_depot(edit rng, vans: 4, chargers: 4, quarters: 8)
  depot.limit_watts = 100_000
  for edit charger in depot.chargers { charger.max_watts = 4_000 }

  planned = priced_plan(depot, random_prices(edit rng, depot, :seldom_negative))
  for position, van in depot.vans {
    var most = 0
    for _ in van.chargeable.start..van.chargeable.end {
      most += min(4_000, van.battery.curve().intake(most))
    }

    expect van.battery.charge_after(planned.drawn[position])
      == van.route_wh.clamp(van.battery.start_wh, van.battery.charge_after(most))
  }
}

// The vans that are short, and by how much in all. Each field outranks those that follow it.
data Shortage { priority_vans: Int = 0, other_vans: Int = 0, missing_wh: Int = 0 }

Shortage is Ordered

fn shortage(depot: Depot, drawn: [Int]) -> Shortage {
  var total = Shortage {}
  for position, van in depot.vans {
    gap = van.route_wh - van.battery.charge_after(drawn[position])
    if gap <= 0 { continue }
    if van.has_priority { total.priority_vans += 1 } else { total.other_vans += 1 }
    total.missing_wh += gap
  }

  total
}

// For a test that doesn't ask for the least energy short.
fn Shortage.counts(self) -> (Int, Int) { (@priority_vans, @other_vans) }

test "on a tight night that's known to be solvable, every van is ready" {
  set_time_limit(120s)
  var rng = random.new(each(0..3))
  depot = solvable_depot(edit rng, charger_count: 3, percent: 95)
  planned = priced_plan(depot, random_prices(edit rng, depot, :narrow))
  expect shortage(depot, planned.drawn) == Shortage {}
}

test "on a tight night with minimums that's known to be solvable, every van is ready" {
  set_time_limit(120s)
  var rng = random.new(each(0..50))
  var depot = plain_depot(
    ".".repeat(10),
    List.filled(3, plain_van(0, 10, 0)),
    chargers: 3,
    spare_watts: 9_000,
  )
  add_minimums(edit rng, edit depot)

  // The routes need 97% of a hidden plan, which gives the vans their minimums and then the rest.
  var hidden = [0, 0, 0]
  for edit quarter in depot.quarters {
    var spare = rng.between(3_000, 9_000), running = List<Int>(), vans: List<Int> = [0, 1, 2]
    quarter.building_watts = depot.limit_watts - spare
    rng.shuffle(edit vans)
    for van in vans {
      if depot.chargers[van].min_watts > spare { continue }
      spare -= depot.chargers[van].min_watts
      running.push(van)
    }

    for van in running {
      extra = min(spare, 4_000 - depot.chargers[van].min_watts)
      spare -= extra
      hidden[van] += depot.chargers[van].min_watts + extra
    }
  }

  for van, drawn in hidden {
    find_back(edit depot, van, charger: van)
    depot.vans[van].route_wh = drawn * 97 / 400
  }

  planned = priced_plan(depot, random_prices(edit rng, depot, :narrow))
  expect shortage(depot, planned.drawn) == Shortage {}
}

fn can_charge(depot: Depot, van: Int, charger: Int, quarter: Int) -> Bool {
  depot.vans[van].chargeable.has(quarter)
    and depot.chargers[charger].outages.all(
      outage => quarter < outage.start or quarter >= outage.end
    )
}

// Tries every way to share one charger among three vans for six quarters, always at full power.
fn least_shortage(depot: Depot) -> Shortage {
  var least = shortage(depot, [0, 0, 0])
  for code in 0..4.pow(6) {
    plugs = Plugs { vans: List.filled_by(6, quarter => [Size.of(code / 4.pow(quarter) % 4 - 1)]) }
    if not plugs.are_workable(depot) { continue }
    var drawn = [0, 0, 0]
    for quarter, holders in plugs.vans {
      van = holders[0] else continue
      if not can_charge(depot, van, 0, quarter) { continue }
      supply =
        min(depot.chargers[0].max_watts, depot.limit_watts - depot.quarters[quarter].building_watts)
      drawn[van] += min(supply, depot.vans[van].battery.curve().intake(drawn[van]))
    }

    least = min(least, shortage(depot, drawn))
  }

  least
}

test "on small nights, no other plan leaves less of a shortage, whatever the prices" {
  set_time_limit(120s)
  var rng = random.new(each(0..400))
  depot = random_depot(edit rng, vans: 3, chargers: 1, quarters: 6)
  planned = priced_plan(depot, random_prices(edit rng, depot, :seldom_negative))
  expect shortage(depot, planned.drawn) == least_shortage(depot)
}

test "on small replans, no other plan leaves less of a shortage, with priority vans first" {
  set_time_limit(120s)
  var rng = random.new(each(0..200))
  depot = random_replan(edit rng, vans: 3, chargers: 1, quarters: 6)
  planned = priced_plan(depot, random_prices(edit rng, depot, :seldom_negative))
  expect shortage(depot, planned.drawn) == least_shortage(depot)
}

// Tries every way to go on from the plugs so far on two chargers, always at full power.
fn fewest_by_plugs(depot: Depot, edit plugs: Plugs, drawn: [Int], changes: Int) -> (Int, Int) {
  var least = shortage(depot, drawn).counts()
  quarter = plugs.vans.size
  if quarter == depot.quarters.size { return least }
  var choices: List<Size?> = [none]
  for position, van in depot.vans {
    if van.parked.has(quarter) { choices.push(position) }
  }

  most = min(depot.attendant.max_changes - changes, depot.attendant.max_changes_per_quarter)
  for first in choices {
    for second in choices {
      if first is not none and first == second { continue }
      plugs.vans.push([first, second])
      count = plugs.changes(depot, quarter).size
      if count == 0 or (depot.quarters[quarter].is_attended and count <= most) {
        after = at_full_power(depot, plugs.vans[quarter], quarter, drawn)
        least = min(least, fewest_by_plugs(depot, edit plugs, after, changes + count))
      }

      plugs.vans.truncate(quarter)
    }
  }

  least
}

fn at_full_power(depot: Depot, holders: [Size?], quarter: Int, take drawn: List<Int>) -> List<Int> {
  for position, charger in depot.chargers {
    van = holders[position] else continue
    if not can_charge(depot, van, position, quarter) { continue }
    drawn[van] += min(charger.max_watts, depot.vans[van].battery.curve().intake(drawn[van]))
  }

  drawn
}

// With two chargers, the search misses the least energy short on about one night in 200.
test "on small replans with two chargers, no other plan leaves fewer vans short" {
  set_time_limit(120s)
  var rng = random.new(each(0..300))
  var depot = random_replan(edit rng, vans: 3, chargers: 2, quarters: 6)
  depot.limit_watts = 100_000
  planned = priced_plan(depot, random_prices(edit rng, depot, :seldom_negative))
  var plugs = Plugs { vans: [] }
  expect shortage(depot, planned.drawn).counts() == fewest_by_plugs(depot, edit plugs, [0, 0, 0], 0)
}

// The fewest priority vans, and then others, that any settings for these plugs could leave short.
fn fewest_by_settings(depot: Depot, plugs: Plugs) -> (Int, Int) {
  var fewest = (depot.vans.size, 0)
  for given_up in 0..2.pow(depot.vans.size) {
    var rest = copy depot
    for position, edit van in rest.vans {
      if given_up / 2.pow(position) % 2 == 1 { van.route_wh = 0 }
    }

    drawn = rest.vans.map(van => van.route_draw())
    if most_for_routes(rest, plugs) < drawn.sum() { continue }
    fewest = min(fewest, shortage(depot, drawn).counts())
  }

  fewest
}

// The most that any settings for these plugs could give the routes, by the library's flow.
fn most_for_routes(depot: Depot, plugs: Plugs) -> Int {
  var edges = List<(Int, Int, Int)>()
  first_van = 2 + depot.quarters.size
  for position, van in depot.vans { edges.push((0, first_van + position, van.route_draw())) }
  for quarter, holders in plugs.vans {
    edges.push((2 + quarter, 1, depot.headroom(quarter)))
    for charger, holder in holders {
      van = holder else continue
      if not can_charge(depot, van, charger, quarter) { continue }
      most = min(depot.chargers[charger].max_watts, depot.vans[van].battery.max_watts)
      edges.push((first_van + van, 2 + quarter, most))
    }
  }

  most_flow(depot, edges)
}

// Each edge has its two ends and its capacity. The source is 0 and the sink is 1, and then come the
// quarters and the vans.
fn most_flow(depot: Depot, edges: [(Int, Int, Int)]) -> Int {
  ends = edges.map(edge => (edge.0, edge.1))
  network = graph.Network.from_edges(2 + depot.quarters.size + depot.vans.size, ends)
    else panic("the nodes exist")
  network.max_flow(0, 1, edges.map(edge => u32(edge.2))).total
}

test "when power is short, no other settings leave fewer priority vans short, or then fewer others" {
  set_time_limit(120s)
  var rng = random.new(each(0..60))
  var depot = random_replan(edit rng, vans: 6, chargers: 5, quarters: 8)
  for edit van in depot.vans {
    van.battery.slows_at_wh = van.battery.capacity_wh
    van.reserve_wh = 500
  }

  planned = priced_plan(depot, random_prices(edit rng, depot, :seldom_negative))
  expect shortage(depot, planned.drawn).counts() == fewest_by_settings(depot, planned.plugs)
}

// For a battery that doesn't slow down.
fn could_draw_more(depot: Depot, planned: Schedule, van: Size, quarter: Int) -> Bool {
  charger = planned.plugs.vans[quarter].find(van) else return false
  most = min(depot.chargers[charger].max_watts, depot.vans[van].battery.max_watts)
  depot.vans[van].chargeable.has(quarter) and planned.steps[quarter].watts[van] < most
}

test "no van is short of power that went to a reserve, or to a van that could charge at another time" {
  set_time_limit(120s)
  var rng = random.new(each(0..100))
  var depot = random_depot(edit rng, vans: 4, chargers: 3, quarters: 8)
  for edit van in depot.vans {
    van.battery.slows_at_wh = van.battery.capacity_wh
    van.reserve_wh = 500
  }

  planned = priced_plan(depot, random_prices(edit rng, depot))
  draws = site_draws(planned)
  for short, van in depot.vans {
    if not van.needs_more(planned.drawn[short]) { continue }
    for quarter, step in planned.steps {
      if not could_draw_more(depot, planned, short, quarter) { continue }
      for rival, watts in step.watts {
        if rival == short or watts == 0 { continue }
        expect planned.drawn[rival] <= depot.vans[rival].route_draw()
        for other, draw in draws {
          expect draw == depot.headroom(other) or not could_draw_more(depot, planned, rival, other)
        }
      }
    }
  }
}

fn cost_of(planned: Schedule, prices: [Int]) -> Int {
  List.filled_by(prices.size, quarter => planned.steps[quarter].watts.sum() * prices[quarter]).sum()
}

// A dear evening, a cheap night and a dearer morning.
const tariff = [
  38_000, 38_000, 38_000, 24_000, 24_000, 24_000, 9_000, 9_000, 9_000, 9_000, 22_000, 22_000,
]

// Returning the plan without prices would keep every claim, so only a test can notice it.
test "on an ordinary night, with batteries that slow down, the cheaper plan is the one that's used" {
  set_time_limit(120s)
  var rng = random.new(each(0..30))
  depot = ordinary_depot(edit rng)
  draft = draft_without_prices(depot, full_effort)
  baseline = carry_out(depot, one_price(depot), draft)
  planned = priced_plan(depot, tariff)
  expect planned == cut_cost(depot, tariff, draft, baseline, full_effort)
  expect cost_of(planned, tariff) < cost_of(baseline, tariff)
}

test "a search that charges nobody is put right, and the cheaper plan loses none of that" {
  set_time_limit(120s)
  var rng = random.new(each(0..30))
  var depot = ordinary_depot(edit rng)
  depot.attendant.max_changes = rng.below(3)
  draft = Draft { rota: Rota.untouched(depot), allocation: Allocation.new(depot) }
  baseline = carry_out(depot, one_price(depot), draft)

  // Drivers take the three chargers, and the fourth van needs the attendant.
  charged = if baseline.plugs.swaps(depot).is_empty() { 3 } else { 4 }
  expect baseline.drawn.count(drawn => drawn > 0) == charged

  cheaper = cut_cost(depot, tariff, draft, baseline, full_effort)
  for van, drawn in baseline.drawn { expect cheaper.drawn[van] >= drawn }
}

// Tries every setting in every quarter for one van. Gives the least cost of each total.
fn costs_by_total(depot: Depot, prices: [Int]) -> Map<Int, Int> {
  charger = depot.chargers[0]
  var costs = Map.of_pairs([(0, 0)])
  for quarter, price in prices {
    var next = copy costs
    for drawn, cost in costs {
      supply = min(charger.max_watts, depot.limit_watts - depot.quarters[quarter].building_watts)
      for watts in charger.min_watts..=min(supply, depot.vans[0].battery.curve().intake(drawn)) {
        edit least = next.get_or_insert(drawn + watts, Int.max_value())
        least = min(least, cost + watts * price)
      }
    }

    costs = next
  }

  costs
}

test "one van on a charger with a minimum gets as much as any settings could give it" {
  set_time_limit(120s)
  var rng = random.new(each(0..500))
  var depot = plain_depot("......", [plain_van(0, 6, 0)], spare_watts: 60)
  for edit quarter in depot.quarters { quarter.building_watts += rng.below(40) }
  depot.chargers[0].max_watts = 50
  depot.chargers[0].min_watts = rng.between(1, 5) * 10
  depot.vans[0].route_wh = rng.between(20, 60)
  is_slowing = rng.chance(0.5)
  depot.vans[0].battery = Battery {
    capacity_wh: 60,
    start_wh: rng.below(40),
    slows_at_wh: if is_slowing { 40 } else { 60 },
    max_watts: rng.between(40, 60),
    watts_when_full: 5,
    efficiency_percent: 90,
  }

  prices = List.filled_by(6, _ => rng.between(1, 4))
  planned = priced_plan(depot, prices)
  costs = costs_by_total(depot, prices)
  needed = min(depot.vans[0].route_draw(), costs.keys().max() else 0)
  expect planned.drawn[0] >= needed

  // If the battery doesn't slow down, no other settings are cheaper either.
  for drawn, cost in costs {
    if drawn >= needed and not is_slowing { expect cost_of(planned, prices) <= cost }
  }
}

// Drawn nights whose search is cut short, as a large depot's is.

fn little_effort(edit rng: random.Rng) -> Int { rng.below(40_000) }

fn hurried_plan(edit rng: random.Rng, depot: Depot, range: PriceRange = :wide) -> Schedule {
  prices = random_prices(edit rng, depot, range)
  priced_plan(depot, prices, little_effort(edit rng))
}

test "however soon the search stops, all are ready if each charger can serve a pair in turn" {
  set_time_limit(120s)
  var rng = random.new(each(0..100)), vans = List<Van>()
  pairs = rng.between(2, 12)
  for _ in 0..pairs {
    swap_at = rng.between(5, 8)
    vans.push(plain_van(rng.below(3), swap_at + rng.below(2), swap_at - 2))
    vans.push(plain_van(rng.below(3), 16, 16 - swap_at))
  }

  for edit van in vans {
    van.has_priority = rng.chance(0.2)
    van.reserve_wh = rng.below(2) * 1_000
  }

  rng.shuffle(edit vans)
  depot = plain_depot("...aaaaaa.......", vans, chargers: pairs, max_changes: pairs)
  planned = hurried_plan(edit rng, depot)
  expect shortage(depot, planned.drawn) == Shortage {}
}

// Each seed is tried both ways.
fn night_or_replan(edit rng: random.Rng, vans: Size, chargers: Size) -> Depot {
  if each(false, true) {
    random_replan(edit rng, vans, chargers, quarters: 10)
  } else {
    random_depot(edit rng, vans, chargers, quarters: 10)
  }
}

// Eight vans that all want a reserve, on a site that's often short of power.
fn hurried_night(
  seed: Int,
  may_slow: Bool = false,
  has_minimums: Bool = false,
) -> (Depot, Schedule) {
  var rng = random.new(seed)
  var depot = night_or_replan(edit rng, vans: 8, chargers: rng.between(2, 8))
  add_some_power(edit rng, edit depot)
  for edit van in depot.vans {
    if not may_slow { van.battery.slows_at_wh = van.battery.capacity_wh }
    van.reserve_wh = 1_000
  }

  if has_minimums { add_minimums(edit rng, edit depot) }
  (depot, hurried_plan(edit rng, depot))
}

test "however soon the search stops, no van gets more than its route and reserve" {
  set_time_limit(120s)
  (depot, planned) = hurried_night(each(0..400))
  for position, van in depot.vans { expect planned.drawn[position] <= van.goal_draw() }
}

test "however soon the search stops, no reserve keeps a short van off a charger" {
  set_time_limit(120s)
  (depot, planned) = hurried_night(each(0..400))
  without_reserves = planned.steps.map(step => List.filled_by(8, van => {
    Watts((depot.vans[van].route_draw() - step.drawn[van]).clamp(0, step.watts[van]))
  }))

  expect idle.find_offer(depot, settle(depot, planned.plugs, without_reserves)) is none
}

test "however soon the search stops, no price or reserve costs the routes any power" {
  set_time_limit(120s)
  (depot, planned) = hurried_night(each(0..400))
  given = List.filled_by(8, van => min(planned.drawn[van], depot.vans[van].route_draw()))
  expect given.sum() == most_for_routes(depot, planned.plugs)
}

// The most that the routes could get if each charger that runs kept running, and no other started.
fn most_above_minimums(depot: Depot, planned: Schedule) -> Int {
  var edges = List<(Int, Int, Int)>(), lacking = depot.vans.map(van => van.route_draw())
  first_van = 2 + depot.quarters.size
  for quarter, holders in planned.plugs.vans {
    var spare = depot.headroom(quarter)
    for position, charger in depot.chargers {
      van = holders[position] else continue
      if planned.steps[quarter].watts[van] == 0 { continue }
      most = min(charger.max_watts, depot.vans[van].battery.max_watts)
      edges.push((first_van + van, 2 + quarter, most - charger.min_watts))
      spare -= charger.min_watts
      lacking[van] = max(lacking[van] - charger.min_watts, 0)
    }

    edges.push((2 + quarter, 1, spare))
  }

  for van, watts in lacking { edges.push((0, first_van + van, watts)) }
  depot.vans.sum(van => van.route_draw()) - lacking.sum() + most_flow(depot, edges)
}

test "with minimums, no price or reserve costs the routes power that the running chargers could give" {
  set_time_limit(120s)
  (depot, planned) = hurried_night(each(0..400), has_minimums: true)
  given = List.filled_by(8, van => min(planned.drawn[van], depot.vans[van].route_draw()))
  expect given.sum() == most_above_minimums(depot, planned)
}

// What a van could draw on its plugs, from the power that the others leave and `extra` in
// `changed`.
fn most_alone(depot: Depot, planned: Schedule, van: Size, changed: Int, extra: Int) -> Int {
  var drawn = 0
  for quarter, step in planned.steps {
    charger = planned.plugs.vans[quarter].find(van) else continue
    if not can_charge(depot, van, charger, quarter) { continue }
    left = depot.headroom(quarter) - step.watts.sum() + step.watts[van]
    supply =
      min(depot.chargers[charger].max_watts, if quarter == changed { left + extra } else { left })
    drawn += min(supply, depot.vans[van].battery.curve().intake(drawn))
  }

  drawn
}

test "however soon the search stops, a slowing battery keeps no quarter that it could do without" {
  set_time_limit(120s)
  (depot, planned) = hurried_night(each(0..400), may_slow: true)
  for short, van in depot.vans {
    if not van.needs_more(planned.drawn[short]) { continue }
    for quarter, step in planned.steps {
      if most_alone(depot, planned, short, quarter, 100) == planned.drawn[short] { continue }
      for rival, watts in step.watts {
        if rival == short or watts < 100 { continue }
        needed = min(planned.drawn[rival], depot.vans[rival].route_draw())
        expect most_alone(depot, planned, rival, quarter, -100) < needed
      }
    }
  }
}

// The plugs if a van gave up its own, and had this charger for just these quarters.
fn with_turn(take plugs: Plugs, van: Size, charger: Int, turn: Span) -> Plugs {
  for quarter, edit holders in plugs.vans {
    if holders.find(van) is some(own) { holders[own] = none }
    if turn.has(quarter) { holders[charger] = van }
  }

  plugs
}

test "however soon the search stops, no van is short of a turn that the others could do without" {
  set_time_limit(120s)
  var rng = random.new(each(0..400))
  var depot = night_or_replan(edit rng, vans: 8, chargers: 3)
  depot.limit_watts = 100_000
  depot.attendant.max_changes += 2
  add_some_reserves(edit rng, edit depot)
  planned = hurried_plan(edit rng, depot)
  for short, van in depot.vans {
    if not van.needs_more(planned.drawn[short]) { continue }
    var owed = List.filled_by(8, each => min(planned.drawn[each], depot.vans[each].route_draw()))
    owed[short] = van.route_draw()
    for charger in 0..3 {
      for start in van.parked.start..van.parked.end {
        for end in start + 1..=van.parked.end {
          plugs = with_turn(planned.plugs, short, charger, Span { start, end })
          var drawn = List.filled(8, 0)
          for quarter, holders in plugs.vans {
            drawn = at_full_power(depot, holders, quarter, drawn)
          }

          serves_all = List.filled_by(8, each => drawn[each] >= owed[each]).all(each => each)
          expect not (serves_all and plugs.are_workable(depot))
        }
      }
    }
  }
}

test "however soon the search stops, a van's settings can run, and buy only what that forces" {
  set_time_limit(120s)
  var rng = random.new(each(0..1_000))
  var depot = random_replan(edit rng, vans: 8, chargers: rng.between(2, 8), quarters: 10)
  add_minimums(edit rng, edit depot)
  add_some_power(edit rng, edit depot)
  add_some_reserves(edit rng, edit depot)

  planned = hurried_plan(edit rng, depot, :often_negative)
  for quarter, holders in planned.plugs.vans {
    for position, charger in depot.chargers {
      van = holders[position] else continue
      watts = planned.steps[quarter].watts[van]
      surplus = planned.drawn[van] - depot.vans[van].goal_draw()
      expect watts == 0 or watts >= charger.min_watts
      if watts > 0 and surplus > 0 { expect surplus < watts == charger.min_watts }
    }
  }
}

test "however soon the search stops, no tariff or reserve takes from what a route gets at one price" {
  set_time_limit(120s)
  var rng = random.new(each(0..400))
  var depot = random_replan(edit rng, vans: 8, chargers: rng.between(2, 5), quarters: 10)
  if rng.chance(0.5) { add_minimums(edit rng, edit depot) }
  max_effort = little_effort(edit rng)
  plain = priced_plan(depot, List.filled(10, 20_000), max_effort)

  add_some_reserves(edit rng, edit depot)
  planned = priced_plan(depot, random_prices(edit rng, depot, :often_negative), max_effort)
  for position, van in depot.vans {
    expect planned.drawn[position] >= min(plain.drawn[position], van.route_draw())
  }
}

test "however soon the search stops, adding vans without priority costs no priority van its route" {
  set_time_limit(120s)
  var rng = random.new(each(0..400))
  var depot = night_or_replan(edit rng, vans: 5, chargers: rng.between(1, 3))
  if rng.chance(0.5) { add_minimums(edit rng, edit depot) }
  add_some_power(edit rng, edit depot)
  for edit van in depot.vans { van.has_priority = true }
  max_effort = little_effort(edit rng)
  alone = shortage(depot, priced_plan(depot, List.filled(10, 1), max_effort).drawn)

  depot.vans += random_depot(edit rng, vans: 4, chargers: 1, quarters: 10).vans
  add_some_reserves(edit rng, edit depot)
  planned = priced_plan(depot, random_prices(edit rng, depot), max_effort)
  expect shortage(depot, planned.drawn).priority_vans <= alone.priority_vans
}
